// Everything that's in the square, and how a day passes there.
import random { Rng }
import ./hours { Hour, closing, opening, quarters }
import ./litter { Ground }
import ./stalls { Market }

pub data World { ground: Ground = litter.clean_ground(), market: Market = Market.new() }

fn World.drop_rubbish(edit self, hour: Hour, edit rng: Rng) {
  for piece in @market.rubbish(hour, edit rng) { @ground[piece.patch].add(piece.scrap) }
}

pub fn World.run_day(edit self, edit rng: Rng) {
  for edit tally in @ground { tally = tally.next_day() }
  for hour in opening..closing {
    for _ in 0..quarters { @drop_rubbish(hour, edit rng) }
  }
}
