// Everything that's in the square, and how a day passes there.
import random { Rng }
import ./hours { Hour, closing, opening, quarters }
import ./litter { Ground }
import ./square { Patch }
import ./stalls { Market }
import ./sweepers { Crew, Sweeper }

pub data World {
  ground: Ground = litter.clean_ground(),
  market: Market = Market.new(),
  crew: Crew = Crew.new(),
}

fn World.drop_rubbish(edit self, hour: Hour, edit rng: Rng) {
  for piece in @market.rubbish(hour, edit rng) { @ground[piece.patch].add(piece.scrap) }
}

fn World.sweep(edit self, sweeper: Sweeper, patch: Patch) {
  _ = @ground[patch].sweep(sweeper.broom)
}

pub fn World.run_day(edit self, edit rng: Rng) {
  for edit tally in @ground { tally = tally.next_day() }

  routes = Sweeper.all.map(sweeper => @crew.rota(sweeper).route())
  for hour in opening..closing {
    for quarter in 0..quarters {
      @drop_rubbish(hour, edit rng)
      for sweeper in Sweeper.all {
        patch = routes[Int(sweeper)][(hour - opening) * quarters + quarter] else continue
        @sweep(sweeper, patch)
      }
    }
  }
}
