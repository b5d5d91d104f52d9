// How a season begins: the last keeper's orders, and the week that the flock lived under them.
part of game

// The flock lives under the last keeper for this long, so that it begins the game with habits.
const days_of_history = 7

const inherited_rounds: List<(Sweeper, Hour, Int, Text)> = [
  (:ada, 10, 13, "B1 D1 D2 E2 F2 E3 E4 D4 B4 B3"),
  (:bram, 9, 11, "B2 C1 D2 D3 C4 B4 B4 B3"),
  (:bram, 15, 19, "B4 B4 C5 D5 E5 F4 F4 E3 D3 D3 C2 C1 B2 B3 B4"),
  (:cleo, 13, 17, "E4 F5 F4 F3 F2 E2 E3 E4"),
]

const inherited_bins = "E2 C3"

pub fn Game.new(seed: Int) -> Game uses nothing {
  claim result.steps.is_empty()

  var rng = random.stream(seed, 0), world = World.new(edit rng), log = DayLog {}
  var standing = Orders.new()
  for (sweeper, from, until, stops) in inherited_rounds {
    standing.add(:round(sweeper, Span { from, until }, stops.words().map(square.at)))
  }

  for place in inherited_bins.words() { standing.add(:place_bin(square.at(place))) }
  for _ in 0..days_of_history {
    log = world.run_day(standing, calendar.ordinary_day, edit rng)
  }

  Luck { firmness, conditions } = luck.draw(1, edit rng)
  traders = Traders.new(firmness, world.market)
  Game {
    seed,
    world,
    plan: Plan.new(standing),
    traders,
    conditions,
    last_evening: Evening { day: 0, log, cost: 0, pay: 0 },
  }
}
