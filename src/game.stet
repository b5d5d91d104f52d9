// A season as the keeper: the days, and the orders that can be given between them.
import random
import ./world { World }

pub type Game {
  seed: Int,
  pub readonly day: Int = 1,  // the day that's being planned
  pub readonly world: World,
}

pub fn Game.new(seed: Int) -> Game {
  var world = World {}
  world.market.admit_new_stalls(0)
  Game { seed, world }
}

pub fn Game.play_day(edit self) {
  var rng = random.stream(@seed, @day)
  @world.run_day(edit rng)
  @day += 1
  @world.market.admit_new_stalls(@day)
}
