// A season as the keeper: the days, and the orders that can be given between them.
import random
import ./hours { Span }
import ./square { Patch }
import ./sweepers { Sweeper }
import ./world { DayLog, World }

pub type Order =
  | round(Sweeper, Span, List<Patch>)
  | rest(Sweeper, Span)
  | place_bin(Patch)
  | remove_bin(Patch)

pub type Refusal = has_bin(Patch) | has_no_bin(Patch)

pub type Game {
  seed: Int,
  pub readonly day: Int = 1,  // the day that's being planned
  pub readonly world: World,
  pub readonly yesterday: DayLog = DayLog {},
}

pub fn Game.new(seed: Int) -> Game {
  var rng = random.stream(seed, 0)
  Game { seed, world: World.new(edit rng) }
}

pub fn Game.obey(edit self, order: Order) {
  // An order that's refused changes nothing.
  claim if fails { identical(self, old self) }

  match order {
    :round(sweeper, span, stops) => @world.crew.rota(sweeper).assign(span, stops)
    :rest(sweeper, span) => @world.crew.rota(sweeper).assign(span, [])
    :place_bin(patch) if @world.bins.has(patch) => fail Refusal.has_bin(patch)
    :place_bin(patch) => @world.bins.place(patch)
    :remove_bin(patch) if not @world.bins.has(patch) => fail Refusal.has_no_bin(patch)
    :remove_bin(patch) => @world.bins.remove(patch)
  }
}

pub fn Game.play_day(edit self) {
  var rng = random.stream(@seed, @day)
  @yesterday = @world.run_day(edit rng)
  @day += 1
  @world.market.admit_new_stalls(@day)
}
