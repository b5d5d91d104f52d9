// A season as the keeper. This file has its state and the rules that every change keeps, and each
// part has one kind of change.
part game/first_morning, game/ordering, game/deals, game/undo, game/day

import random
import ./calendar { Conditions }
import ./contract { Ending }
import ./haggling { Reply, Traders }
import ./hours { Hour, Span }
import ./luck { Luck }
import ./orders { Order, Orders, Plan, Term }
import ./square { Patch }
import ./stalls { Market, Pitch, Stall }
import ./sweepers { Sweeper }
import ./world { DayLog, World }

pub type Refusal =
  | has_bin(Patch)
  | has_no_bin(Patch)
  | cannot_afford(pounds: Int)
  | not_arrived(Stall)
  | done_talking(Stall)
  | no_room(Patch)
  | nothing_to_undo

pub type Game {
  pub readonly seed: Int,
  pub readonly world: World,
  pub readonly plan: Plan,
  pub readonly steps: List<Step> = [],  // this morning's that still stand, oldest first
  pub readonly traders: Traders,
  pub readonly last_evening: Evening,
  pub readonly conditions: Conditions,  // of the day that's being planned
  pub readonly purse: Int = contract.first_purse,
  pub readonly warnings: Int = 0,  // in a row
}
  // The keeper never spends money that isn't there.
  claim @purse >= 0
  // The traders price by the stalls as they stand, and as undo would put them back.
  claim @traders.layouts.has(@world.market)
  claim every step in @steps { @traders.layouts.has(step.before.market) }
  // On each patch, last evening's twelve hours add up to the report's count of scraps.
  claim @last_evening.log.adds_up_to(@world.ground, 12)
  // Nothing in the morning changes what the evening recorded.
  claim every method {
    @last_evening.day != old @last_evening.day or @last_evening == old @last_evening
  }
  // Only the passing of a day changes a bird or the mess.
  claim every method {
    @last_evening.day != old @last_evening.day or @is_undisturbed_since(old self)
  }
  // Until the day passes, no trader goes back on a price.
  claim every method {
    @last_evening.day != old @last_evening.day or @has_kept_prices_of(old self)
  }
  // Nothing can be taken back once its day has been played.
  claim every method {
    @last_evening.day == old @last_evening.day or @steps.is_empty()
  }
  // A trader who has made a deal has done talking, so undo never moves one who still names prices.
  claim every step in @steps { @has_same_talkers_as(step.before.market) }
  // A new day's weather and firmness come from the seed alone, and then stand until it has passed.
  claim every method {
    @seed == old @seed
      and if @last_evening.day == old @last_evening.day {
        @has_same_luck_as(old self)
      } else {
        @has_luck(luck.on_later_day(@seed, @day()))
      }
  }

// The day that's being planned.
pub fn Game.day(self) -> Int { @last_evening.day + 1 }

pub fn Game.ending(self) -> Ending? { contract.ending(@last_evening.day, @warnings) }

// Whether the birds, with all that they expect, and all the rubbish and mess are as they were.
pub spec fn Game.is_undisturbed_since(self, before: Game) -> Bool {
  identical(@world.flock, before.world.flock)
    and @world.ground == before.world.ground
    and @world.droppings == before.world.droppings
    and @world.bins == before.world.bins
}

pub spec fn Game.has_luck(self, drawn: Luck) -> Bool {
  @conditions == drawn.conditions and @traders.firmness() == drawn.firmness
}

pub spec fn Game.has_same_luck_as(self, before: Game) -> Bool {
  @conditions == before.conditions and @traders.firmness() == before.traders.firmness()
}
