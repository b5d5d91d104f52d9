// A season as the keeper: the days, the purse, and the orders that can be given between days.
import random
import ./calendar { Conditions }
import ./contract { Ending }
import ./haggling { Reply, Traders }
import ./hours { Hour, Span }
import ./luck { Luck }
import ./orders { Order, Orders, Plan, Term }
import ./square { Patch }
import ./stalls { Market, Pitch, Stall }
import ./sweepers { Sweeper }
import ./world { DayLog, World }

// The flock lives under the last keeper for this long, so that it begins the game with habits.
const days_of_history = 7

const inherited_rounds: List<(Sweeper, Hour, Int, Text)> = [
  (:ada, 10, 13, "B1 D1 D2 E2 F2 E3 E4 D4 B4 B3"),
  (:bram, 9, 11, "B2 C1 D2 D3 C4 B4 B4 B3"),
  (:bram, 15, 19, "B4 B4 C5 D5 E5 F4 F4 E3 D3 D3 C2 C1 B2 B3 B4"),
  (:cleo, 13, 17, "E4 F5 F4 F3 F2 E2 E3 E4"),
]

const inherited_bins = "E2 C3"

pub type Refusal =
  | has_bin(Patch)
  | has_no_bin(Patch)
  | cannot_afford(pounds: Int)
  | not_arrived(Stall)
  | done_talking(Stall)
  | no_room(Patch)
  | nothing_to_undo

// Something that the keeper has done, and that `undo` can take back.
pub type Act = order(Order) | clear_today | deal(from: Pitch, pounds: Size)

// All that `undo` puts back. The talks aren't here, since a trader doesn't forget what was said.
pub data Position { plan: Plan, market: Market, purse: Int where it >= 0 }

pub data Step { act: Act, before: Position }

pub data Evening { day: Int, log: DayLog, cost: Int, pay: Int }

pub type Game {
  pub readonly seed: Int,
  pub readonly world: World,
  pub readonly plan: Plan,
  pub readonly steps: List<Step> = [],  // this morning's that still stand, oldest first
  pub readonly traders: Traders,
  pub readonly last_evening: Evening,
  pub readonly conditions: Conditions,  // of the day that's being planned
  pub readonly purse: Int = contract.first_purse,
  pub readonly warnings: Int = 0,  // in a row
}
  // The keeper never spends money that isn't there.
  claim @purse >= 0
  // The traders price by the stalls as they stand, and as undo would put them back.
  claim @traders.layouts.has(@world.market)
  claim every step in @steps { @traders.layouts.has(step.before.market) }
  // On each patch, last evening's twelve hours add up to the report's count of scraps.
  claim @last_evening.log.adds_up_to(@world.ground, 12)
  // Nothing in the morning changes what the evening recorded.
  claim every method {
    @last_evening.day != old @last_evening.day or @last_evening == old @last_evening
  }
  // Only the passing of a day changes a bird or the mess.
  claim every method {
    @last_evening.day != old @last_evening.day or @is_undisturbed_since(old self)
  }
  // Until the day passes, no trader goes back on a price.
  claim every method {
    @last_evening.day != old @last_evening.day or @has_kept_prices_of(old self)
  }
  // Nothing can be taken back once its day has been played.
  claim every method {
    @last_evening.day == old @last_evening.day or @steps.is_empty()
  }
  // A trader who has made a deal has done talking, so undo never moves one who still names prices.
  claim every step in @steps { @has_same_talkers_as(step.before.market) }
  // A new day's weather and firmness come from the seed alone, and then stand until it has passed.
  claim every method {
    @seed == old @seed
      and if @last_evening.day == old @last_evening.day {
        @has_same_luck_as(old self)
      } else {
        @has_luck(luck.on_later_day(@seed, @day()))
      }
  }

pub fn Game.new(seed: Int) -> Game uses nothing {
  claim result.steps.is_empty()

  var rng = random.stream(seed, 0), world = World.new(edit rng), log = DayLog {}
  var standing = Orders.new()
  for (sweeper, from, until, stops) in inherited_rounds {
    standing.add(:round(sweeper, Span { from, until }, stops.words().map(square.at)))
  }

  for place in inherited_bins.words() { standing.add(:place_bin(square.at(place))) }
  for _ in 0..days_of_history {
    log = world.run_day(standing, calendar.ordinary_day, edit rng)
  }

  Luck { firmness, conditions } = luck.draw(1, edit rng)
  traders = Traders.new(firmness, world.market)
  Game {
    seed,
    world,
    plan: Plan.new(standing),
    traders,
    conditions,
    last_evening: Evening { day: 0, log, cost: 0, pay: 0 },
  }
}

// The day that's being planned.
pub fn Game.day(self) -> Int { @last_evening.day + 1 }

pub fn Game.ending(self) -> Ending? { contract.ending(@last_evening.day, @warnings) }

// Whether the birds, with all that they expect, and all the rubbish and mess are as they were.
pub spec fn Game.is_undisturbed_since(self, before: Game) -> Bool {
  identical(@world.flock, before.world.flock)
    and @world.ground == before.world.ground
    and @world.droppings == before.world.droppings
    and @world.bins == before.world.bins
}

// Whether each trader who's still talking has the same pitch in that market.
pub spec fn Game.has_same_talkers_as(self, market: Market) -> Bool {
  every stall: Stall {
    not @traders.is_talking(stall) or @world.market.pitch_of(stall) == market.pitch_of(stall)
  }
}

// Whether each trader who's still talking has the same pitch, and has kept every promise.
pub spec fn Game.has_kept_prices_of(self, before: Game) -> Bool {
  @has_same_talkers_as(before.world.market)
    and @world.droppings == before.world.droppings
    and @traders.has_kept_promises_of(before.traders, before.world.droppings)
}

pub spec fn Game.has_luck(self, drawn: Luck) -> Bool {
  @conditions == drawn.conditions and @traders.firmness() == drawn.firmness
}

pub spec fn Game.has_same_luck_as(self, before: Game) -> Bool {
  @conditions == before.conditions and @traders.firmness() == before.traders.firmness()
}

// Whether the square is one day on from `before`, with every scrap and every habit accounted for.
pub spec fn Game.is_a_day_after(self, before: Game) -> Bool {
  @last_evening.day == before.last_evening.day + 1
    and @world.has_true_accounts(before.world, @last_evening.log)
    and @world.flock.has_same_birds_as(before.world.flock, @last_evening.log.flock_news)
    and @world.flock.has_kept_habits_of(before.world.flock)
    and @world.flock.has_learned_only_by_eating(before.world.flock)
}

// Whether the orders, the stalls and the purse are just those.
pub spec fn Game.is_at(self, position: Position) -> Bool {
  @plan == position.plan and @world.market == position.market and @purse == position.purse
}

// Whether there's one more step than `before` had, which has this act and leads back to `before`.
pub spec fn Game.has_recorded(self, before: Game, act: Act) -> Bool {
  @steps.last() is some(step)
    and @steps == before.steps + [step]
    and step.act == act
    and before.is_at(step.before)
}

// Whether the last of `before`'s steps has been taken back, and no trader has forgotten anything.
pub spec fn Game.has_undone(self, before: Game) -> Bool {
  before.steps.last() is some(step)
    and before.steps == @steps + [step]
    and @is_at(step.before)
    and @traders == before.traders
}

// Whether the steps, and all that undo puts back, are as they were.
pub spec fn Game.has_taken_no_step_since(self, before: Game) -> Bool {
  @steps == before.steps
    and @plan == before.plan
    and @world.market == before.world.market
    and @purse == before.purse
}

fn Game.position(self) -> Position {
  Position { plan: @plan, market: @world.market, purse: @purse }
}

// Call this just before the act changes anything.
fn Game.record(edit self, take act: Act) { @steps.push(Step { act, before: @position() }) }

// Why this order would change none of these, if it's about a bin.
fn objection(given: Orders, order: Order) -> Refusal? {
  match order {
    :place_bin(patch) if given.bins.has(patch) => :has_bin(patch)
    :remove_bin(patch) if not given.bins.has(patch) => :has_no_bin(patch)
    else => none
  }
}

pub fn Game.obey(edit self, order: Order, term: Term = :from_now_on) {
  // An order is refused just when it would change nothing about a bin.
  claim fails == (old @plan).is_as_asked(order, term)
  claim if fails { identical(self, old self) }

  claim @plan.is_after(old @plan, order, term)
  claim identical(self, Game { ..old self, plan: @plan, steps: @steps })
  claim if succeeds { @has_recorded(old self, :order(order)) }

  if objection(@plan.today(), order) is some(refusal)
      and (term == :today_only or objection(@plan.standing, order) is not none) {
    fail refusal
  }

  @record(:order(order))
  @plan.add(order, term)
}

pub fn Game.clear_today(edit self) {
  claim @plan.standing == old @plan.standing and @plan.today() == @plan.standing
  claim identical(self, Game { ..old self, plan: @plan, steps: @steps })
  claim @has_recorded(old self, :clear_today)

  @record(:clear_today)
  @plan.clear_today()
}

// Returns the stall's present pitch, if its trader will discuss moving to this patch.
pub fn Game.open_talks(self, stall: Stall, to: Patch) -> Pitch {
  pitch = @world.market.pitch_of(stall) else fail Refusal.not_arrived(stall)
  if not @traders.is_talking(stall) { fail Refusal.done_talking(stall) }
  if not @world.market.is_free(to) { fail Refusal.no_room(to) }
  pitch
}

pub fn Game.asking_price(self, pitch: Pitch, to: Patch) -> Int {
  @traders.asking_price(@world.droppings, pitch, to)
}

pub fn Game.offer(edit self, stall: Stall, to: Patch, pounds: Size) -> Reply {
  // Moving a stall doesn't change what any bird expects.
  claim @is_undisturbed_since(old self)

  // A deal moves the stall and costs just what was offered. Otherwise nothing is moved or paid.
  claim if succeeds and result == :deal {
    @purse == old @purse - pounds and @world.market.pitches.has(Pitch { stall, patch: to })
  } else {
    @purse == old @purse and @world.market == old @world.market
  }

  claim if fails { identical(self, old self) }

  // Only a deal can be taken back, and its step has the old pitch and the sum that was paid.
  claim if succeeds and result == :deal {
    (old @world.market).pitch_of(stall) is some(from)
      and @has_recorded(old self, :deal(from, pounds))
  } else {
    @has_taken_no_step_since(old self)
  }

  // The price that `ask` names is always accepted, from a keeper who has the money.
  claim if (old self).open_talks(stall, to) returns pitch
      and (old self).asking_price(pitch, to) <= pounds <= old @purse {
    succeeds and result == :deal
  }

  // A counter-offer becomes that price.
  claim if succeeds and result is :counter(named) {
    @open_talks(stall, to) returns pitch and @asking_price(pitch, to) == named
  }

  pitch = @open_talks(stall, to)
  if pounds > @purse { fail Refusal.cannot_afford(pounds) }

  before = @position()
  reply = @traders.answer(edit @world.market, @world.droppings, pitch, to, pounds)
  if reply == :deal {
    @steps.push(Step { act: :deal(pitch, pounds), before })
    @purse -= pounds
  }

  reply
}

// Takes back this morning's last step, and returns what it was.
pub fn Game.undo(edit self) -> Act {
  claim fails == (old @steps).is_empty()
  claim if fails { identical(self, old self) }
  claim if succeeds { @has_undone(old self) and (old @steps).last()?.act == result }

  Step { act, before } = @steps.pop() else fail Refusal.nothing_to_undo
  @plan = before.plan
  @world.market = before.market
  @purse = before.purse
  act
}

// What a day in this square would bring. Only a claim on `play_day` uses it.
fn foreseen(
  take place: World,
  given: Orders,
  conditions: Conditions,
  seed: Int,
  day: Int,
) -> DayLog {
  var rng = random.stream(seed, day)
  place.run_day(given, conditions, edit rng)
}

pub fn Game.play_day(edit self) {
  // A day is refused just when its orders can't be paid for, and otherwise costs what was quoted.
  claim fails == (contract.daily_cost((old @plan).today()) > old @purse)
  claim if fails { identical(self, old self) }
  claim if succeeds {
    @purse == old @purse - contract.daily_cost((old @plan).today()) + @last_evening.pay
  }

  // The pay slip has that cost, and the pay that the town promised.
  claim if succeeds {
    log = @last_evening.log
    bonus = if log.has_pleased_guests() { 25 } else { 0 }
    @last_evening.cost == contract.daily_cost((old @plan).today())
      and @last_evening.pay == max(80 - log.complaints.total(), 0) + bonus
  }

  // Today's orders are the ones that are played, and tomorrow's begin as the standing orders.
  claim if succeeds { @last_evening.log.has_followed((old @plan).today()) }
  claim if succeeds {
    @plan.standing == old @plan.standing and @plan.today() == @plan.standing
  }

  // The day owes nothing to the talks, the earlier prices or anything that was taken back.
  claim if succeeds {
    @last_evening.log
      == foreseen(old @world, (old @plan).today(), old @conditions, @seed, (old self).day())
  }

  // Warnings count the days running that have had 60 complaints or more.
  claim if succeeds {
    @warnings == if @last_evening.log.complaints.total() >= 60 { old @warnings + 1 } else { 0 }
  }

  claim if succeeds {
    @is_a_day_after(old self) and @world.rubbish_counted() == world.thrown_away()
  }

  cost = contract.daily_cost(@plan.today())
  if cost > @purse { fail Refusal.cannot_afford(cost) }

  day = @day()
  var rng = random.stream(@seed, day)
  log = @world.run_day(@plan.today(), @conditions, edit rng)
  bonus = if log.has_pleased_guests() { contract.occasion_bonus } else { 0 }
  pay = contract.pay(log.complaints.total()) + bonus
  @purse += pay - cost
  @warnings = contract.warnings_after(@warnings, log.complaints.total())
  @last_evening = Evening { day, log, cost, pay }

  tomorrow = luck.on_later_day(@seed, day + 1)
  @conditions = tomorrow.conditions
  @world.market.admit_new_stalls(day + 1)
  @traders.next_day(tomorrow.firmness, @world.market)
  @steps.clear()
  @plan.clear_today()
}
