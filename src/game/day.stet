// Plays the day that has been planned, settles its pay, and sets up the next morning.
part of game

pub data Evening { day: Int, log: DayLog, cost: Int, pay: Int }

// Whether the square is one day on from `before`, with every scrap and every habit accounted for.
pub spec fn Game.is_a_day_after(self, before: Game) -> Bool {
  @last_evening.day == before.last_evening.day + 1
    and @world.has_true_accounts(before.world, @last_evening.log)
    and @world.flock.has_same_birds_as(before.world.flock, @last_evening.log.flock_news)
    and @world.flock.has_kept_habits_of(before.world.flock)
    and @world.flock.has_learned_only_by_eating(before.world.flock)
}

// What a day in this square would bring. Only a claim on `play_day` uses it.
fn foreseen(
  take place: World,
  given: Orders,
  conditions: Conditions,
  seed: Int,
  day: Int,
) -> DayLog {
  var rng = random.stream(seed, day)
  place.run_day(given, conditions, edit rng)
}

pub fn Game.play_day(edit self) {
  // A day is refused just when its orders can't be paid for, and otherwise costs what was quoted.
  claim fails == (contract.daily_cost((old @plan).today()) > old @purse)
  claim if fails { identical(self, old self) }
  claim if succeeds {
    @purse == old @purse - contract.daily_cost((old @plan).today()) + @last_evening.pay
  }

  // The pay slip has that cost, and the pay that the town promised.
  claim if succeeds {
    log = @last_evening.log
    bonus = if log.has_pleased_guests() { 25 } else { 0 }
    @last_evening.cost == contract.daily_cost((old @plan).today())
      and @last_evening.pay == max(80 - log.complaints.total(), 0) + bonus
  }

  // Today's orders are the ones that are played, and tomorrow's begin as the standing orders.
  claim if succeeds { @last_evening.log.has_followed((old @plan).today()) }
  claim if succeeds {
    @plan.standing == old @plan.standing and @plan.today() == @plan.standing
  }

  // The day owes nothing to the talks, the earlier prices or anything that was taken back.
  claim if succeeds {
    @last_evening.log
      == foreseen(old @world, (old @plan).today(), old @conditions, @seed, (old self).day())
  }

  // Warnings count the days running that have had 60 complaints or more.
  claim if succeeds {
    @warnings == if @last_evening.log.complaints.total() >= 60 { old @warnings + 1 } else { 0 }
  }

  claim if succeeds {
    @is_a_day_after(old self) and @world.rubbish_counted() == world.thrown_away()
  }

  cost = contract.daily_cost(@plan.today())
  if cost > @purse { fail Refusal.cannot_afford(cost) }

  day = @day()
  var rng = random.stream(@seed, day)
  log = @world.run_day(@plan.today(), @conditions, edit rng)
  bonus = if log.has_pleased_guests() { contract.occasion_bonus } else { 0 }
  pay = contract.pay(log.complaints.total()) + bonus
  @purse += pay - cost
  @warnings = contract.warnings_after(@warnings, log.complaints.total())
  @last_evening = Evening { day, log, cost, pay }

  tomorrow = luck.on_later_day(@seed, day + 1)
  @conditions = tomorrow.conditions
  @world.market.admit_new_stalls(day + 1)
  @traders.next_day(tomorrow.firmness, @world.market)
  @steps.clear()
  @plan.clear_today()
}
