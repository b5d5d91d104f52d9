// Everything that's in the square, and how a day passes there.
import random { Rng }
import ./bins { Bin, Bins }
import ./calendar { Conditions, Occasion }
import ./complaints { Complaints, Mess }
import ./droppings { Droppings }
import ./flock { Flock, News }
import ./hours { Hour, Time, closing, opening, quarters }
import ./litter { Ground }
import ./logbook { Logbook }
import ./orders { Orders }
import ./square { Patch, patch_count }
import ./stalls { Market }
import ./sweepers { Crew, Sweeper }

pub data World {
  flock: Flock,
  ground: Ground = litter.clean_ground(),
  droppings: Droppings = Droppings.new(),
  market: Market = Market.new(),
  bins: Bins = Bins.new(),
}

// What happened in a day, apart from what the ground and the birds' diaries record.
pub data DayLog {
  flock_news: News? = none,
  complaints: Complaints = Complaints.new(),
  bins: List<Bin> = [],
  sweeps: List<Patch> = [],                          // a patch for each time that one was swept
  occasion: (Occasion, Mess)? = none,                // with what the guests found
  routes: List<List<Patch?>> = Crew.new().routes(),  // that the sweepers walked
  logbooks: [Logbook; patch_count] = [Logbook.new(0); patch_count],
}

// How many quarters of this hour the sweeper spent on the patch.
pub fn DayLog.visits(self, sweeper: Sweeper, patch: Patch, hour: Hour) -> Int {
  sweepers.during(@routes[Int(sweeper)], hour).count(place => place == patch)
}

pub spec fn DayLog.has_followed(self, given: Orders) -> Bool {
  @bins.map(bin => bin.patch) == given.bins
    and if given.crew.routes() returns routes { @routes == routes }
}

// Whether each patch's logbook has this many hours, and they add up to its tally.
pub spec fn DayLog.adds_up_to(self, ground: Ground, hours: Int) -> Bool {
  every patch: Patch {
    @logbooks[patch].hours.size == hours and @logbooks[patch].adds_up_to(ground[patch])
  }
}

pub fn DayLog.has_pleased_guests(self) -> Bool {
  @occasion is some((_, mess)) and mess.eyesore() == 0
}

pub fn World.new(edit rng: Rng) -> World {
  var world = World { flock: Flock.new(edit rng) }
  world.market.admit_new_stalls(0)
  world
}

// How many pieces of rubbish today's accounts have, in the bins and on the ground.
pub spec fn World.rubbish_counted(self) -> Int { @bins.caught_today() + litter.dropped_on(@ground) }

// How many pieces the customers have thrown away.
pub spec fn thrown_away() -> Int { Market.rubbish.calls.sum(call => call.result?.size else 0) }

fn World.drop_rubbish(edit self, hour: Hour, crowd: F64, edit rng: Rng) {
  // Each piece goes in a bin or falls on the ground, and none does both.
  claim @rubbish_counted() == (old self).rubbish_counted() + thrown_away()
  claim Market.rubbish.calls.size == 1

  for index, piece in @market.rubbish(hour, crowd, edit rng) {
    invariant @rubbish_counted() == (old self).rubbish_counted() + index

    if not @bins.collect(piece, edit rng) { @ground[piece.patch].add(piece.scrap) }
  }
}

// Returns the patches that were swept.
fn World.sweep(edit self, routes: [List<Patch?>], time: Time) -> List<Patch> {
  claim @rubbish_counted() == (old self).rubbish_counted()

  // Only the patches that the routes name for this time are swept.
  claim every patch: Patch {
    result.has(patch)
      == any sweeper in Sweeper.all { routes[Int(sweeper)][time.quarters_since_opening()] == patch }
  }

  claim every patch: Patch { result.has(patch) or @ground[patch] == (old @ground)[patch] }

  var brooms = List<Patch>()
  for sweeper in Sweeper.all {
    patch = routes[Int(sweeper)][time.quarters_since_opening()] else continue
    _ = @ground[patch].sweep(sweeper.broom)
    @droppings.scrub(patch, sweeper.brush)
    @bins.empty_at(patch)
    brooms.push(patch)
  }

  brooms
}

// Returns a patch for each time that one was swept.
fn World.run_hour(
  edit self,
  hour: Hour,
  routes: [List<Patch?>],
  crowd: F64,
  edit rng: Rng,
) -> List<Patch> {
  claim @rubbish_counted() == (old self).rubbish_counted() + thrown_away()
  claim Market.rubbish.calls.size == quarters and World.sweep.calls.size == quarters
  claim @flock.has_lived_since(old @flock, hour - 1, hour)
  claim @has_kept_accounts(old self, result)

  var sweeps = List<Patch>()
  @flock.begin_hour(hour)
  for quarter in 0..quarters {
    time = Time { hour, quarter }
    @drop_rubbish(hour, crowd, edit rng)
    brooms = @sweep(routes, time)
    @flock.act(time, brooms, edit @ground, edit @droppings, edit rng)
    sweeps.extend(brooms)
  }

  sweeps
}

// Whether, since `before`, the bins have stayed put, what each patch counts as eaten has gone in
// the birds' diaries, and only these patches have been swept.
spec fn World.has_kept_accounts(self, before: World, sweeps: [Patch]) -> Bool {
  @bins.places() == before.bins.places() and every patch: Patch {
    @ground[patch].left_over == before.ground[patch].left_over
      and @ground[patch].eaten - before.ground[patch].eaten
        == @flock.eaten_on(patch) - before.flock.eaten_on(patch)
      and (@ground[patch].swept == before.ground[patch].swept or sweeps.has(patch))
  }
}

pub fn World.mess(self, patch: Patch) -> Mess {
  Mess {
    crumbs: @ground[patch].crumbs,
    wrappers: @ground[patch].wrappers,
    droppings: @droppings.on(patch),
    is_eating_place: @market.stall_at(patch) is not none or square.has_seats(patch),
  }
}

// People look at every patch, and its logbook gets just what they found.
fn World.end_hour(
  self,
  hour: Hour,
  edit complaints: Complaints,
  edit logbooks: [Logbook; patch_count],
) {
  proved require every patch: Patch { logbooks[patch].left_over == @ground[patch].left_over }

  claim every patch: Patch {
    logbooks[patch].adds_up_to(@ground[patch])
      and logbooks[patch].hours.size == (old logbooks)[patch].hours.size + 1
  }

  for patch in 0..patch_count {
    mess = @mess(patch)
    complaints.look_at(patch, hour, mess)
    logbooks[patch].end_hour(@ground[patch], mess)
  }
}

// Whether each patch's account opened with just the scraps that were lying there the night before,
// what it counts as eaten is in the birds' diaries, and what it counts as swept met a broom.
spec fn World.has_true_ground(self, last_night: World, sweeps: [Patch]) -> Bool {
  every patch: Patch {
    @ground[patch].left_over == last_night.ground[patch].crumbs + last_night.ground[patch].wrappers
      and @ground[patch].eaten == @flock.eaten_on(patch)
      and (@ground[patch].swept == 0 or sweeps.has(patch))
  }
}

pub spec fn World.has_true_accounts(self, last_night: World, log: DayLog) -> Bool {
  log.bins == @bins.all and @has_true_ground(last_night, log.sweeps)
}

pub fn World.run_day(edit self, orders: Orders, conditions: Conditions, edit rng: Rng) -> DayLog {
  claim @has_true_accounts(old self, result)
  claim result.adds_up_to(@ground, 12)

  // The sweepers sweep in each of the day's 48 quarters, by the routes that the orders give.
  claim result.has_followed(orders)
  claim World.sweep.calls.size == 48
  claim before World.sweep(_, routes, time) {
    routes == orders.crew.routes() and time.quarters_since_opening() == World.sweep.calls.size
  }

  // The evening's accounts have each piece that was thrown away just once.
  claim @rubbish_counted() == thrown_away()

  // The customers throw things away in each of the day's 48 quarters of an hour.
  claim Market.rubbish.calls.size == 48

  // Wherever the stalls stand, habits wear off a little at a time, and only meals build them.
  claim @flock.has_same_birds_as(old @flock, result.flock_news)
  claim @flock.has_kept_habits_of(old @flock)
  claim @flock.has_learned_only_by_eating(old @flock)

  for edit tally in @ground { tally = tally.next_day() }
  @bins.next_day(orders.bins)
  if conditions.weather == :rain { @droppings.wash() }

  var log = DayLog { flock_news: @flock.wake(edit rng), routes: orders.crew.routes() }
  for patch, tally in @ground { log.logbooks[patch] = Logbook.new(tally.left_over) }

  spec dawn = @flock
  for hour in opening..closing {
    // The night took a 25th at most, and from dawn on a memory can lose a fifth just once.
    invariant @flock.has_lived_since(dawn, opening - 1, hour - 1)
    invariant @has_true_ground(old self, log.sweeps)
    invariant @rubbish_counted() == thrown_away()
    invariant @bins.places() == orders.bins
    invariant every patch: Patch {
      log.logbooks[patch].left_over == @ground[patch].left_over
        and log.logbooks[patch].hours.size == hour - opening
    }

    invariant hour == opening or log.adds_up_to(@ground, hour - opening)
    invariant Market.rubbish.calls.size == (hour - opening) * quarters
    invariant World.sweep.calls.size == (hour - opening) * quarters

    if conditions.occasion is some(occasion) and occasion.hour == hour {
      log.occasion = (occasion, @mess(occasion.venue.patch()))
    }

    log.sweeps.extend(@run_hour(hour, log.routes, conditions.crowd(), edit rng))
    @end_hour(hour, edit log.complaints, edit log.logbooks)
  }

  log.bins = @bins.all
  log
}
