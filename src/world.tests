import ./calendar
import ./hours { Span }
import ./litter { Scrap }
import ./mind { Choice }
import ./square { at }

// A square where the flock has had ten days to learn, with Ada at the bakery during these hours.
fn settled(seed: Int, swept: Span?) -> World {
  var rng = random.new(seed), world = World.new(edit rng)
  var given = Orders.new()
  if swept is some(span) { given.add(:round(:ada, span, [at("C2")])) }
  for _ in 0..10 { _ = world.run_day(given, calendar.ordinary_day, edit rng) }
  world
}

test "a sweeper clears the patches on the round, and no others" {
  world = settled(1, Span { from: 7, until: 19 })
  bakery = world.ground[at("C2")]
  expect bakery.swept > 0 and bakery.lying() == 0
  expect litter.total(world.ground).swept == bakery.swept
}

test "the flock learns the bakery's hours" {
  flock = settled(each(1..=3), none).flock
  expect flock.expects(at("C2"), 8) >= 30
  expect flock.expects(at("C2"), 13) < 5
}

test "the flock learns the sweeper's timetable" {
  seed = each(1..=3)
  early = settled(seed, Span { from: 7, until: 9 }).flock
  late = settled(seed, Span { from: 9, until: 11 }).flock
  expect early.expects(at("C2"), 8) == 0 and early.expects(at("C2"), 9) > 15
  expect late.expects(at("C2"), 9) == 0 and late.expects(at("C2"), 8) > 15
}

test "birds keep calling at the old pitch, and are slow to give up on it" {
  seed = each(1..=3)
  var world = settled(seed, none), rng = random.stream(seed, 1)
  before = world.flock.expects(at("C2"), 8)
  world.market.move(:bakery, at("G5"))
  world.ground = litter.clean_ground()
  for day in 1..=30 {
    _ = world.run_day(Orders.new(), calendar.ordinary_day, edit rng)
    expect world.ground[at("C2")].dropped == 0
    if day == 1 { expect 4 * world.flock.expects(at("C2"), 8) > 3 * before }
    if day <= 14 { expect world.flock.vain_visits(at("C2")) > 5 }
  }

  expect 4 * world.flock.expects(at("C2"), 8) < before
}

test "rain washes off droppings, but never scraps" {
  var wet = settled(1, none), dry = copy wet, rng = random.new(1)
  lying = litter.total(wet.ground).lying()
  _ = wet.run_day(Orders.new(), Conditions { weekday: :monday, weather: :rain }, edit rng)
  _ = dry.run_day(Orders.new(), Conditions { weekday: :monday, weather: :cloud }, edit rng)
  expect 3 * wet.droppings.total() < 2 * dry.droppings.total()
  expect litter.total(wet.ground).left_over == lying
}

test "the flock finds a stall that has moved to a quiet corner, but not at once" {
  seed = each(1..=3)
  var world = settled(seed, none), rng = random.stream(seed, 1)
  world.market.move(:bakery, at("F1"))
  world.ground = litter.clean_ground()
  for day in 1..=10 {
    _ = world.run_day(Orders.new(), calendar.ordinary_day, edit rng)
    if day == 1 {
      expect world.flock.expects(at("F1"), 9) < world.flock.expects(at("C2"), 9)
    }
  }

  expect world.flock.expects(at("F1"), 9) > world.flock.expects(at("C2"), 9)
}

test "wherever a stall can stand, the flock learns to expect a meal there within three weeks" {
  set_time_limit(120s)
  seed = each(1..=3)
  before = settled(seed, none)
  var unknown = List<Text>()
  for patch in square.patches.filter(patch => before.market.is_free(patch)) {
    var world = copy before, rng = random.stream(seed, 1), days = 0
    world.market.move(:bakery, patch)
    while days < 21 and world.flock.expects(patch, 8) < 10 {
      _ = world.run_day(Orders.new(), calendar.ordinary_day, edit rng)
      days += 1
    }

    if world.flock.expects(patch, 8) < 10 { unknown.push(square.patch_name(patch)) }
  }

  expect unknown == []
}

test "with crumbs on every patch and no other food, the flock comes to eat on every patch" {
  var rng = random.new(each(1..=10)), world = World { flock: Flock.new(edit rng) }
  for edit tally in world.ground {
    for _ in 0..15 { tally.add(:crumb) }
  }

  var untouched = copy square.patches
  for _ in 0..14 {
    _ = world.run_day(Orders.new(), calendar.ordinary_day, edit rng)
    untouched.retain(patch => world.ground[patch].eaten == 0)
  }

  expect untouched.map(square.patch_name) == []
}

test "at every hour, each piece is in one bin or lies where it fell" {
  var rng = random.new(each(1..=3)), world = World.new(edit rng)
  for day in [8, 15] { world.market.admit_new_stalls(day) }
  world.bins.next_day(each("", "C2 E3 E4 B4").words().map(at))

  // Nobody empties the bins, so some of them fill up.
  var thrown = List<stalls.Rubbish>()
  for hour in opening..closing {
    var same_rng = copy rng
    thrown.append(world.market.rubbish(hour, 2.0, edit same_rng))
    world.drop_rubbish(hour, 2.0, edit rng)

    binned = world.bins.all.sum(bin => bin.load)
    expect binned == world.bins.all.sum(bin => bin.caught_today)
    expect binned + litter.total(world.ground).lying() == thrown.size
    for patch, tally in world.ground {
      here = thrown.filter(piece => piece.patch == patch)
      expect tally.crumbs <= here.count(piece => piece.scrap == Scrap.crumb)
      expect tally.wrappers <= here.count(piece => piece.scrap == Scrap.wrapper)
    }
  }

  expect world.bins.all.is_empty() or world.bins.all.any(bin => bin.load == bins.capacity)
}

test "an hour's sweeping clears four loads of the broom and the brush, and no more" {
  (sweeper, scraps, scrubbed) =
    each((Sweeper.ada, 48, 8), (Sweeper.bram, 16, 20), (Sweeper.cleo, 20, 4))
  var rng = random.new(1), world = World.new(edit rng)
  statue = at("G1")
  for _ in 0..99 {
    world.ground[statue].add(:wrapper)
    if square.is_perch(statue) { world.droppings.add(statue) }
  }

  var unswept = copy world, same_rng = copy rng
  _ = unswept.run_day(Orders.new(), calendar.ordinary_day, edit same_rng)

  var given = Orders.new()
  span = each(Span { from: 7, until: 8 }, Span { from: 18, until: 19 })
  given.add(:round(sweeper, span, [statue]))
  expect world.run_day(given, calendar.ordinary_day, edit rng).sweeps
    == [statue, statue, statue, statue]
  expect litter.total(world.ground).swept == scraps and world.ground[statue].wrappers == 99 - scraps
  expect world.droppings.on(statue) == unswept.droppings.on(statue) - scrubbed
}

test "every sweeper shoos the birds from the patch being swept, and from no other" {
  var world = settled(1, none), rng = random.new(1), given = Orders.new()
  posts = ["C2", "C4", "E4"].map(at)
  for sweeper in Sweeper.all {
    given.add(:round(sweeper, Span { from: 9, until: 14 }, [posts[Int(sweeper)]]))
  }

  _ = world.run_day(given, calendar.ordinary_day, edit rng)
  var shooed_from = Set<Patch>()
  for entry in world.flock.birds.flat_map(bird => bird.diary) {
    if entry.outcome == :perched { continue }
    is_shooed = entry.outcome == :let_down(:shooed)
    expect is_shooed == (posts.has(entry.patch) and 9 <= entry.time.hour < 14)
    if is_shooed { shooed_from.add(entry.patch) }
  }

  expect shooed_from == Set.of(posts)
}

test "people look at every patch once an hour" {
  var rng = random.new(1), world = World { flock: Flock.new(edit rng) }  // There are no stalls.
  for edit tally in world.ground {
    for _ in 0..53 { tally.add(:wrapper) }
  }

  // That's 50 points too many, so each look makes a complaint for each passer-by.
  complaints = world.run_day(Orders.new(), calendar.ordinary_day, edit rng).complaints
  for patch in square.patches {
    expect complaints.on(patch) >= 12 * square.footfall(patch)
    expect complaints.on(patch) == 12 * square.footfall(patch) or world.droppings.on(patch) > 0
  }
}

test "people eat at the stalls and the seats" {
  var rng = random.new(1)
  world = World.new(edit rng)
  expect square.patches.filter(patch => world.mess(patch).is_eating_place).map(square.patch_name)
    == ["C2", "E2", "F2", "B4", "C4", "E4", "F4"]
}

type Days = Int where 1 <= it <= 4

fn is_on_the_way(patch: Patch, from: Patch, to: Patch) -> Bool {
  square.distance(from, patch) + square.distance(patch, to) == square.distance(from, to)
}

// Whether a bird that set off from `from` on this choice could pass over the patch on its way to
// `end`. If it's bound for a perch, its first step may be in any direction.
fn could_pass(patch: Patch, from: Patch, choice: Choice, end: Patch) -> Bool {
  if choice.patch == from { return false }
  starts = if choice.is_perch() { square.neighbours(from) } else { [from] }
  starts.any(start => is_on_the_way(patch, start, end))
}

test "a bird only comes down where it chose to, or on its way there" (seed: Int, days: Days) {
  var rng = random.new(seed), world = World.new(edit rng)
  for _ in 0..days {
    _ = world.run_day(Orders.new(), calendar.ordinary_day, edit rng)
    for bird in world.flock.birds {
      stops = [bird.mind.perches[0]] + bird.diary.map(entry => entry.patch)
      for leg, entry in bird.diary {
        choice = entry.choice else continue
        expect entry.patch == choice.patch
          or could_pass(entry.patch, stops[leg], choice, choice.patch)
      }
    }
  }
}

test "a bird only learns of a perch by flying over it, and forgets none" (seed: Int, days: Days) {
  var rng = random.new(seed), world = World.new(edit rng)
  for _ in 0..days {
    before = copy world.flock
    _ = world.run_day(Orders.new(), calendar.ordinary_day, edit rng)
    for bird in world.flock.birds {
      perches = bird.mind.perches
      knew = before.named(bird.name)?.mind.perches else perches[..2]  // A newcomer knows two.
      expect perches.first_items(knew.size) == knew

      stops = [knew[0]] + bird.diary.map(entry => entry.patch)
      for perch in perches[knew.size..] {
        expect any leg, entry in bird.diary {
          entry.choice is some(choice) and could_pass(perch, stops[leg], choice, entry.patch)
        }
      }
    }
  }
}
