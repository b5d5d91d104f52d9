import ./hours { closing, opening, quarters }
import ./square { at }

// Plays a day with this many crumbs on every patch.
fn Flock.spend_day(edit self, crumbs: Int, edit rng: Rng) {
  var ground = litter.clean_ground(), fouled = Droppings.new()
  for edit tally in ground {
    for _ in 0..crumbs { tally.add(:crumb) }
  }

  for hour in opening..closing {
    @begin_hour(hour)
    for quarter in 0..quarters {
      @act(Time { hour, quarter }, [], edit ground, edit fouled, edit rng)
    }
  }
}

// Plays such a day, and returns the next morning's news.
fn Flock.feed(edit self, crumbs: Int, edit rng: Rng) -> News? {
  @spend_day(crumbs, edit rng)
  @wake(edit rng)
}

test "a bird doesn't see itself, or birds that are far off or behind the tower" {
  homes = ["E3", "F4", "B2", "A5", "G1"].map(at)
  flock = Flock { birds: homes.map(home => Pigeon.new("{home}", home, home)) }
  expect flock.seen_by(0).map(sighting => sighting.bird) == [1, 4]
}

test "plenty brings a bird a day and famine costs one, within the flock's limits" {
  var rng = random.new(1), flock = Flock.new(edit rng)
  expect flock.wake(edit rng) is none
  expect flock.feed(99, edit rng) is some(:joined(_)) and flock.birds.size == first_size + 1
  for _ in 0..25 { _ = flock.feed(99, edit rng) }
  expect Set.of(flock.birds.map(bird => bird.name)).size == flock.birds.size == names.size

  expect flock.feed(0, edit rng) is some(:left(_)) and flock.birds.size == names.size - 1
  for _ in 0..30 { _ = flock.feed(0, edit rng) }
  expect flock.birds.size == smallest_size
}

test "a full bird is seen to be eating only until it goes to its perch" {
  var rng = random.new(1), ground = litter.clean_ground(), fouled = Droppings.new()
  var glutton = Pigeon.new("Glutton", at("G1"), at("G1"))
  for _ in 0..20 { ground[at("F1")].add(:crumb) }
  guide = Sighting { bird: 2, patch: at("F1"), is_eating: true, crop: 5 }

  var looks = List<(Patch, Bool, Int)>()
  for _ in 0..30 {
    glutton.act(Time { hour: 8, quarter: 0 }, [guide], [], edit ground, edit fouled, edit rng)
    flock = Flock { birds: [Pigeon.new("Watcher", at("G1"), at("G1")), glutton] }
    seen = flock.seen_by(0)[0]
    looks.push_unique((seen.patch, seen.is_eating, seen.crop))
  }

  (meal, perch) = (at("F1"), at("G1"))
  expect looks.filter(look => look != (perch, false, 0))
    == [(meal, true, 2), (meal, true, 4), (meal, true, 5), (perch, false, 5)]
}

test "a bird follows a companion that it can see, and never one that only others can" {
  var rng = random.new(1), feast = litter.clean_ground(), fouled = Droppings.new()
  for _ in 0..20 { feast[at("E4")].add(:crumb) }

  time = Time { hour: 8, quarter: 0 }
  guide = Sighting { bird: 9, patch: at("E4"), is_eating: true, crop: 5 }
  var eater = Pigeon.new("Eater", at("F4"), at("F4"))
  while not eater.is_eating() {
    eater.act(time, [guide], [], edit feast, edit fouled, edit rng)
  }

  // From E4, G1 and D5 are in view, A5 is too far and B2 is behind the tower.
  watchers = ["G1", "A5", "B2", "D5"].map(home => Pigeon.new(home, at(home), at(home)))
  var followers = Set<Text>()
  for _ in 0..200 {
    var flock = Flock { birds: [eater] + watchers }, ground = copy feast
    flock.act(time, [], edit ground, edit fouled, edit rng)
    for bird in flock.birds[1..] {
      if bird.patch != at(bird.name) { followers.add(bird.name) }
    }
  }

  expect followers == Set.of(["G1", "D5"])
}

test "a night takes a 25th of each memory, whether a bird joins or leaves" {
  var rng = random.new(1), flock = Flock.new(edit rng)
  for _ in 0..3 { _ = flock.feed(99, edit rng) }

  crumbs = each(0, 99)
  flock.spend_day(crumbs, edit rng)
  evening = copy flock
  expect flock.wake(edit rng) is not none
  expect flock.birds.size == evening.birds.size + if crumbs > 0 { 1 } else { -1 }
  for bird in flock.birds {
    for patch in square.patches {
      for hour in opening..closing {
        was = evening.named(bird.name)?.mind.expects(patch, hour) else 0
        expect bird.mind.expects(patch, hour) == was - was / 25
      }
    }
  }
}
