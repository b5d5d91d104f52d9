import ./hours { closing, opening, quarters }
import ./square { at }

// Plays a day with this many crumbs on every patch, and returns the next morning's news.
fn Flock.feed(edit self, crumbs: Int, edit rng: Rng) -> News? {
  var ground = litter.clean_ground(), fouled = Droppings.new()
  for edit tally in ground {
    for _ in 0..crumbs { tally.add(:crumb) }
  }

  for hour in opening..closing {
    @begin_hour(hour)
    for quarter in 0..quarters {
      @act(Time { hour, quarter }, [], edit ground, edit fouled, edit rng)
    }
  }

  @wake(edit rng)
}

test "a bird doesn't see itself, or birds that are far off or behind the tower" {
  homes = ["E3", "F4", "B2", "A5", "G1"].map(at)
  flock = Flock { birds: homes.map(home => Pigeon.new("Test", home, home)) }
  expect flock.seen_by(0).map(sighting => sighting.bird) == [1, 4]
}

test "plenty brings a bird a day and famine costs one, within the flock's limits" {
  var rng = random.new(1), flock = Flock.new(edit rng)
  expect flock.wake(edit rng) is none
  expect flock.feed(99, edit rng) is some(:joined(_)) and flock.birds.size == first_size + 1
  for _ in 0..25 { _ = flock.feed(99, edit rng) }
  expect Set.of(flock.birds.map(bird => bird.name)).size == flock.birds.size == names.size

  expect flock.feed(0, edit rng) is some(:left(_)) and flock.birds.size == names.size - 1
  for _ in 0..30 { _ = flock.feed(0, edit rng) }
  expect flock.birds.size == smallest_size
}

test "a full bird is seen to be eating only until it goes to its perch" {
  var rng = random.new(1), ground = litter.clean_ground(), fouled = Droppings.new()
  var glutton = Pigeon.new("Glutton", at("G1"), at("G1"))
  for _ in 0..20 { ground[at("F1")].add(:crumb) }
  guide = Sighting { bird: 2, patch: at("F1"), is_eating: true, crop: 5 }

  var looks = List<(Patch, Bool, Int)>()
  for _ in 0..30 {
    glutton.act(Time { hour: 8, quarter: 0 }, [guide], [], edit ground, edit fouled, edit rng)
    flock = Flock { birds: [Pigeon.new("Watcher", at("G1"), at("G1")), glutton] }
    seen = flock.seen_by(0)[0]
    looks.push_unique((seen.patch, seen.is_eating, seen.crop))
  }

  (meal, perch) = (at("F1"), at("G1"))
  expect looks.filter(look => look != (perch, false, 0))
    == [(meal, true, 2), (meal, true, 4), (meal, true, 5), (perch, false, 5)]
}
