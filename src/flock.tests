import ./hours { closing, opening, quarters }
import ./square { at }

// Plays a day with this many crumbs on every patch, and returns the next morning's news.
fn Flock.feed(edit self, crumbs: Int, edit rng: Rng) -> News? {
  var ground = litter.clean_ground(), fouled = Droppings.new()
  for edit tally in ground {
    for _ in 0..crumbs { tally.add(:crumb) }
  }

  for hour in opening..closing {
    @begin_hour(hour)
    for quarter in 0..quarters {
      @act(Time { hour, quarter }, [], edit ground, edit fouled, edit rng)
    }
  }

  @wake(edit rng)
}

test "a bird doesn't see itself, or birds that are far off or behind the tower" {
  homes = ["E3", "F4", "B2", "A5", "G1"].map(at)
  flock = Flock { birds: homes.map(home => Pigeon.new("Test", home, home)) }
  expect flock.seen_by(0).map(sighting => sighting.bird) == [1, 4]
}

test "plenty brings a bird a day and famine costs one, within the flock's limits" {
  var rng = random.new(1), flock = Flock.new(edit rng)
  expect flock.wake(edit rng) is none
  expect flock.feed(99, edit rng) is some(:joined(_)) and flock.birds.size == first_size + 1
  for _ in 0..25 { _ = flock.feed(99, edit rng) }
  expect Set.of(flock.birds.map(bird => bird.name)).size == flock.birds.size == names.size

  expect flock.feed(0, edit rng) is some(:left(_)) and flock.birds.size == names.size - 1
  for _ in 0..30 { _ = flock.feed(0, edit rng) }
  expect flock.birds.size == smallest_size
}
