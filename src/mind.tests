import ./square { at }

fn regular_at(place: Str, hour: Hour) -> Mind {
  var mind = Mind.new(at("A5"))
  mind.learn_perch(at("C1"))
  for _ in 0..8 { mind.remember_meal(at(place), hour) }
  mind
}

// Of a thousand choices by a hungry bird, how many are this place.
fn visits(mind: Mind, place: Str, hour: Hour, seen: [Sighting] = []) -> Int {
  var rng = random.new(1), count = 0
  for _ in 0..1000 {
    if mind.choose(at("D4"), hour, true, seen, edit rng).patch == at(place) { count += 1 }
  }

  count
}

test "a bird goes back to where it ate, at about the hour that it ate" {
  mind = regular_at("C2", 9)
  expect visits(mind, "C2", 9) > 750
  expect 400 < visits(mind, "C2", each(8, 10)) < 650
  expect visits(mind, "C2", each(7, 11, 18)) == 0
}

test "a bird that's let down waits on the nearest perch, and tries again the next hour" {
  var mind = regular_at("C2", 9)
  mind.remember_setback(at("C2"), 9, :found_nothing)
  expect visits(mind, "C1", 9) == 1000
  mind.begin_hour()
  expect visits(mind, "C2", 10) > 0
}

test "a bird prefers the better fed of two companions, and ignores one that isn't eating" {
  seen = [
    Sighting { bird: 1, patch: at("E4"), is_eating: true, crop: 6 },
    Sighting { bird: 2, patch: at("C4"), is_eating: true, crop: 1 },
    Sighting { bird: 3, patch: at("D5"), is_eating: false, crop: 6 },
  ]
  mind = Mind.new(at("A5"))
  expect visits(mind, "E4", 9, seen) > 2 * visits(mind, "C4", 9, seen) > 0
  expect visits(mind, "D5", 9, seen) == 0
}

test "a full bird rests on the nearest perch that it knows" {
  var rng = random.new(1)
  expect regular_at("C2", 9).choose(at("G1"), 9, false, [], edit rng)
    == Choice { patch: at("C1"), reason: :rests }
}

test "a habit outlasts a fortnight of disappointment, but not two months" {
  var mind = regular_at("C2", 9)
  for day in 1..=60 {
    mind.begin_hour()
    if day == 14 { expect visits(mind, "C2", 9) > 400 }
    if day == 60 { expect visits(mind, "C2", 9) == 0 }
    for _ in 0..4 { mind.remember_setback(at("C2"), 9, :found_nothing) }
    mind.sleep()
  }
}
