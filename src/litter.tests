fn tally_of(crumbs: Int, wrappers: Int) -> Tally {
  var tally = Tally {}
  for _ in 0..crumbs { tally.add(:crumb) }
  for _ in 0..wrappers { tally.add(:wrapper) }
  tally
}

test "a crumb that's been eaten can't be swept too" {
  var tally = tally_of(3, 2)
  expect tally.peck(9) == 3
  expect tally.sweep(9) == 2
  expect tally == Tally { dropped: 5, eaten: 3, swept: 2 }
}

test "a broom takes wrappers first, and leaves what it has no time for" {
  var tally = tally_of(3, 2)
  expect tally.sweep(3) == 3
  expect tally.next_day() == Tally { left_over: 2, crumbs: 2 }
}

expect total([tally_of(1, 2), tally_of(3, 0).next_day()])
  == Tally { left_over: 3, dropped: 3, crumbs: 4, wrappers: 2 }
