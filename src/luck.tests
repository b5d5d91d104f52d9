import ./calendar { Weather }

fn season(seed: Int) -> List<Luck> { List.filled_by(27, index => on_later_day(seed, index + 2)) }

// 10,800 days.
fn many_days() -> List<Luck> {
  List.filled_by(400, seed => season(seed)).flat_map(days => days)
}

test "2 days in 10 are wet, and 3 are sunny" {
  (weather, tenths) = each((Weather.rain, 2), (Weather.sun, 3), (Weather.cloud, 5))
  count = many_days().count(day => day.conditions.weather == weather)
  expect (count - tenths * 1080).abs() < 160  // That's about three standard deviations.
}

test "each trader's firmness runs from 60% to 100%" {
  days = many_days()
  for stall in Stall.all {
    seen = Set.of(days.map(day => Int(day.firmness[Int(stall)])))
    expect seen.keys().sorted() == List.filled_by(41, index => 60 + index)
  }
}

test "luck varies from day to day, from seed to seed and from trader to trader" {
  seed = each(-5..=5)
  (days, others) = (season(seed), season(seed + 1))
  expect Set.of(days.map(day => day.conditions.weather)).size == 3
  expect days.map(day => day.conditions.weather) != others.map(day => day.conditions.weather)
  expect Set.of((days + others).map(day => day.firmness)).size == 2 * 27
  expect days.all(day => Set.of(day.firmness).size > 1)
}
