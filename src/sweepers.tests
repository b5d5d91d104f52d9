fn rota_of(rounds: [(Hour, Int, Str)]) -> Rota {
  var rota = Rota.new()
  for (from, until, stops) in rounds {
    rota.assign(Span { from, until }, stops.words().map(square.at))
  }

  rota
}

// The first three hours of the route.
fn walked(rounds: [(Hour, Int, Str)]) -> Text {
  rota_of(rounds).route()[..12].map(place => place.map(square.patch_name) else "--").join(" ")
}

expect walked([(7, 9, "A1 C2")]) == "A1 B2 C2 B1 A1 B2 C2 B1 -- -- -- --"
expect walked([(8, 9, "D3")]) == "-- -- -- -- D3 D3 D3 D3 -- -- -- --"
expect walked([(7, 8, "A1 A1 B1")]) == "A1 A1 B1 A1 -- -- -- -- -- -- -- --"

test "a sweeper walks to the next round, unless there's time off in between" {
  expect walked([(7, 8, "A1"), (8, 10, "G1")]) == "A1 A1 A1 A1 B1 C1 D1 E1 F1 G1 G1 G1"
  expect walked([(7, 8, "A1"), (9, 10, "G1")]) == "A1 A1 A1 A1 -- -- -- -- G1 G1 G1 G1"
}

test "a new round replaces only its own hours" {
  rounds = rota_of([(7, 19, "A1"), (9, 10, "B1"), (12, 18, "")]).rounds()
  expect rounds.map(round => (round.from, round.until)) == [(7, 9), (9, 10), (10, 12), (18, 19)]
}

test "a sweeper works just the hours given, and never jumps" (orders: List<(Span, List<Patch>)>) {
  var rota = Rota.new()
  for (span, stops) in orders { rota.assign(span, stops) }

  route = rota.route()
  for tick, place in route {
    hour = opening + tick / quarters
    latest = orders.last_where(((span, _)) => span.from <= hour < span.until)
    expect (place is not none) == (latest is some((_, stops)) and not stops.is_empty())
    if tick > 0 and route[tick - 1] is some(before) and place is some(here) {
      expect square.distance(before, here) <= 1
    }
  }
}
