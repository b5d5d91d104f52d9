import ./hours { closing, hour_count }

fn rubbish_from(stall: Stall, place: Str, hour: Hour) -> List<Rubbish> {
  market = Market { pitches: [Pitch { stall, patch: square.at(place) }] }
  var rng = random.new(1), pieces = List<Rubbish>()
  for _ in 0..100 { pieces.append(market.rubbish(hour, 1.0, edit rng)) }
  pieces
}

test "every stall has a digit for each hour" {
  stall = each(Stall.all)
  expect stall.trade.size == hour_count
  for hour in opening..closing { expect 0 <= stall.busyness(hour) <= 9 }
}

test "rubbish falls by the stall or at the nearest seat, and only while it trades" {
  places = rubbish_from(:bakery, "A1", 8).map(piece => square.patch_name(piece.patch))
  expect Set.of(places).keys().sorted() == ["A1", "A2", "B1", "B2", "B4"]
  expect rubbish_from(:bakery, "A1", 13).is_empty()
}

expect rubbish_from(:flowers, "E2", 8).all(piece => piece.scrap == :wrapper)
expect rubbish_from(:bakery, "A1", 8).size < rubbish_from(:bakery, "A3", 8).size

test "a new stall whose pitch is taken sets up next to it" {
  var market = Market { pitches: [Pitch { stall: :bakery, patch: square.at("E3") }] }
  market.admit_new_stalls(8)
  expect market.pitches.map(pitch => pitch.stall) == [Stall.bakery, Stall.chips]
  expect square.distance(market.pitches[1].patch, square.at("E3")) == 1
}
