fn say(edit game: Game, line: Str) -> Text { respond(edit game, line) else "(quit)" }

test "a round is confirmed, with any stop that's too far" {
  var game = Game.new(1)
  _ = say(edit game, "rest ada")
  expect say(edit game, "round ada 9-10 A1 G5").ends_with(" 9-10  A1 G5  (no time to reach G5)")
  expect say(edit game, "rest ada 8-12").ends_with("off all day")
}

test "a patch holds one bin, which shows on the map and in the evening" {
  var game = Game.new(1)
  expect say(edit game, "bin e2") == "Bins: E2"
  expect say(edit game, "bin e2") == "There's already a bin at E2."
  expect say(edit game, "map").contains("FLOWERS*")
  expect say(edit game, "go").contains("Bins caught 30 at E2 (full).")
  expect say(edit game, "unbin e2") == "Bins: none"
  expect say(edit game, "unbin e2") == "There's no bin at E2."
}
