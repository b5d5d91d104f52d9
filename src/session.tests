fn say(edit game: Game, line: Str) -> Text { respond(edit game, line).text }

test "a round is confirmed, with any stop that's too far" {
  var game = Game.new(1)
  _ = say(edit game, "rest ada")
  expect say(edit game, "round ada 9-10 A1 G5").contains(" 9-10  A1 G5  (no time to reach G5)\n")
  expect say(edit game, "rest ada 8-12").contains("\n  off all day\n")
}

test "a patch holds one bin, which shows on the map and in the evening" {
  var game = Game.new(1)
  expect say(edit game, "bin c2").starts_with("Bins: C2 E2 C3\n")
  expect say(edit game, "bin c2") == "There's already a bin at C2."
  expect say(edit game, "map").contains("BAKERY*")
  expect say(edit game, "go").contains(" at C2")
  expect say(edit game, "unbin c2").starts_with("Bins: E2 C3\n")
  expect say(edit game, "unbin c2") == "There's no bin at C2."
}

test "new orders don't rewrite last evening's report" {
  var game = Game.new(1)
  report = say(edit game, "report")
  for order in ["unbin e2", "bin a1", "rest ada"] { _ = say(edit game, order) }
  expect say(edit game, "report") == report
}
