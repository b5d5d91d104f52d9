fn say(edit game: Game, line: Str) -> Text { respond(edit game, line) else "(quit)" }

test "a round is confirmed, with any stop that's too far" {
  var game = Game.new(1)
  _ = say(edit game, "rest ada")
  expect say(edit game, "round ada 9-10 A1 G5").ends_with(" 9-10  A1 G5  (no time to reach G5)")
  expect say(edit game, "rest ada 8-12").ends_with("off all day")
}
