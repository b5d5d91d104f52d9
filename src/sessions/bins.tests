// Hiring bins and sending them back.
import ../game { Game }
import ../player { last_answer, say }

test "a patch holds one bin, which shows on the map and in the evening" {
  var game = Game.new(1)
  expect say(edit game, "bin c2").starts_with("Bins: C2 E2 C3\n")
  expect say(edit game, "bin c2") == "There's already a bin at C2."
  expect say(edit game, "map").contains("BAKERY*")
  expect say(edit game, "go").contains(" at C2")
  expect say(edit game, "unbin c2").starts_with("Bins: E2 C3\n")
  expect say(edit game, "unbin c2") == "There's no bin at C2."
}

test "a bin or an unbin is refused only if it would change nothing" {
  var game = Game.new(1)
  expect say(edit game, "today bin B4") == """
    Bins: E2 C3
    Bins, today only: E2 C3 B4
    Today costs £44: £35 in wages and £9 for bins. You have £150.
    Other days cost £41.
    """
  expect say(edit game, "today bin B4") == "There's already a bin at B4."
  expect say(edit game, "bin B4") == """
    Bins: E2 C3 B4
    A day costs £44: £35 in wages and £9 for bins. You have £150.
    """
  expect say(edit game, "today unbin E2") == """
    Bins: E2 C3 B4
    Bins, today only: C3 B4
    Today costs £41: £35 in wages and £6 for bins. You have £150.
    Other days cost £44.
    """
  expect say(edit game, "bin E2") == """
    Bins: E2 C3 B4
    A day costs £44: £35 in wages and £9 for bins. You have £150.
    """
  expect say(edit game, "today unbin C3") == """
    Bins: E2 C3 B4
    Bins, today only: E2 B4
    Today costs £41: £35 in wages and £6 for bins. You have £150.
    Other days cost £44.
    """
  expect say(edit game, "unbin C3") == """
    Bins: E2 B4
    A day costs £41: £35 in wages and £6 for bins. You have £150.
    """
  expect say(edit game, "unbin C3") == "There's no bin at C3."
  expect say(edit game, "today unbin C3") == "There's no bin at C3."
}

test "two plans that print the same give the same evening" {
  evening = last_answer(["unbin C3", "bin D2", "go"])
  expect evening == last_answer(["unbin C3", "bin D2", "today unbin E2", "today bin E2", "go"])
  expect evening.contains("\nBins caught 26 at D2, 29 at E2.\n")
  expect last_answer(["unbin E2", "bin E2", "go"]) == last_answer(["go"])
}
