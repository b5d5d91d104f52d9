// Rounds and rests, and the route that they give.
import ../game { Game }
import ../player { game_after, last_answer, say }

test "a round is confirmed, with any stop that's too far" {
  var game = game_after(["rest ada"])
  expect say(edit game, "round ada 9-10 A1 G5").contains(" 9-10  A1 G5  (no time to reach G5)\n")
  expect say(edit game, "rest ada 8-12").contains("\n  off all day\n")
}

test "the route has a line for every hour, with dots for time off" {
  expect last_answer(["route"]) == """
    Hour   Ada           Bram          Cleo
       7    .  .  .  .    .  .  .  .    .  .  .  .
       8    .  .  .  .    .  .  .  .    .  .  .  .
       9    .  .  .  .   B2 C1 D2 D3    .  .  .  .
      10   B1 C1 D1 D2   C4 B4 B4 B3    .  .  .  .
      11   E2 F2 E3 E4    .  .  .  .    .  .  .  .
      12   D4 C4 B4 B3    .  .  .  .    .  .  .  .
      13    .  .  .  .    .  .  .  .   E4 F5 F4 F3
      14    .  .  .  .    .  .  .  .   F2 E2 E3 E4
      15    .  .  .  .   B4 B4 C5 D5   E4 F5 F4 F3
      16    .  .  .  .   E5 F4 F4 E3   F2 E2 E3 E4
      17    .  .  .  .   D3 D3 C2 C1    .  .  .  .
      18    .  .  .  .   B2 B3 B4 B4    .  .  .  .
    """
  expect last_answer(["route ada"]) == "Write it like this: route"
}

test "an order for one hour leaves the later hours of the round as they were" {
  var game = Game.new(1)
  route = say(edit game, "route")
  expect say(edit game, "today round bram 16-17 E5 F4 F4 E3") == """
    Bram (£3 an hour; clears 4 scraps and 5 droppings from a patch)
       9-11  B2 C1 D2 D3 C4 B4 B4 B3
      15-19  B4 B4 C5 D5 E5 F4 F4 E3 D3 D3 C2 C1 B2 B3 B4
    Bram, today only:
       9-11  B2 C1 D2 D3 C4 B4 B4 B3
      15-16  B4 B4 C5 D5 E5 F4 F4 E3 D3 D3 C2 C1 B2 B3 B4  (no time to reach E5 F4 F4 E3 D3 D3 C2 C1 B2 B3)
      16-17  E5 F4 F4 E3
      17-19  D3 D3 C2 C1 B2 B3 B4 B4 B4 C5 D5 E5 F4 F4 E3  (no time to reach C5 D5 E5 F4 F4 E3)
    Today costs £41: £35 in wages and £6 for bins. You have £150.
    Other days cost £41.
    """
  expect say(edit game, "route") == route
}

test "a standing order for the patches that are walked anyway doesn't change the evening" {
  var game = Game.new(1)
  rounds = "\n  10-11  B1 C1 D1 D2\n"
    + "  11-13  E2 F2 E3 E4 D4 B4 B3 B1 D1 D2  (no time to reach B1 D1 D2)\n"
  expect say(edit game, "round ada 10-11 B1 C1 D1 D2").contains(rounds)
  expect say(edit game, "go") == last_answer(["go"])
  expect say(edit game, "plan").contains(rounds)
}

test "after the new hours, a sweeper walks a step at a time to the stop that was ahead" {
  var game = Game.new(1)
  plan = say(edit game, "plan")
  expect say(edit game, "today round bram 16-17 A1").contains("""
    16-17  A1
      17-19  D3 D3 C2 C1 B2 B3 B4 B4 B4 C5 D5 E5 F4 F4 E3  (no time to reach B4 B4 B4 C5 D5 E5 F4 F4 E3)
    """)
  expect say(edit game, "route").ends_with("""
    16    .  .  .  .   C4 B3 A2 A1   F2 E2 E3 E4
      17    .  .  .  .   B2 C3 D3 D3    .  .  .  .
      18    .  .  .  .   C2 C1 B2 B3    .  .  .  .
    """)
  _ = say(edit game, "undo")
  expect say(edit game, "plan") == plan
}

test "after time off, a sweeper starts on the stop that was ahead" {
  var game = game_after(["round cleo 7-11 A1 G1"])
  expect say(edit game, "rest cleo 7-8").contains("\n   8-11  G1 A1\n")
  expect say(edit game, "rest ada 11-12")
    .contains("\n  12-13  D4 B4 B3 B1 D1 D2 E2 F2 E3 E4  (no time to reach B1 D1 D2 E2 F2 E3 E4)\n")
  expect say(edit game, "rest bram 10-16")
    .contains("\n  16-19  E5 F4 F4 E3 D3 D3 C2 C1 B2 B3 B4 B4 B4 C5 D5  (no time to reach C5 D5)\n")
  expect say(edit game, "route") == """
    Hour   Ada           Bram          Cleo
       7    .  .  .  .    .  .  .  .    .  .  .  .
       8    .  .  .  .    .  .  .  .   G1 F1 E1 D1
       9    .  .  .  .   B2 C1 D2 D3   C1 B1 A1 B1
      10   B1 C1 D1 D2    .  .  .  .   C1 D1 E1 F1
      11    .  .  .  .    .  .  .  .    .  .  .  .
      12   D4 C4 B4 B3    .  .  .  .    .  .  .  .
      13    .  .  .  .    .  .  .  .   E4 F5 F4 F3
      14    .  .  .  .    .  .  .  .   F2 E2 E3 E4
      15    .  .  .  .    .  .  .  .   E4 F5 F4 F3
      16    .  .  .  .   E5 F4 F4 E3   F2 E2 E3 E4
      17    .  .  .  .   D3 D3 C2 C1    .  .  .  .
      18    .  .  .  .   B2 B3 B4 B4    .  .  .  .
    """
}

test "the standing orders and today's each carry on by their own route" {
  var game = game_after(["today round cleo 13-17 A1 G1"])
  expect say(edit game, "round cleo 13-14 D4") == """
    Cleo (£2 an hour; clears 5 scraps and 1 dropping from a patch)
      13-14  D4
      14-17  F2 E2 E3 E4 E4 F5 F4 F3
    Cleo, today only:
      13-14  D4
      14-17  G1 A1
    Today costs £41: £35 in wages and £6 for bins. You have £150.
    Other days cost £41.
    """
  expect say(edit game, "route").contains("\n  14    .  .  .  .    .  .  .  .   E3 F2 G1 F1\n")
  expect say(edit game, "today clear").contains("\n  14-17  F2 E2 E3 E4 E4 F5 F4 F3\nBins:")
}

test "neighbouring hours are one round just when they have the same list in the same order" {
  expect last_answer(["round cleo 7-10 A1 B1 B2", "round cleo 7-8 B1 B2 A1"])
    .contains("\n   7-10  B1 B2 A1\n")
  expect last_answer(["round bram 15-17 B4 B4 C5 D5 E5 F4 F4 E3 D3 D3 C2 C1 B2 B3 B4"]).contains("""
    15-17  B4 B4 C5 D5 E5 F4 F4 E3 D3 D3 C2 C1 B2 B3 B4  (no time to reach D3 D3 C2 C1 B2 B3)
      17-19  D3 D3 C2 C1 B2 B3 B4 B4 B4 C5 D5 E5 F4 F4 E3  (no time to reach C5 D5 E5 F4 F4 E3)
    """)
}
