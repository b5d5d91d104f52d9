// Orders for today only.
import ../game { Game }
import ../player { game_after, last_answer, say, say_all }

test "a round for today is shown under the standing ones, and in the route" {
  var game = Game.new(1)
  expect say(edit game, "today round bram 10-11 C1") == """
    Bram (£3 an hour; clears 4 scraps and 5 droppings from a patch)
       9-11  B2 C1 D2 D3 C4 B4 B4 B3
      15-19  B4 B4 C5 D5 E5 F4 F4 E3 D3 D3 C2 C1 B2 B3 B4
    Bram, today only:
       9-10  B2 C1 D2 D3 C4 B4 B4 B3  (no time to reach C4 B4 B4 B3)
      10-11  C1
      15-19  B4 B4 C5 D5 E5 F4 F4 E3 D3 D3 C2 C1 B2 B3 B4
    Today costs £41: £35 in wages and £6 for bins. You have £150.
    Other days cost £41.
    """
  expect say(edit game, "route").contains("\n  10   B1 C1 D1 D2   C2 C1 C1 C1    .  .  .  .\n")
}

test "today's orders are shown only where they differ" {
  plan = last_answer(["plan"])
  expect last_answer(["today rest ada 7-9", "plan"]) == plan
  expect last_answer(["today unbin E2", "today bin E2", "plan"]) == plan
  expect last_answer(["today rest ada", "rest ada", "plan"]) == last_answer(["rest ada", "plan"])
  expect last_answer(["today unbin E2", "today unbin C3"]).contains("\nBins, today only: none\n")
}

test "today's orders can come back to the standing ones, and then part from them again" {
  var game = game_after(["today bin B4"])
  expect say(edit game, "today unbin B4")
    == "Bins: E2 C3\nA day costs £41: £35 in wages and £6 for bins. You have £150."
  say_all(edit game, ["round ada 11-12 C1", "bin A1", "today rest ada 7-9"])
  expect say(edit game, "today unbin A1").starts_with("Bins: A1 E2 C3\nBins, today only: E2 C3\n")
  expect say(edit game, "undo").starts_with("Taken back.\nBins: A1 E2 C3\nA day costs £44:")
  say_all(edit game, ["undo", "undo"])
  expect say(edit game, "plan") == last_answer(["round ada 11-12 C1", "plan"])
}

test "an order without today changes both, and today clear undoes no deal" {
  var game = Game.new(1)
  expect say(edit game, "today rest cleo") == """
    Cleo (£2 an hour; clears 5 scraps and 1 dropping from a patch)
      13-17  E4 F5 F4 F3 F2 E2 E3 E4
    Cleo, today only:
      off all day
    Today costs £33: £27 in wages and £6 for bins. You have £150.
    Other days cost £41.
    """
  expect say(edit game, "round cleo 16-18 F4") == """
    Cleo (£2 an hour; clears 5 scraps and 1 dropping from a patch)
      13-16  E4 F5 F4 F3 F2 E2 E3 E4
      16-18  F4
    Cleo, today only:
      16-18  F4
    Today costs £37: £31 in wages and £6 for bins. You have £150.
    Other days cost £43.
    """
  expect say(edit game, "offer bakery B1 16") == """
    Mrs Okafor shakes on £16, and wheels the stall to B1.
    Nobody tells the pigeons.
    Today costs £37: £31 in wages and £6 for bins. You have £134.
    Other days cost £43.
    """
  expect say(edit game, "today clear") == """
    Ada (£3 an hour; clears 12 scraps and 2 droppings from a patch)
      10-13  B1 D1 D2 E2 F2 E3 E4 D4 B4 B3
    Bram (£3 an hour; clears 4 scraps and 5 droppings from a patch)
       9-11  B2 C1 D2 D3 C4 B4 B4 B3
      15-19  B4 B4 C5 D5 E5 F4 F4 E3 D3 D3 C2 C1 B2 B3 B4
    Cleo (£2 an hour; clears 5 scraps and 1 dropping from a patch)
      13-16  E4 F5 F4 F3 F2 E2 E3 E4
      16-18  F4
    Bins: E2 C3
    A day costs £43: £37 in wages and £6 for bins. You have £134.
    """
  expect say(edit game, "stalls").contains("Mrs Okafor  B1")
}

test "today's orders are planned, mapped, played and reported on, and are gone next morning" {
  var game = Game.new(1)
  standing = say(edit game, "plan")
  say_all(edit game, ["today round bram 10-11 C1", "today bin B4", "today unbin E2"])
  expect say(edit game, "plan") == """
    Ada (£3 an hour; clears 12 scraps and 2 droppings from a patch)
      10-13  B1 D1 D2 E2 F2 E3 E4 D4 B4 B3
    Bram (£3 an hour; clears 4 scraps and 5 droppings from a patch)
       9-11  B2 C1 D2 D3 C4 B4 B4 B3
      15-19  B4 B4 C5 D5 E5 F4 F4 E3 D3 D3 C2 C1 B2 B3 B4
    Bram, today only:
       9-10  B2 C1 D2 D3 C4 B4 B4 B3  (no time to reach C4 B4 B4 B3)
      10-11  C1
      15-19  B4 B4 C5 D5 E5 F4 F4 E3 D3 D3 C2 C1 B2 B3 B4
    Cleo (£2 an hour; clears 5 scraps and 1 dropping from a patch)
      13-17  E4 F5 F4 F3 F2 E2 E3 E4
    Bins: E2 C3
    Bins, today only: C3 B4
    Today costs £41: £35 in wages and £6 for bins. You have £150.
    Other days cost £41.
    """
  map = say(edit game, "map")
  expect map.contains("FLOWERS  fountain") and map.contains("^tree*")

  expect say(edit game, "go").contains("""
    Scraps: 36 left over + 204 dropped = 76 swept + 127 eaten + 37 still lying.
    Bins caught 30 at C3 (full), 19 at B4.
    Flock: 16 pigeons.
    The town paid £69, and the day cost £41.
    """)
  expect say(edit game, "plan") == standing.replace("£150", "£178")
  expect say(edit game, "look C1")
    .contains("\nBram's visits    .   .   1   3   .   .   .   .   .   .   1   .\n")
}

test "go charges for today's orders, which stay if it's refused" {
  var game = Game.new(1)
  standing = say(edit game, "plan")
  say_all(edit game, ["offer bakery B1 110", "today bin A1"])
  expect say(edit game, "go")
    == "That would cost £44, and you have only £40. Rest a sweeper or send back a bin."
  expect say(edit game, "today rest cleo 15-17") == """
    Cleo (£2 an hour; clears 5 scraps and 1 dropping from a patch)
      13-17  E4 F5 F4 F3 F2 E2 E3 E4
    Cleo, today only:
      13-15  E4 F5 F4 F3 F2 E2 E3 E4
    Today costs £40: £31 in wages and £9 for bins. You have £40.
    Other days cost £41.
    """
  expect say(edit game, "go").contains("""
    Bins caught 14 at A1, 37 at E2, 28 at C3.
    Flock: 16 pigeons.
    The town paid £71, and the day cost £40.
    """)
  expect say(edit game, "plan") == standing.replace("£150", "£71")
}
