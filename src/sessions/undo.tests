// Taking back an order or a deal. What that does to a price is in prices.tests.
import ../game { Game }
import ../player { game_after, last_answer, say, say_all }

const nothing_to_undo = "There's nothing to undo this morning."

test "undo takes back one order after another, as far as the start of the morning" {
  var game = Game.new(1)
  expect say(edit game, "undo") == nothing_to_undo
  say_all(edit game, ["round bram 9-19 A1", "bin B4"])
  expect say(edit game, "undo") == """
    Taken back.
    Bins: E2 C3
    A day costs £53: £47 in wages and £6 for bins. You have £150.
    """
  expect say(edit game, "undo") == """
    Taken back.
    Bram (£3 an hour; clears 4 scraps and 5 droppings from a patch)
       9-11  B2 C1 D2 D3 C4 B4 B4 B3
      15-19  B4 B4 C5 D5 E5 F4 F4 E3 D3 D3 C2 C1 B2 B3 B4
    A day costs £41: £35 in wages and £6 for bins. You have £150.
    """
  expect say(edit game, "undo") == nothing_to_undo
  expect game == Game.new(1)
}

test "undo brings back today's orders, and shows the whole plan after today clear" {
  var game = game_after(["today rest ada", "round ada 11-12 C1", "today clear"])
  expect say(edit game, "undo") == """
    Taken back.
    Ada (£3 an hour; clears 12 scraps and 2 droppings from a patch)
      10-11  B1 D1 D2 E2 F2 E3 E4 D4 B4 B3  (no time to reach E2 F2 E3 E4 D4 B4 B3)
      11-12  C1
      12-13  D4 B4 B3 B1 D1 D2 E2 F2 E3 E4  (no time to reach B4 B3 B1 D1 E2 F2 E3 E4)
    Ada, today only:
      11-12  C1
    Bram (£3 an hour; clears 4 scraps and 5 droppings from a patch)
       9-11  B2 C1 D2 D3 C4 B4 B4 B3
      15-19  B4 B4 C5 D5 E5 F4 F4 E3 D3 D3 C2 C1 B2 B3 B4
    Cleo (£2 an hour; clears 5 scraps and 1 dropping from a patch)
      13-17  E4 F5 F4 F3 F2 E2 E3 E4
    Bins: E2 C3
    Today costs £35: £29 in wages and £6 for bins. You have £150.
    Other days cost £41.
    """
  expect say(edit game, "undo") == """
    Taken back.
    Ada (£3 an hour; clears 12 scraps and 2 droppings from a patch)
      10-13  B1 D1 D2 E2 F2 E3 E4 D4 B4 B3
    Ada, today only:
      off all day
    Today costs £32: £26 in wages and £6 for bins. You have £150.
    Other days cost £41.
    """
  expect say(edit game, "undo") == """
    Taken back.
    Ada (£3 an hour; clears 12 scraps and 2 droppings from a patch)
      10-13  B1 D1 D2 E2 F2 E3 E4 D4 B4 B3
    A day costs £41: £35 in wages and £6 for bins. You have £150.
    """
}

test "undo counts an order that changed nothing, but no refusal, mistake or look" {
  var game = game_after(["today bin B4", "bin B4", "bin B4", "rest cleo 7-9", "bin Z9", "look A1"])
  expect say(edit game, "undo") == """
    Taken back.
    Cleo (£2 an hour; clears 5 scraps and 1 dropping from a patch)
      13-17  E4 F5 F4 F3 F2 E2 E3 E4
    A day costs £44: £35 in wages and £9 for bins. You have £150.
    """
  expect say(edit game, "undo") == """
    Taken back.
    Bins: E2 C3
    Bins, today only: E2 C3 B4
    Today costs £44: £35 in wages and £9 for bins. You have £150.
    Other days cost £41.
    """
  expect say(edit game, "undo") == """
    Taken back.
    Bins: E2 C3
    A day costs £41: £35 in wages and £6 for bins. You have £150.
    """
  expect last_answer(["today clear", "undo"]) == "Taken back.\n{last_answer(["plan"])}"
}

test "undo takes back a deal, but the trader has still done talking" {
  var game = Game.new(1)
  map = say(edit game, "map")
  _ = say(edit game, "offer bakery B1 16")
  expect say(edit game, "undo") == """
    Mrs Okafor wheels the stall back to C2, and returns your £16.
    A day costs £41: £35 in wages and £6 for bins. You have £150.
    """
  expect say(edit game, "map") == map
  expect say(edit game, "ask bakery B1") == "Mrs Okafor has done enough talking for today."
  expect say(edit game, "undo") == nothing_to_undo
}

test "deals and orders are taken back in turn, even a deal for nothing" {
  var game = Game.new(1)
  stalls = say(edit game, "stalls")
  say_all(edit game, ["offer fruit A3 0", "today rest cleo", "offer bakery C4 18"])
  expect say(edit game, "undo") == """
    Mrs Okafor wheels the stall back to C2, and returns your £18.
    Today costs £33: £27 in wages and £6 for bins. You have £150.
    Other days cost £41.
    """
  expect say(edit game, "undo") == """
    Taken back.
    Cleo (£2 an hour; clears 5 scraps and 1 dropping from a patch)
      13-17  E4 F5 F4 F3 F2 E2 E3 E4
    A day costs £41: £35 in wages and £6 for bins. You have £150.
    """
  expect say(edit game, "undo") == """
    Old Tom wheels the stall back to C4, and returns your £0.
    A day costs £41: £35 in wages and £6 for bins. You have £150.
    """
  expect say(edit game, "stalls") == stalls
}

test "undo passes over an insult, which isn't forgotten" {
  var game = game_after(["offer bakery B1 16"])
  expect say(edit game, "offer noodles A1 1").starts_with("Mr Lin is insulted")
  expect say(edit game, "undo").starts_with("Mrs Okafor wheels the stall back to C2,")
  expect say(edit game, "ask noodles A1") == "Mr Lin has done enough talking for today."
  expect say(edit game, "undo") == nothing_to_undo

  _ = say(edit game, "go")
  expect say(edit game, "ask noodles A1").contains("And I haven't forgotten that offer.")
}

test "undo passes over a counter-offer, which stands" {
  var game = game_after(["bin A1"])
  expect say(edit game, "offer bakery B1 9").contains("Make it £14.")
  expect say(edit game, "undo").starts_with("Taken back.\nBins: E2 C3\n")
  expect say(edit game, "ask bakery B1").ends_with("offer bakery B1 14")
  expect say(edit game, "offer bakery B1 9") == "Mrs Okafor turns away. \"Try me tomorrow.\""
}

test "a refused go leaves the morning's deals there to undo" {
  var game = game_after(["offer bakery B1 120"])
  expect say(edit game, "go").starts_with("That would cost £41, and you have only £30.")
  expect say(edit game, "undo") == """
    Mrs Okafor wheels the stall back to C2, and returns your £120.
    A day costs £41: £35 in wages and £6 for bins. You have £150.
    """
  expect say(edit game, "undo") == nothing_to_undo
}

test "an order can't be taken back once its day has been played" {
  order = each("rest ada", "today rest ada", "today clear")
  expect last_answer([order, "go", "undo"]) == nothing_to_undo
}

test "the evening is as if the slips had never been made, and then nothing can be taken back" {
  unbin = each("unbin E2", "today unbin E2")
  var game = game_after([unbin, "offer bakery B1 16", "rest bram"])
  say_all(edit game, ["undo", "undo", "undo", "today rest ada"])
  evening = say(edit game, "go")
  expect evening == last_answer(["today rest ada", "go"])
  expect evening.contains("""
    Scraps: 36 left over + 181 dropped = 57 swept + 121 eaten + 39 still lying.
    Bins caught 46 at E2, 30 at C3 (full).
    Flock: 16 pigeons.
    The town paid £71, and the day cost £32.
    """)
  expect say(edit game, "undo") == nothing_to_undo
  expect last_answer(["offer bakery B1 16", "go", "undo"]) == nothing_to_undo
}
