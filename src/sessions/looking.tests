// Reading about the last day: the report, a patch's hours and the flock's pages.
import ../game { Game }
import ../player { last_answer, say, say_all }

test "new orders don't rewrite last evening's report" {
  var game = Game.new(1)
  report = say(edit game, "report")
  say_all(edit game, ["unbin e2", "bin a1", "rest ada"])
  expect say(edit game, "report") == report
}

test "a look at a patch shows the last keeper's last day, hour by hour" {
  expect last_answer(["look F4"]) == """
    === F4 on the last keeper's last day ===
    Hour             7   8   9  10  11  12  13  14  15  16  17  18
    Dropped          .   .   .   .   2   9   4   1   .   .   1   2
    Eaten            .   .   .   .   2   1   5   .   .   .   1   1
    Swept            .   .   .   .   .   .   5   .   4   .   .   .
    Crumbs lying     .   .   .   .   .   3   .   .   .   .   .   .
    Wrappers lying   1   1   1   1   1   6   3   4   .   .   .   1
    Droppings        3   3   3   3   3   3   3   4   3   1   1   2
    Mess            13  13  13  13  13  21  15  20  12   4   4   9
    Complaints       .   1   1   1   1   1   1   1   1   .   .   1
    Ada's visits     .   .   .   .   .   .   .   .   .   .   .   .
    Bram's visits    .   .   .   .   .   .   .   .   .   2   .   .
    Cleo's visits    .   .   .   .   .   .   1   .   1   .   .   .
    Scraps: 1 left over + 19 dropped = 9 swept + 10 eaten + 1 still lying.
    """
  expect last_answer(["look c3"]) == """
    === C3 on the last keeper's last day ===
    Hour             7   8   9  10  11  12  13  14  15  16  17  18
    Dropped          .   1   2   .   .   2   .   .   .   .   .   .
    Eaten            .   1   1   1   .   .   .   .   .   .   1   .
    Swept            .   .   .   .   .   .   .   .   .   .   .   .
    Crumbs lying     .   .   1   .   .   1   1   1   1   1   .   .
    Wrappers lying   5   5   5   5   5   6   6   6   6   6   6   6
    Droppings        .   .   .   .   .   .   .   .   .   .   .   .
    Mess             5   5   6   5   5   7   7   7   7   7   6   6
    Complaints       .   .   .   .   .   1   .   .   1   .   .   .
    Ada's visits     .   .   .   .   .   .   .   .   .   .   .   .
    Bram's visits    .   .   .   .   .   .   .   .   .   .   .   .
    Cleo's visits    .   .   .   .   .   .   .   .   .   .   .   .
    Scraps: 5 left over + 5 dropped = 0 swept + 4 eaten + 6 still lying.
    """
}

test "a look has the stalls and the sweepers where they were that day" {
  var game = Game.new(1)
  before = say(edit game, "look E3")
  expect before == """
    === E3 on the last keeper's last day ===
    Hour             7   8   9  10  11  12  13  14  15  16  17  18
    Dropped          .   .   .   .   1   1   .   .   .   .   .   .
    Eaten            .   .   .   .   .   .   .   .   .   .   .   .
    Swept            .   .   .   .   1   .   .   1   .   .   .   .
    Crumbs lying     .   .   .   .   .   1   1   .   .   .   .   .
    Wrappers lying   .   .   .   .   .   .   .   .   .   .   .   .
    Droppings        .   .   .   .   .   1   2   1   1   .   .   1
    Mess             .   .   .   .   .   3   5   2   2   .   .   2
    Complaints       .   .   .   .   .   .   .   .   .   .   .   .
    Ada's visits     .   .   .   .   1   .   .   .   .   .   .   .
    Bram's visits    .   .   .   .   .   .   .   .   .   1   .   .
    Cleo's visits    .   .   .   .   .   .   .   1   .   1   .   .
    Scraps: 0 left over + 2 dropped = 2 swept + 0 eaten + 0 still lying.
    """
  expect say(edit game, "offer flowers E3 30").contains("shakes on")
  _ = say(edit game, "rest ada")
  expect say(edit game, "look E3") == before

  _ = say(edit game, "go")
  expect say(edit game, "look E3") == """
    === E3 on day 1 ===
    Hour             7   8   9  10  11  12  13  14  15  16  17  18
    Dropped          .   1   .   .   .   .   2   .   2   .   .   1
    Eaten            .   .   .   .   .   .   .   .   .   .   .   .
    Swept            .   .   .   .   .   .   .   3   .   2   .   .
    Crumbs lying     .   .   .   .   .   .   1   .   .   .   .   .
    Wrappers lying   .   1   1   1   1   1   2   .   2   .   .   1
    Droppings        1   1   1   1   1   1   1   .   .   .   .   .
    Mess             4   5   5   5   5   5   7   .   2   .   .   1
    Complaints       .   .   .   .   .   .   1   .   .   .   .   .
    Ada's visits     .   .   .   .   .   .   .   .   .   .   .   .
    Bram's visits    .   .   .   .   .   .   .   .   .   1   .   .
    Cleo's visits    .   .   .   .   .   .   .   1   .   1   .   .
    Scraps: 0 left over + 6 dropped = 5 swept + 0 eaten + 1 still lying.
    """
}

expect last_answer(["look"]) == "Write it like this: look F4"
expect last_answer(["look H1"]) == "Patches run from A1 to G5."

test "every pigeon on the roll can be watched" {
  var game = Game.new(1)
  for bird in copy game.world.flock.birds {
    expect say(edit game, "birds").contains("\n{bird.name} ")
    expect say(edit game, "watch {bird.name}").starts_with("{bird.name}'s day:\n   7:00  ")
  }

  expect say(edit game, "watch nobody") == "No pigeon has that name. Type birds to list them."
  expect say(edit game, "habits").contains("\nC2 ")
}

test "the flock's pages give its habits, each bird's roost and one bird's day" {
  expect last_answer(["habits"])
    .contains("\nC2              25  35  23  20   6   .   .   .  10  24   8   3\n")
  expect last_answer(["birds"])
    .starts_with("Pigeon   Roost  Ate  Strongest habit\nBishop   F4       9  B4 at 8:00\n")

  diary = last_answer(["watch dot"])
  expect diary.contains("""
    7:00  has an eye on C2, and perches on the lamp post
       8:00  remembers a meal at C2, and finds nothing
       8:15  sees Nibs eating at C2, and finds nothing
    """)
  expect diary.contains("\n  15:00  remembers a meal at E4, and is shooed off by a sweeper\n")
}
