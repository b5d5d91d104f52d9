import ./player { game_after, last_answer, say, say_all }

test "new orders don't rewrite last evening's report" {
  var game = Game.new(1)
  report = say(edit game, "report")
  say_all(edit game, ["unbin e2", "bin a1", "rest ada"])
  expect say(edit game, "report") == report
}

test "every pigeon on the roll can be watched" {
  var game = Game.new(1)
  for bird in copy game.world.flock.birds {
    expect say(edit game, "birds").contains("\n{bird.name} ")
    expect say(edit game, "watch {bird.name}").starts_with("{bird.name}'s day:\n   7:00  ")
  }

  expect say(edit game, "watch nobody") == "No pigeon has that name. Type birds to list them."
  expect say(edit game, "habits").contains("\nC2 ")
}

// The forecasts for days 2 to 4 with seed 1, and then the answer to an offer on day 4.
fn luck_after(first_orders: [Text]) -> List<Text> {
  var game = game_after(first_orders), heard = List<Text>()
  for _ in 0..3 {
    heard.extend(
      say(edit game, "go")
        .lines()
        .filter(line => line.starts_with("It will be"))
        .map(line => "{line}")
    )
  }

  heard + [say(edit game, "offer bakery B1 9")]
}

test "one more bin changes neither the weather nor how firm a trader is" {
  heard = luck_after([])
  expect heard.size == 4 and luck_after(["bin A1"]) == heard
}

// The counts below 2,000 that a map draws with this mark.
fn counts_drawn_as(mark: Str) -> List<Int> {
  List
    .filled_by(2000, count => count)
    .filter(count => maps.counts("", _ => count)[2].ends_with(mark))
}

test "the help gives the very counts that a map draws with each mark" {
  (hundreds, many) = (counts_drawn_as("2h"), counts_drawn_as("##"))
  expect help().contains("2h means {hundreds[0]} to {hundreds[hundreds.size - 1]},")
  expect help().contains("## means {many[0].with_commas()} or more")
  expect many[0] + many.size == 2000
}

test "a look at a patch shows the last keeper's last day, hour by hour" {
  expect last_answer(["look F4"]) == """
    === F4 on the last keeper's last day ===
    Hour             7   8   9  10  11  12  13  14  15  16  17  18
    Dropped          .   .   .   .   2   9   4   1   .   .   1   2
    Eaten            .   .   .   .   2   1   5   .   .   .   1   1
    Swept            .   .   .   .   .   .   5   .   4   .   .   .
    Crumbs lying     .   .   .   .   .   3   .   .   .   .   .   .
    Wrappers lying   1   1   1   1   1   6   3   4   .   .   .   1
    Droppings        3   3   3   3   3   3   3   4   3   1   1   2
    Mess            13  13  13  13  13  21  15  20  12   4   4   9
    Complaints       .   1   1   1   1   1   1   1   1   .   .   1
    Ada's visits     .   .   .   .   .   .   .   .   .   .   .   .
    Bram's visits    .   .   .   .   .   .   .   .   .   2   .   .
    Cleo's visits    .   .   .   .   .   .   1   .   1   .   .   .
    Scraps: 1 left over + 19 dropped = 9 swept + 10 eaten + 1 still lying.
    """
  expect last_answer(["look c3"]) == """
    === C3 on the last keeper's last day ===
    Hour             7   8   9  10  11  12  13  14  15  16  17  18
    Dropped          .   1   2   .   .   2   .   .   .   .   .   .
    Eaten            .   1   1   1   .   .   .   .   .   .   1   .
    Swept            .   .   .   .   .   .   .   .   .   .   .   .
    Crumbs lying     .   .   1   .   .   1   1   1   1   1   .   .
    Wrappers lying   5   5   5   5   5   6   6   6   6   6   6   6
    Droppings        .   .   .   .   .   .   .   .   .   .   .   .
    Mess             5   5   6   5   5   7   7   7   7   7   6   6
    Complaints       .   .   .   .   .   1   .   .   1   .   .   .
    Ada's visits     .   .   .   .   .   .   .   .   .   .   .   .
    Bram's visits    .   .   .   .   .   .   .   .   .   .   .   .
    Cleo's visits    .   .   .   .   .   .   .   .   .   .   .   .
    Scraps: 5 left over + 5 dropped = 0 swept + 4 eaten + 6 still lying.
    """
}

test "a look has the stalls and the sweepers where they were that day" {
  var game = Game.new(1)
  before = say(edit game, "look E3")
  expect before == """
    === E3 on the last keeper's last day ===
    Hour             7   8   9  10  11  12  13  14  15  16  17  18
    Dropped          .   .   .   .   1   1   .   .   .   .   .   .
    Eaten            .   .   .   .   .   .   .   .   .   .   .   .
    Swept            .   .   .   .   1   .   .   1   .   .   .   .
    Crumbs lying     .   .   .   .   .   1   1   .   .   .   .   .
    Wrappers lying   .   .   .   .   .   .   .   .   .   .   .   .
    Droppings        .   .   .   .   .   1   2   1   1   .   .   1
    Mess             .   .   .   .   .   3   5   2   2   .   .   2
    Complaints       .   .   .   .   .   .   .   .   .   .   .   .
    Ada's visits     .   .   .   .   1   .   .   .   .   .   .   .
    Bram's visits    .   .   .   .   .   .   .   .   .   1   .   .
    Cleo's visits    .   .   .   .   .   .   .   1   .   1   .   .
    Scraps: 0 left over + 2 dropped = 2 swept + 0 eaten + 0 still lying.
    """
  expect say(edit game, "offer flowers E3 30").contains("shakes on")
  _ = say(edit game, "rest ada")
  expect say(edit game, "look E3") == before

  _ = say(edit game, "go")
  expect say(edit game, "look E3") == """
    === E3 on day 1 ===
    Hour             7   8   9  10  11  12  13  14  15  16  17  18
    Dropped          .   1   .   .   .   .   2   .   2   .   .   1
    Eaten            .   .   .   .   .   .   .   .   .   .   .   .
    Swept            .   .   .   .   .   .   .   3   .   2   .   .
    Crumbs lying     .   .   .   .   .   .   1   .   .   .   .   .
    Wrappers lying   .   1   1   1   1   1   2   .   2   .   .   1
    Droppings        1   1   1   1   1   1   1   .   .   .   .   .
    Mess             4   5   5   5   5   5   7   .   2   .   .   1
    Complaints       .   .   .   .   .   .   1   .   .   .   .   .
    Ada's visits     .   .   .   .   .   .   .   .   .   .   .   .
    Bram's visits    .   .   .   .   .   .   .   .   .   1   .   .
    Cleo's visits    .   .   .   .   .   .   .   1   .   1   .   .
    Scraps: 0 left over + 6 dropped = 5 swept + 0 eaten + 1 still lying.
    """
}

expect last_answer(["look"]) == "Write it like this: look F4"
expect last_answer(["look H1"]) == "Patches run from A1 to G5."

test "the help lists every command, and explains mess" {
  expect "Help:\n" + last_answer(["help"]) == """
    Help:
      round ada 9-12 B4 C2  walk these stops in a loop, a patch every 15 minutes
      rest ada [9-12]       give a sweeper these hours off, or the whole day
      bin E2                hire a bin, which serves its patch and those beside it
      unbin E2              send a bin back
      today rest ada        give any of those four orders for today only
      today clear           go back to the standing orders
      ask bakery B1         hear what a trader would want for moving there
      offer bakery B1 15    offer pounds for it; they may take less than they ask
      undo                  take back this morning's last order or deal
      go                    open the market, and see the evening's maps
      plan                  the standing orders
      route                 where each sweeper will be, every 15 minutes
      report                last evening's maps again
      look F4               the same day on one patch, hour by hour
      stalls                who sells what, where and when
      habits                where and when the flock expects to eat
      birds                 the pigeons by name
      watch Dot             where one pigeon went, and why
      map                   the square
      help                  this list
      quit                  leave the game

    The market is open from 7 to 19. A round replaces that sweeper's orders for
    those hours only. Sweepers clean each patch that they cross, and empty its bin.
    Name a stop twice to linger there. A bin holds 30 pieces, and costs £3 a day.
    Of two bins that are equally near, people use the one that plan lists first.
    A scrap is 1 point of mess, and a dropping is 2, or 4 at a stall or a seat.
    There are seats at F2, B4 and F4. People overlook 3 points, and a patch with
    no more than that is presentable.
    On a map, 2h means 200 to 299, and ## means 1,000 or more.
    """
}

test "the help names the very patches that have seats" {
  [a, b, c] =
    square.patches.filter(square.has_seats).map(patch_name) else panic("there are three seats")
  expect help().contains("There are seats at {a}, {b} and {c}.")
}
