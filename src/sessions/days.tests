// What the days of a season bring.
import ../game { Game }
import ../player { game_after, say, say_all }
import ../session { respond }
import ../square

// The forecasts for days 2 to 4 with seed 1, and then the answer to an offer on day 4.
fn luck_after(first_orders: [Text]) -> List<Text> {
  var game = game_after(first_orders), heard = List<Text>()
  for _ in 0..3 {
    heard.extend(
      say(edit game, "go")
        .lines()
        .filter(line => line.starts_with("It will be"))
        .map(line => "{line}")
    )
  }

  heard + [say(edit game, "offer bakery B1 9")]
}

test "one more bin changes neither the weather nor how firm a trader is" {
  heard = luck_after([])
  expect heard.size == 4 and luck_after(["bin A1"]) == heard
}

test "three warnings running end in dismissal" {
  var game = game_after(["rest ada", "rest bram", "rest cleo", "unbin E2", "unbin C3"])
  expect not say(edit game, "go").contains("WARNING")
  expect say(edit game, "go").contains("""
    The town paid £0, and the day cost £0.
    WARNING 1 of 3: the town won't stand 60 complaints a day for long.
    """)
  expect say(edit game, "go").contains("\nWARNING 2 of 3:")

  last = respond(edit game, "go")
  expect last.is_last and last.text.ends_with("""
    WARNING 3 of 3: the town won't stand 60 complaints a day for long.

    === Dismissed ===
    The town clerk asks for your broom. The pigeons stay.
    """)
}

test "an occasion is announced, and pays a bonus for a presentable patch" {
  var game = game_after(["offer flowers E3 30", "go"])
  expect say(edit game, "go").contains("""
    On day 6 at 11:00, the church steps will host the Pym wedding.
    There's £25 for you if C1 is presentable as it begins.
    """)
  say_all(edit game, ["go", "go"])
  expect say(edit game, "go").contains("\nToday at 11:00, the church steps will host")

  _ = say(edit game, "today round bram 10-11 C1")
  expect say(edit game, "go").contains("""
    All went well at the Pym wedding, so your pay has a bonus of £25.
    The town paid £90, and the day cost £41.
    """)
}

test "a new stall is announced, on the nearest free patch if its own is taken" {
  var game = game_after(["offer flowers E3 30", "go", "go", "go", "go", "go", "go"])
  expect say(edit game, "go").contains("\nNew today: Big Sal is selling chips at D2.\n")
  expect say(edit game, "stalls")
    .ends_with("\nchips    Big Sal     D2     60%                  o  o  .     o  O  O")
}

test "a good timetable lasts the whole season" {
  var game = Game.new(2)
  say_all(edit game, [
    "rest ada",
    "rest bram",
    "rest cleo",
    "round ada 14-15 A5 B1",
    "round ada 15-17 E4 F4 G3 E2 D2 C2 B2 B3 C4 D4",
    "round bram 9-11 B2 C1 D2 D3 E3 D3 C4 B4",
    "round bram 11-12 F3 A4",
    "round bram 15-19 B4 C4 D5 E4 F4 E3 D3 C2 B2 B3",
    "round cleo 9-10 A2 A5",
    "round cleo 12-15 B1 D1 F3 F5 B5",
    "bin B4",
    "bin E4",
  ])
  say_all(edit game, List.filled(26, "go"))
  expect say(edit game, "go")
    .contains("\nNo bonus: the guests at the Tidy Towns judging found 0 scraps and 4 droppings.\n")

  last = respond(edit game, "go")
  expect last.is_last and last.text.ends_with("""
    === The season is over ===
    You keep £752.
    A fine season. The square is on this year's postcard.
    """)
}

const readme_morning: List<Text> = [
  "round cleo 17-19 C3 B4 B5",
  "bin B4",
  "ask bakery B1",
  "offer bakery B1 16",
]

test "README.md's first morning prints what it shows" {
  var game = game_after(readme_morning)
  evening = say(edit game, "go")
  expect evening.contains("\nComplaints: 11 (3 about wrappers, 8 about droppings).\n")
  expect evening.contains("\nThe town paid £69, and the day cost £48.\n")
  expect say(edit game, "habits").contains("""
    B1               .  14   8   3   .   .   .   .   .  12   8   .
    C2              22  32  21  18   5   .   .   .   9  23   8   3
    """)
}

test "the pigeons come to eat at the bakery's new pitch in README.md's first morning" {
  var game = game_after(readme_morning), eaten = 0
  for _ in 0..4 {
    _ = say(edit game, "go")
    eaten += game.world.ground[square.at("B1")].eaten
  }

  expect game.day() == 5 and game.world.market.stall_at(square.at("B1")) == :bakery
  expect eaten > 0
}
