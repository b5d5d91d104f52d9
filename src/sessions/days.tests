// What the days of a season bring.
import ../player { game_after, say }

// The forecasts for days 2 to 4 with seed 1, and then the answer to an offer on day 4.
fn luck_after(first_orders: [Text]) -> List<Text> {
  var game = game_after(first_orders), heard = List<Text>()
  for _ in 0..3 {
    heard.extend(
      say(edit game, "go")
        .lines()
        .filter(line => line.starts_with("It will be"))
        .map(line => "{line}")
    )
  }

  heard + [say(edit game, "offer bakery B1 9")]
}

test "one more bin changes neither the weather nor how firm a trader is" {
  heard = luck_after([])
  expect heard.size == 4 and luck_after(["bin A1"]) == heard
}
