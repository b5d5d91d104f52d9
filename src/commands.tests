import ./square { at }

fn advice(line: Str) -> Text {
  _ = parse(line) catch mistake { return mistake.advice }
  "accepted"
}

expect parse("  Round ADA 9-12 b4\tC2 ")
  == :give(:round(:ada, Span { from: 9, until: 12 }, [at("B4"), at("C2")]), :from_now_on)

expect parse("rest cleo") == :give(:rest(:cleo, Span { from: 7, until: 19 }), :from_now_on)

test "the examples in the help are accepted" {
  usage = each(Form.all).usage
  expect advice(usage.replace("[", "").replace("]", "")) == "accepted"
  expect advice(usage.cut('[').0) == "accepted"
}

test "a mistake gets advice about the part that's wrong" {
  expect advice(each("", "sweep", "today_clear")) == "That isn't a command. Type help to list them."
  expect advice("round ada 9-12") == "Write it like this: round ada 9-12 B4 C2"
  expect advice("round dot 9-12 A1") == "The sweepers are Ada, Bram and Cleo."
  expect advice("offer fish A1 5") == "There's no such stall. Type stalls to list them."
  expect advice("round ada 9-12 A1 H9") == "Patches run from A1 to G5."

  when =
    each("6-9", "9-20", "9-9", "12-9", "9", "9-", "-9", "9-0", "9-266", "9-99999999999999999999")
  expect advice("rest ada {when}").starts_with("Give whole hours from 7 to 19")
}

test "an offer is a whole number of pounds" {
  expect parse("offer fruit a1 £0") == :offer(:fruit, at("A1"), 0)
  amount = each("-1", "1.5", "ten", "£", "9223372036854775807", "99999999999999999999")
  expect advice("offer fruit a1 {amount}").starts_with("Offer a whole number")
}

test "today goes before any of the four orders" {
  line = each("round ada 9-12 B4 C2", "rest bram", "rest cleo 9-12", "bin A1", "unbin G5")
  :give(given, :from_now_on) = parse(line) else panic("that's an order")
  expect parse("Today {line}") == :give(given, :today_only)
}

test "a mistake in an order for today gets its usual advice, with today before any example" {
  expect advice("today bin") == "Write it like this: today bin E2"
  expect advice("today unbin A1 A2") == "Write it like this: today unbin E2"
  expect advice("today rest") == "Write it like this: today rest ada [9-12]"
  expect advice("today round ada 9-12") == "Write it like this: today round ada 9-12 B4 C2"
  expect advice("today bin H1") == "Patches run from A1 to G5."
  expect advice("today rest bob") == "The sweepers are Ada, Bram and Cleo."
  expect advice("today rest ada 6-9") == advice("rest ada 6-9")
}

test "today goes before nothing else but clear" {
  expect parse("today CLEAR") == :clear_today
  expect advice("clear") == "That isn't a command. Type help to list them."

  rest =
    each("", "go", "offer bakery B1 16", "look H1", "help", "sweep", "clear ada", "today rest ada")
  expect advice("today {rest}") == "Write it like this: today rest ada"
}

test "undo takes no word after it, and no today before it" {
  expect parse(" Undo ") == :undo
  expect advice("undo {each("2", "all", "undo", "bin E2")}") == "Write it like this: undo"
  expect advice("today undo") == "Write it like this: today rest ada"
}
