// Whole games, played through the same lines that a player would type. A test that takes a `Line`
// can draw any kind, with `today` or without. `OrderLine` and `HagglingLine` leave some kinds out.
import ./calendar
import ./game { Game }
import ./hours { Span }
import ./player { say, say_all }
import ./session { respond }
import ./square { Patch, patch_name }
import ./stalls { Stall }
import ./sweepers { Sweeper }

// A well formed line, which the game may still refuse.
type Line =
  | standing(Instruction)
  | today(Instruction)
  | today_clear
  | offer(Stall, Patch, Sum)
  | undo
  | go

type OrderLine = Line where it is :standing(_) | :today(_) | :today_clear
type HagglingLine = Line where it is :offer(_, _, :near_price(_)) | :undo

type Instruction =
  | round(Sweeper, Span, [Patch; 3])
  | rest(Sweeper, Span?)
  | bin(BinPlace)
  | unbin(BinPlace)

// The four are near each other, and two have the last keeper's bins, so that orders often overlap.
type BinPlace = c2 | d2 | e2 | c3 | anywhere(Patch)

type LikelyPrice = Int where 0 <= it <= 40
type Sum = near_price(LikelyPrice) | any_size(u8)

fn BinPlace.patch(self) -> Patch {
  if self is :anywhere(patch) { patch } else { square.at(@name) }
}

fn Sum.pounds(self) -> Int {
  match self {
    :near_price(pounds) => pounds
    :any_size(pounds) => pounds
  }
}

fn Instruction.text(self) -> Text {
  match self {
    :round(sweeper, span, stops) =>
      "round {sweeper.name} {span.from}-{span.until} {stops.map(patch_name).join(" ")}"
    :rest(sweeper, some(span)) => "rest {sweeper.name} {span.from}-{span.until}"
    :rest(sweeper, none) => "rest {sweeper.name}"
    :bin(place) => "bin {patch_name(place.patch())}"
    :unbin(place) => "unbin {patch_name(place.patch())}"
  }
}

fn typed(line: Line) -> Text {
  match line {
    :standing(order) => order.text()
    :today(order) => "today {order.text()}"
    :today_clear => "today clear"
    :offer(stall, to, sum) => "offer {stall.name} {patch_name(to)} {sum.pounds()}"
    :undo => "undo"
    :go => "go"
  }
}

fn is_refusal(answer: Str) -> Bool { answer.starts_with("There's") }

// Whether this was an order that was accepted, or an offer that made a deal.
fn is_accepted(line: Line, answer: Str) -> Bool {
  match line {
    :standing(_) | :today(_) | :today_clear => not is_refusal(answer)
    :offer(_, _, _) => answer.contains("shakes on")
    :undo | :go => false
  }
}

// A game in which these lines have been typed, or as many as came before it ended.
fn game_with(seed: Int, lines: [Line]) -> Game {
  var game = Game.new(seed)
  for line in lines {
    if respond(edit game, typed(line)).is_last { break }
  }

  game
}

fn rest_everyone(edit game: Game) { say_all(edit game, ["rest ada", "rest bram", "rest cleo"]) }

test "whatever the orders, the birds and the ground agree on every scrap" (
  seed: Int,
  lines: List<Line>,
) {
  set_time_limit(120s)
  var game = Game.new(seed)
  for line in lines + [Line.go] {
    (day, before) = (game.day(), copy game.world)
    is_last = respond(edit game, typed(line)).is_last
    if game.day() == day { continue }

    ground = copy game.world.ground
    for patch in square.patches {
      eaten_here = game.world.flock.birds.sum(bird => bird.diary.sum(entry => {
        if entry.patch == patch and entry.outcome is :ate(crumbs) { crumbs } else { 0 }
      }))

      expect ground[patch].eaten == eaten_here
      expect ground[patch].left_over == before.ground[patch].lying()
      expect ground[patch].swept == 0 or game.last_evening.log.sweeps.has(patch)
    }

    if is_last { break }
  }
}

test "looking is free, and so is a mistake" (
  seed: Int,
  lines: List<Line>,
  stall: Stall,
  patch: Patch,
  noise: Text,
) {
  set_time_limit(120s)
  var game = game_with(seed, lines)
  before = copy game
  for line in [
    "plan",
    "route",
    "report",
    "look {patch_name(patch)}",
    "stalls",
    "habits",
    "birds",
    "watch dot",
    "map",
    "help",
    "ask {stall.name} {patch_name(patch)}",
    "watch {noise}",
    "undo ?{noise}",
    "?{noise}",
    "round ada 9-12 A1 ?{noise}",
    "today ?{noise}",
    "today round ada 9-12 A1 ?{noise}",
  ] {
    answer = respond(edit game, line)
    expect game == before and not answer.is_last and not answer.text.is_blank()
  }
}

test "no single day wipes out a habit, even if every stall has gone elsewhere" {
  var game = Game.new(each(1..=3))
  before = copy game.world.flock
  for (stall, to) in [("bakery", "B1"), ("fruit", "B5"), ("noodles", "F5"), ("flowers", "D1")] {
    expect say(edit game, "offer {stall} {to} 35").contains("shakes on")
  }

  rest_everyone(edit game)
  _ = say(edit game, "round cleo 7-8 C2")
  _ = say(edit game, "go")
  expect game.day() == 2
  for bird in game.world.flock.birds {
    was = before.named(bird.name) else continue
    for patch in square.patches {
      for hour in hours.opening..hours.closing {
        expect 4 * bird.mind.expects(patch, hour) >= 3 * was.mind.expects(patch, hour)
      }
    }
  }
}

test "a bird only grows surer of a place and hour by eating there itself" (
  seed: Int,
  lines: List<Line>,
) {
  set_time_limit(120s)
  var game = game_with(seed, lines)
  before = copy game.world.flock
  _ = say(edit game, "go")
  for bird in game.world.flock.birds {
    for patch in square.patches {
      for hour in hours.opening..hours.closing {
        was = before.named(bird.name)?.mind.expects(patch, hour) else 0
        if bird.mind.expects(patch, hour) <= was { continue }
        expect bird.diary.any(
          entry => entry.patch == patch and entry.time.hour == hour and entry.outcome is :ate(_)
        )
      }
    }
  }
}

// The number that follows these words.
fn number_after(text: Str, words: Str) -> Int {
  (_, some(rest)) = text.cut_text(words) else panic("the text has those words")
  rest[..rest.skip(0, digits)].to_int() else panic("a number follows")
}

const digits = ascii_set("0123456789")

// A plain model of what a day's orders cost: each sweeper's wage in each hour, and the bins.
type Bill { wages: [[Int; 24]; 3] = [[0; 24]; 3], bins: Set<Patch> }

fn Bill.total(self) -> Int { @wages.sum(hours => hours.sum()) + 3 * @bins.size }

fn Bill.add(edit self, order: Instruction) {
  match order {
    :round(sweeper, span, _) => for hour in span.from..span.until {
      @wages[Int(sweeper)][hour] = if sweeper == :cleo { 2 } else { 3 }
    }
    :rest(sweeper, some(span)) => for hour in span.from..span.until {
      @wages[Int(sweeper)][hour] = 0
    }
    :rest(sweeper, none) => @wages[Int(sweeper)] = [0; 24]
    :bin(place) => _ = @bins.add(place.patch())
    :unbin(place) => _ = @bins.swap_remove(place.patch())
  }
}

test "whatever the orders, I pay what I was told" (seed: Int, lines: List<Line>) {
  set_time_limit(120s)
  var game = Game.new(seed), purse = 150
  var standing = Bill { bins: Set.of(["E2", "C3"].map(square.at)) }, today = standing
  var earlier = List<(Bill, Bill, Int)>()  // from before each order or deal
  rest_everyone(edit game)
  for line in lines + [Line.go] {
    if line == :undo and earlier.is_empty() and game.day() == 1 { continue }  // The rests stay.

    (cost, plan) = (today.total(), say(edit game, "plan"))
    expect number_after(plan, " costs £") == cost and number_after(plan, "You have £") == purse
    other_days = if plan.contains("Today costs") { "Other days cost £" } else { "A day costs £" }
    expect number_after(plan, other_days) == standing.total()

    answer = respond(edit game, typed(line))
    if is_accepted(line, answer.text) { earlier.push((standing, today, purse)) }
    match line {
      :standing(order) => {
        standing.add(order)
        today.add(order)
      }
      :today(order) => today.add(order)
      :today_clear => today = standing
      :offer(_, _, sum) => if answer.text.contains("shakes on £{sum.pounds()},") {
        purse -= sum.pounds()
      }
      :undo => if earlier.pop() is some(was) {
        expect was.2 == purse or number_after(answer.text, "returns your £") == was.2 - purse
        standing = was.0
        today = was.1
        purse = was.2
      }
      :go if cost > purse => expect answer.text.starts_with("That would cost £{cost},")
      :go => {
        expect number_after(answer.text, "the day cost £") == cost
        purse += number_after(answer.text, "The town paid £") - cost
        today = standing
        earlier.clear()
      }
    }

    expect game.purse == purse
    if answer.is_last { break }
  }
}

test "a trader takes the price that they've just named" (
  seed: Int,
  lines: List<Line>,
  stall: Stall,
  patch: Patch,
  first_offer: u8?,
) {
  set_time_limit(120s)
  var game = game_with(seed, lines)
  move = "{stall.name} {patch_name(patch)}"
  if first_offer is some(pounds) { _ = say(edit game, "offer {move} {pounds % 20}") }

  quote = say(edit game, "ask {move}")
  if not quote.contains("To close the deal") { return }
  (price, purse) = (number_after(quote, "offer {move} "), game.purse)
  expect quote.contains(if price == 0 { "I'd go for nothing." } else { "I'd want £{price}." })
  if price > purse { return }

  others = game.world.market.pitches.filter(pitch => pitch.stall != stall)
  expect say(edit game, "offer {move} {price}").contains("shakes on £{price},")
  expect game.purse == purse - price and game.world.market.pitch_of(stall)?.patch == patch
  expect game.world.market.pitches.filter(pitch => pitch.stall != stall) == others
}

test "a trader takes any price that they've named that morning" (
  seed: Int,
  lines: List<HagglingLine>,
) {
  set_time_limit(120s)
  var game = Game.new(seed), named = Set<(Stall, Patch, Int)>()
  for line in lines {
    for stall in Stall.all {
      for patch in square.patches {
        move = "{stall.name} {patch_name(patch)}"
        quote = say(edit game, "ask {move}")
        if not quote.contains("To close the deal") { continue }
        named.add((stall, patch, number_after(quote, "offer {move} ")))
      }
    }

    reply = say(edit game, typed(line))
    if line is :offer(stall, patch, _) and reply.contains("Make it") {
      named.add((stall, patch, number_after(reply, "Make it £")))
    }
  }

  for (stall, patch, price) in named {
    is_talking = game.traders.talks_with(stall).stage != :finished
    if not is_talking or not game.world.market.is_free(patch) or price > game.purse { continue }
    var trial = copy game
    reply = say(edit trial, "offer {stall.name} {patch_name(patch)} {price}")
    expect reply.contains("shakes on £{price},")
  }
}

fn luck_today(game: Game) -> (calendar.Weather, List<Int>) {
  (game.conditions.weather, Stall.all.map(stall => Int(game.traders.talks_with(stall).firmness)))
}

test "whatever the orders, a seed has the same weather and equally firm traders" (
  seed: Int,
  lines: List<Line>,
) {
  set_time_limit(120s)
  var game = Game.new(seed), untouched = copy game
  for line in lines + [Line.go] {
    is_last = respond(edit game, typed(line)).is_last
    if untouched.day() < game.day() {
      if untouched.ending() is not none { break }
      untouched.play_day() catch _ { break }  // Its purse has run out.
    }

    expect luck_today(game) == luck_today(untouched)
    if is_last { break }
  }
}

test "an order for today does what it would without that word, and is gone next morning" (
  seed: Int,
  mornings: [List<OrderLine>; 2],
  is_short_of_money: Bool,
) {
  set_time_limit(120s)
  var game = Game.new(seed)
  if is_short_of_money { _ = say(edit game, "offer bakery B1 110") }
  for lines in mornings {
    // Neither of these games hears the word: one gets today's orders too, and the other doesn't.
    var with_them = copy game, without_them = copy game
    for line in lines {
      before = copy game
      answer = say(edit game, typed(line))
      match line {
        :standing(order) => {
          today = say(edit with_them, order.text())
          other_days = say(edit without_them, order.text())
          expect is_refusal(answer) == (is_refusal(today) and is_refusal(other_days))
        }
        :today(order) => expect is_refusal(answer) == is_refusal(say(edit with_them, order.text()))
        :today_clear => with_them = copy without_them
        else => panic("only orders are drawn")
      }

      expect not is_refusal(answer) or game == before
    }

    for line in ["route", "map"] {
      expect respond(edit game, line) == respond(edit with_them, line)
    }

    plan = say(edit game, "plan")
    (today, other_days) = (say(edit with_them, "plan"), say(edit without_them, "plan"))
    if today == other_days {
      expect plan == today
    } else {
      expect number_after(plan, "\nToday costs £") == number_after(today, "A day costs £")
      expect number_after(plan, "\nOther days cost £") == number_after(other_days, "A day costs £")
    }

    day = game.day()
    expect respond(edit game, "go") == respond(edit with_them, "go")
    expect game.world == with_them.world and game.last_evening == with_them.last_evening
    expect game.plan.standing == without_them.plan.standing
    if game.day() == day {  // The purse couldn't cover it.
      expect say(edit game, "plan") == plan
      return
    }

    expect game.plan.today() == game.plan.standing
  }
}

// The lines that give the orders in this printed plan from scratch, in the order that it has them.
fn lines_for(plan: Str, take old_bins: List<Patch>) -> List<Text> {
  var lines = List<Text>(), who = "", bins = old_bins
  for line in plan.lines() {
    words = line.cut('(').0.words().list()
    prefix = if line.contains("today only:") { "today " } else { "" }
    if line.starts_with("Bins") {
      for patch in bins { lines.push("{prefix}unbin {patch_name(patch)}") }
      bins = words.filter_map(square.parse_patch)
      for patch in bins { lines.push("{prefix}bin {patch_name(patch)}") }
    } else if Sweeper.from_name(words[0].trim_suffix(",").lower_ascii()) is some(sweeper) {
      lines.push("{prefix}rest {sweeper.name}")
      who = "{prefix}round {sweeper.name}"
    } else if hours.parse_span(words[0]) is not none {
      lines.push("{who} {words.join(" ")}")
    }
  }

  lines
}

test "however I arrived at my orders, they play as they would if I had typed in the plan" (
  seed: Int,
  mornings: [List<OrderLine>; 2],
) {
  set_time_limit(120s)
  var game = Game.new(seed), retyped = copy game
  for lines in mornings {
    say_all(edit game, lines.map(line => typed(line)))
    plan = say(edit game, "plan")
    say_all(edit retyped, lines_for(plan, retyped.plan.standing.bins))
    expect say(edit retyped, "plan") == plan

    day = game.day()
    expect respond(edit game, "go") == respond(edit retyped, "go")
    expect game.world == retyped.world and game.last_evening == retyped.last_evening
    if game.day() == day { return }  // The purse couldn't cover it.
  }
}

// Types undo, and checks it against a copy of the game from before the slip.
fn expect_undone(edit game: Game, before: Game) {
  talks = Stall.all.map(stall => copy game.traders.talks_with(stall))
  was_order = game.world.market == before.world.market
  expect say(edit game, "undo").starts_with("Taken back.\n") == was_order
  expect game.plan.standing == before.plan.standing and game.plan.today() == before.plan.today()
  expect game.world == before.world and game.purse == before.purse
  expect Stall.all.map(stall => copy game.traders.talks_with(stall)) == talks

  var with_slip = copy game, without_it = copy before
  expect respond(edit with_slip, "go") == respond(edit without_it, "go")
  expect with_slip.world == without_it.world and with_slip.last_evening == without_it.last_evening
}

test "undo goes back to before each of this morning's orders and deals, and no further" (
  seed: Int,
  lines: List<Line>,
  is_short_of_money: Bool,
) {
  set_time_limit(120s)
  var game = Game.new(seed), earlier = List<Game>()
  first: List<Line> = if is_short_of_money {
    [:offer(:bakery, square.at("B1"), :any_size(110))]
  } else {
    []
  }

  for line in first + lines {
    if line == :undo and earlier.pop() is some(before) {
      expect_undone(edit game, before)
      continue
    }

    before = copy game
    answer = respond(edit game, typed(line))
    expect line != :undo or (answer.text.starts_with("There's nothing") and game == before)
    if game.day() != before.day() { earlier.clear() }
    if is_accepted(line, answer.text) { earlier.push(before) }
    if answer.is_last { return }
  }

  while earlier.pop() is some(before) { expect_undone(edit game, before) }
  expect say(edit game, "undo") == "There's nothing to undo this morning."
}

test "the sweepers walk the route that I was shown" (
  seed: Int,
  lines: List<Line>,
  orders: List<OrderLine>,
) {
  set_time_limit(120s)
  var game = game_with(seed, lines)
  say_all(edit game, orders.map(line => typed(line)))
  (day, shown) = (game.day(), say(edit game, "route"))
  _ = say(edit game, "go")
  if game.day() == day { return }  // The purse couldn't cover it.

  var places = List<Patch>()
  for line in shown.lines()[1..] {
    cells = line.words().list()
    for quarter in 0..4 {
      for sweeper in 0..3 {
        cell = cells[1 + 4 * sweeper + quarter]
        if cell != "." { places.push(square.at(cell)) }
      }
    }
  }

  expect game.last_evening.log.sweeps == places
}

// The twelve figures in a row of an hourly table.
fn row(text: Str, title: Str) -> List<Int> {
  line = text.lines().first_where(line => line.starts_with("{title} "))
    else panic("the table has that row")
  line[title.size..].words()
    .map(cell => if cell == "." { 0 } else { cell.to_int() else panic("a figure is in full") })
}

// The five figures in a count of scraps: left over, dropped, swept, eaten and still lying.
fn scraps(text: Str) -> List<Int> {
  line = text.lines().first_where(line => line.starts_with("Scraps:"))
    else panic("the text counts the scraps")
  line.words().filter_map(word => word.to_int())
}

fn looks(edit game: Game) -> List<Text> {
  square.patches.map(patch => say(edit game, "look {patch_name(patch)}"))
}

// Checks what `look` prints for every patch against itself, the birds' diaries and the report.
fn expect_true_looks(edit game: Game) {
  (report, shown) = (say(edit game, "report"), looks(edit game))
  diaries = game.world.flock.birds.flat_map(bird => bird.diary)
  for patch, look in shown {
    (dropped, eaten, swept) = (row(look, "Dropped"), row(look, "Eaten"), row(look, "Swept"))
    (crumbs, wrappers) = (row(look, "Crumbs lying"), row(look, "Wrappers lying"))
    (droppings, mess) = (row(look, "Droppings"), row(look, "Mess"))
    complaints = row(look, "Complaints")
    visits = Sweeper.all.map(sweeper => row(look, "{sweeper.title}'s visits"))
    var lying = scraps(look)[0], annoyance = 0
    for at, hour in row(look, "Hour") {
      lying += dropped[at] - eaten[at] - swept[at]
      expect lying == crumbs[at] + wrappers[at]
      expect eaten[at] == diaries.sum(entry => {
        is_here = entry.patch == patch and entry.time.hour == hour
        if is_here and entry.outcome is :ate(bites) { bites } else { 0 }
      })

      expect swept[at] <= 12 * visits[0][at] + 4 * visits[1][at] + 5 * visits[2][at]
      expect [2, 4].any(points => mess[at] == lying + points * droppings[at])
      annoyance += max(mess[at] - 3, 0) * square.footfall(patch)
      expect complaints[..at + 1].sum() == annoyance / 50
    }

    log = game.last_evening.log
    expect scraps(look)[1..] == [dropped.sum(), swept.sum(), eaten.sum(), lying]
    expect crumbs[11] == game.world.ground[patch].crumbs
    expect droppings[11] == game.world.droppings.on(patch)
    expect complaints.sum() == log.complaints.on(patch)
    expect visits.sum(counts => counts.sum()) == log.sweeps.count(place => place == patch)
  }

  for at, total in scraps(report) { expect shown.sum(look => scraps(look)[at]) == total }
  for hour in hours.opening..hours.closing {
    expect shown.sum(look => row(look, "Complaints")[hour - 7])
      == game.last_evening.log.complaints.during(hour)
  }
}

test "whatever the orders, each hour balances, and the looks add up to the report" (
  seed: Int,
  lines: List<Line>,
) {
  set_time_limit(120s)
  var game = game_with(seed, lines)
  expect_true_looks(edit game)
}

test "the looks still add up in a square that has been left to rot" {
  var worst = 0
  for seed in 1..=3 {
    var game = Game.new(seed)
    rest_everyone(edit game)
    while not respond(edit game, "go").is_last {}
    expect_true_looks(edit game)
    for look in looks(edit game) { worst = max(worst, row(look, "Mess")[11]) }
  }

  expect worst >= 100  // A map would have shortened that.
}

test "nothing that I do in the morning changes a look" (
  seed: Int,
  lines: List<Line>,
  orders: List<OrderLine>,
) {
  set_time_limit(120s)
  var game = Game.new(seed)
  before = looks(edit game)
  say_all(edit game, lines.filter(line => line != :go).map(typed))
  say_all(edit game, orders.map(line => typed(line)))
  expect looks(edit game) == before
}

test "the guests at 11:00 found what a look has under 10" {
  var game = Game.new(each(1..=3))
  while game.day() <= 6 {
    if game.day() == 6 { rest_everyone(edit game) }
    _ = say(edit game, "go")
  }

  (_, found) = game.last_evening.log.occasion else panic("the wedding is on day 6")
  look = say(edit game, "look C1")
  expect ["Crumbs lying", "Wrappers lying", "Droppings", "Mess"].map(
    title => row(look, title)[10 - 7]
  ) == [found.crumbs, found.wrappers, found.droppings, found.points()]
}
