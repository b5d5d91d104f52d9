const all_day = Span { from: 7, until: 19 }

test "a day costs its wages and rent, and pays the fee less the complaints" {
  var game = Game.new(1)
  for sweeper in Sweeper.all { game.obey(:rest(sweeper, all_day)) }
  game.obey(:round(:ada, Span { from: 9, until: 12 }, [0]))
  game.obey(:round(:cleo, Span { from: 9, until: 10 }, [0]))
  game.play_day()
  complaints = game.last_evening.log.complaints.total()
  expect game.purse == 150 - (3 * 3 + 2 + 2 * 3) + max(80 - complaints, 0)
}

test "the market doesn't open on orders that the purse can't cover" {
  var game = Game.new(1)
  game.purse = 100
  for sweeper in Sweeper.all { game.obey(:round(sweeper, all_day, [0])) }
  expect game.play_day() fails Refusal.cannot_afford(102)
  game.obey(:rest(:cleo, Span { from: 7, until: 8 }))
  game.play_day()
  expect game.day() == 2
}

test "a keeper who leaves it all to the pigeons is dismissed within the week" {
  var game = Game.new(each(1..=3))
  for sweeper in Sweeper.all { game.obey(:rest(sweeper, all_day)) }
  while game.ending() is none { game.play_day() }
  expect game.ending() == :dismissed and game.last_evening.day <= 7
}

test "the wedding pays its bonus only if the steps are clean when it begins" {
  is_scrubbed = each(true, false)
  var game = Game.new(1)
  game.conditions = Conditions { ..calendar.ordinary_day, occasion: :wedding }
  for _ in 0..20 { game.world.ground[square.at("C1")].add(:wrapper) }
  for sweeper in Sweeper.all { game.obey(:rest(sweeper, all_day)) }

  span = if is_scrubbed { Span { from: 9, until: 11 } } else { Span { from: 11, until: 13 } }
  game.obey(:round(:bram, span, [square.at("C1")]))
  game.play_day()
  bonus = game.last_evening.pay - max(80 - game.last_evening.log.complaints.total(), 0)
  expect bonus == if is_scrubbed { 25 } else { 0 }
}

test "the inherited orders give a fair start, but don't last the season" {
  var game = Game.new(each(1..=3))
  while game.ending() is none { game.play_day() }
  expect game.ending() == :dismissed and game.last_evening.day > 14
}

test "a seed's first morning has its own history, forecast and traders" {
  (seed, complaints, weather, firmness) = each(
    (1, 14, calendar.Weather.cloud, [84, 88, 64, 95, 72, 96]),
    (2, 13, calendar.Weather.sun, [87, 97, 94, 89, 79, 93]),
    (5, 11, calendar.Weather.cloud, [65, 75, 70, 95, 87, 100]),
  )
  game = Game.new(seed)
  expect game.last_evening.log.complaints.total() == complaints
  expect game.conditions.weather == weather
  expect Stall.all.map(stall => Int(game.traders.talks_with(stall).firmness)) == firmness
}

test "the chips come on day 8 and the ices on day 15" {
  var game = Game.new(1)
  game.purse = 10_000  // However the days go, they can be paid for.
  while game.day() <= 16 {
    expect (game.world.market.pitch_of(:chips) is not none) == (game.day() >= 8)
    expect (game.world.market.pitch_of(:ices) is not none) == (game.day() >= 15)
    game.play_day()
  }
}

// Each trader who's yet to hear an offer wants the lowest price that each free patch has had today.
// `lowest` has those prices from earlier in the morning, and is brought up to date.
fn expect_lowest_prices(game: Game, edit lowest: Map<(Stall, Patch), Int>) {
  (market, droppings) = (game.world.market, game.world.droppings)
  for pitch in market.pitches {
    if game.traders.talks_with(pitch.stall).stage != :fresh { continue }
    for to in square.patches.filter(patch => market.is_free(patch)) {
      now = haggling.compensation(market, droppings, pitch, to)
      edit price = lowest.get_or_insert((pitch.stall, to), now)
      price = min(price, now)
      expect game.asking_price(pitch, to) == price
    }
  }
}

test "a price is the lowest that it has been that morning while the patch was free" (seed: Int) {
  set_time_limit(120s)
  var game = Game.new(seed), rng = random.new(seed)
  game.purse = 1_000_000
  while game.day() <= 15 {  // By then every stall has come.
    var lowest = Map<(Stall, Patch), Int>()
    expect_lowest_prices(game, edit lowest)
    for pitch in rng.sample(game.world.market.pitches, 3) {
      free = square.patches.filter(patch => game.world.market.is_free(patch))
      expect game.offer(pitch.stall, free[rng.below(free.size)], 10_000) == :deal
      expect_lowest_prices(game, edit lowest)
      while rng.chance(0.3) and not game.steps.is_empty() {
        _ = game.undo()
        expect_lowest_prices(game, edit lowest)
      }
    }

    game.play_day()
  }
}
