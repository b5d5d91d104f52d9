const all_day = Span { from: 7, until: 19 }

test "a day costs its wages and rent, and pays the fee less the complaints" {
  var game = Game.new(1)
  for sweeper in Sweeper.all { game.obey(:rest(sweeper, all_day)) }
  game.obey(:round(:ada, Span { from: 9, until: 12 }, [0]))
  game.obey(:round(:cleo, Span { from: 9, until: 10 }, [0]))
  game.play_day()
  complaints = game.last_evening.log.complaints.total()
  expect game.purse == 150 - (3 * 3 + 2 + 2 * 3) + max(80 - complaints, 0)
}

test "the market doesn't open on orders that the purse can't cover" {
  var game = Game.new(1)
  game.purse = 100
  for sweeper in Sweeper.all { game.obey(:round(sweeper, all_day, [0])) }
  expect game.play_day() fails Refusal.cannot_afford(102)
  game.obey(:rest(:cleo, Span { from: 7, until: 8 }))
  game.play_day()
  expect game.day() == 2
}

test "a keeper who leaves it all to the pigeons is dismissed within the week" {
  var game = Game.new(each(1..=3))
  for sweeper in Sweeper.all { game.obey(:rest(sweeper, all_day)) }
  while game.ending() is none { game.play_day() }
  expect game.ending() == :dismissed and game.last_evening.day <= 7
}

test "the wedding pays its bonus only if the steps are clean when it begins" {
  is_scrubbed = each(true, false)
  var game = Game.new(1)
  game.conditions = Conditions { ..calendar.ordinary_day, occasion: :wedding }
  for _ in 0..20 { game.world.ground[square.at("C1")].add(:wrapper) }
  for sweeper in Sweeper.all { game.obey(:rest(sweeper, all_day)) }

  span = if is_scrubbed { Span { from: 9, until: 11 } } else { Span { from: 11, until: 13 } }
  game.obey(:round(:bram, span, [square.at("C1")]))
  game.play_day()
  bonus = game.last_evening.pay - max(80 - game.last_evening.log.complaints.total(), 0)
  expect bonus == if is_scrubbed { 25 } else { 0 }
}

test "the inherited orders give a fair start, but don't last the season" {
  var game = Game.new(each(1..=3))
  while game.ending() is none { game.play_day() }
  expect game.ending() == :dismissed and game.last_evening.day > 14
}

test "the chips come on day 8 and the ices on day 15" {
  var game = Game.new(1)
  game.purse = 10_000  // However the days go, they can be paid for.
  while game.day() <= 16 {
    expect (game.world.market.pitch_of(:chips) is not none) == (game.day() >= 8)
    expect (game.world.market.pitch_of(:ices) is not none) == (game.day() >= 15)
    game.play_day()
  }
}
