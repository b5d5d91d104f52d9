import ./square { at }
import ./world { World }

// The trader's replies, when the move is worth £40 and they'd take £30.
fn replies(offers: [Size]) -> List<Reply> {
  var talks = Talks { firmness: 75 }, heard = List<Reply>()
  for offer in offers { heard.push(talks.answer(40, offer)) }
  heard
}

expect replies([30]) == [Reply.deal]
expect replies([29, 30]) == [Reply.counter(35), Reply.deal]
expect replies([15, 29]) == [Reply.counter(35), Reply.walks_off]
expect replies([14]) == [Reply.insulted]

test "an insult raises the price on later days" {
  var talks = Talks { firmness: 75 }
  _ = talks.answer(40, 0)
  expect talks.stage == :finished
  talks.next_day(90)
  expect talks.stage == :fresh and talks.asking(40) == 44
}

test "the price follows what the trader gains and loses" {
  var rng = random.new(1)
  World { market, droppings, .. } = World.new(edit rng)
  bakery = Pitch { stall: :bakery, patch: at("C2") }
  expect compensation(market, droppings, bakery, at("B1")) == 8 + 8  // fewer passers-by
  expect compensation(market, droppings, bakery, at("B2")) == 8 + 8  // under the lamp

  // off the church, by two rivals
  expect compensation(market, droppings, bakery, at("D4")) == 8 + 10 + 2 * 6
  expect compensation(market, droppings, Pitch { stall: :flowers, patch: at("E2") }, at("C3")) == 0
}
