// Asking a trader's price, and making an offer.
import ../game { Game }
import ../player { game_after, last_answer, say }

test "a trader names a price, moves for it, and moves only once a day" {
  var game = Game.new(1)
  expect say(edit game, "ask bakery b1") == """
    Mrs Okafor looks over B1.
      "I'd lose passing trade."
      "I'd want £16."
    To close the deal: offer bakery B1 16
    """
  expect say(edit game, "offer bakery b1 16").contains("shakes on £16")
  expect game.purse == 134 and say(edit game, "stalls").contains("Mrs Okafor  B1")
  expect say(edit game, "offer bakery c2 20") == "Mrs Okafor has done enough talking for today."
  _ = say(edit game, "go")
  expect say(edit game, "offer bakery c2 0").contains("shakes on £0")
}

test "an offer needs a trader, a free patch and the money" {
  var game = Game.new(1)
  expect say(edit game, "offer chips a1 5") == "Big Sal won't be here until day 8."
  expect say(edit game, "offer fruit a1 151") == "That would cost £151, and you have only £150."

  taken = each("C2", "C4", "D3")
  expect say(edit game, "offer fruit {taken} 50") == "There's no room for a stall at {taken}."
}

test "an insult costs £4 the next day, but an offer that's only turned down costs nothing" {
  var game = game_after(["offer bakery B1 9", "offer bakery B1 9"])
  expect say(edit game, "offer fruit A1 1")
    == "Old Tom is insulted, and won't forget it. \"Good day to you.\""
  _ = say(edit game, "go")
  expect say(edit game, "ask fruit A1").ends_with("offer fruit A1 38")
  expect say(edit game, "ask bakery B1").ends_with("offer bakery B1 16")
}

test "a patch has no price while it's taken" {
  var game = Game.new(1)
  expect say(edit game, "ask bakery E2") == "There's no room for a stall at E2."
  expect say(edit game, "offer fruit F3 16").contains("shakes on £16,")
  expect say(edit game, "offer flowers D2 0").contains("shakes on £0,")
  expect say(edit game, "ask bakery E2").ends_with("offer bakery E2 24")
}

test "a price doesn't reserve a patch" {
  var game = Game.new(1)
  expect say(edit game, "ask fruit D2").ends_with("offer fruit D2 24")
  expect say(edit game, "offer bakery D2 8").contains("shakes on £8,")
  expect say(edit game, "offer fruit D2 24") == "There's no room for a stall at D2."
}

test "a trader takes the price that was named, though a rival has since moved next door" {
  expect last_answer(["ask noodles F3"]).ends_with("To close the deal: offer noodles F3 0")
  expect last_answer(["ask noodles F3", "offer fruit G3 10", "offer noodles F3 0"]) == """
    Mr Lin shakes on £0, and wheels the stall to F3.
    Nobody tells the pigeons.
    A day costs £41: £35 in wages and £6 for bins. You have £140.
    """
}

test "a counter-offer stands, though the remarks describe the square as it is now" {
  var game = Game.new(1)
  expect say(edit game, "offer bakery B1 9")
    == "Mrs Okafor frowns. \"Make it £14. I'll hear one more offer.\""
  expect say(edit game, "offer fruit A1 50").starts_with("Old Tom shakes on £50,")
  expect say(edit game, "ask bakery B1") == """
    Mrs Okafor looks over B1.
      "I'd lose passing trade."
      "I'd have the competition at my elbow."
      "I'd want £14."
    To close the deal: offer bakery B1 14
    """
  expect say(edit game, "offer bakery B1 14").starts_with("Mrs Okafor shakes on £14,")
  expect game.purse == 86
}

test "a move doesn't raise a price until the next morning, even one that I never asked for" {
  expect last_answer(["offer fruit A1 34", "ask bakery B1"]).ends_with("offer bakery B1 16")
  expect last_answer(["offer fruit A1 34", "offer bakery B1 13"]).contains("shakes on £13,")
  expect last_answer(["offer fruit A1 34", "go", "ask bakery B1"]).ends_with("offer bakery B1 22")
}

test "the least price, the counter-offer and an insult all follow from the price that stands" {
  // It stands at £16, so her least is £13. From £22 it would be £18.
  (pounds, reply) = each((12, "Make it £14."), (7, "Make it £14."), (6, "is insulted"))
  expect last_answer(["offer fruit A1 34", "offer bakery B1 {pounds}"]).contains(reply)
}

test "the lowest price of the morning stands, though it came between two moves" {
  var game = Game.new(1)
  expect say(edit game, "ask bakery C3").ends_with("offer bakery C3 16")
  expect say(edit game, "offer fruit A3 0").contains("shakes on £0,")
  expect say(edit game, "offer noodles D4 18").contains("shakes on £18,")
  expect say(edit game, "ask bakery C3") == """
    Mrs Okafor looks over C3.
      "There's more passing trade."
      "I'd have the competition at my elbow."
      "I'd miss the church steps."
      "I'd want £10."
    To close the deal: offer bakery C3 10
    """
  expect say(edit game, "offer bakery C3 10").contains("shakes on £10,")
}

test "a price that a move lowered stands for the morning, though the move is taken back" {
  var game = Game.new(1)
  expect say(edit game, "ask bakery C3").ends_with("offer bakery C3 16")
  _ = say(edit game, "offer fruit A3 0")
  expect say(edit game, "ask bakery C3").ends_with("offer bakery C3 10")
  _ = say(edit game, "undo")
  expect say(edit game, "ask bakery C3").ends_with("offer bakery C3 10")
  expect say(edit game, "offer bakery C3 10").contains("shakes on £10,")
}

test "a price stands when undo frees its patch again" {
  var game = Game.new(1)
  expect say(edit game, "ask noodles F3").ends_with("offer noodles F3 0")
  for line in ["offer fruit G3 10", "offer bakery F3 40"] {
    expect say(edit game, line).contains("shakes on")
  }

  expect say(edit game, "ask noodles F3") == "There's no room for a stall at F3."
  _ = say(edit game, "undo")
  expect say(edit game, "offer noodles F3 0").contains("shakes on £0,")
}
