// Keeps a step for each of this morning's orders and deals, so that it can be taken back.
part of game

// Something that the keeper has done, and that `undo` can take back.
pub type Act = order(Order) | clear_today | deal(from: Pitch, pounds: Size)

// All that `undo` puts back. The talks aren't here, since a trader doesn't forget what was said.
pub data Position { plan: Plan, market: Market, purse: Int where it >= 0 }

pub data Step { act: Act, before: Position }

fn Game.position(self) -> Position {
  Position { plan: @plan, market: @world.market, purse: @purse }
}

// Whether the orders, the stalls and the purse are just those.
pub spec fn Game.is_at(self, position: Position) -> Bool {
  @plan == position.plan and @world.market == position.market and @purse == position.purse
}

// Call this just before the act changes anything.
fn Game.record(edit self, take act: Act) { @steps.push(Step { act, before: @position() }) }

// Whether there's one more step than `before` had, which has this act and leads back to `before`.
pub spec fn Game.has_recorded(self, before: Game, act: Act) -> Bool {
  @steps.last() is some(step)
    and @steps == before.steps + [step]
    and step.act == act
    and before.is_at(step.before)
}

// Whether the steps, and all that undo puts back, are as they were.
pub spec fn Game.has_taken_no_step_since(self, before: Game) -> Bool {
  @steps == before.steps
    and @plan == before.plan
    and @world.market == before.world.market
    and @purse == before.purse
}

// Whether the last of `before`'s steps has been taken back, and no trader has forgotten anything.
pub spec fn Game.has_undone(self, before: Game) -> Bool {
  before.steps.last() is some(step)
    and before.steps == @steps + [step]
    and @is_at(step.before)
    and @traders == before.traders
}

// Takes back this morning's last step, and returns what it was.
pub fn Game.undo(edit self) -> Act {
  claim fails == (old @steps).is_empty()
  claim if fails { identical(self, old self) }
  claim if succeeds { @has_undone(old self) and (old @steps).last()?.act == result }

  Step { act, before } = @steps.pop() else fail Refusal.nothing_to_undo
  @plan = before.plan
  @world.market = before.market
  @purse = before.purse
  act
}
