// Takes the keeper's orders for the sweepers and the bins.
part of game

// Why this order would change none of these, if it's about a bin.
fn objection(given: Orders, order: Order) -> Refusal? {
  match order {
    :place_bin(patch) if given.bins.has(patch) => :has_bin(patch)
    :remove_bin(patch) if not given.bins.has(patch) => :has_no_bin(patch)
    else => none
  }
}

pub fn Game.obey(edit self, order: Order, term: Term = :from_now_on) {
  // An order is refused just when it would change nothing about a bin.
  claim fails == (old @plan).is_as_asked(order, term)
  claim if fails { identical(self, old self) }

  claim @plan.is_after(old @plan, order, term)
  claim identical(self, Game { ..old self, plan: @plan, steps: @steps })
  claim if succeeds { @has_recorded(old self, :order(order)) }

  if objection(@plan.today(), order) is some(refusal)
      and (term == :today_only or objection(@plan.standing, order) is not none) {
    fail refusal
  }

  @record(:order(order))
  @plan.add(order, term)
}

pub fn Game.clear_today(edit self) {
  claim @plan.standing == old @plan.standing and @plan.today() == @plan.standing
  claim identical(self, Game { ..old self, plan: @plan, steps: @steps })
  claim @has_recorded(old self, :clear_today)

  @record(:clear_today)
  @plan.clear_today()
}
