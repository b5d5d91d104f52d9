// Takes the keeper's offers to the traders, and pays for a deal. haggling.stet fixes the prices.
part of game

// Whether each trader who's still talking has the same pitch in that market.
pub spec fn Game.has_same_talkers_as(self, market: Market) -> Bool {
  every stall: Stall {
    not @traders.is_talking(stall) or @world.market.pitch_of(stall) == market.pitch_of(stall)
  }
}

// Whether each trader who's still talking has the same pitch, and has kept every promise.
pub spec fn Game.has_kept_prices_of(self, before: Game) -> Bool {
  @has_same_talkers_as(before.world.market)
    and @world.droppings == before.world.droppings
    and @traders.has_kept_promises_of(before.traders, before.world.droppings)
}

// Returns the stall's present pitch, if its trader will discuss moving to this patch.
pub fn Game.open_talks(self, stall: Stall, to: Patch) -> Pitch {
  pitch = @world.market.pitch_of(stall) else fail Refusal.not_arrived(stall)
  if not @traders.is_talking(stall) { fail Refusal.done_talking(stall) }
  if not @world.market.is_free(to) { fail Refusal.no_room(to) }
  pitch
}

pub fn Game.asking_price(self, pitch: Pitch, to: Patch) -> Int {
  proved require @world.market.is_free(to)

  // The price of a free patch is the least that has been promised for it.
  claim every pounds: Int {
    @traders.has_promised(@world.droppings, pitch, to, pounds) == (result <= pounds)
  }

  @traders.asking_price(@world.droppings, pitch, to)
}

pub fn Game.offer(edit self, stall: Stall, to: Patch, pounds: Size) -> Reply {
  // Moving a stall doesn't change what any bird expects.
  claim @is_undisturbed_since(old self)

  // A deal moves the stall and costs just what was offered. Otherwise nothing is moved or paid.
  claim if succeeds and result == :deal {
    @purse == old @purse - pounds and @world.market.pitches.has(Pitch { stall, patch: to })
  } else {
    @purse == old @purse and @world.market == old @world.market
  }

  claim if fails { identical(self, old self) }

  // Only a deal can be taken back, and its step has the old pitch and the sum that was paid.
  claim if succeeds and result == :deal {
    (old @world.market).pitch_of(stall) is some(from)
      and @has_recorded(old self, :deal(from, pounds))
  } else {
    @has_taken_no_step_since(old self)
  }

  // The price that `ask` names is always accepted, from a keeper who has the money.
  claim if (old self).open_talks(stall, to) returns pitch
      and (old self).asking_price(pitch, to) <= pounds <= old @purse {
    succeeds and result == :deal
  }

  // A counter-offer becomes that price.
  claim if succeeds and result is :counter(named) {
    @open_talks(stall, to) returns pitch and @asking_price(pitch, to) == named
  }

  pitch = @open_talks(stall, to)
  if pounds > @purse { fail Refusal.cannot_afford(pounds) }

  before = @position()
  reply = @traders.answer(edit @world.market, @world.droppings, pitch, to, pounds)
  if reply == :deal {
    @steps.push(Step { act: :deal(pitch, pounds), before })
    @purse -= pounds
  }

  reply
}
