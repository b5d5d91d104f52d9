// What a trader wants for moving, and how they answer an offer. A price is fixed in three steps:
// `compensation` values the move in one layout of the stalls, `Traders` takes the lowest value that
// it has had this morning, and `Talks` adds any grudge and comes down after a first offer.
import random { Rng }
import ./droppings { Droppings }
import ./square { Landmark, Patch, distance }
import ./stalls { Market, Pitch, Stall }

const trouble_of_moving = 8
const grudge_per_insult = 4

// Something about a pitch that matters to a trader.
pub type Concern = passers_by | perch | droppings | rivals | favourite_spot

pub table favourite(stall: Stall) -> Landmark {
  :bakery  => :church
  :fruit   => :tree
  :noodles => :cafe
  :flowers => :church
  :chips   => :tower
  :ices    => :fountain
}

fn is_rival(other: Pitch, stall: Stall, patch: Patch) -> Bool {
  other.stall != stall
    and other.stall.edible > 0.0
    and stall.edible > 0.0
    and distance(other.patch, patch) <= 1
}

// What the concern adds to the worth of a pitch, in pounds.
fn worth(
  market: Market,
  droppings: Droppings,
  stall: Stall,
  patch: Patch,
  concern: Concern,
) -> Int {
  match concern {
    :passers_by => 8 * square.footfall(patch)
    :perch => if square.is_perch(patch) { -8 } else { 0 }
    :droppings => -droppings.on(patch)
    :rivals => -6 * market.pitches.count(other => is_rival(other, stall, patch))
    :favourite_spot => if distance(favourite(stall).patch(), patch) <= 1 { 10 } else { 0 }
  }
}

// How much better off the trader would be after the move, or worse off if it's negative.
pub fn gain(
  market: Market,
  droppings: Droppings,
  pitch: Pitch,
  to: Patch,
  concern: Concern,
) -> Int {
  worth(market, droppings, pitch.stall, to, concern)
    - worth(market, droppings, pitch.stall, pitch.patch, concern)
}

// What would make up for the move. A trader goes to a much better pitch for nothing.
pub fn compensation(market: Market, droppings: Droppings, pitch: Pitch, to: Patch) -> Size {
  total_gain = Concern.all.sum(concern => gain(market, droppings, pitch, to, concern))
  max(trouble_of_moving - total_gain, 0)
}

pub type Firmness = Int where 60 <= it <= 100
pub type Stage = fresh | haggling | finished
pub type Reply = deal | counter(pounds: Int) | walks_off | insulted

// Where talks with one trader stand.
pub type Talks {
  pub readonly stage: Stage = :fresh,  // today
  pub readonly grudge: Size = 0,       // added to every price for the rest of the season
  pub readonly firmness: Firmness,     // the least they'll take today, as a percentage
}

pub fn draw_firmness(edit rng: Rng) -> Firmness { 60 + rng.below(41) }

pub fn Talks.new(firmness: Firmness) -> Talks { Talks { firmness } }

pub fn Talks.next_day(edit self, firmness: Firmness) { self = Talks { firmness, grudge: @grudge } }

fn Talks.least(self, compensation: Size) -> Int { (compensation + @grudge) * @firmness / 100 }

// Whether this sum meets the price that the trader would name.
pub spec fn Talks.is_met_by(self, compensation: Int, pounds: Int) -> Bool {
  full = compensation + @grudge
  pounds >= if @stage == :fresh { full } else { (full + full * @firmness / 100) / 2 }
}

// The price that the trader names. After one offer, they come halfway down to their least.
pub fn Talks.asking(self, compensation: Size) -> Int {
  full = compensation + @grudge
  if @stage == :fresh { full } else { (full + @least(compensation)) / 2 }
}

// A trader hears two offers a day, or just one if it's less than half of their least.
pub fn Talks.answer(edit self, compensation: Size, offer: Size) -> Reply {
  require @stage != :finished

  // A trader always honours the price that they've named, and a counter-offer becomes that price.
  claim if offer >= (old self).asking(compensation) { result == :deal }
  claim if result is :counter(pounds) {
    @stage != :finished and pounds == @asking(compensation) and offer < pounds
  }

  least = @least(compensation)
  if offer < least <= 2 * offer and @stage == :fresh {
    @stage = :haggling
    return :counter(@asking(compensation))
  }

  @stage = :finished
  if offer >= least { return :deal }
  if 2 * offer >= least { return :walks_off }
  @grudge += grudge_per_insult
  :insulted
}

// All the traders, and what they remember of this morning.
pub type Traders {
  talks: List<Talks>,  // for each stall
  // Each layout that the stalls have had since dawn. None is dropped before the day is played, so
  // no price rises. Taking back a deal only returns to a layout that's already here.
  pub readonly layouts: List<Market>,
}
  claim @talks.size == Stall.all.size

pub fn Traders.new(firmness: [Firmness], take market: Market) -> Traders {
  proved require firmness.size == Stall.all.size

  Traders { talks: firmness.map(Talks.new), layouts: [market] }
}

// Prices are worked out afresh each morning. Only grudges last.
pub fn Traders.next_day(edit self, firmness: [Firmness], take market: Market) {
  for index, edit talks in @talks { talks.next_day(firmness[index]) }
  @layouts = [market]
}

pub spec fn Traders.firmness(self) -> [Firmness] { @talks.map(talks => talks.firmness) }

pub fn Traders.talks_with(self, stall: Stall) -> read Talks { @talks[Int(stall)] }

pub fn Traders.is_talking(self, stall: Stall) -> Bool { @talks_with(stall).stage != :finished }

pub spec fn Traders.has_seen_free(self, patch: Patch) -> Bool {
  any market in @layouts { market.is_free(patch) }
}

// The least that would have made up for the move at any time this morning when the patch was free.
fn Traders.lowest_compensation(self, droppings: Droppings, pitch: Pitch, to: Patch) -> Size {
  proved require @has_seen_free(to)

  values = @layouts.filter_map(market => {
    if market.is_free(to) { compensation(market, droppings, pitch, to) } else { none }
  })

  values.min() else panic("the patch has been free")
}

// Whether this sum meets the trader's price, by some layout of this morning's with the patch free.
pub spec fn Traders.has_promised(
  self,
  droppings: Droppings,
  pitch: Pitch,
  to: Patch,
  pounds: Int,
) -> Bool {
  any market in @layouts {
    owed = compensation(market, droppings, pitch, to)
    market.is_free(to) and @talks[Int(pitch.stall)].is_met_by(owed, pounds)
  }
}

// Whether no trader has begun talking again, and each who's still talking has kept every promise,
// even for a patch that's taken just now, since undo may free it.
pub spec fn Traders.has_kept_promises_of(self, before: Traders, droppings: Droppings) -> Bool {
  (every stall: Stall { before.is_talking(stall) or not @is_talking(stall) })
    and every pitch: Pitch, to: Patch, pounds: Int {
      if @is_talking(pitch.stall) and before.has_promised(droppings, pitch, to, pounds) {
        @has_promised(droppings, pitch, to, pounds)
      }
    }
}

pub fn Traders.asking_price(self, droppings: Droppings, pitch: Pitch, to: Patch) -> Int {
  proved require @has_seen_free(to)

  @talks_with(pitch.stall).asking(@lowest_compensation(droppings, pitch, to))
}

// If it's a deal, the trader moves the stall.
pub fn Traders.answer(
  edit self,
  edit market: Market,
  droppings: Droppings,
  pitch: Pitch,
  to: Patch,
  offer: Size,
) -> Reply {
  proved require @has_seen_free(to)

  reply = @talks[Int(pitch.stall)].answer(@lowest_compensation(droppings, pitch, to), offer)
  if reply == :deal {
    market.move(pitch.stall, to)
    @layouts.push(market)
  }

  reply
}
