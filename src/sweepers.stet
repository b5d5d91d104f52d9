// The three sweepers, and the rounds that they walk.
import ./hours { Hour, Span, closing, hour_count, opening, quarters_before }
import ./square { Patch }

// In a quarter of an hour, a sweeper clears up to `broom` scraps and `brush` droppings. The wage is
// in pounds an hour.
pub table Sweeper | title: Str | broom: Size | brush: Size | wage: Int {
  ada             | "Ada"      | 12          | 2           | 3
  bram            | "Bram"     | 4           | 5           | 3
  cleo            | "Cleo"     | 5           | 1           | 2
}

// One sweeper's stops for each hour from opening. An hour with no stops is time off. A round may
// be any length, so its stops are shared between its hours, and between copies of the rota.
pub type Rota { stops: [Frozen<List<Patch>>; hour_count] }

// Consecutive hours that have the same stops.
pub data Round { from: Int, until: Int, stops: List<Patch> }

// A quarter of an hour's work: the index in the round of the stop that the sweeper is making for,
// and the patch that they get to.
data Stride { aim: Int, patch: Patch }

pub fn Rota.new() -> Rota { Rota { stops: [Frozen.of(List<Patch>()); hour_count] } }

pub fn Rota.stops_at(self, hour: Hour) -> [Patch] { @stops[hour - opening].value }

pub fn Rota.hours_worked(self) -> Int { @stops.count(stops => not stops.value.is_empty()) }

// Whether these are the same stops in the same order, wherever each list begins.
spec fn is_same_loop(one: [Patch], other: [Patch]) -> Bool {
  any first in 0..=other.size { one == other[first..] + other[..first] }
}

// This hour's loop of stops, from the one that the sweeper is making for in its first quarter.
fn Rota.stops_ahead(self, hour: Hour) -> List<Patch> {
  claim is_same_loop(result, @stops_at(hour))

  stride = @strides()[quarters_before(hour)] else panic("the sweeper works in that hour")
  stops = @stops_at(hour)
  stops[stride.aim..] + stops[..stride.aim]
}

// The hours that are left of a round which is part-way through at this time.
fn Rota.rest_of_round(self, time: Int) -> Span? {
  require opening < time <= closing

  stops = @stops_at(time - 1)
  if stops.is_empty() { return none }

  var until = time
  while until < closing and @stops_at(until) == stops { until += 1 }
  if until > time { Span { from: time, until } } else { none }
}

fn Rota.fill(edit self, span: Span, take stops: List<Patch>) {
  frozen = Frozen.of(stops)
  for hour in span.from..span.until { @stops[hour - opening] = frozen }
}

// Whether this hour is in what's left of a round which is part-way through at that time.
spec fn Rota.is_in_rest_of_round(self, time: Int, hour: Hour) -> Bool {
  opening < time <= hour and not @stops_at(hour).is_empty() and every earlier: Hour {
    if time - 1 <= earlier < hour { @stops_at(earlier) == @stops_at(hour) }
  }
}

// Whether these hours have these stops, the rest of a round that they end in is listed from the
// stop that was ahead, and every other hour is as it was.
pub spec fn Rota.is_reassigned(self, before: Rota, span: Span, stops: [Patch]) -> Bool {
  every hour: Hour {
    if span.from <= hour < span.until {
      @stops_at(hour) == stops
    } else if before.is_in_rest_of_round(span.until, hour) {
      @stops_at(hour) == before.stops_ahead(span.until)
    } else {
      @stops_at(hour) == before.stops_at(hour)
    }
  }
}

// Replaces whatever was planned for these hours. If they end part-way through a round, the rest of
// it carries on by the clock.
pub fn Rota.assign(edit self, span: Span, stops: [Patch]) {
  claim @is_reassigned(old self, span, stops)

  // In the other hours, no stop and no time off is gained or lost.
  claim every hour: Hour {
    span.from <= hour < span.until or is_same_loop(@stops_at(hour), (old self).stops_at(hour))
  }

  if @rest_of_round(span.until) is some(rest) { @fill(rest, @stops_ahead(rest.from)) }
  @fill(span, stops)
}

pub fn Rota.rounds(self) -> List<Round> {
  var rounds = List<Round>()
  for hour in opening..closing {
    stops = @stops_at(hour)
    if stops.is_empty() { continue }
    if hour > opening and stops == @stops_at(hour - 1) {
      rounds[rounds.size - 1].until += 1
    } else {
      rounds.push(Round { from: hour, until: hour + 1, stops })
    }
  }

  rounds
}

// What the sweeper does in each quarter of an hour of the day, or none while they're off.
// After time off they start at their first stop. From then on they take one step each quarter.
fn Rota.strides(self) -> List<Stride?> {
  var strides = List<Stride?>.filled(quarters_before(closing), none), place: Patch? = none
  for round in @rounds() {
    first = quarters_before(round.from)
    if first > 0 { place = strides[first - 1]?.patch }

    var aim = 0
    for tick in first..quarters_before(round.until) {
      stop = round.stops[aim]
      patch = if place is some(here) { square.step_toward(here, stop) } else { stop }
      strides[tick] = Stride { aim, patch }
      place = patch
      if patch == stop { aim = (aim + 1) % round.stops.size }
    }
  }

  strides
}

// The patch that's swept in each quarter of an hour of the day, or none while the sweeper is off.
pub fn Rota.route(self) -> List<Patch?> { @strides().map(stride => stride?.patch) }

// The part of a route that's walked in this hour.
pub fn during(route: [Patch?], hour: Hour) -> [Patch?] {
  route[quarters_before(hour)..quarters_before(hour + 1)]
}

// A copy of the crew shares each rota until it's changed.
pub type Crew { rotas: [Frozen<Rota>; Sweeper.all.size] }

pub fn Crew.new() -> Crew { Crew { rotas: [Frozen.of(Rota.new()); Sweeper.all.size] } }

pub fn Crew.rota(self, sweeper: Sweeper) -> read Rota { @rotas[Int(sweeper)].value }

pub fn Crew.assign(edit self, sweeper: Sweeper, span: Span, stops: [Patch]) {
  @rotas[Int(sweeper)].edit_value(rota => rota.assign(span, stops))
}

// A route for each sweeper.
pub fn Crew.routes(self) -> List<List<Patch?>> {
  Sweeper.all.map(sweeper => @rota(sweeper).route())
}
