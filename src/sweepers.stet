// The three sweepers, and the rounds that they walk.
import ./hours { Hour, Span, closing, hour_count, opening, quarters }
import ./square { Patch }

// In a quarter of an hour, a sweeper clears up to `broom` scraps and `brush` droppings. The wage is
// in pounds an hour.
pub table Sweeper | title: Str | broom: Size | brush: Size | wage: Int {
  ada             | "Ada"      | 12          | 2           | 3
  bram            | "Bram"     | 4           | 5           | 3
  cleo            | "Cleo"     | 5           | 1           | 2
}

// One sweeper's stops for each hour from opening. An hour with no stops is time off. A round may
// be any length, so its stops are shared between its hours, and between copies of the rota.
pub type Rota { stops: [Frozen<List<Patch>>; hour_count] }

// Consecutive hours that have the same stops.
pub data Round { from: Int, until: Int, stops: List<Patch> }

pub fn Rota.new() -> Rota { Rota { stops: [Frozen.of(List<Patch>()); hour_count] } }

pub fn Rota.stops_at(self, hour: Hour) -> [Patch] { @stops[hour - opening].value }

pub fn Rota.hours_worked(self) -> Int { @stops.count(stops => not stops.value.is_empty()) }

// Replaces whatever was planned for these hours.
pub fn Rota.assign(edit self, span: Span, stops: [Patch]) {
  frozen = Frozen.of(copy stops)
  for hour in span.from..span.until { @stops[hour - opening] = frozen }
}

pub fn Rota.rounds(self) -> List<Round> {
  var rounds = List<Round>()
  for hour in opening..closing {
    stops = @stops_at(hour)
    if stops.is_empty() { continue }
    if hour > opening and stops == @stops_at(hour - 1) {
      rounds[rounds.size - 1].until += 1
    } else {
      rounds.push(Round { from: hour, until: hour + 1, stops })
    }
  }

  rounds
}

// The patch that's swept in each quarter of an hour of the day, or none while the sweeper is off.
// After time off they start at their first stop. From then on they take one step each quarter.
pub fn Rota.route(self) -> List<Patch?> {
  var route = List<Patch?>.filled(hour_count * quarters, none), place: Patch? = none
  for round in @rounds() {
    first = (round.from - opening) * quarters
    if first > 0 { place = route[first - 1] }

    var next = 0
    for tick in first..(round.until - opening) * quarters {
      stop = round.stops[next]
      place = if place is some(here) { square.step_toward(here, stop) } else { stop }
      if place == stop { next = (next + 1) % round.stops.size }
      route[tick] = place
    }
  }

  route
}

// The part of a route that's walked in this hour.
pub fn during(route: [Patch?], hour: Hour) -> [Patch?] {
  first = (hour - opening) * quarters
  route[first..first + quarters]
}

// A copy of the crew shares each rota until it's changed.
pub type Crew { rotas: [Frozen<Rota>; Sweeper.all.size] }

pub fn Crew.new() -> Crew { Crew { rotas: [Frozen.of(Rota.new()); Sweeper.all.size] } }

pub fn Crew.rota(self, sweeper: Sweeper) -> read Rota { @rotas[Int(sweeper)].value }

pub fn Crew.assign(edit self, sweeper: Sweeper, span: Span, stops: [Patch]) {
  @rotas[Int(sweeper)].edit_value(rota => rota.assign(span, stops))
}

// A route for each sweeper.
pub fn Crew.routes(self) -> List<List<Patch?>> {
  Sweeper.all.map(sweeper => @rota(sweeper).route())
}
