import ./hours { quarters }

fn rota_of(rounds: [(Hour, Int, Str)]) -> Rota {
  var rota = Rota.new()
  for (from, until, stops) in rounds {
    rota.assign(Span { from, until }, stops.words().map(square.at))
  }

  rota
}

// The first three hours of the route.
fn walked(rounds: [(Hour, Int, Str)]) -> Text {
  rota_of(rounds).route()[..12].map(place => place.map(square.patch_name) else "--").join(" ")
}

expect walked([(7, 9, "A1 C2")]) == "A1 B2 C2 B1 A1 B2 C2 B1 -- -- -- --"
expect walked([(8, 9, "D3")]) == "-- -- -- -- D3 D3 D3 D3 -- -- -- --"
expect walked([(7, 8, "A1 A1 B1")]) == "A1 A1 B1 A1 -- -- -- -- -- -- -- --"

test "a sweeper walks to the next round, unless there's time off in between" {
  expect walked([(7, 8, "A1"), (8, 10, "G1")]) == "A1 A1 A1 A1 B1 C1 D1 E1 F1 G1 G1 G1"
  expect walked([(7, 8, "A1"), (9, 10, "G1")]) == "A1 A1 A1 A1 -- -- -- -- G1 G1 G1 G1"
}

test "a new round replaces only its own hours" {
  rounds = rota_of([(7, 19, "A1"), (9, 10, "B1"), (12, 18, "")]).rounds()
  expect rounds.map(round => (round.from, round.until)) == [(7, 9), (9, 10), (10, 12), (18, 19)]
}

test "a sweeper works just the hours given, and never jumps" (orders: List<(Span, List<Patch>)>) {
  var rota = Rota.new()
  for (span, stops) in orders { rota.assign(span, stops) }

  route = rota.route()
  for tick, place in route {
    hour = opening + tick / quarters
    latest = orders.last_where(((span, _)) => span.from <= hour < span.until)
    expect (place is not none) == (latest is some((_, stops)) and not stops.is_empty())
    if tick > 0 and route[tick - 1] is some(before) and place is some(here) {
      expect square.distance(before, here) <= 1
    }
  }
}

// With so few patches, a round often names one twice, or ends where another would have.
type Spot = a1 | b1 | b2 | e2

// A round, or a rest if it has no stops.
type Job { span: Span, spots: List<Spot> }

fn Job.stops(self) -> List<Patch> { @spots.map(spot => square.at(spot.name)) }

fn Rota.begins_round_at(self, hour: Int) -> Bool { @rounds().any(round => round.from == hour) }

// Gives the order, and checks what it has done to all the other hours.
fn expect_no_harm(edit rota: Rota, span: Span, stops: [Patch]) {
  before = copy rota
  rota.assign(span, stops)
  for hour in opening..closing {
    if span.from <= hour < span.until { continue }
    (was, now) = (before.stops_at(hour), rota.stops_at(hour))
    expect any first in 0..=was.size { now == was[first..] + was[..first] }
  }

  (old_route, route) = (before.route(), rota.route())
  for hour in opening..span.from { expect during(route, hour) == during(old_route, hour) }

  if during(route, span.until - 1)[3] != during(old_route, span.until - 1)[3] { return }
  for hour in span.until..closing {
    is_seam = hour == span.until or before.begins_round_at(hour)
    is_joined = is_seam and not rota.stops_at(hour).is_empty() and not rota.begins_round_at(hour)
    if is_joined { return }
    expect during(route, hour) == during(old_route, hour)
  }
}

test "other hours keep their loop, and their route if the sweeper ends up on the same patch" (
  jobs: List<Job>,
) {
  var rota = Rota.new()
  for job in jobs { expect_no_harm(edit rota, job.span, job.stops()) }
}

test "ordering the very patches that would be walked anyway spoils no other hour" (
  jobs: List<Job>,
  span: Span,
) {
  var rota = Rota.new()
  for job in jobs { rota.assign(job.span, job.stops()) }
  places = rota.route()[quarters_before(span.from)..quarters_before(span.until)]
  expect_no_harm(edit rota, span, places.filter_map(place => place))
}

// A plain model of a rota, with a list for each hour of the clock.
type Timetable { lists: List<List<Patch>> = List.filled(24, []) }

// The sweeper makes for the front of a queue of stops, and sends each to the back on reaching it.
// Returns the patches that are swept before this hour, and the queue as it then stands.
fn Timetable.walk(self, until: Int) -> (List<Patch?>, List<Patch>) {
  var swept = List<Patch?>(), queue = List<Patch>(), place: Patch? = none
  for hour in 7..until {
    if @lists[hour] != @lists[hour - 1] { queue = @lists[hour] }
    for _ in 0..4 {
      place = queue.first().map(stop => square.step_toward(place else stop, stop))
      if place is not none and place == queue.first() { queue.push(queue.remove(0)) }
      swept.push(place)
    }
  }

  (swept, queue)
}

fn Timetable.obey(edit self, job: Job) {
  (_, queue) = @walk(job.span.until)
  older = copy @lists[job.span.until - 1]
  for hour in job.span.until..19 {
    if @lists[hour] != older { break }
    @lists[hour] = queue
  }

  for hour in job.span.from..job.span.until { @lists[hour] = job.stops() }
}

test "what's left of a round carries on by the clock, as in a plain model" (jobs: List<Job>) {
  var rota = Rota.new(), model = Timetable {}
  for job in jobs {
    rota.assign(job.span, job.stops())
    model.obey(job)
    for hour in opening..closing { expect rota.stops_at(hour) == model.lists[hour] }
    expect rota.route() == model.walk(closing).0
  }
}
