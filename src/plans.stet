// Describes the standing orders, and today's.
import ./contract
import ./game { Game }
import ./hours { closing, opening, quarters_before }
import ./orders { Orders }
import ./square { Patch, patch_name }
import ./sweepers { Crew, Rota, Sweeper }

const route_cell_width = 14

pub fn patch_list(patches: [Patch]) -> Text { patches.map(patch_name).join(" ") }

// Lists each round, and points out any stop that there's no time to reach.
fn rounds(rota: Rota) -> Text {
  var text = ""
  places = rota.route()
  for round in rota.rounds() {
    walked = places[quarters_before(round.from)..quarters_before(round.until)]
    missed = round.stops.filter(stop => not walked.has(stop))
    span = "{round.from}-{round.until}"
    text.add("\n  {span.pad_start(5)}  {patch_list(round.stops)}")
    if not missed.is_empty() { text.add("  (no time to reach {patch_list(missed)})") }
  }

  if rota.rounds().is_empty() { text.add("\n  off all day") }
  text
}

pub fn rota(game: Game, sweeper: Sweeper) -> Text {
  standing = game.plan.standing.crew.rota(sweeper)
  today = game.plan.today().crew.rota(sweeper)
  var text = "{sweeper.title} (£{sweeper.wage} an hour;"
    + " clears {sweeper.broom} scraps and {sweeper.brush.with_noun("dropping", "droppings")} from a patch)"
    + rounds(standing)
  if game.plan.is_today_different() and today != standing {
    text.add("\n{sweeper.title}, today only:{rounds(today)}")
  }

  text
}

fn route_line(hour: Str, cell: fn(Sweeper) -> Text) -> Text {
  cells = Sweeper.all.map(sweeper => cell(sweeper).pad_end(route_cell_width))
  "{hour.pad_start(4)}   {cells.join("").trim_end()}"
}

// A line for each hour, with the patch that each sweeper will sweep in each quarter of it.
pub fn route(crew: Crew) -> Text {
  routes = crew.routes()
  var lines: List<Text> = [route_line("Hour", sweeper => sweeper.title)]
  for hour in opening..closing {
    lines.push(route_line("{hour}", sweeper => {
      places = sweepers.during(routes[Int(sweeper)], hour)
      places.map(place => place.map(patch_name) else " .").join(" ")
    }))
  }

  lines.join("\n")
}

fn bin_list(given: Orders) -> Text {
  if given.bins.is_empty() { "none" } else { patch_list(given.bins) }
}

pub fn bins(game: Game) -> Text {
  standing = game.plan.standing
  today = game.plan.today()
  var text = "Bins: {bin_list(standing)}"
  if game.plan.is_today_different() and today.bins != standing.bins {
    text.add("\nBins, today only: {bin_list(today)}")
  }

  text
}

pub fn cost(game: Game) -> Text {
  today = game.plan.today()
  figures = "£{contract.daily_cost(today)}: £{contract.wages(today)} in wages"
    + " and £{contract.rent(today)} for bins. You have £{game.purse}."
  if not game.plan.is_today_different() { return "A day costs {figures}" }
  "Today costs {figures}\nOther days cost £{contract.daily_cost(game.plan.standing)}."
}

pub fn all_orders(game: Game) -> Text {
  rotas = Sweeper.all.map(sweeper => rota(game, sweeper))
  (rotas + [bins(game), cost(game)]).join("\n")
}
