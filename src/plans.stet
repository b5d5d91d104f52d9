// Describes the standing orders.
import ./contract
import ./game { Game }
import ./hours { closing, opening, quarters }
import ./orders { Orders }
import ./square { Patch, patch_name }
import ./sweepers { Crew, Rota, Sweeper }

const route_cell_width = 14

pub fn patch_list(patches: [Patch]) -> Text { patches.map(patch_name).join(" ") }

// Lists each round, and points out any stop that there's no time to reach.
pub fn rota(sweeper: Sweeper, rota: Rota) -> Text {
  var text = "{sweeper.title} (£{sweeper.wage} an hour;"
    + " clears {sweeper.broom} scraps and {sweeper.brush.with_noun("dropping", "droppings")} from a patch)"
  places = rota.route()
  for round in rota.rounds() {
    walked = places[(round.from - opening) * quarters..(round.until - opening) * quarters]
    missed = round.stops.filter(stop => not walked.has(stop))
    span = "{round.from}-{round.until}"
    text.add("\n  {span.pad_start(5)}  {patch_list(round.stops)}")
    if not missed.is_empty() { text.add("  (no time to reach {patch_list(missed)})") }
  }

  if rota.rounds().is_empty() { text.add("\n  off all day") }
  text
}

fn route_line(hour: Str, cell: fn(Sweeper) -> Text) -> Text {
  cells = Sweeper.all.map(sweeper => cell(sweeper).pad_end(route_cell_width))
  "{hour.pad_start(4)}   {cells.join("").trim_end()}"
}

// A line for each hour, with the patch that each sweeper will sweep in each quarter of it.
pub fn route(crew: Crew) -> Text {
  routes = crew.routes()
  var lines: List<Text> = [route_line("Hour", sweeper => sweeper.title)]
  for hour in opening..closing {
    lines.push(route_line("{hour}", sweeper => {
      places = sweepers.during(routes[Int(sweeper)], hour)
      places.map(place => place.map(patch_name) else " .").join(" ")
    }))
  }

  lines.join("\n")
}

pub fn bins(orders: Orders) -> Text {
  places = orders.bins.sorted()
  if places.is_empty() { "Bins: none" } else { "Bins: {patch_list(places)}" }
}

pub fn cost(game: Game) -> Text {
  "A day costs £{contract.daily_cost(game.standing)}: £{contract.wages(game.standing)} in wages"
    + " and £{contract.rent(game.standing)} for bins. You have £{game.purse}."
}

pub fn standing_orders(game: Game) -> Text {
  rotas = Sweeper.all.map(sweeper => rota(sweeper, game.standing.crew.rota(sweeper)))
  (rotas + [bins(game.standing), cost(game)]).join("\n")
}
