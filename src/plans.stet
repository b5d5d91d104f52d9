// Describes the standing orders.
import ./contract
import ./game { Game }
import ./hours { opening, quarters }
import ./square { Patch, patch_name }
import ./sweepers { Rota, Sweeper }
import ./world { World }

pub fn patch_list(patches: [Patch]) -> Text { patches.map(patch_name).join(" ") }

// Lists each round, and points out any stop that there's no time to reach.
pub fn rota(sweeper: Sweeper, rota: Rota) -> Text {
  var text = "{sweeper.title} (£{sweeper.wage} an hour;"
    + " clears {sweeper.broom} scraps and {sweeper.brush.with_noun("dropping", "droppings")} from a patch)"
  route = rota.route()
  for round in rota.rounds() {
    walked = route[(round.from - opening) * quarters..(round.until - opening) * quarters]
    missed = round.stops.filter(stop => not walked.has(stop))
    span = "{round.from}-{round.until}"
    text.add("\n  {span.pad_start(5)}  {patch_list(round.stops)}")
    if not missed.is_empty() { text.add("  (no time to reach {patch_list(missed)})") }
  }

  if rota.rounds().is_empty() { text.add("\n  off all day") }
  text
}

pub fn bins(world: World) -> Text {
  places = world.bins.all.map(bin => bin.patch).sorted()
  if places.is_empty() { "Bins: none" } else { "Bins: {patch_list(places)}" }
}

pub fn cost(game: Game) -> Text {
  "A day costs £{contract.daily_cost(game.world)}: £{contract.wages(game.world)} in wages"
    + " and £{contract.rent(game.world)} for bins. You have £{game.purse}."
}

pub fn standing_orders(game: Game) -> Text {
  rotas = Sweeper.all.map(sweeper => rota(sweeper, game.world.crew.rota(sweeper)))
  (rotas + [bins(game.world), cost(game)]).join("\n")
}
