// Describes the standing orders.
import ./hours { opening, quarters }
import ./square { Patch, patch_name }
import ./sweepers { Rota, Sweeper }
import ./world { World }

pub fn patch_list(patches: [Patch]) -> Text { patches.map(patch_name).join(" ") }

// Lists each round, and points out any stop that there's no time to reach.
pub fn rota(sweeper: Sweeper, rota: Rota) -> Text {
  var text = "{sweeper.title} (sweeps {sweeper.broom} and scrubs {sweeper.brush} at a time)"
  route = rota.route()
  for round in rota.rounds() {
    walked = route[(round.from - opening) * quarters..(round.until - opening) * quarters]
    missed = round.stops.filter(stop => not walked.has(stop))
    span = "{round.from}-{round.until}"
    text.add("\n  {span.pad_start(5)}  {patch_list(round.stops)}")
    if not missed.is_empty() { text.add("  (no time to reach {patch_list(missed)})") }
  }

  if rota.rounds().is_empty() { text.add("\n  off all day") }
  text
}

pub fn bins(world: World) -> Text {
  places = world.bins.all.map(bin => bin.patch).sorted()
  if places.is_empty() { "Bins: none" } else { "Bins: {patch_list(places)}" }
}

pub fn standing_orders(world: World) -> Text {
  rotas = Sweeper.all.map(sweeper => rota(sweeper, world.crew.rota(sweeper)))
  (rotas + [bins(world)]).join("\n")
}
