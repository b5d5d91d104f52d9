// What the player reads in the evening.
import ./litter
import ./maps
import ./world { World }

fn scrap_account(world: World) -> Text {
  all = litter.total(world.ground)
  "Scraps: {all.left_over} left over + {all.dropped} dropped"
    + " = {all.swept} swept + {all.eaten} eaten + {all.lying()} still lying."
}

pub fn evening(day: Int, world: World) -> Text {
  charts = maps.side_by_side([
    maps.counts("CRUMBS lying", patch => world.ground[patch].crumbs),
    maps.counts("WRAPPERS lying", patch => world.ground[patch].wrappers),
  ])
  "=== Evening of day {day} ===\n{charts}\n{scrap_account(world)}"
}
