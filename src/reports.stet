// What the player reads in the evening.
import ./bins
import ./litter
import ./maps
import ./square
import ./world { DayLog, World }

fn scrap_account(world: World) -> Text {
  all = litter.total(world.ground)
  "Scraps: {all.left_over} left over + {all.dropped} dropped"
    + " = {all.swept} swept + {all.eaten} eaten + {all.lying()} still lying."
}

fn bin_account(world: World) -> Text {
  if world.bins.all.is_empty() { return "Bins: none." }
  each_bin = world.bins.all.map(bin => {
    state = if bin.load == bins.capacity { " (full)" } else { "" }
    "{bin.caught_today} at {square.patch_name(bin.patch)}{state}"
  })

  "Bins caught {each_bin.join(", ")}."
}

fn flock_account(world: World, log: DayLog) -> Text {
  news = match log.flock_news {
    some(:joined(name)) => " Word of the good eating has brought a newcomer, {name}."
    some(:left(name)) => " {name} went hungry, and has left for the station."
    none => ""
  }

  "Flock: {world.flock.birds.size} pigeons.{news}"
}

fn charts(world: World) -> Text {
  top = maps.side_by_side([
    maps.counts("CRUMBS lying", patch => world.ground[patch].crumbs),
    maps.counts("DROPPINGS", patch => world.droppings.on(patch)),
  ])
  bottom = maps.side_by_side([
    maps.counts("WRAPPERS lying", patch => world.ground[patch].wrappers),
    maps.counts("EATEN by pigeons", patch => world.ground[patch].eaten),
    maps.counts("pigeons LET DOWN", patch => world.flock.vain_visits(patch)),
  ])
  "{top}\n\n{bottom}\n"
}

pub fn evening(day: Int, world: World, log: DayLog) -> Text {
  lines: List<Text> = [
    "=== Evening of day {day} ===",
    charts(world),
    scrap_account(world),
    bin_account(world),
    flock_account(world, log),
  ]
  lines.join("\n")
}
