// What the player reads in the evening.
import ./bins
import ./complaints { Cause }
import ./hours
import ./litter
import ./maps
import ./square
import ./world { DayLog, World }

fn complaint_account(log: DayLog) -> Text {
  if log.complaints.total() == 0 { return "Complaints: not one." }
  causes = Cause.all
    .filter(cause => log.complaints.by_cause[Int(cause)] > 0)
    .map(cause => "{log.complaints.by_cause[Int(cause)]} about {cause.name}")
  "Complaints: {log.complaints.total()} ({causes.join(", ")})."
}

fn scrap_account(world: World) -> Text {
  all = litter.total(world.ground)
  "Scraps: {all.left_over} left over + {all.dropped} dropped"
    + " = {all.swept} swept + {all.eaten} eaten + {all.lying()} still lying."
}

fn bin_account(world: World) -> Text {
  if world.bins.all.is_empty() { return "Bins: none." }
  each_bin = world.bins.all.map(bin => {
    state = if bin.load == bins.capacity { " (full)" } else { "" }
    "{bin.caught_today} at {square.patch_name(bin.patch)}{state}"
  })

  "Bins caught {each_bin.join(", ")}."
}

fn flock_account(world: World, log: DayLog) -> Text {
  news = match log.flock_news {
    some(:joined(name)) => " Word of the good eating has brought a newcomer, {name}."
    some(:left(name)) => " {name} went hungry, and has left for the station."
    none => ""
  }

  "Flock: {world.flock.birds.size} pigeons.{news}"
}

fn charts(world: World, log: DayLog) -> Text {
  top = maps.side_by_side([
    maps.counts("CRUMBS lying", patch => world.ground[patch].crumbs),
    maps.counts("DROPPINGS", patch => world.droppings.on(patch)),
    maps.counts("COMPLAINTS", patch => log.complaints.by_patch[patch]),
  ])
  bottom = maps.side_by_side([
    maps.counts("WRAPPERS lying", patch => world.ground[patch].wrappers),
    maps.counts("EATEN by pigeons", patch => world.ground[patch].eaten),
    maps.counts("pigeons LET DOWN", patch => world.flock.vain_visits(patch)),
  ])
  "{top}\n\n{bottom}\n"
}

pub fn evening(day: Int, world: World, log: DayLog) -> Text {
  lines: List<Text> = [
    "=== Evening of day {day} ===",
    charts(world, log),
    maps.hourly("Hour", hour => hour),
    maps.hourly("Complaints", hour => log.complaints.by_hour[hour - hours.opening]),
    "",
    complaint_account(log),
    scrap_account(world),
    bin_account(world),
    flock_account(world, log),
  ]
  lines.join("\n")
}
