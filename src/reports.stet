// What the player reads each morning and evening, and at the end.
import ./bins
import ./calendar { Occasion }
import ./complaints { Cause }
import ./contract { Ending }
import ./game { Game }
import ./hours
import ./litter { Tally }
import ./maps
import ./square { Patch }
import ./sweepers { Sweeper }
import ./world { DayLog, World }

fn complaint_account(log: DayLog) -> Text {
  total = log.complaints.total()
  if total == 0 { return "Complaints: not one." }
  causes = Cause.all
    .filter(cause => log.complaints.by_cause[Int(cause)] > 0)
    .map(cause => "{log.complaints.by_cause[Int(cause)]} about {cause.name}")
  "Complaints: {total} ({causes.join(", ")}).\n{worst_patches(log)}"
}

table how_often(sweeps: Int) -> Text {
  0    => "never swept"
  1    => "swept once"
  2    => "swept twice"
  else => "swept {sweeps} times"
}

// Names the patches that drew the most complaints, so that the player knows where to start.
fn worst_patches(log: DayLog) -> Text {
  counts = square.patches.map(patch => log.complaints.on(patch))
  worst = square.patches.filter(patch => counts[patch] > 0).sorted_by(patch => -counts[patch])
  named = worst.first_items(3).map(patch => {
    "{square.patch_name(patch)} ({how_often(log.sweeps.count(swept => swept == patch))})"
  })

  "Worst: {named.join(", ")}."
}

fn scrap_account(tally: Tally) -> Text {
  "Scraps: {tally.left_over} left over + {tally.dropped} dropped"
    + " = {tally.swept} swept + {tally.eaten} eaten + {tally.lying()} still lying."
}

fn bin_account(log: DayLog) -> Text {
  if log.bins.is_empty() { return "Bins: none." }
  each_bin = log.bins.map(bin => {
    state = if bin.load == bins.capacity { " (full)" } else { "" }
    "{bin.caught_today} at {square.patch_name(bin.patch)}{state}"
  })

  "Bins caught {each_bin.join(", ")}."
}

fn flock_account(world: World, log: DayLog) -> Text {
  news = match log.flock_news {
    some(:joined(name)) => " Word of the good eating has brought a newcomer, {name}."
    some(:left(name)) => " {name} went hungry, and has left for the station."
    none => ""
  }

  "Flock: {world.flock.birds.size} pigeons.{news}"
}

fn charts(world: World, log: DayLog) -> Text {
  top = maps.side_by_side([
    maps.counts("CRUMBS lying", patch => world.ground[patch].crumbs),
    maps.counts("DROPPINGS", patch => world.droppings.on(patch)),
    maps.counts("COMPLAINTS", patch => log.complaints.on(patch)),
  ])
  bottom = maps.side_by_side([
    maps.counts("WRAPPERS lying", patch => world.ground[patch].wrappers),
    maps.counts("EATEN by pigeons", patch => world.ground[patch].eaten),
    maps.counts("pigeons LET DOWN", patch => world.flock.vain_visits(patch)),
  ])
  "{top}\n\n{bottom}\n"
}

fn occasion_account(log: DayLog) -> Text? {
  (occasion, mess) = try log.occasion
  if log.has_pleased_guests() {
    return "All went well at {occasion.title}, so your pay has a bonus of £{contract.occasion_bonus}."
  }

  scraps = (mess.crumbs + mess.wrappers).with_noun("scrap", "scraps")
  droppings = mess.droppings.with_noun("dropping", "droppings")
  "No bonus: the guests at {occasion.title} found {scraps} and {droppings}."
}

fn pay_slip(game: Game) -> Text {
  evening = game.last_evening
  slip = "The town paid £{evening.pay}, and the day cost £{evening.cost}."
  if game.warnings == 0 { return slip }
  "{slip}\nWARNING {game.warnings} of {contract.warnings_for_dismissal}: the town won't stand"
    + " {contract.complaints_for_warning} complaints a day for long."
}

pub fn evening(game: Game) -> Text {
  (world, day, log) = (game.world, game.last_evening.day, game.last_evening.log)
  var lines: List<Text> = [
    if day == 0 {
      "=== The last keeper's last evening ==="
    } else {
      "=== Evening of day {day} ==="
    },
    charts(world, log),
    maps.hourly("Hour", hour => hour),
    maps.hourly("Complaints", hour => log.complaints.during(hour)),
    "",
    complaint_account(log),
    scrap_account(litter.total(world.ground)),
    bin_account(log),
    flock_account(world, log),
  ]
  if occasion_account(log) is some(account) { lines.push(account) }
  if day > 0 { lines.push(pay_slip(game)) }
  lines.join("\n")
}

// One patch, hour by hour, on the day that the evening's report covers.
pub fn patch_by_hour(game: Game, patch: Patch) -> Text {
  (day, log) = (game.last_evening.day, game.last_evening.log)
  entries = log.logbooks[patch].hours
  clock = List.filled_by(hours.hour_count, index => hours.opening + index)
  var series: List<(Text, List<Int>)> = [
    ("Hour", clock),
    ("Dropped", entries.map(entry => entry.dropped)),
    ("Eaten", entries.map(entry => entry.eaten)),
    ("Swept", entries.map(entry => entry.swept)),
    ("Crumbs lying", entries.map(entry => entry.mess.crumbs)),
    ("Wrappers lying", entries.map(entry => entry.mess.wrappers)),
    ("Droppings", entries.map(entry => entry.mess.droppings)),
    ("Mess", entries.map(entry => entry.mess.points())),
    ("Complaints", log.complaints.by_patch_and_hour[patch]),
  ]
  for sweeper in Sweeper.all {
    series.push(("{sweeper.title}'s visits", clock.map(hour => log.visits(sweeper, patch, hour))))
  }

  when = if day == 0 { "the last keeper's last day" } else { "day {day}" }
  """
    === {square.patch_name(patch)} on {when} ===
    {maps.hourly_in_full(series)}
    {scrap_account(game.world.ground[patch])}
    """
}

fn notice(occasion: Occasion, today: Int) -> Text {
  when = if occasion.day == today { "Today" } else { "On day {occasion.day}" }
  "{when} at {occasion.hour}:00, {occasion.venue.title} will host {occasion.title}.\n"
    + "There's £{contract.occasion_bonus} for you if {square.patch_name(occasion.venue.patch())} is presentable as it begins."
}

pub fn morning(game: Game) -> Text {
  var lines: List<Text> = [
    "=== {game.conditions.weekday.title}, day {game.day()} of {contract.season_days} ===",
    "It will be {game.conditions.weather.forecast}.",
  ]
  if game.conditions.weekday == :saturday { lines.push("Saturday is the big market.") }
  if calendar.coming_occasion(game.day()) is some(occasion) {
    lines.push(notice(occasion, game.day()))
  }

  for pitch in game.world.market.pitches {
    if pitch.stall.first_day == game.day() {
      lines.push(
        "New today: {pitch.stall.trader} is selling {pitch.stall.name} at {square.patch_name(pitch.patch)}."
      )
    }
  }

  lines.push("You have £{game.purse}. What are your orders?")
  lines.join("\n")
}

pub fn ending(game: Game, ending: Ending) -> Text {
  match ending {
    :dismissed => "=== Dismissed ===\nThe town clerk asks for your broom. The pigeons stay."
    :season_over =>
      "=== The season is over ===\nYou keep £{game.purse}.\n{contract.verdict(game.purse)}"
  }
}
