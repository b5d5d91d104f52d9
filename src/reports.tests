import ./complaints { Mess }
import ./square { at }

test "the evening names the three worst patches, and how often each was swept" {
  var log = DayLog { sweeps: ["A3", "B3", "A3"].map(at) }
  expect complaint_account(log) == "Complaints: not one."

  for (place, crumbs) in [("B3", 28), ("C3", 53), ("A3", 103), ("G3", 16)] {
    mess = Mess { crumbs, wrappers: 0, droppings: 0, is_eating_place: false }
    log.complaints.look_at(at(place), 9, mess)
  }

  expect complaint_account(log) == """
    Complaints: 15 (15 about crumbs).
    Worst: A3 (swept twice), C3 (never swept), B3 (swept once).
    """
}

// The cells of one of the evening's maps, in reading order.
fn cells_of(report: Str, title: Str) -> List<Text> {
  lines = report.lines()
  top = lines.find_where(line => line.contains(title)) else panic("the report has that map")
  left = lines[top].cut_text(title).0.size - 2
  lines[top + 2..top + 7].flat_map(line => line[left..left + 21].words().map(cell => "{cell}"))
}

fn drawn(count: fn(square.Patch) -> Int) -> List<Text> {
  square.patches.map(patch => match count(patch) {
    0 => "."
    1..=99 => "{count(patch)}"
    else => "{count(patch) / 100}h"
  })
}

test "the evening's maps and totals are those of the square" {
  var game = Game.new(each(1..=3))
  game.obey(:round(:cleo, hours.Span { from: 12, until: 13 }, [at("E2")]))  // She empties its bin.
  lying = game.world.ground.sum(tally => tally.crumbs + tally.wrappers)
  game.play_day()

  (report, ground, log) = (evening(game), game.world.ground, game.last_evening.log)
  visits = game.world.flock.birds.flat_map(bird => bird.diary)
  expect cells_of(report, "CRUMBS") == drawn(patch => ground[patch].crumbs)
  expect cells_of(report, "WRAPPERS") == drawn(patch => ground[patch].wrappers)
  expect cells_of(report, "EATEN") == drawn(patch => ground[patch].eaten)
  expect cells_of(report, "DROPPINGS") == drawn(patch => game.world.droppings.on(patch))
  expect cells_of(report, "COMPLAINTS") == drawn(patch => log.complaints.on(patch))
  expect cells_of(report, "pigeons LET DOWN")
    == drawn(patch => visits.count(entry => entry.patch == patch and entry.outcome is :let_down(_)))

  dropped = ground.sum(tally => tally.dropped)
  swept = ground.sum(tally => tally.swept)
  eaten = game.world.flock.eaten_today()
  expect report.contains(
    "Scraps: {lying} left over + {dropped} dropped = {swept} swept + {eaten} eaten"
      + " + {lying + dropped - swept - eaten} still lying."
  )

  expect log.bins[0].caught_today > log.bins[0].load
  expect report.contains("Bins caught {log.bins[0].caught_today} at E2")
}

test "the end of the season gives the purse as it stands" {
  expect ending(Game.new(1), :season_over).lines()[1..]
    == ["You keep £150.", "You scraped by. The town will keep you on, for want of applicants."]
}
