// The conversation with the player: a line comes in, and text goes out.
import ./commands { Query, Verb }
import ./game { Game, Order, Refusal }
import ./maps
import ./plans
import ./reports
import ./square { patch_name }

pub fn welcome(game: Game) -> Text { maps.plan(game.world) }

fn help() -> Text {
  Verb.all.map(verb => "  {verb.usage.pad_end(22)}{verb.purpose}").join("\n")
}

fn show(game: Game, query: Query) -> Text {
  match query {
    :help => help()
    :map => maps.plan(game.world)
    :plan => plans.standing_orders(game.world)
  }
}

fn explain(refusal: Refusal) -> Text {
  match refusal {
    :has_bin(patch) => "There's already a bin at {patch_name(patch)}."
    :has_no_bin(patch) => "There's no bin at {patch_name(patch)}."
  }
}

fn give(edit game: Game, order: Order) -> Text {
  game.obey(order) catch refusal { return explain(refusal) }
  match order {
    :round(sweeper, _, _) | :rest(sweeper, _) => plans.rota(sweeper, game.world.crew.rota(sweeper))
    :place_bin(_) | :remove_bin(_) => plans.bins(game.world)
  }
}

fn play_day(edit game: Game) -> Text {
  day = game.day
  game.play_day()
  reports.evening(day, game.world, game.yesterday)
}

// Returns none if the player has quit.
pub fn respond(edit game: Game, line: Str) -> Text? {
  command = commands.parse(line) catch mistake { return mistake.advice }
  match command {
    :give(order) => give(edit game, order)
    :show(query) => show(game, query)
    :go => play_day(edit game)
    :quit => none
  }
}
