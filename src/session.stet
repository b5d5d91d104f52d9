// The conversation with the player: a line comes in, and text goes out.
import ./commands { Query, Verb }
import ./game { Game, Order }
import ./maps
import ./plans
import ./reports

pub fn welcome(game: Game) -> Text { maps.plan(game.world) }

fn help() -> Text {
  Verb.all.map(verb => "  {verb.usage.pad_end(22)}{verb.purpose}").join("\n")
}

fn show(game: Game, query: Query) -> Text {
  match query {
    :help => help()
    :map => maps.plan(game.world)
    :plan => plans.standing_orders(game.world)
  }
}

fn give(edit game: Game, order: Order) -> Text {
  game.obey(order)
  match order {
    :round(sweeper, _, _) | :rest(sweeper, _) => plans.rota(sweeper, game.world.crew.rota(sweeper))
  }
}

fn play_day(edit game: Game) -> Text {
  day = game.day
  game.play_day()
  reports.evening(day, game.world, game.yesterday)
}

// Returns none if the player has quit.
pub fn respond(edit game: Game, line: Str) -> Text? {
  command = commands.parse(line) catch mistake { return mistake.advice }
  match command {
    :give(order) => give(edit game, order)
    :show(query) => show(game, query)
    :go => play_day(edit game)
    :quit => none
  }
}
