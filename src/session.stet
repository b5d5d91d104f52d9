// The conversation with the player: a line comes in, and text goes out.
import ./commands { Query }
import ./game { Game }
import ./maps
import ./reports

pub fn welcome(game: Game) -> Text { maps.plan(game.world) }

fn show(game: Game, query: Query) -> Text {
  match query {
    :map => maps.plan(game.world)
  }
}

fn play_day(edit game: Game) -> Text {
  day = game.day
  game.play_day()
  reports.evening(day, game.world)
}

// Returns none if the player has quit.
pub fn respond(edit game: Game, line: Str) -> Text? {
  command = commands.parse(line) catch mistake { return mistake.advice }
  match command {
    :show(query) => show(game, query)
    :go => play_day(edit game)
    :quit => none
  }
}
