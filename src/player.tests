// Helpers for the tests that type lines, as a player would.
import ./game { Game }
import ./session { respond }

pub fn say(edit game: Game, line: Str) -> Text { respond(edit game, line).text }

// Types the lines in turn, without reading the answers.
pub fn say_all(edit game: Game, lines: [Text]) {
  for line in lines { _ = say(edit game, line) }
}

// A new game with seed 1, in which these lines have been typed.
pub fn game_after(lines: [Text]) -> Game {
  var game = Game.new(1)
  say_all(edit game, lines)
  game
}

// The answer to the last of these lines, in a new game with seed 1.
pub fn last_answer(lines: [Text]) -> Text {
  var game = game_after(lines[..lines.size - 1])
  say(edit game, lines[lines.size - 1])
}
