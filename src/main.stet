// Keeper of the Square: reads an order on each line, and prints the answer.
import cli
import io
import ./game { Game }
import ./session

// Keep a market square clean, with three sweepers and a flock of pigeons.
data Options {
  seed: Int?,  // play this season again, in place of a random one
}

Options is cli.Cli

fn play(seed: Int) {
  var game = Game.new(seed), input = io.stdin()
  Console.print(session.welcome(game))
  while input.read_line() is some(bytes) {
    line = bytes.utf8_lossy()
    if line.is_blank() { continue }
    answer = session.respond(edit game, line)
    Console.print("{answer.text}\n")
    if answer.is_last { return }
  }
}

fn main() -> u8 {
  options = cli.read<Options>("keeper") catch e { return cli.report(e) }
  play(options.seed else Random.below(100_000)) catch e { return io.report(2, "keeper: {e}") }
  0
}
