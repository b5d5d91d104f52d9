// Keeper of the Square: reads an order on each line, and prints the answer.
import cli
import io
import ./maps

// Keep a market square clean, with three sweepers and a flock of pigeons.
data Options {}

Options is cli.Cli

fn play() {
  Console.print(maps.plan())
  var input = io.stdin()
  while input.read_line() is some(line) {
    match line.utf8_lossy().trim() {
      "quit" => return
      "map" => Console.print(maps.plan())
      else => Console.print("Type map or quit.")
    }
  }
}

fn main() -> u8 {
  _ = cli.read<Options>("keeper") catch e { return cli.report(e) }
  play() catch e { return io.report(2, "keeper: {e}") }
  0
}
