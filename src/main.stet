// Reads the player's lines, and prints the game's.
import cli
import io
import ./game { Game }
import ./plot { Plot }

// The Lamb and the Frost: unravel yourself round the seedlings, to keep them warm until dawn.
data Options {}

Options is cli.Cli

fn play() {
  var game = Game.new(Plot.unchilled(:tended(:nursery_row))), input = io.stdin()
  for line in game.opening() { Console.print(line) }
  while input.read_line() is some(typed) {
    match game.respond(typed.utf8_lossy()) {
      :lines(lines) | :refused(lines) => for line in lines { Console.print(line) }
      :goodbye => break
    }
  }

  Console.print("Good night, lamb.")
}

fn main() -> u8 {
  _ = cli.read<Options>("lamb") catch e { return cli.report(e) }
  play() catch e { return io.report(2, "lamb: {e}") }
  0
}
