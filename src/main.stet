import cli
import io
import ./game { Game }
import ./pages

// Circling in Weak Air, a glider race. Type help in the game for its orders.
data Options {
  day: Int?,  // fly this day's sky, and not a random one
}

Options is cli.Cli { day as "--day N" }

fn play(seed: Int) {
  var game = Game.new(seed), input = io.stdin()
  Console.print("{pages.welcome(seed)}\n\n{game.opening()}")
  while not game.is_over {
    reply = match input.read_line() {
      some(line) => game.reply(line.utf8_lossy())
      none => game.end()
    }

    Console.print("\n{reply}")
  }
}

fn main() -> u8 {
  options = cli.read<Options>("circling") catch e { return cli.report(e) }
  play(options.day else Random.below(100_000)) catch e { return io.report(1, "circling: {e}") }
  0
}
