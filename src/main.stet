import cli
import io
import ./contest { Contest }
import ./game { Game }
import ./pages

// Circling in Weak Air, a glider race. Type help in the game for its orders.
data Options {
  day: Int?,                 // fly this day's sky, and not a random one
  contest: contest.Length?,  // fly a contest of this many days
}

Options is cli.Cli { day as "--day N", contest as "--contest N" }

fn play(seed: Int) {
  var game = Game.new(seed), input = io.stdin()
  Console.print("{pages.welcome(seed)}\n\n{game.opening()}")
  while not game.is_over {
    reply = match input.read_line() {
      some(line) => game.reply(line.utf8_lossy())
      none => game.end()
    }

    Console.print("\n{reply}")
  }
}

fn play_contest(first_day: Int, length: contest.Length) {
  var days = Contest.new(first_day, length), input = io.stdin()
  Console.print(days.opening())
  while not days.is_over {
    reply = match input.read_line() {
      some(line) => days.reply(line.utf8_lossy())
      none => days.end()
    }

    Console.print("\n{reply}")
  }
}

fn main() -> u8 {
  options = cli.read<Options>("circling") catch e { return cli.report(e) }
  seed = options.day else Random.below(100_000)
  if options.contest is some(length) and not contest.fits(seed, length) {
    return cli.report(cli.invalid("circling", "the contest's last day number is out of range"))
  }

  {
    if options.contest is some(length) { play_contest(seed, length) } else { play(seed) }
  } catch e {
    return io.report(1, "circling: {e}")
  }

  0
}
