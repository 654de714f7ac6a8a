import cli
import io
import ./contest { Contest }
import ./game { Game }
import ./pages

// Circling in Weak Air, a glider race. Type help in the game for its orders.
data Options {
  day: Int?,                 // fly this day's sky, and not a random one
  contest: contest.Length?,  // fly a contest of this many days
}

Options is cli.Cli { day as "--day N", contest as "--contest N" }

// A single race or a contest, in which each line gets one reply.
trait Conversation {
  has_ended(self) -> Bool
  answer(edit self, line: Str) -> Text
  hang_up(edit self) -> Text  // at the end of the input
}

Game is Conversation {
  fn has_ended(self) -> Bool { @is_over }
  fn answer(edit self, line: Str) -> Text { @reply(line) }
  fn hang_up(edit self) -> Text { @end() }
}

Contest is Conversation {
  fn has_ended(self) -> Bool { @is_over }
  fn answer(edit self, line: Str) -> Text { @reply(line) }
  fn hang_up(edit self) -> Text { @end() }
}

fn converse<T: Conversation>(edit conversation: T) {
  var input = io.stdin()
  while not conversation.has_ended() {
    reply = match input.read_line() {
      some(line) => conversation.answer(line.utf8_lossy())
      none => conversation.hang_up()
    }

    Console.print("\n{reply}")
  }
}

fn play(seed: Int) {
  var game = Game.new(seed)
  Console.print("{pages.welcome(seed)}\n\n{game.opening()}")
  converse(edit game)
}

fn play_contest(first_day: Int, length: contest.Length) {
  var days = Contest.new(first_day, length)
  Console.print(days.opening())
  converse(edit days)
}

fn main() -> u8 {
  options = cli.read<Options>("circling") catch e { return cli.report(e) }
  seed = options.day else Random.below(100_000)
  if options.contest is some(length) and not contest.fits(seed, length) {
    return cli.report(cli.invalid("circling", "the contest's last day number is out of range"))
  }

  {
    if options.contest is some(length) { play_contest(seed, length) } else { play(seed) }
  } catch e {
    return io.report(1, "circling: {e}")
  }

  0
}
