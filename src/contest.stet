// A contest of several days, as a conversation. Each day is a Game of its own.
import ./game { Game }
import ./orders
import ./pages
import ./race { Race }
import ./standings { Standings }

pub type Length = Int where 2 <= it <= 10

pub type Contest {
  first_day: Int,
  length: Length,
  standings: Standings = Standings.new(),
  game: Game,  // the day that's under way, or between days the one that's just over
  pub readonly is_over: Bool = false,
}

// Returns true if each of the days has a day number.
pub fn fits(first_day: Int, length: Length) -> Bool { first_day <= Int.max_value() - (length - 1) }

pub fn Contest.new(first_day: Int, length: Length) -> Contest {
  require fits(first_day, length)

  Contest { first_day, length, game: Game.new(first_day) }
}

fn Contest.days_flown(self) -> Int { @standings.days.size }

// Returns the screen that a day begins with.
pub fn Contest.opening(self) -> Text {
  claim Race.secrets never called

  seed = @first_day + @days_flown()
  heading = if @days_flown() == 0 { pages.welcome(seed) } else { pages.title(seed) }
  "{heading}\n\nThis is day {@days_flown() + 1} of {@length}.\n{@start_order()}\n\n{@game.opening()}"
}

pub fn Contest.reply(edit self, line: Str) -> Text {
  require not @is_over

  // Nothing is made from a day's real sky or its rivals' instruments until that day is over.
  claim if not @game.is_over { Race.secrets never called }

  // A day is scored once, as it ends.
  claim @days_flown()
    == (old self).days_flown() + if @game.is_over and not (old @game).is_over { 1 } else { 0 }

  // Between days, only `next` and `quit` change anything. In flight, `next` and the pages don't.
  spec order = orders.parse_in_contest(line)
  claim if order is some(:standings | :help | :rules) { identical(self, old self) }
  claim if order == if (old @game).is_over { none } else { :next } { identical(self, old self) }

  text = match (orders.parse_in_contest(line), @game.is_over) {
    (some(:standings), _) => @standings_page()
    (some(:help), _) => pages.contest_help()
    (some(:rules), _) => pages.contest_rules()
    (some(:next), true) => return @begin_day()
    (some(:quit), true) => return @end()
    (none, true) => "That isn't an order between days. Type next to fly the next one."
    (some(:next), false) => "You're still flying today's race. Type quit to give it up."
    (some(:quit) | none, false) => {
      reply = @game.reply(line)
      if not @game.is_over { return reply }
      @score_day()
      report = "{reply}\n\n{@standings_page()}"
      if @days_flown() == @length { return "{report}\n\n{@end()}" }
      report
    }
  }

  "{text}\n{if @game.is_over { "Your order? (next, standings, quit)" } else { @game.prompt() }}"
}

fn Contest.begin_day(edit self) -> Text {
  @game = Game.new(@first_day + @days_flown(), @standings.order, @standings.carried)
  @opening()
}

fn Contest.score_day(edit self) {
  proved require @game.is_over

  @standings.add(@game.day_result())
}

// Ends the contest, after giving up and scoring any day that's under way.
pub fn Contest.end(edit self) -> Text {
  @is_over = true
  if @game.is_over { return @verdict() }

  report = @game.end()
  @score_day()
  "{report}\n\n{@standings_page()}\n\n{@verdict()}"
}

fn Contest.verdict(self) -> Text {
  if @days_flown() < @length {
    return "The contest ends after {@days_flown()} of {@length} days, with no winner."
  }

  match @standings.leaders() {
    [:player] => "You win the contest."
    [winner] => "{winner.title} wins the contest."
    leaders => {
      names = leaders.map(pilot => pilot.title)
      "{names[..names.size - 1].join(", ")} and {names[names.size - 1]} share first place."
    }
  }
}

fn Contest.start_order(self) -> Text {
  "Start order: {@standings.order.pilots.map(pilot => pilot.title).join(", ")}."
}

fn Contest.standings_page(self) -> Text {
  if @days_flown() == 0 { return "There are no standings yet." }
  table = "STANDINGS after {@days_flown()} of {@length} days\n{@standings.table()}"
  if @days_flown() == @length { return table }

  marks = @standings.order.pilots.filter(pilot => pilot is not :player).map(rival => {
    record = @standings.carried.found_by(rival, :player)
    "  {rival.title.pad_end(6)}{record.good} good, {record.poor} poor"
  })

  """
    {table}

    {@start_order()}
    Your marks that each rival carries into day {@days_flown() + 1} of {@length}:
    {marks.join("\n")}
    """
}
