// Reads the game's replies, for tests that check what a player sees.
import ./pilots { Pilot }

// Returns a page's lines, with single spaces between their words.
pub fn squeezed(page: Str) -> List<Text> { page.lines().map(line => line.words().list().join(" ")) }

// Returns the squeezed lines after the first that begins with this heading.
pub fn below(heading: Str, page: Str) -> List<Text> {
  lines = squeezed(page)
  at = lines.find_where(line => line.starts_with(heading)) else panic("the heading is there")
  copy lines[at + 1..]
}

// Returns the words of a cloud's row, in a list of clouds or a table of beliefs.
pub fn row_of(page: Str, letter: Str) -> List<Str> {
  line = page.lines().first_where(line => line.starts_with("{letter} ")) else panic("it's listed")
  line.words().list()
}

// Returns the entries in each row of a `marks` reply, and then any lines above the prompt.
pub fn marks_in(reply: Str) -> List<Text> {
  lines = reply.lines()
  rows = lines[2..7].map(line => line.words().list()[1..].join(" "))
  rows + lines[7..lines.size - 1].map(line => copy line)
}

// What the debrief tells of one poor cloud. Its climb is as printed, such as "+0.6".
pub data Story { letter: Text, climb: Text, mentions: List<Mention> = [] }

// One line of a story, with the figures that are indented below it if it's a fake.
pub data Mention { pilot: Pilot, text: Text, figures: Text? = none }

pub fn stories_in(report: Str) -> List<Story> {
  var stories = List<Story>(), is_in_story = false
  for line in report.lines() {
    if line.strip_prefix("Under ") is some(rest) {
      (letter, climb) = (rest[..1], rest.last_bytes(5)[..4])
      expect line == "Under {letter}, where the climb was {climb}:"
      stories.push(Story { letter, climb })
      is_in_story = true
    } else if line == "" {
      is_in_story = false
    } else if is_in_story {
      stories[stories.size - 1].add(line)
    }
  }

  stories
}

fn Story.add(edit self, line: Str) {
  if line.strip_prefix("    ") is some(figures) {
    edit mention = @mentions[@mentions.size - 1]
    expect mention.figures is none
    mention.figures = figures
    return
  }

  pilot = Pilot.all.first_where(pilot => line.starts_with("  {pilot.title} "))
    else panic("it's about a pilot")
  @mentions.push(Mention { pilot, text: line.trim() })
}

pub fn story_under(letter: Str, report: Str) -> Story {
  stories = stories_in(report)
  stories.first_where(story => story.letter == letter) else panic("the cloud has a story")
}

// Returns the lines below the story's heading, without their indents.
pub fn Story.lines(self) -> List<Text> {
  var lines = List<Text>()
  for mention in @mentions {
    lines.push(mention.text)
    if mention.figures is some(figures) { lines.push(figures) }
  }

  lines
}
