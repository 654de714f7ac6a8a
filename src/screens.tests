// Reads the game's replies, for tests that check what a player sees.

// Returns a page's lines, with single spaces between their words.
pub fn squeezed(page: Str) -> List<Text> { page.lines().map(line => line.words().list().join(" ")) }

// Returns the squeezed lines after the first that begins with this heading.
pub fn below(heading: Str, page: Str) -> List<Text> {
  lines = squeezed(page)
  at = lines.find_where(line => line.starts_with(heading)) else panic("the heading is there")
  copy lines[at + 1..]
}

// Returns the words of a cloud's row, in a list of clouds or a table of beliefs.
pub fn row_of(page: Str, letter: Str) -> List<Str> {
  line = page.lines().first_where(line => line.starts_with("{letter} ")) else panic("it's listed")
  line.words().list()
}

// Returns the entries in each row of a `marks` reply, and then any lines above the prompt.
pub fn marks_in(reply: Str) -> List<Text> {
  lines = reply.lines()
  rows = lines[2..7].map(line => line.words().list()[1..].join(" "))
  rows + lines[7..lines.size - 1].map(line => copy line)
}
