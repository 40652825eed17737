// Helpers for tests that look at the output as a viewer would. What the viewer should see is worked
// out here from where the vowels are, and not by the code that draws it.
import colors { ColorSupport }
import extra/tui
import ./archive
import ./history { History }
import ./palette
import ./speech { Speech }
import ./vowels { Point, Vowel }
import ./warnings { Warning, Word }

// Returns the seed's history with each warning that can be sent through it, its own among them.
pub fn tellings(seed: u64) -> List<History> {
  story = History.invent(seed)
  archive.all.filter_map(warning => story.with_warning(warning))
}

pub data Cell { glyph: Char, style: tui.Style }

// Returns every cell of the frame, row by row.
pub fn cells(frame: tui.Frame) -> List<List<Cell>> {
  frame.runs().map(runs => {
    var row =
      runs.flat_map(run => run.text.char_list().map(glyph => Cell { glyph, style: run.style }))
    row.grow_to(frame.columns, Cell { glyph: ' ', style: tui.Style {} })
    row
  })
}

pub fn squared_gap(a: Point, b: Point) -> Int { (a.x - b.x).pow(2) + (a.y - b.y).pow(2) }

pub fn nearest_home(point: Point) -> Vowel {
  var nearest = Vowel.ee
  for home in Vowel.all {
    if squared_gap(point, home.hearth) < squared_gap(point, nearest.hearth) { nearest = home }
  }

  nearest
}

// Returns whether two vowels that haven't merged are near each other.
pub fn is_tense(now: Speech) -> Bool {
  Vowel.all.any(a => Vowel.all.any(b => {
    now.voice(a) != now.voice(b) and squared_gap(now.place(a), now.place(b)) < 80 * 80
  }))
}

// A word as it is read off the screen.
pub data Seen { text: Text, color: tui.Color }

fn word_to_see(word: Word, now: Speech, support: ColorSupport) -> Seen {
  Seen {
    text: word.readings[Int(nearest_home(now.place(word.vowel)))].spelling,
    color: palette.color_of(now.voice(word.vowel), support),
  }
}

pub fn warning_to_see(warning: Warning, now: Speech, support: ColorSupport) -> List<Seen> {
  [
    word_to_see(warning.verb, now, support),
    Seen { text: "THE", color: :usual },
    word_to_see(warning.noun, now, support),
  ]
}

// Every vowel's name and every spelling of the warning's words has to be in its vowel's color.
pub fn expect_colors(words: [Seen], warning: Warning, now: Speech, support: ColorSupport) {
  for seen in words {
    var owners = Vowel.all.filter(vowel => vowel.letters == seen.text)
    for word in [warning.verb, warning.noun] {
      if word.readings.any(reading => reading.spelling == seen.text) { owners.push(word.vowel) }
    }

    if owners.is_empty() { continue }
    expect owners.any(vowel => seen.color == palette.color_of(now.voice(vowel), support))
  }
}

// Returns the first and last seasons, and those on each side of a change in a spelling or a color.
pub fn turning_points(story: History) -> List<Size> {
  seen = story.seasons.map(season => warning_to_see(story.warning, season.speech, :ansi16))
  var seasons: List<Size> = [0]
  for season in 1..seen.size {
    if seen[season] != seen[season - 1] { seasons += [season - 1, season] }
  }

  seasons.push(history.last_season)
  seasons.dedup()
  seasons
}

// Returns the words of a row of ordinary text. A change of color starts a new one.
pub fn read_words(row: [Cell]) -> List<Seen> {
  var words = List<Seen>()
  for at, cell in row {
    if cell.glyph == ' ' { continue }
    if at == 0 or row[at - 1].glyph == ' ' or row[at - 1].style.color != cell.style.color {
      words.push(Seen { text: "", color: cell.style.color })
    }

    words[words.size - 1].text.push_char(cell.glyph)
  }

  words
}

// The vowel's own name comes first, and then those of the vowels that it has swallowed.
pub fn names_of(vowel: Vowel, now: Speech) -> List<Text> {
  others = Vowel.all.filter(other => other != vowel and now.voice(other) == vowel)
  [Text(vowel.letters)] + others.map(other => Text(other.letters))
}

// Returns the columns of the cells that are printed on the vowel's color, which spell its name.
pub fn name_columns(line: [Cell], vowel: Vowel, support: ColorSupport) -> List<Int> {
  color = palette.color_of(vowel, support)
  List.filled_by(line.size, column => column).filter(column => {
    Cell { glyph, style } = line[column]
    glyph != '▀' and color == if style.reverse { style.color } else { style.background }
  })
}

pub data NameSeen { text: Text, row: Int }

// Returns the clusters' names, which are the only text in a mouth that is on a ground of its own.
// Names that touch are read as one. `with_homes` adds the old homes' faint names, and is only for a
// picture of characters with no face or other text, which would have faint letters too.
pub fn names_in(frame: tui.Frame, with_homes: Bool = false) -> List<NameSeen> {
  var names = List<NameSeen>()
  for row, line in cells(frame) {
    for letters in line.chunks_by(cell => is_in_a_name(cell, with_homes)) {
      if not is_in_a_name(letters[0], with_homes) { continue }
      expect letters.all(letter => letter.style == letters[0].style)
      names.push(NameSeen { text: letters.map(letter => "{letter.glyph}").join(""), row })
    }
  }

  names
}

fn is_in_a_name(cell: Cell, with_homes: Bool) -> Bool {
  Cell { glyph, style } = cell
  style.reverse
    or (style.bold and style.background != :usual)
    or (with_homes and style == tui.Style { dim: true } and glyph is 'a'..='z')
}

const alphabet = "ABCDEFGHIKLMNOPRSTUWY"

const specimen: List<Text> = [
  ".##. ###. .### ###. ### ### .### #..# ### #..# #.. #...# #..# .##. ###. ###. .### ### #..# #...# #.#",
  "#..# #..# #... #..# #.. #.. #... #..# .#. #.#. #.. ##.## ##.# #..# #..# #..# #... .#. #..# #...# #.#",
  "#### ###. #... #..# ##. ##. #.## #### .#. ##.. #.. #.#.# #.## #..# ###. ###. .##. .#. #..# #.#.# .#.",
  "#..# #..# #... #..# #.. #.. #..# #..# .#. #.#. #.. #...# #..# #..# #... #.#. ...# .#. #..# ##.## .#.",
  "#..# ###. .### ###. ### #.. .### #..# ### #..# ### #...# #..# .##. #... #..# ###. .#. .##. #...# .#.",
]

const shapes: Map<List<Text>, Char> = Map.of_pairs(List.filled_by(alphabet.size, at => {
  (specimen.map(row => Text(row.words().list()[at])), Char(alphabet[at]))
}))

// Returns the words that these rows spell in large letters, whose tiles are `scale` columns wide.
// A letter that can't be made out, or that isn't all in one color, is read as a question mark.
pub fn read_large_words(rows: [List<Cell>], scale: Size) -> List<Seen> {
  inked = List.filled_by(rows[0].size, column => rows.any(row => row[column].glyph != ' '))
  var line = List<Cell>(), start = 0
  while inked[start..].find(true) is some(gap) {
    if gap > scale { line.push(Cell { glyph: ' ', style: tui.Style {} }) }
    left = start + gap
    start = left + (inked[left..].find(false) else inked.size - left)
    line.push(read_letter(rows.map(row => copy row[left..start]), scale))
  }

  read_words(line)
}

fn read_letter(box: [List<Cell>], scale: Size) -> Cell {
  var halves = List<Text>()
  for row in box { halves += [tiles_of(row, '▀'), tiles_of(row, '▄')] }

  // The first row of tiles is a margin.
  shape = List.filled_by(5, row => every_nth(halves[(row + 1) * scale], scale))
  inks = box.flat_map(row => row.filter(cell => cell.glyph != ' '))
  is_one_color = inks.all(ink => ink.style == inks[0].style)
  Cell { glyph: if is_one_color { shapes.get(shape) else '?' } else { '?' }, style: inks[0].style }
}

fn tiles_of(row: [Cell], half: Char) -> Text {
  row.map(cell => if cell.glyph == half or cell.glyph == '█' { "#" } else { "." }).join("")
}

fn every_nth(tiles: Str, n: Size) -> Text {
  List.filled_by(tiles.size / n, at => Text(tiles[at * n..at * n + 1])).join("")
}

// Returns the warning that is just above the years, in large letters unless `scale` is none.
pub fn read_warning(frame: tui.Frame, scale: Size?) -> List<Seen> {
  rows = cells(frame)
  years = rows.find_where(row => read_words(row).first()?.text == "Year") else panic("no years")
  size = scale else return read_words(rows[years - 1])
  read_large_words(rows[years - 3 * size..years], size)
}

// Returns the three words that follow this one, in the lowest row that has it.
pub fn warning_after(word: Str, frame: tui.Frame) -> List<Seen> {
  for row in reverse cells(frame) {
    words = read_words(row)
    if words.find_where(each => each.text == word) is some(at) { return copy words[at + 1..at + 4] }
  }

  panic("it isn't shown")
}

// Returns what a terminal of this size shows once the text has been printed on it.
pub fn terminal_after(printed: Str, columns: tui.Dimension, rows: tui.Dimension) -> tui.Frame {
  var pane = tui.Pane.new(columns, rows, 0)
  _ = pane.push(printed.replace("\n", "\r\n").bytes)
  pane.frame(0)
}

// What a shell, another program or the echo of typing can do to the screen, unknown to this one.
pub type Upset = line_break | typing(letters: u8) | clear | cursor_to(column: u8, row: u8)

pub fn Upset.printed(self) -> Text {
  match self {
    :line_break => "\n"
    :typing(letters) => "x".repeat(letters)
    :clear => "\u{1b}[H\u{1b}[2J"
    :cursor_to(column, row) => "\u{1b}[{row % 24 + 1};{column % 80 + 1}H"
  }
}

// Returns the words with one space between each, so a sentence is only found if none is broken.
pub fn prose(text: Str) -> Text { text.replace("\u{a0}", " ").words().list().join(" ") }
