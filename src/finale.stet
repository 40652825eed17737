// The ending's own screen: the warning as it arrived, what was done about it, and how it got there.
import extra/tui
import ./chronicle { EndingLine, Line, Span, first_of_ending }
import ./history { History }
import ./layout { Sheet }
import ./mosaic { Mosaic }
import ./ornaments
import ./palette

// One is to type on, and the other is for Enter to move to, so that it doesn't scroll the screen.
const free_rows = 2

const least_mouth_rows = 13  // With fewer, the names crowd each other off their clusters.
const heading_rows = 1
const plaque_margin = 2
const plaque_edge_rows = 2  // One is above the deed, and one is below it.

// If there is room, a blank row sets each of these apart from what is above it.
const lines_under_a_gap: List<EndingLine> = [first_of_ending, :verb_trail]

// Ordinary spaces are dropped from the end of a row, even if they are gold.
const hard_space = "\u{a0}"

type Row = List<tui.Run>

// A line of the ending, wrapped to fit the screen.
data Paragraph { line: EndingLine, rows: List<Row> }

// A row of the screen, which is blank until this line of the ending is told.
data Cued { line: EndingLine, row: Row }

fn cued(line: EndingLine, rows: [Row]) -> List<Cued> { rows.map(row => Cued { line, row }) }

// Returns all but the free rows of the screen, with the ending told as far as this line.
pub fn draw(story: History, last_told: EndingLine, sheet: Sheet) -> tui.Frame {
  var frame = tui.Frame.new((sheet.columns, max(sheet.rows - free_rows, 0)))
  for at, Cued { line, row } in lay_out(story, sheet, frame.rows) {
    // On a tiny screen a row that is too wide is left out, since a part of a seed is another seed.
    if not line.is_after(last_told) and tui.row_width(row) <= sheet.columns {
      layout.put_centered(edit frame, at, row)
    }
  }

  frame
}

// This doesn't know how much has been told, so no line can move as the others appear.
fn lay_out(story: History, sheet: Sheet, room: Size) -> List<Cued> {
  now = story.last_speech()
  heading = palette.runs(layout.heading(story, sheet), now, sheet.support)
  warning = layout.warning_rows(story.warning, now, sheet)
  text = EndingLine.all.map(line => {
    rows = wrap_evenly(chronicle.ending(story, line), sheet.columns)
    Paragraph { line, rows: rows.map(row => palette.runs(row, now, sheet.support)) }
  })

  // The rows that are left over go to these, in this order, and then to the tiles.
  trail_rows = text.sum(each => if each.line.is_trail() { each.rows.size } else { 0 })
  var spare = room - heading_rows - warning.size - (text.sum(each => each.rows.size) - trail_rows)
  has_trails = spend(edit spare, trail_rows)
  has_edges = spend(edit spare, plaque_edge_rows)
  has_gaps = spend(edit spare, lines_under_a_gap.size)
  (above, below) = tiles(story, sheet, max(spare, 0))

  var body = cued(first_of_ending, [heading] + above + warning), question = List<Cued>()
  for Paragraph { line, rows } in text {
    if has_gaps and lines_under_a_gap.has(line) { body.push(Cued { line, row: [] }) }
    match line {
      :deed => body += cued(line, plaque(rows, has_edges, sheet))
      :question => question = cued(line, rows)
      else => if has_trails or not line.is_trail() { body += cued(line, rows) }
    }
  }

  // A screen that is too small for all of the text still has to say what can be typed.
  body += cued(first_of_ending, below)
  body.truncate(max(room - question.size, 0))
  body + question
}

// Takes the rows from those that are spare, or returns false if there aren't enough.
fn spend(edit spare: Int, rows: Int) -> Bool {
  if rows > spare { return false }
  spare -= rows
  true
}

// Fills this many rows. Returns those that go above the warning, and those that go under the text.
fn tiles(story: History, sheet: Sheet, rows: Size) -> (List<Row>, List<Row>) {
  if rows <= least_mouth_rows {
    return (frieze(sheet, rows - rows / 2), frieze(sheet, rows / 2))
  }

  mouth = Mosaic.new(sheet.columns, rows - 1, sheet.support).draw(story, history.last_season)
  (mouth.runs(), frieze(sheet, 1))
}

fn frieze(sheet: Sheet, rows: Size) -> List<Row> {
  ornaments.frieze(sheet.columns, rows, sheet.support)
}

// Returns the text in dark letters on a slab of gold.
fn plaque(text: [Row], has_edges: Bool, sheet: Sheet) -> List<Row> {
  widest = text.map(row => tui.row_width(row)).max() else panic("there is always a deed")
  width = min(widest + 2 * plaque_margin, sheet.columns)
  face: List<Row> = text.map(row => {
    words = row.map(run => run.text).join("")
    indented = words.pad_start((width + words.size) / 2)
    centered = indented + hard_space.repeat(max(width - indented.size, 0))
    [tui.Run { text: centered, style: palette.engraved(sheet.support) }]
  })

  edge = ornaments.gilding(width, sheet.support)
  if has_edges { [edge] + face + [edge] } else { face }
}

// Wraps the line into as few rows as it needs, with no word left over by itself on the last.
fn wrap_evenly(line: [Span], columns: Size) -> List<Line> {
  words = words_of(line)
  fewest = wrap(words, columns).size
  var width = min(chronicle.text_of(line).size / fewest, columns)
  while wrap(words, width).size > fewest { width += 1 }
  wrap(words, width)
}

// Unlike `tui.wrap`, this never breaks a word, even at a hyphen.
fn wrap(words: [Line], columns: Size) -> List<Line> {
  var rows = List<Line>(), used = 0
  for word in words {
    size = word.sum(span => span.text.size)
    if rows.is_empty() or used + 1 + size > columns {
      rows.push(word)
      used = size
    } else {
      rows[rows.size - 1] += [Span { text: " ", ink: word[0].ink }] + word
      used += 1 + size
    }
  }

  rows
}

// A word can have more than one ink, as BOAT and its full stop do.
fn words_of(line: [Span]) -> List<Line> {
  var words: List<Line> = [[]]
  for span in line {
    for at, piece in span.text.split(' ').list() {
      if at > 0 { words.push([]) }
      words[words.size - 1].push(Span { text: piece, ink: span.ink })
    }
  }

  words
}
