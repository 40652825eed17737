// The ending's own screen: the warning as it arrived, what was done about it, and how it got there.
import extra/tui
import ./chronicle { Line, Span, faint }
import ./history { History }
import ./layout { Sheet }
import ./mosaic { Mosaic }
import ./palette

// These are positions in the ending. The question is told last, as if it were one more line.
const deed_line = 1
const trail_lines = [4, 5]
pub const question_line = 7

// One is to type on, and the other is for Enter to move to, so that it doesn't scroll the screen.
const free_rows = 2

const least_mouth_rows = 13  // With fewer, the names crowd each other off their clusters.
const plaque_margin = 2

// Ordinary spaces are dropped from the end of a row, even if they are gold.
const hard_space = "\u{a0}"

type Row = List<tui.Run>

// A row of the screen, which is blank until this line of the ending is told.
data Cued { line: Size, row: Row }

fn cued(line: Size, rows: [Row]) -> List<Cued> { rows.map(row => Cued { line, row }) }

// Returns all but the free rows of the screen, with the ending told as far as this line.
pub fn draw(story: History, last_told: Size, sheet: Sheet) -> tui.Frame {
  var frame = tui.Frame.new((sheet.columns, max(sheet.rows - free_rows, 0)))
  for at, Cued { line, row } in lay_out(story, sheet, frame.rows) {
    // On a tiny screen a row that is too wide is left out, since a part of a seed is another seed.
    if line <= last_told and tui.row_width(row) <= sheet.columns {
      layout.put_centered(edit frame, at, row)
    }
  }

  frame
}

// This doesn't know how much has been told, so no line can move as the others appear.
fn lay_out(story: History, sheet: Sheet, room: Size) -> List<Cued> {
  now = story.last_speech()
  heading = palette.runs(layout.heading(story, sheet), now, sheet.support)
  warning = layout.warning_rows(story.warning, now, sheet)
  lines = (chronicle.ending(story) + [[faint(chronicle.question)]]).map(line => {
    wrap_evenly(line, sheet.columns).map(row => palette.runs(row, now, sheet.support))
  })

  // The rows that are left over go to these, in this order, and then to the tiles.
  trail_rows = trail_lines.sum(line => lines[line].size)
  var spare = room - 1 - warning.size - (lines.sum(rows => rows.size) - trail_rows)
  has_trails = spend(edit spare, trail_rows)
  has_edges = spend(edit spare, 2)
  has_gaps = spend(edit spare, 2)
  (above, below) = tiles(story, sheet, max(spare, 0))

  var body = cued(0, [heading] + above + warning)
  for line, rows in lines[..question_line] {
    if has_gaps and (line == 0 or line == trail_lines[0]) { body.push(Cued { line, row: [] }) }
    if trail_lines.has(line) and not has_trails { continue }
    body += cued(line, if line == deed_line { plaque(rows, has_edges, sheet) } else { rows })
  }

  // A screen that is too small for all of the text still has to say what can be typed.
  question = cued(question_line, lines[question_line])
  body += cued(0, below)
  body.truncate(max(room - question.size, 0))
  body + question
}

// Takes the rows from those that are spare, or returns false if there aren't enough.
fn spend(edit spare: Int, rows: Int) -> Bool {
  if rows > spare { return false }
  spare -= rows
  true
}

// Fills this many rows. Returns those that go above the warning, and those that go under the text.
fn tiles(story: History, sheet: Sheet, rows: Size) -> (List<Row>, List<Row>) {
  if rows <= least_mouth_rows {
    return (frieze(sheet, rows - rows / 2), frieze(sheet, rows / 2))
  }

  mouth = Mosaic.new(sheet.columns, rows - 1, sheet.support).draw(story, history.last_season)
  (mouth.runs(), frieze(sheet, 1))
}

fn frieze(sheet: Sheet, rows: Size) -> List<Row> {
  mosaic.frieze(sheet.columns, rows, sheet.support)
}

// Returns the text in dark letters on a slab of gold.
fn plaque(text: [Row], has_edges: Bool, sheet: Sheet) -> List<Row> {
  widest = text.map(row => tui.row_width(row)).max() else panic("there is always a deed")
  width = min(widest + 2 * plaque_margin, sheet.columns)
  face: List<Row> = text.map(row => {
    words = row.map(run => run.text).join("")
    indented = words.pad_start((width + words.size) / 2)
    centered = indented + hard_space.repeat(max(width - indented.size, 0))
    [tui.Run { text: centered, style: palette.engraved(sheet.support) }]
  })

  edge = mosaic.gilding(width, sheet.support)
  if has_edges { [edge] + face + [edge] } else { face }
}

// Wraps the line into as few rows as it needs, with no word left over by itself on the last.
fn wrap_evenly(line: [Span], columns: Size) -> List<Line> {
  words = words_of(line)
  fewest = wrap(words, columns).size
  var width = min(chronicle.text_of(line).size / fewest, columns)
  while wrap(words, width).size > fewest { width += 1 }
  wrap(words, width)
}

// Unlike `tui.wrap`, this never breaks a word, even at a hyphen.
fn wrap(words: [Line], columns: Size) -> List<Line> {
  var rows = List<Line>(), used = 0
  for word in words {
    size = word.sum(span => span.text.size)
    if rows.is_empty() or used + 1 + size > columns {
      rows.push(word)
      used = size
    } else {
      rows[rows.size - 1] += [Span { text: " ", ink: word[0].ink }] + word
      used += 1 + size
    }
  }

  rows
}

// A word can have more than one ink, as BOAT and its full stop do.
fn words_of(line: [Span]) -> List<Line> {
  var words: List<Line> = [[]]
  for span in line {
    for at, piece in span.text.split(' ').list() {
      if at > 0 { words.push([]) }
      words[words.size - 1].push(Span { text: piece, ink: span.ink })
    }
  }

  words
}
