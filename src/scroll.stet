// A history as lines that are only ever added to, which suits a pipe, a file or a plain terminal.
import colors { ColorSupport }
import extra/tui
import ./chronicle { Entry, Line, Span, faint, gold, plain }
import ./history { History }
import ./palette
import ./speech { Speech }

// What the output is printed on.
pub data Sheet { columns: Size, rows: Size, support: ColorSupport }

const warning_columns = 19  // This leaves a gap after the longest, MOONED THE BOUGHT.

// Returns the line as it is printed, wrapped to fit and with a line break after each row.
pub fn Sheet.print(self, line: [Span], now: Speech) -> Text {
  var printed = "", rows = tui.wrap(palette.runs(line, now, @support), @columns)
  for edit row in rows {
    tui.trim_row_end(edit row)
    printed.add("{tui.format_runs(row, @support)}\n")
  }

  printed
}

pub fn opening(story: History, sheet: Sheet) -> Text {
  heading: Line = [gold(chronicle.title), faint("  {chronicle.label(story)}")]
  lines = chronicle.opening(story).map(line => sheet.print(line, Speech.first()))
  "{sheet.print(heading, Speech.first())}\n{lines.join("")}\n"
}

// Returns the news of one season, of which there is usually none.
pub fn season(story: History, entries: [Entry], at: Size, sheet: Sheet) -> Text {
  now = story.seasons[at].speech
  year = faint("Year {"{history.year_of(at)}".pad_start(3)}  ")
  gap = plain(" ".repeat(warning_columns - story.warning.text(now).size))
  var printed = ""
  for entry in entries.filter(entry => entry.season == at) {
    printed.add(
      sheet.print([year] + chronicle.warning_line(story.warning, now) + [gap] + entry.line, now)
    )
  }

  printed
}
