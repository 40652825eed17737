// What all the screens share: the sheet that they are printed on, and how text is fitted to it.
import colors { ColorSupport }
import terminal
import extra/tui
import ./chronicle { Line, Span, faint }
import ./history { History }
import ./lettering
import ./palette
import ./speech { Speech }
import ./warnings { Warning }

pub const usual_columns = 80
const usual_rows = 24

// What the output is printed on.
pub data Sheet { columns: Size, rows: Size, support: ColorSupport }

// The window can change at any time, so ask again for each thing that is printed.
pub fn Sheet.of_output() -> Sheet {
  usual = Sheet { columns: usual_columns, rows: usual_rows, support: terminal.palette(:output) }
  :ok(columns, rows) = Terminal.size(:output) else return usual
  if not Terminal.is_terminal(:output) or columns < 1 or rows < 1 { return usual }
  Sheet { ..usual, columns, rows }
}

// Returns the line as it is printed, wrapped to fit and with a line break after each row.
pub fn Sheet.print(self, line: [Span], now: Speech) -> Text {
  var printed = "", rows = tui.wrap(palette.runs(line, now, @support), @columns)
  for edit row in rows {
    tui.trim_row_end(edit row)
    printed.add("{tui.format_runs(row, @support)}\n")
  }

  printed
}

pub fn put_centered(edit frame: tui.Frame, row: Int, runs: [tui.Run]) {
  frame.put_row(max(frame.columns - tui.row_width(runs), 0) / 2, row, runs)
}

// On a narrow screen the title gives way, and then the seed, since a part of it is another seed.
pub fn heading(story: History, sheet: Sheet) -> Line {
  (full, label) = (chronicle.heading(story), chronicle.invented_label(story))
  if chronicle.text_of(full).size <= sheet.columns { return full }
  [faint(if label.size <= sheet.columns { label } else { "invented" })]
}

// Returns the size of the warning's tiles, or none if there is only room for ordinary text.
pub fn scale_for(sheet: Sheet) -> Size? {
  if sheet.columns >= 160 and sheet.rows >= 48 { return 2 }
  if sheet.columns >= 80 and sheet.rows >= 22 { 1 } else { none }
}

// Returns the warning as it is heard now, as large as the sheet allows.
pub fn warning_rows(warning: Warning, now: Speech, sheet: Sheet) -> List<List<tui.Run>> {
  runs = palette.runs(chronicle.warning_line(warning, now), now, sheet.support)
  if scale_for(sheet) is some(scale) { lettering.enlarge(runs, scale) } else { [runs] }
}
