// Animates a terminal by printing whole lines over the last ones.
import extra/tui
import ./chronicle { EndingLine, Entry, Hint, Line }
import ./finale
import ./history { History }
import ./layout { Sheet }
import ./stage { Stage }

const go_to_top = "\u{1b}[H"
const erase_below = "\u{1b}[J"
const save_cursor = "\u{1b}7"
const restore_cursor = "\u{1b}8"
const hide_cursor = "\u{1b}[?25l"
const show_cursor = "\u{1b}[?25h"

// The first row is 1. The cursor stays in its column.
fn go_to_row(row: Size) -> Text { "\u{1b}[{row}d" }

// A shell, or the echo of typing, can move the screen at any time. So the rows take turns to be
// printed again even if they haven't changed, and all of them are within this many seasons.
const seasons_to_mend = 8

// All that a picture depends on, besides its history and its sheet.
pub type Slide = notice(Line) | season(Size, Hint) | ending(last_told: EndingLine)

// `shown` has the lines that were last put on the screen.
pub type Projector { stage: Stage, shown: List<Text> = [] }

pub fn Projector.new(sheet: Sheet) -> Projector { Projector { stage: Stage.new(sheet) } }

// Returns enough line breaks to move what was on the screen safely into the scrollback.
pub fn make_room(sheet: Sheet) -> Text { "\n".repeat(max(sheet.rows - 1, 0)) }

// Returns what to print if a picture may have been cut short, which leaves the cursor hidden in it.
pub fn recover_cursor(sheet: Sheet) -> Text { "{go_to_row(sheet.rows)}{show_cursor}" }

// Call this when something else has been printed, such as a line that the viewer typed.
pub fn Projector.forget_screen(edit self) { @shown.clear() }

// Returns false if the window has changed since the last picture.
pub fn Projector.fits(self, sheet: Sheet) -> Bool { sheet == @stage.sheet }

// Returns what to print to show this slide. The cursor ends up on the row under it.
pub fn Projector.show(
  edit self,
  story: History,
  entries: [Entry],
  slide: Slide,
  sheet: Sheet,
) -> Text {
  if not @fits(sheet) { self = Projector.new(sheet) }
  frame = match slide {
    :notice(sentence) => @stage.draw_notice(story, sentence)
    :season(season, hint) => @stage.draw(story, entries, season, hint)
    :ending(last_told) => finale.draw(story, last_told, sheet)
  }

  lines = frame.runs().map(
    row => tui.format_runs(row, sheet.support) + " ".repeat(sheet.columns - tui.row_width(row))
  )

  // The ending has fewer rows than a season, so going between them moves the row for typing.
  if @shown.size != lines.size { @forget_screen() }

  var printed = ""
  for row, line in lines {
    if slide.mends(row) or @shown.get(row) != line { printed.add(line) }
    printed.add("\n")
  }

  // Except in a fresh start, the cursor goes back to the end of whatever is being typed.
  go_back = "{restore_cursor}{go_to_row(lines.size + 1)}"
  (before, after) = if @shown.is_empty() { ("", erase_below) } else { (save_cursor, go_back[..]) }
  @shown = lines
  "{hide_cursor}{before}{go_to_top}{printed}{after}{show_cursor}"
}

// A notice and the ending are drawn so seldom that their rows needn't take turns.
fn Slide.mends(self, row: Size) -> Bool {
  match self {
    :season(season, _) => row % seasons_to_mend == season % seasons_to_mend
    :notice(_) | :ending(_) => true
  }
}
