// Helpers for tests that type at the running program and look at its terminal.
import tasks
import extra/tui
import server/scenarios { HostProcess }
import ../onlooker

pub fn watch_for(time: Duration) { _ = tasks.sleep(time) }

pub fn type_line(process: HostProcess, line: Str) {
  process.type_text("{line}\r")
  watch_for(100ms)
}

// Returns what a terminal of this size shows now.
pub fn frame_of(
  process: HostProcess,
  columns: tui.Dimension = 80,
  rows: tui.Dimension = 24,
) -> tui.Frame {
  onlooker.terminal_after(process.terminal_output(), columns, rows)
}

pub fn screen(process: HostProcess, columns: tui.Dimension = 80, rows: tui.Dimension = 24) -> Text {
  frame_of(process, columns, rows).text()
}

pub fn expect_silence(process: HostProcess, time: Duration) {
  before = process.terminal_output().size
  watch_for(time)
  expect process.terminal_output().size == before
}

// Types the line, which has to leave the screen paused in this year, with all of these texts on it.
pub fn expect_stop(process: HostProcess, line: Str, year: Int, texts: [Str] = []) {
  type_line(process, line)
  frame = frame_of(process)
  warning = onlooker.read_warning(frame, 1).map(word => word.text).join(" ")
  shown = "{onlooker.prose(frame.text())} {warning}"
  expect shown.contains("Year {year} ") and shown.contains("Paused.")
  for text in texts { expect shown.contains(text) }
}

// Stops the program while a shell prints this, and returns the screen a second after its `fg`.
pub fn frame_after_fg(process: HostProcess, shell: Str, away: Duration) -> tui.Frame {
  process.signal(:stop)
  watch_for(away)
  before = process.terminal_output()
  process.signal(:cont)
  watch_for(1s)
  onlooker.terminal_after(before + shell + process.terminal_output()[before.size..], 80, 24)
}

pub const clear_and_fg = "^Z\n[1]+  Stopped\n$ clear\n\u{1b}[H\u{1b}[2J$ fg\nout/main 0\n"
pub const ls_and_fg = "^Z\n[1]+  Stopped\n$ ls\nREADME.md  out  src\n$ fg\nout/main 0\n"

// Each place that a telling can be in.
pub type Place =
  | opening
  | opening_without_input
  | paused_in_opening
  | paused_in_season_3
  | notice
  | playing(year: u16)
  | paused(year: u16)
  | ending(lines: u8)
  | question

// Time stands still in these, and the way to them is from the start of a telling. The other places
// can be reached from anywhere.
pub const early_places: List<Place> = [
  :opening,
  :opening_without_input,
  :paused_in_opening,
  :paused_in_season_3,
]

pub fn go_to(place: Place, process: HostProcess) {
  match place {
    :opening => {}
    :opening_without_input => {
      // The first picture has the hint, which only goes when it is drawn again.
      watch_for(10ms)
      process.close_input()
      process.resize(81, 24)
      watch_for(300ms)
    }
    :paused_in_opening => type_line(process, "")
    :paused_in_season_3 => {
      watch_for(6125ms)
      type_line(process, "")
    }
    :notice => type_line(process, "23\rw")
    :playing(year) => type_line(process, "y {year % 300}\r")
    :paused(year) => type_line(process, "y {year % 301}")
    :ending(lines) => type_line(process, "y 300\r" + "\r".repeat(lines % 7))
    :question => type_line(process, "s")
  }
}
