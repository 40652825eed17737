// Helpers for tests that type at the running program and look at its terminal.
import tasks
import extra/tui
import server/scenarios { HostProcess }
import ../onlooker

pub fn watch_for(time: Duration) { _ = tasks.sleep(time) }

pub fn type_line(process: HostProcess, line: Str) {
  process.type_text("{line}\r")
  watch_for(100ms)
}

// Returns what a terminal of this size shows now.
pub fn frame_of(
  process: HostProcess,
  columns: tui.Dimension = 80,
  rows: tui.Dimension = 24,
) -> tui.Frame {
  onlooker.terminal_after(process.terminal_output(), columns, rows)
}

pub fn screen(process: HostProcess, columns: tui.Dimension = 80, rows: tui.Dimension = 24) -> Text {
  frame_of(process, columns, rows).text()
}

pub fn expect_silence(process: HostProcess, time: Duration) {
  before = process.terminal_output().size
  watch_for(time)
  expect process.terminal_output().size == before
}

// Types the line, which has to leave the screen paused in this year, with all of these texts on it.
pub fn expect_stop(process: HostProcess, line: Str, year: Int, texts: [Str] = []) {
  type_line(process, line)
  frame = frame_of(process)
  warning = onlooker.read_warning(frame, 1).map(word => word.text).join(" ")
  shown = "{onlooker.prose(frame.text())} {warning}"
  expect shown.contains("Year {year} ") and shown.contains("Paused.")
  for text in texts { expect shown.contains(text) }
}
