// The medium that only ever adds lines, which suits a pipe, a file or a plain terminal.
import io
import extra/tui
import ./chronicle { Entry, Hint, faint, plain }
import ./history { History, Season }
import ./layout { Sheet }
import ./medium { Cue, Medium, Script }
import ./mosaic { Mosaic }
import ./speech { Speech }
import ./viewer { Command, Viewer }
import ./warnings { Warning }

const warning_columns = 19  // This leaves a gap after the longest, MOONED THE BOUGHT.

pub data Scroll {}

pub Scroll is Medium {
  fn open(edit self, script: Script, edit _viewer: Viewer, _time_to_read: Duration) -> Command? {
    io.write_stdout(opening(script.story, script.passed_over, current_sheet()))
    none
  }

  fn show(edit self, script: Script, cue: Cue, viewer: Viewer) {
    Script { story, entries, .. } = script
    sheet = current_sheet()
    printed = match cue {
      :play(at) => season(story, entries, at, sheet)
      :pause(_) => pause_hint(viewer, sheet)
      :visit(at) => visit(story, entries, at, sheet) + pause_hint(viewer, sheet)
      :recite(line) => sheet.print(chronicle.ending(story, line), story.last_speech())
    }

    if not printed.is_empty() { io.write_stdout(printed) }
  }

  // Lines stay where they are printed, so they can all be read afterward.
  fn hurry_past(edit self, script: Script, cue: Cue, viewer: Viewer) { @show(script, cue, viewer) }

  fn hold(
    edit self,
    _script: Script,
    _cue: Cue,
    edit viewer: Viewer,
    deadline: MonotonicTime?,
  ) -> Command? {
    loop {
      command = if deadline is some(end) { viewer.listen_until(end) } else { viewer.ask() }
      if command != :unknown { return command }
    }
  }

  fn ask(edit self, _script: Script, edit viewer: Viewer) -> Command? {
    io.write_stdout("\n{wrapped(chronicle.question, current_sheet())}")
    viewer.ask()
  }

  fn recover_cursor(self) -> Text { "" }  // It is never moved or hidden.
}

// A scroll is no wider than the usual screen, even in a window that is.
fn current_sheet() -> Sheet {
  whole = Sheet.of_output()
  Sheet { ..whole, columns: min(whole.columns, layout.usual_columns) }
}

fn wrapped(text: Str, sheet: Sheet) -> Text { sheet.print([plain(text)], Speech.first()) }

fn pause_hint(viewer: Viewer, sheet: Sheet) -> Text {
  if viewer.can_interrupt() { wrapped(Hint.paused.full, sheet) } else { "" }
}

// Returns the mouth as it is in one season, with the warning underneath.
pub fn plate(story: History, at: Size, sheet: Sheet) -> Text {
  now = story.seasons[at].speech
  picture = Mosaic.new(sheet.columns, sheet.columns / 4, sheet.support).draw(story, at)
  rows = picture.runs().map(row => "{tui.format_runs(row, sheet.support)}\n")
  (year, text) = ("Year {history.year_of(at)}:  ", story.warning.text(now))
  indent = " ".repeat(max(sheet.columns - year.size - text.size, 0) / 2)
  caption = sheet.print([faint(indent + year)] + chronicle.warning_line(story.warning, now), now)
  "\n{rows.join("")}{caption}\n"
}

// A plate shows the start, the end, and each near collision that a word's own vowel is in.
fn deserves_plate(story: History, at: Size) -> Bool {
  Season { speech: now, event } = story.seasons[at]
  some(:crowds(intruder, _)) = event else return at == 0 or at == history.last_season
  now.are_merged(intruder, story.warning.verb.vowel)
    or now.are_merged(intruder, story.warning.noun.vowel)
}

fn opening(story: History, passed_over: [Warning], sheet: Sheet) -> Text {
  notice = if passed_over.is_empty() {
    ""
  } else {
    sheet.print(chronicle.passing_over(passed_over), Speech.first())
  }

  heading = sheet.print(chronicle.heading(story), Speech.first())
  lines = chronicle.opening(story).map(line => sheet.print(line, Speech.first()))
  "{notice}{heading}\n{lines.join("")}"
}

// Returns what is printed as a season goes by, which is usually nothing.
fn season(story: History, entries: [Entry], at: Size, sheet: Sheet) -> Text {
  if deserves_plate(story, at) { return visit(story, entries, at, sheet) }
  dated_news(story, entries, at, sheet)
}

// Returns a season's own news, and then its mouth.
fn visit(story: History, entries: [Entry], at: Size, sheet: Sheet) -> Text {
  dated_news(story, entries, at, sheet) + plate(story, at, sheet)
}

fn dated_news(story: History, entries: [Entry], at: Size, sheet: Sheet) -> Text {
  now = story.seasons[at].speech
  year = faint("{chronicle.padded_year(at)}  ")
  gap = plain(" ".repeat(warning_columns - story.warning.text(now).size))
  var printed = ""
  for entry in entries.filter(entry => entry.season == at) {
    printed.add(
      sheet.print([year] + chronicle.warning_line(story.warning, now) + [gap] + entry.line, now)
    )
  }

  printed
}
