// A history as lines that are only ever added to, which suits a pipe, a file or a plain terminal.
import extra/tui
import ./chronicle { Entry, faint, plain }
import ./history { History, Season }
import ./layout { Sheet }
import ./mosaic { Mosaic }
import ./speech { Speech }
import ./warnings { Warning }

const warning_columns = 19  // This leaves a gap after the longest, MOONED THE BOUGHT.

// Returns the mouth as it is in one season, with the warning underneath.
pub fn plate(story: History, at: Size, sheet: Sheet) -> Text {
  now = story.seasons[at].speech
  picture = Mosaic.new(sheet.columns, sheet.columns / 4, sheet.support).draw(story, at)
  rows = picture.runs().map(row => "{tui.format_runs(row, sheet.support)}\n")
  (year, text) = ("Year {history.year_of(at)}:  ", story.warning.text(now))
  indent = " ".repeat(max(sheet.columns - year.size - text.size, 0) / 2)
  caption = sheet.print([faint(indent + year)] + chronicle.warning_line(story.warning, now), now)
  "\n{rows.join("")}{caption}\n"
}

// A plate shows the start, the end, and each near collision that a word's own vowel is in.
fn deserves_plate(story: History, at: Size) -> Bool {
  Season { speech: now, event } = story.seasons[at]
  some(:crowds(intruder, _)) = event else return at == 0 or at == history.last_season
  now.are_merged(intruder, story.warning.verb.vowel)
    or now.are_merged(intruder, story.warning.noun.vowel)
}

pub fn opening(story: History, passed_over: [Warning], sheet: Sheet) -> Text {
  notice = if passed_over.is_empty() {
    ""
  } else {
    sheet.print(chronicle.passing_over(passed_over), Speech.first())
  }

  heading = sheet.print(chronicle.heading(story), Speech.first())
  lines = chronicle.opening(story).map(line => sheet.print(line, Speech.first()))
  "{notice}{heading}\n{lines.join("")}"
}

// Returns what is printed as a season goes by, which is usually nothing.
pub fn season(story: History, entries: [Entry], at: Size, sheet: Sheet) -> Text {
  if deserves_plate(story, at) { return visit(story, entries, at, sheet) }
  dated_news(story, entries, at, sheet)
}

// Returns a season's own news, and then its mouth.
pub fn visit(story: History, entries: [Entry], at: Size, sheet: Sheet) -> Text {
  dated_news(story, entries, at, sheet) + plate(story, at, sheet)
}

fn dated_news(story: History, entries: [Entry], at: Size, sheet: Sheet) -> Text {
  now = story.seasons[at].speech
  year = faint("{chronicle.padded_year(at)}  ")
  gap = plain(" ".repeat(warning_columns - story.warning.text(now).size))
  var printed = ""
  for entry in entries.filter(entry => entry.season == at) {
    printed.add(
      sheet.print([year] + chronicle.warning_line(story.warning, now) + [gap] + entry.line, now)
    )
  }

  printed
}
