// One whole screen: the title, the mouth, the warning, the years and the latest news.
import extra/tui
import ./chronicle { Entry, Hint, Line, Span, Topic, faint, gold, plain }
import ./history { History }
import ./layout { Sheet }
import ./lettering
import ./mosaic { Mosaic }
import ./pace
import ./palette
import ./speech { Speech }

const news_seasons = 48  // News stays up this long, unless there is more.

const slow_note = " time slows "

// A screen that is narrower than this gives the hint a row of its own, under the years.
const columns_for_years_and_hint =
  "Year 300 ".size + slow_note.size + max(Hint.playing.full.size, Hint.paused.full.size)

// `scale` is the size of the warning's tiles, if it is in large letters.
pub type Stage { pub readonly sheet: Sheet, scale: Size?, mosaic: Mosaic, mosaic_rows: Size }

// The layout depends on nothing but the sheet, whose last row is left free, to type on.
pub fn Stage.new(sheet: Sheet) -> Stage {
  scale = layout.scale_for(sheet)
  warning_height = if scale is some(size) { lettering.height(size) } else { 1 }
  hint_rows = if has_hint_row(sheet) { 1 } else { 0 }

  // The other three are for the title, the years and typing.
  mosaic_rows = max(sheet.rows - warning_height - hint_rows - news_rows(sheet.columns) - 3, 0)
  Stage { sheet, scale, mosaic: Mosaic.new(sheet.columns, mosaic_rows, sheet.support), mosaic_rows }
}

fn has_hint_row(sheet: Sheet) -> Bool { sheet.columns < columns_for_years_and_hint }

// From 30 columns up, this is room for any opening and any news, once they are wrapped.
table news_rows(columns: Size) -> Size {
  0..=37  => 6
  38..=79 => 4
  else    => 2
}

// The news about vowels has this many of those rows, and the news about words starts under them.
table vowel_news_rows(columns: Size) -> Size {
  0..=29  => 3
  30..=41 => 2
  else    => 1
}

// Returns every row of the screen but the last.
pub fn Stage.draw(self, story: History, entries: [Entry], season: Size, hint: Hint) -> tui.Frame {
  now = story.seasons[season].speech
  var frame = @headed_frame(story)
  frame.put_frame(0, 1, @mosaic.draw(story, season))

  large = layout.warning_rows(story.warning, now, @sheet)
  status = @status(story, season, hint).map(line => @runs(line, now))
  news = @news(story, entries, season)
  for at, row in large + status + news {
    layout.put_centered(edit frame, 1 + @mosaic_rows + at, row)
  }

  frame
}

// Returns the same rows with only the heading and one sentence, from before the history starts.
pub fn Stage.draw_notice(self, story: History, sentence: [Span]) -> tui.Frame {
  var frame = @headed_frame(story), rows = @wrap(sentence, Speech.first())
  top = max((frame.rows - rows.size) / 2, 1)
  for at, edit row in rows {
    tui.trim_row_end(edit row)
    layout.put_centered(edit frame, top + at, row)
  }

  frame
}

// The heading is in no vowel's color, so it is the same in every season.
fn Stage.headed_frame(self, story: History) -> tui.Frame {
  var frame = tui.Frame.new((@sheet.columns, max(@sheet.rows - 1, 0)))
  layout.put_centered(edit frame, 0, @runs(layout.heading(story, @sheet), Speech.first()))
  frame
}

fn Stage.runs(self, line: [Span], now: Speech) -> List<tui.Run> {
  palette.runs(line, now, @sheet.support)
}

fn Stage.wrap(self, line: [Span], now: Speech) -> List<List<tui.Run>> {
  tui.wrap(@runs(line, now), @sheet.columns)
}

// Returns the years and the hint, in one row or two.
fn Stage.status(self, story: History, season: Size, hint: Hint) -> List<Line> {
  if not has_hint_row(@sheet) { return [@years(story, season, hint.full)] }
  words = if hint.full.size <= @sheet.columns { hint.full } else { hint.brief }
  [@years(story, season, ""), [faint(words)]]
}

fn Stage.years(self, story: History, season: Size, hint: Str) -> Line {
  year = "{chronicle.padded_year(season)} "
  is_slow = pace.has_near_collision(story.seasons[season].speech)
  note = if is_slow { Text(slow_note) } else { " ".repeat(slow_note.size) }
  length = max(@sheet.columns - 2 - year.size - note.size - hint.size, 0)
  passed = length * season / history.last_season
  [gold(year + "━".repeat(passed)), faint("─".repeat(length - passed)), plain(note), faint(hint)]
}

// Returns the rows of the latest news, or of the opening until there is some.
fn Stage.news(self, story: History, entries: [Entry], season: Size) -> List<List<tui.Run>> {
  now = story.seasons[season].speech
  if season < entries[0].season {
    return chronicle.opening(story).flat_map(line => @wrap(line, now))
  }

  of_vowels = @wrap(latest(entries, season, :vowels), now)
  List.filled_by(vowel_news_rows(@sheet.columns), row => of_vowels.get(row) else [])
    + @wrap(latest(entries, season, :words), now)
}

// Both words can change at once, so one season may have two pieces of news on a topic.
fn latest(entries: [Entry], season: Size, topic: Topic) -> Line {
  last = entries.last_where(each => each.topic == topic and each.season <= season) else return []
  if season - last.season >= news_seasons { return [] }
  pieces = entries.filter(each => each.topic == topic and each.season == last.season)
  pieces.map(piece => piece.line).join([plain(" ")])
}
