// One whole screen: the title, the mouth, the warning, the years and the latest news.
import extra/tui
import ./chronicle { Entry, Line, Span, Topic, faint, gold, plain }
import ./history { History }
import ./lettering
import ./mosaic { Mosaic }
import ./pace
import ./palette
import ./scroll { Sheet }
import ./speech { Speech }

const news_seasons = 48  // News stays up this long, unless there is more.
const widest_news = 80

// `scale` is the size of the warning's tiles, or none if there is only room for ordinary text.
pub type Stage { pub readonly sheet: Sheet, scale: Size?, mosaic: Mosaic, mosaic_rows: Size }

// The sheet's last row is left free, to type on.
pub fn Stage.new(sheet: Sheet) -> Stage {
  scale = scale_for(sheet)
  warning_rows = if scale is some(size) { lettering.height(size) } else { 1 }
  news_rows = if sheet.columns >= widest_news { 2 } else { 4 }

  // The other three are for the title, the years and typing.
  mosaic_rows = max(sheet.rows - warning_rows - news_rows - 3, 0)
  Stage { sheet, scale, mosaic: Mosaic.new(sheet.columns, mosaic_rows, sheet.support), mosaic_rows }
}

fn scale_for(sheet: Sheet) -> Size? {
  if sheet.columns >= 160 and sheet.rows >= 48 { return 2 }
  if sheet.columns >= 80 and sheet.rows >= 22 { 1 } else { none }
}

// Returns every row of the screen but the last. `hint` says what can be typed.
pub fn Stage.draw(self, story: History, entries: [Entry], season: Size, hint: Str) -> tui.Frame {
  now = story.seasons[season].speech
  var frame = tui.Frame.new((@sheet.columns, max(@sheet.rows - 1, 0)))
  @put_centered(edit frame, 0, @runs(@heading(story), now))
  frame.put_frame(0, 1, @mosaic.draw(story, season))

  warning = @runs(chronicle.warning_line(story.warning, now), now)
  large = if @scale is some(scale) { lettering.enlarge(warning, scale) } else { [warning] }
  years = @runs(@years(story, season, hint), now)
  wrapped =
    news(story, entries, season).flat_map(line => tui.wrap(@runs(line, now), @sheet.columns))
  for at, row in large + [years] + wrapped { @put_centered(edit frame, 1 + @mosaic_rows + at, row) }

  frame
}

fn Stage.runs(self, line: [Span], now: Speech) -> List<tui.Run> {
  palette.runs(line, now, @sheet.support)
}

fn Stage.put_centered(self, edit frame: tui.Frame, row: Int, runs: [tui.Run]) {
  frame.put_row(max(@sheet.columns - tui.row_width(runs), 0) / 2, row, runs)
}

// On a narrow screen the title gives way, and then the seed, since a part of it is another seed.
fn Stage.heading(self, story: History) -> Line {
  label = chronicle.label(story)
  if label.size > @sheet.columns { return [faint("invented")] }
  if chronicle.title.size + 2 + label.size > @sheet.columns { return [faint(label)] }
  [gold(chronicle.title), faint("  {label}")]
}

fn Stage.years(self, story: History, season: Size, hint: Str) -> Line {
  year = "Year {"{history.year_of(season)}".pad_start(3)} "
  is_slow = pace.has_near_collision(story.seasons[season].speech)
  note = if is_slow { " time slows " } else { "            " }
  length = max(@sheet.columns - 2 - year.size - note.size - hint.size, 0)
  passed = length * season / history.last_season
  [gold(year + "━".repeat(passed)), faint("─".repeat(length - passed)), plain(note), faint(hint)]
}

fn news(story: History, entries: [Entry], season: Size) -> List<Line> {
  if season < entries[0].season { return chronicle.opening(story) }
  [latest(entries, season, :vowels), latest(entries, season, :words)]
}

// Both words can change at once, so one season may have two pieces of news on a topic.
fn latest(entries: [Entry], season: Size, topic: Topic) -> Line {
  last = entries.last_where(each => each.topic == topic and each.season <= season) else return []
  if season - last.season >= news_seasons { return [] }
  pieces = entries.filter(each => each.topic == topic and each.season == last.season)
  pieces.map(piece => piece.line).join([plain(" ")])
}
