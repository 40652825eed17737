import colors { ColorSupport }
import ./archive
import ./chronicle { faint, plain }
import ./onlooker

const usual = Sheet { columns: 80, rows: 24, support: :true_color }

fn reading(frame: tui.Frame) -> Text { onlooker.prose(frame.text()) }

fn sentence(story: History, line: EndingLine) -> Text {
  chronicle.text_of(chronicle.ending(story, line))
}

fn expect_whole_text(story: History, sheet: Sheet) {
  frame = draw(story, :question, sheet)
  shown = reading(frame)
  for line in EndingLine.all {
    if line is not :verb_trail | :noun_trail { expect shown.contains(sentence(story, line)) }
  }

  expect frame.text().lines()[0].contains("invented")
  trails = [sentence(story, :verb_trail), sentence(story, :noun_trail)]
  if trails.all(trail => shown.contains(trail)) { return }
  expect not trails.any(trail => shown.contains(trail))

  // The trails are only left out if they need more rows than have no words on them.
  needed = trails.sum(trail => tui.wrap([tui.Run { text: trail }], sheet.columns).size)
  wordy =
    frame.text().lines().count(row => row.bytes.any(byte => byte.is_letter() or byte.is_digit()))
  expect sheet.columns < 80 and needed > frame.rows - wordy and not shown.contains("became")
}

test "from 30 by 24 up the text is all there at once, and so are the trails if they fit" (
  seed: u64,
  more_columns: u8,
  more_rows: u8,
) {
  story = History.invent(seed)
  for (columns, rows) in [(30, 24), (80, 24), (30 + Int(more_columns), 24 + Int(more_rows) % 30)] {
    expect_whole_text(story, Sheet { columns, rows, support: :plain })
  }
}

test "a long trail and a long seed are whole at every width" {
  story = History.invent(each(u64(2601), u64.max_value()))
  for columns in 30..=90 { expect_whole_text(story, Sheet { ..usual, columns }) }
}

test "the text is all there under any other warning too" (seed: u64) {
  for story in onlooker.tellings(seed) {
    for columns in [30, 80] { expect_whole_text(story, Sheet { ..usual, columns }) }
  }
}

test "the longest trails of the first 10,000 seeds, under any warning, are whole at every width" {
  story = History.invent(8473).with_warning(archive.for_seed(3)) else panic("it is changed")
  for columns in 30..=90 { expect_whole_text(story, Sheet { ..usual, columns }) }
}

test "wherever the words land, the ending fits in 30 by 24 with the longest names and seed" {
  warning = each(archive.all)
  for verb in warning.verb.readings {
    for noun in warning.noun.readings {
      arrived = "{verb.spelling} THE {noun.spelling}"
      lines: List<Text> = [
        "invented",
        arrived,
        "The message reaches Bernadette, twelfth Keeper of the Words: {arrived}.",
        "Solemnly, she {verb.sense.replace("_", noun.sense)}",
        noun.sequel,
        warning.disaster,
        "Goody Prewitt had said {warning.first_text()}. "
          + "This was an invented history, seed {u64.max_value()}.",
        chronicle.question,
      ]

      expect lines.sum(line => wrap_evenly([plain(line)], 30).size) <= 24 - free_rows
    }
  }
}

test "a line is wrapped evenly, and only at spaces" {
  rows = wrap_evenly([plain("It is the second-best "), faint("pail"), plain(".")], 26)
  expect rows.map(row => chronicle.text_of(row)) == ["It is the", "second-best pail."]
}

test "the lines appear one at a time, and nothing that is on the screen moves" (
  seed: u64,
  more_columns: u8,
  more_rows: u8,
) {
  story = History.invent(seed)
  sheet = Sheet { columns: 30 + more_columns % 100, rows: 24 + more_rows % 20, support: :ansi16 }
  whole = draw(story, :question, sheet)
  (last_rows, last_words) = (whole.runs(), reading(whole))
  told = EndingLine.all.map(line => sentence(story, line))
  for last_at, last_told in EndingLine.all {
    frame = draw(story, last_told, sheet)
    for at, row in frame.runs() { expect row.is_empty() or row == last_rows[at] }
    shown = reading(frame)
    for at, words in told {
      expect shown.contains(words) == (at <= last_at and last_words.contains(words))
    }
  }
}

test "the warning that arrived is as large as it was, and every spelling is in its last color" {
  (columns, rows, scale): (Size, Size, Size?) =
    each((30, 24, none), (79, 24, none), (80, 24, 1), (159, 48, 1), (160, 48, 2))
  story = History.invent(each(u64(0), 2, 2601))
  cells = onlooker.cells(draw(story, :question, Sheet { columns, rows, support: :ansi16 }))
  arrived = onlooker.warning_to_see(story.warning, story.seasons[1200].speech, :ansi16)
  if scale is some(size) {
    bottom =
      cells.find_last_where(row => row.any(cell => cell.glyph == '█')) else panic("no letters")
    expect onlooker.read_large_words(cells[bottom + 1 - 3 * size..bottom + 1], size) == arrived
  } else {
    expect cells.any(row => onlooker.read_words(row) == arrived)
  }

  words = cells.flat_map(row => onlooker.read_words(row))
  onlooker.expect_colors(words, story.warning, story.seasons[1200].speech, :ansi16)
}

test "the deed is the only text that is on a bright ground" {
  sheet = Sheet {
    columns: each(30, 80),
    rows: 24,
    support: each(ColorSupport.ansi16, :ansi256, :true_color),
  }

  story = History.invent(u64(each(0..4)))
  runs = draw(story, :question, sheet).runs().join([])
  bright = runs.filter(run => {
    (run.style.reverse or run.style.background != :usual) and run.text.bytes.any(b => b.is_letter())
  })

  expect onlooker.prose(bright.map(run => run.text).join(" ")) == sentence(story, :deed)
}

test "the mouth is whole where there is room for it, and otherwise absent" {
  (story, columns) = (History.invent(0), each(30, 80, 120))
  for rows in 24..50 {
    text = draw(story, first_of_ending, Sheet { columns, rows, support: :ansi16 }).text()
    face = text.lines().filter(row => row.contains("::"))
    expect face == Mosaic.new(columns, face.size, :ansi16).draw(story, 1200).text().lines()
    expect if face.is_empty() { rows < 49 } else { face.size >= 13 and text.contains("AW+EE+OO") }
  }
}

test "a screen of any size can be drawn, and a short one still has the question" (
  columns: u8,
  rows: u8,
  support: ColorSupport,
) {
  frame = draw(History.invent(7), :question, Sheet { columns, rows: rows / 4, support })
  expect columns < 30 or rows / 4 < 6 or reading(frame).ends_with(chronicle.question)
}
