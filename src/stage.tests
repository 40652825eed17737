import colors { ColorSupport }
import ./archive
import ./onlooker
import ./scroll
import ./vowels { Vowel }

fn screen(seed: u64, season: Size, sheet: Sheet) -> tui.Frame {
  story = History.invent(seed)
  Stage.new(sheet).draw(story, chronicle.entries(story), season, :playing)
}

const usual = Sheet { columns: 80, rows: 24, support: :true_color }

test "the first screen says why the warning was left" {
  lines = screen(0, 0, usual).text().lines().map(line => Text(line.trim()))
  expect lines[0] == "THE THREE HUNDRED YEAR WARNING  an invented history, seed 0"
  expect lines[20].starts_with("Year   0 ─") and lines[20].ends_with(Hint.playing.full)
  expect lines[22] == "Old Maud leaves three words to be handed down: MIND THE BOAT."
}

test "on a narrow screen the news is wrapped, and not cut off" {
  shown = onlooker.prose(screen(0, 0, Sheet { ..usual, columns: 44 }).text())
  expect shown.ends_with(
    "for 300 years. Old Maud leaves three words to be handed down: MIND THE BOAT."
  )
}

test "a near collision is announced, along with the word that it changed" {
  lines = screen(0, 30, usual).text().lines().map(line => Text(line.trim()))
  expect lines[20].contains("time slows")
  expect lines[21..23] == ["OH crowds OO. One of them must give.", "BOAT wavers into BOOT."]
}

test "when both words change in one season, the screen has the news of both" {
  lines = screen(7, 99, usual).text().lines().map(line => Text(line.trim()))
  expect lines[22] == "KNOW wavers into NEW. LOW wavers into LOO."
}

test "late in year 57 of seed 2, the news about words is under a blank row" {
  lines = screen(2, 57 * 4 + 3, usual).text().lines().map(line => Text(line.trim()))
  expect lines[21..23] == ["", "SUE wavers into SIGH."]
}

test "each word on the screen is spelled for its home, in the color of its cluster" (
  seed: u64,
  at: u16,
) {
  (story, season) = (History.invent(seed), Int(at) % 1201)
  rows = screen(seed, season, Sheet { ..usual, rows: 21 }).runs()
  now = story.seasons[season].speech
  shown = rows[16].filter(run => run.style.bold)
  expect shown.size == 2
  for index, word in [story.warning.verb, story.warning.noun] {
    place = now.place(word.vowel)
    home = Vowel.all.min_by(vowel => vowels.squared_distance(place, vowel.hearth))
      else panic("no vowels")
    expect shown[index].text == word.readings[Int(home)].spelling
    expect shown[index].style.color == palette.of(now.voice(word.vowel)).color()

    // Its cluster's name is printed on that color.
    expect rows[1..16].any(row => row.any(run => {
      run.style.background == shown[index].style.color
        and run.text.split('+').has(word.vowel.letters)
    }))
  }
}

// The warning on the screen has to be spelled for its vowels' homes, and wear their colors.
fn expect_warning(stage: Stage, scale: Size?, story: History, season: Size) {
  frame = stage.draw(story, [Entry { season: 0, topic: :words, line: [] }], season, :blank)
  expect onlooker.read_warning(frame, scale)
    == onlooker.warning_to_see(story.warning, story.seasons[season].speech, stage.sheet.support)
}

test "the large warning changes in the very season of each crossing and each merger" {
  (story, stage) = (History.invent(u64(each(0..8))), Stage.new(Sheet { ..usual, support: :ansi16 }))
  for season in onlooker.turning_points(story) { expect_warning(stage, 1, story, season) }
}

test "the warning is as large as the screen allows, and right at every size" {
  (columns, rows, scale): (Size, Size, Size?) =
    each((79, 24, none), (80, 21, none), (80, 22, 1), (159, 48, 1), (160, 47, 1), (160, 48, 2))
  stage = Stage.new(Sheet { columns, rows, support: each(ColorSupport.ansi16, :true_color) })
  story = History.invent(0)
  for season in [0, 30, history.last_season] { expect_warning(stage, scale, story, season) }
}

// Returns all the news on the topic from the last twelve years, except what a later season
// replaced.
fn news_to_see(entries: [Entry], season: Size, topic: Topic) -> Text {
  fresh = entries.filter(entry => entry.topic == topic and 0 <= season - entry.season < 4 * 12)
  newest = fresh.filter(entry => fresh.all(other => other.season <= entry.season))
  newest.map(entry => chronicle.text_of(entry.line)).join(" ")
}

test "news is shown for twelve years or until there is more, in its vowels' present colors" {
  story = History.invent(each(u64(0), 1, 2, 7))
  (entries, stage) = (chronicle.entries(story), Stage.new(Sheet { ..usual, support: :ansi16 }))
  for season in entries[0].season..=history.last_season by 5 {
    lines = Topic.all.map(topic => news_to_see(entries, season, topic))
    rows = onlooker.cells(stage.draw(story, entries, season, :blank))[21..]
    words = rows.flat_map(row => onlooker.read_words(row))
    expect words.map(word => word.text).join("") == lines.join("").replace(" ", "")
    onlooker.expect_colors(words, story.warning, story.seasons[season].speech, :ansi16)
  }
}

// A row can end at any space or hyphen, so text is compared without its spaces.
fn squeezed(text: Str) -> Text { text.words().list().join("") }

// All that there is to read in this season has to be on the screen, under a mouth that hasn't
// moved.
fn expect_whole_text(stage: Stage, story: History, entries: [Entry], season: Size, hint: Hint) {
  rows = stage.draw(story, entries, season, hint).text().lines().map(row => Text(row))
  years = rows.find_where(row => row.contains("Year ")) else panic("no years")
  expect years == 1 + stage.mosaic_rows + if stage.scale is some(scale) { 3 * scale } else { 1 }
  expect rows[years].words().get(1) == "{season / 4}"
  expect rows[years].contains("time slows") == onlooker.is_tense(story.seasons[season].speech)
  expect rows[years..].any(
    row => row.contains(if stage.sheet.columns < 45 { hint.brief } else { hint.full })
  )

  sentences = if season < entries[0].season {
    chronicle.opening(story).map(line => chronicle.text_of(line))
  } else {
    Topic.all.map(topic => news_to_see(entries, season, topic))
  }

  expect squeezed(rows[years..].join(" ")).ends_with(squeezed(sentences.join(" ")))
}

// Returns the news on the topic from the season that has the most to say, as if it came in
// season 1.
fn longest_news(entries: [Entry], topic: Topic) -> List<Entry> {
  longest =
    entries.max_by(entry => news_to_see(entries, entry.season, topic).size) else panic("no news")
  entries
    .filter(entry => entry.topic == topic and entry.season == longest.season)
    .map(entry => Entry { ..entry, season: 1 })
}

test "from 30 columns up, every opening and each history's longest news are whole" {
  set_time_limit(120s)

  // These seeds pair each of the eight warnings with each of the five ancestors.
  stories = List.filled_by(40, seed => History.invent(u64(seed)))
  news = stories.map(story => {
    entries = chronicle.entries(story)
    Topic.all.flat_map(topic => longest_news(entries, topic))
  })

  for columns in 30..=80 {
    stage = Stage.new(Sheet { columns, rows: 24, support: :plain })
    for at, story in stories {
      for season in [0, 30] {
        expect_whole_text(stage, story, news[at], season, Hint.all[at % 3])
      }
    }
  }
}

test "on any screen of 30 by 24 or larger, no sentence is ever cut off" (
  seed: u64,
  more_columns: u8,
  more_rows: u8,
  first: u8,
) {
  story = History.invent(seed)
  sheet = Sheet {
    columns: 30 + Int(more_columns) % 150,
    rows: 24 + more_rows % 30,
    support: :plain,
  }

  (entries, stage) = (chronicle.entries(story), Stage.new(sheet))
  for season in Int(first)..=history.last_season by 100 {
    expect_whole_text(stage, story, entries, season, Hint.all[season % 3])
  }
}

test "on any screen of 30 by 24 or larger, every cluster is named, with or without --scroll" (
  seed: u64,
  more_columns: u8,
  more_rows: u8,
) {
  story = History.invent(seed)
  entries = chronicle.entries(story)
  for (columns, rows) in [(30, 24), (30 + Int(more_columns) % 150, 24 + Int(more_rows) % 30)] {
    sheet = Sheet { columns, rows, support: :no_color }
    stage = Stage.new(sheet)
    for season, moment in story.seasons {
      if moment.event is not some(:flees(_, _, _)) { continue }
      plate = scroll.plate(story, season, Sheet { ..sheet, columns: min(columns, 80) })
      for frame in [
        stage.draw(story, entries, season, :blank),
        onlooker.terminal_after(plate, 80, 24),
      ] {
        names = onlooker.names_in(frame).map(name => name.text)
        expect names.size == moment.speech.survivors().size
        expect names.join("+").split('+').map(name => Text(name)).sorted()
          == Vowel.all.map(vowel => Text(vowel.letters)).sorted()
      }
    }
  }
}

test "under any other warning, the longest news is whole too" (seed: u64) {
  columns = each(30, 38, 42, 80)  // Each is the narrowest that its layout is used for.
  stage = Stage.new(Sheet { columns, rows: 24, support: :plain })
  for story in onlooker.tellings(seed) {
    entries = chronicle.entries(story)
    news = Topic.all.flat_map(topic => longest_news(entries, topic))
    expect_whole_text(stage, story, news, 30, :playing)
  }
}

// The news about words has to start on one row, with only the news about vowels, if any, above it.
fn expect_steady_news(story: History, sheet: Sheet) {
  (entries, stage) = (chronicle.entries(story), Stage.new(sheet))
  var starts = Set<Int>()

  // The news only changes when a piece of it comes or goes.
  for season in entries.flat_map(
    entry => [entry.season, min(entry.season + 4 * 12, 1200)].map(at => at)
  ) {
    if news_to_see(entries, season, :words).is_empty() { continue }
    rows = stage.draw(story, entries, season, :blank).text().lines().map(row => Text(row))
    years = rows.find_where(row => row.contains("Year ")) else panic("no years")
    start = rows.find_where(row => row.contains(" wavers into")) else panic("no news of words")
    expect squeezed(rows[years + 1..start].join(" "))
      == squeezed(news_to_see(entries, season, :vowels))
    starts.add(start)
  }

  expect starts.size == 1
}

test "the news about words keeps its row, on each side of every change in the layout" {
  columns = each(24, 30, 37, 38, 41, 42, 50, 51, 65, 66, 79, 80)
  expect_steady_news(History.invent(2), Sheet { columns, rows: 24, support: :plain })
}

test "at any size of window, the news about words always starts on the same row" (
  seed: u64,
  more_columns: u8,
  more_rows: u8,
) {
  (columns, rows) = (24 + more_columns % 80, 12 + more_rows % 20)
  expect_steady_news(History.invent(seed), Sheet { columns, rows, support: :plain })
}

test "from 30 by 24 up, the warnings that were passed over are whole, in their first colors" {
  (story, count) = (History.invent(0), each(1..=7))
  passed_over = archive.others_after(each(archive.all))[..count]
  spoken =
    passed_over.flat_map(warning => onlooker.warning_to_see(warning, Speech.first(), :ansi16))
  for columns in [30, 31, 47, 80, 160] {
    stage = Stage.new(Sheet { columns, rows: 24, support: :ansi16 })
    frame = stage.draw_notice(story, chronicle.passing_over(passed_over))
    expect onlooker.prose(frame.text()).ends_with(
      "an invented history, seed 0 Passed over for arriving unchanged: "
        + "{passed_over.map(warning => warning.first_text()).join(", ")}."
    )

    words = onlooker.cells(frame)[1..].flat_map(row => onlooker.read_words(row))
    expect words[5..].filter(word => word.text != "," and word.text != ".") == spoken
  }
}

test "the history is labeled as invented at every width that has room for it" {
  for columns in 27..90 {
    expect screen(7, 600, Sheet { columns, rows: 10, support: :plain })
      .text()
      .lines()[0]
      .ends_with("an invented history, seed 7")
  }
}

test "on a narrow screen, seed 123456 isn't labeled as seed 1234" {
  expect not screen(123456, 0, Sheet { ..usual, columns: 30 }).text().contains("seed 1234\n")
}

test "the heading says that it is invented, and has all of the seed or none of it" {
  story = History.invent(each(u64(7), 123456, u64.max_value()))
  entries = chronicle.entries(story)
  for columns in "invented".size..90 {
    frame = Stage.new(Sheet { columns, rows: 10, support: :plain }).draw(story, entries, 0, :blank)
    heading = Text(frame.text().lines()[0])
    expect heading.contains("invented")

    digits = heading.words().filter(word => word[0].is_digit()).join(" ")
    fits = "an invented history, seed {story.seed}".size <= columns
    expect digits == if fits { "{story.seed}" } else { "" }
  }
}

test "every spelling can be read in large letters, each word in its own color" {
  (warning, scale) = (each(archive.all), each(1, 2))
  for home in Vowel.all {
    words: List<onlooker.Seen> = [
      onlooker.Seen { text: warning.verb.readings[Int(home)].spelling, color: :red },
      onlooker.Seen { text: warning.noun.readings[Int(home)].spelling, color: :blue },
    ]

    runs =
      words.map(word => tui.Run { text: "{word.text} ", style: tui.Style { color: word.color } })
    var frame = tui.Frame.new((80 * scale, 3 * scale))
    for at, row in lettering.enlarge(runs, scale) { frame.put_row(0, at, row) }
    expect onlooker.read_large_words(onlooker.cells(frame), scale) == words
  }
}

test "every warning fits in 80 columns of large letters, wherever it lands" {
  warning = each(archive.all)
  for verb in warning.verb.readings {
    for noun in warning.noun.readings {
      rows = lettering.enlarge([tui.Run { text: "{verb.spelling} THE {noun.spelling}" }], 1)
      expect tui.row_width(rows[0]) <= 80
    }
  }

  expect warning.danger.size <= 80
}

test "a screen of any size can be drawn, and is labeled if the label fits" (
  columns: u8,
  rows: u8,
  support: ColorSupport,
) {
  frame = screen(7, 600, Sheet { columns, rows: rows / 4, support })
  expect columns < 27 or rows / 4 < 2 or frame.text().contains("an invented history, seed 7")
}
