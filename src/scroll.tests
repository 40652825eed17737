import ./archive
import ./onlooker { Cell, Seen }

// This is wide enough that no news is wrapped.
const wide = Sheet { columns: 100, rows: 24, support: :ansi16 }

// Returns the words of each printed line that begins with a year.
fn dated_lines(printed: Str) -> List<List<Seen>> {
  printed.lines().filter(line => line.contains("Year ")).map(line => words_of(line))
}

fn words_of(line: Str) -> List<Seen> {
  onlooker.read_words(onlooker.cells(onlooker.terminal_after(line, 100, 1))[0])
}

test "beside each line of news, and under each picture, is the warning as it is just then" {
  story = History.invent(u64(each(0..8)))
  entries = chronicle.entries(story)
  for at, moment in story.seasons {
    lines = dated_lines(season(story, entries, at, wide))
    for words in lines {
      expect words[1].text.trim_suffix(":") == "{at / 4}"
      expect words[2..5] == onlooker.warning_to_see(story.warning, moment.speech, :ansi16)
      onlooker.expect_colors(words, story.warning, moment.speech, :ansi16)
    }

    // All of this season's news is there, and in order.
    news = lines.filter(words => words.size > 5)
    expect news.map(words => words[5..].map(word => word.text).join(""))
      == entries
        .filter(entry => entry.season == at)
        .map(entry => chronicle.text_of(entry.line).replace(" ", ""))
  }
}

test "the mouth is drawn at the start, at the end, and when a word's vowel crowds another" {
  story = each(onlooker.tellings(u64(each(0..8))))
  sheet = Sheet { columns: 40, rows: 24, support: :plain }
  for at, moment in story.seasons {
    voices = [story.warning.verb, story.warning.noun].map(word => moment.speech.voice(word.vowel))
    is_due =
      at == 0 or at == 1200 or (moment.event is some(:crowds(intruder, _)) and voices.has(intruder))

    printed = season(story, [], at, sheet)
    expect printed.is_empty() == not is_due
    if is_due {
      expect printed.lines()[1..11] == Mosaic.new(40, 10, :plain).draw(story, at).text().lines()
    }
  }
}

test "the opening has the warning as it was first spoken" {
  story = History.invent(u64(each(0..8)))
  words = words_of(opening(story, [], wide).lines()[3].replace(".", ""))
  expect words.last_items(3) == onlooker.warning_to_see(story.warning, Speech.first(), :ansi16)
}

test "a warning that was passed over is named before the heading, as it was first spoken" {
  warning = each(archive.all)
  lines = opening(History.invent(0), [warning], wide).lines().map(line => Text(line))
  expect words_of(lines[0])[5..8] == onlooker.warning_to_see(warning, Speech.first(), :ansi16)
  expect lines[1..] == opening(History.invent(0), [], wide).lines().map(line => Text(line))
}

test "there is a gap between the news and the longest warning" {
  warning = each(archive.all)
  for verb in warning.verb.readings {
    for noun in warning.noun.readings {
      expect "{verb.spelling} THE {noun.spelling}".size < warning_columns
    }
  }
}
