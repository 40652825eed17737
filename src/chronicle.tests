import ./archive
import ./onlooker

test "the news follows each word from how it left to how it arrived" (seed: u64) {
  story = each(onlooker.tellings(seed))
  for word in [story.warning.verb, story.warning.noun] {
    var spelling = copy word.first_spelling()
    for entry in respellings(story, word) {
      heard = word.heard(story.seasons[entry.season].speech).spelling
      expect text_of(entry.line) == "{spelling} wavers into {heard}."
      expect word.heard(story.seasons[entry.season - 1].speech).spelling != heard
      spelling = heard
    }

    expect spelling == word.heard(story.last_speech()).spelling
  }
}

test "a waver at a border is news once, and a spelling that lasts is never left out" {
  story = History.invent(u64(each(0..24)))
  for word in [story.warning.verb, story.warning.noun] {
    spellings = story.seasons.map(season => word.heard(season.speech).spelling)
    news = respellings(story, word)
    for at in 2..news.size {
      is_repeat = text_of(news[at].line) == text_of(news[at - 2].line)
      expect not is_repeat or news[at].season - news[at - 2].season > 4 * 4
    }

    for season in 4 * 5..spellings.size {
      if spellings[season - 4 * 5..season].any(each => each != spellings[season]) { continue }
      told = news.last_where(entry => entry.season <= season)
      expect spellings[told?.season else 0] == spellings[season]
    }
  }
}

data Change { season: Size, from: Text, to: Text }

// A slow model, which lists all of a word's changes and then strikes out the rest of each waver.
fn changes_to_tell(spellings: [Text]) -> List<Change> {
  var changes = List<Change>(), at = 0
  for season in 1..spellings.size {
    (from, to) = (spellings[season - 1], spellings[season])
    if from != to { changes.push(Change { season, from, to }) }
  }

  while changes[at..] is [first, back, forward, ..] {
    if back.to == first.from and forward.to == first.to and forward.season - first.season <= 4 * 4 {
      changes.remove_range(at + 1, at + 3)
    }

    at += 1
  }

  changes
}

// Each letter is a word's spelling for one season.
fn news_in(letters: Str) -> List<Size> {
  seasons_with_news(letters.char_list().map(letter => "{letter}"))
}

test news_in {
  ""                    => []
  "aaa"                 => []
  "abab"                => [1]
  "aba"                 => [1, 2]
  "ababa"               => [1, 4]
  "abcb"                => [1, 2, 3]
  "abac"                => [1, 2, 3]
  "abcbc"               => [1, 2]
  "abbbbbbbbaaaaaaaab"  => [1]  // It comes forward again after exactly four years.
  "abbbbbbbbaaaaaaaaab" => [1, 9, 18]
}

// Real histories only waver in a few ways, so this makes up others.
test "the news agrees with the model, however a word changes" (stays: List<(u8, u8)>) {
  spellings = stays.flat_map(((home, seasons)) => List.filled(1 + seasons % 12, "{home % 3}"))
  expect seasons_with_news(spellings) == changes_to_tell(spellings).map(change => change.season)
}

// Returns the three words of the warning in each season.
fn warnings_seen(story: History) -> List<List<Text>> {
  story.seasons.map(season => {
    onlooker.warning_to_see(story.warning, season.speech, :plain).map(word => word.text)
  })
}

fn word_news(story: History) -> List<(Size, Text)> {
  news = entries(story).filter(entry => entry.topic == :words)
  news.map(entry => (entry.season, text_of(entry.line)))
}

test "every change of a word is news in its season, the verb's first, but a waver only once" (
  seed: u64,
) {
  story = each(onlooker.tellings(seed))
  seen = warnings_seen(story)
  changes =
    changes_to_tell(seen.map(words => words[0])) + changes_to_tell(seen.map(words => words[2]))
  expect word_news(story) == changes
    .sorted_by(change => change.season)
    .map(change => (change.season, "{change.from} wavers into {change.to}."))
}

test "a reader of the news alone learns every spelling that the warning ever had, in order" (
  seed: u64,
) {
  story = each(onlooker.tellings(seed))
  (seen, news) = (warnings_seen(story), word_news(story))
  var believed = seen[0], learned: List<List<Text>> = [seen[0]]
  for pieces in news.chunks_by(piece => piece.0) {
    for (_, line) in pieces {
      [from, _, _, to] = line.trim_suffix(".").words().list() else panic("four words")
      at = believed.find_where(word => word == from) else panic("the reader never heard of it")
      believed[at] = to
    }

    expect believed == seen[pieces[0].0]
    learned.push_unique(believed)
  }

  var had = List<List<Text>>()
  for words in seen { had.push_unique(words) }
  expect learned == had
}

test "the descendant acts on the words that arrived" (seed: u64) {
  story = each(onlooker.tellings(seed))
  [verb, _, noun] = story.warning.text(story.last_speech()).words().list() else panic("three words")
  deed = story.warning.verb.readings.first_where(reading => reading.spelling == verb)
    else panic("no verb")
  thing = story.warning.noun.readings.first_where(reading => reading.spelling == noun)
    else panic("no noun")

  expect text_of(ending(story, :arrival)).ends_with(": {verb} THE {noun}.")
  expect text_of(ending(story, :deed)) == "Solemnly, she " + deed.sense.replace("_", thing.sense)
  expect text_of(ending(story, :sequel)) == thing.sequel
  expect text_of(ending(story, :closing)).ends_with("This was an invented history, seed {seed}.")
}

// Each pair is a spelling, and the number of seasons for which the word keeps it.
fn trail_of(stays: [(Str, Int)]) -> Text {
  spellings = stays.flat_map(((spelling, seasons)) => List.filled(seasons, Text(spelling)))
  text_of(describe_trail(spellings, :plain))
}

test "a trail leaves out a spelling that didn't last, and one that repeats the step before" {
  expect trail_of([("A", 9)]) == "A held on."
  expect trail_of([("A", 4), ("B", 9), ("A", 99)]) == "A held on."
  expect trail_of([("A", 4), ("B", 9), ("C", 1)]) == "A became C in 3."
  expect trail_of([("A", 4), ("B", 99), ("C", 9), ("B", 99)]) == "A became B in 1."
}

test "ten years are counted by the printed years, and not by seasons" {
  expect trail_of([("A", 7), ("B", 37), ("A", 1)]) == "A became B in 1, A in 11."
  expect trail_of([("A", 4), ("B", 39), ("A", 1)]) == "A held on."
}

fn trails_told(story: History) -> List<Text> {
  [text_of(ending(story, :verb_trail)), text_of(ending(story, :noun_trail))]
}

test "the ending has each word's trail, the verb's first" {
  expect trails_told(History.invent(2)) == [
    "SEE became SIGH in 57, SAY in 80, SIGH in 152, SAY in 241.",
    "FLAW became FLY in 6, FLAY in 64, FLEA in 86, FLY in 127, FLAW in 158, FLOE in 208.",
  ]

  expect trails_told(History.invent(2601))[0]
    == "FLEE became FLY in 26, FLAY in 60, FLEE in 87, FLAY in 122, "
      + "FLEE in 141, FLAY in 159, FLEE in 174, FLAY in 195, FLEE in 216, FLY in 266."
}

test "a word of another warning may never change, and then it has no news and held on" {
  story = History.invent(44).with_warning(archive.for_seed(3)) else panic("LINE changes")
  expect respellings(story, story.warning.verb).is_empty()
  expect trails_told(story)[0] == "BAIT held on."
}

test "under any warning, the news of the vowels and the people's names are the seed's" (seed: u64) {
  own = History.invent(seed)
  of_vowels = entries(own).filter(entry => entry.topic == :vowels)
  for story in onlooker.tellings(seed) {
    expect entries(story).filter(entry => entry.topic == :vowels) == of_vowels
    expect opening(story)[1][0] == opening(own)[1][0]
    expect ending(story, :arrival)[0] == ending(own, :arrival)[0]
  }
}

test "in seed 2, all of SEE's trail is in the ink of AY, which swallowed EE" {
  inked = ending(History.invent(2), :verb_trail).filter(span => span.ink == :vowel(:ay))
  expect inked.map(span => span.text) == ["SEE", "SIGH", "SAY", "SIGH", "SAY"]
}

// A slow model, which lists the word's news and then strikes out what a trail leaves out.
fn steps_to_tell(spellings: [Text]) -> List<Change> {
  news = changes_to_tell(spellings)
  lasting = news.filter(change => {
    news.all(other => other.season <= change.season or other.season / 4 >= change.season / 4 + 10)
  })

  var steps = [Change { season: 0, from: "", to: spellings[0] }] + lasting
  steps.dedup_by(step => step.to)
  copy steps[1..]
}

test "a trail runs from the word that was sent to the one that arrived, by way of its news" (
  seed: u64,
) {
  story = each(onlooker.tellings(seed))
  (seen, news) = (warnings_seen(story), word_news(story))
  for at, told in trails_told(story) {
    spellings = seen.map(words => words[2 * at])
    steps = steps_to_tell(spellings)
    listed = steps.map(step => "{step.to} in {step.season / 4}").join(", ")
    expect told == spellings[0] + if steps.is_empty() { " held on." } else { " became {listed}." }
    expect (steps.last()?.to else spellings[0]) == spellings[1200]
    for step in steps {
      expect news.has((step.season, "{step.from} wavers into {step.to}."))
    }
  }
}

test "each event names who did what to whom" {
  expect text_of(describe(:creeps(:oh, :oo), 0)) == "OH creeps toward OO's old home."
  expect text_of(describe(:drifts(:ay, :ay), 0)) == "AY drifts to its own old home, now empty."
  expect text_of(describe(:crowds(:oh, :oo), 0)) == "OH crowds OO. One of them must give."
  expect text_of(describe(:flees(:ee, :eye, true), 0)) == "EE dives for EYE's old home!"
  expect text_of(describe(:swallows(:oh, :oo), 0)) == "OH swallows OO. They will never part."
}

test "both hints name the three moves, at any width" {
  hint = each(Hint.playing, :paused)
  words = each(hint.full, hint.brief).words().map(word => word.trim_suffix(","))
  for move in ["back", "next", "year"] { expect words.has(move) or words.has(move[..1]) }
}
