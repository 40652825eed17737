// A history put into words: how the warning was left, what befell it, and how it was obeyed.
import ./history { History }
import ./shift { Event }
import ./speech { Speech }
import ./vowels { Vowel }
import ./warnings { Warning, Word }

pub type Ink = plain | faint | gold | vowel(Vowel)
pub data Span { text: Text, ink: Ink = :plain }
pub type Line = List<Span>

pub type Topic = vowels | words
pub data Entry { season: Size, topic: Topic, line: Line }

const title = "THE THREE HUNDRED YEAR WARNING"

pub const question =
  "Enter for another; any seed, warning, again, back, next, year 78 or q to quit."

// A hint says what can be typed. The brief one is for a screen that is too narrow for the other.
pub table Hint | full: Str | brief: Str {
  playing      | "Enter pauses; back, next, year 78, skip, quit" | "Enter pauses; b, n, y 78, s, q"
  paused       | "Paused. Enter resumes; b back, n next, y YEAR" | "Paused. Enter, b, n, or y YEAR"
  blank        | ""        | ""
}

// A word wavers if it changes, changes back and changes forward again, all within this time.
const wavering_seasons = 4 * history.seasons_per_year

// A spelling has lasted if its word has no more news for this long, going by the printed years.
const lasting_years = 10

const ancestors: List<Text> = ["Old Maud", "Wise Osric", "Goody Prewitt", "Blind Hob", "Dame Edith"]

const keepers: List<Text> = [
  "Tamsin", "Philippa", "Winifred", "Bernadette", "Hester", "Gwen", "Ottilie",
]

pub fn plain(text: Str) -> Span { Span { text } }
pub fn faint(text: Str) -> Span { Span { text, ink: :faint } }
pub fn gold(text: Str) -> Span { Span { text, ink: :gold } }

pub fn text_of(line: [Span]) -> Text { line.map(span => span.text).join("") }

fn named(vowel: Vowel) -> Span { Span { text: vowel.letters, ink: :vowel(vowel) } }

// The span is the word as it is heard now, in its vowel's ink.
spec fn says(span: Span, word: Word, now: Speech) -> Bool {
  span.text == word.readings[Int(now.home(word.vowel))].spelling
    and span.ink == :vowel(now.voice(word.vowel))
}

fn spoken(word: Word, now: Speech) -> Span {
  claim says(result, word, now)

  heard = word.heard(now)
  Span { text: heard.spelling, ink: :vowel(heard.wears) }
}

// Returns the warning as its first speaker would hear it now.
pub fn warning_line(warning: Warning, now: Speech) -> Line {
  claim result.size == 3 and result[1].text == " THE " and result[1].ink == :plain
  claim says(result[0], warning.verb, now) and says(result[2], warning.noun, now)

  [spoken(warning.verb, now), plain(" THE "), spoken(warning.noun, now)]
}

pub fn invented_label(story: History) -> Text { "an invented history, seed {story.seed}" }

pub fn heading(story: History) -> Line { [gold(title), faint("  {invented_label(story)}")] }

// This is as wide in every year, so that what follows it stays in its column.
pub fn padded_year(season: Size) -> Text { "Year {"{history.year_of(season)}".pad_start(3)}" }

fn name_from(names: [Text], story: History) -> Str { names[Int(story.seed % u64(names.size))] }

pub fn passing_over(unchanged: [Warning]) -> Line {
  lines = unchanged.map(warning => warning_line(warning, Speech.first()))
  [plain("Passed over for arriving unchanged: ")] + lines.join([plain(", ")]) + [plain(".")]
}

pub fn opening(story: History) -> List<Line> {
  [
    [plain(story.warning.danger)],
    [plain("{name_from(ancestors, story)} leaves three words to be handed down: ")]
      + warning_line(story.warning, Speech.first())
      + [plain(".")],
  ]
}

// The ending's lines, in the order in which they are told. The last question counts as one.
pub type EndingLine =
  | arrival
  | deed
  | sequel
  | disaster
  | verb_trail
  | noun_trail
  | closing
  | question

pub const first_of_ending = EndingLine.all[0]

pub fn EndingLine.next(self) -> EndingLine {
  require self != :question

  EndingLine.all[Int(self) + 1]
}

pub fn EndingLine.is_after(self, other: EndingLine) -> Bool { Int(self) > Int(other) }

pub fn EndingLine.is_trail(self) -> Bool { self is :verb_trail | :noun_trail }

pub fn ending(story: History, line: EndingLine) -> Line {
  // The descendant is given the words of the last season, and they aren't the ones that were sent.
  spec verb = story.warning.verb
  spec noun = story.warning.noun
  spec last = story.seasons[history.last_season].speech
  claim if line == :arrival { says(result[1], verb, last) and says(result[3], noun, last) }
  claim if line == :arrival {
    result[1].text != verb.first_spelling() or result[3].text != noun.first_spelling()
  }

  (warning, now) = (story.warning, story.last_speech())
  match line {
    :arrival => {
      keeper = "{name_from(keepers, story)}, twelfth Keeper of the Words"
      [plain("The message reaches {keeper}: ")] + warning_line(warning, now) + [plain(".")]
    }
    :deed => [gold("Solemnly, she {warning.deed(now)}")]
    :sequel => [plain(warning.noun.reading(now).sequel)]
    :disaster => [plain(warning.disaster)]
    :verb_trail => trail(story, warning.verb)
    :noun_trail => trail(story, warning.noun)
    :closing => [faint("{name_from(ancestors, story)} had said ")]
      + warning_line(warning, Speech.first())
      + [faint(". This was {invented_label(story)}.")]
    :question => [faint(question)]
  }
}

// Returns all the news of the three centuries, in order. In one season, that of the vowels comes
// first, then the verb's and then the noun's.
pub fn entries(story: History) -> List<Entry> {
  var all = List<Entry>()
  for season, moment in story.seasons {
    if moment.event is some(event) {
      all.push(Entry { season, topic: :vowels, line: describe(event, season) })
    }
  }

  all += respellings(story, story.warning.verb) + respellings(story, story.warning.noun)
  all.sorted_by(entry => entry.season)
}

// Returns the word's spelling in each season.
fn spellings_of(story: History, word: Word) -> List<Text> {
  story.seasons.map(moment => word.heard(moment.speech).spelling)
}

fn respellings(story: History, word: Word) -> List<Entry> {
  seasons_with_news(spellings_of(story, word)).map(season => {
    before = spoken(word, story.seasons[season - 1].speech)
    after = spoken(word, story.seasons[season].speech)
    Entry { season, topic: :words, line: [before, plain(" wavers into "), after, plain(".")] }
  })
}

// Given a word's spelling in each season, returns those in which it changes. A waver only counts
// once, at its first change.
fn seasons_with_news(spellings: [Text]) -> List<Size> {
  // There is only news of a real change, and the word never has a spelling that is still untold.
  claim every told in result {
    0 < told < spellings.size and spellings[told] != spellings[told - 1]
  }

  claim every season in 0..spellings.size { is_known(spellings, result, season) }

  // The last news leaves a reader with the spelling that arrives.
  claim if not spellings.is_empty() { leads_to(spellings, result, spellings.size - 1) }

  var seasons = List<Size>(), waver_ends = 0
  for season in 1..spellings.size {
    invariant every at in 0..spellings.size {
      if at < season or at <= waver_ends { is_known(spellings, seasons, at) }
    }

    invariant if not spellings.is_empty() {
      leads_to(spellings, seasons, max(season - 1, waver_ends))
    }

    if season <= waver_ends or spellings[season] == spellings[season - 1] { continue }
    seasons.push(season)
    waver_ends = end_of_waver(spellings, season) else season
  }

  seasons
}

// This season's spelling is the first one, or that of a season up to this one which had news.
spec fn is_known(spellings: [Text], with_news: [Size], season: Int) -> Bool {
  spellings[season] == spellings[0]
    or any told in with_news { told <= season and spellings[told] == spellings[season] }
}

// This season's spelling is that of the last of the steps, or the first one if there are none.
spec fn leads_to(spellings: [Text], steps: [Size], season: Int) -> Bool {
  spellings[steps.last() else 0] == spellings[season]
}

// Returns the season in which the word comes forward again, if this change starts a waver.
fn end_of_waver(spellings: [Text], first: Size) -> Size? {
  // A waver brings no spelling but the two that its first change names.
  claim if result is some(end) {
    first < end < spellings.size and every at in first..end + 1 {
      spellings[at] == spellings[first] or spellings[at] == spellings[first - 1]
    }
  }

  claim if result is some(end) { spellings[end] == spellings[first] }

  back = try next_change(spellings, first)
  forward = try next_change(spellings, back)
  is_repeat = spellings[back] == spellings[first - 1] and spellings[forward] == spellings[first]
  if is_repeat and forward - first <= wavering_seasons { forward } else { none }
}

fn next_change(spellings: [Text], season: Size) -> Size? {
  season + try spellings[season..].find_where(later => later != spellings[season])
}

// Returns a sentence such as "BOAT became BOOT in 6, BEAT in 78.", in the word's last color.
fn trail(story: History, word: Word) -> Line {
  describe_trail(spellings_of(story, word), spoken(word, story.last_speech()).ink)
}

fn describe_trail(spellings: [Text], ink: Ink) -> Line {
  steps = seasons_in_trail(spellings)
  var line: Line = [Span { text: spellings[0], ink }]
  for at, season in steps {
    line.push(plain(if at == 0 { " became " } else { ", " }))
    line.push(Span { text: spellings[season], ink })
    line.push(plain(" in {history.year_of(season)}"))
  }

  line.push(plain(if steps.is_empty() { " held on." } else { "." }))
  line
}

// Given a word's spelling in each season, returns those whose news brought one that lasted, except
// where that only repeats the step before.
fn seasons_in_trail(spellings: [Text]) -> List<Size> {
  // The trail ends with the spelling that arrives, and each of its steps was in the news.
  claim if not spellings.is_empty() { leads_to(spellings, result, spellings.size - 1) }
  claim every step in result { seasons_with_news(spellings).has(step) }

  news = seasons_with_news(spellings)
  var steps = List<Size>()
  for at, season in news {
    is_brief = news.get(at + 1) is some(next)
      and history.year_of(next) - history.year_of(season) < lasting_years
    if not is_brief and spellings[season] != spellings[steps.last() else 0] { steps.push(season) }
  }

  steps
}

fn old_home(home: Vowel, visitor: Vowel) -> Text {
  if home == visitor { "its own old home" } else { "{home.letters}'s old home" }
}

// The season only varies the wording.
fn describe(event: Event, season: Size) -> Line {
  match event {
    :creeps(vowel, home) => {
      verb = ["creeps toward", "has designs on", "sidles up to"][season % 3]
      [named(vowel), plain(" {verb} {old_home(home, vowel)}.")]
    }
    :drifts(vowel, home) => [named(vowel), plain(" drifts to {old_home(home, vowel)}, now empty.")]
    :crowds(intruder, tenant) => {
      (verb, rest) = [
        (" crowds ", ". One of them must give."),
        (" leans on ", ", and will not stop."),
        (" is too close. ", " begins to sweat."),
      ][season % 3]

      [named(intruder), plain(verb), named(tenant), plain(rest)]
    }
    :flees(vowel, home, is_dive) => {
      verb = if is_dive { "dives for" } else { ["flees to", "bolts for"][season % 2] }
      [named(vowel), plain(" {verb} {old_home(home, vowel)}!")]
    }
    :swallows(eater, prey) => [
      named(eater),
      plain(" swallows "),
      named(prey),
      plain(". They will never part."),
    ]
    :settles(vowel, _) => [
      named(vowel),
      plain([" settles in.", " unpacks.", " finds room at last."][season % 3]),
    ]
  }
}
