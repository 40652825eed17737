// The three hundred years that a seed invents, season by season.
import random { Rng }
import ./archive
import ./pace
import ./shift { Event, Shift }
import ./speech { Speech }
import ./vowels { Vowel }
import ./warnings { Warning }

pub const years = 300
pub const seasons_per_year = 4
pub const last_season = years * seasons_per_year

// Nothing new starts after this, so that the last chain can finish in time.
const last_restless_season = 270 * seasons_per_year

pub data Season { speech: Speech, event: Event? }

// `seasons[0]` is when the warning is first spoken, and `seasons[last_season]` is when it arrives.
pub type History {
  pub readonly seed: u64,
  pub readonly warning: Warning,
  pub readonly seasons: List<Season>,
}
  claim @seasons.size == last_season + 1
  claim starts_at_home(@seasons[0].speech)
  claim never_part(@seasons)
  claim @warning.is_garbled(@seasons[last_season].speech)

spec fn starts_at_home(first: Speech) -> Bool {
  every vowel: Vowel {
    first.voice(vowel) == vowel and first.place(vowel) == vowel.hearth
  }
}

// Vowels that are merged in one season are merged in every later one.
spec fn never_part(seasons: [Season]) -> Bool {
  every later in 0..seasons.size {
    every earlier in 0..later {
      speech.keeps_mergers(seasons[earlier].speech, seasons[later].speech)
    }
  }
}

// The seasons hold all that the vowels do, and the seed gives the label and the people's names.
spec fn has_same_vowels(one: History, other: History) -> Bool {
  one.seasons == other.seasons and one.seed == other.seed
}

pub fn year_of(season: Size) -> Int { season / seasons_per_year }

// Drafts histories until one garbles the warning and is worth watching. That takes a few tries.
// It uses no clock and no outside randomness, so a seed always tells the same one.
pub fn History.invent(seed: u64) -> History uses nothing {
  claim result.seed == seed and result.warning == archive.for_seed(seed)

  warning = archive.for_seed(seed)
  var rng = random.new(seed)
  loop {
    seasons = draft(warning, random.new(rng.next()))
    if warning.is_garbled(seasons[last_season].speech) and is_worth_watching(warning, seasons) {
      return History { seed, warning, seasons }
    }
  }
}

// Returns this history with another warning handed down in it, or none if that one would arrive
// unchanged. It can't be drafted again to suit the warning, since the vowels have to do the same.
pub fn History.with_warning(self, warning: Warning) -> History? {
  claim (result is not none) == warning.is_garbled(@seasons[last_season].speech)
  claim if result is some(retold) { retold.warning == warning and has_same_vowels(retold, self) }
  claim if warning == @warning { result == self }

  if not warning.is_garbled(@last_speech()) { return none }
  History { ..self, warning }
}

// Returns this history with the next warning that it changes, and the warnings that were passed
// over on the way. If it changes no other, the next is the present one.
pub fn History.with_next_warning(self) -> (History, List<Warning>) {
  spec others = archive.others_after(@warning)
  spec next = others.first_where(other => other.is_garbled(@seasons[last_season].speech))
  claim result.0.warning == (next else @warning) and has_same_vowels(result.0, self)

  // None is left out: those that were passed over are all that come before the one that is told.
  claim result.1 == others[..others.find(result.0.warning) else others.size]
  claim every warning in result.1 { not warning.is_garbled(@seasons[last_season].speech) }

  var passed_over = List<Warning>()
  for warning in archive.others_after(@warning) {
    if @with_warning(warning) is some(retold) { return (retold, passed_over) }
    passed_over.push(warning)
  }

  (self, passed_over)
}

pub fn History.last_speech(self) -> Speech { @seasons[last_season].speech }

fn draft(warning: Warning, take rng: Rng) -> List<Season> {
  claim result.size == last_season + 1 and never_part(result)
  claim starts_at_home(result[0].speech)

  var plot = Shift.new(rng)
  var seasons: List<Season> = [Season { speech: plot.speech, event: none }]
  for season in 1..last_season + 1 {
    invariant every past in seasons { speech.keeps_mergers(past.speech, plot.speech) }

    event = plot.advance(restless_vowels(warning, season))
    seasons.push(Season { speech: plot.speech, event })
  }

  seasons
}

// The noun's vowel goes first, so that a word starts to waver early on.
fn restless_vowels(warning: Warning, season: Int) -> List<Vowel> {
  if season < 5 * seasons_per_year { return [warning.noun.vowel] }
  if season > last_restless_season { return [] }
  Vowel.all
}

// A good history has a chase and a merger, takes each word through at least three spellings, is
// calm more often than not, and ends with every vowel at rest.
fn is_worth_watching(warning: Warning, seasons: [Season]) -> Bool {
  last = seasons.last() else return false
  seasons.count(season => season.event is some(:flees(_, _, _))) >= 4
    and seasons.any(season => season.event is some(:swallows(_, _)))
    and homes_visited(warning.verb.vowel, seasons) >= 3
    and homes_visited(warning.noun.vowel, seasons) >= 3
    and seasons.count(season => pace.has_near_collision(season.speech)) <= last_season * 2 / 5
    and Vowel.all.all(vowel => last.speech.place(vowel) == last.speech.home(vowel).hearth)
}

fn homes_visited(vowel: Vowel, seasons: [Season]) -> Int {
  Set.of(seasons.map(season => season.speech.home(vowel))).size
}
