// A warning is a verb, THE and a noun. The vowel of THE is too faint to take part in any shift.
import ./speech { Speech }
import ./vowels { Vowel }

// What a word turns into in one home. A verb's `sense` is what the descendant does, with _ for
// the thing that she does it to, and a noun's is that thing. Only a noun has a `sequel`.
pub data Reading { spelling: Text, sense: Text, sequel: Text = "" }

// `readings` has one for each home, in the order of `Vowel.all`. No two are spelled alike, so a
// crossing can never go unseen.
pub data Word { vowel: Vowel, readings: [Reading; 6] }
  where every i in 0..6 {
    every j in 0..i { readings[i].spelling != readings[j].spelling }
  }

// `danger` is why the warning was left, and `disaster` is what comes of getting it wrong.
pub data Warning { verb: Word, noun: Word, danger: Text, disaster: Text }

// A word as it is shown: its spelling, and the vowel whose color it wears.
pub data Heard { spelling: Text, wears: Vowel }

pub fn Word.reading(self, speech: Speech) -> read Reading { @readings[Int(speech.home(@vowel))] }

pub fn Word.first_spelling(self) -> Str { @readings[Int(@vowel)].spelling }

// Returns the word as the first speaker would hear it from someone who speaks this way.
pub fn Word.heard(self, speech: Speech) -> Heard {
  claim result.spelling == @readings[Int(vowels.home_at(speech.place(@vowel)))].spelling
  claim result.wears == speech.voice(@vowel)

  Heard { spelling: @reading(speech).spelling, wears: speech.voice(@vowel) }
}

pub proof fn word_changes_exactly_at_a_crossing(word: Word, before: Speech, after: Speech) {
  claim (word.heard(before).spelling != word.heard(after).spelling)
    == (before.home(word.vowel) != after.home(word.vowel))
}

// A warning is named for its noun.
pub fn Warning.name(self) -> Text { @noun.first_spelling().lower_ascii() }

pub fn Warning.first_text(self) -> Text { "{@verb.first_spelling()} THE {@noun.first_spelling()}" }

pub fn Warning.text(self, speech: Speech) -> Text {
  "{@verb.heard(speech).spelling} THE {@noun.heard(speech).spelling}"
}

pub fn Warning.is_garbled(self, speech: Speech) -> Bool {
  claim result
    == (@verb.heard(speech).spelling != @verb.first_spelling()
      or @noun.heard(speech).spelling != @noun.first_spelling())

  speech.home(@verb.vowel) != @verb.vowel or speech.home(@noun.vowel) != @noun.vowel
}

// Returns what someone does on hearing the warning, as in "sues a passing fly, and loses."
pub fn Warning.deed(self, speech: Speech) -> Text {
  @verb.reading(speech).sense.replace("_", @noun.reading(speech).sense)
}
