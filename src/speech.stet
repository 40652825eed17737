// How people speak at one moment: where each vowel is made, and which vowels have merged.
import ./vowels { Point, Vowel }

// A *voice* is a cluster in the mouth. At first each vowel has its own. A swallowed vowel takes
// the voice of the one that swallowed it, and from then on has no place of its own.
pub type Speech { voices: [Vowel; 6], places: [Point; 6] }
  // Vowels that merge never part again.
  claim every method { keeps_mergers(old self, self) }
  // Each vowel's voice is that of a vowel that hasn't been swallowed, so it has a cluster.
  claim every vowel: Vowel { @voices[Int(@voices[Int(vowel)])] == @voices[Int(vowel)] }

pub spec fn keeps_mergers(before: Speech, after: Speech) -> Bool {
  every a: Vowel {
    every b: Vowel {
      if before.voice(a) == before.voice(b) { after.voice(a) == after.voice(b) }
    }
  }
}

pub fn Speech.first() -> Speech {
  claim every vowel: Vowel {
    result.voice(vowel) == vowel and result.place(vowel) == vowel.hearth
  }

  voices: [Vowel; 6] = [:ee, :ay, :eye, :aw, :oh, :oo]
  var places = [Vowel.ee.hearth; 6]
  for at, vowel in voices { places[at] = vowel.hearth }
  Speech { voices, places }
}

pub fn Speech.voice(self, vowel: Vowel) -> Vowel { @voices[Int(vowel)] }

pub fn Speech.place(self, vowel: Vowel) -> Point { @places[Int(@voice(vowel))] }

// Returns the vowel whose old home this one is in now.
pub fn Speech.home(self, vowel: Vowel) -> Vowel { vowels.home_at(@place(vowel)) }

pub fn Speech.are_merged(self, a: Vowel, b: Vowel) -> Bool {
  // Merged vowels are made in one place, so nobody can tell them apart.
  claim if result { @place(a) == @place(b) }

  @voice(a) == @voice(b)
}

// Returns the vowels that haven't been swallowed.
pub fn Speech.survivors(self) -> List<Vowel> {
  claim every vowel: Vowel { result.has(vowel) == (@voice(vowel) == vowel) }

  Vowel.all.filter(vowel => @voice(vowel) == vowel)
}

// Moves the vowel, along with any that it has merged with.
pub fn Speech.move(edit self, vowel: Vowel, to: Point) {
  claim every other: Vowel {
    @place(other) == if @are_merged(vowel, other) { to } else { (old self).place(other) }
  }

  @places[Int(@voice(vowel))] = to
}

pub fn Speech.swallow(edit self, eater: Vowel, prey: Vowel) {
  claim every other: Vowel {
    @voice(other)
      == (old self).voice(if (old self).are_merged(prey, other) { eater } else { other })
  }

  (kept, lost) = (@voice(eater), @voice(prey))
  for edit voice in @voices {
    if voice == lost { voice = kept }
  }
}

test "a swallowed vowel goes wherever its eater goes, even into a third" {
  var speech = Speech.first()
  speech.swallow(:oh, :oo)
  speech.move(:oh, Vowel.ee.hearth)
  expect speech.home(:oo) == :ee
  expect not speech.are_merged(:oo, :ee)

  speech.swallow(:ay, :oh)
  expect speech.voice(:oo) == :ay and speech.home(:oo) == :ay
  expect speech.survivors() == [:ee, :ay, :eye, :aw]
}
