import ./speech { Speech }
import ./vowels { Point, Vowel }

fn speech_with(warning: Warning, verb_home: Vowel, noun_home: Vowel) -> Speech {
  var speech = Speech.first()
  speech.move(warning.verb.vowel, verb_home.hearth)
  speech.move(warning.noun.vowel, noun_home.hearth)
  speech
}

test "each warning starts as it was meant" {
  expect all.map(warning => warning.text(Speech.first())) == [
    "MIND THE BOAT",
    "FLEE THE POOL",
    "SEE THE FLAW",
    "BAIT THE LINE",
    "FOOL THE TALL",
    "STALL THE MULE",
    "PILE THE COAL",
    "KNOW THE LAW",
  ]
}

test "each warning is named for its noun, in any case" {
  names = ["boat", "POOL", "Flaw", "linE", "tall", "mule", "coal", "law"]
  for at, name in names { expect named(name)?.danger == all[at].danger }
  expect named(each("", "goat", "boot", "boa", "boats", " boat", "mind")) is none
}

test "after law comes boat" {
  expect others_after(coal) == [law, boat, pool, flaw, line, tall, mule]
}

test "BOAT becomes BOOT at the border, and later BEAT, in its own vowel's color" {
  var speech = Speech.first()
  speech.move(:oh, Point { x: 434, y: 152 })
  expect boat.text(speech) == "MIND THE BOAT"

  speech.move(:oh, Point { x: 434, y: 151 })
  expect boat.noun.heard(speech) == warnings.Heard { spelling: "BOOT", wears: :oh }

  speech.move(:oh, Vowel.ee.hearth)
  expect boat.noun.heard(speech) == warnings.Heard { spelling: "BEAT", wears: :oh }
}

test "a word whose vowel is swallowed wears the eater's color" {
  var speech = Speech.first()
  speech.swallow(:oo, :oh)
  expect boat.noun.heard(speech) == warnings.Heard { spelling: "BOOT", wears: :oo }
}

test "the deed joins the verb that was heard to the noun that was heard" {
  expect flaw.deed(speech_with(flaw, :oo, :eye)) == "sues a passing fly, and loses."
}

test "wherever the words land, there is a whole sentence and a sequel" {
  for warning in all {
    for verb_home in Vowel.all {
      for noun_home in Vowel.all {
        speech = speech_with(warning, verb_home, noun_home)
        expect warning.verb.reading(speech).sense.count("_") == 1
        expect warning.deed(speech).ends_with(".")
        expect warning.noun.reading(speech).sequel.ends_with(".")
        expect warning.is_garbled(speech) == (warning.text(speech) != warning.first_text())
      }
    }
  }
}

// This catches a reading that is listed under the wrong home.
table ways_to_spell(home: Vowel) -> Str {
  :ee  => "EE EA"
  :ay  => "AY AI EI ANE ALE"
  :eye => "IND ITE ILE INE IE IGH LY YLE"
  :aw  => "AW AU OUGH ALL"
  :oh  => "OA OW OE OLE OLL SEW"
  :oo  => "OO UE LU ULE NEW"
}

test "each reading is spelled with its home's vowel" {
  home = each(Vowel.all)
  for warning in all {
    for word in [warning.verb, warning.noun] {
      spelling = word.readings[Int(home)].spelling
      expect ways_to_spell(home).words().any(way => spelling.contains(way))
    }
  }
}
