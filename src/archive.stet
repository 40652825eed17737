// The warnings themselves. Every verb has to make sense with every noun of its warning.
// Each word's readings are in the order EE, AY, EYE, AW, OH, OO.
import ./warnings { Reading, Warning, Word }

pub const all: List<Warning> = [boat, pool, flaw, line, tall, mule, coal, law]

// Seeds take the warnings in turn, so two seeds in a row never have the same one.
pub fn for_seed(seed: u64) -> read Warning { all[Int(seed % u64(all.size))] }

// The name may be in any case.
pub fn named(name: Str) -> read Warning? {
  all.first_where(warning => warning.name().equals_no_case_ascii(name))
}

// Returns the other warnings, starting with the next one. After the last comes the first.
pub fn others_after(warning: Warning) -> List<Warning> {
  at = all.find(warning) else panic("every warning is in the archive")
  all[at + 1..] + all[..at]
}

fn verb(spelling: Str, deed: Str) -> Reading { Reading { spelling, sense: deed } }

fn noun(spelling: Str, thing: Str, sequel: Str) -> Reading {
  Reading { spelling, sense: thing, sequel }
}

const boat = Warning {
  danger: "All that the village owns is in one boat, on a rope good for 300 years.",
  verb: Word {
    vowel: :eye,
    readings: [
      verb("MEANED", "is mean to _. The grammar troubles her, but one does not correct the dead."),
      verb("MANED", "fits _ with a long, flowing mane, and brushes it a hundred times."),
      verb("MIND", "sits down beside _ and minds it, unblinking, until dusk."),
      verb("MAUND", "looks it up, learns that to maund is to beg, and asks _ for spare change."),
      verb("MOANED", "kneels before _ and moans, on one note, for eleven hours."),
      verb("MOONED", "turns her back on _, bows low, and lifts the robes of office."),
    ],
  },
  noun: Word {
    vowel: :oh,
    readings: [
      noun("BEAT", "the beat of the village drum", "The drummer, a professional, plays on."),
      noun("BAIT", "a bucket of elderly bait", "The worms are visibly moved."),
      noun("BITE", "a bite that someone left in a pear", "The pear is later made a saint."),
      noun("BOUGHT", "all that was bought on Tuesday", "The shop will not take any of it back."),
      noun("BOAT", "the boat", "The boat takes it badly."),
      noun("BOOT", "one left boot", "The man in the boot asks if this will take long."),
    ],
  },
  disaster: "At the quay, the rope parts. All that they own sets off for Norway.",
}

const pool = Warning {
  danger: "Something lies under the village pool. In 300 years it will hatch.",
  verb: Word {
    vowel: :ee,
    readings: [
      verb("FLEE", "runs screaming from _, at a ceremonial pace."),
      verb("FLAY", "sets about flaying _ with the sacred butter knife."),
      verb("FLY", "ties a string to _ and runs up and down the hill, hoping for wind."),
      verb("FLAW", "gives _ one small flaw, so that the gods will not be jealous."),
      verb("FLOW", "tips _ into the stream, with instructions to flow."),
      verb("FLUE", "posts _ up the flue of the village hall."),
    ],
  },
  noun: Word {
    vowel: :oo,
    readings: [
      noun("PEEL", "a long piece of orange peel", "The rest of the orange is informed."),
      noun("PAIL", "the second-best pail", "The best pail is thought too good for religion."),
      noun("PILE", "the pile that nobody has dealt with", "By morning there is another pile."),
      noun("PAUL", "the nearest Paul", "Paul says that he is just glad to be included."),
      noun("POLE", "the maypole", "Several dancers are still attached."),
      noun("POOL", "a jugful of the pool", "The jug is oddly warm."),
    ],
  },
  disaster: "Everyone stays for the picnic. Behind them, on time, the pool hatches.",
}

const flaw = Warning {
  danger: "The great dam has a crack. Whoever looks for it can mend it in an hour.",
  verb: Word {
    vowel: :ee,
    readings: [
      verb("SEE", "pays a state visit to _, and has a good long look."),
      verb("SAY", "climbs on a barrel and says \"_\" until her voice gives out."),
      verb("SIGH", "sighs at _, more in sorrow than in anger."),
      verb("SAW", "saws _ in half before a hushed crowd."),
      verb("SEW", "sews _ to the village flag, in blanket stitch."),
      verb("SUE", "sues _, and loses."),
    ],
  },
  noun: Word {
    vowel: :aw,
    readings: [
      noun("FLEA", "a flea of good family", "The dog is compensated."),
      noun("FLAY", "the village flay", "The smith had to make one specially, by guesswork."),
      noun("FLY", "a passing fly", "The fly had only come in for the jam."),
      noun("FLAW", "a flaw in her own character", "Her mother suggests some others."),
      noun("FLOE", "a small ice floe", "A walrus waits to have it back."),
      noun("FLU", "this year's flu", "By Friday the whole village has shared in the blessing."),
    ],
  },
  disaster: "Nobody looks at the dam. The valley is now popular with divers.",
}

const line = Warning {
  danger: "The sea serpent wakes in 300 years. It will settle for a worm on a hook.",
  verb: Word {
    vowel: :ay,
    readings: [
      verb("BEAT", "challenges _ to a game of chess, and narrowly wins."),
      verb("BAIT", "taunts _ with remarks about its mother."),
      verb("BITE", "ties on the ancestral napkin and bites _."),
      verb("BOUGHT", "buys _ at twice the asking price, and backdates the receipt."),
      verb("BOAT", "takes _ for a nice row on the duck pond."),
      verb("BOOT", "takes a run-up of forty paces and kicks _."),
    ],
  },
  noun: Word {
    vowel: :eye,
    readings: [
      noun("LEAN", "the lean of the church tower", "The tower leans a little further away."),
      noun("LANE", "a quiet country lane", "Traffic is diverted."),
      noun("LINE", "the line outside the bakery", "Nobody gives up their place."),
      noun("LAWN", "the vicar's lawn", "The sign had only said to keep off it."),
      noun("LOAN", "a small business loan", "The bank follows events with interest."),
      noun("LOON", "a startled loon", "Its cry is haunting, and for once it has a reason."),
    ],
  },
  disaster: "The serpent wakes, finds no worm, and makes do with the lighthouse.",
}

const tall = Warning {
  danger: "The giants return in 300 years. Luckily, they will believe anything.",
  verb: Word {
    vowel: :oo,
    readings: [
      verb("FEEL", "warms her hands, asks permission, and feels _."),
      verb("FAIL", "sets _ a three-hour exam, and awards an F."),
      verb("FILE", "files _ under T, for The."),
      verb("FALL", "falls over _ three times, once for each century."),
      verb("FOAL", "puts _ to bed in clean straw, and sits up all night expecting a foal."),
      verb("FOOL", "puts on a false beard and tells _ that she is somebody else."),
    ],
  },
  noun: Word {
    vowel: :aw,
    readings: [
      noun("TEAL", "a small duck", "The duck had other plans for the day."),
      noun("TAIL", "the tail of the mayor's cow", "The rest of the cow has to come too."),
      noun("TILE", "a bathroom tile", "The tile bears it with a glazed look."),
      noun("TALL", "Big Susan", "Big Susan is five foot nine."),
      noun("TOLL", "the toll for the bridge", "It is still twopence."),
      noun("TOOL", "the village spanner", "All agree that it was a wrench."),
    ],
  },
  disaster: "The giants ask if this is the place to stamp on. Nobody thinks to lie.",
}

const mule = Warning {
  danger: "A very slow mule has set out for the Candle Fair, laden with gunpowder.",
  verb: Word {
    vowel: :aw,
    readings: [
      verb("STEAL", "steals _ in broad daylight, with a choir."),
      verb("STALE", "leaves _ out on the windowsill to go stale."),
      verb("STYLE", "gives _ a side parting and a silk cravat."),
      verb("STALL", "keeps _ talking for as long as she can."),
      verb("STOLE", "wears _ around her shoulders to the opera."),
      verb("STOOL", "fits _ with three legs, and sits down."),
    ],
  },
  noun: Word {
    vowel: :oo,
    readings: [
      noun("MEAL", "the bishop's lunch", "The bishop is left holding a fork."),
      noun("MAIL", "the morning mail", "It was mostly bills."),
      noun("MILE", "the last mile of the high road", "It is now hard to get anywhere."),
      noun("MALL", "a small shopping mall", "The shops stay open throughout."),
      noun("MOLE", "a mole", "The mole did not see it coming."),
      noun("MULE", "a mule", "It is the wrong mule."),
    ],
  },
  disaster: "The slow mule reaches the Candle Fair. It is heard in three counties.",
}

const coal = Warning {
  danger: "A nine-year winter comes in 300 years. There is just time to stock up.",
  verb: Word {
    vowel: :eye,
    readings: [
      verb("PEEL", "peels _, trying to get it all off in one piece."),
      verb("PALE", "whitewashes _, two coats."),
      verb("PILE", "makes a neat pile of _. It is not a high pile."),
      verb("PALL", "drapes _ in black velvet and says a few words."),
      verb("POLL", "asks _ about the next election, and puts down \"undecided\"."),
      verb("POOL", "lowers _ into the swimming pool, at the shallow end."),
    ],
  },
  noun: Word {
    vowel: :oh,
    readings: [
      noun("KEEL", "the keel of the ferry", "The ferry is using it at the time."),
      noun("KALE", "a single leaf of kale", "It is no worse than before."),
      noun("KYLE", "Kyle", "Kyle always knew that he was meant for something."),
      noun("CALL", "the call of the curlew", "The curlew does not call again."),
      noun("COAL", "the last lump of coal", "It is then put in a museum."),
      noun("COOL", "the coolest boy in the village", "He acts as if it were his idea."),
    ],
  },
  disaster: "It begins to snow. \"That won't settle,\" says the mayor.",
}

const law = Warning {
  danger: "By clause 9, the village goes to the geese in 300 years, unless it objects.",
  verb: Word {
    vowel: :oh,
    readings: [
      verb("KNEE", "gathers up her robes and knees _."),
      verb("NEIGH", "paws the ground, tosses her head, and neighs at _."),
      verb("NIGH", "draws nigh to _, and then, to be safe, a little nigher."),
      verb("GNAW", "gnaws _ from dawn until the evening bell."),
      verb("KNOW", "gets to know _ over a series of quiet dinners."),
      verb("NEW", "throws out _ and orders a new one, just the same."),
    ],
  },
  noun: Word {
    vowel: :aw,
    readings: [
      noun("LEE", "the sheltered side of the hill", "At least it is out of the wind."),
      noun("LEI", "a garland of tropical flowers", "It had to be sent for, and took six years."),
      noun("LIE", "the lie that she likes her aunt's soup", "Her aunt brings more soup."),
      noun("LAW", "the village constable", "He writes it all down."),
      noun("LOW", "an area of low pressure", "It moves off to the east."),
      noun("LOO", "the public lavatory", "A small voice says that it is occupied."),
    ],
  },
  disaster: "Nobody objects to clause 9. The geese take possession at noon.",
}
