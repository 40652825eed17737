import ./onlooker

test "a seed always invents the same history, and the next seed another" (seed: u64) {
  expect History.invent(seed) == History.invent(seed)
  expect History.invent(seed).seasons != History.invent(seed +% 8).seasons
}

test "the warning leaves as it was meant, and arrives as something else" (seed: u64) {
  story = History.invent(seed)
  expect story.warning.text(story.seasons[0].speech) == story.warning.first_text()
  expect story.warning.text(story.last_speech()) != story.warning.first_text()
}

test "time has slowed by the time that a vowel flees, and before one is swallowed" (seed: u64) {
  seasons = History.invent(seed).seasons
  for at, season in seasons {
    if season.event is some(:crowds(_, _)) | some(:flees(_, _, _)) | some(:swallows(_, _)) {
      expect seasons[at - 1..=at].any(
        moment => pace.season_length(moment.speech) > pace.usual_season
      )
    }
  }
}

test "a history takes between one and two minutes to watch" (seed: u64) {
  length = History.invent(seed).seasons.sum(season => pace.season_length(season.speech).ms())
  expect 60_000 <= length <= 120_000
}

test "enough drafts are kept that no seed has to try for long" {
  warning = each(archive.all)
  kept = List.filled_by(100, seed => seed).count(seed => {
    seasons = draft(warning, random.new(seed))
    warning.is_garbled(seasons[last_season].speech) and is_worth_watching(warning, seasons)
  })

  expect kept >= 10
}

fn spellings(story: History, word: warnings.Word) -> List<Text> {
  var all = story.seasons.map(season => word.heard(season.speech).spelling)
  all.dedup()
  all
}

test "seed 0 is the spec's: BOAT wavers into BOOT, and later BEAT" {
  story = History.invent(0)
  expect spellings(story, story.warning.noun)[..7]
    == ["BOAT", "BOOT", "BOAT", "BOOT", "BEAT", "BOOT", "BEAT"]
}

// People pass seeds to each other, so a change that gives one another history has to be deliberate.
test "the seeds take the warnings in turn, and keep the endings that they have always had" {
  told = List.filled_by(9, seed => {
    story = History.invent(u64(seed))
    "{story.warning.first_text()}: {story.warning.text(story.last_speech())}"
  })

  expect told == [
    "MIND THE BOAT: MOANED THE BOUGHT",
    "FLEE THE POOL: FLOW THE POOL",
    "SEE THE FLAW: SAY THE FLOE",
    "BAIT THE LINE: BITE THE LANE",
    "FOOL THE TALL: FALL THE TEAL",
    "STALL THE MULE: STYLE THE MEAL",
    "PILE THE COAL: POOL THE COAL",
    "KNOW THE LAW: NEIGH THE LEI",
    "MIND THE BOAT: MIND THE BAIT",
  ]
}

test "every history has four flights, one or two mergers, and three spellings of each word" {
  for seed in 0..200 {
    story = History.invent(u64(seed))
    expect story.seasons.count(season => season.event is some(:flees(_, _, _))) >= 4
    expect 4 <= story.last_speech().survivors().size <= 5
    for word in [story.warning.verb, story.warning.noun] {
      expect Set.of(spellings(story, word)).size >= 3
    }
  }
}

// Drafts with no merger are too rare for a run of seeds to show that they are refused.
test "a draft that lacks only a merger isn't kept" {
  story = History.invent(0)
  expect is_worth_watching(story.warning, story.seasons)

  unmerged = story.seasons.map(season => {
    if season.event is some(:swallows(_, _)) { Season { ..season, event: none } } else { season }
  })

  expect not is_worth_watching(story.warning, unmerged)
}

test "every event is something that the vowels are seen to do" (seed: u64) {
  seasons = History.invent(seed).seasons
  for at in 1..seasons.size {
    (before, now) = (seasons[at - 1].speech, seasons[at].speech)
    is_merger = seasons[at].event is some(:swallows(_, _))
    expect now.survivors().size == before.survivors().size - if is_merger { 1 } else { 0 }

    event = seasons[at].event else continue
    next = seasons[at + 1..].first_where(season => season.event is not none)
    match event {
      :creeps(vowel, home) | :drifts(vowel, home) | :flees(vowel, home, _) => {
        expect now.home(vowel) != home
        arrival = next else panic("it never arrives")
        expect arrival.speech.home(vowel) == home
        is_taken = Vowel.all.any(other => now.home(other) == home)
        if event is not :flees(_, _, _) { expect is_taken == (event is :creeps(_, _)) }
      }
      :crowds(intruder, tenant) => {
        expect not now.are_merged(intruder, tenant)
        expect onlooker.squared_gap(now.place(intruder), now.place(tenant)) < 80 * 80
      }
      :swallows(eater, prey) => expect before.voice(prey) != eater and now.voice(prey) == eater
      :settles(vowel, home) => expect now.home(vowel) == home
    }
  }
}

test "another warning goes through the same seasons, unless it would arrive unchanged" (seed: u64) {
  story = History.invent(seed)
  expect story.with_warning(story.warning) == story
  for warning in archive.all {
    arrived = onlooker.warning_to_see(warning, story.seasons[1200].speech, :plain)
    is_unchanged = arrived.map(word => word.text).join(" ") == warning.first_text()
    retold = story.with_warning(warning)
    expect (retold is none) == is_unchanged
    if retold is some(other) {
      expect other.warning == warning and other.seed == seed and other.seasons == story.seasons
    }
  }
}

test "seed 4 would hand down BAIT THE LINE unchanged, and no other warning" {
  story = History.invent(4)
  unchanged = archive.all.filter(warning => story.with_warning(warning) is none)
  expect unchanged.map(warning => warning.first_text()) == ["BAIT THE LINE"]
}

test "the next warning goes round all that arrive changed, in their order" (seed: u64) {
  tellings = onlooker.tellings(seed)
  for at, story in tellings {
    expect story.with_next_warning().0 == tellings[(at + 1) % tellings.size]
  }
}

test "going once round, every warning is either told or passed over, in its turn" (seed: u64) {
  first = History.invent(each(seed, 27, 496))
  var story = copy first, met = List<Warning>()
  for _ in onlooker.tellings(first.seed) {
    (next, passed_over) = story.with_next_warning()
    met += passed_over + [next.warning]
    story = next
  }

  expect met == List.filled_by(8, turn => archive.all[(Int(first.seed % 8) + 1 + turn) % 8])
}

// No seed below 10,000 comes to this, so the last season is made up.
test "if every other warning would arrive unchanged, the next one is the present one" {
  var arrival = Speech.first(), story = History.invent(3)
  arrival.swallow(:ee, :ay)  // Only BAIT has this vowel.
  story.seasons[last_season].speech = arrival
  expect story.with_next_warning() == (story, archive.all[4..] + archive.all[..3])
}
