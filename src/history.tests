test "a seed always invents the same history, and the next seed another" (seed: u64) {
  expect History.invent(seed) == History.invent(seed)
  expect History.invent(seed).seasons != History.invent(seed +% 8).seasons
}

test "the warning leaves as it was meant, and arrives as something else" (seed: u64) {
  story = History.invent(seed)
  expect story.warning.text(story.seasons[0].speech) == story.warning.first_text()
  expect story.warning.text(story.last_speech()) != story.warning.first_text()
}

test "time has slowed by the time that a vowel flees, and before one is swallowed" (seed: u64) {
  seasons = History.invent(seed).seasons
  for at, season in seasons {
    if season.event is some(:crowds(_, _)) | some(:flees(_, _, _)) | some(:swallows(_, _)) {
      expect seasons[at - 1..=at].any(
        moment => pace.season_length(moment.speech) > pace.usual_season
      )
    }
  }
}

test "a history takes between one and two minutes to watch" (seed: u64) {
  length = History.invent(seed).seasons.sum(season => pace.season_length(season.speech).ms())
  expect 60_000 <= length <= 120_000
}

test "enough drafts are kept that no seed has to try for long" {
  warning = each(archive.all)
  kept = List.filled_by(100, seed => seed).count(seed => {
    seasons = draft(warning, random.new(seed))
    warning.is_garbled(seasons[last_season].speech) and is_worth_watching(warning, seasons)
  })

  expect kept >= 10
}
