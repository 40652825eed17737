test "every home has two ways out" {
  home = each(Vowel.all)
  expect routes.count(route => route.from == home) >= 2
}

test "with nobody restless, nothing moves" (seed: u64) {
  var shift = Shift.new(random.new(seed))
  for _ in 0..100 { expect shift.advance([]) is none }
  expect Vowel.all.all(vowel => shift.speech.place(vowel) == vowel.hearth)
}

test "a crowded vowel soon flees or is swallowed, and nobody else does" (seed: u64) {
  var shift = Shift.new(random.new(seed)), crowded: Vowel? = none, quiet_seasons = 0
  for _ in 0..1200 {
    event = shift.advance(Vowel.all) else {
      quiet_seasons += 1
      expect quiet_seasons < 120
      continue
    }

    quiet_seasons = 0
    match event {
      :flees(vowel, _, _) | :swallows(_, vowel) => expect crowded.take() == vowel
      :crowds(_, tenant) => expect replace(edit crowded, tenant) is none
      :creeps(_, _) | :drifts(_, _) | :settles(_, _) => expect crowded is none
    }
  }
}

test "vowels never jump, and end up in homes of their own" (seed: u64) {
  var shift = Shift.new(random.new(seed))
  for season in 0..3000 {
    before = shift.speech
    _ = shift.advance(if season < 600 { Vowel.all } else { [] })
    for vowel in Vowel.all {
      expect vowels.distance(before.place(vowel), shift.speech.place(vowel)) <= 10
    }

    if shift.phase is :resting(0) {
      survivors = shift.speech.survivors()
      expect Set.of(survivors.map(vowel => shift.speech.home(vowel))).size == survivors.size
    }
  }
}
