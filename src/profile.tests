import ./history { History }
import ./vowels { Vowel }

test "the mouth is open, with a lip above and below" {
  down_the_front = [50, 145, 200, 255, 350].map(y => part_at(Point { x: 100, y: vowels.Down(y) }))
  expect down_the_front == [:skin, :lip, :sky, :lip, :skin]
}

test "no vowel is ever pushed out of the hollow of the mouth" (seed: u64) {
  for season in History.invent(seed).seasons {
    for vowel in season.speech.survivors() { expect part_at(season.speech.place(vowel)) == :hollow }
  }
}
