// How fast time passes. It slows whenever two vowels nearly collide.
import ./speech { Speech }
import ./vowels { Vowel }

// Two clusters nearly collide when their middles are nearer than this. No two hearths are.
pub const near = 80

pub const usual_season = 50ms
const slow_season = 160ms

pub fn nearly_collide(now: Speech, a: Vowel, b: Vowel) -> Bool {
  not now.are_merged(a, b) and vowels.squared_distance(now.place(a), now.place(b)) < near * near
}

pub fn has_near_collision(now: Speech) -> Bool {
  Vowel.all.any(a => Vowel.all.any(b => nearly_collide(now, a, b)))
}

// Returns how long a season stays on the screen.
pub fn season_length(now: Speech) -> Duration {
  spec is_tense = any a: Vowel {
    any b: Vowel {
      now.voice(a) != now.voice(b) and vowels.squared_distance(now.place(a), now.place(b)) < 80 * 80
    }
  }

  claim if is_tense { result >= usual_season * 3 } else { result == usual_season }

  if has_near_collision(now) { slow_season } else { usual_season }
}

expect season_length(Speech.first()) == usual_season

test "time slows for two vowels that are close, until they merge" {
  var now = Speech.first()
  now.move(:oh, vowels.Point { x: 398 + 80, y: 112 })
  expect season_length(now) == 50ms
  now.move(:oh, vowels.Point { x: 398 + 79, y: 112 })
  expect season_length(now) == 160ms
  now.swallow(:oh, :oo)
  expect season_length(now) == 50ms
}
