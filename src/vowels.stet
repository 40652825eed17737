// The six long vowels, and the old homes in which the first speaker made them.

// The mouth is drawn in profile, with the lips on the left and the throat on the right.
pub const width = 640
pub const height = 400

pub type Across = Int where 0 <= it <= width
pub type Down = Int where 0 <= it <= height
pub data Point { x: Across, y: Down }

// Each vowel is named for how it first sounded. `hearth` is the middle of its old home.
pub table Vowel | letters: Str | hearth: Point {
  ee            | "EE"         | Point { x: 232, y: 128 }
  ay            | "AY"         | Point { x: 236, y: 226 }
  eye           | "EYE"        | Point { x: 324, y: 280 }
  aw            | "AW"         | Point { x: 436, y: 284 }
  oh            | "OH"         | Point { x: 470, y: 192 }
  oo            | "OO"         | Point { x: 398, y: 112 }
}

pub fn squared_distance(a: Point, b: Point) -> Int {
  // The claims about homes, clusters and near collisions all measure with this.
  claim result == (a.x - b.x).pow(2) + (a.y - b.y).pow(2)

  (a.x - b.x) * (a.x - b.x) + (a.y - b.y) * (a.y - b.y)
}

pub fn distance(a: Point, b: Point) -> Int { squared_distance(a, b).isqrt() }

// Returns the point that is `length` along the way to `target`, or the target if that is nearer.
// A negative length backs away.
pub fn step(from: Point, target: Point, length: Int) -> Point {
  whole = distance(from, target)
  if whole <= max(length, 0) { return target }
  Point {
    x: from.x + share(target.x - from.x, length, whole),
    y: from.y + share(target.y - from.y, length, whole),
  }
}

// Rounds to the nearest.
fn share(amount: Int, part: Int, whole: Int) -> Int {
  (2 * amount * part + whole).floor_div(2 * whole)
}

// Returns the vowel whose old home the point is in, which is what the first speaker would hear
// there. A point exactly on a border belongs to the vowel that is listed first.
pub fn home_at(point: Point) -> Vowel {
  claim every other: Vowel {
    squared_distance(point, result.hearth) <= squared_distance(point, other.hearth)
  }

  Vowel.all.min_by(vowel => squared_distance(point, vowel.hearth)) else panic("there are vowels")
}

test "each vowel starts in its own home" {
  vowel = each(Vowel.all)
  expect home_at(vowel.hearth) == vowel
}

test "a border belongs to one home, and the next step to the other" {
  expect home_at(Point { x: 234, y: 177 }) == :ee
  expect home_at(Point { x: 234, y: 178 }) == :ay
}

expect distance(Point { x: 1, y: 9 }, Point { x: 4, y: 5 }) == 5

test "a step goes toward its target or away, and never past it" {
  (from, target) = (Point { x: 100, y: 100 }, Point { x: 130, y: 60 })
  expect step(from, target, 5) == Point { x: 103, y: 96 }
  expect step(from, target, -5) == Point { x: 97, y: 104 }
  expect step(from, target, 51) == target
  expect step(target, target, -5) == target
}
