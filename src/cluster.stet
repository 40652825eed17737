// A vowel as the picture shows it: a disc of bright tiles, with a name.
import ./speech { Speech }
import ./vowels { Point, Vowel }

const lone_radius = 29

pub data Cluster { vowel: Vowel, place: Point, radius: Int, name: Text }

// A cluster grows with each vowel that it swallows, and carries their names.
pub fn Cluster.new(vowel: Vowel, now: Speech) -> Cluster {
  claim result.vowel == vowel and result.place == now.place(vowel)

  swallowed = Vowel.all.filter(other => other != vowel and now.are_merged(vowel, other))
  Cluster {
    vowel,
    place: now.place(vowel),
    radius: lone_radius + 6 * swallowed.size,
    name: vowel.letters + swallowed.map(other => "+{other.letters}").join(""),
  }
}

pub spec fn Cluster.reaches(self, point: Point) -> Bool {
  vowels.squared_distance(point, @place) <= @radius * @radius
}
