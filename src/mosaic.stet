// The mouth laid in tiles, with the vowels on top.
import colors { ColorSupport }
import extra/tui
import ./history { History }
import ./pace
import ./palette { Percent, Rgb, dark, rgb }
import ./profile { Part }
import ./speech { Speech }
import ./tiles { Noise, noise }
import ./vowels { Point, Vowel }

type Tile =
  | face(Part)
  | ground(home: Vowel)
  | seam                          // It marks the border between two homes.
  | track(Vowel)                  // The vowel has lately passed here.
  | spark(Vowel)                  // One of the tiles that flicker between two vowels.
  | cluster(Vowel, rim: Percent)  // `rim` goes from 0 in the middle to 100 at the edge.

// `grain` is a fixed random number, which makes each tile a slightly different shade.
data Spot { point: Point, tile: Tile, grain: Noise }

// The part of the picture that never moves. With rich color, a character is two tiles, one above
// the other. Otherwise it is one.
pub type Mosaic { columns: Size, rows: Size, support: ColorSupport, spots: List<Spot> }

const cluster_radius = 29
const track_radius = 13

pub fn Mosaic.new(columns: Size, rows: Size, support: ColorSupport) -> Mosaic {
  tile_rows = if palette.has_rich_color(support) { rows * 2 } else { rows }
  var spots = List<Spot>()
  for row in 0..tile_rows {
    for column in 0..columns {
      point = middle_of(column, row, columns, tile_rows)
      right = middle_of(min(column + 1, columns - 1), row, columns, tile_rows)
      below = middle_of(column, min(row + 1, tile_rows - 1), columns, tile_rows)
      spots.push(Spot { point, tile: fixed_tile(point, right, below), grain: noise(column, row) })
    }
  }

  Mosaic { columns, rows, support, spots }
}

fn middle_of(column: Int, row: Int, columns: Int, rows: Int) -> Point {
  Point {
    x: (2 * column + 1) * vowels.width / (2 * columns),
    y: (2 * row + 1) * vowels.height / (2 * rows),
  }
}

fn fixed_tile(point: Point, right: Point, below: Point) -> Tile {
  // Inside the mouth, a tile is a seam exactly if either of those neighbors is in another home.
  spec is_at_border = [right, below].any(next => vowels.home_at(next) != vowels.home_at(point))
  claim (result is :seam) == (profile.part_at(point) == :hollow and is_at_border)
  claim if result is :ground(home) { home == vowels.home_at(point) }

  part = profile.part_at(point)
  if part != :hollow { return :face(part) }
  home = vowels.home_at(point)
  if vowels.home_at(right) == home and vowels.home_at(below) == home {
    :ground(home)
  } else {
    :seam
  }
}

// All that moves, in one season.
data Cluster { vowel: Vowel, place: Point, radius: Int, name: Text }

data Scene {
  season: Size,
  clusters: List<Cluster>,
  quarrels: List<(Cluster, Cluster)>,
  footprints: List<(Vowel, Point)>,
}

fn Scene.new(story: History, season: Size) -> Scene {
  // Every vowel has a cluster in its color at the place where it is made, and there are no others.
  spec speech = story.seasons[season].speech
  claim every vowel: Vowel {
    any cluster in result.clusters {
      cluster.vowel == speech.voice(vowel) and cluster.place == speech.place(vowel)
    }
  }

  claim every cluster in result.clusters {
    cluster.vowel == speech.voice(cluster.vowel) and cluster.place == speech.place(cluster.vowel)
  }

  now = story.seasons[season].speech
  clusters = now.survivors().map(vowel => cluster_of(vowel, now))
  var quarrels = List<(Cluster, Cluster)>(), footprints = List<(Vowel, Point)>()
  for at, cluster in clusters {
    for other in clusters[..at] {
      if pace.nearly_collide(now, cluster.vowel, other.vowel) { quarrels.push((cluster, other)) }
    }

    for past in max(season - 24, 0)..season by 2 {
      footprints.push((cluster.vowel, story.seasons[past].speech.place(cluster.vowel)))
    }
  }

  Scene { season, clusters, quarrels, footprints }
}

// A cluster grows with each vowel that it swallows, and carries their names.
fn cluster_of(vowel: Vowel, now: Speech) -> Cluster {
  claim result.vowel == vowel and result.place == now.place(vowel)

  swallowed = Vowel.all.filter(other => other != vowel and now.are_merged(vowel, other))
  Cluster {
    vowel,
    place: now.place(vowel),
    radius: cluster_radius + 6 * swallowed.size,
    name: vowel.letters + swallowed.map(other => "+{other.letters}").join(""),
  }
}

spec fn Cluster.reaches(self, point: Point) -> Bool {
  vowels.squared_distance(point, @place) <= @radius * @radius
}

fn Scene.tile(self, spot: Spot) -> Tile {
  // Nothing hides a cluster except another one.
  claim if @clusters.any(cluster => cluster.reaches(spot.point)) { result is :cluster(_, _) }

  for cluster in @clusters {
    rim = 100 * vowels.squared_distance(spot.point, cluster.place)
      / (cluster.radius * cluster.radius)
    if rim <= 100 { return :cluster(cluster.vowel, rim) }
  }

  if spot.tile is :face(_) { return spot.tile }
  for (a, b) in @quarrels {
    between = Point { x: (a.place.x + b.place.x) / 2, y: (a.place.y + b.place.y) / 2 }
    if vowels.squared_distance(spot.point, between) < 50 * 50 {
      match noise(spot.grain, @season) % 5 {
        0 | 1 => return :spark(a.vowel)
        2 | 3 => return :spark(b.vowel)
        else => {}
      }
    }
  }

  for (vowel, place) in @footprints {
    if vowels.squared_distance(spot.point, place) < track_radius * track_radius {
      return :track(vowel)
    }
  }

  spot.tile
}

// Each part has a stone, and a character and a color for a terminal that can't show the stone.
table material(part: Part) -> (Rgb, Str, tui.Color) {
  :sky     => (palette.sky, " ", :usual)
  :skin    => (rgb(0xe6ac70), ":", :usual)
  :nostril => (rgb(0x6a2414), "o", :usual)
  :lip     => (rgb(0xd4242c), "%", :red)
  :tooth   => (palette.ivory, "H", :white)
  :palate  => (rgb(0x8c1c24), "=", :red)
  :tongue  => (rgb(0xd8687a), "~", :red)
  :hollow  => (dark, " ", :usual)
}

// The tiles are laid in curved courses around the mouth, light and dark by turns.
fn is_in_dark_course(point: Point) -> Bool {
  vowels.distance(point, Point { x: 350, y: 220 }) / 20 % 2 == 0
}

fn Scene.stone(self, spot: Spot, support: ColorSupport) -> Rgb {
  // A cluster's tiles can't be taken for another vowel's.
  claim if @tile(spot) is :cluster(vowel, _) { palette.looks_like(result, vowel) }

  // The flickering tiles and the seams stand out from the ground.
  claim if @tile(spot) is :ground(_) { palette.brightness(result) <= 65 }
  claim if @tile(spot) is :seam { palette.brightness(result) >= 66 }
  claim if @tile(spot) is :spark(_) { palette.brightness(result) >= 85 }

  white = rgb(0xffffff)
  shade = spot.grain % 20
  match @tile(spot) {
    :face(:sky) if tiles.is_star(spot.grain) => palette.gold
    :face(part) if part is :skin | :sky and is_in_dark_course(spot.point) =>
      material(part).0.mix(dark, 16 + shade)
    :face(part) => material(part).0.mix(dark, shade)
    :ground(home) => dark.mix(palette.of(home), 10 + shade / 2)
    :seam if support is :ansi256 => palette.dull_gold
    :seam => dark.mix(palette.gold, 26 + shade)
    :track(vowel) if support is :ansi256 => palette.dull(vowel)
    :track(vowel) => dark.mix(palette.of(vowel), 30 + shade)
    :spark(vowel) => match noise(@season, spot.grain) % 4 {
      0 => palette.of(vowel).mix(white, 75)
      _ if support is :ansi256 => palette.dull(vowel)
      else => dark.mix(palette.of(vowel), 35 + shade)
    }
    :cluster(vowel, rim) => {
      // With 256 colors, a darker rim would be rounded halfway to another vowel's color.
      shadow = if support is :ansi256 { 0 } else { rim / 6 }
      palette.of(vowel).mix(dark, shadow).mix(white, noise(spot.grain, @season / 6) % 22)
    }
  }
}

fn Scene.character(self, spot: Spot, support: ColorSupport) -> (Str, tui.Style) {
  match @tile(spot) {
    :face(part) => (material(part).1, tui.Style { color: material(part).2, dim: true })
    :ground(_) => (" ", tui.Style {})
    :seam => (".", tui.Style { dim: true })
    :track(vowel) => (",", tui.Style { color: palette.color_of(vowel, support) })
    :spark(vowel) => (
      ["*", "*", "x"][noise(@season, spot.grain) % 3],  // A + could pass for part of a name.
      tui.Style { color: palette.color_of(vowel, support) },
    )
    :cluster(vowel, _) => ("@", tui.Style { color: palette.color_of(vowel, support), bold: true })
  }
}

pub fn Mosaic.draw(self, story: History, season: Size) -> tui.Frame {
  scene = Scene.new(story, season)
  var frame = tui.Frame.new((@columns, @rows))
  for row in 0..@rows {
    for column in 0..@columns {
      if palette.has_rich_color(@support) {
        upper = scene.stone(@spots[2 * row * @columns + column], @support)
        lower = scene.stone(@spots[(2 * row + 1) * @columns + column], @support)
        both = tiles.two_tiles(upper, lower)
        frame.put(column, row, both.text, both.style)
      } else {
        (character, style) = scene.character(@spots[row * @columns + column], @support)
        frame.put(column, row, character, style)
      }
    }
  }

  @add_labels(edit frame, scene)
  frame
}

// Names each cluster, and then each old home whose hearth isn't hidden by one.
fn Mosaic.add_labels(self, edit frame: tui.Frame, scene: Scene) {
  is_rich = palette.has_rich_color(@support)
  var labels = @cluster_labels(scene.clusters)
  for home in Vowel.all {
    if scene.clusters.any(
      cluster => vowels.distance(cluster.place, home.hearth) < cluster.radius + 16
    ) {
      continue
    }

    style = tui.Style {
      color: dark.mix(palette.of(home), 60).color(),
      background: dark.mix(palette.of(home), 12).color(),
    }

    name = Name {
      text: home.letters.lower_ascii(),
      at: home.hearth,
      style: if is_rich { style } else { tui.Style { dim: true } },
    }

    if @usual_label(name, labels) is some(label) { labels.push(label) }
  }

  for label in labels { frame.put(label.column, label.row, label.text, label.style) }
}

// A name belongs at a place in the mouth, and a label is where it is written in the picture.
data Name { text: Text, at: Point, style: tui.Style }
data Label { column: Int, row: Int, text: Text, style: tui.Style }

// Two labels with no gap between them would be read as one.
fn Label.touches(self, other: Label) -> Bool {
  @row == other.row
    and @column <= other.column + other.text.size
    and other.column <= @column + @text.size
}

// Names that are crowded out are placed last, so that they don't crowd out any others.
fn Mosaic.cluster_labels(self, clusters: [Cluster]) -> List<Label> {
  // With a row for each cluster, every name that isn't wider than the picture is written.
  claim if clusters.size <= @rows {
    every cluster in clusters {
      if 0 < cluster.name.size <= @columns { result.any(label => label.text == cluster.name) }
    }
  }

  // Each label is wholly in the picture, and touches no other.
  claim every at, label in result {
    0 <= label.row < @rows
      and 0 <= label.column
      and label.column + label.text.size <= @columns
      and every other in result[..at] {
        other.row != label.row
          or other.column + other.text.size < label.column
          or label.column + label.text.size < other.column
      }
  }

  var labels = List<Label>(), crowded_out = List<Name>()
  for cluster in clusters {
    name = @name_of(cluster)
    if @usual_label(name, labels) is some(label) {
      labels.push(label)
    } else {
      crowded_out.push(name)
    }
  }

  for done, name in crowded_out {
    invariant labels.size + crowded_out.size - done <= clusters.size
    invariant every cluster in clusters {
      if clusters.size <= @rows and 0 < cluster.name.size <= @columns {
        labels.any(label => label.text == cluster.name)
          or crowded_out[done..].any(rest => rest.text == cluster.name)
      }
    }

    if @nearest_label(name, labels) is some(label) { labels.push(label) }
  }

  labels
}

fn Mosaic.name_of(self, cluster: Cluster) -> Name {
  color = palette.color_of(cluster.vowel, @support)
  style = if palette.has_rich_color(@support) {
    tui.Style { color: dark.color(), background: color, bold: true }
  } else {
    tui.Style { color, reverse: true, bold: true }
  }

  Name { text: cluster.name, at: cluster.place, style }
}

// All of a label has to be in the picture, since part of a name could be taken for another.
fn Mosaic.has_room_for(self, label: Label, others: [Label]) -> Bool {
  0 <= label.column <= @columns - label.text.size
    and 0 <= label.row < @rows
    and not others.any(other => label.touches(other))
}

// A label that would touch another steps a row up or down, whichever is nearer.
fn Mosaic.usual_label(self, name: Name, others: [Label]) -> Label? {
  claim if result is some(label) { label.text == name.text and @has_room_for(label, others) }

  Name { text, at, style } = name
  column = (2 * at.x * @columns / vowels.width - text.size + 1) / 2
  own_row = at.y * @rows / vowels.height
  nearer = if at.y * @rows % vowels.height < vowels.height / 2 { -1 } else { 1 }
  for row in [own_row, own_row + nearer, own_row - nearer] {
    label = Label { column, row, text, style }
    if @has_room_for(label, others) { return label }
  }

  none
}

// Returns none if there is no room anywhere in the picture.
fn Mosaic.nearest_label(self, name: Name, others: [Label]) -> Label? {
  claim if result is some(label) { label.text == name.text and @has_room_for(label, others) }
  claim if others.size < @rows and 0 < name.text.size <= @columns { result is not none } by {
    some_row_is_empty(others, @rows)
  }

  var free = List<Label>()
  for row in 0..@rows {
    invariant every label in free { label.text == name.text and @has_room_for(label, others) }
    invariant if free.is_empty() and 0 < name.text.size <= @columns {
      every above in 0..row { others.any(other => other.row == above) }
    }

    for column in 0..@columns {
      invariant if free.is_empty() and name.text.size <= @columns and column > 0 {
        others.any(other => other.row == row)
      }

      label = Label { column, row, text: name.text, style: name.style }
      if @has_room_for(label, others) { free.push(label) }
    }
  }

  free.min_by(label => vowels.squared_distance(name.at, @middle_of_label(label)))
}

proof fn some_row_is_empty(labels: [Label], rows: Size) {
  claim if every row in 0..rows { labels.any(label => label.row == row) } {
    labels.size >= rows
  } by {
    pigeonhole(range_list(0, rows), row => row, labels.map(label => label.row))
  }
}

fn Mosaic.middle_of_label(self, label: Label) -> Point {
  Point {
    x: (2 * label.column + label.text.size) * vowels.width / (2 * @columns),
    y: (2 * label.row + 1) * vowels.height / (2 * @rows),
  }
}
