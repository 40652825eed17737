// The mouth laid in tiles, with the vowels on top.
import colors { ColorSupport }
import extra/tui
import ./cluster { Cluster }
import ./history { History }
import ./names
import ./pace
import ./palette { Percent, Rgb, dark, rgb }
import ./profile { Part }
import ./tiles { Noise, noise }
import ./vowels { Point, Vowel }

type Tile =
  | face(Part)
  | ground(home: Vowel)
  | seam                          // It marks the border between two homes.
  | track(Vowel)                  // The vowel has lately passed here.
  | spark(Vowel)                  // One of the tiles that flicker between two vowels.
  | cluster(Vowel, rim: Percent)  // `rim` goes from 0 in the middle to 100 at the edge.

// `grain` is a fixed random number, which makes each tile a slightly different shade.
data Spot { point: Point, tile: Tile, grain: Noise }

// The part of the picture that never moves. With rich color, a character is two tiles, one above
// the other. Otherwise it is one.
pub type Mosaic { columns: Size, rows: Size, support: ColorSupport, spots: List<Spot> }

const track_radius = 13

pub fn Mosaic.new(columns: Size, rows: Size, support: ColorSupport) -> Mosaic {
  tile_rows = if palette.has_rich_color(support) { rows * 2 } else { rows }
  var spots = List<Spot>()
  for row in 0..tile_rows {
    for column in 0..columns {
      point = middle_of(column, row, columns, tile_rows)
      right = middle_of(min(column + 1, columns - 1), row, columns, tile_rows)
      below = middle_of(column, min(row + 1, tile_rows - 1), columns, tile_rows)
      spots.push(Spot { point, tile: fixed_tile(point, right, below), grain: noise(column, row) })
    }
  }

  Mosaic { columns, rows, support, spots }
}

fn middle_of(column: Int, row: Int, columns: Int, rows: Int) -> Point {
  Point {
    x: (2 * column + 1) * vowels.width / (2 * columns),
    y: (2 * row + 1) * vowels.height / (2 * rows),
  }
}

fn fixed_tile(point: Point, right: Point, below: Point) -> Tile {
  // Inside the mouth, a tile is a seam exactly if either of those neighbors is in another home.
  spec is_at_border = [right, below].any(next => vowels.home_at(next) != vowels.home_at(point))
  claim (result is :seam) == (profile.part_at(point) == :hollow and is_at_border)
  claim if result is :ground(home) { home == vowels.home_at(point) }

  part = profile.part_at(point)
  if part != :hollow { return :face(part) }
  home = vowels.home_at(point)
  if vowels.home_at(right) == home and vowels.home_at(below) == home {
    :ground(home)
  } else {
    :seam
  }
}

// All that moves, in one season.
data Scene {
  season: Size,
  clusters: List<Cluster>,
  quarrels: List<(Cluster, Cluster)>,
  footprints: List<(Vowel, Point)>,
}

fn Scene.new(story: History, season: Size) -> Scene {
  // Every vowel has a cluster in its color at the place where it is made, and there are no others.
  spec speech = story.seasons[season].speech
  claim every vowel: Vowel {
    any cluster in result.clusters {
      cluster.vowel == speech.voice(vowel) and cluster.place == speech.place(vowel)
    }
  }

  claim every cluster in result.clusters {
    cluster.vowel == speech.voice(cluster.vowel) and cluster.place == speech.place(cluster.vowel)
  }

  now = story.seasons[season].speech
  clusters = now.survivors().map(vowel => Cluster.new(vowel, now))
  var quarrels = List<(Cluster, Cluster)>(), footprints = List<(Vowel, Point)>()
  for at, cluster in clusters {
    for other in clusters[..at] {
      if pace.nearly_collide(now, cluster.vowel, other.vowel) { quarrels.push((cluster, other)) }
    }

    for past in max(season - 24, 0)..season by 2 {
      footprints.push((cluster.vowel, story.seasons[past].speech.place(cluster.vowel)))
    }
  }

  Scene { season, clusters, quarrels, footprints }
}

fn Scene.tile(self, spot: Spot) -> Tile {
  // Nothing hides a cluster except another one.
  claim if @clusters.any(cluster => cluster.reaches(spot.point)) { result is :cluster(_, _) }

  for cluster in @clusters {
    rim = 100 * vowels.squared_distance(spot.point, cluster.place)
      / (cluster.radius * cluster.radius)
    if rim <= 100 { return :cluster(cluster.vowel, rim) }
  }

  if spot.tile is :face(_) { return spot.tile }
  for (a, b) in @quarrels {
    between = Point { x: (a.place.x + b.place.x) / 2, y: (a.place.y + b.place.y) / 2 }
    if vowels.squared_distance(spot.point, between) < 50 * 50 {
      match noise(spot.grain, @season) % 5 {
        0 | 1 => return :spark(a.vowel)
        2 | 3 => return :spark(b.vowel)
        else => {}
      }
    }
  }

  for (vowel, place) in @footprints {
    if vowels.squared_distance(spot.point, place) < track_radius * track_radius {
      return :track(vowel)
    }
  }

  spot.tile
}

// Each part has a stone, and a character and a color for a terminal that can't show the stone.
table material(part: Part) -> (Rgb, Str, tui.Color) {
  :sky     => (palette.sky, " ", :usual)
  :skin    => (rgb(0xe6ac70), ":", :usual)
  :nostril => (rgb(0x6a2414), "o", :usual)
  :lip     => (rgb(0xd4242c), "%", :red)
  :tooth   => (palette.ivory, "H", :white)
  :palate  => (rgb(0x8c1c24), "=", :red)
  :tongue  => (rgb(0xd8687a), "~", :red)
  :hollow  => (dark, " ", :usual)
}

// The tiles are laid in curved courses around the mouth, light and dark by turns.
fn is_in_dark_course(point: Point) -> Bool {
  vowels.distance(point, Point { x: 350, y: 220 }) / 20 % 2 == 0
}

fn Scene.stone(self, spot: Spot, support: ColorSupport) -> Rgb {
  // A cluster's tiles can't be taken for another vowel's.
  claim if @tile(spot) is :cluster(vowel, _) { palette.looks_like(result, vowel) }

  // The flickering tiles and the seams stand out from the ground.
  claim if @tile(spot) is :ground(_) { palette.brightness(result) <= 65 }
  claim if @tile(spot) is :seam { palette.brightness(result) >= 66 }
  claim if @tile(spot) is :spark(_) { palette.brightness(result) >= 85 }

  white = rgb(0xffffff)
  shade = spot.grain % 20
  match @tile(spot) {
    :face(:sky) if tiles.is_star(spot.grain) => palette.gold
    :face(part) if part is :skin | :sky and is_in_dark_course(spot.point) =>
      material(part).0.mix(dark, 16 + shade)
    :face(part) => material(part).0.mix(dark, shade)
    :ground(home) => dark.mix(palette.of(home), 10 + shade / 2)
    :seam if support is :ansi256 => palette.dull_gold
    :seam => dark.mix(palette.gold, 26 + shade)
    :track(vowel) if support is :ansi256 => palette.dull(vowel)
    :track(vowel) => dark.mix(palette.of(vowel), 30 + shade)
    :spark(vowel) => match noise(@season, spot.grain) % 4 {
      0 => palette.of(vowel).mix(white, 75)
      _ if support is :ansi256 => palette.dull(vowel)
      else => dark.mix(palette.of(vowel), 35 + shade)
    }
    :cluster(vowel, rim) => {
      // With 256 colors, a darker rim would be rounded halfway to another vowel's color.
      shadow = if support is :ansi256 { 0 } else { rim / 6 }
      palette.of(vowel).mix(dark, shadow).mix(white, noise(spot.grain, @season / 6) % 22)
    }
  }
}

fn Scene.character(self, spot: Spot, support: ColorSupport) -> (Str, tui.Style) {
  match @tile(spot) {
    :face(part) => (material(part).1, tui.Style { color: material(part).2, dim: true })
    :ground(_) => (" ", tui.Style {})
    :seam => (".", tui.Style { dim: true })
    :track(vowel) => (",", tui.Style { color: palette.color_of(vowel, support) })
    :spark(vowel) => (
      ["*", "*", "x"][noise(@season, spot.grain) % 3],  // A + could pass for part of a name.
      tui.Style { color: palette.color_of(vowel, support) },
    )
    :cluster(vowel, _) => ("@", tui.Style { color: palette.color_of(vowel, support), bold: true })
  }
}

pub fn Mosaic.draw(self, story: History, season: Size) -> tui.Frame {
  scene = Scene.new(story, season)
  var frame = tui.Frame.new((@columns, @rows))
  for row in 0..@rows {
    for column in 0..@columns {
      (character, style) = if palette.has_rich_color(@support) {
        upper = scene.stone(@spots[2 * row * @columns + column], @support)
        lower = scene.stone(@spots[(2 * row + 1) * @columns + column], @support)
        tiles.two_tiles(upper, lower)
      } else {
        scene.character(@spots[row * @columns + column], @support)
      }

      frame.put(column, row, character, style)
    }
  }

  names.write(edit frame, scene.clusters, @support)
  frame
}
