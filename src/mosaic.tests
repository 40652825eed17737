import ./onlooker { Cell }

fn picture(story: History, season: Size) -> Text {
  Mosaic.new(80, 20, :plain).draw(story, season).text()
}

fn has_sparks(drawn: Str) -> Bool { drawn.has('*') or drawn.has('x') }

// Returns the column and row at which the text starts.
fn position(drawn: Str, text: Str) -> (Int, Int) {
  for row, line in drawn.lines() {
    if line.find_bytes(text) is some(column) { return (column, row) }
  }

  panic("it isn't drawn")
}

test "each vowel starts where the tongue makes it" {
  drawn = picture(History.invent(0), 0)
  (ee, oo, aw, eye) =
    (position(drawn, "EE"), position(drawn, "OO"), position(drawn, "AW"), position(drawn, "EYE"))
  expect position(drawn, "%").0 < ee.0 < oo.0  // The lips, then the front vowel, then the back.
  expect ee.1 < position(drawn, "AY").1 < eye.1
  expect oo.1 < position(drawn, "OH").1 < aw.1
}

test "tiles flicker while vowels nearly collide, and at no other time" {
  (story, mosaic) = (History.invent(u64(each(0..3))), Mosaic.new(80, 20, :plain))
  for season in 0..history.last_season by 7 {
    drawn = mosaic.draw(story, season).text()
    expect has_sparks(drawn) == pace.has_near_collision(story.seasons[season].speech)
  }
}

test "the flickering tiles change from one season to the next" {
  scene = Scene.new(History.invent(0), 30)
  next = Scene { ..scene, season: 31 }
  expect Mosaic.new(80, 20, :plain).spots.count(spot => scene.tile(spot) != next.tile(spot)) > 10
}

test "a cluster carries the names of the vowels that it has swallowed" {
  expect picture(History.invent(0), 120).contains("OO+EE")
}

test "the picture can be drawn at any size, in any colors" (
  columns: u8,
  rows: u8,
  support: ColorSupport,
) {
  frame = Mosaic.new(columns, rows / 4, support).draw(History.invent(0), 30)
  expect frame.columns == columns and frame.rows == rows / 4
}

// The usual picture, and one whose tiles don't divide the mouth evenly.
const sizes: List<(Size, Size)> = [(80, 16), (113, 27)]

// Returns the place in the mouth that is in the middle of a tile, in a picture with this many.
fn point_at(column: Int, row: Int, columns: Int, rows: Int) -> Point {
  Point { x: (640 * column + 320) / columns, y: (400 * row + 200) / rows }
}

fn is_within(a: Point, b: Point, reach: Int) -> Bool { onlooker.squared_gap(a, b) <= reach * reach }

// The vowel's own name comes first, and then those of the vowels that it has swallowed.
fn names_of(vowel: Vowel, now: Speech) -> List<Text> {
  others = Vowel.all.filter(other => other != vowel and now.voice(other) == vowel)
  [Text(vowel.label)] + others.map(other => Text(other.label))
}

fn radius_of(vowel: Vowel, now: Speech) -> Int { 23 + 6 * names_of(vowel, now).size }

// Returns seasons from all through a history, with those in which a word is about to change or has.
fn seasons_to_look_at(story: History) -> List<Size> {
  List.filled_by(12, at => Size(100 * at + 50)) + onlooker.turning_points(story)
}

test "each cluster is drawn around the place where its vowel is, in its color, and nowhere else" {
  (story, (columns, rows)) = (History.invent(u64(each(0..3))), each(sizes))
  mosaic = Mosaic.new(columns, rows, :ansi16)
  for season in seasons_to_look_at(story) {
    now = story.seasons[season].speech
    discs = now.survivors().map(vowel => {
      (palette.color_of(vowel, :ansi16), now.place(vowel), radius_of(vowel, now))
    })

    for row, line in onlooker.cells(mosaic.draw(story, season)) {
      for column, cell in line {
        point = point_at(column, row, columns, rows)
        if cell.glyph == '@' {
          expect discs.any(((color, place, radius)) => {
            color == cell.style.color and is_within(point, place, radius + 1)
          })
        } else if not cell.style.reverse {
          expect not discs.any(((_, place, radius)) => is_within(point, place, radius))
        }
      }
    }
  }
}

// Returns the columns of the cells that are printed on the vowel's color, which spell its name.
fn name_columns(line: [Cell], vowel: Vowel, support: ColorSupport) -> List<Int> {
  color = palette.color_of(vowel, support)
  List.filled_by(line.size, column => column).filter(column => {
    Cell { glyph, style } = line[column]
    glyph != '▀' and color == if style.reverse { style.color } else { style.background }
  })
}

test "each cluster's name goes with it" {
  (story, (columns, rows)) = (History.invent(u64(each(0..2))), each(sizes))
  support = each(ColorSupport.ansi16, :true_color)
  mosaic = Mosaic.new(columns, rows, support)
  for season in seasons_to_look_at(story) {
    (now, lines) = (story.seasons[season].speech, onlooker.cells(mosaic.draw(story, season)))
    for vowel in now.survivors() {
      // Two names that are side by side on one row may overlap.
      (place, row) = (now.place(vowel), now.place(vowel).y * rows / 400)
      is_overlapped = now.survivors().any(other => {
        other != vowel
          and now.place(other).y * rows / 400 == row
          and (now.place(other).x - place.x).abs() < 56
      })

      if is_overlapped { continue }

      name = name_columns(lines[row], vowel, support)
      expect name.map(column => "{lines[row][column].glyph}").join("")
        == names_of(vowel, now).join("+")
      middle = (name[0] + name[name.size - 1] + 1) * 320 / columns
      expect (middle - place.x).abs() <= 640 / columns
    }
  }
}

test "an old home that its vowel has left is named at its hearth" {
  story = History.invent(0)
  expect not picture(story, 0).contains("oh")
  expect position(picture(story, 120), "oh") == (58, 9)
}

// Returns whether the tile to the right of this one, or the one below it, is in another home.
fn is_before_a_border(column: Int, row: Int, columns: Int, rows: Int) -> Bool {
  home = onlooker.nearest_home(point_at(column, row, columns, rows))
  [(min(column + 1, columns - 1), row), (column, min(row + 1, rows - 1))].any(((x, y)) => {
    onlooker.nearest_home(point_at(x, y, columns, rows)) != home
  })
}

test "a seam runs along every border between two homes, and nowhere else" {
  (columns, rows) = each(sizes)
  for row, line in onlooker.cells(Mosaic.new(columns, rows, :plain).draw(History.invent(0), 0)) {
    for column, cell in line {
      is_inside = profile.part_at(point_at(column, row, columns, rows)) == :hollow
      expect (cell.glyph == '.') == (is_inside and is_before_a_border(column, row, columns, rows))
    }
  }
}

test "whenever a word changes, its cluster is seen to be on a seam" {
  (story, mosaic) = (History.invent(u64(each(0..8))), Mosaic.new(80, 16, :ansi16))
  at_rest = onlooker.cells(mosaic.draw(story, 0))
  for season in 1..story.seasons.size {
    (before, now) = (story.seasons[season - 1].speech, story.seasons[season].speech)
    for word in [story.warning.verb, story.warning.noun] {
      if word.heard(before).spelling == word.heard(now).spelling { continue }

      color = palette.color_of(now.voice(word.vowel), :ansi16)
      var is_on_seam = false
      for row, line in onlooker.cells(mosaic.draw(story, season)) {
        for column, cell in line {
          if cell.style.bold and cell.style.color == color and at_rest[row][column].glyph == '.' {
            is_on_seam = true
          }
        }
      }

      expect is_on_seam
    }
  }
}
