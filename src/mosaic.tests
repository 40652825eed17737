import ./onlooker { name_columns, names_of }
import ./speech { Speech }

fn picture(story: History, season: Size) -> Text {
  Mosaic.new(80, 20, :plain).draw(story, season).text()
}

fn has_sparks(drawn: Str) -> Bool { drawn.has('*') or drawn.has('x') }

// Returns the column and row at which the text starts.
fn position(drawn: Str, text: Str) -> (Int, Int) {
  for row, line in drawn.lines() {
    if line.find_bytes(text) is some(column) { return (column, row) }
  }

  panic("it isn't drawn")
}

test "each vowel starts where the tongue makes it" {
  drawn = picture(History.invent(0), 0)
  (ee, oo, aw, eye) =
    (position(drawn, "EE"), position(drawn, "OO"), position(drawn, "AW"), position(drawn, "EYE"))
  expect position(drawn, "%").0 < ee.0 < oo.0  // The lips, then the front vowel, then the back.
  expect ee.1 < position(drawn, "AY").1 < eye.1
  expect oo.1 < position(drawn, "OH").1 < aw.1
}

test "tiles flicker while vowels nearly collide, and at no other time" {
  (story, mosaic) = (History.invent(u64(each(0..3))), Mosaic.new(80, 20, :plain))
  for season in 0..history.last_season by 7 {
    drawn = mosaic.draw(story, season).text()
    expect has_sparks(drawn) == pace.has_near_collision(story.seasons[season].speech)
  }
}

test "the only plus signs are those that join the names of merged vowels" {
  (story, mosaic) = (History.invent(each(u64(0), 49)), Mosaic.new(80, 20, :plain))
  for season in 0..history.last_season by 4 {
    mergers = 6 - story.seasons[season].speech.survivors().size
    expect mosaic.draw(story, season).text().count("+") == mergers
  }
}

test "the flickering tiles change from one season to the next" {
  scene = Scene.new(History.invent(0), 30)
  next = Scene { ..scene, season: 31 }
  expect Mosaic.new(80, 20, :plain).spots.count(spot => scene.tile(spot) != next.tile(spot)) > 10
}

test "a cluster carries the names of the vowels that it has swallowed" {
  expect picture(History.invent(0), 120).contains("OO+EE")
}

test "the picture can be drawn at any size, in any colors" (
  columns: u8,
  rows: u8,
  support: ColorSupport,
) {
  frame = Mosaic.new(columns, rows / 4, support).draw(History.invent(0), 30)
  expect frame.columns == columns and frame.rows == rows / 4
}

// The usual picture, and one whose tiles don't divide the mouth evenly.
const sizes: List<(Size, Size)> = [(80, 16), (113, 27)]

// Returns the place in the mouth that is in the middle of a tile, in a picture with this many.
fn point_at(column: Int, row: Int, columns: Int, rows: Int) -> Point {
  Point { x: (640 * column + 320) / columns, y: (400 * row + 200) / rows }
}

fn is_within(a: Point, b: Point, reach: Int) -> Bool { onlooker.squared_gap(a, b) <= reach * reach }

fn radius_of(vowel: Vowel, now: Speech) -> Int { 23 + 6 * names_of(vowel, now).size }

// Returns seasons from all through a history, with those in which a word is about to change or has.
fn seasons_to_look_at(story: History) -> List<Size> {
  List.filled_by(12, at => Size(100 * at + 50)) + onlooker.turning_points(story)
}

test "each cluster is drawn around the place where its vowel is, in its color, and nowhere else" {
  (story, (columns, rows)) = (History.invent(u64(each(0..3))), each(sizes))
  mosaic = Mosaic.new(columns, rows, :ansi16)
  for season in seasons_to_look_at(story) {
    now = story.seasons[season].speech
    discs = now.survivors().map(vowel => {
      (palette.color_of(vowel, :ansi16), now.place(vowel), radius_of(vowel, now))
    })

    for row, line in onlooker.cells(mosaic.draw(story, season)) {
      for column, cell in line {
        point = point_at(column, row, columns, rows)
        if cell.glyph == '@' {
          expect discs.any(((color, place, radius)) => {
            color == cell.style.color and is_within(point, place, radius + 1)
          })
        } else if not cell.style.reverse {
          expect not discs.any(((_, place, radius)) => is_within(point, place, radius))
        }
      }
    }
  }
}

test "flicker is in the colors of the crowded vowels, and a track in that of the one that passed" {
  (story, mosaic) = (History.invent(u64(each(0..3))), Mosaic.new(80, 16, :ansi16))
  var tracks = 0
  for season in seasons_to_look_at(story) {
    now = story.seasons[season].speech
    for row, line in onlooker.cells(mosaic.draw(story, season)) {
      for column, cell in line {
        if cell.glyph is not '*' | 'x' | ',' { continue }
        point = point_at(column, row, 80, 16)
        vowel = now.survivors()
            .first_where(each => palette.color_of(each, :ansi16) == cell.style.color)
          else panic("it has no vowel's color")
        if cell.glyph == ',' {
          recent = story.seasons[max(season - 24, 0)..season]
          expect recent.any(past => is_within(point, past.speech.place(vowel), 13))
          tracks += 1
        } else {
          expect Vowel.all.any(other => pace.nearly_collide(now, vowel, other))
          expect is_within(point, now.place(vowel), 90)
        }
      }
    }
  }

  expect tracks > 0
}

test "each cluster's name goes with it" {
  (story, (columns, rows)) = (History.invent(u64(each(0..2))), each(sizes))
  support = each(ColorSupport.ansi16, :true_color)
  mosaic = Mosaic.new(columns, rows, support)
  for season in seasons_to_look_at(story) {
    (now, lines) = (story.seasons[season].speech, onlooker.cells(mosaic.draw(story, season)))
    for vowel in now.survivors() {
      // A name only leaves its row when another is beside it.
      (place, own_row) = (now.place(vowel), now.place(vowel).y * rows / 400)
      is_crowded = now.survivors().any(other => {
        other != vowel
          and now.place(other).y * rows / 400 == own_row
          and (now.place(other).x - place.x).abs() < 56
      })

      row = lines.find_where(line => not name_columns(line, vowel, support).is_empty())
        else panic("it has no name")
      expect (row - own_row).abs() <= if is_crowded { 1 } else { 0 }

      name = name_columns(lines[row], vowel, support)
      expect name.map(column => "{lines[row][column].glyph}").join("")
        == names_of(vowel, now).join("+")
      middle = (name[0] + name[name.size - 1] + 1) * 320 / columns
      expect (middle - place.x).abs() <= 640 / columns
    }
  }
}

// Returns the picture with no face, whose teeth and nostril are letters too.
fn faceless(columns: Size, rows: Size) -> Mosaic {
  var mosaic = Mosaic.new(columns, rows, :ansi16)
  for edit spot in mosaic.spots { spot.tile = :seam }
  mosaic
}

// Every name has to be whole. From 30 by 7 up each cluster has its own, and in a roomy picture that
// is within a row of it.
fn expect_names(mosaic: Mosaic, story: History, season: Size) {
  now = story.seasons[season].speech
  seen = onlooker.names_in(mosaic.draw(story, season), with_homes: true)
  names = now.survivors().map(vowel => names_of(vowel, now).join("+"))
  homes = Vowel.all.map(home => home.letters.lower_ascii())
  for name in seen { expect names.has(name.text) or homes.has(name.text) }

  if mosaic.columns >= 30 and mosaic.rows >= 7 {
    for name in names { expect seen.any(each => each.text == name) }
  }

  is_cramped =
    (mosaic.columns < 40 or mosaic.rows < 10) and (mosaic.columns < 30 or mosaic.rows < 13)
  if is_cramped { return }
  for at, vowel in now.survivors() {
    own_row = now.place(vowel).y * mosaic.rows / 400
    expect seen.any(name => name.text == names[at] and (name.row - own_row).abs() <= 1)
  }
}

test "no name is garbled or lost in any near collision" {
  (story, (columns, rows)) =
    (History.invent(u64(each(0..8))), each((80, 16), (40, 10), (30, 13), (30, 7)))
  mosaic = faceless(columns, rows)
  for season, moment in story.seasons {
    if onlooker.is_tense(moment.speech) { expect_names(mosaic, story, season) }
  }
}

test "no name is garbled at any size" (seed: u64, columns: u8, rows: u8, first: u8) {
  (story, mosaic) = (History.invent(seed), faceless(columns % 100, rows % 20))
  for season in Int(first)..=history.last_season by 100 { expect_names(mosaic, story, season) }
}

test "in year 13 of seed 2, EYE and AW are side by side, and both names can be read" {
  drawn = Mosaic.new(80, 16, :plain).draw(History.invent(2), 53).text()
  expect drawn.contains("EYE") and drawn.contains("AW")
}

test "an old home that its vowel has left is named at its hearth" {
  story = History.invent(0)
  expect not picture(story, 0).contains("oh")
  expect position(picture(story, 120), "oh") == (58, 9)
}

// Returns whether the tile to the right of this one, or the one below it, is in another home.
fn is_before_a_border(column: Int, row: Int, columns: Int, rows: Int) -> Bool {
  home = onlooker.nearest_home(point_at(column, row, columns, rows))
  [(min(column + 1, columns - 1), row), (column, min(row + 1, rows - 1))].any(((x, y)) => {
    onlooker.nearest_home(point_at(x, y, columns, rows)) != home
  })
}

test "a seam runs along every border between two homes, and nowhere else" {
  (columns, rows) = each(sizes)
  for row, line in onlooker.cells(Mosaic.new(columns, rows, :plain).draw(History.invent(0), 0)) {
    for column, cell in line {
      is_inside = profile.part_at(point_at(column, row, columns, rows)) == :hollow
      expect (cell.glyph == '.') == (is_inside and is_before_a_border(column, row, columns, rows))
    }
  }
}

test "whenever a word changes, its cluster is seen to be on a seam" {
  (story, mosaic) = (History.invent(u64(each(0..8))), Mosaic.new(80, 16, :ansi16))
  at_rest = onlooker.cells(mosaic.draw(story, 0))
  for season in 1..story.seasons.size {
    (before, now) = (story.seasons[season - 1].speech, story.seasons[season].speech)
    for word in [story.warning.verb, story.warning.noun] {
      if word.heard(before).spelling == word.heard(now).spelling { continue }

      color = palette.color_of(now.voice(word.vowel), :ansi16)
      var is_on_seam = false
      for row, line in onlooker.cells(mosaic.draw(story, season)) {
        for column, cell in line {
          if cell.style.bold and cell.style.color == color and at_rest[row][column].glyph == '.' {
            is_on_seam = true
          }
        }
      }

      expect is_on_seam
    }
  }
}

data Stone { column: Int, row: Int, point: Point, color: Rgb }

// Returns the tiles inside the mouth that no name covers, as they are drawn in full color.
fn stones(mosaic: Mosaic, story: History, season: Size) -> List<Stone> {
  var all = List<Stone>()
  for line_number, line in onlooker.cells(mosaic.draw(story, season)) {
    for column, cell in line {
      if cell.glyph != '▀' { continue }
      for half, color in [cell.style.color, cell.style.background] {
        :rgb(red, green, blue) = color else panic("it isn't in full color")
        row = 2 * line_number + half
        point = point_at(column, row, mosaic.columns, 2 * mosaic.rows)
        all.push(Stone { column, row, point, color: Rgb { red, green, blue } })
      }
    }
  }

  all.filter(stone => profile.part_at(stone.point) == :hollow)
}

fn channels(color: Rgb) -> List<Int> { [Int(color.red), Int(color.green), Int(color.blue)] }

fn lightest(color: Rgb) -> Int { max(color.red, max(color.green, color.blue)) }

// Returns what is left of a color once its darkness and its paleness are taken away.
fn hue(color: Rgb) -> List<Int> {
  darkest = Int(min(color.red, min(color.green, color.blue)))
  channels(color).map(channel => 100 * (channel - darkest) / max(lightest(color) - darkest, 1))
}

// Returns the vowel whose color this is a shade of, or none if it is more like gold.
fn shade_of(color: Rgb) -> Vowel? {
  vowel = Vowel.all.min_by(each => hue_gap(color, palette.of(each))) else panic("no vowels")
  if hue_gap(color, palette.of(vowel)) < hue_gap(color, palette.gold) { vowel } else { none }
}

fn hue_gap(a: Rgb, b: Rgb) -> Int {
  (first, second) = (hue(a), hue(b))
  [0, 1, 2].sum(at => (first[at] - second[at]).abs())
}

fn clusters_over(point: Point, now: Speech, margin: Int) -> List<Vowel> {
  now.survivors()
    .filter(vowel => is_within(point, now.place(vowel), radius_of(vowel, now) + margin))
}

test "in full color, a cluster's tiles are bright, and in its own vowel's color" {
  (story, mosaic) = (History.invent(u64(each(0..2))), Mosaic.new(80, 16, :true_color))
  for season in 0..=history.last_season by 75 {
    (now, drawn) = (story.seasons[season].speech, stones(mosaic, story, season))
    var seen = Set<Vowel>()
    for stone in drawn {
      if clusters_over(stone.point, now, 0).is_empty() { continue }
      vowel = shade_of(stone.color) else panic("a cluster has a gold tile")
      expect clusters_over(stone.point, now, 1).has(vowel) and lightest(stone.color) >= 180
      seen.add(vowel)
    }

    expect seen == Set.of(now.survivors())
  }
}

test "in full color, the seams are gold and the ground between them is dark" {
  story = History.invent(0)
  for stone in stones(Mosaic.new(80, 16, :true_color), story, 0) {
    if not clusters_over(stone.point, Speech.first(), 1).is_empty() { continue }
    if is_before_a_border(stone.column, stone.row, 80, 32) {
      expect shade_of(stone.color) is none and lightest(stone.color) > 65
    } else {
      expect lightest(stone.color) <= 65
    }
  }
}

test "in full color, the tiles between two crowded vowels flicker brightly in both their colors" {
  (story, mosaic) = (History.invent(u64(each(0..3))), Mosaic.new(80, 16, :true_color))
  for season, moment in story.seasons {
    some(:crowds(intruder, tenant)) = moment.event else continue
    (a, b) = (moment.speech.place(intruder), moment.speech.place(tenant))
    middle = Point { x: (a.x + b.x) / 2, y: (a.y + b.y) / 2 }
    between = stones(mosaic, story, season).filter(stone => {
      is_within(stone.point, middle, 45) and clusters_over(stone.point, moment.speech, 1).is_empty()
    })

    lit = between.filter(stone => lightest(stone.color) >= 85)
    expect lit.size > between.size / 2
    expect [intruder, tenant].all(vowel => lit.any(stone => shade_of(stone.color) == vowel))

    next = stones(mosaic, story, season + 1)
    expect between.count(stone => next.has(stone)) < between.size / 2
  }
}

// Returns the color that a terminal shows when it is sent this one.
fn as_shown(color: Rgb, support: ColorSupport) -> Rgb {
  sent =
    tui.format_runs([tui.Run { text: "x", style: tui.Style { color: color.color() } }], support)
  match onlooker.cells(onlooker.terminal_after(sent, 1, 1))[0][0].style.color {
    :rgb(red, green, blue) => Rgb { red, green, blue }
    :numbered(number) if number >= 232 => rgb(0x010101 * (8 + 10 * (u32(number) - 232)))
    :numbered(number) if number >= 16 => {
      (levels, at) = ([u8(0), 95, 135, 175, 215, 255], Int(number) - 16)
      Rgb { red: levels[at / 36], green: levels[at / 6 % 6], blue: levels[at % 6] }
    }
    else => panic("it depends on the terminal's theme")
  }
}

test "with 256 colors, a seam isn't the same color as any of the ground" {
  var seams = Set<Rgb>(), ground = Set<Rgb>()
  for stone in stones(Mosaic.new(80, 16, :ansi256), History.invent(0), 0) {
    edit kind = if is_before_a_border(stone.column, stone.row, 80, 32) { seams } else { ground }
    kind.add(as_shown(stone.color, :ansi256))
  }

  expect not seams.has_any(ground)
}

// Returns the vowel whose color this is the most like, or none if it is gray.
fn vowel_like(color: Rgb, support: ColorSupport) -> Vowel? {
  if color.red == color.green == color.blue { return none }
  Vowel.all.min_by(vowel => hue_gap(color, as_shown(palette.of(vowel), support)))
}

test "as the terminal shows them, seams are gold, and a vowel's tiles are like it and no other" {
  (story, support) = (History.invent(u64(each(0..2))), each(ColorSupport.ansi256, :true_color))
  mosaic = Mosaic.new(80, 16, support)
  var drawn = Set<(Tile, Rgb)>()
  for season in 0..=history.last_season by 15 {
    scene = Scene.new(story, season)
    for stone in stones(mosaic, story, season) {
      drawn.add((scene.tile(mosaic.spots[80 * stone.row + stone.column]), stone.color))
    }
  }

  for (tile, color) in drawn {
    shown = as_shown(color, support)
    match tile {
      :ground(_) => expect lightest(shown) <= 65
      :seam => expect lightest(shown) > 65 and hue_gap(shown, palette.gold) <= 30
      :cluster(vowel, _) | :spark(vowel) | :track(vowel) =>
        expect lightest(shown) > 65 and vowel_like(shown, support) == vowel
      :face(_) => panic("only the hollow's tiles were read")
    }
  }
}
