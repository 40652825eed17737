fn picture(story: History, season: Size) -> Text {
  Mosaic.new(80, 20, :plain).draw(story, season).text()
}

fn has_sparks(drawn: Str) -> Bool { drawn.has('*') or drawn.has('x') }

// Returns the column and row at which the text starts.
fn position(drawn: Str, text: Str) -> (Int, Int) {
  for row, line in drawn.lines() {
    if line.find_bytes(text) is some(column) { return (column, row) }
  }

  panic("it isn't drawn")
}

test "each vowel starts where the tongue makes it" {
  drawn = picture(History.invent(0), 0)
  (ee, oo, aw, eye) =
    (position(drawn, "EE"), position(drawn, "OO"), position(drawn, "AW"), position(drawn, "EYE"))
  expect position(drawn, "%").0 < ee.0 < oo.0  // The lips, then the front vowel, then the back.
  expect ee.1 < position(drawn, "AY").1 < eye.1
  expect oo.1 < position(drawn, "OH").1 < aw.1
}

test "tiles flicker while vowels nearly collide, and at no other time" {
  (story, mosaic) = (History.invent(u64(each(0..3))), Mosaic.new(80, 20, :plain))
  for season in 0..history.last_season by 7 {
    drawn = mosaic.draw(story, season).text()
    expect has_sparks(drawn) == pace.has_near_collision(story.seasons[season].speech)
  }
}

test "the flickering tiles change from one season to the next" {
  scene = Scene.new(History.invent(0), 30)
  next = Scene { ..scene, season: 31 }
  expect Mosaic.new(80, 20, :plain).spots.count(spot => scene.tile(spot) != next.tile(spot)) > 10
}

test "a cluster carries the names of the vowels that it has swallowed" {
  expect picture(History.invent(0), 120).contains("OO+EE")
}

test "the picture can be drawn at any size, in any colors" (
  columns: u8,
  rows: u8,
  support: ColorSupport,
) {
  frame = Mosaic.new(columns, rows / 4, support).draw(History.invent(0), 30)
  expect frame.columns == columns and frame.rows == rows / 4
}
