// The outline of a face in profile, cut away to show the inside of the mouth.
import ./vowels { Point }

pub type Part = sky | skin | nostril | lip | tooth | palate | tongue | hollow

data Shape { part: Part, corners: List<(Int, Int)> }

// Earlier shapes cover later ones. Corners may lie past the edge of the picture.
const shapes: List<Shape> = [
  shape(:tooth, "140,128 168,122 163,184 144,184"),
  shape(:tooth, "148,226 166,226 172,284 146,280"),
  shape(:nostril, "62,84 80,68 104,66 112,82 90,90"),
  shape(:palate, "490,76 552,104 552,160 542,178 528,164 524,124"),  // The uvula.
  shape(
    :tongue,
    "176,262 196,262 232,292 290,316 370,324 450,320 500,326 528,356 534,410 380,410 290,378 "
      + "220,336 184,296",
  ),
  shape(
    :hollow,
    "132,166 166,130 186,94 232,68 300,56 380,54 450,62 508,84 556,118 580,180 586,280 584,410 "
      + "400,410 180,290 132,236 124,200",
  ),
  shape(:lip, "98,116 72,136 72,154 98,168 140,176 144,140"),
  shape(:lip, "102,232 78,246 80,268 110,286 150,276 146,226"),
  shape(
    :palate,
    "138,130 160,84 216,48 296,32 384,30 460,38 524,62 576,102 602,174 608,280 606,410 400,410 "
      + "200,350 146,284",
  ),
  shape(
    :skin,
    "104,-10 62,30 26,62 24,80 46,96 94,102 98,130 140,166 140,236 108,282 116,304 96,334 98,372 "
      + "136,410 650,410 650,-10",
  ),
]

fn shape(part: Part, outline: Str) -> Shape {
  corners = outline.words().map(corner => {
    [x, y] = corner.split(',').filter_map(number => number.to_int()) else panic("expected x,y")
    (x, y)
  })

  Shape { part, corners }
}

pub fn part_at(point: Point) -> Part {
  shapes.first_where(each => encloses(each.corners, point))?.part else :sky
}

// A point is inside if a line drawn from it to the right crosses an odd number of edges.
fn encloses(corners: [(Int, Int)], point: Point) -> Bool {
  var is_inside = false
  for at, (x, y) in corners {
    (next_x, next_y) = corners[(at + 1) % corners.size]
    if (y > point.y) == (next_y > point.y) { continue }
    if point.x < x + (next_x - x) * (point.y - y) / (next_y - y) { is_inside = not is_inside }
  }

  is_inside
}
