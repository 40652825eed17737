// Large capitals, laid in the same tiles as the mouth.
import extra/tui

const tiles_high = 5

// Returns a letter's rows of tiles, from the top down.
table rows_of(letter: u8) -> Str {
  'A'  => ".##. #..# #### #..# #..#"
  'B'  => "###. #..# ###. #..# ###."
  'C'  => ".### #... #... #... .###"
  'D'  => "###. #..# #..# #..# ###."
  'E'  => "### #.. ##. #.. ###"
  'F'  => "### #.. ##. #.. #.."
  'G'  => ".### #... #.## #..# .###"
  'H'  => "#..# #..# #### #..# #..#"
  'I'  => "### .#. .#. .#. ###"
  'K'  => "#..# #.#. ##.. #.#. #..#"
  'L'  => "#.. #.. #.. #.. ###"
  'M'  => "#...# ##.## #.#.# #...# #...#"
  'N'  => "#..# ##.# #.## #..# #..#"
  'O'  => ".##. #..# #..# #..# .##."
  'P'  => "###. #..# ###. #... #..."
  'R'  => "###. #..# ###. #.#. #..#"
  'S'  => ".### #... .##. ...# ###."
  'T'  => "### .#. .#. .#. .#."
  'U'  => "#..# #..# #..# #..# .##."
  'W'  => "#...# #...# #.#.# ##.## #...#"
  'Y'  => "#.# #.# .#. .#. .#."
  ' '  => ". . . . ."
  else => panic("no warning has this letter")
}

// Returns how many rows of the terminal the letters take, with a margin of one tile above them.
pub fn height(scale: Size) -> Int { (tiles_high + 1) * scale / 2 }

// Returns the text in large letters, as rows of the terminal. Each tile is `scale` columns wide.
pub fn enlarge(text: [tui.Run], scale: Size) -> List<List<tui.Run>> {
  claim result.size == 3 * scale

  // Each word keeps its own color.
  claim every row in result {
    row.size == text.size and every at in 0..text.size { row[at].style == text[at].style }
  }

  List.filled_by(height(scale), row => text.map(run => {
    (upper, lower) = (strip(run.text, 2 * row / scale), strip(run.text, (2 * row + 1) / scale))
    blocks = List.filled_by(upper.size, at => block(upper[at], lower[at]).repeat(scale))
    tui.Run { text: blocks.join(""), style: run.style }
  }))
}

// Returns which tiles are set along one row of the text, where row 0 is the margin.
fn strip(text: Str, row: Int) -> List<Bool> {
  var tiles = List<Bool>()
  for letter in text.bytes {
    pattern = rows_of(letter).words().list()[max(row - 1, 0)]
    for tile in pattern.bytes { tiles.push(row > 0 and tile == '#') }
    tiles.push(false)
  }

  tiles
}

table block(upper: Bool, lower: Bool) -> Str {
  false | false => " "
  true  | false => "▀"
  false | true  => "▄"
  true  | true  => "█"
}

test "letters are five tiles high, under a margin" {
  rows = enlarge([tui.Run { text: "HI" }], 1).map(row => row[0].text)
  expect rows == ["▄  ▄ ▄▄▄ ", "█▄▄█  █  ", "█  █ ▄█▄ "]
}
