// mosaic.tests reads the names in the pictures of real histories.
import ./onlooker { Cell, NameSeen, name_columns, names_of }
import ./speech { Speech }

// Vowels that are all near one place, which may be anywhere. Few histories crowd them as badly.
data Crowd { corner: Point, offsets: [(u8, u8); 6], mergers: Mergers }
type Mergers = List<(Vowel, Vowel)> where it.size <= 3

fn Crowd.speech(self) -> Speech {
  var now = Speech.first()
  for at, vowel in Vowel.all {
    (across, down) = @offsets[at]
    now.move(vowel, Point { x: min(@corner.x + across, 640), y: min(@corner.y + down, 399) })
  }

  for (eater, prey) in @mergers { now.swallow(eater, prey) }
  now
}

// Returns a picture with nothing in it but the names.
fn names_alone(columns: Size, rows: Size, now: Speech) -> tui.Frame {
  var frame = tui.Frame.new((columns, rows))
  write(edit frame, now.survivors().map(vowel => Cluster.new(vowel, now)), :ansi16)
  frame
}

// Returns whether a name would be in the picture here, with a gap between it and any other.
fn is_free(line: [Cell], start: Int, size: Int, own_columns: [Int]) -> Bool {
  start + size <= line.size and List.filled_by(size + 2, at => start - 1 + at).all(column => {
    own_columns.has(column) or (line.get(column)?.glyph else ' ') == ' '
  })
}

// Returns the square of the distance from a place to the middle of a name that starts in this cell.
fn gap_from(place: Point, start: Int, row: Int, name: Str, frame: tui.Frame) -> Int {
  x = (2 * start + name.size) * 320 / frame.columns
  onlooker.squared_gap(place, Point { x, y: (400 * row + 200) / frame.rows })
}

// The smallest mouth on a screen of 30 by 24 is the one that --scroll prints, which is 30 by 7.
test "however the vowels crowd, each has its whole name in its color, as near as there is room" (
  crowd: Crowd,
  more_columns: u8,
  more_rows: u8,
) {
  now = crowd.speech()
  for (columns, rows) in [(30, 7), (30, 13), (30 + Int(more_columns), 7 + Int(more_rows) % 40)] {
    frame = names_alone(columns, rows, now)
    (lines, seen) = (onlooker.cells(frame), onlooker.names_in(frame, with_homes: true))
    for vowel in now.survivors() {
      (name, place) = (names_of(vowel, now).join("+"), now.place(vowel))
      [NameSeen { row, .. }] = seen.filter(each => each.text == name) else panic("{name} is lost")
      own = name_columns(lines[row], vowel, :ansi16)
      expect own.size == name.size

      // It is in its cluster's column and within a row of it, or else nowhere free is nearer.
      middle = (2 * own[0] + name.size) * 320 / columns
      if (middle - place.x).abs() <= 640 / columns and (row - place.y * rows / 400).abs() <= 1 {
        continue
      }

      gap = gap_from(place, own[0], row, name, frame)
      for other_row, line in lines {
        for start in 0..columns {
          if is_free(line, start, name.size, if other_row == row { own } else { [] }) {
            expect gap_from(place, start, other_row, name, frame) >= gap
          }
        }
      }
    }
  }
}
