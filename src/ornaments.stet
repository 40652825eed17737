// The tiles that decorate the ending: bands of sky, and the gold edges of the deed.
import colors { ColorSupport }
import extra/tui
import ./palette { Rgb, dark }
import ./tiles { noise }

// Returns the rows of a band of the same night sky that is behind the face.
pub fn frieze(columns: Size, rows: Size, support: ColorSupport) -> List<List<tui.Run>> {
  List.filled_by(rows, row => List.filled_by(columns, column => {
    if palette.has_rich_color(support) {
      run_of(frieze_stone(column, 2 * row, rows), frieze_stone(column, 2 * row + 1, rows))
    } else {
      tui.Run { text: ["/", "\\"][(column + row) % 2], style: tui.Style { dim: true } }
    }
  }))
}

// Its courses are chevrons, which meet at the middle row of tiles.
fn frieze_stone(column: Int, row: Int, middle: Int) -> Rgb {
  grain = noise(column, row + 1)
  if tiles.is_star(grain) { return palette.gold }
  is_dark = (column + (2 * (row - middle) + 1).abs() / 2) / 3 % 2 == 0
  palette.sky.mix(dark, grain % 20 + if is_dark { 32 } else { 0 })
}

// Returns a row of gold tiles.
pub fn gilding(columns: Size, support: ColorSupport) -> List<tui.Run> {
  if not palette.has_rich_color(support) {
    return [tui.Run { text: "-".repeat(columns), style: palette.engraved(support) }]
  }

  List.filled_by(columns, column => run_of(gold_leaf(column, 0), gold_leaf(column, 1)))
}

fn gold_leaf(column: Int, row: Int) -> Rgb {
  palette.gold.mix(dark, noise(column, row) % 20 + (column + row) % 2 * 20)
}

fn run_of(upper: Rgb, lower: Rgb) -> tui.Run {
  (text, style) = tiles.two_tiles(upper, lower)
  tui.Run { text, style }
}
