// What all tiles have in common, in the mouth and in the ending's ornaments.
import extra/tui
import ./palette { Rgb }

pub type Noise = Int where 0 <= it < 1000

// Returns a number that looks random, but depends only on the two that are given.
pub fn noise(a: Int, b: Int) -> Noise {
  mixed = (u64.wrap(a) *% 0x9e3779b97f4a7c15) ^ (u64.wrap(b) *% 0xc2b2ae3d27d4eb4f)
  Int((((mixed ^ (mixed >> 29)) *% 0xbf58476d1ce4e5b9) >> 32) % 1000)
}

// A few of the sky's tiles are gold.
pub fn is_star(grain: Noise) -> Bool { grain < 22 }

// With rich color, a character is two tiles, one above the other.
pub fn two_tiles(upper: Rgb, lower: Rgb) -> (Str, tui.Style) {
  ("▀", tui.Style { color: upper.color(), background: lower.color() })
}
