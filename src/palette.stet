// The colors: six bright glasses for the vowels, and gold, ivory, sky and dark for the rest.
import colors { ColorSupport }
import extra/tui
import ./chronicle { Ink, Span }
import ./speech { Speech }
import ./vowels { Vowel }

pub data Rgb { red: u8, green: u8, blue: u8 }

pub fn rgb(code: u32) -> Rgb {
  Rgb { red: u8.wrap(code >> 16), green: u8.wrap(code >> 8), blue: u8.wrap(code) }
}

pub type Percent = Int where 0 <= it <= 100

// Returns the color that is this much of the way to `other`.
pub fn Rgb.mix(self, other: Rgb, share: Percent) -> Rgb {
  Rgb {
    red: mix(@red, other.red, share),
    green: mix(@green, other.green, share),
    blue: mix(@blue, other.blue, share),
  }
}

fn mix(from: u8, to: u8, share: Percent) -> u8 {
  u8((Int(from) * (100 - share) + Int(to) * share) / 100)
}

pub fn Rgb.color(self) -> tui.Color { :rgb(@red, @green, @blue) }

pub const gold = rgb(0xd9b25f)
pub const ivory = rgb(0xf2e8d0)
pub const sky = rgb(0x0e2078)
pub const dark = rgb(0x0e0a14)  // This is the inside of the mouth, and every shadow.

// The second color is for a terminal with only 16, where the nearest might be another vowel's.
table glass(vowel: Vowel) -> (Rgb, tui.Color) {
  :ee  => (rgb(0x35e0e8), :cyan)
  :ay  => (rgb(0x6fe35a), :green)
  :eye => (rgb(0xffe23d), :yellow)
  :aw  => (rgb(0xff6a3d), :red)
  :oh  => (rgb(0xff6ad5), :magenta)
  :oo  => (rgb(0x7f95ff), :blue)
}

pub fn of(vowel: Vowel) -> Rgb { glass(vowel).0 }

// A terminal with 256 colors rounds most dark shades to gray. These are shades that it does have.
pub const dull_gold = rgb(0x875f00)

pub table dull(vowel: Vowel) -> Rgb {
  :ee  => rgb(0x008787)
  :ay  => rgb(0x008700)
  :eye => rgb(0x878700)
  :aw  => rgb(0xaf0000)
  :oh  => rgb(0x870087)
  :oo  => rgb(0x5f5faf)
}

// The color is nearer to this vowel's than to any other vowel's.
pub spec fn looks_like(color: Rgb, vowel: Vowel) -> Bool {
  every other: Vowel {
    other == vowel or squared_gap(color, of(vowel)) < squared_gap(color, of(other))
  }
}

spec fn squared_gap(a: Rgb, b: Rgb) -> Int {
  (red, green, blue) =
    (Int(a.red) - Int(b.red), Int(a.green) - Int(b.green), Int(a.blue) - Int(b.blue))
  red * red + green * green + blue * blue
}

pub spec fn brightness(color: Rgb) -> Int { max(color.red, max(color.green, color.blue)) }

pub fn has_rich_color(support: ColorSupport) -> Bool { support is :ansi256 | :true_color }

pub fn color_of(vowel: Vowel, support: ColorSupport) -> tui.Color {
  if has_rich_color(support) { of(vowel).color() } else { glass(vowel).1 }
}

// A vowel's ink is looked up as it is drawn, so even old news changes color after a merger.
pub fn style(ink: Ink, now: Speech, support: ColorSupport) -> tui.Style {
  claim if ink is :vowel(vowel) { result.color == color_of(now.voice(vowel), support) }

  match ink {
    :plain => tui.Style {}
    :faint => tui.Style { dim: true }
    :gold => tui.Style {
      color: if has_rich_color(support) { gold.color() } else { :usual },
      bold: true,
    }
    :vowel(vowel) => tui.Style { color: color_of(now.voice(vowel), support), bold: true }
  }
}

// Dark letters, cut into gold.
pub fn engraved(support: ColorSupport) -> tui.Style {
  if not has_rich_color(support) { return tui.Style { reverse: true, bold: true } }
  tui.Style { color: dark.color(), background: gold.color(), bold: true }
}

pub fn runs(line: [Span], now: Speech, support: ColorSupport) -> List<tui.Run> {
  claim result.size == line.size
  claim every at, span in line { result[at].text == span.text }
  claim every at, span in line {
    if span.ink is :vowel(vowel) {
      result[at].style.color == color_of(now.voice(vowel), support)
    }
  }

  line.map(span => tui.Run { text: span.text, style: style(span.ink, now, support) })
}

test "no two vowels are sent in the same color" {
  support = each(ColorSupport.ansi16, :ansi256, :true_color)
  sent = Vowel.all.map(vowel => {
    tui.format_runs(
      runs([Span { text: "x", ink: :vowel(vowel) }], Speech.first(), support),
      support,
    )
  })

  expect Set.of(sent).size == 6
}
