// Looks for a strip's colors and letters, on the export dialog's canvas or in a downloaded PNG. An
// `origin` is the offset of a layer.
import codec
import test_tabs { BrowserTab, TestColor, css }
import ./grid { Point }
import ./png_reader { Png }
import ./shapes { Color, Label }

pub fn red_at(tab: BrowserTab, origin: Point, x: Int, y: Int) -> Int {
  tab.color_at(css("#strip"), F64(origin.x + x), F64(origin.y + y)).r
}

pub fn has_ink(tab: BrowserTab, origin: Point, word: Label, letter: Int) -> Bool {
  spots_across(origin, word, letter)
    .any(((x, y)) => is_near(tab.color_at(css("#strip"), x, y), word.color))
}

// The file has two pixels for each of the strip's.
pub fn png_has_ink(png: Png, origin: Point, word: Label, letter: Int) -> Bool {
  spots_across(origin, word, letter)
    .any(((x, y)) => is_near(png.color_at(doubled(x), doubled(y)), word.color))
}

fn doubled(number: F64) -> Int {
  (2.0 * number).floor().to_int() else panic("it's on the strip")
}

// Where to look for one letter of a word. In a monospace font, each is 0.6 of its size wide.
fn spots_across(origin: Point, word: Label, letter: Int) -> List<(F64, F64)> {
  width = 0.6 * F64(word.size)
  whole = width * F64(word.text.char_count())
  lead = match word.align {
    :start => 0.0
    :middle => whole / 2.0
    :end => whole
  }

  left = F64(origin.x + word.at.x) - lead + width * F64(letter)
  var spots = List<(F64, F64)>()
  for y in word.baseline() - 4..word.baseline() {
    for part in 0..12 {
      spots.push((left + width * F64(part) / 12.0, F64(origin.y + y)))
    }
  }

  spots
}

// The edge of a letter is blended with what's behind it.
pub fn is_near(seen: TestColor, color: Color) -> Bool {
  hex: Str = color.css
  wanted = codec.from_hex(hex[1..]) else panic("a color is written in hex")
  every i, level in [seen.r, seen.g, seen.b] { (level - Int(wanted[i])).abs() <= 40 }
}
