// Capitals that are drawn with a round pen, so they're smooth at any size. Each takes the same
// room.
import ./marks { Coat, Mark, Place, Shape }
import ./palette

// Characters are designed on this grid, from the top left. A few hang below it.
const grid_width = 8
const grid_height = 12
const grid_descent = 3

const lines_per_bend = 12

// How many pixels the pen travels down a capital. With under 6, some characters look alike.
pub type FontSize = Int where it >= min_size
pub const min_size = 6

// Its measures are whole pixels, so that small letters are crisp.
pub data Font { size: FontSize }

fn Font.pen(self) -> Int { (@size + 2) / 7 }
fn Font.half_width(self) -> Int { @size / 3 }
fn Font.gap(self) -> Int { (@size + 2) / 5 }

pub fn Font.advance(self) -> Int { 2 * @half_width() + @pen() + @gap() }
pub fn Font.width_of(self, characters: Int) -> Int { characters * @advance() - @gap() }
pub fn Font.capital_height(self) -> Int { @size + @pen() }

// This includes what hangs below the capitals, and a gap.
pub fn Font.line_height(self) -> Int {
  @capital_height() + (@size * grid_descent).ceil_div(grid_height) + @gap()
}

// Black text, whose first character has its top left at this pixel.
pub fn Font.write(self, text: Str, left: Int, top: Int) -> Mark {
  radius = F64(@pen()) / 2.0
  var shape = Shape()
  for i, character in text.upper_ascii().bytes {
    corner = Place { x: F64(left + i * @advance()) + radius - 0.5, y: F64(top) + radius - 0.5 }
    for stroke in strokes_of(character).split('|') { @add_stroke(stroke, corner, edit shape) }
  }

  Mark { shape, coats: [Coat { ink: palette.black_ink, radius }] }
}

fn Font.add_stroke(self, stroke: Str, corner: Place, edit shape: Shape) {
  words = stroke.words().list()
  places = words.map(word => @place_of(word.trim_prefix("~"), corner))
  for i in 1..words.size {
    if words[i].starts_with("~") {
      add_bend(places[i - 1], places[i], places[i + 1], edit shape)
    } else if not words[i - 1].starts_with("~") {
      shape.add_line(places[i - 1], places[i])
    }
  }
}

// Rounding away from the middle keeps a character's two halves alike.
fn Font.place_of(self, word: Str, corner: Place) -> Place {
  [x, y] = word.split(',').filter_map(digits => digits.to_float()) else panic("a point is X,Y")
  half_width = F64(@half_width())
  Place {
    x: corner.x + half_width + ((2.0 * x / F64(grid_width) - 1.0) * half_width).round(),
    y: corner.y + (y * F64(@size) / F64(grid_height)).round(),
  }
}

// A quadratic Bezier curve.
fn add_bend(from: Place, toward: Place, to: Place, edit shape: Shape) {
  var before = from
  for i in 1..=lines_per_bend {
    along = F64(i) / F64(lines_per_bend)
    next = between(between(from, toward, along), between(toward, to, along), along)
    shape.add_line(before, next)
    before = next
  }
}

fn between(from: Place, to: Place, along: F64) -> Place {
  Place { x: from.x + (to.x - from.x) * along, y: from.y + (to.y - from.y) * along }
}

// The pen goes from point to point, and is lifted at a |. It only bends toward a point that has a
// ~.
fn strokes_of(character: u8) -> Str {
  match character {
    'A' => "0,12 0,5 ~0,0 4,0 ~8,0 8,5 8,12 | 0,7 8,7"
    'B' => "4,6 ~8,6 8,3 ~8,0 4,0 0,0 0,12 4,12 ~8,12 8,9 ~8,6 4,6 0,6"
    'C' => "8,2 ~7,0 4,0 ~0,0 0,4 0,8 ~0,12 4,12 ~7,12 8,10"
    'D' => "0,0 0,12 3,12 ~8,12 8,7 8,5 ~8,0 3,0 0,0"
    'E' => "8,0 0,0 0,12 8,12 | 0,6 6,6"
    'F' => "8,0 0,0 0,12 | 0,6 6,6"
    'G' => "8,2 ~7,0 4,0 ~0,0 0,4 0,8 ~0,12 4,12 ~8,12 8,9 8,7 4,7"
    'H' => "0,0 0,12 | 8,0 8,12 | 0,6 8,6"
    'I' => "2,0 6,0 | 4,0 4,12 | 2,12 6,12"
    'J' => "8,0 8,8 ~8,12 4,12 ~0,12 0,9"
    'K' => "0,0 0,12 | 8,0 2,6 8,12 | 0,6 2,6"
    'L' => "0,0 0,12 8,12"
    'M' => "0,12 0,0 4,6 8,0 8,12"
    'N' => "0,12 0,0 8,12 8,0"
    'O' => "4,0 ~0,0 0,4 0,8 ~0,12 4,12 ~8,12 8,8 8,4 ~8,0 4,0"
    'P' => "0,12 0,0 4,0 ~8,0 8,3 ~8,6 4,6 0,6"
    'Q' => "4,0 ~0,0 0,4 0,8 ~0,12 4,12 ~8,12 8,8 8,4 ~8,0 4,0 | 4,8 8,14"
    'R' => "0,12 0,0 4,0 ~8,0 8,3 ~8,6 4,6 0,6 | 4,6 8,12"
    'S' => "8,2 ~7,0 4,0 ~0,0 0,3 ~0,5 4,6 ~8,7 8,9 ~8,12 4,12 ~1,12 0,10"
    'T' => "0,0 8,0 | 4,0 4,12"
    'U' => "0,0 0,8 ~0,12 4,12 ~8,12 8,8 8,0"
    'V' => "0,0 4,12 8,0"
    'W' => "0,0 0,12 4,6 8,12 8,0"
    'X' => "0,0 8,12 | 8,0 0,12"
    'Y' => "0,0 4,6 8,0 | 4,6 4,12"
    'Z' => "0,0 8,0 0,12 8,12"
    '0' => "4,0 ~0,0 0,4 0,8 ~0,12 4,12 ~8,12 8,8 8,4 ~8,0 4,0 | 4,5 4,7"
    '1' => "2,2 4,0 4,12 | 2,12 6,12"
    '2' => "0,3 ~0,0 4,0 ~8,0 8,3 ~8,5 5,7 0,12 8,12"
    '3' => "0,2 ~1,0 4,0 ~8,0 8,3 ~8,6 3,6 ~8,6 8,9 ~8,12 4,12 ~1,12 0,10"
    '4' => "6,12 6,0 0,9 8,9"
    '5' => "8,0 0,0 0,5 4,5 ~8,5 8,8 ~8,12 4,12 ~1,12 0,10"
    '6' => "6,0 ~0,0 0,6 0,8 ~0,12 4,12 ~8,12 8,8 ~8,5 4,5 ~2,5 0,6"
    '7' => "0,0 8,0 3,12"
    // At the smallest size its tenths round to whole pixels, which keeps its waist.
    '8' => """
      4,6 ~0,6 0,2.9 0,3 ~0,0 4,0 ~8,0 8,3 8,2.9 ~8,6 4,6
      ~0,6 0,9 0,8.9 ~0,12 4,12 ~8,12 8,8.9 8,9 ~8,6 4,6
      """
    '9' => "2,12 ~8,12 8,6 8,4 ~8,0 4,0 ~0,0 0,4 ~0,7 4,7 ~6,7 8,6"
    ' ' => ""
    '!' => "4,0 4,8 | 4,12 4,12"
    '"' => "2,0 2,4 | 6,0 6,4"
    '#' => "2,1 2,11 | 6,1 6,11 | 0,4 8,4 | 0,8 8,8"
    '$' => "8,2 3,2 ~0,2 0,4 ~0,6 4,6 ~8,6 8,8 ~8,10 5,10 0,10 | 4,0 4,12"
    '%' => """
      1.5,0 ~0,0 0,1.5 ~0,3 1.5,3 ~3,3 3,1.5 ~3,0 1.5,0 | 8,2 0,10
      | 6.5,9 ~5,9 5,10.5 ~5,12 6.5,12 ~8,12 8,10.5 ~8,9 6.5,9
      """
    '&' => "8,12 2,4 ~0,0 4,0 ~8,1 3,5 ~0,7 0,9 ~0,12 3,12 ~6,12 8,7"
    '\'' => "4,0 4,4"
    '(' => "6,0 ~2,2 2,6 ~2,11 6,13"
    ')' => "2,0 ~6,2 6,6 ~6,11 2,13"
    '*' => "4,1 4,11 | 0,3 8,9 | 8,3 0,9"
    '+' => "4,2 4,10 | 0,6 8,6"
    ',' => "4,11 4,12 2,15"
    '-' => "1,6 7,6"
    '.' => "3,11 4,11 4,12 3,12 3,11"
    '/' => "8,0 0,12"
    ':' => "3,4 4,4 4,5 3,5 3,4 | 3,11 4,11 4,12 3,12 3,11"
    ';' => "3,4 4,4 4,5 3,5 3,4 | 4,11 4,12 2,15"
    '<' => "8,1 0,6 8,11"
    '=' => "0,4 8,4 | 0,8 8,8"
    '>' => "0,1 8,6 0,11"
    '?' => "0,3 ~0,0 4,0 ~8,0 8,3 ~8,5 4,6 4,8 | 4,12 4,12"
    '@' => "8,4 ~4,4 4,6 ~4,8 8,8 8,4 ~8,0 4,0 ~0,0 0,4 0,8 ~0,12 4,12 7,12"
    '[' => "6,0 2,0 2,13 6,13"
    '\\' => "0,0 8,12"
    ']' => "2,0 6,0 6,13 2,13"
    '^' => "0,4 4,0 8,4"
    '_' => "0,14 8,14"
    '`' => "2,0 5,3"
    '{' => "7,0 ~4,0 4,3 ~4,6 1,6 ~4,6 4,10 ~4,13 7,13"
    '|' => "4,0 4,14"
    '}' => "1,0 ~4,0 4,3 ~4,6 7,6 ~4,6 4,10 ~4,13 1,13"
    '~' => "0,7 ~2,3 4,6 ~6,9 8,5"
    else => panic("only printable ASCII is lettered")
  }
}
