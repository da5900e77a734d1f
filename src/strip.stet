// Lays out the strip that goes below the picture: a title, and rows of entries that shrink to fit.
import ./lettering { Font }
import ./marks { Mark, Place, Shape }
import ./palette
import ./pens { Pens }
import ./traces { Label }
import ./view { View }

// The picture's sides have to be at least this long.
pub const min_side = 512

// Below a long title the rest shrinks too, so that the title stands out, but only down to this.
const easily_read_size = 8

// These are in characters.
const sample_width = 3
const entry_gap = 2

pub type Title = Text
  where 1 <= it.size <= 60 and it.bytes.all(byte => byte is ' '..='~'),
    "has to be 1 to 60 printable ASCII characters"

pub const usual_title: Title = "Where will the pendulum stop?"

pub type Sample = swatch(ink: u8) | line(Label)
pub data Entry { sample: Sample? = none, text: Text }

// Entries that go side by side. A row that's too long is wrapped between them.
pub type Row = List<Entry>

pub fn height_for(width: Int, height: Int) -> Int { min(width, height) / 3 }

// What's drawn on the strip, measured from its own top left.
pub fn lay_out(view: View, title: Title, rows: [Row]) -> List<Mark> {
  require view.shorter_side() >= min_side

  height = height_for(view.width, view.height)
  margin = height / 20
  room = view.width - 2 * margin
  heading = largest_font(height / 8, font => font.width_of(title.size) <= room)
  top = margin + heading.line_height()
  room_below = height - margin - top
  max_body_size = min(height / 21, max(heading.size * 3 / 4, easily_read_size))
  body = largest_font(max_body_size, font => fits(rows, font, room, room_below))

  // The strip is cream whatever the magnets are, so its sample of swing A never needs an edge.
  pens = Pens(view, over: [palette.cream_hue])
  var drawn: List<Mark> = [heading.write(title, margin, margin)]
  lines = wrapped(rows, body, room)
  pitch = room_below / lines.size
  for i, line in lines {
    line_top = top + i * pitch + (pitch - body.capital_height()) / 2
    var left = margin
    for entry in line {
      drawn.append(entry.marks_at(left, line_top, body, pens))
      left += (entry.width() + entry_gap) * body.advance()
    }
  }

  drawn
}

fn largest_font(max_size: Int, is_small_enough: fn(Font) -> Bool) -> Font {
  for size in reverse lettering.min_size..=max_size {
    if is_small_enough(Font { size }) { return Font { size } }
  }

  panic("the longest key fits on the smallest strip")
}

fn fits(rows: [Row], font: Font, width: Int, height: Int) -> Bool {
  lines = wrapped(rows, font, width)
  lines.size * font.line_height() <= height and lines.all(line => width_of(line, font) <= width)
}

fn wrapped(rows: [Row], font: Font, width: Int) -> List<Row> {
  var lines = List<Row>()
  for row in rows {
    var start = 0
    for end in 1..=row.size {
      if end < row.size and width_of(row[start..end + 1], font) <= width { continue }
      lines.push(row[start..end])
      start = end
    }
  }

  lines
}

// In pixels.
fn width_of(line: [Entry], font: Font) -> Int {
  font.width_of(line.sum(entry => entry.width() + entry_gap) - entry_gap)
}

// These two are in characters.
fn Entry.width(self) -> Int { @indent() + @text.size }

fn Entry.indent(self) -> Int {
  if @sample is none { 0 } else { sample_width }
}

fn Entry.marks_at(self, left: Int, top: Int, font: Font, pens: Pens) -> List<Mark> {
  words = font.write(@text, left + @indent() * font.advance(), top)
  sample = @sample else return [words]

  half_height = F64(font.capital_height()) / 2.0
  from = Place { x: F64(left) + half_height, y: F64(top) + half_height - 0.5 }
  to = Place { ..from, x: F64(left + font.width_of(sample_width - 1)) }
  coats = match sample {
    :swatch(ink) => pens.outlined(ink, 0.85 * half_height)
    :line(label) => pens.swing(label)
  }

  [Mark { shape: Shape.line(from, to), coats }, words]
}
