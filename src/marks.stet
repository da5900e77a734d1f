// Draws thick lines with round ends on any run of a poster's pixels. A pixel gets a line's ink if
// its middle is on the line, so nothing is blended, and it makes no difference how the runs are
// cut.
import math { tau }
import ./png { Side }

// A long line is kept in pieces of this many places, so that most can be passed over at a glance.
const piece_size = 64

const ring_sides = 96

// In pixels, from the middle of the top left one. Here y grows downward.
pub data Place { x: F64, y: F64 }

// The middles of some lines.
pub type Shape { pieces: List<Piece> }

data Piece { places: List<Place>, top: F64, bottom: F64 }

// This ink covers all that's within this radius of a shape.
pub data Coat { ink: u8, radius: F64 }

// Each coat lies over those before it, so a wide one and then a narrow one make an edged line.
pub data Mark { shape: Shape, coats: List<Coat> }

pub fn Shape.new() -> Shape { Shape { pieces: [] } }

// If the ends are the same, it's a dot.
pub fn Shape.line(from: Place, to: Place) -> Shape {
  var shape = Shape()
  shape.add_line(from, to)
  shape
}

pub fn Shape.add_line(edit self, from: Place, to: Place) {
  is_joined = @pieces.last() is some(last) and last.places.last() == from
  if is_joined and from == to { return }  // A bob that has stopped adds nothing.
  if not is_joined or @pieces[@pieces.size - 1].places.size == piece_size {
    @pieces.push(Piece { places: [from], top: from.y, bottom: from.y })
  }

  edit piece = @pieces[@pieces.size - 1]
  piece.places.push(to)
  (piece.top, piece.bottom) = (min(piece.top, to.y), max(piece.bottom, to.y))
}

pub fn Shape.add_ring(edit self, center: Place, radius: F64) {
  corners = List.filled_by(ring_sides, i => {
    angle = tau * F64(i) / F64(ring_sides)
    Place { x: center.x + radius * angle.cos(), y: center.y + radius * angle.sin() }
  })

  for i, corner in corners { @add_line(corner, corners[(i + 1) % ring_sides]) }
}

// Draws the marks in order on `inks`, which are the pixels from `first` on, in rows of `width`.
pub fn draw(marks: [Mark], width: Side, first: Int, edit inks: [u8]) {
  claim every i, ink in inks { ink == (old inks)[i] or have_ink(marks, ink) }

  for mark in marks {
    for coat in mark.coats { mark.shape.draw(coat, width, first, edit inks) }
  }
}

pub spec fn have_ink(marks: [Mark], ink: u8) -> Bool {
  any mark in marks {
    any coat in mark.coats { coat.ink == ink }
  }
}

fn Shape.draw(self, coat: Coat, width: Side, first: Int, edit inks: [u8]) {
  claim every i, ink in inks { ink == (old inks)[i] or ink == coat.ink }

  (top, bottom) = (F64(first / width), F64((first + inks.size - 1) / width))
  for piece in @pieces {
    if piece.bottom + coat.radius < top or piece.top - coat.radius > bottom { continue }
    for i in 1..piece.places.size {
      draw_line(piece.places[i - 1], piece.places[i], coat, width, first, edit inks)
    }
  }
}

fn draw_line(from: Place, to: Place, coat: Coat, width: Side, first: Int, edit inks: [u8]) {
  claim every i, ink in inks { ink == (old inks)[i] or ink == coat.ink }

  rows = Span { low: min(from.y, to.y) - coat.radius, high: max(from.y, to.y) + coat.radius }
  (top, below) = rows.pixels_in(first / width, (first + inks.size).ceil_div(width))
  for row in top..below {
    start = row * width - first  // It's negative if `inks` begins partway along this row.
    columns = span_at(F64(row), from, to, coat.radius)
    (left, past) = columns.pixels_in(max(-start, 0), min(inks.size - start, width))
    for i in start + left..start + past { inks[i] = coat.ink }
  }
}

// Part of a row or a column. It starts out empty.
data Span { low: F64 = F64.infinity(), high: F64 = -F64.infinity() }

fn Span.include(edit self, low: F64, high: F64) {
  (@low, @high) = (min(@low, low), max(@high, high))
}

// The start and end of the part of `start..end` that it covers.
fn Span.pixels_in(self, start: Int, end: Int) -> (Int, Int) {
  (@low.ceil().to_int_clamped(start, end), (@high.floor() + 1.0).to_int_clamped(start, end))
}

// Where a thick line crosses the height `y`. Its outline is two round ends and two straight sides.
fn span_at(y: F64, from: Place, to: Place, radius: F64) -> Span {
  var span = Span {}
  for end in [from, to] {
    half_squared = radius * radius - (y - end.y) * (y - end.y)
    if half_squared >= 0.0 {
      span.include(end.x - half_squared.sqrt(), end.x + half_squared.sqrt())
    }
  }

  (dx, dy) = (to.x - from.x, to.y - from.y)
  length = (dx * dx + dy * dy).sqrt()
  if dy == 0.0 or length == 0.0 { return span }
  for aside in [radius / length, -radius / length] {
    along = (y - from.y - aside * dx) / dy
    x = from.x - aside * dy + along * dx
    if 0.0 <= along <= 1.0 { span.include(x, x) }
  }

  span
}
