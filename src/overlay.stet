// What's drawn over the picture.
import ./desk { Point }
import ./lettering { Font }
import ./marks { Coat, Mark, Place, Shape }
import ./palette { black_ink, cream_ink }
import ./placing
import ./traces { Label, Trace }
import ./view { View }

// Sizes are in pixels, for a picture whose shorter side is this long. They grow with it.
const usual_side = 512.0
const line_radius = 0.55
const edge_width = 0.5
const ring_radius = 7.0
const disc_radius = 8.0
const number_size = 9.0

// This is over half a pixel's diagonal, so a line covers every pixel that it passes through.
const min_line_radius = 0.75
const min_edge_width = 1.0
const min_ring_radius = 3.5

// Each mark lies over those before it.
pub fn of(
  view: View,
  traced: [Trace],
  magnets: [Point] = [],
  is_on_dark: Bool = false,
) -> List<Mark> {
  claim is_black_and_cream(result)
  claim if traced.is_empty() and magnets.is_empty() { result.is_empty() }

  var drawn = traced.map(swing => path_of(swing, view, is_on_dark))
  scale = scale_of(view)
  for index, magnet in reverse magnets {
    center = placing.place_of(view, magnet, 2.0 * disc_radius * scale) else continue
    drawn.push(disc_at(center, scale))
    drawn.push(number_at(center, index + 1, scale))
  }

  drawn
}

pub spec fn is_black_and_cream(drawn: [Mark]) -> Bool {
  every mark in drawn {
    every coat in mark.coats { coat.ink == black_ink or coat.ink == cream_ink }
  }
}

pub fn scale_of(view: View) -> F64 { F64(view.shorter_side()) / usual_side }

fn disc_at(center: Place, scale: F64) -> Mark {
  Mark { shape: Shape.line(center, center), coats: edged(cream_ink, disc_radius * scale, scale) }
}

fn number_at(center: Place, number: Int, scale: F64) -> Mark {
  font = Font { size: nearest(number_size * scale) }
  left = nearest(center.x - F64(font.width_of(1) - 1) / 2.0)
  top = nearest(center.y - F64(font.capital_height() - 1) / 2.0)
  font.write("{number}", left, top)
}

fn nearest(pixels: F64) -> Int {
  pixels.round().to_int() else panic("a disc is near the picture")
}

fn path_of(swing: Trace, view: View, is_on_dark: Bool = false) -> Mark {
  Mark { shape: route(swing, view), coats: coats_of(swing.label, scale_of(view), is_on_dark) }
}

// A ring at the start, and a line for each step.
fn route(swing: Trace, view: View) -> Shape {
  radius = max(ring_radius * scale_of(view), min_ring_radius)
  margin = 2.0 * radius
  var shape = Shape()
  if placing.place_of(view, swing.start, margin) is some(start) { shape.add_ring(start, radius) }
  var before = swing.start
  for place in swing.path {
    if placing.line_between(view, before, place, margin) is some([from, to]) {
      shape.add_line(from, to)
    }

    before = place
  }

  shape
}

pub fn coats_of(label: Label, scale: F64, is_on_dark: Bool) -> List<Coat> {
  radius = max(line_radius * scale, min_line_radius)
  match label {
    :a if is_on_dark => edged(black_ink, radius, scale, edge_ink: cream_ink)
    :a => [Coat { ink: black_ink, radius }]
    :b => edged(cream_ink, radius, scale)
  }
}

pub fn edged(ink: u8, radius: F64, scale: F64, edge_ink: u8 = black_ink) -> List<Coat> {
  edge = max(edge_width * scale, min_edge_width)
  [Coat { ink: edge_ink, radius: radius + edge }, Coat { ink, radius }]
}
