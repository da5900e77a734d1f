// What's drawn over the picture: the traced swings' paths, and the magnets' numbered discs.
import ./desk { Point }
import ./lettering { Font }
import ./marks { Mark, Place, Shape }
import ./palette { Hue, black_ink, cream_ink }
import ./pens { Pens }
import ./placing
import ./traces { Trace }
import ./view { View }

// These are in pixels, at a `Pens.scale` of 1.
const ring_radius = 7.0
const disc_radius = 8.0
const number_size = 9.0

const min_ring_radius = 3.5

// `hues` are those of all the desk's magnets, and `numbered` are the magnets that get a disc. Each
// mark lies over those before it.
pub fn of(view: View, hues: [Hue], traced: [Trace], numbered: [Point]) -> List<Mark> {
  claim is_black_and_cream(result)
  claim if traced.is_empty() and numbered.is_empty() { result.is_empty() }

  pens = Pens(view, over: hues)
  var drawn = traced.map(swing => path_of(swing, view, pens))
  for index, magnet in reverse numbered {
    center = placing.place_of(view, magnet, 2.0 * disc_radius * pens.scale) else continue
    drawn.push(disc_at(center, pens))
    drawn.push(number_at(center, index + 1, pens.scale))
  }

  drawn
}

pub spec fn is_black_and_cream(drawn: [Mark]) -> Bool {
  every mark in drawn {
    every coat in mark.coats { coat.ink == black_ink or coat.ink == cream_ink }
  }
}

fn disc_at(center: Place, pens: Pens) -> Mark {
  coats = pens.outlined(cream_ink, disc_radius * pens.scale)
  Mark { shape: Shape.line(center, center), coats }
}

fn number_at(center: Place, number: Int, scale: F64) -> Mark {
  font = Font { size: nearest(number_size * scale) }
  left = nearest(center.x - F64(font.width_of(1) - 1) / 2.0)
  top = nearest(center.y - F64(font.capital_height() - 1) / 2.0)
  font.write("{number}", left, top)
}

fn nearest(pixels: F64) -> Int {
  pixels.round().to_int() else panic("a disc is near the picture")
}

fn path_of(swing: Trace, view: View, pens: Pens) -> Mark {
  Mark { shape: route(swing, view, pens.scale), coats: pens.swing(swing.label) }
}

// A ring at the start, and a line for each step.
fn route(swing: Trace, view: View, scale: F64) -> Shape {
  radius = max(ring_radius * scale, min_ring_radius)
  margin = 2.0 * radius
  var shape = Shape()
  if placing.place_of(view, swing.start, margin) is some(start) { shape.add_ring(start, radius) }
  var before = swing.start
  for place in swing.path {
    if placing.line_between(view, before, place, margin) is some([from, to]) {
      shape.add_line(from, to)
    }

    before = place
  }

  shape
}
