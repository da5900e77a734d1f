// Where the desk's points and lines are shown on the picture, so that marks can be drawn there.
// This is `View.release_point` the other way round, and no swing depends on it.
import ./desk { Point }
import ./marks { Place }
import ./png { Side }
import ./view { View }

// Where a point is shown, unless that's over `margin` pixels outside the picture.
pub fn place_of(view: View, point: Point, margin: F64) -> Place? {
  (right, up) = offset(point, view.center)
  is_near =
    right.abs() <= reach(view, view.width, margin) and up.abs() <= reach(view, view.height, margin)
  if is_near { place_at(view, right, up) } else { none }
}

// The ends of a line, which is cut short only where it's over `margin` pixels outside the picture.
// It's cut before it's scaled, since at a deep zoom its ends are too many pixels away for a float.
pub fn line_between(view: View, a: Point, b: Point, margin: F64) -> [Place; 2]? {
  if not [a.x, a.y, b.x, b.y].all(number => number.is_finite()) { return none }
  (across, upward) = (reach(view, view.width, margin), reach(view, view.height, margin))
  (dx, dy) = offset(b, a)
  if dx.abs() >= dy.abs() {
    [from, to] = try cut_shallow_line(a, b, view.center, across, upward)
    return [place_at(view, from.0, from.1), place_at(view, to.0, to.1)]
  }

  [from, to] = try cut_shallow_line(flipped(a), flipped(b), flipped(view.center), upward, across)
  [place_at(view, from.1, from.0), place_at(view, to.1, to.0)]
}

// Cuts a line that's no steeper than 45 degrees at the sides of a box, which reaches this far each
// way from `center`. It gives the ends as offsets from there, or none if the line misses the box.
fn cut_shallow_line(
  a: Point,
  b: Point,
  center: Point,
  across: F64,
  upward: F64,
) -> [(F64, F64); 2]? {
  var ends = [offset(a, center), offset(b, center)]
  if misses(ends[0].0, ends[1].0, across) { return none }
  (dx, dy) = offset(b, a)
  for edit end in ends {
    if end.0.abs() <= across { continue }

    // Measuring from a distant end would round the whole box away, so this goes by the center.
    up_at_center = -(cross(a, b) + cross(b, center) + cross(center, a)) / dx
    right = across.copysign(end.0)
    end = (right, up_at_center + right * (dy / dx))
  }

  if misses(ends[0].1, ends[1].1, upward) { none } else { ends }
}

fn misses(a: F64, b: F64, reach: F64) -> Bool { min(a, b) > reach or max(a, b) < -reach }

// The products of F32s are exact in F64.
fn cross(a: Point, b: Point) -> F64 { F64(a.x) * F64(b.y) - F64(a.y) * F64(b.x) }

fn flipped(point: Point) -> Point { Point { x: point.y, y: point.x } }

fn offset(point: Point, from: Point) -> (F64, F64) {
  (F64(point.x) - F64(from.x), F64(point.y) - F64(from.y))
}

// How far it is on the desk from the center to `margin` pixels past the end of this side.
fn reach(view: View, side: Side, margin: F64) -> F64 {
  (F64(side) / 2.0 + margin) * pixel_width(view) / view.zoom
}

fn place_at(view: View, right: F64, up: F64) -> Place {
  Place {
    x: F64(view.width - 1) / 2.0 + right * view.zoom / pixel_width(view),
    y: F64(view.height - 1) / 2.0 - up * view.zoom / pixel_width(view),
  }
}

// How wide a pixel is on the desk, at a zoom of 1.
fn pixel_width(view: View) -> F64 { 2.0 * view.half_pixel() }
