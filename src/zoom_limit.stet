// The limit on the zoom, which is that each pixel has to have a release point of its own.
import ./png { Side }
import ./view { View }

// Whether neighboring pixels are so close that their release points round to the same floats.
pub fn is_too_deep(view: View) -> Bool {
  claim result or has_distinct_points(view)

  not (keeps_rising(view, view.center.x, view.width)
    and keeps_rising(view, view.center.y, view.height))
}

// Whether each pixel along a side is beyond the one before, leaving out those that overflow.
fn keeps_rising(view: View, center: F32, side: Side) -> Bool {
  claim if result { rises_until(view, center, side, side) }

  var before = -F32.infinity()
  for i in 0..side {
    invariant rises_until(view, center, side, i) and not before.is_nan()
    invariant every j in 0..i {
      if nth_coordinate(view, center, side, j).is_finite() {
        nth_coordinate(view, center, side, j) <= before
      }
    }

    here = nth_coordinate(view, center, side, i)
    if not here.is_finite() { continue }
    if here <= before { return false }
    before = here
  }

  true
}

// The coordinate of the pixel that's this many from a side's left or bottom end. This only
// numbers the pixels another way, and `View.release_point` is still the definition.
fn nth_coordinate(view: View, center: F32, side: Side, i: Int) -> F32 {
  view.coordinate(center, 2 * i + 1 - side)
}

spec fn rises_until(view: View, center: F32, side: Side, end: Int) -> Bool {
  every i in 0..min(end, side) {
    every j in 0..i {
      (a, b) = (nth_coordinate(view, center, side, j), nth_coordinate(view, center, side, i))
      if a.is_finite() and b.is_finite() { a < b }
    }
  }
}

// No two pixels have the same release point, unless it has overflowed.
pub spec fn has_distinct_points(view: View) -> Bool {
  every pixel in 0..view.pixel_count() {
    point = view.release_point(pixel)
    if point.x.is_finite() and point.y.is_finite() {
      every earlier in 0..pixel { view.release_point(earlier) != point }
    }
  }
}
