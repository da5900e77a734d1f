import random
import ./samples { origin }

type Small = Int where 1 <= it <= 40

fn is_at(place: Place, x: F64, y: F64) -> Bool { (place.x - x).hypot(place.y - y) < 0.001 }

test "a pixel's release point is shown at that pixel" (width: Small, height: Small, zoom: Small) {
  view = View { width, height, center: Point { x: 0.3, y: -2.0 }, zoom: F64(zoom) / 4.0 }
  for pixel in 0..view.pixel_count() {
    place = place_of(view, view.release_point(pixel), 0.0) else panic("it's in the picture")
    expect is_at(place, F64(pixel % width), F64(pixel / width))
  }
}

test "cutting a line loses nothing that shows, and adds nothing" (
  width: Small,
  height: Small,
  seed: u32,
) {
  var rng = random.new(seed)
  view = View { width, height, center: Point { x: 0.3, y: -2.0 }, zoom: 1.5 }
  [a, b] = samples.scattered(edit rng, 2, 8.0) else panic("there are two")
  [from, to] = [a, b].filter_map(end => place_of(view, end, 1e9)) else panic("both are in reach")
  cut = line_between(view, a, b, 2.0)
  if cut is some(ends) {
    expect ends.all(end => samples.distance_to_line(end, from, to) < 0.001)
  }

  for percent in 0..=100 {
    along = F32(percent) / 100.0
    point = Point { x: a.x + (b.x - a.x) * along, y: a.y + (b.y - a.y) * along }
    if place_of(view, point, 1.99) is some(place) {
      expect cut is some(ends) and samples.distance_to_line(place, ends[0], ends[1]) < 0.001
    }
  }
}

test "a line through the center is shown there, however long it is and however deep the zoom" {
  view = View {
    width: 11,
    height: 11,
    center: Point { x: 1.0, y: 2.0 },
    zoom: each(9.0, 1e20, 1.7e308),
  }

  far: F32 = each(3.0, 1e10, 1.5e38)
  [from, to] = line_between(
    view,
    Point { x: far, y: 2.0 * far },
    Point { x: -far, y: -2.0 * far },
    0.5,
  ) else panic("it crosses the picture")
  expect is_at(from, 8.0, -1.0) and is_at(to, 2.0, 11.0)
}

test "a cut line ends near the picture, in any view" (view: View, a: Point, b: Point) {
  // The command line refuses these.
  if not (view.zoom.is_finite() and view.center.x.is_finite() and view.center.y.is_finite()) {
    return
  }

  ends = line_between(view, a, b, 1.0) else return
  expect ends.all(end => end.x.abs() + end.y.abs() < 10.0 * F64(view.width + view.height))
}

test "a line to a place that has overflowed isn't shown" {
  view = View { width: 9, height: 9, center: origin, zoom: each(1.0, 1e-320) }
  expect line_between(view, origin, Point { x: each(F32.infinity(), F32.nan()), y: 0.0 }, 1.0)
    is none
}
