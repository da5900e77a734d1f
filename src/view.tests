import random
import ./samples { origin }

fn all_points(view: View) -> List<(F32, F32)> {
  List.filled_by(view.pixel_count(), pixel => view.release_point(pixel)).map(p => (p.x, p.y))
}

test "pixels are square, and go row by row from the top left" {
  expect all_points(View { width: 3, height: 2, center: origin, zoom: 1.0 })
    == [(-3.0, 1.5), (0.0, 1.5), (3.0, 1.5), (-3.0, -1.5), (0.0, -1.5), (3.0, -1.5)]
  expect all_points(View { width: 1, height: 2, center: origin, zoom: 1.0 })
    == [(0.0, 3.0), (0.0, -3.0)]
}

test "zooming closes in on the center" {
  expect all_points(View { width: 2, height: 2, center: Point { x: 1.0, y: -2.0 }, zoom: 3.0 })
    == [(0.5, -1.5), (1.5, -1.5), (0.5, -2.5), (1.5, -2.5)]
}

test "the first and last pixels are opposite, at any size" (width: Side, height: Side) {
  view = View { width, height, center: origin, zoom: 1.0 }
  (first, last) = (view.release_point(0), view.release_point(view.pixel_count() - 1))
  expect first.x == -last.x and first.y == -last.y
}

test "the middle pixel is the center, however far out the view is" {
  view = View { width: 3, height: 3, center: Point { x: 1.0, y: -2.0 }, zoom: 1e-320 }
  expect view.release_point(4) == view.center
}

test "a scan gives each pixel's release point, from wherever it starts" (view: View, first: Size) {
  start = first % view.pixel_count()
  var scan = view.scan_from(start)
  for pixel in start..min(start + 50, view.pixel_count()) {
    (point, expected) = (scan.next(), view.release_point(pixel))
    expect point.x.bits() == expected.x.bits() and point.y.bits() == expected.y.bits()
  }
}

type Small = Int where 1 <= it <= 40

fn is_at(place: Place, x: F64, y: F64) -> Bool { (place.x - x).hypot(place.y - y) < 0.001 }

test "a pixel's release point is shown at that pixel" (width: Small, height: Small, zoom: Small) {
  view = View { width, height, center: Point { x: 0.3, y: -2.0 }, zoom: F64(zoom) / 4.0 }
  for pixel in 0..view.pixel_count() {
    place = view.place_of(view.release_point(pixel), 0.0) else panic("it's in the picture")
    expect is_at(place, F64(pixel % width), F64(pixel / width))
  }
}

test "cutting a line loses nothing that shows, and adds nothing" (
  width: Small,
  height: Small,
  seed: u32,
) {
  var rng = random.new(seed)
  view = View { width, height, center: Point { x: 0.3, y: -2.0 }, zoom: 1.5 }
  [a, b] = samples.scattered(edit rng, 2, 8.0) else panic("there are two")
  [from, to] = [a, b].filter_map(end => view.place_of(end, 1e9)) else panic("both are in reach")
  cut = view.line_between(a, b, 2.0)
  if cut is some(ends) {
    expect ends.all(end => samples.distance_to_line(end, from, to) < 0.001)
  }

  for percent in 0..=100 {
    along = F32(percent) / 100.0
    point = Point { x: a.x + (b.x - a.x) * along, y: a.y + (b.y - a.y) * along }
    if view.place_of(point, 1.99) is some(place) {
      expect cut is some(ends) and samples.distance_to_line(place, ends[0], ends[1]) < 0.001
    }
  }
}

test "a line through the center is shown there, however long it is and however deep the zoom" {
  view = View {
    width: 11,
    height: 11,
    center: Point { x: 1.0, y: 2.0 },
    zoom: each(9.0, 1e20, 1.7e308),
  }

  far: F32 = each(3.0, 1e10, 1.5e38)
  [from, to] = view.line_between(
    Point { x: far, y: 2.0 * far },
    Point { x: -far, y: -2.0 * far },
    0.5,
  ) else panic("it crosses the picture")
  expect is_at(from, 8.0, -1.0) and is_at(to, 2.0, 11.0)
}

test "a cut line ends near the picture, in any view" (view: View, a: Point, b: Point) {
  // The command line refuses these.
  if not (view.zoom.is_finite() and view.center.x.is_finite() and view.center.y.is_finite()) {
    return
  }

  ends = view.line_between(a, b, 1.0) else return
  expect ends.all(end => end.x.abs() + end.y.abs() < 10.0 * F64(view.width + view.height))
}

test "a line to a place that has overflowed isn't shown" {
  view = View { width: 9, height: 9, center: origin, zoom: each(1.0, 1e-320) }
  expect view.line_between(origin, Point { x: each(F32.infinity(), F32.nan()), y: 0.0 }, 1.0)
    is none
}
