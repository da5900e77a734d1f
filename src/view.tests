import ./samples { origin }

fn all_points(view: View) -> List<(F32, F32)> {
  List.filled_by(view.pixel_count(), pixel => view.release_point(pixel)).map(p => (p.x, p.y))
}

test "pixels are square, and go row by row from the top left" {
  expect all_points(View { width: 3, height: 2, center: origin, zoom: 1.0 })
    == [(-3.0, 1.5), (0.0, 1.5), (3.0, 1.5), (-3.0, -1.5), (0.0, -1.5), (3.0, -1.5)]
  expect all_points(View { width: 1, height: 2, center: origin, zoom: 1.0 })
    == [(0.0, 3.0), (0.0, -3.0)]
}

test "zooming closes in on the center" {
  expect all_points(View { width: 2, height: 2, center: Point { x: 1.0, y: -2.0 }, zoom: 3.0 })
    == [(0.5, -1.5), (1.5, -1.5), (0.5, -2.5), (1.5, -2.5)]
}

test "the first and last pixels are opposite, at any size" (width: Side, height: Side) {
  view = View { width, height, center: origin, zoom: 1.0 }
  (first, last) = (view.release_point(0), view.release_point(view.pixel_count() - 1))
  expect first.x == -last.x and first.y == -last.y
}

test "the middle pixel is the center, however far out the view is" {
  view = View { width: 3, height: 3, center: Point { x: 1.0, y: -2.0 }, zoom: 1e-320 }
  expect view.release_point(4) == view.center
}

test "a scan gives each pixel's release point, from wherever it starts" (view: View, first: Size) {
  start = first % view.pixel_count()
  var scan = view.scan_from(start)
  for pixel in start..min(start + 50, view.pixel_count()) {
    (point, expected) = (scan.next(), view.release_point(pixel))
    expect point.x.bits() == expected.x.bits() and point.y.bits() == expected.y.bits()
  }
}
