import ./samples { distance_to_line }

type Small = Int where 1 <= it <= 12
type Quarters = Int where -20 <= it <= 70

fn place_of(quarters: (Quarters, Quarters)) -> Place {
  Place { x: F64(quarters.0) / 4.0, y: F64(quarters.1) / 4.0 }
}

test "a line covers just the pixels within its radius, however they're cut up" (
  corners: [(Quarters, Quarters); 4],
  radius: Small,
  width: Small,
  run_size: Small,
) {
  places = corners.map(corner => place_of(corner))
  var shape = Shape(), inks = List.filled(width * 12, u8(7))
  for i in 1..4 { shape.add_line(places[i - 1], places[i]) }

  // The extra bit keeps any pixel from being exactly on the outline.
  coat = Coat { ink: 9, radius: F64(radius) / 4.0 + 1e-9 }
  for first in 0..inks.size by run_size {
    end = min(first + run_size, inks.size)
    draw([Mark { shape, coats: [coat] }], width, first, edit inks[first..end])
  }

  for pixel, ink in inks {
    middle = Place { x: F64(pixel % width), y: F64(pixel / width) }
    is_on = [1, 2, 3].any(i => distance_to_line(middle, places[i - 1], places[i]) <= coat.radius)
    expect ink == if is_on { 9 } else { 7 }
  }
}

test "a line of many pieces has no gaps, and its edge never crosses it" {
  var shape = Shape(), inks = List.filled(3 * 200, u8(0))
  for y in 1..200 {
    shape.add_line(Place { x: 1.0, y: F64(y - 1) }, Place { x: 1.0, y: F64(y) })
  }

  expect shape.pieces.size == 4
  mark = Mark { shape, coats: [Coat { ink: 1, radius: 1.5 }, Coat { ink: 2, radius: 0.5 }] }
  for first in 0..inks.size by 3 { draw([mark], 3, first, edit inks[first..first + 3]) }
  for row in inks.chunks(3) { expect row == [1, 2, 1] }
}

test "a ring is round and open" {
  var shape = Shape(), inks = List.filled(25, u8('.'))
  shape.add_ring(Place { x: 2.0, y: 2.0 }, 2.0)
  draw([Mark { shape, coats: [Coat { ink: '#', radius: 0.5 }] }], 5, 0, edit inks)
  expect inks.utf8_lossy() == [".###.", "#...#", "#...#", "#...#", ".###."].join("")
}
