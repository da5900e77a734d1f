import ./desk { Desk, Point }
import ./samples { inks_of, origin, square }
import ./traces { Label }

const hues = palette.usual.hues

fn path_inks(swing: Trace, view: View) -> List<u8> { inks_of(of(view, hues, [swing], []), view) }

fn pixel_at(point: Point, view: View) -> Int? {
  place = try placing.place_of(view, point, -0.001)
  (try place.y.round().to_int()) * view.width + (try place.x.round().to_int())
}

test "a path covers each place of the bob, even if it starts outside" {
  view = square(each(50, 300), 2.0)
  (label, ink) = each((Label.a, black_ink), (Label.b, cream_ink))
  swing = traces.follow(samples.usual, label, Point { x: each(1.0, 8.0), y: 1.0 })
  inks = path_inks(swing, view)
  pixels = swing.path.filter_map(point => pixel_at(point, view))
  expect pixels.size > 400 and pixels.all(pixel => inks[pixel] == ink)
}

test "swing B lies over swing A, and is edged with black all round" {
  view = square(each(50, 512))
  traced = Label.all.map(label => traces.follow(samples.usual, label, Point { x: 1.0, y: 1.0 }))
  inks = inks_of(of(view, hues, traced, []), view)
  expect inks.has(cream_ink) and inks == path_inks(traced[1], view)
  for pixel, ink in inks {
    if ink == cream_ink {
      expect [-view.width, -1, 1, view.width].all(step => inks[pixel + step] != 0)
    }
  }
}

test "an open ring marks the start" {
  (side, radius) = each((51, 3), (513, 7), (1025, 14))
  view = square(side)
  swing = traces.follow(samples.usual.with_limit(0), :a, origin)
  inks = path_inks(swing, view)
  middle = inks.size / 2
  for step in [-side, -1, 1, side] {
    expect inks[middle + radius * step] == black_ink and inks[middle + 2 * step] == 0
  }
}

test "a path that crosses in one step is drawn from edge to edge" {
  (start, zoom) = each((F32(2), 1e5), (F32(2), 1e308), (F32(3e38), 1.0))
  view = square(40, zoom)
  toy = Desk([origin], friction: 0.2, max_steps: 100)
  swing = traces.follow(toy, :a, Point { x: start, y: start })
  for pixel, ink in path_inks(swing, view) {
    expect (ink == black_ink) == ((pixel % 40 + pixel / 40 - 39).abs() <= 1)
  }
}

test "a path is drawn up to where its numbers overflow" {
  // Once the bob is past the middle, its distance from the magnet gets too large for a float.
  toy = Desk([Point { x: 3e38, y: 0.0 }], friction: 0.0, max_steps: 200)
  swing = traces.follow(toy, :a, Point { x: 2e38, y: 0.0 })
  expect swing.path[200].x.is_nan() and swing.outcome is :unsettled
  for pixel, ink in path_inks(swing, square(9)) { expect (ink == black_ink) == (pixel / 9 == 4) }
}

test "a disc is centered on its magnet, and has its number" {
  view = square(513)
  number = each(1..=8)
  magnets = List.filled(number - 1, Point { x: 3e38, y: 0.0 }) + [origin]
  digit = inks_of([Font { size: 9 }.write("{number}", 253, 252)], view)
  for pixel, ink in inks_of(of(view, hues, [], magnets), view) {
    squared = (pixel % 513 - 256).pow(2) + (pixel / 513 - 256).pow(2)
    is_black = digit[pixel] != 0 or 64 < squared <= 81
    expect ink == if is_black { black_ink } else if squared <= 64 { cream_ink } else { 0 }
  }
}

test "the first disc lies over the others, and over both paths" {
  view = square(512)
  traced = Label.all.map(label => traces.follow(samples.usual, label, Point { x: 0.05, y: 0.0 }))
  inks = inks_of(of(view, hues, traced, [origin, origin, Point { x: 0.1, y: 0.0 }]), view)
  for pixel, ink in inks_of(of(view, hues, [], [origin]), view) {
    expect ink == 0 or ink == inks[pixel]
  }
}

test "a disc whose magnet is just outside is cut off at the edge" {
  view = square(512)
  inks = inks_of(of(view, hues, [], [Point { x: 3.05, y: 0.0 }]), view)
  expect inks.has(cream_ink)
  for pixel, ink in inks { expect ink == 0 or pixel % 512 > 500 }
}
