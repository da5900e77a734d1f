import random
import ./decoders { read_png }
import ./desk { Desk, Point }
import ./palette { Palette }
import ./poster { Poster }
import ./samples

type Small = Int where 1 <= it <= 30

const origin = Point { x: 0.0, y: 0.0 }

fn square(side: Int, zoom: F64 = 1.0) -> View {
  View { width: side, height: side, center: origin, zoom }
}

// Pixels that aren't drawn on are 0.
fn inks_of(drawn: [Mark], view: View) -> List<u8> {
  var inks = List.filled(view.pixel_count(), u8(0))
  marks.draw(drawn, view.width, 0, edit inks)
  inks
}

fn pixel_at(point: Point, view: View) -> Int? {
  place = try view.place_of(point, -0.001)
  (try place.y.round().to_int()) * view.width + (try place.x.round().to_int())
}

test "marks change only the pixels that they cover, and no share" (
  width: Small,
  height: Small,
  method: poster.Method,
  batch_size: u8,
  seed: u32,
) {
  var rng = random.new(seed), bare_file = List<u8>(), file = List<u8>()
  toy = Desk(desk.ring(3), friction: 1.0, max_steps: 120)
  view = View { width, height, center: origin, zoom: 2.0 }
  [a, b] = samples.scattered(edit rng, 2, 3.0) else panic("there are two")
  traced: List<Trace> = [traces.follow(toy, :a, a), traces.follow(toy, :b, b)]
  bare = Poster { toy, view, method: :side_by_side }
  tally =
    Poster { toy, view, method, traced }.draw(bytes => file.extend(bytes), Int(batch_size) + 1)
  expect tally == bare.draw(bytes => bare_file.extend(bytes))

  var expected = read_png(bare_file)
  for pixel, ink in inks_of(of(view, traced), view) {
    if ink != 0 {
      expected.pixels[pixel] = if ink == black_ink { [0, 0, 0] } else { [255, 248, 220] }
    }
  }

  expect read_png(file) == expected
}

fn pixels_of(plan: Poster) -> List<[u8; 3]> {
  var file = List<u8>()
  _ = plan.draw(bytes => file.extend(bytes))
  read_png(file).pixels
}

type Nudge = Int where -2 <= it <= 2

test "if any magnet is dark, only cream touches swing A, and otherwise nothing is cream" (
  magnets: desk.MagnetCount,
  nudge: Nudge,
  seed: u32,
) {
  // One magnet's color has a brightness of about 700, or is far to either side of that.
  var rng = random.new(seed), hues = copy palette.usual.hues[..magnets]
  (red, green) = (rng.below(40), 70 + rng.below(27))
  edit hue = hues[rng.below(magnets)]
  hue.rgb = each(
    [u8(red), u8(green), u8(min(700 - 3 * red - 6 * green + nudge, 255))],
    [0, 0, 1],
    [233, 0, 0],
    [0, 117, 0],
    [254, 254, 254],
  )
  is_dark = 3 * Int(hue.rgb[0]) + 6 * Int(hue.rgb[1]) + Int(hue.rgb[2]) < 700
  colors = Palette(hues, magnets) catch _ { return }  // It clashes with another magnet's.

  toy = Desk(desk.ring(magnets), friction: 0.2, max_steps: 0)
  view = square(20 + rng.below(30))
  swing = traces.follow(toy.with_limit(60), :a, samples.scattered(edit rng, 1, 2.5)[0])
  pixels = pixels_of(Poster { toy, view, method: :side_by_side, traced: [swing], palette: colors })
  usual = pixels_of(Poster { toy, view, method: :side_by_side, traced: [swing] })
  (black, cream): ([u8; 3], [u8; 3]) = ([0, 0, 0], [255, 248, 220])
  expect pixels.has(black) and pixels.has(cream) == is_dark
  for pixel, color in pixels {
    (x, y) = (pixel % view.width, pixel / view.width)
    expect (color == black) == (usual[pixel] == black)
    if is_dark and color == black and min(x, y) > 0 and max(x, y) < view.width - 1 {
      expect [-view.width, -1, 1, view.width].all(step => [black, cream].has(pixels[pixel + step]))
    }
  }
}

test "a path covers each place of the bob, even if it starts outside" {
  view = square(each(50, 300), 2.0)
  (label, ink) = each((Label.a, black_ink), (Label.b, cream_ink))
  swing = traces.follow(samples.usual, label, Point { x: each(1.0, 8.0), y: 1.0 })
  inks = inks_of([path_of(swing, view)], view)
  pixels = swing.path.filter_map(point => pixel_at(point, view))
  expect pixels.size > 400 and pixels.all(pixel => inks[pixel] == ink)
}

test "swing B lies over swing A, and is edged with black all round" {
  view = square(each(50, 512))
  traced = Label.all.map(label => traces.follow(samples.usual, label, Point { x: 1.0, y: 1.0 }))
  inks = inks_of(of(view, traced), view)
  expect inks.has(cream_ink) and inks == inks_of([path_of(traced[1], view)], view)
  for pixel, ink in inks {
    if ink == cream_ink {
      expect [-view.width, -1, 1, view.width].all(step => inks[pixel + step] != 0)
    }
  }
}

test "an open ring marks the start" {
  (side, radius) = each((51, 3), (513, 7), (1025, 14))
  view = square(side)
  swing = traces.follow(samples.usual.with_limit(0), :a, origin)
  inks = inks_of([path_of(swing, view)], view)
  middle = inks.size / 2
  for step in [-side, -1, 1, side] {
    expect inks[middle + radius * step] == black_ink and inks[middle + 2 * step] == 0
  }
}

test "a path that crosses in one step is drawn from edge to edge" {
  (start, zoom) = each((F32(2), 1e5), (F32(2), 1e308), (F32(3e38), 1.0))
  view = square(40, zoom)
  toy = Desk([origin], friction: 0.2, max_steps: 100)
  swing = traces.follow(toy, :a, Point { x: start, y: start })
  for pixel, ink in inks_of([path_of(swing, view)], view) {
    expect (ink == black_ink) == ((pixel % 40 + pixel / 40 - 39).abs() <= 1)
  }
}

test "a path is drawn up to where its numbers overflow" {
  // Once the bob is past the middle, its distance from the magnet gets too large for a float.
  toy = Desk([Point { x: 3e38, y: 0.0 }], friction: 0.0, max_steps: 200)
  swing = traces.follow(toy, :a, Point { x: 2e38, y: 0.0 })
  expect swing.path[200].x.is_nan() and swing.outcome is :unsettled
  for pixel, ink in inks_of([path_of(swing, square(9))], square(9)) {
    expect (ink == black_ink) == (pixel / 9 == 4)
  }
}

test "a disc is centered on its magnet, and has its number" {
  view = square(513)
  number = each(1..=8)
  magnets = List.filled(number - 1, Point { x: 3e38, y: 0.0 }) + [origin]
  digit = inks_of([Font { size: 9 }.write("{number}", 253, 252)], view)
  for pixel, ink in inks_of(of(view, [], magnets), view) {
    squared = (pixel % 513 - 256).pow(2) + (pixel / 513 - 256).pow(2)
    is_black = digit[pixel] != 0 or 64 < squared <= 81
    expect ink == if is_black { black_ink } else if squared <= 64 { cream_ink } else { 0 }
  }
}

test "the first disc lies over the others, and over both paths" {
  view = square(512)
  traced = Label.all.map(label => traces.follow(samples.usual, label, Point { x: 0.05, y: 0.0 }))
  inks = inks_of(of(view, traced, [origin, origin, Point { x: 0.1, y: 0.0 }]), view)
  for pixel, ink in inks_of(of(view, [], [origin]), view) { expect ink == 0 or ink == inks[pixel] }
}

test "a disc whose magnet is just outside is cut off at the edge" {
  view = square(512)
  inks = inks_of(of(view, [], [Point { x: 3.05, y: 0.0 }]), view)
  expect inks.has(cream_ink)
  for pixel, ink in inks { expect ink == 0 or pixel % 512 > 500 }
}
