import random
import ./decoders { Picture, read_png }
import ./desk { Point }
import ./samples { inks_of, origin, square }

const colors = palette.usual.colors()
const marked_colors = palette.usual.marked_colors()
const black: [u8; 3] = [0, 0, 0]
const cream: [u8; 3] = [255, 248, 220]

type Tiny = Int where 1 <= it <= 9
type Small = Int where 1 <= it <= 30
type Nudge = Int where -2 <= it <= 2

// Draws the poster into bytes, and reads them back.
fn read_back(plan: Poster, batch_size: Size = usual_batch_size) -> (Picture, Tally) {
  var file = List<u8>()
  tally = plan.draw(bytes => file.extend(bytes), batch_size)
  (read_png(file), tally)
}

fn pixels_of(plan: Poster) -> List<[u8; 3]> { read_back(plan).0.pixels }

test "each pixel is its own swing's color, however the work is cut up" (
  width: Tiny,
  height: Tiny,
  magnets: desk.MagnetCount,
  method: Method,
  batch_size: u8,
) {
  toy = Desk(desk.ring(magnets), friction: 0.5, max_steps: 250)
  frame = View { width, height, center: Point { x: 0.3, y: 0.1 }, zoom: 1.5 }
  (picture, tally) = read_back(Poster { toy, view: frame, method }, Int(batch_size) + 1)

  outcomes = List.filled_by(width * height, pixel => plain.swing(toy, frame.release_point(pixel)))
  pixels = outcomes.map(outcome => colors[palette.ink(outcome, 0.5)])
  expect picture == Picture { width, height, pixels }
  expect tally.stopped == outcomes.count(outcome => outcome is :stopped)
  expect tally.unsettled == outcomes.count(outcome => outcome is :unsettled)
  for magnet, won in tally.won {
    expect won == outcomes.count(outcome => outcome is :settled(winner, _) and winner == magnet)
  }
}

test "pixels keep their places across several jobs" {
  toy = Desk(desk.ring(5), friction: 0.2, max_steps: 8)
  frame = View { width: 75, height: 60, center: origin, zoom: 2.5 }
  expect jobs.between(0, frame.pixel_count(), frame.width).size > 2
  for pixel, color in pixels_of(Poster { toy, view: frame, method: :side_by_side }) {
    expect color == colors[palette.ink(plain.swing(toy, frame.release_point(pixel)), 0.2)]
  }
}

test "the strip goes below the picture, and no path or disc reaches it" {
  // The second magnet is on the bottom edge, and the path goes over that edge.
  toy = Desk([origin, Point { x: 1.0, y: -4.04 }], friction: 0.2, max_steps: 9)
  plan = Poster {
    toy,
    view: samples.off_center(512),
    method: :side_by_side,
    traced: [traces.follow(toy, :a, Point { x: 0.0, y: -4.1 })],
    key_title: strip.usual_title,
  }

  (picture, tally) = read_back(plan, 9999)
  (bare, bare_tally) = read_back(Poster { ..plan, key_title: none, traced: [] })
  expect tally == bare_tally

  over = inks_of(overlay.of(plan.view, plan.palette.hues, plan.traced, toy.magnets), plan.view)
  var below = List.filled(512 * 170, palette.cream_ink)
  marks.draw(
    strip.lay_out(plan.view, "Where will the pendulum stop?", plan.legend(tally).strip_rows()),
    512,
    0,
    edit below,
  )
  var pixels = bare.pixels + below.map(ink => marked_colors[ink])
  for pixel, ink in over {
    if ink != 0 { pixels[pixel] = marked_colors[ink] }
  }

  expect over.last_items(512).has(palette.cream_ink)
  expect picture == Picture { width: 512, height: 682, pixels }
}

test "marks change only the pixels that they cover, and no share" (
  width: Small,
  height: Small,
  method: Method,
  batch_size: u8,
  seed: u32,
) {
  var rng = random.new(seed)
  toy = Desk(desk.ring(3), friction: 1.0, max_steps: 120)
  view = View { width, height, center: origin, zoom: 2.0 }
  [a, b] = samples.scattered(edit rng, 2, 3.0) else panic("there are two")
  traced: List<Trace> = [traces.follow(toy, :a, a), traces.follow(toy, :b, b)]
  (picture, tally) = read_back(Poster { toy, view, method, traced }, Int(batch_size) + 1)
  (bare, bare_tally) = read_back(Poster { toy, view, method: :side_by_side })
  expect tally == bare_tally

  var pixels = copy bare.pixels
  for pixel, ink in inks_of(overlay.of(view, palette.usual.hues, traced, []), view) {
    if ink != 0 {
      pixels[pixel] = if ink == palette.black_ink { black } else { cream }
    }
  }

  expect picture == Picture { ..bare, pixels }
}

test "if any magnet is dark, only cream touches swing A, and otherwise nothing is cream" (
  magnets: desk.MagnetCount,
  nudge: Nudge,
  seed: u32,
) {
  // One magnet's color has a brightness of about 700, or is far to either side of that.
  var rng = random.new(seed), hues = copy palette.usual.hues[..magnets]
  (red, green) = (rng.below(40), 70 + rng.below(27))
  edit hue = hues[rng.below(magnets)]
  hue.rgb = each(
    [u8(red), u8(green), u8(min(700 - 3 * red - 6 * green + nudge, 255))],
    [0, 0, 1],
    [233, 0, 0],
    [0, 117, 0],
    [254, 254, 254],
  )
  is_dark = 3 * Int(hue.rgb[0]) + 6 * Int(hue.rgb[1]) + Int(hue.rgb[2]) < 700
  chosen = Palette(hues, magnets) catch _ { return }  // It clashes with another magnet's.

  toy = Desk(desk.ring(magnets), friction: 0.2, max_steps: 0)
  view = square(20 + rng.below(30))
  swing = traces.follow(toy.with_limit(60), :a, samples.scattered(edit rng, 1, 2.5)[0])
  pixels = pixels_of(Poster { toy, view, method: :side_by_side, traced: [swing], palette: chosen })
  usual = pixels_of(Poster { toy, view, method: :side_by_side, traced: [swing] })
  expect pixels.has(black) and pixels.has(cream) == is_dark
  for pixel, color in pixels {
    (x, y) = (pixel % view.width, pixel / view.width)
    expect (color == black) == (usual[pixel] == black)
    if is_dark and color == black and min(x, y) > 0 and max(x, y) < view.width - 1 {
      expect [-view.width, -1, 1, view.width].all(step => [black, cream].has(pixels[pixel + step]))
    }
  }
}
