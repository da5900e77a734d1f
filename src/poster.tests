import ./decoders { read_png }
import ./desk { Point }

type Small = Int where 1 <= it <= 9

test "each pixel is its own swing's color, however the work is cut up" (
  width: Small,
  height: Small,
  magnets: desk.MagnetCount,
  method: Method,
  batch_size: u8,
) {
  toy = Desk { magnets: desk.ring(magnets), friction: 0.5, max_steps: 250 }
  frame = View { width, height, center: Point { x: 0.3, y: 0.1 }, zoom: 1.5 }
  var file = List<u8>()
  tally = Poster { toy, view: frame, method }.draw(bytes => file.extend(bytes), Int(batch_size) + 1)

  outcomes = List.filled_by(width * height, pixel => plain.swing(toy, frame.release_point(pixel)))
  pixels = outcomes.map(outcome => palette.colors[palette.ink(outcome, 0.5)])
  expect read_png(file) == decoders.Picture { width, height, pixels }
  expect tally.unsettled == outcomes.count(outcome => outcome is :unsettled)
  for magnet, won in tally.won {
    expect won == outcomes.count(outcome => outcome is :settled(winner, _) and winner == magnet)
  }
}
