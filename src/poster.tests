import ./decoders { read_png }
import ./desk { Point }

type Small = Int where 1 <= it <= 9

test "each pixel is its own swing's color, however the work is cut up" (
  width: Small,
  height: Small,
  magnets: desk.MagnetCount,
  method: Method,
  batch_size: u8,
) {
  toy = Desk(desk.ring(magnets), friction: 0.5, max_steps: 250)
  frame = View { width, height, center: Point { x: 0.3, y: 0.1 }, zoom: 1.5 }
  var file = List<u8>()
  tally = Poster { toy, view: frame, method }.draw(bytes => file.extend(bytes), Int(batch_size) + 1)

  outcomes = List.filled_by(width * height, pixel => plain.swing(toy, frame.release_point(pixel)))
  pixels = outcomes.map(outcome => palette.colors[palette.ink(outcome, 0.5)])
  expect read_png(file) == decoders.Picture { width, height, pixels }
  expect tally.stopped == outcomes.count(outcome => outcome is :stopped)
  expect tally.unsettled == outcomes.count(outcome => outcome is :unsettled)
  for magnet, won in tally.won {
    expect won == outcomes.count(outcome => outcome is :settled(winner, _) and winner == magnet)
  }
}

test "pixels keep their places across several jobs" {
  toy = Desk(desk.ring(5), friction: 0.2, max_steps: 8)
  frame = View { width: 75, height: 60, center: Point { x: 0.0, y: 0.0 }, zoom: 2.5 }
  expect jobs_of(0, frame.pixel_count(), frame.width).size > 2
  var file = List<u8>()
  _ = Poster { toy, view: frame, method: :side_by_side }.draw(bytes => file.extend(bytes))
  for pixel, color in read_png(file).pixels {
    expect color == palette.colors[palette.ink(plain.swing(toy, frame.release_point(pixel)), 0.2)]
  }
}

test "jobs cover their batch in order, with no gaps" (start: u32, size: u32, width: png.Side) {
  end = Int(start) + size % usual_batch_size
  var covered = Int(start)
  for job in jobs_of(start, end, width) {
    expect job.first == covered and 0 < job.size <= max_job_size
    covered += job.size
  }

  expect covered == end
}
