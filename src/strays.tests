import ./png { Side }
import ./samples { usual, usual_with }

fn view_of(width: Side, height: Side) -> View {
  View { width, height, center: Point { x: 0.0, y: 0.0 }, zoom: 1.0 }
}

test "a poster of any size has a sample, which is all of a small one" (width: Side, height: Side) {
  (size, pixels) = (sample(view_of(width, height)).size, width * height)
  expect if pixels <= 256 { size == pixels } else { 128 <= size <= 256 }
}

test "a large poster's share is close to the true one" {
  // Following all 262,144 swings gives 31%.
  magnets = [0.0, 0.5, 1.0].map(x => Point { x: F32(x), y: 0.0 })
  starts = sample(view_of(512, 512))
  count = starts.count(start => strays(usual_with(magnets), start))
  expect 26 <= 100 * count / starts.size <= 36
}

test "a bob that only wobbles over its winner hasn't strayed" {
  expect not strays(Desk(usual.magnets, friction: 0.0, max_steps: usual.max_steps), Point {
    x: 0.0,
    y: 1.09,
  })
}

test "a bob that gravity pulls off a far magnet has strayed" {
  far = Point { x: 6.0, y: 0.0 }
  expect strays(usual_with([far]), far)
}
