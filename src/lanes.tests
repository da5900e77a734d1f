import random
import ./plain
import ./samples { plain_outcomes, scattered, usual, usual_with }

fn swing_all(toy: Desk, starts: [Point]) -> List<Outcome> {
  swings = List.filled_by(starts.size, i => Swing.released(i, starts[i], toy.max_steps))
  reports = finish_all(toy, swings)
  expect reports.map(report => report.index) == swings.map(swing => swing.index)
  reports.map(report => report.outcome)
}

fn expect_plain_outcomes(toy: Desk, starts: [Point]) {
  expect swing_all(toy, starts) == plain_outcomes(toy, starts)
}

test "any number of swings, over any magnets, end as they do alone" (
  seed: u32,
  count: u8,
  magnets: desk.MagnetCount,
) {
  var rng = random.new(seed)
  toy = Desk(
    scattered(edit rng, magnets, 1.5),
    friction: F32(rng.float()),
    max_steps: u32(rng.below(600)),
  )

  expect_plain_outcomes(toy, scattered(edit rng, count % 100, 3.0))
}

test "with little friction, where the last bit picks the winner, they still match" {
  var rng = random.new(1)
  toy = Desk(desk.ring(each(3, 4, 5)), friction: 0.05, max_steps: 2000)
  expect_plain_outcomes(toy, scattered(edit rng, 70, 3.0))
}

test "a swing's neighbors and its lane make no difference" {
  start = Point { x: 2.0, y: 1.5 }
  neighbor = each(
    usual.magnets[1],           // frozen from the start
    Point { x: 0.0, y: -1e6 },  // moving long after it
    Point { x: F32.nan(), y: F32.infinity() },
  )

  toy = usual.with_limit(900)
  var starts = List.filled(lane_count + 3, neighbor)
  lane = each(0, 15, 16, lane_count - 1, lane_count + 2)
  starts[lane] = start
  alone = plain.swing(toy, start)
  expect alone is :settled(_, _) and swing_all(toy, starts)[lane] == alone
}

test "every step limit cuts off the same swings" {
  starts = List.filled_by(8, i => Point { x: 0.09 + 0.002 * F32(i), y: 1.0 + 0.01 * F32(i) })
  for max_steps in 0..200 {
    expect_plain_outcomes(usual.with_limit(u32(max_steps)), starts)
  }
}

test "a tie goes to the first magnet" {
  toy = usual_with([Point { x: -0.05, y: 0.0 }, Point { x: 0.05, y: 0.0 }])
  expect swing_all(toy, [Point { x: 0.0, y: 0.0 }]) == [:settled(0, 0)]
}

test "a lane that's used again keeps nothing from its last swing" {
  // Swings that are cut off at speed alternate with those that settle at once, or soon.
  var rng = random.new(2)
  far = scattered(edit rng, 3 * lane_count, 3.0)
  starts = far.flat_map(start => [start, usual.magnets[0], Point { x: 0.02, y: 1.11 }])
  max_steps = each(0, burst_steps - 1, burst_steps, burst_steps + 1, 100)
  expect_plain_outcomes(usual.with_limit(u32(max_steps)), starts)
}
