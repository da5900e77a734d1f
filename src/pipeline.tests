// Tests both SIMD loops: lanes.stet by itself, and the whole pipeline, which is mostly the
// carousel.
import random
import ./desk { Outcome }
import ./samples { at, origin, plain_outcomes, random_desk, scattered, usual, usual_with }

table Loop | lane_count: Int                        | burst_steps: Int {
  lanes    | lanes.lane_count                       | lanes.burst_steps
  pipeline | carousel.row_count * carousel.row_size | carousel.burst_steps
}

fn Loop.swing_all(self, toy: Desk, starts: [Point]) -> List<Outcome> {
  match self {
    :lanes => lanes.swing_all(toy, starts)
    :pipeline => swing_in_pipeline(toy, starts)
  }
}

fn Loop.expect_plain_outcomes(self, toy: Desk, starts: [Point]) {
  expect @swing_all(toy, starts) == plain_outcomes(toy, starts)
}

// The carousel hands its swings to lanes.stet when it has none left to release. So this adds enough
// that settle at once for it to finish all of `starts` itself, if they fit in its lanes.
fn Loop.expect_plain_to_the_end(self, toy: Desk, starts: [Point]) {
  bursts = match self {
    :lanes => 0
    :pipeline => Int(toy.max_steps) / @burst_steps + 3
  }

  @expect_plain_outcomes(toy, copy starts + List.filled(bursts * @lane_count, toy.magnets[0]))
}

fn swing_in_pipeline(toy: Desk, starts: [Point]) -> List<Outcome> {
  tested claim same as plain_outcomes

  var swings = Pipeline(toy), reports = List<Report>()
  for index, start in starts {
    swings.release(index, start)
    if (index + 1) % queue_size == 0 { swings.run(edit reports) }
  }

  swings.finish(edit reports)
  var outcomes = List<Outcome?>.filled(starts.size, none)
  for report in reports {
    expect outcomes[report.index] is none
    outcomes[report.index] = report.outcome
  }

  outcomes.map(outcome => outcome else panic("every swing is reported"))
}

// Both loops

test "with little friction, where the last bit picks the winner, they still match" {
  runner = each(Loop.all)
  var rng = random.new(1)
  toy = Desk(desk.ring(each(3, 4, 5)), friction: 0.05, max_steps: 2000)
  runner.expect_plain_to_the_end(toy, scattered(edit rng, 70, 3.0))
}

test "a swing's neighbors and its lane make no difference" {
  runner = each(Loop.all)
  start = at(2.0, 1.5)
  neighbor = each(
    usual.magnets[1],  // frozen from the start
    at(0.0, -1e5),     // moving long after it
    at(0.0, -1e6),     // the same, and out of the carousel's range
    at(F32.nan(), F32.infinity()),
  )

  // It goes at the ends of a vector, in the last lane, and in a lane that has had another swing.
  edges: List<Int> = [0, 15, 16, runner.lane_count - 1, runner.lane_count + 2]
  places: List<Int> = match runner {
    :lanes => [each(edges)]
    :pipeline => edges + [2 * runner.lane_count + 2]
  }

  toy = usual.with_limit(900)
  var starts = List.filled(max(places[places.size - 1] + 1, runner.lane_count + 3), neighbor)
  for place in places { starts[place] = start }
  alone = plain.swing(toy, start)
  outcomes = runner.swing_all(toy, starts)
  expect alone is :settled(_, _) and places.all(place => outcomes[place] == alone)
}

test "every step limit cuts off the same swings, in the lanes, in the carousel or after it" {
  (runner, count, spacing, limits) = each(
    (Loop.lanes, 8, F32(0.01), 200),
    (Loop.pipeline, 24, F32(0.005), 4 * Loop.pipeline.burst_steps),
  )
  starts = List.filled_by(count, i => at(0.09 + 0.002 * F32(i), 1.0 + spacing * F32(i)))
  for max_steps in 0..limits {
    toy = usual.with_limit(u32(max_steps))
    runner.expect_plain_outcomes(toy, starts)
    if runner is :pipeline { runner.expect_plain_to_the_end(toy, starts) }
  }
}

test "a tie goes to the first magnet" {
  toy = usual_with([at(-0.05, 0.0), at(0.05, 0.0)])
  expect each(Loop.all).swing_all(toy, [origin]) == [:settled(0, 0)]
}

test "a lane that's used again keeps nothing from its last swing" {
  runner = each(Loop.all)

  // Swings that are cut off at speed alternate with those that settle at once, or soon.
  var rng = random.new(2)
  far = scattered(edit rng, 3 * runner.lane_count, 3.0)
  starts = far.flat_map(start => [start, usual.magnets[0], at(0.02, 1.11)])
  max_steps = each(0, runner.burst_steps - 1, runner.burst_steps, runner.burst_steps + 1, 100)
  runner.expect_plain_outcomes(usual.with_limit(u32(max_steps)), starts)
}

// What only the carousel needs

test "on any desk, many short swings end in the pipeline as they do alone" (
  seed: u32,
  magnets: desk.MagnetCount,
) {
  var rng = random.new(seed)
  toy = random_desk(edit rng, magnets, max_friction: 2.0, max_steps: 200)
  count = rng.below(3 * Loop.pipeline.lane_count)
  Loop.pipeline.expect_plain_outcomes(toy, scattered(edit rng, count, 2.0))
}

test "magnets that are level in pairs make no difference, wherever else they are" {
  count = each(1..=desk.max_magnets)
  var rng = random.new(count)
  var magnets = scattered(edit rng, count, 1.2)
  for m in 1..count { magnets[m].y = magnets[count - m].y }
  toy = Desk(magnets, friction: 0.5, max_steps: 400)
  Loop.pipeline.expect_plain_to_the_end(toy, scattered(edit rng, 40, 2.0))
}

test "whether a bob has stopped is judged at its very last step" {
  // These wobble in the middle, and are fast or accelerating for only part of each wobble.
  toy = usual_with([Point { x: -3.0, y: 0.0 }, Point { x: 3.0, y: 0.0 }])
    .with_limit(each(0, 1, 16, 17, 40))
  starts = List.filled_by(100, i => Point { x: 0.0, y: 0.03 + 0.0003 * F32(i) })
  outcomes = plain_outcomes(toy, starts)
  expect outcomes.has(:stopped) and outcomes.has(:unsettled)
  Loop.pipeline.expect_plain_outcomes(toy, starts)
  Loop.pipeline.expect_plain_to_the_end(toy, starts)
}

test "the largest step limit doesn't overflow" {
  starts = List.filled_by(2 * Loop.pipeline.lane_count, i => Point { x: 0.001 * F32(i), y: 1.0 })
  Loop.pipeline.expect_plain_outcomes(
    Desk(usual.magnets, friction: 1.0, max_steps: u32.max_value()),
    starts,
  )
}

test "a bob that's frozen over the wrong magnet goes on from where it was" {
  // It's released nearer to the first, and the other two pull it away.
  toy = usual_with([0.0, 0.15, 0.2].map(x => Point { x: F32(x), y: 0.0 }))
  starts = [0.07, 0.02].map(x => Point { x: F32(x), y: 0.0 })
  expect Loop.pipeline.swing_all(toy, starts) is [:settled(1, 0), :settled(1, steps)] and steps > 0
  Loop.pipeline.expect_plain_outcomes(toy, starts)
}

test "a bob settles over one magnet though its distance to another overflows" {
  (near, far) = (Point { x: 0.0, y: 1.0 }, Point { x: 3e38, y: 0.0 })
  expect Loop.pipeline.swing_all(usual_with([far, near]), [near]) == [:settled(1, 0)]

  // Gravity pulls a bob off magnets like these.
  magnets: desk.Magnets = [far, Point { x: -3e38, y: 0.0 }]
  expect Loop.pipeline.swing_all(usual_with(magnets), magnets) == [:unsettled, :unsettled]
}

test "bobs that start out of range, or near its edge, end as they do alone" {
  // The friction brings them back in time.
  toy = Desk(desk.ring(4), friction: 1.4, max_steps: 4000)
  starts = [9.9e5, 1e6, 1e8, 1e10, 1e19, 1e30].map(far => Point { x: F32(far), y: 0.5 })
  expect Loop.pipeline.swing_all(toy, starts).all(outcome => outcome is :settled(_, _))
  Loop.pipeline.expect_plain_to_the_end(toy, starts)
}

test "thousands of bobs that are out of range are each reported once" {
  starts = List.filled_by(2 * max_leftovers + 300, i => if i % 20 == 0 {
    usual.magnets[1]
  } else {
    Point { x: 1e7, y: 0.0 }
  })

  Loop.pipeline.expect_plain_outcomes(usual.with_limit(3), starts)
}
