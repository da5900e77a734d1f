// pipeline.tests compares the carousel's swings with the plain version's.

test "a burst keeps a bob that was in range within what weights.stet needs" {
  // Each step is as bad as it could be: no friction, and every force the same way.
  strongest_pull = 0.11 * F64(desk.max_magnets)
  var distance = 1e6, speed = 1e6
  for _ in 0..2 * burst_steps {
    speed += distance * F64(-desk.gravity_kick) + strongest_pull
    distance += speed * F64(desk.time_step)
  }

  expect not is_in_range(1.001e6, 0.0) and not is_in_range(0.0, 0.0, 0.0, 1.001e6)
  expect (distance + 1e6).hypot(distance + 1e6).powi(4) < F64(weights.max_reach_squared)
}

test "every step is counted, and a frozen bob stays as it is" (steps_left: u32) {
  var row = Row { x: ones, vy: ones, steps_left: [steps_left; row_size] }
  row.steps_left[0] = 0
  row.vy[1] = 0.1
  row.freeze(zeros)
  row.move(ones, ones, 1.0)
  expect row.x[..2] == [1.0, 1.0] and row.y[..2] == [0.0, 0.0]
  expect row.vx[..2] == [0.0, 0.0] and row.vy[..2] == [1.0, 0.1]
  expect row.steps_left[..3] == [0, steps_left, max(steps_left, 1) - 1]
}

test "twins share their y only if it's exactly the same" {
  for count in [3, 5, 7] { expect has_level_twins(desk.ring(count)) }
  var magnets = desk.ring(5)
  m = each(1..5)
  magnets[m].y = magnets[m].y.nextafter(9.0)
  expect not has_level_twins(magnets)
}
