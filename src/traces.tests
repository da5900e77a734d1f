import ./samples

test "a path goes from the release point to the winner" {
  start = Point { x: 1.0, y: 1.0 }
  swing = follow(samples.usual, :a, start)
  expect swing.outcome == :settled(1, 514) and swing.path.size == 515 and swing.path[0] == start
  (end, winner) = (swing.path[514], samples.usual.magnets[1])
  expect (end.x - winner.x).hypot(end.y - winner.y) < 0.1
}

test "a path with no winner has every step that's allowed" (limit: u8) {
  swing = follow(samples.usual.with_limit(limit), :a, Point { x: 1.0, y: 1.0 })
  expect swing.path.size == Int(limit) + 1
}
