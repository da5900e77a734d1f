import ./poster

test "jobs cover their batch in order, with no gaps" (start: u32, size: u32, width: png.Side) {
  end = Int(start) + size % poster.usual_batch_size
  var covered = Int(start)
  for job in between(start, end, width) {
    expect job.first == covered and 0 < job.size <= max_size
    covered += job.size
  }

  expect covered == end
}
