// Shares out a batch of pixels among the cores.
import ./png

// A core takes one job of pixels at a time. Lanes go idle at the end of a job, and cores at the end
// of a batch. So the jobs start large and shrink, each taking this share of what's left.
const share = 8
const min_size = 1024
pub const max_size = 32768

// This many pixels, from `first` on.
pub data Job { first: Int, size: Size }

pub fn between(start: Int, end: Int, width: png.Side) -> List<Job> {
  proved require 0 <= start <= end
  claim cover(result, start, end)

  var jobs = List<Job>(), first = start
  while first < end {
    var size = ((end - first) / share).clamp(min_size, max_size)

    // A job compresses only its whole rows, so it stops at the end of one if it can.
    if size >= width { size -= (first + size) % width }
    size = min(size, end - first)
    jobs.push(Job { first, size })
    first += size
  }

  jobs
}

// The jobs go from `start` to `end` with no gap or overlap, and each fits in a core's buffer.
spec fn cover(jobs: [Job], start: Int, end: Int) -> Bool {
  (jobs.first()?.first else end) == start and every i, job in jobs {
    0 < job.size <= max_size and job.first + job.size == (jobs.get(i + 1)?.first else end)
  }
}
