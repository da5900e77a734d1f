// Establishes weights.are_exact, by trying each of the 892 million floats that it's about.
import parallel
import /src/weights

const job_size = 1 << 23

// Positive floats are in the same order as their bits.
simd fn count_exact(first_bits: u32, end_bits: u32) -> u32 {
  var exact: u32 = 0
  for bits in first_bits..end_bits {
    exact +%= if weights.is_exact(F32.from_bits(bits)) { 1 } else { 0 }
  }

  exact
}

fn main() -> u8 {
  (first, end) = (weights.min_reach_squared.bits(), weights.max_reach_squared.bits() + 1)
  counts = parallel.filled_by(Int(end - first).ceil_div(job_size), job => {
    start = first + u32(job * job_size)
    Int(count_exact(start, min(start + job_size, end)))
  })

  exact = counts.sum()
  Console.print("{exact} of {end - first} weights are exact")
  if exact == end - first { 0 } else { 1 }
}
