// Doubling the input halves or keeps each number exactly, so this stands for the whole range.
test "it's the same as dividing, for every float from 1 to 2" {
  set_time_limit(120s)
  var wrong = 0
  for bits in F32(1).bits()..F32(2).bits() { wrong += Int(not is_exact(F32.from_bits(bits))) }
  expect wrong == 0
}

test "it's the same as dividing, at every scale in its range" {
  for bits in min_reach_squared.bits()..max_reach_squared.bits() by 10_007 {
    expect is_exact(F32.from_bits(bits))
  }

  expect is_exact(max_reach_squared)
}

test "no bob is near enough to a magnet to be below its range" {
  expect desk.height_squared * desk.height_squared >= min_reach_squared
}

test "what isn't a number stays that way" {
  expect from_rough_inverse(rough_inverse(F32.nan()), F32.nan()).is_nan()
}
