// Works out a magnet's weight, `desk.magnet_kick / reach_squared`, with no division instruction.
// It's right to the last bit, so it can stand in for the division while the divider is busy.
//
// It comes in two halves, so that the second doesn't have to wait for the first.
import ./desk

// Both halves need a reach_squared in this range, where none of their numbers can underflow.
pub const min_reach_squared: F32 = 0.01
pub const max_reach_squared: F32 = 1e30

// This rests on exact roundings, which the prover can't follow. So test/every_weight.stet tries
// each float in the range, and the claims that rely on it have it as their condition.
pub spec fn are_exact() -> Bool {
  opaque

  every reach_squared: F32 {
    if min_reach_squared <= reach_squared <= max_reach_squared { is_exact(reach_squared) }
  }
}

tested claim are_exact()

pub inline fn is_exact(reach_squared: F32) -> Bool {
  from_rough_inverse(rough_inverse(reach_squared), reach_squared)
    == desk.magnet_kick / reach_squared
}

// Returns 1 / reach_squared, to about 13 bits.
pub inline fn rough_inverse(reach_squared: F32) -> F32 {
  // A float's bits are close to its logarithm, so negating them gives a guess that's within 6%.
  guess = F32.from_bits(0x7ef3_11c7 -% reach_squared.bits())
  error = (-reach_squared).mul_add(guess, 1.0)
  error.mul_add(error, error).mul_add(guess, guess)
}

// Takes a step of Newton's method, multiplies, and then corrects the product by its remainder.
pub inline fn from_rough_inverse(rough: F32, reach_squared: F32) -> F32 {
  inverse = (-reach_squared).mul_add(rough, 1.0).mul_add(rough, rough)
  weight = desk.magnet_kick * inverse
  (-weight).mul_add(reach_squared, desk.magnet_kick).mul_add(inverse, weight)
}

pub proof fn is_the_quotient(reach_squared: F32) {
  require are_exact(), min_reach_squared <= reach_squared <= max_reach_squared
  claim identical(
    from_rough_inverse(rough_inverse(reach_squared), reach_squared),
    0.02 / reach_squared,
  )

  prove 0.02 / reach_squared > 0.0
}
