// Follows one swing at a time. This defines what every pixel has to be, down to the order of the
// arithmetic, because a difference in the last bit can send a swing to another magnet.
import ./desk { Desk, MagnetIndex, Magnets, Outcome, Point }

data Bob { x: F32, y: F32, vx: F32 = 0.0, vy: F32 = 0.0 }

fn Bob.distance_squared(self, magnet: Point) -> F32 {
  dx = magnet.x - @x
  dy = magnet.y - @y
  dx.mul_add(dx, dy * dy)
}

// One step of semi-implicit Euler: the forces change the velocity, which then moves the bob.
fn Bob.stepped(self, toy: Desk) -> Bob {
  var pull_x = F32(0), pull_y = F32(0)
  for magnet in toy.magnets {
    reach = @distance_squared(magnet) + desk.height_squared
    weight = desk.magnet_kick / (reach * reach)
    pull_x = (magnet.x - @x).mul_add(weight, pull_x)
    pull_y = (magnet.y - @y).mul_add(weight, pull_y)
  }

  vx = @x.mul_add(desk.gravity_kick, @vx.mul_add(toy.speed_kept(), pull_x))
  vy = @y.mul_add(desk.gravity_kick, @vy.mul_add(toy.speed_kept(), pull_y))
  Bob { x: vx.mul_add(desk.time_step, @x), y: vy.mul_add(desk.time_step, @y), vx, vy }
}

// The magnet that the bob has settled over, if any.
fn Bob.resting_over(self, magnets: Magnets) -> MagnetIndex? {
  claim (result is not none) == is_settled(self, magnets)
  claim if result is some(winner) { wins(self, magnets, winner) }

  if not (@vx.mul_add(@vx, @vy * @vy) < desk.slow_squared) { return none }
  var winner: MagnetIndex? = none, nearest = desk.close_squared
  for index, magnet in magnets {
    invariant every i in 0..index { not (gap_squared(self, magnets[i]) < nearest) }
    invariant match winner {
      some(i) => i < index and identical(nearest, gap_squared(self, magnets[i])) and nearest < 0.01
      none => nearest == 0.01
    }

    distance = @distance_squared(magnet)
    if distance < nearest { (winner, nearest) = (index, distance) }
  }

  winner
}

// Releases the bob from rest at `start`, and follows it until it settles or runs out of steps.
pub fn swing(toy: Desk, start: Point) -> Outcome {
  // A magnet wins within the limit, at the first moment that the bob is slow and close to one.
  claim if result is :settled(winner, steps) {
    steps <= toy.max_steps
      and wins(bob_after(toy, start, steps), toy.magnets, winner)
      and every n in 0..Int(steps) { not is_settled(bob_after(toy, start, n), toy.magnets) }
  }

  // A swing is given up only if there was no such moment.
  claim if result is :unsettled {
    every n in 0..=Int(toy.max_steps) { not is_settled(bob_after(toy, start, n), toy.magnets) }
  }

  var bob = Bob { x: start.x, y: start.y }, steps: u32 = 0
  loop {
    invariant steps <= toy.max_steps and identical(bob, bob_after(toy, start, steps))

    // No earlier moment was passed over, which is why the one that's found is the first.
    invariant every n in 0..Int(steps) { not is_settled(bob_after(toy, start, n), toy.magnets) }

    if bob.resting_over(toy.magnets) is some(winner) { return :settled(winner, steps) }
    if steps == toy.max_steps { return :unsettled }
    bob = bob.stepped(toy)
    steps += 1
  }
}

// The terms of the claims. They have their own numbers, so that a slip in a constant shows.

spec fn bob_after(toy: Desk, start: Point, steps: Int) -> Bob {
  if steps <= 0 {
    Bob { x: start.x, y: start.y }
  } else {
    bob_after(toy, start, steps - 1).stepped(toy)
  }
}

spec fn gap_squared(bob: Bob, magnet: Point) -> F32 {
  (magnet.x - bob.x).mul_add(magnet.x - bob.x, (magnet.y - bob.y) * (magnet.y - bob.y))
}

spec fn is_slow(bob: Bob) -> Bool { bob.vx.mul_add(bob.vx, bob.vy * bob.vy) < 0.04 }
spec fn is_close(bob: Bob, magnet: Point) -> Bool { gap_squared(bob, magnet) < 0.01 }

spec fn is_settled(bob: Bob, magnets: [Point]) -> Bool {
  is_slow(bob) and any i in 0..magnets.size { is_close(bob, magnets[i]) }
}

// The bob is slow and close to this magnet, and no other is nearer.
spec fn wins(bob: Bob, magnets: [Point], winner: Int) -> Bool {
  0 <= winner < magnets.size
    and is_slow(bob)
    and is_close(bob, magnets[winner])
    and every other in magnets {
      not (gap_squared(bob, other) < gap_squared(bob, magnets[winner]))
    }
}
