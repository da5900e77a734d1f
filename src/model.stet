// What a swing's outcome has to be. The claims of the plain and the fast versions are in these
// terms.
//
// It has its own arithmetic and numbers, so that a slip in the program's shows. The exception is
// where the hollows are and which bobs they trap, which is tested against swings that are left to
// end.
import ./desk { Desk, MagnetIndex, Magnets, Outcome, Point }
import ./hollows { Hollow, Spot }
import ./plain { Bob }

// A magnet wins within the limit, at the first moment that the bob is slow and close to it, and
// trapped in a hollow of its own. A swing has no winner only if there's no such moment.
pub spec fn is_outcome(toy: Desk, start: Point, outcome: Outcome) -> Bool {
  match outcome {
    :settled(winner, steps) => steps <= toy.max_steps
      and lasts(toy, start, steps)
      and winner_of(toy, bob_after(toy, start, steps)) == winner
    :stopped | :unsettled => lasts(toy, start, toy.max_steps + 1)
      and (outcome is :stopped)
        == has_stopped_away(bob_after(toy, start, toy.max_steps), toy.magnets)
  }
}

// The bob is within 0.09 of no magnet, and its speed and acceleration are below 0.02. Over one
// step, that acceleration is a kick of 0.0008.
pub spec fn has_stopped_away(bob: Bob, magnets: [Point]) -> Bool {
  pull = pull_of(bob.x, bob.y, magnets, magnets.size)
  (kick_x, kick_y) = (bob.x.mul_add(-0.02, pull.x), bob.y.mul_add(-0.02, pull.y))
  not (any magnet in magnets { gap_squared(bob.x, bob.y, magnet) < 0.0081 })
    and bob.vx.mul_add(bob.vx, bob.vy * bob.vy) < 0.0004
    and kick_x.mul_add(kick_x, kick_y * kick_y) < 0.00000064
}

// The swing doesn't settle in fewer steps than this.
pub spec fn lasts(toy: Desk, start: Point, steps: Int) -> Bool {
  every n in 0..steps { winner_of(toy, bob_after(toy, start, n)) is none }
}

// The swing has brought the bob here in this many steps, without settling on the way.
pub spec fn reaches(toy: Desk, start: Point, bob: Bob, steps: Int) -> Bool {
  steps >= 0 and identical(bob, bob_after(toy, start, steps)) and lasts(toy, start, steps)
}

pub spec fn winner_of(toy: Desk, bob: Bob) -> MagnetIndex? {
  if is_slow(bob) { holder(toy.magnets, toy.hollows, bob, 0) } else { none }
}

// Of the hollows from this one on, the magnet of the first that has the bob trapped and close to
// it.
pub spec fn holder(magnets: Magnets, hollows: [Hollow], bob: Bob, from: Int) -> MagnetIndex? {
  decreases hollows.size - from
  claim if result is some(m) { m < magnets.size and is_close(bob.x, bob.y, magnets[m]) }

  hollow = try hollows.get(from)
  magnet = try magnets.get(hollow.magnet)
  if is_close(bob.x, bob.y, magnet) and hollow.traps(bob, magnets) { return hollow.magnet }
  holder(magnets, hollows, bob, from + 1)
}

pub spec fn has_right_magnet(hollow: Hollow, magnets: [Point]) -> Bool {
  is_nearest(hollow.bottom, magnets, hollow.magnet)
}

// This magnet is within 0.1 of the bottom, and is the first that has no other nearer to it.
pub spec fn is_nearest(bottom: Spot, magnets: [Point], winner: Int) -> Bool {
  0 <= winner < magnets.size
    and distance(bottom, magnets[winner]) < 0.1
    and not is_beaten(bottom, magnets, magnets[winner])
    and every i in 0..winner { is_beaten(bottom, magnets, magnets[i]) }
}

pub spec fn is_beaten(bottom: Spot, magnets: [Point], magnet: Point) -> Bool {
  any other in magnets { distance(bottom, other) + 1e-8 < distance(bottom, magnet) }
}

spec fn distance(bottom: Spot, magnet: Point) -> F64 {
  (dx, dy) = (F64(magnet.x) - bottom.x, F64(magnet.y) - bottom.y)
  (dx * dx + dy * dy).sqrt()
}

// Only a bob that's slow and close to some magnet can have a winner.
pub spec fn is_paused(bob: Bob, magnets: [Point]) -> Bool {
  is_slow(bob) and is_close_to_any(bob.x, bob.y, magnets, magnets.size)
}

pub spec fn is_close_to_any(x: F32, y: F32, magnets: [Point], count: Int) -> Bool {
  any i in 0..min(count, magnets.size) { is_close(x, y, magnets[i]) }
}

pub spec fn is_slow(bob: Bob) -> Bool { bob.vx.mul_add(bob.vx, bob.vy * bob.vy) < 0.04 }
pub spec fn is_close(x: F32, y: F32, magnet: Point) -> Bool { gap_squared(x, y, magnet) < 0.01 }

pub spec fn gap_squared(x: F32, y: F32, magnet: Point) -> F32 {
  (magnet.x - x).mul_add(magnet.x - x, (magnet.y - y) * (magnet.y - y))
}

pub spec fn bob_after(toy: Desk, start: Point, steps: Int) -> Bob {
  if steps <= 0 {
    Bob { x: start.x, y: start.y, vx: 0.0, vy: 0.0 }
  } else {
    step(toy, bob_after(toy, start, steps - 1))
  }
}

// README.md's equation of motion, by semi-implicit Euler. Each 0.02 is its 0.5 times the time step.
pub spec fn step(toy: Desk, bob: Bob) -> Bob {
  pull = pull_of(bob.x, bob.y, toy.magnets, toy.magnets.size)
  vx = snapped(bob.x.mul_add(-0.02, bob.vx.mul_add(speed_kept(toy), pull.x)))
  vy = snapped(bob.y.mul_add(-0.02, bob.vy.mul_add(speed_kept(toy), pull.y)))
  Bob { x: vx.mul_add(0.04, bob.x), y: vy.mul_add(0.04, bob.y), vx, vy }
}

pub spec fn snapped(speed: F32) -> F32 {
  if speed.abs() < 1e-15 { 0.0 } else { speed }
}

pub spec fn speed_kept(toy: Desk) -> F32 { 1.0 / (1.0 + toy.friction * 0.04) }

// The pull of the first `count` magnets, added up in their order.
pub spec fn pull_of(x: F32, y: F32, magnets: [Point], count: Int) -> Point {
  if not (0 < count <= magnets.size) { return Point { x: 0.0, y: 0.0 } }
  (earlier, magnet) = (pull_of(x, y, magnets, count - 1), magnets[count - 1])
  Point {
    x: (magnet.x - x).mul_add(weight(x, y, magnet), earlier.x),
    y: (magnet.y - y).mul_add(weight(x, y, magnet), earlier.y),
  }
}

pub spec fn weight(x: F32, y: F32, magnet: Point) -> F32 { 0.02 / reach_squared(x, y, magnet) }

pub spec fn reach_squared(x: F32, y: F32, magnet: Point) -> F32 {
  reach = gap_squared(x, y, magnet) + 0.16
  reach * reach
}

// The rules leave no choice, so any two versions that keep them agree.
pub proof fn has_one_outcome(toy: Desk, start: Point, a: Outcome, b: Outcome) {
  require is_outcome(toy, start, a), is_outcome(toy, start, b)
  claim a == b
}

// How a swing will end, if it has brought the bob here in this many steps without settling. The
// fast code is proved by showing that nothing it does to a swing changes this.
pub spec fn fate(toy: Desk, bob: Bob, steps: Int) -> Outcome {
  decreases toy.max_steps + 1 - steps

  if steps > toy.max_steps { return :unsettled }
  if winner_of(toy, bob) is some(winner) { return :settled(winner, u32(max(steps, 0))) }

  if steps == toy.max_steps {
    return if has_stopped_away(bob, toy.magnets) { :stopped } else { :unsettled }
  }

  fate(toy, step(toy, bob), steps + 1)
}

pub proof fn fate_is_plain(toy: Desk, start: Point) {
  claim fate(toy, Bob { x: start.x, y: start.y }, 0) == plain.swing(toy, start)

  fate_keeps_the_rules(toy, start, 0)

  // The plain version keeps them too.
  has_one_outcome(toy, start, fate(toy, bob_after(toy, start, 0), 0), plain.swing(toy, start))
}

proof fn fate_keeps_the_rules(toy: Desk, start: Point, steps: Int) {
  require 0 <= steps <= toy.max_steps, lasts(toy, start, steps)
  decreases toy.max_steps + 1 - steps
  claim is_outcome(toy, start, fate(toy, bob_after(toy, start, steps), steps))

  if steps < toy.max_steps and winner_of(toy, bob_after(toy, start, steps)) is none {
    fate_keeps_the_rules(toy, start, steps + 1)
  }
}
