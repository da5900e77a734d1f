// What a swing's outcome has to be. The claims of the plain and the fast versions are in these
// terms.
//
// It calls none of the program's functions and has its own numbers, so that a slip in one shows.
import ./desk { Desk, MagnetIndex, Magnets, Outcome, Point }
import ./plain { Bob }

// A magnet wins within the limit, at the first moment that the bob is slow and close to one. A
// swing is unsettled only if there's no such moment.
pub spec fn is_outcome(toy: Desk, start: Point, outcome: Outcome) -> Bool {
  match outcome {
    :settled(winner, steps) => steps <= toy.max_steps
      and lasts(toy, start, steps)
      and wins(bob_after(toy, start, steps), toy.magnets, winner)
    :unsettled => lasts(toy, start, toy.max_steps + 1)
  }
}

// The swing doesn't settle in fewer steps than this.
pub spec fn lasts(toy: Desk, start: Point, steps: Int) -> Bool {
  every n in 0..steps { not is_settled(bob_after(toy, start, n), toy.magnets) }
}

// The swing has brought the bob here in this many steps, without settling on the way.
pub spec fn reaches(toy: Desk, start: Point, bob: Bob, steps: Int) -> Bool {
  steps >= 0 and identical(bob, bob_after(toy, start, steps)) and lasts(toy, start, steps)
}

pub spec fn is_settled(bob: Bob, magnets: [Point]) -> Bool {
  is_slow(bob) and any i in 0..magnets.size { is_close(bob.x, bob.y, magnets[i]) }
}

pub spec fn wins(bob: Bob, magnets: [Point], winner: Int) -> Bool {
  is_slow(bob) and is_closest(bob.x, bob.y, magnets, winner)
}

// This magnet is close, no other is nearer, and none that's listed before it is as near.
pub spec fn is_closest(x: F32, y: F32, magnets: [Point], winner: Int) -> Bool {
  0 <= winner < magnets.size and is_close(x, y, magnets[winner]) and every i in 0..magnets.size {
    (gap, winning_gap) = (gap_squared(x, y, magnets[i]), gap_squared(x, y, magnets[winner]))
    if i < winner { not (gap <= winning_gap) } else { not (gap < winning_gap) }
  }
}

pub spec fn is_slow(bob: Bob) -> Bool { bob.vx.mul_add(bob.vx, bob.vy * bob.vy) < 0.04 }
pub spec fn is_close(x: F32, y: F32, magnet: Point) -> Bool { gap_squared(x, y, magnet) < 0.01 }

pub spec fn gap_squared(x: F32, y: F32, magnet: Point) -> F32 {
  (magnet.x - x).mul_add(magnet.x - x, (magnet.y - y) * (magnet.y - y))
}

pub spec fn bob_after(toy: Desk, start: Point, steps: Int) -> Bob {
  if steps <= 0 {
    Bob { x: start.x, y: start.y, vx: 0.0, vy: 0.0 }
  } else {
    step(toy, bob_after(toy, start, steps - 1))
  }
}

// README.md's equation of motion, by semi-implicit Euler. Each 0.02 is its 0.5 times the time step.
pub spec fn step(toy: Desk, bob: Bob) -> Bob {
  pull = pull_of(bob.x, bob.y, toy.magnets, toy.magnets.size)
  vx = snapped(bob.x.mul_add(-0.02, bob.vx.mul_add(speed_kept(toy), pull.x)))
  vy = snapped(bob.y.mul_add(-0.02, bob.vy.mul_add(speed_kept(toy), pull.y)))
  Bob { x: vx.mul_add(0.04, bob.x), y: vy.mul_add(0.04, bob.y), vx, vy }
}

pub spec fn snapped(speed: F32) -> F32 {
  if speed.abs() < 1e-15 { 0.0 } else { speed }
}

pub spec fn speed_kept(toy: Desk) -> F32 { 1.0 / (1.0 + toy.friction * 0.04) }

// The pull of the first `count` magnets, added up in their order.
pub spec fn pull_of(x: F32, y: F32, magnets: [Point], count: Int) -> Point {
  if not (0 < count <= magnets.size) { return Point { x: 0.0, y: 0.0 } }
  (earlier, magnet) = (pull_of(x, y, magnets, count - 1), magnets[count - 1])
  Point {
    x: (magnet.x - x).mul_add(weight(x, y, magnet), earlier.x),
    y: (magnet.y - y).mul_add(weight(x, y, magnet), earlier.y),
  }
}

pub spec fn weight(x: F32, y: F32, magnet: Point) -> F32 { 0.02 / reach_squared(x, y, magnet) }

pub spec fn reach_squared(x: F32, y: F32, magnet: Point) -> F32 {
  reach = gap_squared(x, y, magnet) + 0.16
  reach * reach
}

// The rules leave no choice, so any two versions that keep them agree.
pub proof fn has_one_outcome(toy: Desk, start: Point, a: Outcome, b: Outcome) {
  require is_outcome(toy, start, a), is_outcome(toy, start, b)
  claim a == b
}

// A search for the closest magnet has looked at `seen` of them, and the next has to beat `to_beat`.
pub spec fn leads(x: F32, y: F32, magnets: [Point], seen: Int, leader: Int?, to_beat: F32) -> Bool {
  seen <= magnets.size
    and (every i in 0..seen { not (gap_squared(x, y, magnets[i]) < to_beat) })
    and match leader {
      some(m) => 0 <= m < seen
        and identical(to_beat, gap_squared(x, y, magnets[m]))
        and to_beat < 0.01
        and every i in 0..m { not (gap_squared(x, y, magnets[i]) <= to_beat) }
      none => to_beat == 0.01
    }
}

// How a swing will end, if it has brought the bob here in this many steps without settling. The
// fast code is proved by showing that nothing it does to a swing changes this.
pub spec fn fate(toy: Desk, bob: Bob, steps: Int) -> Outcome {
  decreases toy.max_steps + 1 - steps

  if steps > toy.max_steps { return :unsettled }
  if is_slow(bob) and closest(bob.x, bob.y, toy.magnets, toy.magnets.size) is some(winner) {
    return :settled(winner, u32(max(steps, 0)))
  }

  fate(toy, step(toy, bob), steps + 1)
}

// The closest of the first `count` magnets, if any of them is close.
pub spec fn closest(x: F32, y: F32, magnets: Magnets, count: Int) -> MagnetIndex? {
  require 0 <= count <= magnets.size
  claim if result is some(m) { m < count }
  claim leads(x, y, magnets, count, result, gap_to_beat(x, y, magnets, result))

  if count == 0 { return none }
  leader = closest(x, y, magnets, count - 1)
  is_nearer = gap_squared(x, y, magnets[count - 1]) < gap_to_beat(x, y, magnets, leader)
  if is_nearer { count - 1 } else { leader }
}

pub spec fn gap_to_beat(x: F32, y: F32, magnets: [Point], leader: Int?) -> F32 {
  if leader is some(m) and 0 <= m < magnets.size { gap_squared(x, y, magnets[m]) } else { 0.01 }
}

pub proof fn fate_is_plain(toy: Desk, start: Point) {
  claim fate(toy, Bob { x: start.x, y: start.y }, 0) == plain.swing(toy, start)

  fate_keeps_the_rules(toy, start, 0)

  // The plain version keeps them too.
  has_one_outcome(toy, start, fate(toy, bob_after(toy, start, 0), 0), plain.swing(toy, start))
}

proof fn fate_keeps_the_rules(toy: Desk, start: Point, steps: Int) {
  require steps >= 0, lasts(toy, start, steps)
  decreases toy.max_steps + 1 - steps
  claim is_outcome(toy, start, fate(toy, bob_after(toy, start, steps), steps))

  if steps <= toy.max_steps and not is_settled(bob_after(toy, start, steps), toy.magnets) {
    fate_keeps_the_rules(toy, start, steps + 1)
  }
}
