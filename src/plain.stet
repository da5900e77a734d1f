// Follows one swing at a time. This defines what every pixel has to be, down to the order of the
// arithmetic, because a difference in the last bit can send a swing to another magnet.
import ./desk { Desk, MagnetIndex, Magnets, Outcome, Point }
import ./model

pub data Bob { x: F32, y: F32, vx: F32 = 0.0, vy: F32 = 0.0 }

inline fn Bob.distance_squared(self, magnet: Point) -> F32 {
  dx = magnet.x - @x
  dy = magnet.y - @y
  dx.mul_add(dx, dy * dy)
}

// What the magnets add to the bob's velocity in one step.
inline fn Bob.pull(self, magnets: Magnets) -> Point {
  claim identical(result, model.pull_of(@x, @y, magnets, magnets.size))

  var pull_x = F32(0), pull_y = F32(0)
  for magnet in magnets {
    reach = @distance_squared(magnet) + desk.height_squared
    weight = desk.magnet_kick / (reach * reach)
    pull_x = (magnet.x - @x).mul_add(weight, pull_x)
    pull_y = (magnet.y - @y).mul_add(weight, pull_y)
  }

  Point { x: pull_x, y: pull_y }
}

// One step of semi-implicit Euler: the forces change the velocity, which then moves the bob.
pub inline fn Bob.stepped(self, toy: Desk) -> Bob {
  claim identical(result, model.step(toy, self))

  pull = @pull(toy.magnets)
  vx = desk.snapped(@x.mul_add(desk.gravity_kick, @vx.mul_add(toy.speed_kept(), pull.x)))
  vy = desk.snapped(@y.mul_add(desk.gravity_kick, @vy.mul_add(toy.speed_kept(), pull.y)))
  Bob { x: vx.mul_add(desk.time_step, @x), y: vy.mul_add(desk.time_step, @y), vx, vy }
}

inline fn Bob.speed_squared(self) -> F32 { @vx.mul_add(@vx, @vy * @vy) }

inline fn Bob.is_close_to(self, magnet: Point) -> Bool {
  @distance_squared(magnet) < desk.close_squared
}

// Whether the bob is slow and close to a magnet. It may only be turning round.
pub inline fn Bob.is_paused(self, magnets: Magnets) -> Bool {
  claim result == model.is_paused(self, magnets)

  @speed_squared() < desk.slow_squared and magnets.any(magnet => @is_close_to(magnet))
}

// The magnet that the bob has settled over for good, if any.
pub inline fn Bob.resting_over(self, toy: Desk) -> MagnetIndex? {
  claim result == model.winner_of(toy, self)

  if not (@speed_squared() < desk.slow_squared) { return none }
  for done, hollow in toy.hollows {
    invariant model.winner_of(toy, self) == model.holder(toy.magnets, toy.hollows, self, done)

    if @is_close_to(toy.magnets[hollow.magnet]) and hollow.traps(self, toy.magnets) {
      return hollow.magnet
    }
  }

  none
}

// How a swing ends if its last step has left the bob here, with no winner.
pub inline fn Bob.cut_off(self, magnets: Magnets) -> Outcome {
  claim result == if model.has_stopped_away(self, magnets) { :stopped } else { :unsettled }

  if not (@speed_squared() < desk.stopped_speed_squared) { return :unsettled }
  if magnets.any(magnet => @distance_squared(magnet) < desk.away_squared) { return :unsettled }
  pull = @pull(magnets)
  (kick_x, kick_y) = (@x.mul_add(desk.gravity_kick, pull.x), @y.mul_add(desk.gravity_kick, pull.y))
  is_balanced = kick_x.mul_add(kick_x, kick_y * kick_y) < desk.stopped_kick_squared
  if is_balanced { :stopped } else { :unsettled }
}

// Releases the bob from rest at `start`, and follows it until it settles or runs out of steps.
pub fn swing(toy: Desk, start: Point) -> Outcome {
  claim model.is_outcome(toy, start, result)
  claim never panics
  claim terminates

  var bob = Bob { x: start.x, y: start.y }, steps: u32 = 0
  loop {
    // No earlier moment was passed over, which is why the one that's found is the first.
    invariant steps <= toy.max_steps and model.reaches(toy, start, bob, steps)

    if bob.resting_over(toy) is some(winner) { return :settled(winner, steps) }
    if steps == toy.max_steps { return bob.cut_off(toy.magnets) }
    bob = bob.stepped(toy)
    steps += 1
  }
}

// The limit only cuts swings off. Any limit that a swing fits in gives it the same winner.
pub proof fn limit_never_changes_a_winner(toy: Desk, start: Point, other_limit: u32) {
  spec other = toy.with_limit(other_limit)
  claim if swing(toy, start) is :settled(winner, steps) {
    if steps <= other_limit {
      swing(other, start) == :settled(winner, steps)
    } else {
      swing(other, start) is :stopped | :unsettled
    }
  }

  prove every n in 0..=Int(u32.max_value()) {
    identical(model.bob_after(toy, start, n), model.bob_after(other, start, n))
  }
}
