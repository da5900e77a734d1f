// One lane of the carousel, as plain numbers, and why a step there is as good as a plain one. None
// of this is compiled. carousel.stet claims that each of its lanes does just this.
import ./carousel { is_in_range }
import ./desk { Desk, Magnets, Outcome, Point }
import ./model { gap_squared, pull_of, reach_squared }
import ./plain { Bob }
import ./weights

// The most steps that a lane takes after it was last found to be in range, which is 17 + 2. It
// takes burst_steps until its row's next test. If it fails that one, it goes on for another burst
// before it's taken out, and takes a step for each row_count of those ticks.
pub const max_age = carousel.burst_steps + carousel.burst_steps / carousel.row_count

pub spec data Seat { bob: Bob, moves: u32, steps_left: u32 }

// The first half of a step freezes a bob that's slow and close, or has no steps left.
pub spec fn Seat.checked(self, toy: Desk) -> Seat {
  @frozen_if(model.is_close_to_any(@bob.x, @bob.y, toy.magnets, toy.magnets.size))
}

pub spec fn Seat.frozen_if(self, is_close: Bool) -> Seat {
  is_frozen = (model.is_slow(@bob) and is_close) or @steps_left == 0
  Seat { bob: @bob, moves: if is_frozen { 0 } else { 1 }, steps_left: @steps_left }
}

// The second half moves any other bob, and counts the step.
pub spec fn Seat.moved(self, toy: Desk) -> Seat {
  @pushed(pull_of(@bob.x, @bob.y, toy.magnets, toy.magnets.size), model.speed_kept(toy))
}

pub spec fn Seat.pushed(self, pull: Point, speed_kept: F32) -> Seat {
  if @moves == 0 { return self }
  vx = model.snapped(@bob.x.mul_add(-0.02, @bob.vx.mul_add(speed_kept, pull.x)))
  vy = model.snapped(@bob.y.mul_add(-0.02, @bob.vy.mul_add(speed_kept, pull.y)))
  bob = Bob { x: vx.mul_add(0.04, @bob.x), y: vy.mul_add(0.04, @bob.y), vx, vy }
  Seat { bob, moves: @moves, steps_left: @steps_left -% @moves }
}

pub spec fn Seat.fate(self, toy: Desk) -> Outcome {
  model.fate(toy, @bob, toy.max_steps - @steps_left)
}

// The swing is heading for this outcome, and was in range no more than `age` steps ago.
pub spec fn Seat.is_on_course(self, toy: Desk, outcome: Outcome, age: Int) -> Bool {
  opaque

  @fate(toy) == outcome and is_within(@bob, bound_at(age))
}

// A step adds about 4% at most to the largest of a bob's numbers, which is less than 300,000.
spec fn bound_at(age: Int) -> F32 { 1e6 + 3e5 * F32(min(max(age, 0), max_age)) }

spec fn is_within(bob: Bob, bound: F32) -> Bool {
  bob.x.abs() <= bound and bob.y.abs() <= bound and bob.vx.abs() <= bound and bob.vy.abs() <= bound
}

pub spec fn are_in_range(magnets: Magnets) -> Bool {
  every m in 0..magnets.size { is_in_range(magnets[m].x, magnets[m].y) }
}

// The bob's distance from this magnet is in the range that weights.stet needs.
pub spec fn can_weigh(x: F32, y: F32, magnet: Point) -> Bool {
  weights.min_reach_squared <= reach_squared(x, y, magnet) <= weights.max_reach_squared
}

pub proof fn stays_on_course(toy: Desk, seat: Seat, outcome: Outcome, age: Int) {
  require are_in_range(toy.magnets), 0 <= age < max_age, seat.is_on_course(toy, outcome, age)
  claim seat.checked(toy).moved(toy).is_on_course(toy, outcome, age + 1)
  claim can_weigh(seat.bob.x, seat.bob.y, toy.magnets[0])
  claim not gap_squared(seat.bob.x, seat.bob.y, toy.magnets[0]).is_nan()

  (checked, next) = (seat.checked(toy), seat.checked(toy).moved(toy))
  one_pull_is_small(seat.bob.x, seat.bob.y, toy.magnets[0])
  grows_slowly(toy, checked, bound_at(age), bound_at(age + 1))
  prove next.fate(toy) == seat.fate(toy)
}

proof fn grows_slowly(toy: Desk, seat: Seat, bound: F32, next_bound: F32) {
  require 1e6 <= bound <= 6.5e6, bound + 2.9e5 <= next_bound <= 7e6, is_within(seat.bob, bound)
  require are_in_range(toy.magnets)
  claim is_within(seat.moved(toy).bob, next_bound)

  (bob, kept) = (seat.bob, model.speed_kept(toy))
  pull = pull_of(bob.x, bob.y, toy.magnets, toy.magnets.size)
  prove 0.0 <= kept <= 1.001 by { cases toy.friction <= F32.max_value() }
  pull_is_small(bob.x, bob.y, toy.magnets, toy.magnets.size)
  axis_grows_slowly(bob.x, bob.vx, kept, pull.x, bound)
  axis_grows_slowly(bob.y, bob.vy, kept, pull.y, bound)
}

proof fn axis_grows_slowly(x: F32, vx: F32, kept: F32, pull: F32, bound: F32) {
  require 1e6 <= bound <= 6.5e6, x.abs() <= bound, vx.abs() <= bound
  require 0.0 <= kept <= 1.001, pull.abs() <= 1000.0

  spec next_vx = model.snapped(x.mul_add(-0.02, vx.mul_add(kept, pull)))
  claim next_vx.abs() <= bound + 1.5e5
  claim next_vx.mul_add(0.04, x).abs() <= bound + 2.8e5
}

proof fn pull_is_small(x: F32, y: F32, magnets: Magnets, count: Int) {
  require x.abs() <= 7e6, y.abs() <= 7e6, are_in_range(magnets), 0 <= count <= magnets.size
  claim pull_of(x, y, magnets, count).x.abs() <= 101.0 * F32(count)
  claim pull_of(x, y, magnets, count).y.abs() <= 101.0 * F32(count)

  if count == 0 { return }
  pull_is_small(x, y, magnets, count - 1)
  one_pull_is_small(x, y, magnets[count - 1])
}

proof fn one_pull_is_small(x: F32, y: F32, magnet: Point) {
  require x.abs() <= 7e6, y.abs() <= 7e6, is_in_range(magnet.x, magnet.y)
  claim can_weigh(x, y, magnet)
  claim ((magnet.x - x) * model.weight(x, y, magnet)).abs() <= 100.0
  claim ((magnet.y - y) * model.weight(x, y, magnet)).abs() <= 100.0
}
