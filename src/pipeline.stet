// Follows 128 swings at once, in a ring of SIMD rows. Each lane does plain.stet's arithmetic in
// plain.stet's order, so make any change to it there first.
//
// A step is one long chain of operations, and a processor can't look far enough ahead to overlap
// many such chains. So a step is cut into stages, and each tick does every stage to a different
// row. No work in a tick then waits for another stage's.
import chip { VectorWidth }
import masks
import ./desk { Desk, MagnetIndex, Magnets, Outcome, Point }
import ./lanes { Swing }
import ./weights

const row_size = 16
const row_count = 8  // a power of two

// How many rows each stage is behind the first, which measures the distances.
const estimate_lag = 1
const weigh_lag = 3
const move_lag = 5

// One row gets new swings after this many ticks. It's one more than a multiple of row_count, so the
// rows take turns, and each has taken this many steps since its last turn.
const burst_steps = 17

// Swings are made and reported this many at a time, which keeps that work out of the ring's way.
const queue_size = 128

// Swings that the ring can't take are finished once there are this many, to save memory.
const max_leftovers = 2048

// A float counts exactly to 16 times this. A swing that goes on longer leaves the ring.
const max_counted_steps: u32 = 1 << 20

type Floats = [F32; row_size]
type RowIndex = Int where 0 <= it < row_count

const zeros: Floats = [0.0; row_size]
const ones: Floats = [1.0; row_size]

// What the stages pass on to each other about one magnet.
data Pull {
  dx: Floats = zeros,
  dy: Floats = zeros,
  reach_squared: Floats = ones,
  weight: Floats = zeros,
}

data Row {
  x: Floats = zeros,
  y: Floats = zeros,
  vx: Floats = zeros,
  vy: Floats = zeros,

  // The mask. It's 0 for a lane that's frozen, whose position and steps then stay as they are.
  time_step: Floats = zeros,

  steps: Floats = zeros,         // how many the bob has taken
  rough_inverse: Floats = ones,  // of the first magnet's reach_squared
  pulls: [Pull; desk.max_magnets] = [Pull {}; desk.max_magnets],
  swing_in: [Size?; row_size] = [none; row_size],
}

type Ring = [Row; row_count]

data Start { index: Size, x: F32, y: F32 }

// A lane's numbers, when its swing was taken out of the ring.
data Ending { index: Size, x: F32, y: F32, vx: F32, vy: F32, time_step: F32, steps: F32 }

// Releases `count` bobs, each at the next start. Reports how each ended, by its number, in any
// order.
pub simd fn follow(
  toy: Desk,
  width: VectorWidth,
  count: Size,
  next_start: fn() -> Point,
  report: fn(Size, Outcome),
) {
  var ring = [Row {}; row_count], head: RowIndex = 0, rows_emptied = 0, released: Size = 0
  var waiting = List<Start>(), endings = List<Ending>(), leftovers = List<Swing>()
  var ended = u16.max_value()
  magnets_in_range = toy.magnets.all(magnet => is_in_range(magnet.x, magnet.y))
  speed_kept = toy.speed_kept()
  step_limit = F32(min(toy.max_steps, max_counted_steps))
  while rows_emptied < row_count {
    while waiting.size < row_size and released < count {
      for index in released..min(released + queue_size, count) {
        start = next_start()
        if magnets_in_range and is_in_range(start.x, start.y) {
          waiting.push(Start { index, x: start.x, y: start.y })
        } else {
          leftovers.push(Swing.released(index, start, toy.max_steps))
        }
      }

      released = min(released + queue_size, count)
      if leftovers.size >= max_leftovers {
        lanes.finish_all(toy, leftovers, report)
        leftovers.clear()
      }
    }

    // A ring takes as long half empty as full, so the last swings are left to fewer lanes.
    is_draining = waiting.is_empty()
    rows_emptied += Int(is_draining)

    // This row is between two steps, and the first stage doesn't need it for another tick.
    ring[row_at(head + 1)].replace(
      if is_draining { u16.max_value() } else { ended },
      edit waiting,
      edit endings,
    )

    // The next row's lanes are chosen now, so that the branches on them don't hold up the ticks.
    ended = ring[row_at(head + 2)].ended_lanes(step_limit)
    if is_draining or endings.size >= queue_size {
      report_endings(toy, endings, edit leftovers, report)
      endings.clear()
    }

    turn(edit ring, head, toy.magnets, speed_kept, width)
    head = row_at(head + burst_steps)
  }

  lanes.finish_all(toy, leftovers, report)
}

// Reports each swing that's over, and adds the rest to `leftovers`.
inline fn report_endings(
  toy: Desk,
  endings: [Ending],
  edit leftovers: List<Swing>,
  report: fn(Size, Outcome),
) {
  spots = Spots.of(toy.magnets)
  for ending in endings {
    Ending { index, x, y, vx, vy, .. } = ending
    steps = u32(ending.steps.to_int(0, u32.max_value()) else panic("it's a count"))
    if steps > toy.max_steps {
      report(index, :unsettled)
    } else if ending.time_step == 0.0 {
      report(index, :settled(spots.winner_at(x, y), steps))
    } else {
      leftovers.push(Swing { index, x, y, vx, vy, steps_left: toy.max_steps - steps })
    }
  }
}

// The ring only takes magnets and bobs whose numbers are below a million, and looks again after
// each burst. By then they can't be 10 times as large, so every reach_squared is in the range that
// weights.stet needs. Every speed is finite too, so a time step of 0 does freeze a bob.
inline fn is_in_range(x: F32, y: F32, vx: F32 = 0.0, vy: F32 = 0.0) -> Bool {
  x.mul_add(x, y.mul_add(y, vx.mul_add(vx, vy * vy))) < 1e12
}

// The magnets, laid out so that one vector holds them all. Spare places are infinitely far away.
type Spots { x: [F32; desk.max_magnets], y: [F32; desk.max_magnets], magnets: read Magnets }

fn Spots.of(magnets: Magnets) -> Spots {
  var x = [F32.infinity(); desk.max_magnets], y = [F32.infinity(); desk.max_magnets]
  for m, magnet in magnets { (x[m], y[m]) = (magnet.x, magnet.y) }
  Spots { x, y, magnets }
}

// The winner for a bob that froze here. It's rarely close to more than one magnet.
inline fn Spots.winner_at(self, x: F32, y: F32) -> MagnetIndex {
  var close: u32 = 0
  for m in 0..desk.max_magnets {
    (dx, dy) = (@x[m] - x, @y[m] - y)
    close |= if dx.mul_add(dx, dy * dy) < desk.close_squared { u32(1) << m } else { 0 }
  }

  if close.is_power_of_two() { return close.trailing_zeros() }
  lanes.close_magnet(@magnets, x, y) else panic("it froze near a magnet")
}

// Returns a bit for each lane that's frozen, out of steps or out of range.
inline fn Row.ended_lanes(self, step_limit: F32) -> u16 {
  masks.bitmask_x16(k => {
    (@time_step[k] == 0.0)
      | (@steps[k] > step_limit)
      | (not is_in_range(@x[k], @y[k], @vx[k], @vy[k]))
  })
}

// Takes the swings out of these lanes, and puts waiting ones in their place.
inline fn Row.replace(
  edit self,
  lane_bits: u16,
  edit waiting: List<Start>,
  edit endings: List<Ending>,
) {
  var left = u32(lane_bits)
  while left != 0 {
    k = left.trailing_zeros()
    left &= left - 1
    if @swing_in[k].take() is some(index) {
      (x, y, vx, vy) = (@x[k], @y[k], @vx[k], @vy[k])
      endings.push(Ending { index, x, y, vx, vy, time_step: @time_step[k], steps: @steps[k] })
    }

    if waiting.pop() is some(start) {
      (@x[k], @y[k], @vx[k], @vy[k]) = (start.x, start.y, 0.0, 0.0)
      (@time_step[k], @steps[k], @swing_in[k]) = (desk.time_step, 0.0, start.index)
    }
  }
}

// Runs a burst of ticks, with the first stage starting at `head`.
inline fn turn(
  edit ring: Ring,
  head: RowIndex,
  magnets: [Point],
  speed_kept: F32,
  width: VectorWidth,
) {
  match magnets.size {
    1 => turn_over<1>(edit ring, head, magnets, speed_kept, width)
    2 => turn_over<2>(edit ring, head, magnets, speed_kept, width)
    3 => turn_over<3>(edit ring, head, magnets, speed_kept, width)
    4 => turn_over<4>(edit ring, head, magnets, speed_kept, width)
    5 => turn_over<5>(edit ring, head, magnets, speed_kept, width)
    6 => turn_over<6>(edit ring, head, magnets, speed_kept, width)
    7 => turn_over<7>(edit ring, head, magnets, speed_kept, width)
    else => turn_over<8>(edit ring, head, magnets, speed_kept, width)
  }
}

simd fn turn_over<n>(
  edit ring: Ring,
  head: RowIndex,
  magnets: [Point],
  speed_kept: F32,
  width: VectorWidth,
) {
  // The divider is only the bottleneck with wide vectors and several magnets. Otherwise it's
  // quicker to use it than to spare it.
  if n >= 4 and width is :bytes64 {
    run_ticks<n>(edit ring, head, magnets, speed_kept, spares_divider: true)
  } else {
    run_ticks<n>(edit ring, head, magnets, speed_kept, spares_divider: false)
  }
}

inline fn run_ticks<n>(
  edit ring: Ring,
  head: RowIndex,
  magnets: [Point],
  speed_kept: F32,
  spares_divider: Bool,
) {
  require magnets.size == n

  var magnet_x = [zeros; n], magnet_y = [zeros; n]
  for m in 0..n {
    magnet_x[m] = [magnets[m].x; row_size]
    magnet_y[m] = [magnets[m].y; row_size]
  }

  for tick in head..head + burst_steps {
    (measured, weighed, moved) = (row_at(tick), row_at(tick - weigh_lag), row_at(tick - move_lag))
    var nearest = zeros, pull_x = zeros, pull_y = zeros
    var x = copy ring[measured].x, y = copy ring[measured].y

    if spares_divider { ring[row_at(tick - estimate_lag)].estimate() }

    // Mixing the stages spreads the divisions out, which keeps the divider busy.
    for m in 0..n {
      if spares_divider and m == 0 {
        ring[weighed].weigh_first()
      } else {
        ring[weighed].pulls[m].weigh()
      }

      distance = ring[measured].pulls[m].measure(magnet_x[m], magnet_y[m], x, y)
      for k in 0..row_size {
        nearest[k] = if m == 0 or distance[k] < nearest[k] { distance[k] } else { nearest[k] }
      }

      ring[moved].pulls[m].add_to(edit pull_x, edit pull_y)
    }

    ring[measured].freeze_settled(nearest)
    ring[moved].move(pull_x, pull_y, speed_kept)
  }
}

fn row_at(position: Int) -> RowIndex { position & (row_count - 1) }

// Returns the squared distances.
inline fn Pull.measure(
  edit self,
  magnet_x: Floats,
  magnet_y: Floats,
  x: Floats,
  y: Floats,
) -> Floats {
  var dx = zeros, dy = zeros, distance = zeros, reach_squared = zeros
  for k in 0..row_size {
    dx[k] = magnet_x[k] - x[k]
    dy[k] = magnet_y[k] - y[k]
    distance[k] = dx[k].mul_add(dx[k], dy[k] * dy[k])
    reach = distance[k] + desk.height_squared
    reach_squared[k] = reach * reach
  }

  (@dx, @dy, @reach_squared) = (dx, dy, reach_squared)
  distance
}

// These two stages weigh the first magnet without the divider.
inline fn Row.estimate(edit self) {
  for k in 0..row_size {
    @rough_inverse[k] = weights.rough_inverse(@pulls[0].reach_squared[k])
  }
}

inline fn Row.weigh_first(edit self) {
  edit first = @pulls[0]
  for k in 0..row_size {
    first.weight[k] = weights.from_rough_inverse(@rough_inverse[k], first.reach_squared[k])
  }
}

inline fn Pull.weigh(edit self) {
  for k in 0..row_size { @weight[k] = desk.magnet_kick / @reach_squared[k] }
}

inline fn Pull.add_to(self, edit pull_x: Floats, edit pull_y: Floats) {
  for k in 0..row_size {
    pull_x[k] = @dx[k].mul_add(@weight[k], pull_x[k])
    pull_y[k] = @dy[k].mul_add(@weight[k], pull_y[k])
  }
}

inline fn Row.freeze_settled(edit self, nearest: Floats) {
  for k in 0..row_size {
    is_slow = @vx[k].mul_add(@vx[k], @vy[k] * @vy[k]) < desk.slow_squared
    @time_step[k] = if is_slow & (nearest[k] < desk.close_squared) { 0.0 } else { @time_step[k] }
    @steps[k] = count_step(@steps[k], @time_step[k])
  }
}

// Adds 1 unless the lane is frozen. The product is so near to 1 that the sum rounds to a whole
// number.
inline fn count_step(steps: F32, time_step: F32) -> F32 {
  time_step.mul_add(1.0 / desk.time_step, steps)
}

inline fn Row.move(edit self, pull_x: Floats, pull_y: Floats, speed_kept: F32) {
  for k in 0..row_size {
    @vx[k] = @x[k].mul_add(desk.gravity_kick, @vx[k].mul_add(speed_kept, pull_x[k]))
    @vy[k] = @y[k].mul_add(desk.gravity_kick, @vy[k].mul_add(speed_kept, pull_y[k]))
    @x[k] = @vx[k].mul_add(@time_step[k], @x[k])
    @y[k] = @vy[k].mul_add(@time_step[k], @y[k])
  }
}
