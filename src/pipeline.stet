// Follows 128 swings at once, in a ring of SIMD rows. Each lane does plain.stet's arithmetic in
// plain.stet's order, so make any change to it there first.
//
// A step is one long chain of operations, and a processor can't look far enough ahead to overlap
// many such chains. So a step is cut into stages, and each tick does every stage to a different
// row. No work in a tick then waits for another stage's.
import chip { VectorWidth }
import masks
import ./desk { Desk, Outcome, Point }
import ./lanes { Swing }
import ./plain
import ./weights

const row_size = 16
const row_count = 8  // a power of two

// How many rows each stage is behind the first, which measures the distances.
const estimate_lag = 1
const weigh_lag = 3
const move_lag = 5

// One row gets new swings after this many ticks. It's one more than a multiple of row_count, so the
// rows take turns, and each has taken this many steps since its last turn.
const burst_steps = 17

type Floats = [F32; row_size]
type RowIndex = Int where 0 <= it < row_count
type Lane = Int where 0 <= it < row_size

const zeros: Floats = [0.0; row_size]
const ones: Floats = [1.0; row_size]

// What the stages pass on to each other about one magnet.
data Pull {
  dx: Floats = zeros,
  dy: Floats = zeros,
  reach_squared: Floats = ones,
  weight: Floats = zeros,
}

data Row {
  x: Floats = zeros,
  y: Floats = zeros,
  vx: Floats = zeros,
  vy: Floats = zeros,

  // The mask. It's 0 for a lane that's frozen, whose position and clock then stay as they are.
  time_step: Floats = zeros,

  clock: Floats = zeros,                        // how long the bob has moved for in this burst
  steps_left: [u32; row_size] = [0; row_size],  // when this burst began
  rough_inverse: Floats = ones,                 // of the first magnet's reach_squared
  pulls: [Pull; desk.max_magnets] = [Pull {}; desk.max_magnets],
  swing_in: [Size?; row_size] = [none; row_size],
}

type Ring = [Row; row_count]

pub fn swing_all(toy: Desk, starts: [Point], width: VectorWidth) -> List<Outcome> {
  tested claim same as plain.swing_all

  var outcomes = List.filled(starts.size, Outcome.unsettled)
  follow(toy, width, starts.size, i => starts[i], (i, outcome) => { outcomes[i] = outcome })
  outcomes
}

// Releases a bob at `start_of(i)` for each i below `count`, and reports how each ended, in any
// order.
simd fn follow(
  toy: Desk,
  width: VectorWidth,
  count: Size,
  start_of: fn(Size) -> Point,
  report: fn(Size, Outcome),
) {
  if not toy.magnets.all(magnet => is_in_range(magnet.x, magnet.y)) {
    swings = List.filled_by(count, index => Swing.released(index, start_of(index), toy.max_steps))
    return lanes.finish_all(toy, swings, report)
  }

  var ring = [Row {}; row_count], head: RowIndex = 0
  var released: Size = 0, leftovers = List<Swing>(), rows_emptied = 0
  speed_kept = toy.speed_kept()
  while rows_emptied < row_count {
    // This row is between two steps, and the first stage doesn't need it for another tick.
    edit row = ring[row_at(head + 1)]
    steps_left = copy row.steps_left
    clock = copy row.clock
    var ended = row.end_burst()

    // A ring takes as long half empty as full, so the last swings are left to fewer lanes.
    if released == count {
      ended = u16.max_value()
      rows_emptied += 1
    }

    while ended != 0 {
      lane = ended.trailing_zeros()
      ended &= ended - 1
      if row.swing_in[lane].take() is some(index) {
        (x, y) = (row.x[lane], row.y[lane])
        if row.time_step[lane] == 0.0 {
          moved = steps_in(clock[lane])
          if moved <= steps_left[lane] {
            winner = lanes.close_magnet(toy.magnets, x, y) else panic("it froze near a magnet")
            report(index, :settled(winner, toy.max_steps - steps_left[lane] + moved))
          } else {
            report(index, :unsettled)
          }
        } else if steps_left[lane] < burst_steps {
          report(index, :unsettled)
        } else {
          (vx, vy) = (row.vx[lane], row.vy[lane])
          leftovers.push(Swing { index, x, y, vx, vy, steps_left: row.steps_left[lane] })
        }
      }

      if released < count {
        swing = Swing.released(released, start_of(released), toy.max_steps)
        if is_in_range(swing.x, swing.y) { row.load(lane, swing) } else { leftovers.push(swing) }
        released += 1
      }
    }

    turn(edit ring, head, toy.magnets, speed_kept, width)
    head = row_at(head + burst_steps)
  }

  lanes.finish_all(toy, leftovers, report)
}

// The ring only takes magnets and bobs whose numbers are below a million, and looks again after
// each burst. A burst can't make them 4 times as large, so every reach_squared is in the range that
// weights.stet needs. Every speed is finite too, so a time step of 0 does freeze a bob.
inline fn is_in_range(x: F32, y: F32, vx: F32 = 0.0, vy: F32 = 0.0) -> Bool {
  x.mul_add(x, y.mul_add(y, vx.mul_add(vx, vy * vy))) < 1e12
}

fn steps_in(time: F32) -> u32 {
  u32(time.mul_add(1.0 / desk.time_step, 0.5).to_int_clamped(0, burst_steps))
}

inline fn Row.load(edit self, lane: Lane, swing: Swing) {
  (@x[lane], @y[lane], @vx[lane], @vy[lane]) = (swing.x, swing.y, swing.vx, swing.vy)
  (@steps_left[lane], @swing_in[lane]) = (swing.steps_left, swing.index)
  @time_step[lane] = desk.time_step
}

// Returns a bit for each lane that's frozen, out of steps or out of range.
inline fn Row.end_burst(edit self) -> u16 {
  ended = masks.bitmask_x16(k => {
    (@time_step[k] == 0.0)
      | (@steps_left[k] < burst_steps)
      | (not is_in_range(@x[k], @y[k], @vx[k], @vy[k]))
  })

  for k in 0..row_size {
    @steps_left[k] = max(@steps_left[k], burst_steps) - burst_steps
  }

  @clock = zeros
  ended
}

// Runs a burst of ticks, with the first stage starting at `head`.
inline fn turn(
  edit ring: Ring,
  head: RowIndex,
  magnets: [Point],
  speed_kept: F32,
  width: VectorWidth,
) {
  match magnets.size {
    1 => turn_over<1>(edit ring, head, magnets, speed_kept, width)
    2 => turn_over<2>(edit ring, head, magnets, speed_kept, width)
    3 => turn_over<3>(edit ring, head, magnets, speed_kept, width)
    4 => turn_over<4>(edit ring, head, magnets, speed_kept, width)
    5 => turn_over<5>(edit ring, head, magnets, speed_kept, width)
    6 => turn_over<6>(edit ring, head, magnets, speed_kept, width)
    7 => turn_over<7>(edit ring, head, magnets, speed_kept, width)
    else => turn_over<8>(edit ring, head, magnets, speed_kept, width)
  }
}

simd fn turn_over<n>(
  edit ring: Ring,
  head: RowIndex,
  magnets: [Point],
  speed_kept: F32,
  width: VectorWidth,
) {
  // The divider is only the bottleneck with wide vectors and several magnets. Otherwise it's
  // quicker to use it than to spare it.
  if n >= 4 and width is :bytes64 {
    run_ticks<n>(edit ring, head, magnets, speed_kept, spares_divider: true)
  } else {
    run_ticks<n>(edit ring, head, magnets, speed_kept, spares_divider: false)
  }
}

inline fn run_ticks<n>(
  edit ring: Ring,
  head: RowIndex,
  magnets: [Point],
  speed_kept: F32,
  spares_divider: Bool,
) {
  require magnets.size == n

  var magnet_x = [zeros; n], magnet_y = [zeros; n]
  for m in 0..n {
    magnet_x[m] = [magnets[m].x; row_size]
    magnet_y[m] = [magnets[m].y; row_size]
  }

  for tick in head..head + burst_steps {
    (measured, weighed, moved) = (row_at(tick), row_at(tick - weigh_lag), row_at(tick - move_lag))
    var nearest = zeros, pull_x = zeros, pull_y = zeros
    var x = copy ring[measured].x, y = copy ring[measured].y

    if spares_divider { ring[row_at(tick - estimate_lag)].estimate() }

    // Mixing the stages spreads the divisions out, which keeps the divider busy.
    for m in 0..n {
      if spares_divider and m == 0 {
        ring[weighed].weigh_first()
      } else {
        ring[weighed].pulls[m].weigh()
      }

      distance = ring[measured].pulls[m].measure(magnet_x[m], magnet_y[m], x, y)
      for k in 0..row_size {
        nearest[k] = if m == 0 or distance[k] < nearest[k] { distance[k] } else { nearest[k] }
      }

      ring[moved].pulls[m].add_to(edit pull_x, edit pull_y)
    }

    ring[measured].freeze_settled(nearest)
    ring[moved].move(pull_x, pull_y, speed_kept)
  }
}

fn row_at(position: Int) -> RowIndex { position & (row_count - 1) }

// Returns the squared distances.
inline fn Pull.measure(
  edit self,
  magnet_x: Floats,
  magnet_y: Floats,
  x: Floats,
  y: Floats,
) -> Floats {
  var dx = zeros, dy = zeros, distance = zeros, reach_squared = zeros
  for k in 0..row_size {
    dx[k] = magnet_x[k] - x[k]
    dy[k] = magnet_y[k] - y[k]
    distance[k] = dx[k].mul_add(dx[k], dy[k] * dy[k])
    reach = distance[k] + desk.height_squared
    reach_squared[k] = reach * reach
  }

  (@dx, @dy, @reach_squared) = (dx, dy, reach_squared)
  distance
}

// These two stages weigh the first magnet without the divider.
inline fn Row.estimate(edit self) {
  for k in 0..row_size {
    @rough_inverse[k] = weights.rough_inverse(@pulls[0].reach_squared[k])
  }
}

inline fn Row.weigh_first(edit self) {
  edit first = @pulls[0]
  for k in 0..row_size {
    first.weight[k] = weights.from_rough_inverse(@rough_inverse[k], first.reach_squared[k])
  }
}

inline fn Pull.weigh(edit self) {
  for k in 0..row_size { @weight[k] = desk.magnet_kick / @reach_squared[k] }
}

inline fn Pull.add_to(self, edit pull_x: Floats, edit pull_y: Floats) {
  for k in 0..row_size {
    pull_x[k] = @dx[k].mul_add(@weight[k], pull_x[k])
    pull_y[k] = @dy[k].mul_add(@weight[k], pull_y[k])
  }
}

inline fn Row.freeze_settled(edit self, nearest: Floats) {
  for k in 0..row_size {
    is_slow = @vx[k].mul_add(@vx[k], @vy[k] * @vy[k]) < desk.slow_squared
    @time_step[k] = if is_slow & (nearest[k] < desk.close_squared) { 0.0 } else { @time_step[k] }
    @clock[k] += @time_step[k]
  }
}

inline fn Row.move(edit self, pull_x: Floats, pull_y: Floats, speed_kept: F32) {
  for k in 0..row_size {
    @vx[k] = @x[k].mul_add(desk.gravity_kick, @vx[k].mul_add(speed_kept, pull_x[k]))
    @vy[k] = @y[k].mul_add(desk.gravity_kick, @vy[k].mul_add(speed_kept, pull_y[k]))
    @x[k] = @vx[k].mul_add(@time_step[k], @x[k])
    @y[k] = @vy[k].mul_add(@time_step[k], @y[k])
  }
}
