// Finishes the swings that pipeline.stet leaves over, side by side, one in each SIMD lane. Each
// lane does plain.stet's arithmetic in plain.stet's order, so make any change to it there first.
import masks
import ./desk { Desk, MagnetIndex, Magnets, Outcome, Point }

// A step is one long chain of operations, so this is several vectors, whose chains can overlap.
const lane_count = 32

// Frozen lanes get new swings after this many steps. Anything from 8 to 32 is about as fast.
const burst_steps = 16

type Lane = Int where 0 <= it < lane_count

type Lanes {
  x: [F32; lane_count] = [0.0; lane_count],
  y: [F32; lane_count] = [0.0; lane_count],
  vx: [F32; lane_count] = [0.0; lane_count],
  vy: [F32; lane_count] = [0.0; lane_count],
  steps_left: [u32; lane_count] = [0; lane_count],
}

// A swing that's under way. Its outcome is reported under its `index`.
pub data Swing { index: Size, x: F32, y: F32, vx: F32, vy: F32, steps_left: u32 }

pub fn Swing.released(index: Size, start: Point, max_steps: u32) -> Swing {
  Swing { index, x: start.x, y: start.y, vx: 0.0, vy: 0.0, steps_left: max_steps }
}

// Follows each swing to its end, and reports them in any order.
pub fn finish_all(toy: Desk, swings: [Swing], report: fn(Size, Outcome)) {
  var lanes = Lanes {}  // With no steps left, a lane that never gets a swing stays frozen.
  var swing_in: [Size?; lane_count] = [none; lane_count], loaded: Size = 0, finished: Size = 0
  var frozen = u32.max_value()
  loop {
    // Each frozen lane hands in its result, and takes the next swing if there is one.
    while frozen != 0 {
      lane = frozen.trailing_zeros()
      frozen &= frozen - 1
      if swing_in[lane].take() is some(index) {
        report(index, lanes.outcome(lane, toy))
        finished += 1
      }

      if loaded < swings.size {
        lanes.load(lane, swings[loaded])
        swing_in[lane] = swings[loaded].index
        loaded += 1
      }
    }

    if finished == swings.size { return }
    frozen = lanes.advance(toy)
  }
}

fn Lanes.load(edit self, lane: Lane, swing: Swing) {
  (@x[lane], @y[lane], @vx[lane], @vy[lane]) = (swing.x, swing.y, swing.vx, swing.vy)
  @steps_left[lane] = swing.steps_left
}

// Takes a burst of steps, and returns a bit for each lane that was frozen in the last of them. A
// lane is frozen once it has settled or has no steps left. It then doesn't change, so the same test
// freezes it again at each later step.
simd fn Lanes.advance(edit self, toy: Desk) -> u32 {
  speed_kept = toy.speed_kept()
  var x = @x, y = @y, vx = @vx, vy = @vy, steps_left = @steps_left
  var moved = [u32(0); lane_count]
  for _ in 0..burst_steps {
    var pull_x = [F32(0); lane_count], pull_y = [F32(0); lane_count]
    var nearest = [desk.close_squared; lane_count]
    for magnet in toy.magnets {
      for k in 0..lane_count {
        dx = magnet.x - x[k]
        dy = magnet.y - y[k]
        distance = dx.mul_add(dx, dy * dy)
        nearest[k] = if distance < nearest[k] { distance } else { nearest[k] }
        reach = distance + desk.height_squared
        weight = desk.magnet_kick / (reach * reach)
        pull_x[k] = dx.mul_add(weight, pull_x[k])
        pull_y[k] = dy.mul_add(weight, pull_y[k])
      }
    }

    for k in 0..lane_count {
      is_slow = vx[k].mul_add(vx[k], vy[k] * vy[k]) < desk.slow_squared
      is_frozen = (is_slow & (nearest[k] < desk.close_squared)) | (steps_left[k] == 0)
      next_vx = x[k].mul_add(desk.gravity_kick, vx[k].mul_add(speed_kept, pull_x[k]))
      next_vy = y[k].mul_add(desk.gravity_kick, vy[k].mul_add(speed_kept, pull_y[k]))
      vx[k] = if is_frozen { vx[k] } else { next_vx }
      vy[k] = if is_frozen { vy[k] } else { next_vy }
      x[k] = if is_frozen { x[k] } else { next_vx.mul_add(desk.time_step, x[k]) }
      y[k] = if is_frozen { y[k] } else { next_vy.mul_add(desk.time_step, y[k]) }
      moved[k] = if is_frozen { 0 } else { 1 }
      steps_left[k] -= moved[k]
    }
  }

  self = Lanes { x, y, vx, vy, steps_left }
  masks.bitmask_x32(k => moved[k] == 0)
}

// How a frozen lane's swing ended. The winner is found here, once, to keep it out of the hot loop.
fn Lanes.outcome(self, lane: Lane, toy: Desk) -> Outcome {
  is_slow = @vx[lane].mul_add(@vx[lane], @vy[lane] * @vy[lane]) < desk.slow_squared
  if is_slow and close_magnet(toy.magnets, @x[lane], @y[lane]) is some(magnet) {
    :settled(magnet, toy.max_steps - @steps_left[lane])
  } else {
    :unsettled
  }
}

// The nearest magnet, if it's close.
pub fn close_magnet(magnets: Magnets, x: F32, y: F32) -> MagnetIndex? {
  var winner: MagnetIndex? = none, nearest = desk.close_squared
  for index, magnet in magnets {
    dx = magnet.x - x
    dy = magnet.y - y
    distance = dx.mul_add(dx, dy * dy)
    if distance < nearest { (winner, nearest) = (index, distance) }
  }

  winner
}
