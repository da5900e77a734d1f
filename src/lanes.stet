// Follows many swings side by side, one in each SIMD lane. Each lane does plain.stet's arithmetic
// in plain.stet's order, so make any change to it there first.
import ./desk { Desk, MagnetIndex, Outcome, Point }
import ./plain

// A step is one long chain of operations, so this is several vectors, whose chains can overlap.
const lane_count = 32

type Lane = Int where 0 <= it < lane_count

type Lanes {
  x: [F32; lane_count] = [0.0; lane_count],
  y: [F32; lane_count] = [0.0; lane_count],
  vx: [F32; lane_count] = [0.0; lane_count],
  vy: [F32; lane_count] = [0.0; lane_count],
  steps_left: [u32; lane_count] = [0; lane_count],
}

pub fn swing_all(toy: Desk, starts: [Point]) -> List<Outcome> {
  tested claim same as plain.swing_all

  var outcomes = List<Outcome>()
  for group in starts.chunks(lane_count) {
    var lanes = Lanes {}  // A lane with no swing has no steps left, so it stays frozen.
    for lane, start in group { lanes.release(lane, start, toy) }
    lanes.advance(toy)
    for lane in 0..group.size { outcomes.push(lanes.outcome(lane, toy)) }
  }

  outcomes
}

fn Lanes.release(edit self, lane: Lane, start: Point, toy: Desk) {
  (@x[lane], @y[lane], @vx[lane], @vy[lane]) = (start.x, start.y, 0.0, 0.0)
  @steps_left[lane] = toy.max_steps
}

// Steps all the lanes until each is frozen, which it is once it has settled or has no steps left.
// A frozen lane doesn't change, so the same test freezes it again at each later step.
simd fn Lanes.advance(edit self, toy: Desk) {
  speed_kept = toy.speed_kept()
  var x = @x, y = @y, vx = @vx, vy = @vy, steps_left = @steps_left
  loop {
    var pull_x = [F32(0); lane_count], pull_y = [F32(0); lane_count]
    var nearest = [desk.close_squared; lane_count]
    for magnet in toy.magnets {
      for k in 0..lane_count {
        dx = magnet.x - x[k]
        dy = magnet.y - y[k]
        distance = dx.mul_add(dx, dy * dy)
        nearest[k] = if distance < nearest[k] { distance } else { nearest[k] }
        reach = distance + desk.height_squared
        weight = desk.magnet_kick / (reach * reach)
        pull_x[k] = dx.mul_add(weight, pull_x[k])
        pull_y[k] = dy.mul_add(weight, pull_y[k])
      }
    }

    var any_moved: u32 = 0
    for k in 0..lane_count {
      is_slow = vx[k].mul_add(vx[k], vy[k] * vy[k]) < desk.slow_squared
      is_frozen = (is_slow & (nearest[k] < desk.close_squared)) | (steps_left[k] == 0)
      next_vx = x[k].mul_add(desk.gravity_kick, vx[k].mul_add(speed_kept, pull_x[k]))
      next_vy = y[k].mul_add(desk.gravity_kick, vy[k].mul_add(speed_kept, pull_y[k]))
      vx[k] = if is_frozen { vx[k] } else { next_vx }
      vy[k] = if is_frozen { vy[k] } else { next_vy }
      x[k] = if is_frozen { x[k] } else { next_vx.mul_add(desk.time_step, x[k]) }
      y[k] = if is_frozen { y[k] } else { next_vy.mul_add(desk.time_step, y[k]) }
      moved: u32 = if is_frozen { 0 } else { 1 }
      steps_left[k] -= moved
      any_moved |= moved
    }

    if any_moved == 0 { break }
  }

  self = Lanes { x, y, vx, vy, steps_left }
}

// How a frozen lane's swing ended. The winner is found here, once, to keep it out of the hot loop.
fn Lanes.outcome(self, lane: Lane, toy: Desk) -> Outcome {
  var winner: MagnetIndex? = none, nearest = desk.close_squared
  for index, magnet in toy.magnets {
    dx = magnet.x - @x[lane]
    dy = magnet.y - @y[lane]
    distance = dx.mul_add(dx, dy * dy)
    if distance < nearest { (winner, nearest) = (index, distance) }
  }

  is_slow = @vx[lane].mul_add(@vx[lane], @vy[lane] * @vy[lane]) < desk.slow_squared
  if is_slow and winner is some(magnet) {
    :settled(magnet, toy.max_steps - @steps_left[lane])
  } else {
    :unsettled
  }
}
