// Finishes the swings that pipeline.stet leaves over, side by side, one in each SIMD lane. Each
// lane does plain.stet's arithmetic in plain.stet's order, so make any change to it there first.
import masks
import ./desk { Desk, Magnets, Outcome, Point, Report }
import ./model
import ./plain { Bob }

// A step is one long chain of operations, so this is several vectors, whose chains can overlap.
pub const lane_count = 32

// Frozen lanes get new swings after this many steps. Anything from 8 to 32 is about as fast.
pub const burst_steps = 16

type Lane = Int where 0 <= it < lane_count

type Lanes {
  x: [F32; lane_count] = [0.0; lane_count],
  y: [F32; lane_count] = [0.0; lane_count],
  vx: [F32; lane_count] = [0.0; lane_count],
  vy: [F32; lane_count] = [0.0; lane_count],
  steps_left: [u32; lane_count] = [0; lane_count],
}

// A swing that's under way. Its outcome is reported under its `index`.
pub data Swing { index: Size, x: F32, y: F32, vx: F32, vy: F32, steps_left: u32 }

pub fn Swing.released(index: Size, start: Point, max_steps: u32) -> Swing {
  Swing { index, x: start.x, y: start.y, vx: 0.0, vy: 0.0, steps_left: max_steps }
}

inline fn Swing.bob(self) -> Bob { Bob { x: @x, y: @y, vx: @vx, vy: @vy } }

// The report that this swing has to end in.
pub spec fn Swing.due(self, toy: Desk) -> Report {
  Report { index: @index, outcome: model.fate(toy, @bob(), toy.max_steps - @steps_left) }
}

// How the swing has ended, or none if it goes on.
pub inline fn Swing.outcome(self, toy: Desk) -> Outcome? {
  claim if result is some(outcome) { outcome == @due(toy).outcome }
  claim if result is none { @steps_left > 0 and model.winner_of(toy, @bob()) is none }

  if @bob().resting_over(toy) is some(winner) {
    return :settled(winner, toy.max_steps - @steps_left)
  }

  if @steps_left == 0 { @bob().cut_off(toy.magnets) } else { none }
}

// Steps the swing by itself while its bob pauses over a magnet, since it may settle at any of those
// steps. Returns none if the bob moves on.
simd fn Swing.follow_pause(edit self, toy: Desk) -> Outcome? {
  claim @due(toy) == (old self).due(toy)
  claim if result is some(outcome) { outcome == @due(toy).outcome }

  loop {
    if @outcome(toy) is some(outcome) { return outcome }
    Bob { x, y, vx, vy } = @bob().stepped(toy)
    self = Swing { index: @index, x, y, vx, vy, steps_left: @steps_left - 1 }
    if not @bob().is_paused(toy.magnets) { return none }
  }
}

// Follows each swing to its end.
pub fn finish_all(toy: Desk, swings: [Swing]) -> List<Report> {
  claim result == swings.map(swing => swing.due(toy))

  var reports = swings.map(swing => Report { index: swing.index, outcome: :unsettled })
  var lanes = Lanes {}  // With no steps left, a lane that never gets a swing stays frozen.
  var swing_in: [Size?; lane_count] = [none; lane_count], loaded: Size = 0, finished: Size = 0
  var frozen = u32.max_value()
  loop {
    invariant lanes.keeps_track(toy, swings, swing_in, reports, loaded)
    invariant finished + swing_in.count(held => held is not none) == loaded

    // Each frozen lane goes on, or else hands in its result and takes the next swing.
    while frozen != 0 {
      invariant lanes.keeps_track(toy, swings, swing_in, reports, loaded)
      invariant finished + swing_in.count(held => held is not none) == loaded

      lane = frozen.trailing_zeros()
      frozen &= frozen - 1
      if swing_in[lane] is some(at) {
        var swing = lanes.swing(lane, swings[at].index)
        outcome = swing.follow_pause(toy) else {
          lanes.load(lane, swing)
          continue
        }

        reports[at].outcome = outcome
        swing_in[lane] = none
        finished += 1
      }

      if loaded < swings.size {
        lanes.load(lane, swings[loaded])
        swing_in[lane] = loaded
        loaded += 1
      }
    }

    if finished == swings.size { return reports }
    frozen = lanes.advance(toy)
  }
}

fn Lanes.load(edit self, lane: Lane, swing: Swing) {
  (@x[lane], @y[lane], @vx[lane], @vy[lane]) = (swing.x, swing.y, swing.vx, swing.vy)
  @steps_left[lane] = swing.steps_left
}

fn Lanes.swing(self, k: Lane, index: Size) -> Swing {
  Swing { index, x: @x[k], y: @y[k], vx: @vx[k], vy: @vy[k], steps_left: @steps_left[k] }
}

// Takes a burst of steps, and returns a bit for each lane that was frozen in the last of them. A
// lane is frozen once its bob is slow and close, or it has no steps left. It then doesn't change,
// so the same test freezes it again at each later step.
simd fn Lanes.advance(edit self, toy: Desk) -> u32 {
  claim every k in 0..lane_count { @fate(k, toy) == (old self).fate(k, toy) }
  claim every k in 0..lane_count {
    if has_bit32(result, k) { @is_frozen(k, toy) }
  }

  speed_kept = toy.speed_kept()
  var lanes = self, moved = [u32(0); lane_count]
  for done in 0..burst_steps {
    // Neither a plain step nor staying put changes how a swing will end.
    invariant every k in 0..lane_count { lanes.fate(k, toy) == @fate(k, toy) }
    invariant every k in 0..lane_count {
      if done > 0 and moved[k] == 0 { lanes.is_frozen(k, toy) }
    }

    moved = lanes.step(toy, speed_kept)
  }

  self = lanes
  masks.bitmask_x32(k => moved[k] == 0)
}

// Returns 1 for each lane that moved, and 0 for each that's frozen.
inline fn Lanes.step(edit self, toy: Desk, speed_kept: F32) -> [u32; lane_count] {
  proved require identical(speed_kept, model.speed_kept(toy))
  claim every k in 0..lane_count { @follows(old self, k, toy, result[k]) }

  Pulls { pull_x, pull_y, nearest } = @pulls(toy.magnets)
  var x = @x, y = @y, vx = @vx, vy = @vy, steps_left = @steps_left
  var moved = [u32(0); lane_count]
  for k in 0..lane_count {
    spec now = Lanes { x, y, vx, vy, steps_left }

    invariant every j in 0..k { now.follows(self, j, toy, moved[j]) }

    is_slow = @vx[k].mul_add(@vx[k], @vy[k] * @vy[k]) < desk.slow_squared
    is_frozen = (is_slow & (nearest[k] < desk.close_squared)) | (@steps_left[k] == 0)
    prove is_frozen == @is_frozen(k, toy)
    next_vx = desk.snapped(@x[k].mul_add(desk.gravity_kick, @vx[k].mul_add(speed_kept, pull_x[k])))
    next_vy = desk.snapped(@y[k].mul_add(desk.gravity_kick, @vy[k].mul_add(speed_kept, pull_y[k])))
    vx[k] = if is_frozen { @vx[k] } else { next_vx }
    vy[k] = if is_frozen { @vy[k] } else { next_vy }
    x[k] = if is_frozen { @x[k] } else { next_vx.mul_add(desk.time_step, @x[k]) }
    y[k] = if is_frozen { @y[k] } else { next_vy.mul_add(desk.time_step, @y[k]) }
    moved[k] = if is_frozen { 0 } else { 1 }
    steps_left[k] = @steps_left[k] - moved[k]
  }

  self = Lanes { x, y, vx, vy, steps_left }
  moved
}

data Pulls { pull_x: [F32; lane_count], pull_y: [F32; lane_count], nearest: [F32; lane_count] }

inline fn Lanes.pulls(self, magnets: Magnets) -> Pulls {
  claim every k in 0..lane_count { result.are_of(self, k, magnets, magnets.size) }

  var pull_x = [F32(0); lane_count], pull_y = [F32(0); lane_count]
  var nearest = [desk.close_squared; lane_count]
  for magnet in magnets {
    for k in 0..lane_count {
      dx = magnet.x - @x[k]
      dy = magnet.y - @y[k]
      distance = dx.mul_add(dx, dy * dy)
      nearest[k] = if distance < nearest[k] { distance } else { nearest[k] }
      reach = distance + desk.height_squared
      weight = desk.magnet_kick / (reach * reach)
      pull_x[k] = dx.mul_add(weight, pull_x[k])
      pull_y[k] = dy.mul_add(weight, pull_y[k])
    }
  }

  Pulls { pull_x, pull_y, nearest }
}

// The terms of the claims above.

spec fn Lanes.bob(self, k: Lane) -> Bob { Bob { x: @x[k], y: @y[k], vx: @vx[k], vy: @vy[k] } }

spec fn Lanes.fate(self, k: Lane, toy: Desk) -> Outcome {
  model.fate(toy, @bob(k), toy.max_steps - @steps_left[k])
}

spec fn Lanes.is_frozen(self, k: Lane, toy: Desk) -> Bool {
  @steps_left[k] == 0 or model.is_paused(@bob(k), toy.magnets)
}

// A frozen lane has stayed put, and any other has taken the plain step.
spec fn Lanes.follows(self, before: Lanes, k: Lane, toy: Desk, moved: Int) -> Bool {
  @steps_left[k] == before.steps_left[k] - moved
    and if before.is_frozen(k, toy) {
      moved == 0 and identical(@bob(k), before.bob(k))
    } else {
      moved == 1 and identical(@bob(k), model.step(toy, before.bob(k)))
    }
}

// Lane k's numbers are those of the first `count` magnets.
spec fn Pulls.are_of(self, lanes: Lanes, k: Lane, magnets: Magnets, count: Int) -> Bool {
  (x, y) = (lanes.x[k], lanes.y[k])
  0 <= count <= magnets.size
    and identical(Point { x: @pull_x[k], y: @pull_y[k] }, model.pull_of(x, y, magnets, count))
    and @nearest[k] <= 0.01
    and (@nearest[k] < 0.01) == model.is_close_to_any(x, y, magnets, count)
}

// Each swing that has been loaded is either in a lane, with its fate unchanged, or rightly
// reported.
spec fn Lanes.keeps_track(
  self,
  toy: Desk,
  swings: [Swing],
  swing_in: [Size?; lane_count],
  reports: [Report],
  loaded: Int,
) -> Bool {
  loaded <= swings.size
    and reports.size == swings.size
    and (every i in 0..swings.size { reports[i].index == swings[i].index })
    and (every i in 0..loaded {
      reports[i] == swings[i].due(toy)
        or any k in 0..lane_count { swing_in[k] is some(at) and at == i }
    })
    and every k in 0..lane_count {
      if swing_in[k] is some(i) { i < loaded and @fate(k, toy) == swings[i].due(toy).outcome }
    }
}
