// Follows 128 swings at once, in a carousel of SIMD rows. Each lane does plain.stet's arithmetic in
// plain.stet's order, so make any change to it there first.
//
// A step is one long chain of operations, and a processor can't look far enough ahead to overlap
// many such chains. So a step is cut into stages, and each tick does every stage to a different
// row. No work in a tick then waits for another stage's.
import masks
import ./desk { Desk, Point, Report }
import ./lanes { Swing }
import ./model
import ./plain { Bob }
import ./seat { Seat }
import ./weights

part proofs/stages, proofs/schedule

pub const row_size = 16
pub const row_count = 8  // a power of two

// How many rows each stage is behind the first, which measures the distances.
const estimate_lag = 1
const weigh_lag = 3
const move_lag = 5

// One row gets new swings after this many ticks. It's one more than a multiple of row_count, so the
// rows take turns, and each has taken this many steps since its last turn.
pub const burst_steps = 17

type Floats = [F32; row_size]
type Rows = [Row; row_count]
type RowIndex = Int where 0 <= it < row_count

const zeros: Floats = [0.0; row_size]
const ones: Floats = [1.0; row_size]

// What the stages pass on to each other about one magnet.
data Pull {
  dx: Floats = zeros,
  dy: Floats = zeros,
  reach_squared: Floats = ones,
  weight: Floats = zeros,
}

data Row {
  x: Floats = zeros,
  y: Floats = zeros,
  vx: Floats = zeros,
  vy: Floats = zeros,

  // The mask. It's 1 for a lane that moves, and 0 for one that's frozen, whose swing stays as it
  // is.
  moves: [u32; row_size] = [0; row_size],

  steps_left: [u32; row_size] = [0; row_size],
  rough_inverse: Floats = ones,  // of the first magnet's reach_squared
  pulls: [Pull; desk.max_magnets] = [Pull {}; desk.max_magnets],
  swing_in: [Size?; row_size] = [none; row_size],

  // The report that each lane's swing has to end in.
  due: ProofOnly<[Report?; row_size]> = proof_only([none; row_size]),
}

pub type Carousel {
  rows: Rows = [Row {}; row_count],
  head: RowIndex = 0,                  // the next row for the first stage
  next_to_end: u16 = u16.max_value(),  // a bit for each lane to refill in the row after that
  pub readonly toy: read Desk,
  speed_kept: F32,
  has_level_twins: Bool,
}
  claim identical(@speed_kept, model.speed_kept(@toy))
  claim if @has_level_twins { are_level(@toy.magnets) }

// A swing that's ready for a lane. Like every magnet, it has to be in range.
pub data Start { index: Size, x: F32, y: F32 } where is_in_range(x, y)

pub fn Carousel.new(toy: Desk) -> Carousel {
  claim result.is_sound() and result.has_empty_rows(row_count) and identical(result.toy, toy)

  Carousel { toy, speed_kept: toy.speed_kept(), has_level_twins: has_level_twins(toy.magnets) }
}

// Gives one row new swings in place of those that have ended, and runs a burst of ticks. If none
// are waiting, it takes out all that row's swings, so row_count such calls empty the carousel.
pub inline fn Carousel.advance(edit self, edit waiting: List<Start>, edit endings: List<Swing>) {
  proved require @is_sound() and (waiting.is_empty() or seat.are_in_range(@toy.magnets))
  claim @is_sound() and identical(@toy, old @toy) and waiting.size <= old waiting.size

  // No swing is lost or doubled, and none has its fate changed.
  claim if weights.are_exact() {
    every report: Report {
      @owes(report) + owed_by(waiting, endings, @toy, report)
        == (old self).owes(report) + owed_by(old waiting, old endings, @toy, report)
    }
  }

  claim every count in 0..row_count {
    if (old waiting).is_empty() and (old self).has_empty_rows(count) { @has_empty_rows(count + 1) }
  }

  // This row is between two steps, and the first stage doesn't need it for another tick.
  lane_bits = if waiting.is_empty() { u16.max_value() } else { @next_to_end }
  proof may_end_more(@rows[row_at(@head + 1)], @toy, @next_to_end, lane_bits)
  @rows[row_at(@head + 1)].replace(lane_bits, edit waiting, edit endings, @toy)

  // The next row's lanes are chosen now, so that the branches on them don't hold up the ticks.
  @next_to_end = @rows[row_at(@head + 2)].ended_lanes()
  proof passes_the_turn(old @rows, @rows, @toy, @head, old @next_to_end, @next_to_end)
  @run_any_burst()
  @head = row_at(@head + burst_steps)
}

inline fn Carousel.run_any_burst(edit self) {
  proved require @is_in_burst(0)
  claim @is_in_burst(burst_steps) and @holds_the_swings_of(old self)

  match @toy.magnets.size {
    1 => @run_burst<1>()
    2 => @run_burst<2>()
    3 => @run_burst<3>()
    4 => @run_burst<4>()
    5 => @run_burst<5>()
    6 => @run_burst<6>()
    7 => @run_burst<7>()
    else => @run_burst<8>()
  }
}

// The carousel only takes magnets and bobs whose numbers are below a million, and looks again after
// each burst. By then they can't be 10 times as large, so every reach_squared is in the range that
// weights.stet needs. seat.stet proves that.
pub inline fn is_in_range(x: F32, y: F32, vx: F32 = 0.0, vy: F32 = 0.0) -> Bool {
  (x.abs() < 1e6) & (y.abs() < 1e6) & (vx.abs() < 1e6) & (vy.abs() < 1e6)
}

// Returns a bit for each lane that's frozen or out of range.
inline fn Row.ended_lanes(self) -> u16 {
  claim every k in 0..row_size { has_bit(result, k) or @may_go_on(k) }

  masks.bitmask_x16(k => (@moves[k] == 0) | (not is_in_range(@x[k], @y[k], @vx[k], @vy[k])))
}

// Takes the swings out of these lanes, and puts waiting ones in their place.
inline fn Row.replace(
  edit self,
  lane_bits: u16,
  edit waiting: List<Start>,
  edit endings: List<Swing>,
  toy: Desk,
) {
  proved require @is_sound(toy, burst_steps, lane_bits)
  proved require waiting.is_empty() or seat.are_in_range(toy.magnets)
  claim @is_sound(toy, burst_steps, 0) and waiting.size <= old waiting.size
  claim Handover { row: self, waiting, endings }.keeps(
    Handover { row: old self, waiting: old waiting, endings: old endings },
    toy,
  )
  claim if (old waiting).is_empty() and lane_bits == u16.max_value() { @is_empty() }

  spec before = Handover { row: self, waiting, endings }
  var left = u32(lane_bits)
  while left != 0 {
    invariant @is_sound(toy, burst_steps, left) and waiting.size <= before.waiting.size
    invariant if before.waiting.is_empty() and lane_bits == u16.max_value() {
      every k in 0..row_size { has_bit32(left, k) or @due[k] is none }
    }

    proof lowest_bit(left)
    k = left.trailing_zeros()
    left &= left - 1
    @replace_lane(k, edit waiting, edit endings, toy)
  }
}

inline fn Row.replace_lane(
  edit self,
  k: masks.Lane16,
  edit waiting: List<Start>,
  edit endings: List<Swing>,
  toy: Desk,
) {
  proved require @lane_is_sound(k, toy, false, seat.max_age)
  proved require waiting.is_empty() or seat.are_in_range(toy.magnets)
  claim @lane_is_sound(k, toy, false, burst_steps / row_count) and @differs_only_at(k, old self)
  claim Handover { row: self, waiting, endings }.keeps(
    Handover { row: old self, waiting: old waiting, endings: old endings },
    toy,
  )
  claim waiting.size <= old waiting.size and if (old waiting).is_empty() { @due[k] is none }

  if @swing_in[k].take() is some(index) {
    (x, y, vx, vy) = (@x[k], @y[k], @vx[k], @vy[k])
    ending = Swing { index, x, y, vx, vy, steps_left: @steps_left[k] }
    prove if weights.are_exact() { @due[k] == ending.due(toy) }
    endings.push(ending)
    @due = proof_only(with_due(@due, k, none))
  }

  if waiting.pop() is some(start) {
    (@x[k], @y[k], @vx[k], @vy[k]) = (start.x, start.y, 0.0, 0.0)
    (@moves[k], @steps_left[k], @swing_in[k]) = (1, toy.max_steps, start.index)
    @due = proof_only(with_due(@due, k, start.due(toy)))
  }
}

// Whether each magnet after the first is level with its twin, counting from the other end. That's
// so in most rings of magnets, and twins can then share their arithmetic on y.
fn has_level_twins(magnets: desk.Magnets) -> Bool {
  claim if result { are_level(magnets) }

  for m in 1..magnets.size {
    if magnets[m].y.bits() != magnets[magnets.size - m].y.bits() { return false }
  }

  true
}

// There's a copy of the loop for each number of magnets, with twins and without.
simd fn Carousel.run_burst<n>(edit self) {
  proved require @is_in_burst(0)
  claim @is_in_burst(burst_steps) and @holds_the_swings_of(old self)

  if @has_level_twins { @run_ticks<n>(shares_y: true) } else { @run_ticks<n>(shares_y: false) }
}

inline fn Carousel.run_ticks<n>(edit self, shares_y: Bool) {
  require @toy.magnets.size == n
  proved require shares_y == @has_level_twins
  proved require @is_in_burst(0)
  claim @is_in_burst(burst_steps) and @holds_the_swings_of(old self)

  speed_kept = @speed_kept
  var magnet_x = [zeros; n], magnet_y = [zeros; n]
  for m in 0..n {
    magnet_x[m] = [@toy.magnets[m].x; row_size]
    magnet_y[m] = [@toy.magnets[m].y; row_size]
  }

  for tick in @head..@head + burst_steps {
    // Each row has had just the stages that its clock calls for.
    invariant @is_in_burst(tick - @head) and @holds_the_swings_of(old self)

    spec before = @rows
    run_tick<n>(edit @rows, tick, magnet_x, magnet_y, shares_y, speed_kept, proof_only(@toy))
    proof ticks_keep_rows_sound(before, @rows, @toy, @head, @next_to_end, tick)
  }
}

inline fn run_tick<n>(
  edit rows: Rows,
  tick: Size,
  magnet_x: [Floats; n],
  magnet_y: [Floats; n],
  shares_y: Bool,
  speed_kept: F32,
  toy: ProofOnly<Desk>,
) {
  proved require toy.magnets.size == n and are_copies(magnet_x, magnet_y, toy.magnets, n)
  proved require if shares_y { are_level(toy.magnets) }
  proved require identical(speed_kept, model.speed_kept(toy))
  claim every r in 0..row_count { rows[r].follows((old rows)[r], toy, lag_of(r, tick)) }

  spares_divider = n >= 3  // With fewer magnets, it isn't the bottleneck.
  (measured, estimated) = (row_at(tick), row_at(tick - estimate_lag))
  (weighed, moved) = (row_at(tick - weigh_lag), row_at(tick - move_lag))
  var nearest = zeros, pull_x = zeros, pull_y = zeros
  var x = copy rows[measured].x, y = copy rows[measured].y

  if spares_divider { rows[estimated].estimate() }
  spec before = rows

  // Mixing the stages spreads the divisions out, which keeps the divider busy.
  for m in 0..n {
    invariant every r in 0..row_count {
      r == measured or r == weighed or identical(rows[r], before[r])
    }

    invariant rows[measured].has_swings_of(before[measured]) and rows[measured].is_measured(toy, m)
    invariant rows[weighed].is_weighing(before[weighed], toy, m)
    invariant every k in 0..row_size { is_nearest(nearest[k], x[k], y[k], toy.magnets, m) }
    invariant rows[moved].adds_up_to(pull_x, pull_y, toy, m)

    if spares_divider and m == 0 {
      rows[weighed].weigh_first()
    } else {
      rows[weighed].pulls[m].weigh()
    }

    // Given the same y twice, the compiler does that arithmetic once.
    level = if shares_y and m > n / 2 { n - m } else { m }
    distance = rows[measured].pulls[m].measure(magnet_x[m], magnet_y[level], x, y)
    nearest = if m == 0 { distance } else { least(distance, nearest) }
    rows[moved].pulls[m].add_to(edit pull_x, edit pull_y)
  }

  rows[measured].freeze(nearest)
  rows[moved].move(pull_x, pull_y, speed_kept)
  prove rows[measured].follows((old rows)[measured], toy, 0)
  prove rows[weighed].follows((old rows)[weighed], toy, weigh_lag)
  prove rows[moved].follows((old rows)[moved], toy, move_lag)
  prove rows[estimated].follows((old rows)[estimated], toy, estimate_lag)
  proof covers_every_row(old rows, rows, toy, tick)
}

inline fn least(a: Floats, b: Floats) -> Floats {
  claim every k in 0..row_size {
    identical(result[k], if a[k] < b[k] { a[k] } else { b[k] })
  }

  var lesser = zeros
  for k in 0..row_size {
    lesser[k] = if a[k] < b[k] { a[k] } else { b[k] }
  }

  lesser
}

fn row_at(position: Int) -> RowIndex { position & (row_count - 1) }

// Returns the squared distances.
inline fn Pull.measure(
  edit self,
  magnet_x: Floats,
  magnet_y: Floats,
  x: Floats,
  y: Floats,
) -> Floats {
  claim identical(@weight, old @weight)
  claim every k in 0..row_size {
    magnet = Point { x: magnet_x[k], y: magnet_y[k] }
    identical(result[k], model.gap_squared(x[k], y[k], magnet))
      and @is_measured(k, x[k], y[k], magnet)
  }

  var dx = zeros, dy = zeros, distance = zeros, reach_squared = zeros
  for k in 0..row_size {
    dx[k] = magnet_x[k] - x[k]
    dy[k] = magnet_y[k] - y[k]
    distance[k] = dx[k].mul_add(dx[k], dy[k] * dy[k])
    reach = distance[k] + desk.height_squared
    reach_squared[k] = reach * reach
  }

  (@dx, @dy, @reach_squared) = (dx, dy, reach_squared)
  distance
}

// These two stages weigh the first magnet without the divider.
inline fn Row.estimate(edit self) {
  claim @is_estimated() and identical(self, Row { ..old self, rough_inverse: @rough_inverse })

  for k in 0..row_size {
    @rough_inverse[k] = weights.rough_inverse(@pulls[0].reach_squared[k])
  }
}

inline fn Row.weigh_first(edit self) {
  claim identical(self, Row { ..old self, pulls: @pulls })
  claim every m in 1..desk.max_magnets { identical(@pulls[m], (old @pulls)[m]) }
  claim @pulls[0].has_distances_of((old @pulls)[0])
  claim every k in 0..row_size {
    identical(
      @pulls[0].weight[k],
      weights.from_rough_inverse(@rough_inverse[k], @pulls[0].reach_squared[k]),
    )
  }

  edit first = @pulls[0]
  for k in 0..row_size {
    first.weight[k] = weights.from_rough_inverse(@rough_inverse[k], first.reach_squared[k])
  }
}

inline fn Pull.weigh(edit self) {
  claim @has_distances_of(old self)
  claim every k in 0..row_size { identical(@weight[k], 0.02 / @reach_squared[k]) }

  for k in 0..row_size { @weight[k] = desk.magnet_kick / @reach_squared[k] }
}

inline fn Pull.add_to(self, edit pull_x: Floats, edit pull_y: Floats) {
  claim every k in 0..row_size {
    identical(pull_x[k], @dx[k].mul_add(@weight[k], (old pull_x)[k]))
      and identical(pull_y[k], @dy[k].mul_add(@weight[k], (old pull_y)[k]))
  }

  for k in 0..row_size {
    pull_x[k] = @dx[k].mul_add(@weight[k], pull_x[k])
    pull_y[k] = @dy[k].mul_add(@weight[k], pull_y[k])
  }
}

inline fn Row.freeze(edit self, nearest: Floats) {
  claim identical(self, Row { ..old self, moves: @moves })
  claim every k in 0..row_size {
    identical(@seat(k), (old self).seat(k).frozen_if(nearest[k] < 0.01))
  }

  for k in 0..row_size {
    is_slow = @vx[k].mul_add(@vx[k], @vy[k] * @vy[k]) < desk.slow_squared
    is_frozen = (is_slow & (nearest[k] < desk.close_squared)) | (@steps_left[k] == 0)
    @moves[k] = if is_frozen { 0 } else { 1 }
  }
}

inline fn Row.move(edit self, pull_x: Floats, pull_y: Floats, speed_kept: F32) {
  claim identical(self, Row { ..old self, x: @x, y: @y, vx: @vx, vy: @vy, steps_left: @steps_left })
  claim every k in 0..row_size {
    identical(@seat(k), (old self).seat(k).pushed(Point { x: pull_x[k], y: pull_y[k] }, speed_kept))
  }

  for k in 0..row_size {
    is_frozen = @moves[k] == 0
    vx = desk.snapped(@x[k].mul_add(desk.gravity_kick, @vx[k].mul_add(speed_kept, pull_x[k])))
    vy = desk.snapped(@y[k].mul_add(desk.gravity_kick, @vy[k].mul_add(speed_kept, pull_y[k])))
    @vx[k] = if is_frozen { @vx[k] } else { vx }
    @vy[k] = if is_frozen { @vy[k] } else { vy }
    @x[k] = if is_frozen { @x[k] } else { vx.mul_add(desk.time_step, @x[k]) }
    @y[k] = if is_frozen { @y[k] } else { vy.mul_add(desk.time_step, @y[k]) }

    // This never wraps, but a `-` would keep a guard in the hot loop.
    @steps_left[k] = @steps_left[k] -% @moves[k]
  }
}
