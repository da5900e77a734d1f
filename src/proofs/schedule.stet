// Why the stages reach each row in order, and each lane's range is tested often enough.
//
// A row's *clock* is the number of ticks since `ended_lanes` last tested it. The lanes that it
// picked are *overdue*: they go on for one more burst, so their last good test was a whole turn
// before.
part of carousel

// The report that this swing has to end in.
pub spec fn Start.due(self, toy: Desk) -> Report {
  Report { index: @index, outcome: model.fate(toy, Bob { x: @x, y: @y }, 0) }
}

// How many of these swings have to end in this report.
pub spec fn owed_by(waiting: [Start], endings: [Swing], toy: Desk, report: Report) -> Int {
  waiting.count(start => start.due(toy) == report)
    + endings.count(ending => ending.due(toy) == report)
}

pub spec fn Carousel.owes(self, report: Report) -> Int { owed_by_rows(@rows, report) }

spec fn owed_by_rows(rows: [Row], report: Report) -> Int {
  claim result >= 0

  rows.sum(row => row.owes(report))
}

spec fn Row.owes(self, report: Report) -> Int { @due.count(due => due == report) }

// The last `count` rows to have had a turn hold no swings.
pub spec fn Carousel.has_empty_rows(self, count: Int) -> Bool {
  every r in 0..row_count {
    if lag_of(r, @head) < count { @rows[r].is_empty() }
  }
}

spec fn Row.is_empty(self) -> Bool {
  every k in 0..row_size { @due[k] is none }
}

// What's true between two calls of `advance`.
pub spec fn Carousel.is_sound(self) -> Bool {
  are_sound(@rows, @toy, row_at(@head + 1), @next_to_end, burst_steps)
}

spec fn Carousel.is_in_burst(self, ticks: Int) -> Bool {
  are_sound(@rows, @toy, row_at(@head + 2), @next_to_end, ticks)
}

spec fn Carousel.holds_the_swings_of(self, before: Carousel) -> Bool {
  identical(@toy, before.toy)
    and @head == before.head
    and @next_to_end == before.next_to_end
    and have_same_dues(before.rows, @rows)
}

spec fn have_same_dues(before: Rows, after: Rows) -> Bool {
  every r in 0..row_count { identical(after[r].due, before[r].due) }
}

// Row `tested` had its test `ticks` ago, and each row had its own a burst before the next row's.
spec fn are_sound(rows: Rows, toy: Desk, tested: Int, overdue: u32, ticks: Int) -> Bool {
  opaque

  every r in 0..row_count {
    rows[r].is_sound(
      toy,
      burst_steps * lag_of(r, tested) + ticks,
      if r == tested { overdue } else { 0 },
    )
  }
}

spec fn Row.is_sound(self, toy: Desk, clock: Int, overdue: u32) -> Bool {
  opaque

  // A row is tested two ticks before the first stage gets to it.
  lag = clock % row_count - 2
  (@is_empty() or @has_had_stages(toy, lag))
    and every k in 0..row_size { @lane_is_sound(k, toy, lag > 0, age_of(k, clock, overdue)) }
}

spec fn Row.has_had_stages(self, toy: Desk, lag: Int) -> Bool {
  (lag <= 0 or @is_measured(toy, toy.magnets.size))
    and (lag <= estimate_lag or toy.magnets.size < 3 or @is_estimated())
    and (lag <= weigh_lag or @is_weighed(toy, toy.magnets.size))
}

spec fn age_of(k: Int, clock: Int, overdue: u32) -> Int {
  clock / row_count + if has_bit32(overdue, k) { burst_steps } else { 0 }
}

// The lane's swing, if it has one, is heading for the report that's due.
spec fn Row.lane_is_sound(self, k: masks.Lane16, toy: Desk, is_mid_step: Bool, age: Int) -> Bool {
  due = @due[k] else return @swing_in[k] is none
  @swing_in[k] == due.index
    and seat.are_in_range(toy.magnets)
    and if weights.are_exact() {
      if is_mid_step {
        @seat(k).moved(toy).is_on_course(toy, due.outcome, age + 1)
          and seat.can_weigh(@x[k], @y[k], toy.magnets[0])
      } else {
        @seat(k).is_on_course(toy, due.outcome, age)
      }
    }
}

// A burst

proof fn ticks_keep_rows_sound(
  before: Rows,
  after: Rows,
  toy: Desk,
  head: RowIndex,
  overdue: u32,
  tick: Int,
) {
  spec tested = row_at(head + 2)

  require head <= tick < head + burst_steps, are_sound(before, toy, tested, overdue, tick - head)
  require every r in 0..row_count { after[r].follows(before[r], toy, lag_of(r, tick)) }

  claim are_sound(after, toy, tested, overdue, tick + 1 - head) and have_same_dues(before, after)

  prove every r in 0..row_count {
    after[r].is_sound(
      toy,
      burst_steps * lag_of(r, tested) + tick + 1 - head,
      if r == tested { overdue } else { 0 },
    ) and identical(after[r].due, before[r].due)
  } by {
    clock = burst_steps * lag_of(r, tested) + tick - head
    tick_keeps_row_sound(before[r], after[r], toy, clock, if r == tested { overdue } else { 0 })
  }
}

proof fn tick_keeps_row_sound(before: Row, after: Row, toy: Desk, clock: Int, overdue: u32) {
  require 0 <= clock < burst_steps * (if overdue == 0 { row_count } else { 1 })
  require before.is_sound(toy, clock, overdue), after.follows(before, toy, lag_of(2, clock))
  claim after.is_sound(toy, clock + 1, overdue) and identical(after.due, before.due)

  lag = lag_of(2, clock)
  if lag == 0 {
    prove every k in 0..row_size {
      after.lane_is_sound(k, toy, true, age_of(k, clock, overdue))
    } by {
      starts_a_step(before, after, toy, k, age_of(k, clock, overdue))
    }
  } else if lag == move_lag {
    prove every k in 0..row_size {
      after.lane_is_sound(k, toy, false, age_of(k, clock, overdue) + 1)
    } by {
      ends_a_step(before, after, toy, k, age_of(k, clock, overdue))
    }
  }
}

proof fn starts_a_step(before: Row, after: Row, toy: Desk, k: masks.Lane16, age: Int) {
  require 0 <= age < seat.max_age,
    before.lane_is_sound(k, toy, false, age),
    after.is_checked(before, toy)
  claim after.lane_is_sound(k, toy, true, age)

  if before.due[k] is some(due) and weights.are_exact() {
    seat.stays_on_course(toy, before.seat(k), due.outcome, age)
  }
}

proof fn ends_a_step(before: Row, after: Row, toy: Desk, k: masks.Lane16, age: Int) {
  require before.is_measured(toy, toy.magnets.size), before.is_weighed(toy, toy.magnets.size)
  require toy.magnets.size < 3 or before.is_estimated()
  require before.lane_is_sound(k, toy, true, age), after.is_moved(before, toy)
  claim after.lane_is_sound(k, toy, false, age + 1)

  if before.due[k] is not none and weights.are_exact() {
    weights.is_the_quotient(before.pulls[0].reach_squared[k])
  }
}

// Between bursts

// A row, and the lists that its swings come from and go to.
spec data Handover { row: Row, waiting: List<Start>, endings: List<Swing> }

spec fn Handover.keeps(self, before: Handover, toy: Desk) -> Bool {
  if weights.are_exact() {
    every report: Report { @owes(toy, report) == before.owes(toy, report) }
  }
}

spec fn Handover.owes(self, toy: Desk, report: Report) -> Int {
  @row.owes(report) + owed_by(@waiting, @endings, toy, report)
}

spec fn with_due(dues: [Report?; row_size], k: masks.Lane16, due: Report?) -> [Report?; row_size] {
  var changed = dues
  changed[k] = due
  changed
}

spec fn Row.differs_only_at(self, lane: Int, before: Row) -> Bool {
  every k in 0..row_size {
    k == lane
      or (identical(@seat(k), before.seat(k))
        and @swing_in[k] == before.swing_in[k]
        and @due[k] == before.due[k])
  }
}

spec fn Row.may_go_on(self, k: masks.Lane16) -> Bool { is_in_range(@x[k], @y[k], @vx[k], @vy[k]) }

proof fn may_end_more(row: Row, toy: Desk, overdue: u32, more: u32) {
  require row.is_sound(toy, burst_steps, overdue), more == overdue or more == u16.max_value()
  claim row.is_sound(toy, burst_steps, more)

  unfold row.is_sound(toy, burst_steps, overdue)
}

proof fn passes_the_turn(
  before: Rows,
  after: Rows,
  toy: Desk,
  head: RowIndex,
  ended: u16,
  overdue: u16,
) {
  spec (refilled, tested) = (row_at(head + 1), row_at(head + 2))

  require are_sound(before, toy, refilled, ended, burst_steps),
    after[refilled].is_sound(toy, burst_steps, 0)
  require every r in 0..row_count { r == refilled or identical(after[r], before[r]) }
  require every k in 0..row_size { has_bit(overdue, k) or after[tested].may_go_on(k) }

  claim are_sound(after, toy, tested, overdue, 0)

  restarts_the_clock(after[tested], toy, overdue)
}

proof fn restarts_the_clock(row: Row, toy: Desk, overdue: u16) {
  require row.is_sound(toy, burst_steps * row_count, 0)
  require every k in 0..row_size { has_bit(overdue, k) or row.may_go_on(k) }
  claim row.is_sound(toy, 0, overdue)
}

pub proof fn owes_nothing_when_empty(bobs: Carousel) {
  require bobs.has_empty_rows(row_count)
  claim every report: Report { bobs.owes(report) == 0 }
}

// What the loop over a mask's bits in `Row.replace` does in each pass.
proof fn lowest_bit(mask: u32) {
  require mask != 0
  claim has_bit32(mask, mask.trailing_zeros())
  claim every k in 0..32 {
    has_bit32(mask & (mask - 1), k) == (has_bit32(mask, k) and k != mask.trailing_zeros())
  }
}
