// What each stage of a tick does to its row, in the model's terms.
part of carousel

// What a tick has done to the row that's this far behind the first stage.
spec fn Row.follows(self, before: Row, toy: Desk, lag: Int) -> Bool {
  opaque

  n = toy.magnets.size
  if lag == 0 {
    @is_measured(toy, n) and @is_checked(before, toy)
  } else if lag == estimate_lag {
    @has_swings_of(before) and identical(@pulls, before.pulls) and (n < 3 or @is_estimated())
  } else if lag == weigh_lag {
    @is_weighing(before, toy, n)
  } else if lag == move_lag {
    @is_moved(before, toy)
  } else {
    identical(self, before)
  }
}

spec fn lag_of(row: Int, tick: Int) -> Int { (tick + row_count - row) % row_count }

proof fn covers_every_row(before: Rows, after: Rows, toy: Desk, tick: Size) {
  spec (measured, estimated) = (row_at(tick), row_at(tick - estimate_lag))
  spec (weighed, moved) = (row_at(tick - weigh_lag), row_at(tick - move_lag))

  require after[measured].follows(before[measured], toy, 0)
  require after[estimated].follows(before[estimated], toy, estimate_lag)
  require after[weighed].follows(before[weighed], toy, weigh_lag)
  require after[moved].follows(before[moved], toy, move_lag)
  require every r in 0..row_count {
    r == measured or r == estimated or r == weighed or r == moved or identical(after[r], before[r])
  }

  claim every r in 0..row_count { after[r].follows(before[r], toy, lag_of(r, tick)) }
}

spec fn Row.seat(self, k: masks.Lane16) -> Seat {
  bob = Bob { x: @x[k], y: @y[k], vx: @vx[k], vy: @vy[k] }
  Seat { bob, moves: @moves[k], steps_left: @steps_left[k] }
}

// They differ only in what the stages pass on to each other.
spec fn Row.has_swings_of(self, before: Row) -> Bool {
  identical(self, Row { ..before, rough_inverse: @rough_inverse, pulls: @pulls })
}

// The first stage

spec fn Row.is_measured(self, toy: Desk, count: Int) -> Bool {
  count <= toy.magnets.size and every m in 0..count {
    every k in 0..row_size { @pulls[m].is_measured(k, @x[k], @y[k], toy.magnets[m]) }
  }
}

spec fn Pull.is_measured(self, k: masks.Lane16, x: F32, y: F32, magnet: Point) -> Bool {
  identical(@dx[k], magnet.x - x)
    and identical(@dy[k], magnet.y - y)
    and identical(@reach_squared[k], model.reach_squared(x, y, magnet))
}

// The least of the first `count` distances says whether one of those magnets is close.
spec fn is_nearest(nearest: F32, x: F32, y: F32, magnets: desk.Magnets, count: Int) -> Bool {
  if 0 < count <= magnets.size and not model.gap_squared(x, y, magnets[0]).is_nan() {
    not nearest.is_nan() and (nearest < 0.01) == model.is_close_to_any(x, y, magnets, count)
  }
}

spec fn Row.is_checked(self, before: Row, toy: Desk) -> Bool {
  @has_swings_of(Row { ..before, moves: @moves }) and every k in 0..row_size {
    if not model.gap_squared(@x[k], @y[k], toy.magnets[0]).is_nan() {
      identical(@seat(k), before.seat(k).checked(toy))
    }
  }
}

// The second and third stages

spec fn Row.is_estimated(self) -> Bool {
  every k in 0..row_size {
    identical(@rough_inverse[k], weights.rough_inverse(@pulls[0].reach_squared[k]))
  }
}

spec fn Row.is_weighing(self, before: Row, toy: Desk, count: Int) -> Bool {
  identical(self, Row { ..before, pulls: @pulls })
    and (every m in 0..desk.max_magnets { @pulls[m].has_distances_of(before.pulls[m]) })
    and @is_weighed(toy, count)
}

spec fn Pull.has_distances_of(self, before: Pull) -> Bool {
  identical(self, Pull { ..before, weight: @weight })
}

spec fn Row.is_weighed(self, toy: Desk, count: Int) -> Bool {
  count <= toy.magnets.size and every m in 0..count {
    every k in 0..row_size {
      reach_squared = @pulls[m].reach_squared[k]
      if m == 0 and toy.magnets.size >= 3 {
        identical(@pulls[m].weight[k], weights.from_rough_inverse(@rough_inverse[k], reach_squared))
      } else {
        identical(@pulls[m].weight[k], 0.02 / reach_squared)
      }
    }
  }
}

// The last stage

spec fn Row.has_true_pulls(self, k: masks.Lane16, toy: Desk) -> Bool {
  every m in 0..toy.magnets.size {
    @pulls[m].is_measured(k, @x[k], @y[k], toy.magnets[m])
      and identical(@pulls[m].weight[k], model.weight(@x[k], @y[k], toy.magnets[m]))
  }
}

spec fn Row.adds_up_to(self, pull_x: Floats, pull_y: Floats, toy: Desk, count: Int) -> Bool {
  every k in 0..row_size {
    if @has_true_pulls(k, toy) {
      identical(
        Point { x: pull_x[k], y: pull_y[k] },
        model.pull_of(@x[k], @y[k], toy.magnets, count),
      )
    }
  }
}

spec fn Row.is_moved(self, before: Row, toy: Desk) -> Bool {
  identical(self, Row { ..before, x: @x, y: @y, vx: @vx, vy: @vy, steps_left: @steps_left })
    and every k in 0..row_size {
      if before.has_true_pulls(k, toy) { identical(@seat(k), before.seat(k).moved(toy)) }
    }
}

// The magnets

spec fn are_level(magnets: desk.Magnets) -> Bool {
  every m in 1..magnets.size { identical(magnets[m].y, magnets[magnets.size - m].y) }
}

// Every lane has each of the first `count` magnets.
spec fn are_copies(xs: [Floats], ys: [Floats], magnets: desk.Magnets, count: Int) -> Bool {
  count <= min(min(xs.size, ys.size), magnets.size) and every m in 0..count {
    every k in 0..row_size {
      identical(xs[m][k], magnets[m].x) and identical(ys[m][k], magnets[m].y)
    }
  }
}
