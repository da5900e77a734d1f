// Passes swings through the carousel, and has lanes.stet finish those that the carousel can't.
import ./desk { Desk, MagnetIndex, Magnets, Outcome, Point }
import ./lanes { Swing }
import ./carousel { Ending, Carousel, Start, is_in_range }

// Swings are made and reported this many at a time, which keeps that work out of the carousel's
// way.
const queue_size = 128

// Swings that the carousel can't take are finished once there are this many, to save memory.
const max_leftovers = 2048

// Releases `count` bobs, each at the next start. Reports how each ended, by its number, in any
// order.
pub simd fn follow(toy: Desk, count: Size, next_start: fn() -> Point, report: fn(Size, Outcome)) {
  var bobs = Carousel(toy), rows_emptied = 0, released: Size = 0
  var waiting = List<Start>(), endings = List<Ending>(), leftovers = List<Swing>()
  magnets_in_range = toy.magnets.all(magnet => is_in_range(magnet.x, magnet.y))
  while rows_emptied < carousel.row_count {
    while waiting.size < carousel.row_size and released < count {
      for index in released..min(released + queue_size, count) {
        start = next_start()
        if magnets_in_range and is_in_range(start.x, start.y) {
          waiting.push(Start { index, x: start.x, y: start.y })
        } else {
          leftovers.push(Swing.released(index, start, toy.max_steps))
        }
      }

      released = min(released + queue_size, count)
      if leftovers.size >= max_leftovers {
        for ended in lanes.finish_all(toy, leftovers) { report(ended.index, ended.outcome) }
        leftovers.clear()
      }
    }

    // A carousel takes as long half empty as full, so the last swings are left to fewer lanes.
    is_draining = waiting.is_empty()
    rows_emptied += Int(is_draining)
    bobs.advance(edit waiting, edit endings)
    if is_draining or endings.size >= queue_size {
      report_endings(toy, endings, edit leftovers, report)
      endings.clear()
    }
  }

  for ended in lanes.finish_all(toy, leftovers) { report(ended.index, ended.outcome) }
}

// Reports each swing that's over, and adds the rest to `leftovers`.
inline fn report_endings(
  toy: Desk,
  endings: [Ending],
  edit leftovers: List<Swing>,
  report: fn(Size, Outcome),
) {
  spots = Spots.of(toy.magnets)
  for ending in endings {
    Ending { index, x, y, vx, vy, steps, .. } = ending
    if steps > toy.max_steps {
      report(index, :unsettled)
    } else if ending.time_step == 0.0 {
      report(index, :settled(spots.winner_at(x, y), steps))
    } else {
      leftovers.push(Swing { index, x, y, vx, vy, steps_left: toy.max_steps - steps })
    }
  }
}

// The magnets, laid out so that one vector holds them all. Spare places are infinitely far away.
type Spots { x: [F32; desk.max_magnets], y: [F32; desk.max_magnets], magnets: read Magnets }

fn Spots.of(magnets: Magnets) -> Spots {
  var x = [F32.infinity(); desk.max_magnets], y = [F32.infinity(); desk.max_magnets]
  for m, magnet in magnets { (x[m], y[m]) = (magnet.x, magnet.y) }
  Spots { x, y, magnets }
}

// The winner for a bob that froze here. It's rarely close to more than one magnet.
inline fn Spots.winner_at(self, x: F32, y: F32) -> MagnetIndex {
  var close: u32 = 0
  for m in 0..desk.max_magnets {
    (dx, dy) = (@x[m] - x, @y[m] - y)
    close |= if dx.mul_add(dx, dy * dy) < desk.close_squared { u32(1) << m } else { 0 }
  }

  if close.is_power_of_two() { return close.trailing_zeros() }
  lanes.close_magnet(@magnets, x, y) else panic("it froze near a magnet")
}
