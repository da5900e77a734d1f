// Passes swings through the carousel, and has lanes.stet finish those that the carousel can't.
import ./desk { Desk, MagnetIndex, Magnets, Point, Report }
import ./lanes { Swing }
import ./carousel { Ending, Carousel, Start, is_in_range }

// Swings are best released and reported this many at a time, which keeps that work out of the
// carousel's way.
pub const queue_size = 128

// Swings that the carousel can't take are finished once there are this many, to save memory.
const max_leftovers = 2048

pub type Pipeline {
  bobs: Carousel,
  magnets_in_range: Bool,
  waiting: List<Start> = [],
  endings: List<Ending> = [],
  leftovers: List<Swing> = [],
}

pub fn Pipeline.new(toy: Desk) -> Pipeline {
  magnets_in_range = toy.magnets.all(magnet => is_in_range(magnet.x, magnet.y))
  Pipeline { bobs: Carousel(toy), magnets_in_range }
}

// Adds a swing, which `run` or `finish` will report under this index.
pub inline fn Pipeline.release(edit self, index: Size, start: Point) {
  if @magnets_in_range and is_in_range(start.x, start.y) {
    @waiting.push(Start { index, x: start.x, y: start.y })
  } else {
    @leftovers.push(Swing.released(index, start, @bobs.toy.max_steps))
  }
}

// Runs until it needs more swings, and reports those that have ended, in any order. Call it from a
// `simd fn`, since by itself it gets no version for AVX-512, and is 3% slower.
pub inline fn Pipeline.run(edit self, edit reports: List<Report>) {
  while @waiting.size >= carousel.row_size { @advance() }
  @report_endings(edit reports)
  if @leftovers.size >= max_leftovers { @report_leftovers(edit reports) }
}

// Reports all the swings that are left.
pub simd fn Pipeline.finish(edit self, edit reports: List<Report>) {
  while not @waiting.is_empty() { @advance() }

  // A carousel takes as long half empty as full, so the last swings are left to fewer lanes.
  for _ in 0..carousel.row_count { @advance() }
  @report_endings(edit reports)
  @report_leftovers(edit reports)
}

inline fn Pipeline.advance(edit self) { @bobs.advance(edit @waiting, edit @endings) }

// Reports each swing that's over, and adds the rest to the leftovers.
inline fn Pipeline.report_endings(edit self, edit reports: List<Report>) {
  toy = @bobs.toy
  spots = Spots.of(toy.magnets)
  for ending in @endings {
    Ending { index, x, y, vx, vy, steps, .. } = ending
    if steps > toy.max_steps {
      reports.push(Report { index, outcome: :unsettled })
    } else if ending.time_step == 0.0 {
      reports.push(Report { index, outcome: :settled(spots.winner_at(x, y), steps) })
    } else {
      @leftovers.push(Swing { index, x, y, vx, vy, steps_left: toy.max_steps - steps })
    }
  }

  @endings.clear()
}

fn Pipeline.report_leftovers(edit self, edit reports: List<Report>) {
  reports.append(lanes.finish_all(@bobs.toy, @leftovers))
  @leftovers.clear()
}

// The magnets, laid out so that one vector holds them all. Spare places are infinitely far away.
type Spots { x: [F32; desk.max_magnets], y: [F32; desk.max_magnets], magnets: read Magnets }

fn Spots.of(magnets: Magnets) -> Spots {
  var x = [F32.infinity(); desk.max_magnets], y = [F32.infinity(); desk.max_magnets]
  for m, magnet in magnets { (x[m], y[m]) = (magnet.x, magnet.y) }
  Spots { x, y, magnets }
}

// The winner for a bob that froze here. It's rarely close to more than one magnet.
inline fn Spots.winner_at(self, x: F32, y: F32) -> MagnetIndex {
  var close: u32 = 0
  for m in 0..desk.max_magnets {
    (dx, dy) = (@x[m] - x, @y[m] - y)
    close |= if dx.mul_add(dx, dy * dy) < desk.close_squared { u32(1) << m } else { 0 }
  }

  if close.is_power_of_two() { return close.trailing_zeros() }
  lanes.close_magnet(@magnets, x, y) else panic("it froze near a magnet")
}
