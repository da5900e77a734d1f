// Passes swings through the carousel, and has lanes.stet finish those that the carousel can't.
import ./desk { Desk, Point, Report }
import ./lanes { Swing }
import ./carousel { Carousel, Start, is_in_range }
import ./model
import ./plain
import ./seat
import ./weights

// Swings are best released and reported this many at a time, which keeps that work out of the
// carousel's way.
pub const queue_size = 128

// Swings that the carousel can't take are finished once there are this many, to save memory.
const max_leftovers = 2048

pub type Pipeline {
  bobs: Carousel,
  magnets_in_range: Bool,
  waiting: List<Start> = [],
  endings: List<Swing> = [],
  leftovers: List<Swing> = [],
}
  claim @bobs.is_sound()
  claim if @magnets_in_range { seat.are_in_range(@bobs.toy.magnets) } else { @waiting.is_empty() }

pub spec fn Pipeline.toy(self) -> Desk { @bobs.toy }

// How many of the swings in it have to end in this report.
pub spec fn Pipeline.owes(self, report: Report) -> Int {
  claim result >= 0

  @bobs.owes(report)
    + carousel.owed_by(@waiting, @endings, @bobs.toy, report)
    + @leftovers.count(swing => swing.due(@bobs.toy) == report)
}

// It has reported only what it owed, and still owes the rest.
pub spec fn Pipeline.has_paid(
  self,
  before: Pipeline,
  reports_before: [Report],
  reports: [Report],
) -> Bool {
  identical(@toy(), before.toy())
    and if weights.are_exact() {
      every report: Report {
        @owes(report) + reports.count_of(report)
          == before.owes(report) + reports_before.count_of(report)
      }
    }
}

pub fn Pipeline.new(toy: Desk) -> Pipeline {
  claim identical(result.toy(), toy) and every report: Report { result.owes(report) == 0 }

  magnets_in_range = toy.magnets.all(magnet => is_in_range(magnet.x, magnet.y))
  bobs = Carousel(toy)
  Pipeline { bobs, magnets_in_range }
}

// Adds a swing, which `run` or `finish` will report under this index.
pub inline fn Pipeline.release(edit self, index: Size, start: Point) {
  // It owes one more report, with the plain version's winner and step count.
  spec due = Report { index, outcome: plain.swing((old self).toy(), start) }
  claim every report: Report {
    @owes(report) == (old self).owes(report) + Int(report == due)
  }

  claim identical(@toy(), (old self).toy())

  proof model.fate_is_plain(@toy(), start)
  if @magnets_in_range and is_in_range(start.x, start.y) {
    @waiting.push(Start { index, x: start.x, y: start.y })
  } else {
    @leftovers.push(Swing.released(index, start, @bobs.toy.max_steps))
  }
}

// Runs until it needs more swings, and reports those that have ended, in any order. Call it from a
// `simd fn`, so that its arithmetic gets the processor's newer instructions.
pub inline fn Pipeline.run(edit self, edit reports: List<Report>) {
  claim @has_paid(old self, old reports, reports)

  while @waiting.size >= carousel.row_size { @advance() }

  @report_endings(edit reports)
  if @leftovers.size >= max_leftovers { @report_leftovers(edit reports) }
}

// Reports all the swings that are left.
pub simd fn Pipeline.finish(edit self, edit reports: List<Report>) {
  claim @has_paid(old self, old reports, reports)
  claim every report: Report { @owes(report) == 0 }

  while not @waiting.is_empty() { @advance() }

  // A carousel takes as long half empty as full, so the last swings are left to fewer lanes.
  for emptied in 0..carousel.row_count {
    invariant @has_paid(old self, [], []) and @waiting.is_empty() and @bobs.has_empty_rows(emptied)

    @advance()
  }

  proof carousel.owes_nothing_when_empty(@bobs)
  @report_endings(edit reports)
  @report_leftovers(edit reports)
}

inline fn Pipeline.advance(edit self) {
  claim @has_paid(old self, [], []) and @waiting.size <= old @waiting.size
  claim every count in 0..carousel.row_count {
    if (old @waiting).is_empty() and (old @bobs).has_empty_rows(count) {
      @bobs.has_empty_rows(count + 1)
    }
  }

  @bobs.advance(edit @waiting, edit @endings)
}

// Reports each swing that's over, and adds the rest to the leftovers.
inline fn Pipeline.report_endings(edit self, edit reports: List<Report>) {
  claim @has_paid(old self, old reports, reports)
  claim @endings.is_empty()

  toy = @bobs.toy
  for done, ending in @endings {
    invariant every report: Report {
      @leftovers.count(swing => swing.due(toy) == report) + reports.count_of(report)
        == (old @leftovers).count(swing => swing.due(toy) == report)
          + (old reports).count_of(report)
          + @endings[..done].count(each => each.due(toy) == report)
    }

    if ending.outcome(toy) is some(outcome) {
      reports.push(Report { index: ending.index, outcome })
    } else {
      @leftovers.push(ending)
    }
  }

  @endings.clear()
}

fn Pipeline.report_leftovers(edit self, edit reports: List<Report>) {
  claim @has_paid(old self, old reports, reports)
  claim @leftovers.is_empty()

  reports.append(lanes.finish_all(@bobs.toy, @leftovers))
  @leftovers.clear()
}
