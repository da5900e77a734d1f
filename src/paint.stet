// Gives each pixel the ink of its own swing, and proves that both methods do.
import ./desk { Desk, Report }
import ./palette
import ./pipeline { Pipeline }
import ./plain
import ./view { View }
import ./weights

pub type Method = side_by_side | one_at_a_time

// Fills `inks` with the pixels from `first` on.
pub fn by_method(method: Method, toy: Desk, view: View, first: Int, edit inks: [u8]) {
  claim if weights.are_exact() { are_right(inks, toy, view, first) }

  match method {
    :side_by_side => side_by_side(toy, view, first, edit inks)
    :one_at_a_time => plainly(toy, view, first, edit inks)
  }
}

pub fn plainly(toy: Desk, view: View, first: Int, edit inks: [u8]) {
  require 0 <= first < view.pixel_count(), inks.size <= view.pixel_count() - first
  claim are_right(inks, toy, view, first)

  for i, edit ink in inks {
    ink = palette.ink(plain.swing(toy, view.release_point(first + i)), toy.friction)
  }
}

pub simd fn side_by_side(toy: Desk, view: View, first: Int, edit inks: [u8]) {
  require 0 <= first < view.pixel_count(), inks.size <= view.pixel_count() - first
  claim if weights.are_exact() { are_right(inks, toy, view, first) }

  // This has no condition, and also says that the call returns.
  tested claim same as plainly

  var scan = view.scan_from(first), swings = Pipeline(toy), reports = List<Report>()
  var released: Size = 0
  while released < inks.size {
    invariant scan.is_at(view, first + released) and identical(swings.toy(), toy)

    // Each pixel is right or still owed.
    invariant is_painting(swings, [], inks, toy, view, first, released)

    // At the end nothing is owed.
    invariant if released >= inks.size {
      every report: Report { swings.owes(report) == 0 }
    }

    end = min(released + pipeline.queue_size, inks.size)
    for index in released..end {
      invariant scan.is_at(view, first + index) and identical(swings.toy(), toy)
      invariant is_painting(swings, [], inks, toy, view, first, index)

      swings.release(index, scan.next())
    }

    released = end
    reports.clear()
    if released < inks.size { swings.run(edit reports) } else { swings.finish(edit reports) }
    for done, report in reports {
      invariant is_painting(swings, reports[done..], inks, toy, view, first, released)

      inks[report.index] = palette.ink(report.outcome, toy.friction)
    }
  }
}

// Each of these pixels, from `first` on, has the ink of its own swing in the plain version.
spec fn are_right(inks: [u8], toy: Desk, view: View, first: Int) -> Bool {
  every i in 0..inks.size {
    inks[i] == palette.ink(outcome_at(toy, view, first + i), toy.friction)
  }
}

pub spec fn outcome_at(toy: Desk, view: View, pixel: Int) -> desk.Outcome {
  if 0 <= pixel < view.pixel_count() {
    plain.swing(toy, view.release_point(pixel))
  } else {
    :unsettled
  }
}

// Each report that's still to come is right, and each released pixel is right or has one to come.
spec fn is_painting(
  swings: Pipeline,
  reports: [Report],
  inks: [u8],
  toy: Desk,
  view: View,
  first: Int,
  released: Size,
) -> Bool {
  if weights.are_exact() {
    (every report: Report {
      if swings.owes(report) + reports.count_of(report) > 0 {
        report.outcome == outcome_at(toy, view, first + report.index)
      }
    })
      and every index in 0..released {
        due = Report { index, outcome: outcome_at(toy, view, first + index) }
        swings.owes(due) + reports.count_of(due) > 0
          or inks.get(index) == palette.ink(due.outcome, toy.friction)
      }
  }
}
