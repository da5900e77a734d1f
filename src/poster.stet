// Turns a desk and a view of it into a PNG, and a legend of who won.
import parallel
import ./desk { Desk, Report }
import ./marks { Mark }
import ./overlay
import ./palette { Palette }
import ./pipeline { Pipeline }
import ./plain
import ./png
import ./strip { Entry, Row }
import ./traces { Trace }
import ./view { View }
import ./weights
import ./zoom_limit

// This many pixels are worked out and then written, so memory doesn't grow with the poster.
const usual_batch_size = 1 << 19

// A core takes one job of pixels at a time. Lanes go idle at the end of a job, and cores at the end
// of a batch. So the jobs start large and shrink, each taking this share of what's left.
const job_share = 8
const min_job_size = 1024
const max_job_size = 32768

pub type Method = side_by_side | one_at_a_time

pub data Poster {
  toy: Desk,
  view: View,
  method: Method,
  traced: List<Trace> = [],
  has_key: Bool = false,
  title: strip.Title = strip.usual_title,
  palette: Palette = palette.usual,
} where toy.magnets.size <= palette.hues.size

data Job { first: Int, size: Size }

// How many pixels each magnet won, and how many none did.
pub data Tally {
  won: [Int; desk.max_magnets] = [0; desk.max_magnets],
  stopped: Int = 0,
  unsettled: Int = 0,
}

// Passes the PNG to `write` in pieces.
pub fn Poster.draw<E>(self, write: fn([u8]) fails E, batch_size: Size = usual_batch_size) -> Tally {
  require batch_size > 0
  proved require zoom_limit.has_distinct_points(@view)

  hues = @palette.hues[..@toy.magnets.size]
  drawn = overlay.of(@view, hues, @traced, numbered: if @has_key { @toy.magnets[..] } else { [] })
  colors = if @has_key or @traced.size > 0 { @palette.marked_colors() } else { @palette.colors() }
  var tally = Tally {}, bytes = List<u8>()
  var stretches = List<png.Stretch>()  // Each batch uses their memory again.
  var writer = png.start(@view.width, @view.height + @strip_height(), colors, edit bytes)
  write(bytes)
  for first in 0..@view.pixel_count() by batch_size {
    jobs = jobs_of(first, min(first + batch_size, @view.pixel_count()), @view.width)
    stretches.grow_to(jobs.size, png.Stretch.new())
    var tallies = List.filled(jobs.size, Tally {})
    parallel.each_index(jobs.size, k => { tallies[k] = @run(jobs[k], drawn, edit stretches[k]) })
    for counts in tallies { tally.add(counts) }
    writer.add(stretches[..jobs.size], write)
  }

  if @has_key { @add_strip(tally, batch_size, edit writer, write) }
  bytes.clear()
  writer.finish(edit bytes)
  write(bytes)
  tally
}

fn Poster.strip_height(self) -> Int {
  if @has_key { strip.height_for(@view.width, @view.height) } else { 0 }
}

// The strip comes last in the file, so by now the shares are known.
fn Poster.add_strip<E>(
  self,
  tally: Tally,
  batch_size: Size,
  edit writer: png.Writer,
  write: fn([u8]) fails E,
) {
  drawn = strip.lay_out(@view, @title, @key_rows(tally))
  size = @view.width * @strip_height()
  var stretches = [png.Stretch.new()]
  for first in 0..size by batch_size {
    var inks = List.filled(min(batch_size, size - first), palette.cream_ink)
    marks.draw(drawn, @view.width, first, edit inks)
    stretches[0].set(@view.width, @view.pixel_count() + first, inks)
    writer.add(stretches, write)
  }
}

fn jobs_of(start: Int, end: Int, width: png.Side) -> List<Job> {
  proved require 0 <= start <= end
  claim cover(result, start, end)

  var jobs = List<Job>(), first = start
  while first < end {
    var size = ((end - first) / job_share).clamp(min_job_size, max_job_size)

    // A job compresses only its whole rows, so it stops at the end of one if it can.
    if size >= width { size -= (first + size) % width }
    size = min(size, end - first)
    jobs.push(Job { first, size })
    first += size
  }

  jobs
}

// The jobs go from `start` to `end` with no gap or overlap, and each fits in a core's buffer.
spec fn cover(jobs: [Job], start: Int, end: Int) -> Bool {
  (jobs.first()?.first else end) == start and every i, job in jobs {
    0 < job.size <= max_job_size and job.first + job.size == (jobs.get(i + 1)?.first else end)
  }
}

fn Poster.run(self, job: Job, drawn: [Mark], edit stretch: png.Stretch) -> Tally {
  proved require overlay.is_black_and_cream(drawn)

  // The two make the same pixels, so no test would see the wrong one being used.
  claim if @method is :one_at_a_time { paint_side_by_side never called }
  claim if @method is :side_by_side { paint_plainly never called }

  var room = [u8(0); max_job_size]
  edit inks = room[..job.size]
  tally = @paint_and_mark(job.first, drawn, edit inks)
  stretch.set(@view.width, job.first, inks)
  tally
}

fn Poster.paint_and_mark(self, first: Int, drawn: [Mark], edit inks: [u8]) -> Tally {
  proved require overlay.is_black_and_cream(drawn)
  claim if weights.are_exact() {
    every i, ink in inks {
      ink == palette.ink(outcome_at(@toy, @view, first + i), @toy.friction)
        or (drawn.size > 0 and (ink == palette.black_ink or ink == palette.cream_ink))
    }
  }

  @paint(first, edit inks)
  tally = Tally.of(inks, @toy.magnets.size)  // Swings count even if they're then covered.
  marks.draw(drawn, @view.width, first, edit inks)
  tally
}

// Fills `inks` with the pixels from `first` on.
fn Poster.paint(self, first: Int, edit inks: [u8]) {
  claim if weights.are_exact() { are_right(inks, @toy, @view, first) }

  match @method {
    :side_by_side => paint_side_by_side(@toy, @view, first, edit inks)
    :one_at_a_time => paint_plainly(@toy, @view, first, edit inks)
  }
}

fn paint_plainly(toy: Desk, view: View, first: Int, edit inks: [u8]) {
  require 0 <= first < view.pixel_count(), inks.size <= view.pixel_count() - first
  claim are_right(inks, toy, view, first)

  for i, edit ink in inks {
    ink = palette.ink(plain.swing(toy, view.release_point(first + i)), toy.friction)
  }
}

simd fn paint_side_by_side(toy: Desk, view: View, first: Int, edit inks: [u8]) {
  require 0 <= first < view.pixel_count(), inks.size <= view.pixel_count() - first
  claim if weights.are_exact() { are_right(inks, toy, view, first) }

  // This has no condition, and also says that the call returns.
  tested claim same as paint_plainly

  var scan = view.scan_from(first), swings = Pipeline(toy), reports = List<Report>()
  var released: Size = 0
  while released < inks.size {
    invariant scan.is_at(view, first + released) and identical(swings.toy(), toy)

    // Each pixel is right or still owed.
    invariant is_painting(swings, [], inks, toy, view, first, released)

    // At the end nothing is owed.
    invariant if released >= inks.size {
      every report: Report { swings.owes(report) == 0 }
    }

    end = min(released + pipeline.queue_size, inks.size)
    for index in released..end {
      invariant scan.is_at(view, first + index) and identical(swings.toy(), toy)
      invariant is_painting(swings, [], inks, toy, view, first, index)

      swings.release(index, scan.next())
    }

    released = end
    reports.clear()
    if released < inks.size { swings.run(edit reports) } else { swings.finish(edit reports) }
    for done, report in reports {
      invariant is_painting(swings, reports[done..], inks, toy, view, first, released)

      inks[report.index] = palette.ink(report.outcome, toy.friction)
    }
  }
}

// Each of these pixels, from `first` on, has the ink of its own swing in the plain version.
spec fn are_right(inks: [u8], toy: Desk, view: View, first: Int) -> Bool {
  every i in 0..inks.size {
    inks[i] == palette.ink(outcome_at(toy, view, first + i), toy.friction)
  }
}

spec fn outcome_at(toy: Desk, view: View, pixel: Int) -> desk.Outcome {
  if 0 <= pixel < view.pixel_count() {
    plain.swing(toy, view.release_point(pixel))
  } else {
    :unsettled
  }
}

// The claims about colors in src/palette.stet require this, so they hold for every poster.
pub proof fn every_swing_has_a_hue(poster: Poster, start: desk.Point) {
  claim poster.palette.covers(plain.swing(poster.toy, start))
}

// Each report that's still to come is right, and each released pixel is right or has one to come.
spec fn is_painting(
  swings: Pipeline,
  reports: [Report],
  inks: [u8],
  toy: Desk,
  view: View,
  first: Int,
  released: Size,
) -> Bool {
  if weights.are_exact() {
    (every report: Report {
      if swings.owes(report) + reports.count_of(report) > 0 {
        report.outcome == outcome_at(toy, view, first + report.index)
      }
    })
      and every index in 0..released {
        due = Report { index, outcome: outcome_at(toy, view, first + index) }
        swings.owes(due) + reports.count_of(due) > 0
          or inks.get(index) == palette.ink(due.outcome, toy.friction)
      }
  }
}

fn Tally.of(inks: [u8], magnets: desk.MagnetCount) -> Tally {
  var won = [0; desk.max_magnets]
  for magnet in 0..magnets { won[magnet] = palette.count_won(inks, magnet) }
  stopped = palette.count_stopped(inks)
  Tally { won, stopped, unsettled: inks.size - won.sum() - stopped }
}

fn Tally.add(edit self, other: Tally) {
  for magnet, won in other.won { @won[magnet] += won }
  @stopped += other.stopped
  @unsettled += other.unsettled
}

// A line for each color, with the share of the poster that it covers, and one for each trace.
pub fn Poster.legend(self, tally: Tally) -> Text {
  var lines = List<Text>()
  for index, magnet in @toy.magnets {
    meaning = "magnet at {coordinate(magnet.x)}, {coordinate(magnet.y)}"
    lines.push(@legend_line(@palette.hues[index], tally.won[index], meaning))
  }

  lines.push(@legend_line(palette.stopped_hue, tally.stopped, stopped_meaning))
  lines.push(@legend_line(palette.unsettled_hue, tally.unsettled, @unsettled_meaning()))
  for swing in @traced {
    lines.push("swing {swing.label.letter}: {@ending(swing.outcome)}")
  }

  lines.join("\n")
}

fn Poster.ending(self, outcome: desk.Outcome) -> Text {
  match outcome {
    :settled(magnet, steps) => "{@palette.hues[magnet].name} after {step_count(steps)}"
    :stopped => "{palette.stopped_hue.name}, {stopped_meaning}"
    :unsettled => "{palette.unsettled_hue.name}, {@unsettled_meaning()}"
  }
}

const stopped_meaning = "stopped away from every magnet"

fn Poster.unsettled_meaning(self) -> Text { "not settled after {step_count(@toy.max_steps)}" }

fn step_count(steps: Int) -> Text { steps.with_noun("step", "steps") }

fn Poster.legend_line(self, hue: palette.Hue, pixels: Int, meaning: Str) -> Text {
  "{hue.name.pad_end(6)} {@share(pixels).pad_start(7)}  {meaning}"
}

fn Poster.share(self, pixels: Int) -> Text {
  percent = 100.0 * F64(pixels) / F64(@view.pixel_count())
  "{percent.to_fixed(2)}%"
}

// What the strip says below its title.
fn Poster.key_rows(self, tally: Tally) -> List<Row> {
  winners = List.filled_by(@toy.magnets.size, magnet => {
    @swatch(:settled(magnet, 0), "Magnet {magnet + 1}: {@share(tally.won[magnet]).pad_start(6)}")
  })

  var others = Row()
  if tally.stopped > 0 {
    others.push(@swatch(:stopped, "{stopped_meaning}: {@share(tally.stopped)}"))
  }

  if tally.unsettled > 0 {
    others.push(@swatch(:unsettled, "{@unsettled_meaning()}: {@share(tally.unsettled)}"))
  }

  swings = @traced.map(swing => Entry {
    sample: :line(swing.label),
    text: "Swing {swing.label.letter} from {swing.start.x}, {swing.start.y}",
  })

  settings = [
    "Friction {@toy.friction}",
    "Steps {Int(@toy.max_steps).with_commas()}",
    "Center {@view.center.x}, {@view.center.y}",
    "Zoom {@view.zoom}",
  ]
  [
    [Entry { text: "Each point is colored by where a pendulum released" }],
    [Entry { text: "there stops, and longer swings are darker." }],
    winners,
    others,
    swings,
    settings.map(text => Entry { text }),
  ]
}

fn Poster.swatch(self, outcome: desk.Outcome, text: Str) -> Entry {
  Entry { sample: :swatch(palette.ink(outcome, @toy.friction)), text }
}

// Adding 0 turns a rounded -0 into 0.
fn coordinate(value: F32) -> Text { (value.round_to(2) + 0.0).to_fixed(2) }
