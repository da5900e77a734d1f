// Turns a desk and a view of it into a PNG, and a legend of who won.
import chip { VectorWidth }
import ./desk { Desk }
import ./palette
import ./pipeline
import ./plain
import ./png
import ./view { View }

// This many pixels are worked out and then written, so memory doesn't grow with the poster.
const usual_batch_size = 1 << 19

// A core takes this many pixels at a time. Lanes go idle at the end of a job, so it's many times
// their number.
const job_size = 2048

pub type Method = side_by_side(VectorWidth) | one_at_a_time
pub data Poster { toy: Desk, view: View, method: Method }

// How many pixels each magnet won.
pub data Tally { won: [Int; desk.max_magnets] = [0; desk.max_magnets], unsettled: Int = 0 }

// Passes the PNG to `write` in pieces.
pub fn Poster.draw<E>(self, write: fn([u8]) fails E, batch_size: Size = usual_batch_size) -> Tally {
  require batch_size > 0

  var tally = Tally {}, bytes = List<u8>()
  var writer = png.start(@view.width, @view.height, palette.colors, edit bytes)
  for first in 0..@view.pixel_count() by batch_size {
    var inks = List.filled(min(batch_size, @view.pixel_count() - first), u8(0))
    inks.parallel_chunks(job_size, (offset, edit job) => @paint(first + offset, edit job))
    tally.count(inks, @toy.magnets.size)
    writer.add(inks, edit bytes)
    write(bytes)
    bytes.clear()
  }

  writer.finish(edit bytes)
  write(bytes)
  tally
}

// Fills `inks` with the pixels from `first` on.
fn Poster.paint(self, first: Int, edit inks: [u8]) {
  match @method {
    :side_by_side(width) => paint_side_by_side(@toy, @view, first, edit inks, width)
    :one_at_a_time => paint_plainly(@toy, @view, first, edit inks)
  }
}

fn paint_plainly(toy: Desk, view: View, first: Int, edit inks: [u8]) {
  require 0 <= first < view.pixel_count(), inks.size <= view.pixel_count() - first

  for i, edit ink in inks {
    ink = palette.ink(plain.swing(toy, view.release_point(first + i)), toy.friction)
  }
}

fn paint_side_by_side(toy: Desk, view: View, first: Int, edit inks: [u8], width: VectorWidth) {
  require 0 <= first < view.pixel_count(), inks.size <= view.pixel_count() - first
  tested claim same as paint_plainly

  var scan = view.scan_from(first)
  pipeline.follow(
    toy,
    width,
    inks.size,
    () => scan.next(),
    (i, outcome) => { inks[i] = palette.ink(outcome, toy.friction) },
  )
}

fn Tally.count(edit self, inks: [u8], magnets: desk.MagnetCount) {
  @unsettled += inks.size
  for magnet in 0..magnets {
    won = palette.count_won(inks, magnet)
    @won[magnet] += won
    @unsettled -= won
  }
}

// A line for each color, with the share of the poster that it covers.
pub fn Poster.legend(self, tally: Tally) -> Text {
  var lines = List<Text>()
  for index, magnet in @toy.magnets {
    meaning = "magnet at {coordinate(magnet.x)}, {coordinate(magnet.y)}"
    lines.push(@legend_line(palette.hues[index], tally.won[index], meaning))
  }

  meaning = "not settled after {Int(@toy.max_steps).with_noun("step", "steps")}"
  lines.push(@legend_line(palette.unsettled_hue, tally.unsettled, meaning))
  lines.join("\n")
}

fn Poster.legend_line(self, hue: palette.Hue, pixels: Int, meaning: Str) -> Text {
  percent = 100.0 * F64(pixels) / F64(@view.pixel_count())
  "{hue.name.pad_end(6)} {percent.to_fixed(2).pad_start(6)}%  {meaning}"
}

// Adding 0 turns a rounded -0 into 0.
fn coordinate(value: F32) -> Text { (value.round_to(2) + 0.0).to_fixed(2) }
