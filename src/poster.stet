// Puts a poster together as a PNG: its picture, the marks on that, and any strip below.
import parallel
import ./desk { Desk }
import ./jobs { Job }
import ./legend { Legend }
import ./marks { Mark }
import ./overlay
import ./paint { Method }
import ./palette { Palette }
import ./plain
import ./png
import ./strip
import ./tally { Tally }
import ./traces { Trace }
import ./view { View }
import ./weights
import ./zoom_limit

// This many pixels are worked out and then written, so memory doesn't grow with the poster.
pub const usual_batch_size = 1 << 19

pub data Poster {
  toy: Desk,
  view: View,
  method: Method,
  traced: List<Trace> = [],
  key_title: strip.Title? = none,  // A poster has a key just when it has a title for it.
  palette: Palette = palette.usual,
} where toy.magnets.size <= palette.hues.size

// What has to be known before the first pixel. The height is the file's, with any strip.
data Layout { height: Int, colors: List<[u8; 3]>, drawn: List<Mark> }

// Passes the PNG to `write` in pieces.
pub fn Poster.draw<E>(self, write: fn([u8]) fails E, batch_size: Size = usual_batch_size) -> Tally {
  require batch_size > 0
  proved require zoom_limit.has_distinct_points(@view)

  layout = @layout()
  var bytes = List<u8>()
  var writer = png.start(@view.width, layout.height, layout.colors, edit bytes)
  write(bytes)
  tally = @add_picture(layout.drawn, batch_size, edit writer, write)
  if @key_title is some(title) { @add_strip(title, tally, batch_size, edit writer, write) }
  bytes.clear()
  writer.finish(edit bytes)
  write(bytes)
  tally
}

// What to say about the poster, once `draw` has counted it.
pub fn Poster.legend(self, tally: Tally) -> Legend {
  Legend { toy: @toy, view: @view, palette: @palette, traced: @traced, tally }
}

fn Poster.layout(self) -> Layout {
  claim overlay.is_black_and_cream(result.drawn)

  hues = @palette.hues[..@toy.magnets.size]
  if @key_title is none {
    return Layout {
      height: @view.height,
      colors: if @traced.is_empty() { @palette.colors() } else { @palette.marked_colors() },
      drawn: overlay.of(@view, hues, @traced, numbered: []),
    }
  }

  Layout {
    height: @view.height + strip.height_for(@view.width, @view.height),
    colors: @palette.marked_colors(),
    drawn: overlay.of(@view, hues, @traced, numbered: @toy.magnets),
  }
}

fn Poster.add_picture<E>(
  self,
  drawn: [Mark],
  batch_size: Size,
  edit writer: png.Writer,
  write: fn([u8]) fails E,
) -> Tally {
  proved require overlay.is_black_and_cream(drawn)

  var tally = Tally {}
  var stretches = List<png.Stretch>()  // Each batch uses their memory again.
  for first in 0..@view.pixel_count() by batch_size {
    batch = jobs.between(first, min(first + batch_size, @view.pixel_count()), @view.width)
    stretches.grow_to(batch.size, png.Stretch.new())
    var tallies = List.filled(batch.size, Tally {})
    parallel.each_index(batch.size, k => {
      tallies[k] = @compress_job(batch[k], drawn, edit stretches[k])
    })

    for counts in tallies { tally.add(counts) }
    writer.add(stretches[..batch.size], write)
  }

  tally
}

// All that a core does with a job: it works out the pixels, and compresses them into `stretch`.
fn Poster.compress_job(self, job: Job, drawn: [Mark], edit stretch: png.Stretch) -> Tally {
  proved require overlay.is_black_and_cream(drawn)

  // The two make the same pixels, so no test would see the wrong one being used.
  claim if @method is :one_at_a_time { paint.side_by_side never called }
  claim if @method is :side_by_side { paint.plainly never called }

  var room = [u8(0); jobs.max_size]
  edit inks = room[..job.size]
  tally = @fill_pixels(job.first, drawn, edit inks)
  stretch.set(@view.width, job.first, inks)
  tally
}

// Fills `inks` with the pixels from `first` on as they are in the file, which is with their marks.
fn Poster.fill_pixels(self, first: Int, drawn: [Mark], edit inks: [u8]) -> Tally {
  proved require overlay.is_black_and_cream(drawn)
  claim if weights.are_exact() {
    every i, ink in inks {
      ink == palette.ink(paint.outcome_at(@toy, @view, first + i), @toy.friction)
        or (drawn.size > 0 and (ink == palette.black_ink or ink == palette.cream_ink))
    }
  }

  paint.by_method(@method, @toy, @view, first, edit inks)
  tally = Tally.of(inks, @toy.magnets.size)  // Swings count even if they're then covered.
  marks.draw(drawn, @view.width, first, edit inks)
  tally
}

// The strip comes last in the file, so by now the shares are known.
fn Poster.add_strip<E>(
  self,
  title: strip.Title,
  tally: Tally,
  batch_size: Size,
  edit writer: png.Writer,
  write: fn([u8]) fails E,
) {
  drawn = strip.lay_out(@view, title, @legend(tally).strip_rows())
  size = @view.width * strip.height_for(@view.width, @view.height)
  var stretches = [png.Stretch.new()]
  for first in 0..size by batch_size {
    var inks = List.filled(min(batch_size, size - first), palette.cream_ink)
    marks.draw(drawn, @view.width, first, edit inks)
    stretches[0].set(@view.width, @view.pixel_count() + first, inks)
    writer.add(stretches, write)
  }
}

// The claims about colors in src/palette.stet require this, so they hold for every poster.
pub proof fn every_swing_has_a_hue(poster: Poster, start: desk.Point) {
  claim poster.palette.covers(plain.swing(poster.toy, start))
}
