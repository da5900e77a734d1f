// Reads the command line, and saves the poster.
import cli
import io
import system
import ./desk { Desk, Point }
import ./palette { Hue, Palette }
import ./png
import ./poster { Poster }
import ./strip
import ./tally { Tally }
import ./traces
import ./view { View }
import ./zoom_limit

// That call replaces a file whole or not at all, so a run that fails leaves the old poster.
claim never uses files except [io.save_or_print]

// Makes a PNG poster that colors each release point of a desk pendulum by the magnet that it
// settles over. Longer swings are darker. Those that stop away from every magnet are gray, and
// any others that never settle are white.
data Options {
  out: cli.FileOrDash,  // where to save the poster, or - for standard output
  width: png.Side = 512,  // in pixels
  height: png.Side = 512,  // in pixels
  magnets: desk.MagnetCount?,  // how many magnets to put in a ring of radius 1 (3 by default)
  placed: List<Point>,  // put a magnet here, in place of the ring; give it once for each
  hues: List<Hue>,  // the next magnet's color, such as 0072b2, starting with magnet 1
  friction: desk.Friction = 0.2,  // less of it makes a wilder poster, and needs more steps
  steps: u32 = 2000,  // how many steps a swing may take to settle
  center: Point = Point { x: 0.0, y: 0.0 },  // the point in the middle of the poster
  zoom: view.Zoom = 1.0,  // at 1, the poster's shorter side is 6 long
  key: Bool,  // number the magnets, and add a strip below that explains the poster
  title: strip.Title?,  // the strip's title ("Where will the pendulum stop?" by default)
  traced: List<Point>,  // draw the path of a bob that's released here; give it once or twice
  plain: Bool,  // follow one swing at a time, which is slow and makes the same poster
}
  where placed.size <= desk.max_magnets, "there are colors for only 8 magnets",
    placed.is_empty() or magnets is none, "give --magnets or --magnet, but not both",
    traced.size <= traces.Label.all.size, "--trace can be given only twice",
    traced.is_empty() or steps <= traces.max_steps, "--trace needs --steps of 1,000,000 or fewer",
    not key or min(width, height) >= strip.min_side,
    "--key needs a width and a height of at least 512",
    not key or png.Side.of(height + strip.height_for(width, height)) is not none,
    "--key would make the file over 1,000,000 pixels tall",
    key or title is none, "--title needs --key"

Options is cli.Cli {
  out as "OUT",
  placed as "--magnet X,Y",
  hues as "--color RRGGBB",
  center as "--center X,Y",
  traced as "--trace X,Y",
  title as "--title TEXT"
}

type ZoomTooDeep {}

fn Options.poster(self) -> Poster {
  claim if succeeds { zoom_limit.has_distinct_points(result.view) }
  claim if succeeds { (result.method is :one_at_a_time) == @plain }
  claim if succeeds { result.palette.hues.first_items(@hues.size) == @hues }

  view = View { width: @width, height: @height, center: @center, zoom: @zoom }
  if zoom_limit.is_too_deep(view) { fail ZoomTooDeep {} }

  magnets: desk.Magnets = if @placed.is_empty() { desk.ring(@magnets else 3) } else { @placed }
  palette = Palette(@hues, magnets.size)
  toy = Desk(magnets, friction: @friction, max_steps: @steps)
  traced = List.filled_by(@traced.size, i => traces.follow(toy, traces.Label.all[i], @traced[i]))
  Poster {
    toy,
    view,
    method: if @plain { :one_at_a_time } else { :side_by_side },
    traced,
    key_title: if @key { @title else strip.usual_title } else { none },
    palette,
  }
}

fn main() -> u8 {
  options = cli.read<Options>("magnet-poster") catch e { return cli.report(e) }
  plan = options.poster() catch e {
    reason: LogLine = match e {
      ZoomTooDeep(_) => "--zoom is too deep for this size and center"
      palette.Refusal(refusal) => system.unquoted_line("--color {refusal}")
    }

    return cli.report(cli.invalid("magnet-poster", reason))
  }

  var tally = Tally {}
  io.save_or_print(options.out.path(), write => { tally = plan.draw(write) }) catch e {
    return io.report(1, "magnet-poster: {e}")
  }

  io.print_error(plan.legend(tally).text())
  0
}
