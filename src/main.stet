// Reads the command line, and saves the poster.
import cli
import io
import ./desk { Desk, Point }
import ./png
import ./poster { Poster, Tally }
import ./view { View }

// Makes a PNG poster that colors each release point of a desk pendulum by the magnet that it
// settles over. Longer swings are darker, and those that never settle are white.
data Options {
  out: cli.FileOrDash,  // where to save the poster, or - for standard output
  width: png.Side = 512,  // in pixels
  height: png.Side = 512,  // in pixels
  magnets: desk.MagnetCount = 3,  // how many magnets to put in a ring of radius 1
  friction: desk.Friction = 0.2,  // less of it makes a wilder poster, and needs more steps
  steps: u32 = 2000,  // how many steps a swing may take to settle
  plain: Bool,  // follow one swing at a time, which is slow and makes the same poster
}

Options is cli.Cli { out as "OUT" }

fn Options.poster(self) -> Poster {
  Poster {
    toy: Desk { magnets: desk.ring(@magnets), friction: @friction, max_steps: @steps },
    view: View { width: @width, height: @height, center: Point { x: 0.0, y: 0.0 }, zoom: 1.0 },
    method: if @plain { :one_at_a_time } else { :side_by_side },
  }
}

fn main() -> u8 {
  options = cli.read<Options>("magnet-poster") catch e { return cli.report(e) }
  plan = options.poster()
  var tally = Tally {}
  io.save_or_print(options.out.path(), write => { tally = plan.draw(write) }) catch e {
    return io.report(1, "magnet-poster: {e}")
  }

  io.print_error(plan.legend(tally))
  0
}
