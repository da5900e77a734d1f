// These tests run the real main on a simulated machine.
import random
import server/scenarios { CommandResult, check_all_or_nothing, read_file_bytes, run_command }
import ./decoders { Picture, read_png }
import ./plain { Bob }
import ./samples

const red: [u8; 3] = [255, 92, 70]
const white: [u8; 3] = [255, 255, 255]

fn with_tool(scene: fn()) {
  scenarios.run(main, autostart: false, files: [("old.png", "an old poster")], scene)
}

fn saved_poster() -> Picture {
  read_png(read_file_bytes("out.png") else panic("it wasn't saved"))
}

test "it saves a poster, and prints a legend" with scenarios {
  with_tool(() => {
    // The pixels are 2 apart, at x = -2, 0 and 2, and y = 3, 1, -1 and -3. One is over a magnet.
    legend = """
      red      8.33%  magnet at 0.00, 1.00
      yellow   8.33%  magnet at 0.00, -1.00
      white   83.33%  not settled after 0 steps

      """
    expect run_command("out.png --width 3 --height 4 --magnets 2 --steps 0")
      == CommandResult { stderr: legend }
    picture = saved_poster()
    expect picture.width == 3 and picture.height == 4
    expect picture.pixels[..7] == [white, white, white, white, red, white, white]
  })
}

test "without friction, a bob that starts far away never settles" with scenarios {
  with_tool(() => {
    expect run_command("out.png --width 2 --height 2").exit_code == 0
    expect not saved_poster().pixels.has(white)
    expect run_command("out.png --width 2 --height 2 --friction 0").exit_code == 0
    expect saved_poster().pixels == [white, white, white, white]
  })
}

test "magnets go where they're put, and the view where it's aimed" with scenarios {
  with_tool(() => {
    // The pixels are at x = -2.5, -1.5 and -0.5, with y = 0.25.
    magnets = "--magnet -0.5,0.25 --magnet=-2.5,0.25"
    outcome =
      run_command("out.png {magnets} --center -1.5,0.25 --zoom 6 --width 3 --height 1 --steps 0")
    expect outcome.stderr.lines()[1] == "yellow  33.33%  magnet at -2.50, 0.25"
    expect saved_poster().pixels == [[255, 214, 92], white, red]
  })
}

test "a view that's too wide for the arithmetic has no winners" with scenarios {
  with_tool(() => {
    expect run_command("out.png --zoom 1e-300 --width 2 --height 1").exit_code == 0
    expect saved_poster().pixels == [white, white]
  })
}

fn legend_of(options: Str) -> Text {
  outcome = run_command("out.png --width 50 --height 50 {options}")
  expect outcome.exit_code == 0 and outcome.stdout == ""
  outcome.stderr
}

test "a magnet that the bob only pauses over wins nothing" with scenarios {
  with_tool(() => {
    // Wherever it's released, the bob ends up over the middle one.
    expect legend_of("--magnet 0,0 --magnet 0.5,0 --magnet 1,0").contains("yellow 100.00%")
  })
}

test "it warns if the poster shows magnets that the bob only pauses over" with scenarios {
  with_tool(() => {
    // Wherever it's released, the bob ends up over the middle one.
    outcome = run_command("out.png --magnet 0,0 --magnet 0.5,0 --magnet 1,0 --width 8 --height 8")
    expect outcome.exit_code == 0
    expect outcome.stderr == """
      red     18.75%  magnet at 0.00, 0.00
      yellow  71.88%  magnet at 0.50, 0.00
      teal     9.38%  magnet at 1.00, 0.00
      white    0.00%  not settled after 2,000 steps
      warning: about 28% of the pixels show a magnet that the bob only pauses over.
      Try the magnets further apart, or nearer to the middle.

      """
  })
}

// How many pixels have a winner that the bob isn't over after swinging for four minutes.
fn count_misleading(toy: Desk, frame: View) -> Int {
  starts = List.filled_by(frame.pixel_count(), pixel => frame.release_point(pixel))
  starts.count(start => {
    :settled(winner, _) = plain.swing(toy, start) else return false
    var bob = Bob { x: start.x, y: start.y }
    for _ in 0..6000 { bob = bob.stepped(toy) }
    bob.resting_over(toy.magnets) != winner
  })
}

test "there's a warning just when a winner isn't where its bob ends up" with scenarios {
  var rng = random.new(each(0..40))
  count = 1 + rng.below(5)
  magnets = samples.scattered(edit rng, count, 1.5)
  toy = Desk(magnets, friction: F32(0.1 + rng.float().powi(3)), max_steps: 2000)
  frame = View { width: 6, height: 5, center: Point { x: 0.0, y: 0.0 }, zoom: 1.0 }
  placed = magnets.map(magnet => "--magnet {magnet}").join(" ")
  with_tool(() => {
    outcome = run_command("out.png {placed} --friction {toy.friction} --width 6 --height 5")
    expect outcome.exit_code == 0
    expect outcome.stderr.contains("warning") == (count_misleading(toy, frame) > 0)
  })
}

fn expect_refused(options: Str, message: Str) {
  outcome = run_command("old.png {options}")
  expect outcome.exit_code == 2
  expect outcome.stderr.contains(message)
  expect read_file_bytes("old.png") == copy "an old poster".bytes
}

test "a number that's out of range is refused" with scenarios {
  with_tool(() => {
    expect_refused("--width 0", "--width: has to be from 1 to 2147483647")
    expect_refused("--height 2147483648", "--height: has to be from 1 to 2147483647")
    expect_refused("--magnets 0", "--magnets: has to be from 1 to 8")
    expect_refused("--magnets 9", "--magnets: has to be from 1 to 8")
    expect_refused("--friction -1", "--friction: can't be negative")
    expect_refused("--friction nan", "--friction has to be a number")
    expect_refused("--friction 1e39", "--friction")
    expect_refused("--steps -1", "--steps")
    expect_refused("--zoom 0", "--zoom: has to be above 0")
  })
}

test "magnets that make no sense are refused" with scenarios {
  with_tool(() => {
    for point in ["1", "1,", "1,2,3", "a,b", "nan,0", "0,1e39"] {
      expect_refused("--magnet {point}", "has to be two numbers, such as 0.5,-1")
    }

    expect_refused("--magnet 1,1 ".repeat(9), "there are colors for only 8 magnets")
    expect_refused("--magnet 1,1 --magnets 3", "give --magnets or --magnet, but not both")
  })
}

test "a poster that can't be saved is reported before any work is done" with scenarios {
  with_tool(() => {
    expect run_command("nowhere/out.png --width 100000 --height 100000") == CommandResult {
      exit_code: 1,
      stderr: "magnet-poster: \"nowhere/out.png\": no such file or folder\n",
    }
  })
}

test "whatever fails, the poster is the old one or the new one" with scenarios {
  with_tool(() => check_all_or_nothing("old.png --width 2 --height 2 --steps 5"))
}
