// These tests run the real main on a simulated machine.
import codec
import sha256
import server/scenarios { CommandResult, check_all_or_nothing, read_file_bytes, run_command }
import ./decoders { Picture, read_png }
import ./palette

const red: [u8; 3] = [255, 92, 70]
const white: [u8; 3] = [255, 255, 255]
const usual_colors = palette.usual.colors()

// Centers at which to try the limit on the zoom. Floats are twice as far apart on one side of 2 as
// on the other, and the last has none beyond it.
const centers: [F32; 6] = [0.0, 1e-40, 0.3, 2.0, -2.0, 3.4028235e38]

type Few = Int where 1 <= it <= 6
type Eighths = Int where 1 <= it <= 20
type Nudge = Int where -2 <= it <= 2

fn with_tool(scene: fn()) {
  scenarios.run(main, autostart: false, files: [("old.png", "an old poster")], scene)
}

fn saved_poster() -> Picture {
  read_png(read_file_bytes("out.png") else panic("it wasn't saved"))
}

fn name_of(color: [u8; 3]) -> Text {
  if color == white { return "white" }
  if color == [200, 200, 200] { return "gray" }
  ink = usual_colors.find(color) else panic("it's not in the palette")
  palette.usual.hues[(ink - 1) / 31].name
}

// This also checks that the poster has its colors in the legend's shares.
fn legend_of(options: Str) -> Text {
  outcome = run_command("out.png --width 50 --height 50 {options}")
  expect outcome.exit_code == 0 and outcome.stdout == ""
  names = saved_poster().pixels.map(color => name_of(color))
  for line in outcome.stderr.lines() {
    percent = F64(names.count(name => line.starts_with(name))) / 25.0
    expect line.contains(" {percent.to_fixed(2)}% ")
  }

  outcome.stderr
}

fn expect_refused(options: Str, message: Str) {
  outcome = run_command("old.png {options}")
  expect outcome.exit_code == 2
  expect outcome.stderr.contains(message)
  expect read_file_bytes("old.png") == copy "an old poster".bytes
}

// A missing folder stops the run with 1, once its options have been accepted, so no work is done.
fn expect_accepted(options: Str) {
  expect run_command("nowhere/out.png {options}").exit_code == 1
}

// Posters and legends

test "it saves a poster, and prints a legend" with scenarios {
  with_tool(() => {
    // The pixels are 2 apart, at x = -2, 0 and 2, and y = 3, 1, -1 and -3. One is over a magnet.
    legend = """
      red      8.33%  magnet at 0.00, 1.00
      yellow   8.33%  magnet at 0.00, -1.00
      gray     0.00%  stopped away from every magnet
      white   83.33%  not settled after 0 steps

      """
    expect run_command("out.png --width 3 --height 4 --magnets 2 --steps 0")
      == CommandResult { stderr: legend }
    picture = saved_poster()
    expect picture.width == 3 and picture.height == 4
    expect picture.pixels[..7] == [white, white, white, white, red, white, white]
  })
}

test "without friction, a bob that starts far away never settles" with scenarios {
  with_tool(() => {
    expect run_command("out.png --width 2 --height 2").exit_code == 0
    expect not saved_poster().pixels.has(white)
    expect run_command("out.png --width 2 --height 2 --friction 0").exit_code == 0
    expect saved_poster().pixels == [white, white, white, white]
  })
}

test "magnets go where they're put, and the view where it's aimed" with scenarios {
  with_tool(() => {
    // The pixels are at x = -2.5, -1.5 and -0.5, with y = 0.25.
    magnets = "--magnet -0.5,0.25 --magnet=-2.5,0.25"
    outcome =
      run_command("out.png {magnets} --center -1.5,0.25 --zoom 6 --width 3 --height 1 --steps 0")
    expect outcome.stderr.lines()[1] == "yellow  33.33%  magnet at -2.50, 0.25"
    expect saved_poster().pixels == [[255, 214, 92], white, red]
  })
}

test "a view that's too wide for the arithmetic has no winners" with scenarios {
  with_tool(() => {
    expect run_command("out.png --zoom 1e-300 --width 2 --height 1").exit_code == 0
    expect saved_poster().pixels == [white, white]
  })
}

test "a magnet that the bob only pauses over wins nothing" with scenarios {
  with_tool(() => {
    // Wherever it's released, the bob ends up over the middle one.
    expect legend_of("--magnet 0,0 --magnet 0.5,0 --magnet 1,0").contains("yellow 100.00%")
  })
}

test "crowded magnets win the swings that end nearest to them" with scenarios {
  (options, share) = each(
    ("--magnet 0,0 --magnet 0.65,0 --magnet -0.5,1 --steps 4000", "yellow  16.32%"),
    ("--magnet 0.6,0 --magnet 0.5,0 --steps 4000", "yellow 100.00%"),
    ("--magnet 0,0 --magnet 0,0", "red    100.00%"),
    ("--magnet 0.25,0 --magnet -0.25,0 --steps 100", "white  100.00%  not settled after 100 steps"),
  )
  with_tool(() => {
    legend = legend_of(options)
    expect legend.contains(share) and legend.ends_with(" steps\n")
  })
}

test "bobs that have stopped away from every magnet are gray" with scenarios {
  with_tool(() => {
    legend = legend_of("--magnet 2,0 --magnet -2,0 --magnet 0,2")
    expect legend.contains("gray    68.80%  stopped away from every magnet\nwhite ")
    square = "--magnet 0.4,0 --magnet 0,0.4 --magnet -0.4,0 --magnet 0,-0.4"
    expect legend_of("{square} --steps 4000").contains("gray   100.00%")
  })
}

test "bobs that stop 0.1 from two magnets are gray, and any nearer are won" with scenarios {
  gray = "gray   100.00%  stopped away from every magnet\nwhite    0.00%  not settled after"
  pair = "--magnet 0.1,0 --magnet -0.1,0"
  (options, lines) = each(
    (
      "--width 50 --height 50 {pair} --trace 1,1",
      "{gray} 2,000 steps\nswing A: gray, stopped away from every magnet",
    ),
    (
      "--width 20 --height 20 {pair} --magnet 0.3,0 --magnet -0.3,0 --steps 20000 --plain",
      "{gray} 20,000 steps",
    ),
    ("--width 20 --height 20 --magnet 0.099,0 --magnet -0.099,0", "red    100.00%"),
  )
  with_tool(() => {
    outcome = run_command("out.png {options}")
    expect outcome.exit_code == 0 and outcome.stderr.contains(lines)
  })
}

test "unusual posters have just these bytes and legends" with scenarios {
  (options, digest, legend) = each(
    (
      "--width 25 --height 16 --magnets 8 --center 0.5,-0.25 --zoom 2",
      "1bb1f96f961547076e738701ac83ac0b2d292886db22b6f0203fdd3ee7ba3645",
      """
        red     13.25%  magnet at 0.00, 1.00
        yellow  11.75%  magnet at 0.71, 0.71
        teal    10.75%  magnet at 1.00, 0.00
        blue     9.00%  magnet at 0.71, -0.71
        pink    12.50%  magnet at 0.00, -1.00
        green   14.50%  magnet at -0.71, -0.71
        purple  12.00%  magnet at -1.00, 0.00
        orange  16.25%  magnet at -0.71, 0.71
        gray     0.00%  stopped away from every magnet
        white    0.00%  not settled after 2,000 steps
        """,
    ),
    (
      "--width 10 --height 10 --friction 1000 --trace 2,1",
      "9c75506e7e4524201da7c225c0415913ff477faa714ded351c063643bd74a124",
      """
        red     36.00%  magnet at 0.00, 1.00
        yellow  31.00%  magnet at 0.87, -0.50
        teal    31.00%  magnet at -0.87, -0.50
        gray     0.00%  stopped away from every magnet
        white    2.00%  not settled after 2,000 steps
        swing A: yellow after 1,279 steps
        """,
    ),
    (
      "--width 1 --height 1 --magnet -0.001,1 --center 1,1 --steps 1 --trace 1,1",
      "dd270f60ff153e2ed9a8969f3e9b9d6e681ae80c5c6b2c3d9486c0f9e5c1fab6",
      """
        red      0.00%  magnet at 0.00, 1.00
        gray     0.00%  stopped away from every magnet
        white  100.00%  not settled after 1 step
        swing A: white, not settled after 1 step
        """,
    ),
    (
      "--width 10 --height 10 --magnet 3.56,0 --center 3.5,0 --zoom 30",
      "6920dc43f4d4538a65aafbfc03e4a086efae6a1c35d31be5e827255e0c3b9460",
      """
        red      0.00%  magnet at 3.56, 0.00
        gray   100.00%  stopped away from every magnet
        white    0.00%  not settled after 2,000 steps
        """,
    ),
    (
      "--width 4 --height 4 --zoom 1e-300",
      "bf968c1e6a40e6985f08a99f73400be24be5e1710cce4f36b4961e87c2f135e6",
      """
        red      0.00%  magnet at 0.00, 1.00
        yellow   0.00%  magnet at 0.87, -0.50
        teal     0.00%  magnet at -0.87, -0.50
        gray     0.00%  stopped away from every magnet
        white  100.00%  not settled after 2,000 steps
        """,
    ),
  )
  with_tool(() => {
    expect run_command("out.png {options}") == CommandResult { stderr: "{legend}\n" }
    expect read_file_bytes("out.png") is some(file) and codec.hex(sha256.sha256(file)) == digest
  })
}

// Traces and chosen colors

test "each trace's ending follows the legend, whose shares stay the same" with scenarios {
  (options, traced, endings) = each(
    ("", "--trace 1,1 --trace 1.01,1", "A: yellow after 514 steps\nswing B: teal after 489 steps"),
    (
      "--steps 489",
      "--trace 1.01,1 --trace 1,1",
      "A: teal after 489 steps\nswing B: white, not settled after 489 steps",
    ),
    (
      "--center 0,1 --zoom 1000",
      "--trace 0,1 --trace 8,1",
      "A: red after 0 steps\nswing B: yellow after 833 steps",
    ),
    (
      "--magnet 2,0 --magnet -2,0 --magnet 0,2",
      "--trace 0.5,-0.5 --trace 3e38,3e38",
      "A: gray, stopped away from every magnet\nswing B: white, not settled after 2,000 steps",
    ),
    (
      "--magnet 0,0 --magnet 0.5,0 --magnet 1,0 --friction 0.1",
      "--trace -2,2",
      "A: yellow after 1,186 steps",
    ),
    ("--steps 1", "--trace 1,1", "A: white, not settled after 1 step"),
    ("--steps 1000000", "--trace 1,1", "A: yellow after 514 steps"),
  )
  with_tool(() => {
    command = "out.png --width 50 --height 50 {options}"
    legend = run_command(command).stderr
    expect run_command("{command} {traced}")
      == CommandResult { stderr: "{legend}swing {endings}\n" }
  })
}

test "the first trace is black, and the second is cream" with scenarios {
  with_tool(() => {
    // The pixels are 0.1 apart, and the swings start at columns 10 and 50 of row 10.
    _ = run_command("out.png --width 60 --height 60 --steps 0 --trace -1.95,1.95 --trace 2.05,1.95")
    pixels = saved_poster().pixels
    expect pixels[610] == [0, 0, 0] and pixels[650] == [255, 248, 220]
  })
}

test "chosen colors go to the magnets in order, and are named by their digits" with scenarios {
  (options, legend) = each(
    (
      "--trace 0,1 --trace 1,1 --color 0072B2",
      """
        0072b2  32.50%  magnet at 0.00, 1.00
        yellow  33.75%  magnet at 0.87, -0.50
        teal    33.75%  magnet at -0.87, -0.50
        gray     0.00%  stopped away from every magnet
        white    0.00%  not settled after 2,000 steps
        swing A: 0072b2 after 0 steps
        swing B: yellow after 514 steps
        """,
    ),
    (
      "--magnet 2,0 --magnet -2,0 --magnet 0,2 --trace 0.5,-0.5 --trace 4,2.5"
        + " --color 009e73 --color d55e00",
      """
        009e73   4.75%  magnet at 2.00, 0.00
        d55e00   4.75%  magnet at -2.00, 0.00
        teal    19.50%  magnet at 0.00, 2.00
        gray    71.00%  stopped away from every magnet
        white    0.00%  not settled after 2,000 steps
        swing A: gray, stopped away from every magnet
        swing B: d55e00 after 732 steps
        """,
    ),
    (
      "--magnets 8 --color e69f00 --color 56b4e9 --color 009e73 --color f0e442"
        + " --color 0072b2 --color d55e00 --color cc79a7 --color 882255",
      """
        e69f00  11.75%  magnet at 0.00, 1.00
        56b4e9  13.50%  magnet at 0.71, 0.71
        009e73  11.50%  magnet at 1.00, 0.00
        f0e442  13.50%  magnet at 0.71, -0.71
        0072b2  11.50%  magnet at 0.00, -1.00
        d55e00  13.50%  magnet at -0.71, -0.71
        cc79a7  11.50%  magnet at -1.00, 0.00
        882255  13.25%  magnet at -0.71, 0.71
        gray     0.00%  stopped away from every magnet
        white    0.00%  not settled after 2,000 steps
        """,
    ),
    (
      "--plain --steps 500 --color ff5c46",
      """
        ff5c46  18.50%  magnet at 0.00, 1.00
        yellow  21.50%  magnet at 0.87, -0.50
        teal    21.50%  magnet at -0.87, -0.50
        gray     0.00%  stopped away from every magnet
        white   38.50%  not settled after 500 steps
        """,
    ),
  )
  with_tool(() => {
    expect run_command("out.png --width 20 --height 20 {options}")
      == CommandResult { stderr: "{legend}\n" }
  })
}

test "a chosen color is that of its magnet's shortest swings" with scenarios {
  with_tool(() => {
    _ = run_command("out.png --width 3 --height 4 --magnets 2 --steps 0 --color 0072b2")
    pixels = saved_poster().pixels
    expect pixels[3..8] == [white, [0, 114, 178], white, white, [255, 214, 92]]
  })
}

// Options that are refused

test "a number that's out of range is refused" with scenarios {
  with_tool(() => {
    expect_refused("--magnets 0", "--magnets: has to be from 1 to 8")
    expect_refused("--magnets 9", "--magnets: has to be from 1 to 8")
    expect_refused("--friction -1", "--friction: can't be negative")
    expect_refused("--friction nan", "--friction has to be a number")
    expect_refused("--friction 1e39", "--friction")
    expect_refused("--steps -1", "--steps")
    expect_refused("--center 0,nan", "--center")
    expect_refused("--center 1e39,0", "--center")
    expect_refused("--zoom inf", "--zoom has to be a number")
    expect_refused("--zoom 1e999", "--zoom has to be a number")
    expect_refused("--zoom 0", "--zoom: has to be above 0")
  })
}

test "magnets that make no sense are refused" with scenarios {
  with_tool(() => {
    for point in ["1", "1,", "1,2,3", "a,b", "nan,0", "0,1e39"] {
      expect_refused("--magnet {point}", "has to be two numbers, such as 0.5,-1")
    }

    expect_refused("--magnet 1,1 ".repeat(9), "there are colors for only 8 magnets")
    expect_refused("--magnet 1,1 --magnets 3", "give --magnets or --magnet, but not both")
  })
}

test "a third trace is refused, and so is one with too many steps" with scenarios {
  with_tool(() => {
    expect_refused("--trace 1,1 --trace 2,1 --trace 2,2", "--trace can be given only twice")
    expect_refused("--trace 1,1 --steps 1000001", "--trace needs --steps of 1,000,000 or fewer")
    expect_refused("--trace nan,1", "--trace")
  })
}

test "a key is refused if the picture is too small for it" with scenarios {
  with_tool(() => {
    expect_refused("--key --height 511", "--key needs a width and a height of at least 512")
    expect_refused("--key --width 511", "--key needs a width and a height of at least 512")
  })
}

test "a bad title is refused, and so is one without a key" with scenarios {
  with_tool(() => {
    for title in ["", "x".repeat(61), "café", "a\u{1f}b", "a\u{7f}"] {
      expect_refused(
        "--key --title={title}",
        "--title: has to be 1 to 60 printable ASCII characters",
      )
    }

    expect_refused("--title Chaos", "--title needs --key")
    expect_accepted("--key --title {"~".repeat(60)}")
  })
}

test "a color that isn't six digits is refused, and so is one with no magnet" with scenarios {
  with_tool(() => {
    for color in ["", "0072b", "0072bg", "0072", "0072b2ff", "#0072b2", "0x72b2", "+072b2", "ééé"] {
      expect_refused("--color={color}", "--color")
    }

    three = "--color 0072b2 --color e69f00 --color cc79a7"
    expect_refused("--magnets 2 {three}", "--color cc79a7 has no magnet")
    expect_refused("--magnet 1,1 {three}", "--color e69f00 has no magnet")
    expect_refused("{three} --color 882255", "--color 882255 has no magnet")
    expect_refused("--magnets 8 {"{three} ".repeat(3)}", "--color cc79a7 has no magnet")
  })
}

test "a color that could be taken for something else is refused" with scenarios {
  (colors, message) = each(
    ("FFFFFF", "ffffff is, or fades to, the poster's own white"),
    ("c8c8c8", "c8c8c8 is, or fades to, the poster's own gray"),
    ("0072b2 --color cccccc", "cccccc is, or fades to, the poster's own gray"),
    ("000000", "000000 is, or fades to, the poster's own black"),
    ("fff8dc", "fff8dc is, or fades to, the poster's own cream"),
    ("0072b2 --color 0072B2", "0072b2 shares a shade with magnet 2, which is 0072b2"),
    (
      "0072b2 --color e69f00 --color 0072b3",
      "0072b2 shares a shade with magnet 3, which is 0072b3",
    ),
    ("2ed0be", "2ed0be shares a shade with magnet 3, which is teal"),
    ("61503c", "61503c shares a shade with magnet 2, which is yellow"),  // It's the darkest yellow.
  )
  with_tool(() => expect_refused("--color {colors}", "--color {message}"))
}

// The limit on a side

test "a side that's out of range is refused, by the option that's at fault" with scenarios {
  (range, too_tall) =
    ("has to be from 1 to 1,000,000", "would make the file over 1,000,000 pixels tall")
  with_tool(() => {
    expect_refused("--width 0", "--width: {range}")
    expect_refused("--width 1000001 --height 1 --steps 0", "--width: {range}")
    expect_refused("--width 1 --height 1000001 --steps 0", "--height: {range}")
    expect_refused("--height 2147483648", "--height: {range}")
    expect_refused("--key --width 512 --height 999900 --steps 0", "--key {too_tall}")
    expect_refused("--key --height 999831", "--key {too_tall}")
    expect_accepted("--key --height 999830")
  })
}

test "a size is accepted just when neither side of the file is over 1,000,000" (
  shorter: u16,
  nudge: Nudge,
  has_key: Bool,
) with scenarios {
  side = 512 + Int(shorter)
  (width, height) = each(
    (1_000_000 + nudge, side),
    (side, 1_000_000 + nudge),
    (side, 1_000_000 - side / 3 + nudge),
    (1_000_000, 750_000 + nudge),
  )
  (key, strip_height) = if has_key { ("--key", min(width, height) / 3) } else { ("", 0) }
  options = "--width {width} --height {height} {key}"
  with_tool(() => {
    if max(width, height + strip_height) <= 1_000_000 {
      expect_accepted(options)
    } else {
      expect_refused(options, "1,000,000")
    }
  })
}

// The limit on the zoom

test "a zoom is refused once it's too deep for the size and center" with scenarios {
  with_tool(() => {
    for zoom in ["50000", "1e6", "1e8"] {
      expect_refused(
        "--magnets 4 --center 2,2 --zoom {zoom}",
        "--zoom is too deep for this size and center",
      )
    }

    small = "out.png --width 20 --height 20"
    expect run_command("{small} --zoom 1e8").exit_code == 0
    outcome = run_command("{small} --magnets 4 --center 2,2 --zoom 1250000")
    shares = """
      red     48.75%  magnet at 0.00, 1.00
      yellow  47.00%  magnet at 1.00, 0.00
      teal     2.75%  magnet at 0.00, -1.00
      blue     1.50%  magnet at -1.00, 0.00
      """
    expect outcome.exit_code == 0 and outcome.stderr.starts_with(shares)
  })
}

test "a poster is refused just when two pixels would have one release point" (
  width: Few,
  height: Few,
  x: Few,
  y: Few,
  eighths: Eighths,
) with scenarios {
  center = Point { x: centers[x - 1], y: centers[y - 1] }

  // Pixels are about as far apart as the floats near one coordinate, or so far that many overflow.
  gap = max(each(F64(center.x), F64(center.y), 1e46).abs() / 2.0.powi(23), 2.0.powi(-149))
  zoom = 6.0 / F64(min(width, height)) / (gap * F64(eighths) / 8.0)
  frame = View { width, height, center, zoom }
  points = List.filled_by(width * height, pixel => frame.release_point(pixel))
  finite = points.filter(point => point.x.is_finite() and point.y.is_finite())
  options = "--width {width} --height {height} --center {center} --zoom {zoom} --steps 0"
  with_tool(() => {
    if finite.any(point => finite.count(other => other == point) > 1) {
      expect_refused(options, "--zoom")
    } else {
      expect run_command("out.png {options}").exit_code == 0
      for pixel, color in saved_poster().pixels {
        expect finite.has(points[pixel]) or color == white
      }
    }
  })
}

// Saving

test "a poster that can't be saved is reported before any work is done" with scenarios {
  with_tool(() => {
    expect run_command("nowhere/out.png --width 100000 --height 100000") == CommandResult {
      exit_code: 1,
      stderr: "magnet-poster: \"nowhere/out.png\": no such file or folder\n",
    }
  })
}

test "a run that fails says why, and writes nothing" with scenarios {
  (path, options, exit_code, reason) = each(
    (
      "out.png",
      "--color 2ed0be",
      2,
      "--color 2ed0be shares a shade with magnet 3, which is teal (see --help)",
    ),
    ("out.png", "--title Chaos", 2, "--title needs --key (see --help)"),
    (
      "out.png",
      "--center 2,2 --zoom 1e8 --color ffffff",
      2,
      "--zoom is too deep for this size and center (see --help)",
    ),
    ("nowhere/out.png", "", 1, "\"nowhere/out.png\": no such file or folder"),
  )
  with_tool(() => {
    expect run_command("{path} {options}")
      == CommandResult { exit_code, stderr: "magnet-poster: {reason}\n" }
    expect read_file_bytes(path) is none
  })
}

test "whatever fails, the poster is the old one or the new one" with scenarios {
  with_tool(() => check_all_or_nothing("old.png --width 2 --height 2 --steps 5"))
}
