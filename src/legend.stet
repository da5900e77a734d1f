// Says in words who won how much of a poster, for the terminal and for the strip.
import ./desk { Desk }
import ./palette { Palette }
import ./strip { Entry, Row }
import ./tally { Tally }
import ./traces { Trace }
import ./view { View }

pub data Legend { toy: read Desk, view: View, palette: read Palette, traced: [Trace], tally: Tally }

// A line for each color, with the share of the poster that it covers, and one for each trace.
pub fn Legend.text(self) -> Text {
  var lines = List<Text>()
  for index, magnet in @toy.magnets {
    meaning = "magnet at {coordinate(magnet.x)}, {coordinate(magnet.y)}"
    lines.push(@line(@palette.hues[index], @tally.won[index], meaning))
  }

  lines.push(@line(palette.stopped_hue, @tally.stopped, stopped_meaning))
  lines.push(@line(palette.unsettled_hue, @tally.unsettled, @unsettled_meaning()))
  for swing in @traced {
    lines.push("swing {swing.label.letter}: {@ending(swing.outcome)}")
  }

  lines.join("\n")
}

fn Legend.ending(self, outcome: desk.Outcome) -> Text {
  match outcome {
    :settled(magnet, steps) => "{@palette.hues[magnet].name} after {step_count(steps)}"
    :stopped => "{palette.stopped_hue.name}, {stopped_meaning}"
    :unsettled => "{palette.unsettled_hue.name}, {@unsettled_meaning()}"
  }
}

const stopped_meaning = "stopped away from every magnet"

fn Legend.unsettled_meaning(self) -> Text { "not settled after {step_count(@toy.max_steps)}" }

fn step_count(steps: Int) -> Text { steps.with_noun("step", "steps") }

fn Legend.line(self, hue: palette.Hue, pixels: Int, meaning: Str) -> Text {
  "{hue.name.pad_end(6)} {@share(pixels).pad_start(7)}  {meaning}"
}

fn Legend.share(self, pixels: Int) -> Text {
  percent = 100.0 * F64(pixels) / F64(@view.pixel_count())
  "{percent.to_fixed(2)}%"
}

// What the strip says below its title.
pub fn Legend.strip_rows(self) -> List<Row> {
  winners = List.filled_by(@toy.magnets.size, magnet => {
    @swatch(:settled(magnet, 0), "Magnet {magnet + 1}: {@share(@tally.won[magnet]).pad_start(6)}")
  })

  var others = Row()
  if @tally.stopped > 0 {
    others.push(@swatch(:stopped, "{stopped_meaning}: {@share(@tally.stopped)}"))
  }

  if @tally.unsettled > 0 {
    others.push(@swatch(:unsettled, "{@unsettled_meaning()}: {@share(@tally.unsettled)}"))
  }

  swings = @traced.map(swing => Entry {
    sample: :line(swing.label),
    text: "Swing {swing.label.letter} from {swing.start.x}, {swing.start.y}",
  })

  settings = [
    "Friction {@toy.friction}",
    "Steps {Int(@toy.max_steps).with_commas()}",
    "Center {@view.center.x}, {@view.center.y}",
    "Zoom {@view.zoom}",
  ]
  [
    [Entry { text: "Each point is colored by where a pendulum released" }],
    [Entry { text: "there stops, and longer swings are darker." }],
    winners,
    others,
    swings,
    settings.map(text => Entry { text }),
  ]
}

fn Legend.swatch(self, outcome: desk.Outcome, text: Str) -> Entry {
  Entry { sample: :swatch(palette.ink(outcome, @toy.friction)), text }
}

// Adding 0 turns a rounded -0 into 0.
fn coordinate(value: F32) -> Text { (value.round_to(2) + 0.0).to_fixed(2) }
