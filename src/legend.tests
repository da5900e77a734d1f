import ./desk { Point }
import ./samples { off_center }

fn rows_of(toy: Desk, view: View, traced: [Trace], tally: Tally) -> List<Row> {
  Legend { toy, view, palette: palette.usual, traced, tally }.strip_rows()
}

test "the key gives the shares, the traces and the settings" {
  toy = samples.usual
  traced: List<Trace> = [
    traces.follow(toy, :a, Point { x: 1.0, y: 1.0 }),
    traces.follow(toy, :b, Point { x: 1.001, y: -1.0 }),
  ]
  tally = Tally { won: [500_000, 0, 250_000, 0, 0, 0, 0, 0], stopped: 1, unsettled: 249_999 }
  entries = rows_of(toy, off_center(1000), traced, tally)[2..].flat_map(row => row)
  expect entries == [
    Entry { sample: :swatch(1), text: "Magnet 1: 50.00%" },
    Entry { sample: :swatch(32), text: "Magnet 2:  0.00%" },
    Entry { sample: :swatch(63), text: "Magnet 3: 25.00%" },
    Entry { sample: :swatch(249), text: "stopped away from every magnet: 0.00%" },
    Entry { sample: :swatch(0), text: "not settled after 2,000 steps: 25.00%" },
    Entry { sample: :line(:a), text: "Swing A from 1, 1" },
    Entry { sample: :line(:b), text: "Swing B from 1.001, -1" },
    Entry { text: "Friction 0.2" },
    Entry { text: "Steps 2,000" },
    Entry { text: "Center 0.125, -1.0001" },
    Entry { text: "Zoom 0.987654321" },
  ]
}

test "the key leaves out gray or white if no swing has it" {
  tally = Tally { stopped: each(0, 1), unsettled: each(0, 1) }
  rows = rows_of(samples.usual, off_center(512), [], tally)
  shown = rows.flat_map(row => row.filter_map(entry => entry.sample))
  expect shown.has(:swatch(249)) == (tally.stopped == 1)
  expect shown.has(:swatch(0)) == (tally.unsettled == 1)
}

test "the longest key fits on the smallest strips" {
  far = Point { x: -1e20, y: -1e20 }  // No F32 takes more characters to write.
  toy = Desk(desk.ring(8), friction: 1e20, max_steps: u32.max_value())
  traced = traces.Label.all.map(label => traces.follow(toy.with_limit(0), label, far))
  side = each(512, 513, 528, 540, 576)
  frame = View { width: side, height: side, center: far, zoom: 1.2345678901234567e-6 }
  tally = Tally { won: [side * side; 8], stopped: side * side, unsettled: side * side }
  rows = rows_of(toy, frame, traced, tally)
  samples.expect_apart(strip.lay_out(frame, "_".repeat(each(1, 60)), rows), side, side / 3)
}
