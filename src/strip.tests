import ./desk { Point }

fn entry(size: Int, sample: Sample? = none) -> Entry {
  Entry { sample, text: "W,_Q".repeat(size).first_bytes(size) }
}

// Each mark shows, keeps clear of the strip's edges, and shares no pixel with another.
pub fn expect_apart(drawn: [Mark], view: View) {
  (width, height) = (view.width, height_for(view.width, view.height))
  var is_taken = List.filled(width * height, false)
  for mark in drawn {
    var inks = List.filled(width * height, u8(255))
    marks.draw([mark], width, 0, edit inks)
    expect inks.any(ink => ink != 255)
    for pixel, ink in inks {
      if ink == 255 { continue }
      expect not is_taken[pixel]
        and 2 < pixel % width < width - 3
        and 2 < pixel / width < height - 3
      is_taken[pixel] = true
    }
  }
}

test "nothing overlaps, is cut off or is left out" {
  (width, height) = each((512, 512), (512, 9000), (1500, 513), (701, 650))
  view = View { width, height, center: Point { x: 0.0, y: 0.0 }, zoom: 1.0 }
  swatches = List.filled(each(1, 10), entry(17, :swatch(1)))
  rows: List<Row> = [
    [entry(50)],
    swatches,
    [entry(each(9, 70), :line(:a)), entry(40, :line(:b))],
    [],
  ]
  drawn = lay_out(view, entry(each(1, 29, 60)).text, rows)
  expect drawn.size == 2 + 2 * (swatches.size + 2)
  expect_apart(drawn, view)
}

test "a row is wrapped between entries, only when it has to be" {
  (font, row) = (Font { size: 6 }, List.filled(3, entry(4)))
  expect wrapped([row], font, 95).map(line => line.size) == [3]
  expect wrapped([row], font, 94).map(line => line.size) == [2, 1]
  expect wrapped([row], font, 1).map(line => line.size) == [1, 1, 1]
}
