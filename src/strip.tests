import ./samples

fn entry(size: Int, sample: Sample? = none) -> Entry {
  Entry { sample, text: "W,_Q".repeat(size).first_bytes(size) }
}

test "nothing overlaps, is cut off or is left out" {
  (width, height) = each((512, 512), (512, 9000), (1500, 513), (701, 650))
  view = View { width, height, center: samples.origin, zoom: 1.0 }
  swatches = List.filled(each(1, 10), entry(17, :swatch(1)))
  rows: List<Row> = [
    [entry(50)],
    swatches,
    [entry(each(9, 70), :line(:a)), entry(40, :line(:b))],
    [],
  ]
  drawn = lay_out(view, entry(each(1, 29, 60)).text, rows)
  expect drawn.size == 2 + 2 * (swatches.size + 2)
  samples.expect_apart(drawn, width, min(width, height) / 3)
}

test "a row is wrapped between entries, only when it has to be" {
  (font, row) = (Font { size: 6 }, List.filled(3, entry(4)))
  expect wrapped([row], font, 95).map(line => line.size) == [3]
  expect wrapped([row], font, 94).map(line => line.size) == [2, 1]
  expect wrapped([row], font, 1).map(line => line.size) == [1, 1, 1]
}
