import ./samples { at, square }

type Tiny = Int where 1 <= it <= 9

// Paints both ways, from `first` to the end of the view.
fn expect_plain_inks(toy: Desk, view: View, first: Int) {
  var inks = List.filled(view.pixel_count() - first, u8(255)), expected = copy inks
  side_by_side(toy, view, first, edit inks)
  plainly(toy, view, first, edit expected)
  expect inks == expected
}

test "any run of pixels is painted side by side as it is plainly" (
  width: Tiny,
  height: Tiny,
  magnets: desk.MagnetCount,
  skipped: u8,
) {
  toy = Desk(desk.ring(magnets), friction: 0.5, max_steps: 250)
  frame = View { width, height, center: at(0.3, 0.1), zoom: 1.5 }
  expect_plain_inks(toy, frame, first: Int(skipped) % frame.pixel_count())
}

test "a run of pixels that fills the carousel many times is painted as it is plainly" {
  toy = Desk(desk.ring(each(2, 5)), friction: 0.2, max_steps: each(8, 120))
  frame = View { width: 75, height: 20, center: at(0.0, 0.3), zoom: 2.5 }
  expect_plain_inks(toy, frame, first: 0)
}

test "so is one whose bobs pause without settling, or are too far out for the carousel" {
  crowded = Desk([at(0.0, 0.0), at(0.5, 0.0), at(1.0, 0.0)], friction: 0.2, max_steps: 300)
  (toy, frame) = each((crowded, square(8, 2.5)), (samples.usual.with_limit(1), square(50, 1e-8)))
  expect_plain_inks(toy, frame, first: 0)
}
