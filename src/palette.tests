const colors = usual.colors()

test "no two inks have the same color" {
  expect colors.size == 250
  expect Set.of(colors).size == colors.size
}

test "a swing that never settled is white, and one that stopped is gray" {
  expect colors[ink(:stopped, 0.2)] == [200, 200, 200]
  expect colors[ink(:unsettled, 0.2)] == [255, 255, 255]
}

test "the shortest swing has its magnet's own color" {
  for magnet, hue in usual.hues { expect colors[ink(:settled(magnet, 0), 0.2)] == hue.rgb }
}

fn brightness(magnet: MagnetIndex, steps: u32, friction: Friction) -> Int {
  colors[ink(:settled(magnet, steps), friction)].sum(channel => Int(channel))
}

test "a longer swing is never brighter" (magnet: MagnetIndex, a: u16, b: u16) {
  expect brightness(magnet, max(a, b), 0.2) <= brightness(magnet, min(a, b), 0.2)
}

test "the longest swing is dark, but not black" {
  for magnet in 0..usual.hues.size { expect 150 < brightness(magnet, u32.max_value(), 0.2) < 260 }
}

test "each ink is counted for its own magnet, and no other" {
  for an_ink in 0..=255 {
    for magnet in 0..desk.max_magnets {
      expect count_won([u8(an_ink)], magnet) == Int((an_ink - 1).floor_div(31) == magnet)
    }
  }
}
