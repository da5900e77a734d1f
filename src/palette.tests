const colors = usual.colors()

test "no two inks have the same color" {
  expect colors.size == 250
  expect Set.of(colors).size == colors.size
}

test "a swing that never settled is white, and one that stopped is gray" {
  expect colors[ink(:stopped, 0.2)] == [200, 200, 200]
  expect colors[ink(:unsettled, 0.2)] == [255, 255, 255]
}

test "the shortest swing has its magnet's own color" {
  for magnet, hue in usual.hues { expect colors[ink(:settled(magnet, 0), 0.2)] == hue.rgb }
}

fn brightness(magnet: MagnetIndex, steps: u32, friction: Friction) -> Int {
  colors[ink(:settled(magnet, steps), friction)].sum(channel => Int(channel))
}

test "a longer swing is never brighter" (magnet: MagnetIndex, a: u16, b: u16) {
  expect brightness(magnet, max(a, b), 0.2) <= brightness(magnet, min(a, b), 0.2)
}

test "the longest swing is dark, but not black" {
  for magnet in 0..usual.hues.size { expect 150 < brightness(magnet, u32.max_value(), 0.2) < 260 }
}

test "each ink is counted for its own magnet, and no other" {
  for an_ink in 0..=255 {
    for magnet in 0..desk.max_magnets {
      expect count_won([u8(an_ink)], magnet) == Int((an_ink - 1).floor_div(31) == magnet)
    }
  }
}

fn hues_of(texts: [Str]) -> List<Hue> {
  texts.map(text => Hue.read(text) else panic("it's a color"))
}

test "with no chosen colors, any number of magnets have the usual ones" {
  expect Palette([], each(1..=desk.max_magnets)).colors() == colors
}

test "a usual color fades the same way when it's chosen" {
  expect Palette(hues_of(["ff5c46"]), 3).colors() == colors
  swapped = Palette(hues_of(["ffd65c", "ff5c46"]), 3).colors()
  expect swapped == colors[..1] + colors[32..63] + colors[1..32] + colors[63..]
}

test "the usual color of a magnet that isn't there is free" {
  blue = hues_of(["5888ff"])
  expect Palette(blue, 3).hues.map(hue => hue.name) == ["5888ff", "yellow", "teal"]
  expect Palette(blue, 4) fails :taken(_, _, 3)
}

test "a color that's only near another is allowed" {
  chosen = hues_of(["fefefe", "000001", "c8c8c9", "fff8dd", "0072b2", "0072b6", "100c2c"])
  expect Palette(chosen, 7).hues == chosen
}
