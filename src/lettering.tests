const printable: List<Text> = List.filled_by(95, i => "{Char(u8(32 + i))}")

// The columns and rows that are inked, counted from the text's top left.
fn inked(text: Str, font: Font) -> List<(Int, Int)> {
  (width, height) = (font.width_of(text.size) + 10, font.line_height() + 10)
  var inks = List.filled(width * height, u8(0)), found = List<(Int, Int)>()
  marks.draw([font.write(text, 5, 5)], width, 0, edit inks)
  for pixel, ink in inks {
    if ink != 0 { found.push((pixel % width - 5, pixel / width - 5)) }
  }

  found
}

test "no two characters look alike, apart from a letter and its capital" {
  font = Font { size: each(6, 7, 8, 9, 12, 30) }
  expect Set.of(printable.map(text => inked(text, font))).size == 95 - 26
  expect inked("jazz", font) == inked("JAZZ", font) and inked(" ", font).is_empty()
}

test "no character touches its neighbors, or the next line" {
  font = Font { size: each(6..40) }
  expect font.width_of(1) < font.advance()
  for text in printable {
    for (x, y) in inked(text, font) {
      expect 0 <= x < font.width_of(1) and 0 <= y < font.line_height() - 1
    }
  }
}

test "small letters are crisp" {
  found = inked("Hot80", Font { size: 6 })
  rows = List.filled_by(
    7,
    y => List.filled_by(29, x => if found.has((x, y)) { "#" } else { "." }).join(""),
  )
  expect rows.join("\n") == """
    #...#..###..#####..###...###.
    #...#.#...#...#...#...#.#...#
    #...#.#...#...#...#...#.#...#
    #####.#...#...#....###..#.#.#
    #...#.#...#...#...#...#.#.#.#
    #...#.#...#...#...#...#.#...#
    #...#..###....#....###...###.
    """
}
