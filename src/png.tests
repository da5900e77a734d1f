import ./decoders { Picture, read_png }

type Small = Int where 1 <= it <= 20

const colors: List<[u8; 3]> = [[1, 2, 3], [40, 50, 60], [255, 0, 128]]

test "a picture reads back, however it was cut into pieces" (
  width: Small,
  height: Small,
  piece_size: Small,
  seed: u8,
) {
  pixels = List.filled_by(width * height, i => u8((i * i + seed) / 50 % 3))
  var file = List<u8>()
  var writer = start(width, height, colors, edit file)
  for piece in pixels.chunks(piece_size) { writer.add(piece, edit file) }
  writer.finish(edit file)
  expect read_png(file) == Picture { width, height, pixels: pixels.map(index => colors[index]) }
}
