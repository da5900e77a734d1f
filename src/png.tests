import random
import ./decoders { Picture, read_png }

type Small = Int where 1 <= it <= 20

const colors: List<[u8; 3]> = [[1, 2, 3], [40, 50, 60], [255, 0, 128]]

fn stretch_of(width: Side, first: Int, pixels: [u8]) -> Stretch {
  var stretch = Stretch.new()
  stretch.set(3, 1, [2, 1, 2, 2, 2, 1])  // Nothing may be left of what it held before.
  stretch.set(width, first, pixels)
  stretch
}

test "a picture reads back, however it was cut into pieces" (
  width: Small,
  height: Small,
  piece_size: Small,
  seed: u8,
) {
  pixels = List.filled_by(width * height, i => u8((i * i + seed) / 50 % 3))
  var file = List<u8>()
  var writer = start(width, height, colors, edit file)
  for first in 0..pixels.size by piece_size {
    writer.add(
      [stretch_of(width, first, pixels[first..].first_items(piece_size))],
      bytes => file.extend(bytes),
    )
  }

  writer.finish(edit file)
  expect read_png(file) == Picture { width, height, pixels: pixels.map(index => colors[index]) }
}

// Compresses a chunk's pixels a row at a time, with no stretches.
fn Writer.add_plainly(edit self, pixels: [u8], edit out: List<u8>) {
  var data = List<u8>(), at = 0
  while at < pixels.size {
    column = (@pixels_written + at) % @width
    if column == 0 { @compressor.add([0], edit data) }
    end = min(at + @width - column, pixels.size)
    @compressor.add(pixels[at..end], edit data)
    at = end
  }

  @pixels_written += pixels.size
  put_chunk("IDAT", data, edit out)
}

test "the file is the same however a chunk was cut into stretches" (
  width: Small,
  height: Small,
  seed: u32,
) {
  var rng = random.new(seed)
  pixels = List.filled_by(width * height, i => u8((i * i + seed) / 500 % 3))
  var file = List<u8>(), plain_file = List<u8>(), at = 0
  var writer = start(width, height, colors, edit file)
  var plain_writer = start(width, height, colors, edit plain_file)
  while at < pixels.size {
    var stretches = List<Stretch>()
    first = at
    for _ in 0..=rng.below(6) {
      end = min(at + rng.below(3 * width), pixels.size)
      stretches.push(stretch_of(width, at, pixels[at..end]))
      at = end
    }

    writer.add(stretches, bytes => file.extend(bytes))
    plain_writer.add_plainly(pixels[first..at], edit plain_file)
  }

  writer.finish(edit file)
  plain_writer.finish(edit plain_file)
  expect file == plain_file
}
