import ./decoders { inflate }

fn compressed(pieces: [List<u8>]) -> List<u8> {
  var compressor = Compressor.new(), out = List<u8>()
  for piece in pieces { compressor.add(piece, edit out) }
  compressor.finish(edit out)
  out
}

test "short streams are what zlib itself writes" {
  expect compressed([]) == [0x78, 0x01, 0x03, 0x00, 0, 0, 0, 1]
  expect compressed([['a']]) == [0x78, 0x01, 0x4b, 0x04, 0x00, 0, 0x62, 0, 0x62]
}

test "every byte, and a run of every size, reads back" {
  for size in 0..600 {
    run = List.filled(size, u8.wrap(size))
    expect inflate(compressed([run])) == run
  }
}

test "any pieces read back as one" (runs: List<List<(u8, u8)>>) {
  pieces = runs.map(piece => piece.flat_map(((byte, size)) => List.filled(size, byte)))
  expect inflate(compressed(pieces)) == pieces.flatten()
}

test "a long run takes little room" { expect compressed([List.filled(10_000, u8(7))]).size < 80 }
