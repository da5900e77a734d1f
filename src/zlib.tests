import random
import ./decoders { inflate }

fn compressed(pieces: [List<u8>]) -> List<u8> {
  var compressor = Compressor.new(), out = List<u8>()
  for piece in pieces { compressor.add(piece, edit out) }
  compressor.finish(edit out)
  expect out == plainly_compressed(pieces)
  out
}

fn plainly_compressed(pieces: [List<u8>]) -> List<u8> {
  var compressor = PlainCompressor {}, out = List<u8>()
  for piece in pieces { compressor.add(piece, edit out) }
  compressor.finish(edit out)
  out
}

test "short streams are what zlib itself writes" {
  expect compressed([]) == [0x78, 0x01, 0x03, 0x00, 0, 0, 0, 1]
  expect compressed([['a']]) == [0x78, 0x01, 0x4b, 0x04, 0x00, 0, 0x62, 0, 0x62]
}

test "every byte, and a run of every size, reads back" {
  for size in 0..600 {
    run = List.filled(size, u8.wrap(size))
    expect inflate(compressed([run])) == run
  }
}

test "any pieces read back as one" (runs: List<List<(u8, u8)>>) {
  pieces = runs.map(piece => piece.flat_map(((byte, size)) => List.filled(size, byte)))
  expect inflate(compressed(pieces)) == pieces.flatten()
}

test "a part makes the same stream as its pieces, wherever it goes" (
  before: List<List<u8>>,
  inside: List<List<u8>>,
  after: List<List<u8>>,
) {
  var compressor = Compressor.new(), part = Part.new(), out = List<u8>()
  for piece in inside { part.add(piece) }
  for piece in before { compressor.add(piece, edit out) }
  compressor.append(part, edit out)
  for piece in after { compressor.add(piece, edit out) }
  compressor.finish(edit out)
  expect out == plainly_compressed(before + inside + after)
}

test "a long run takes little room" { expect compressed([List.filled(10_000, u8(7))]).size < 80 }

test "short runs of a few bytes, like a poster's, read back" (seed: u32) {
  var rng = random.new(seed), piece = List<u8>()
  for _ in 0..rng.below(200) { piece.grow_by(rng.below(5), u8(rng.below(3) * 100)) }
  expect inflate(compressed([piece, piece])) == piece + piece
}

test "a run may start or end anywhere near the edge of a block" {
  size = each(3, 4, 5, 300)
  for start in block_size - 5..block_size + 2 {
    var piece = List.filled_by(block_size + 400, i => u8(i % 2))
    piece[start..start + size].fill(9)
    expect inflate(compressed([piece])) == piece
  }
}

test "the checksum's sums don't overflow, and the longest codes have room" {
  piece = List.filled_by(3 * block_size + 5, i => u8(255 - i % 2))
  expect inflate(compressed([piece])) == piece
}

// The plain version goes a byte at a time. The real one has to write the same stream.
type PlainCompressor {
  bits: u64 = 0x3_01_78,
  bit_count: Int = 19,

  adler_low: Int = 1,
  adler_high: Int = 0,
}

fn PlainCompressor.add(edit self, data: [u8], edit out: List<u8>) {
  for byte in data {
    @adler_low = (@adler_low + byte) % adler_modulus
    @adler_high = (@adler_high + @adler_low) % adler_modulus
  }

  var at = 0
  while at < data.size {
    var run = 0
    while at > 0 and run < max_run and at + run < data.size and data[at + run] == data[at - 1] {
      run += 1
    }

    if run >= min_run {
      @put_run(run, edit out)
      at += run
    } else {
      @put_symbol(data[at], edit out)
      at += 1
    }
  }
}

fn PlainCompressor.finish(edit self, edit out: List<u8>) {
  @put_symbol(end_of_block, edit out)
  @put_bits(0, (8 - @bit_count) % 8, edit out)
  out.put_be16(u16(@adler_high))
  out.put_be16(u16(@adler_low))
}

// Repeats the last byte `size` times.
fn PlainCompressor.put_run(edit self, size: Int, edit out: List<u8>) {
  require min_run <= size <= max_run

  if size == max_run {
    @put_symbol(285, edit out)
  } else {
    // The symbol gives the top three bits of the excess, and the rest follow it.
    excess = u8(size - min_run)
    extra_bits = max(Int(excess.bit_width()) - 3, 0)
    @put_symbol(257 + 4 * extra_bits + Int(excess >> extra_bits), edit out)
    @put_bits(u64(excess) % (u64(1) << extra_bits), extra_bits, edit out)
  }

  @put_bits(0, 5, edit out)  // The code for a distance of 1
}

fn PlainCompressor.put_symbol(edit self, symbol: Symbol, edit out: List<u8>) {
  code = fixed_code(symbol)
  @put_bits(u64(code.bits), code.size, edit out)
}

fn PlainCompressor.put_bits(edit self, bits: u64, count: Int, edit out: List<u8>) {
  @bits |= bits << @bit_count
  @bit_count += count
  while @bit_count >= 8 {
    out.push(u8.wrap(@bits))
    @bits >>= 8
    @bit_count -= 8
  }
}
