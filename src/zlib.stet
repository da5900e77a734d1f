// Writes a zlib stream (RFC 1950 and 1951) a piece at a time. It's one block with DEFLATE's fixed
// codes, and it only shortens runs of one byte, which is what a poster's flat areas are made of.

const min_run = 3
const max_run = 258
const end_of_block = 256
const adler_modulus = 65_521

type Symbol = Int where 0 <= it <= 285

pub type Compressor {
  // Bits that don't yet fill a byte, lowest first. At first they're the headers: 78 01 for zlib,
  // and then 1 and 01 for a last block with fixed codes.
  bits: u64 = 0x3_01_78,
  bit_count: Int = 19,

  adler_low: Int = 1,
  adler_high: Int = 0,
}

pub fn Compressor.new() -> Compressor { Compressor {} }

pub fn Compressor.add(edit self, data: [u8], edit out: List<u8>) {
  for byte in data {
    @adler_low = (@adler_low + byte) % adler_modulus
    @adler_high = (@adler_high + @adler_low) % adler_modulus
  }

  var at = 0
  while at < data.size {
    var run = 0
    while at > 0 and run < max_run and at + run < data.size and data[at + run] == data[at - 1] {
      run += 1
    }

    if run >= min_run {
      @put_run(run, edit out)
      at += run
    } else {
      @put_symbol(data[at], edit out)
      at += 1
    }
  }
}

pub fn Compressor.finish(edit self, edit out: List<u8>) {
  @put_symbol(end_of_block, edit out)
  @put_bits(0, (8 - @bit_count) % 8, edit out)
  out.put_be16(u16(@adler_high))
  out.put_be16(u16(@adler_low))
}

// Repeats the last byte `size` times.
fn Compressor.put_run(edit self, size: Int, edit out: List<u8>) {
  require min_run <= size <= max_run

  if size == max_run {
    @put_symbol(285, edit out)
  } else {
    // The symbol gives the top three bits of the excess, and the rest follow it.
    excess = u8(size - min_run)
    extra_bits = max(Int(excess.bit_width()) - 3, 0)
    @put_symbol(257 + 4 * extra_bits + Int(excess >> extra_bits), edit out)
    @put_bits(u64(excess) % (u64(1) << extra_bits), extra_bits, edit out)
  }

  @put_bits(0, 5, edit out)  // The code for a distance of 1
}

// A code's bits are in the order that they're sent, lowest first.
data Code { bits: u64, size: Int }

const fixed_codes: List<Code> = List.filled_by(286, symbol => fixed_code(symbol))

// RFC 1951, section 3.2.6
fn fixed_code(symbol: Symbol) -> Code {
  (code, size) = match symbol {
    0..=143 => (0x30 + symbol, 8)
    144..=255 => (0x190 + symbol - 144, 9)
    256..=279 => (symbol - 256, 7)
    else => (0xc0 + symbol - 280, 8)
  }

  var bits: u64 = 0
  for i in 0..size { bits = bits * 2 + u64((code >> i) & 1) }
  Code { bits, size }
}

fn Compressor.put_symbol(edit self, symbol: Symbol, edit out: List<u8>) {
  @put_bits(fixed_codes[symbol].bits, fixed_codes[symbol].size, edit out)
}

fn Compressor.put_bits(edit self, bits: u64, count: Int, edit out: List<u8>) {
  @bits |= bits << @bit_count
  @bit_count += count
  while @bit_count >= 8 {
    out.push(u8.wrap(@bits))
    @bits >>= 8
    @bit_count -= 8
  }
}
