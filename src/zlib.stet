// Writes a zlib stream (RFC 1950 and 1951) a piece at a time. It's one block with DEFLATE's fixed
// codes, and it only shortens runs of one byte, which is what a poster's flat areas are made of.

const min_run = 3
const max_run = 258
const end_of_block = 256
const adler_modulus = 65_521

// Data is handled this much at a time, which keeps the checksum's sums within 32 bits.
const block_size = 4096

type Symbol = Int where 0 <= it <= 285
type BitCount = Int where 0 <= it < 32
type CodeSize = Int where 0 <= it <= 32

pub type Compressor {
  // Bits that don't yet fill a byte, lowest first. At first they're the headers: 78 01 for zlib,
  // and then 1 and 01 for a last block with fixed codes.
  bits: u64 = 0x3_01_78,
  bit_count: BitCount = 19,

  adler_low: Int = 1,
  adler_high: Int = 0,
}

pub fn Compressor.new() -> Compressor { Compressor {} }

pub fn Compressor.add(edit self, data: [u8], edit out: List<u8>) {
  for block in data.chunks(block_size) { @add_to_checksum(block) }

  var at: Size = 0
  while at < data.size { at = @put_block(data, at, edit out) }
}

// Data that's compressed ahead of its turn, as on another core, to be appended to a stream later.
pub type Part { compressor: Compressor, bytes: List<u8>, data_size: Size }

pub fn Part.new() -> Part {
  Part { compressor: Compressor { bits: 0, bit_count: 0, adler_low: 0 }, bytes: [], data_size: 0 }
}

// Empties it, and makes room for this much data, so that it needn't be moved as it grows.
pub fn Part.restart(edit self, data_size: Size) {
  @bytes.clear()
  @bytes.reserve_exact(max_compressed_size(data_size))
  self = Part { ..Part.new(), bytes: replace(edit @bytes, []) }
}

// No code has more than 9 bits for each byte that it stands for, except that a block's last code
// may be a run that goes past its end. That and the last store need the extra room.
pub fn max_compressed_size(data_size: Int) -> Int { data_size + data_size / 8 + 16 }

pub fn Part.add(edit self, data: [u8]) {
  @compressor.add(data, edit @bytes)
  @data_size += data.size
}

pub fn Part.bit_size(self) -> Int { 8 * @bytes.size + @compressor.bit_count }

// How many bytes will come out as parts with this many bits in all are appended.
pub fn Compressor.appended_size(self, bit_size: Int) -> Int {
  if bit_size == 0 { 0 } else { (@bit_count + bit_size) / 8 }
}

// This has the same effect as adding the part's data here.
pub fn Compressor.append(edit self, part: Part, edit out: List<u8>) {
  if part.data_size == 0 { return }
  @add_sums(part.compressor.adler_low, part.compressor.adler_high, part.data_size)

  var cursor = Cursor { at: out.size, bits: @bits, bit_count: @bit_count }
  out.grow_by(part.bytes.size + 16, 0)
  edit room = out[..]
  whole = part.bytes.size - part.bytes.size % 4
  for at in 0..whole by 4 {
    cursor.put(Code { bits: part.bytes.load_le32(at), size: 32 }, edit room)
  }

  for byte in part.bytes[whole..] { cursor.put(Code { bits: byte, size: 8 }, edit room) }
  cursor.put(Code { bits: u32(part.compressor.bits), size: part.compressor.bit_count }, edit room)
  out.truncate(cursor.at)
  (@bits, @bit_count) = (cursor.bits, cursor.bit_count)
}

pub fn Compressor.finish(edit self, edit out: List<u8>) {
  // The code for the end of the block is all zeros, like the padding after it.
  size = (@bit_count + fixed_code(end_of_block).size).ceil_div(8)
  out.extend(@bits.le_bytes()[..size])
  out.put_be16(u16(@adler_high))
  out.put_be16(u16(@adler_low))
}

// Each byte is added to the high sum once for itself, and once for each byte after it.
simd fn Compressor.add_to_checksum(edit self, block: [u8]) {
  require block.size <= block_size

  var low: u32 = 0, high: u32 = 0
  for i, byte in block {
    low += byte
    high += u32(byte) * u32(block.size - i)
  }

  @add_sums(low, high, block.size)
}

// Takes in the sums of `size` more bytes, which were counted from 0.
fn Compressor.add_sums(edit self, low: Int, high: Int, size: Size) {
  @adler_high = (@adler_high + @adler_low * (size % adler_modulus) + high) % adler_modulus
  @adler_low = (@adler_low + low) % adler_modulus
}

// Writes the codes that start in the block at `start`, and returns where the last of them ends.
fn Compressor.put_block(edit self, data: [u8], start: Size, edit out: List<u8>) -> Size {
  end = min(start + block_size, data.size)
  var cursor = Cursor { at: out.size, bits: @bits, bit_count: @bit_count }
  out.grow_by(max_compressed_size(end - start), 0)
  edit room = out[..]
  var at: Size = start
  while at < end {
    if starts_run(data, at) {
      size = run_size(data, at)
      cursor.put(run_codes[size - min_run], edit room)
      at += size
    } else {
      cursor.put(literal_codes[data[at]], edit room)
      at += 1
    }
  }

  out.truncate(cursor.at)
  (@bits, @bit_count) = (cursor.bits, cursor.bit_count)
  at
}

// Whether the byte before `at` is repeated at least min_run times.
inline fn starts_run(data: [u8], at: Size) -> Bool {
  0 < at <= data.size - min_run and data.load_le32(at - 1) == u32(data[at]) * 0x0101_0101
}

// How many times the byte at `start` comes in a row, up to max_run.
inline fn run_size(data: [u8], start: Size) -> Size {
  end = min(start + max_run, data.size)
  eight_times = u64(data[start]) * 0x0101_0101_0101_0101
  var at = start
  while at + 8 <= end {
    difference = data.load_le64(at) ^ eight_times
    if difference != 0 { return at + difference.trailing_zeros() / 8 - start }
    at += 8
  }

  while at < end and data[at] == data[start] { at += 1 }
  at - start
}

// Where the next code goes, and the bits that come before it in that byte.
type Cursor { at: Size, bits: u64, bit_count: BitCount }

inline fn Cursor.put(edit self, code: Code, edit room: [u8]) {
  bits = @bits | (u64(code.bits) << @bit_count)
  bit_count = @bit_count + code.size
  room.store_le64(@at, bits)
  self = Cursor {
    at: @at + (bit_count >> 3),
    bits: bits >> (bit_count & 56),
    bit_count: bit_count & 7,
  }
}

// A code's bits are in the order that they're sent, lowest first.
data Code { bits: u32, size: CodeSize }

const literal_codes: List<Code> = List.filled_by(256, byte => fixed_code(byte))
const run_codes: List<Code> = List.filled_by(max_run - min_run + 1, i => run_code(min_run + i))

// Repeats the last byte `size` times. It ends with five zeros, the code for a distance of 1.
fn run_code(size: Int) -> Code {
  require min_run <= size <= max_run

  if size == max_run {
    return Code { bits: fixed_code(285).bits, size: fixed_code(285).size + 5 }
  }

  // The symbol gives the top three bits of the excess, and the rest follow it.
  excess = u8(size - min_run)
  extra_bits = max(Int(excess.bit_width()) - 3, 0)
  symbol = fixed_code(257 + 4 * extra_bits + Int(excess >> extra_bits))
  extra = u32(excess) % (u32(1) << extra_bits)
  Code { bits: symbol.bits | (extra << symbol.size), size: symbol.size + extra_bits + 5 }
}

// RFC 1951, section 3.2.6
fn fixed_code(symbol: Symbol) -> Code {
  (code, size) = match symbol {
    0..=143 => (0x30 + symbol, 8)
    144..=255 => (0x190 + symbol - 144, 9)
    256..=279 => (symbol - 256, 7)
    else => (0xc0 + symbol - 280, 8)
  }

  var bits: u32 = 0
  for i in 0..size { bits = bits * 2 + u32((code >> i) & 1) }
  Code { bits, size }
}
