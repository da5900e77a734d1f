// Readers for the tests, written from the formats' standards. They share nothing with the writers.
import crc

// RFC 1951, section 3.2.5
const length_bases = [
  3, 4, 5, 6, 7, 8, 9, 10, 11, 13, 15, 17, 19, 23, 27, 31, 35, 43, 51, 59, 67, 83, 99, 115, 131,
  163, 195, 227, 258,
]

const length_extra_bits = [
  0, 0, 0, 0, 0, 0, 0, 0, 1, 1, 1, 1, 2, 2, 2, 2, 3, 3, 3, 3, 4, 4, 4, 4, 5, 5, 5, 5, 0,
]

type BitReader { bytes: [u8], at: Int = 0 }

fn BitReader.number(edit self, size: Int) -> Int {
  var number = 0
  for i in 0..size {
    number += ((Int(@bytes[@at / 8]) >> (@at % 8)) & 1) << i
    @at += 1
  }

  number
}

fn BitReader.symbol(edit self) -> Int {
  var code = 0
  for _ in 0..7 { code = code * 2 + @number(1) }
  if code < 0x18 { return 256 + code }
  code = code * 2 + @number(1)
  if code < 0xc0 { return code - 0x30 }
  if code < 0xc8 { return code - 0xc0 + 280 }
  code * 2 + @number(1) - 0x190 + 144
}

// Reads a zlib stream of one block with fixed codes, whose matches are all at a distance of 1.
pub fn inflate(stream: [u8]) -> List<u8> {
  expect stream[..2] == [0x78, 0x01]
  var reader = BitReader { bytes: stream[2..] }, out = List<u8>()
  expect reader.number(1) == 1 and reader.number(2) == 1
  loop {
    symbol = reader.symbol()
    if symbol == 256 { break }
    if symbol < 256 {
      out.push(u8(symbol))
      continue
    }

    size = length_bases[symbol - 257] + reader.number(length_extra_bits[symbol - 257])
    expect reader.number(5) == 0
    out.grow_by(size, out[out.size - 1])
  }

  var low = 1, high = 0
  for byte in out { (low, high) = (low + byte, high + low + byte) }
  checksum = stream[2 + reader.at.ceil_div(8)..]
  expect checksum == u32(high % 65_521 * 65_536 + low % 65_521).be_bytes()
  out
}

pub data Picture { width: Int, height: Int, pixels: List<[u8; 3]> }

// Reads a PNG that has a palette and no filters.
pub fn read_png(file: [u8]) -> Picture {
  expect file[..8] == [137, 80, 78, 71, 13, 10, 26, 10]
  var kinds = List<Text>(), contents = Map<Text, List<u8>>(), at = 8
  while at < file.size {
    end = at + 8 + Int(file.load_be32(at))
    expect file.load_be32(end) == crc.crc32(0, file[at + 4..end])
    kind = file[at + 4..at + 8].utf8_lossy()
    contents.get_or_insert(kind, []).extend(file[at + 8..end])
    kinds.push(kind)
    at = end + 4
  }

  kinds.dedup()
  expect kinds == ["IHDR", "PLTE", "IDAT", "IEND"]
  [header, palette, stream, _] = contents.values() else panic("there are four kinds")
  expect header[8..] == [8, 3, 0, 0, 0]
  (width, height) = (Int(header.load_be32(0)), Int(header.load_be32(4)))
  rows = inflate(stream)
  expect rows.size == (width + 1) * height
  var pixels = List<[u8; 3]>()
  for row in rows.chunks(width + 1) {
    expect row[0] == 0
    for index in row[1..] {
      color = palette[3 * Int(index)..]
      pixels.push([color[0], color[1], color[2]])
    }
  }

  Picture { width, height, pixels }
}
