// Writes a PNG with a palette, a piece at a time, so that no picture has to fit in memory.
import crc
import ./zlib

pub type Side = Int where 1 <= it < 1 << 31, "has to be from 1 to 2147483647"

pub type Writer { width: Side, height: Side, pixels_written: Int = 0, compressor: zlib.Compressor }

// Adds the start of the file to `out`.
pub fn start(width: Side, height: Side, colors: [[u8; 3]], edit out: List<u8>) -> Writer {
  require 1 <= colors.size <= 256

  out.extend([0x89, 'P', 'N', 'G', '\r', '\n', 0x1a, '\n'])
  var header = List<u8>()
  header.put_be32(u32(width))
  header.put_be32(u32(height))
  header.extend([8, 3, 0, 0, 0])  // 8 bits, a palette, the usual methods, and no interlacing
  put_chunk("IHDR", header, edit out)
  put_chunk("PLTE", colors.flat_map(rgb => copy rgb[..]), edit out)
  Writer { width, height, compressor: zlib.Compressor.new() }
}

// Adds the next pixels, as positions in the palette. They may stop anywhere in a row.
pub fn Writer.add(edit self, pixels: [u8], edit out: List<u8>) {
  require pixels.size <= @width * @height - @pixels_written

  var data = List<u8>(), at = 0
  while at < pixels.size {
    column = (@pixels_written + at) % @width
    if column == 0 { @compressor.add([0], edit data) }  // Each row starts with its filter: none.
    end = min(at + @width - column, pixels.size)
    @compressor.add(pixels[at..end], edit data)
    at = end
  }

  @pixels_written += pixels.size
  put_chunk("IDAT", data, edit out)
}

pub fn Writer.finish(edit self, edit out: List<u8>) {
  require @pixels_written == @width * @height

  var data = List<u8>()
  @compressor.finish(edit data)
  put_chunk("IDAT", data, edit out)
  put_chunk("IEND", [], edit out)
}

fn put_chunk(kind: [u8], data: [u8], edit out: List<u8>) {
  out.put_be32(u32(data.size))
  out.extend(kind)
  out.extend(data)
  out.put_be32(crc.crc32(crc.crc32(0, kind), data))
}
