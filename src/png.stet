// Writes a PNG with a palette, a piece at a time, so that no picture has to fit in memory.
import crc
import ./zlib

const no_filter: [u8; 1] = [0]  // This starts each row.

pub type Side = Int where 1 <= it < 1 << 31, "has to be from 1 to 2147483647"

pub type Writer { width: Side, height: Side, pixels_written: Int = 0, compressor: zlib.Compressor }

// Some consecutive pixels, which any core can compress. A run may go on from one stretch to the
// next, so those that share a row with another stretch are left as they are.
pub type Stretch { first: Int, size: Int, head: List<u8>, whole_rows: zlib.Part, tail: List<u8> }

pub fn Stretch.new() -> Stretch {
  Stretch { first: 0, size: 0, head: [], whole_rows: zlib.Part.new(), tail: [] }
}

// The pixels are positions in the palette, and `first` is the number of pixels before them.
pub fn Stretch.set(edit self, width: Side, first: Int, pixels: [u8]) {
  start = min((-first).floor_mod(width), pixels.size)
  end = pixels.size - (pixels.size - start) % width
  (@first, @size) = (first, pixels.size)
  overwrite(edit @head, pixels[..start])
  overwrite(edit @tail, pixels[end..])
  @whole_rows.restart(end - start + (end - start) / width)
  for row in pixels[start..end].chunks(width) {
    @whole_rows.add(no_filter)
    @whole_rows.add(row)
  }
}

// Keeps the list's memory, unlike an assignment.
fn overwrite(edit list: List<u8>, bytes: [u8]) {
  list.clear()
  list.extend(bytes)
}

// Adds the start of the file to `out`.
pub fn start(width: Side, height: Side, colors: [[u8; 3]], edit out: List<u8>) -> Writer {
  require 1 <= colors.size <= 256

  out.extend([0x89, 'P', 'N', 'G', '\r', '\n', 0x1a, '\n'])
  var header = List<u8>()
  header.put_be32(u32(width))
  header.put_be32(u32(height))
  header.extend([8, 3, 0, 0, 0])  // 8 bits, a palette, the usual methods, and no interlacing
  put_chunk("IHDR", header, edit out)
  put_chunk("PLTE", colors.flat_map(rgb => copy rgb[..]), edit out)
  Writer { width, height, compressor: zlib.Compressor.new() }
}

// Adds a chunk with the next pixels. They may stop anywhere in a row.
pub fn Writer.add(edit self, stretches: [Stretch], edit out: List<u8>) {
  chunk = start_chunk("IDAT", edit out)
  var row = List<u8>()  // the pixels that haven't been compressed, up to pixels_written
  for stretch in stretches {
    if stretch.first != @pixels_written { panic("stretches have to be in order") }
    row.extend(stretch.head)
    if (stretch.first + stretch.head.size) % @width == 0 {
      @add_within_row(stretch.first + stretch.head.size, row, edit out)
      @compressor.append(stretch.whole_rows, edit out)
      overwrite(edit row, stretch.tail)
    }

    @pixels_written += stretch.size
  }

  @add_within_row(@pixels_written, row, edit out)
  end_chunk(chunk, edit out)
}

// Compresses the pixels that come just before `end`.
fn Writer.add_within_row(edit self, end: Int, pixels: [u8], edit out: List<u8>) {
  if pixels.is_empty() { return }
  if (end - pixels.size) % @width == 0 { @compressor.add(no_filter, edit out) }
  @compressor.add(pixels, edit out)
}

pub fn Writer.finish(edit self, edit out: List<u8>) {
  require @pixels_written == @width * @height

  var data = List<u8>()
  @compressor.finish(edit data)
  put_chunk("IDAT", data, edit out)
  put_chunk("IEND", [], edit out)
}

fn put_chunk(kind: [u8], data: [u8], edit out: List<u8>) {
  chunk = start_chunk(kind, edit out)
  out.extend(data)
  end_chunk(chunk, edit out)
}

// Returns where the chunk starts, so that `end_chunk` can fill in its size.
fn start_chunk(kind: [u8], edit out: List<u8>) -> Size {
  chunk = out.size
  out.put_be32(0)
  out.extend(kind)
  chunk
}

fn end_chunk(chunk: Size, edit out: List<u8>) {
  out.store_be32(chunk, u32(out.size - chunk - 8))
  out.put_be32(crc.crc32(0, out[chunk + 4..]))
}
