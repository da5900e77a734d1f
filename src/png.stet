// Writes a PNG with a palette, a piece at a time, so that no picture has to fit in memory.
import crc
import ./zlib

const no_filter: [u8; 1] = [0]  // This starts each row.

pub type Side = Int where 1 <= it <= 1_000_000, "has to be from 1 to 1,000,000"

pub type Writer { width: Side, height: Side, pixels_written: Int = 0, compressor: zlib.Compressor }

// Some consecutive pixels, which any core can compress. A run may go on from one stretch to the
// next, so those that share a row with another stretch are left as they are.
pub type Stretch { first: Int, size: Int, head: List<u8>, whole_rows: zlib.Part, tail: List<u8> }

pub fn Stretch.new() -> Stretch {
  Stretch { first: 0, size: 0, head: [], whole_rows: zlib.Part.new(), tail: [] }
}

// The pixels are positions in the palette, and `first` is the number of pixels before them.
pub fn Stretch.set(edit self, width: Side, first: Int, pixels: [u8]) {
  start = min((-first).floor_mod(width), pixels.size)
  end = pixels.size - (pixels.size - start) % width
  (@first, @size) = (first, pixels.size)
  overwrite(edit @head, pixels[..start])
  overwrite(edit @tail, pixels[end..])
  @whole_rows.restart(end - start + (end - start) / width)
  for row in pixels[start..end].chunks(width) {
    @whole_rows.add(no_filter)
    @whole_rows.add(row)
  }
}

// Keeps the list's memory, unlike an assignment.
fn overwrite(edit list: List<u8>, bytes: [u8]) {
  list.clear()
  list.extend(bytes)
}

// Adds the start of the file to `out`.
pub fn start(width: Side, height: Side, colors: [[u8; 3]], edit out: List<u8>) -> Writer {
  require 1 <= colors.size <= 256

  // The header has this size. libpng, which most viewers use, calls a longer side invalid.
  claim out.be32((old out).size + 16) is some(written) and written == width <= 1_000_000
  claim out.be32((old out).size + 20) is some(written) and written == height <= 1_000_000

  out.extend([0x89, 'P', 'N', 'G', '\r', '\n', 0x1a, '\n'])
  var header = List<u8>()
  header.put_be32(u32(width))
  header.put_be32(u32(height))
  header.extend([8, 3, 0, 0, 0])  // 8 bits, a palette, the usual methods, and no interlacing
  put_chunk("IHDR", header, edit out)
  put_chunk("PLTE", colors.flat_map(rgb => copy rgb[..]), edit out)
  Writer { width, height, compressor: zlib.Compressor.new() }
}

// Writes a chunk with the next pixels, in small pieces. They may stop anywhere in a row.
pub fn Writer.add<E>(edit self, stretches: [Stretch], write: fn([u8]) fails E) {
  seams = @seams_between(stretches)
  bit_size =
    seams.sum(seam => seam.bit_size()) + stretches.sum(stretch => stretch.whole_rows.bit_size())
  write(u32(@compressor.appended_size(bit_size)).be_bytes())
  write("IDAT")
  var checksum = crc.crc32(0, "IDAT"), piece = List<u8>()
  for i, seam in seams {
    piece.clear()
    @compressor.append(seam, edit piece)
    if stretches.get(i) is some(stretch) { @compressor.append(stretch.whole_rows, edit piece) }
    checksum = crc.crc32(checksum, piece)
    write(piece)
  }

  write(checksum.be_bytes())
}

// Compresses what the stretches left. There's a part to go before each one's whole rows, and one to
// go after them all.
fn Writer.seams_between(edit self, stretches: [Stretch]) -> List<zlib.Part> {
  var seams = List<zlib.Part>(), row = List<u8>()
  for stretch in stretches {
    if stretch.first != @pixels_written { panic("stretches have to be in order") }
    row.extend(stretch.head)
    end = stretch.first + stretch.head.size
    if end % @width == 0 {
      seams.push(@part_of_row(row, end))
      overwrite(edit row, stretch.tail)
    } else {
      seams.push(zlib.Part.new())  // The row goes on into the next stretch.
    }

    @pixels_written += stretch.size
  }

  seams.push(@part_of_row(row, @pixels_written))
  seams
}

// Compresses some pixels of one row, which come just before `end`.
fn Writer.part_of_row(self, pixels: [u8], end: Int) -> zlib.Part {
  var part = zlib.Part.new()
  if pixels.is_empty() { return part }
  part.restart(pixels.size + 1)
  if (end - pixels.size) % @width == 0 { part.add(no_filter) }
  part.add(pixels)
  part
}

pub fn Writer.finish(edit self, edit out: List<u8>) {
  require @pixels_written == @width * @height

  var data = List<u8>()
  @compressor.finish(edit data)
  put_chunk("IDAT", data, edit out)
  put_chunk("IEND", [], edit out)
}

fn put_chunk(kind: [u8], data: [u8], edit out: List<u8>) {
  out.put_be32(u32(data.size))
  out.extend(kind)
  out.extend(data)
  out.put_be32(crc.crc32(crc.crc32(0, kind), data))
}
