// Reads pictures from files, one after another, into the same memory.
import io
import ./pgm { Header }
import ./raster { Raster, byte_at, padding }
import ./picture

// A longer header is still read, but by the slower way.
const usual_header_size = 256

// A chunk is checked while it's still in the cache.
const chunk_size = 1 << 17

pub type Reader { pub readonly picture: Raster, has_picture: Bool = false, chunk: List<u8> = [] }

pub fn Reader.new() -> Reader { Reader { picture: Raster.filled(0, 0, 0, false) } }

// Replaces the picture, and returns true if it's known to be the same as the one before.
pub fn Reader.read(edit self, path: Path) -> Bool {
  claim if succeeds and result { old @has_picture and @picture == old @picture }

  had_picture = replace(edit @has_picture, false)
  file = io.open(path)

  // Whatever is unusual or wrong about a file, it's the plain decoder that deals with it.
  is_repeat = @read_bytes(file, had_picture) else {
    @picture = Raster.of(pgm.decode(file.read_all()))
    false
  }

  @has_picture = true
  is_repeat
}

// Returns none unless this is a sound, ordinary file with a byte for each pixel.
fn Reader.read_bytes(edit self, file: io.File, had_picture: Bool) -> Bool? {
  // A file that's seen to change while it's read is left to the plain decoder.
  claim if succeeds and result is not none {
    io.File.stat.calls.size == 2 and every io.File.stat returned one {
      every io.File.stat returned other {
        one.size == other.size and one.modified == other.modified
      }
    }
  }

  before = file.stat()
  if before.kind is not :file { return none }
  var start = [u8(0); usual_header_size]
  header = try pgm.header_of_bytes(start[..file.read_at(0, edit start)], before.size)
  is_repeat = try @read_pixels(file, header, had_picture)
  after = file.stat()
  if after.size == before.size and after.modified == before.modified { is_repeat } else { none }
}

fn Reader.read_pixels(edit self, file: io.File, header: Header, had_picture: Bool) -> Bool? {
  claim never uses files except [files.read]
  claim if succeeds and result == true { had_picture and @picture == old @picture }
  claim every contents: List<u8> {
    if succeeds and result is not none and io.holds(file.name, contents) {
      is_picture_in(contents, header, @picture)
    }
  }

  var is_repeat = had_picture
  if header.width != @picture.width or header.height != @picture.height or @picture.is_wide() {
    @picture = Raster.filled(0, 0, 0, false)  // The old one is freed before the new one is made.
    @picture = Raster.filled(header.width, header.height, 0, false)
    is_repeat = false
  }

  area = header.width * header.height
  var at = 0
  while at < area {
    invariant every contents: List<u8> {
      if io.holds(file.name, contents) { has_bytes(contents, header, @picture.low, at) }
    }

    size = min(chunk_size, area - at)
    edit pixels = @picture.low[padding + at..padding + at + size]
    if is_repeat {
      @chunk.grow_to(size, 0)
      if file.read_at(header.size + at, edit @chunk[..size]) < size { return none }
      is_repeat = pixels == @chunk[..size]
      if not is_repeat { pixels.copy_from(@chunk[..size]) }
    } else if file.read_at(header.size + at, edit pixels) < size {
      return none
    }

    if header.maximum < 255 and largest(pixels) > header.maximum { return none }
    at += size
  }

  is_repeat
}

// Whether each pixel is its byte after the header, and none is over the header's largest.
spec fn is_picture_in(contents: [u8], header: Header, picture: Raster) -> Bool {
  opaque
  picture.width == header.width
    and picture.height == header.height
    and every y in 0..header.height {
      every x in 0..header.width {
        contents.get(header.size + y * header.width + x) is some(byte)
          and byte <= header.maximum
          and picture.pixel(x, y) == picture.Color(byte)
      }
    }
}

spec fn has_bytes(contents: [u8], header: Header, plane: [u8], count: Int) -> Bool {
  every i in 0..count {
    contents.get(header.size + i) == byte_at(plane, padding + i)
      and byte_at(plane, padding + i) <= header.maximum
  }
}

simd fn largest(bytes: [u8]) -> u8 {
  claim every byte in bytes { byte <= result }

  var most: u8 = 0
  for byte in bytes { most = max(most, byte) }
  most
}
