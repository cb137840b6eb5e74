// Reads a PGM file, in its binary form (P5) or its plain one (P2). The samples are palette numbers
// and not shades of gray, so they're never scaled.
import ./picture { Color, Picture, Side }

pub table Damage | message: LogLine {
  not_pgm        | "it isn't a PGM file, which begins with P2 or P5"
  bad_size       | "its width and height have to be from 1 to 2,147,483,647"
  bad_maximum    | "its largest palette number has to be from 1 to 65,535"
  bad_pixel      | "a pixel isn't a number from 0 to the header's largest"
  too_short      | "it ends before its last pixel"
  too_long       | "it goes on after its last pixel"
}

const blank = ascii_set(" \t\r\n\u{b}\u{c}")
const word_byte = ascii_set_where(c => c is '!'..='~' and c != '#')
const line_end = ascii_set("\r\n")

// `size` is how many bytes it takes, which is where a binary file's pixels begin.
pub data Header { is_binary: Bool, width: Side, height: Side, maximum: Color, size: Size }

// Whether a binary file has just these samples after its header.
spec fn Header.has_samples(self, file: [u8], samples: [Color]) -> Bool {
  if @maximum < 256 {
    file.size == @size + samples.size and every i, sample in samples { sample == file[@size + i] }
  } else {
    file.size == @size + 2 * samples.size and every i, sample in samples {
      sample == 256 * file[@size + 2 * i] + file[@size + 2 * i + 1]
    }
  }
}

fn read_header(file: [u8]) -> Header {
  var cursor = Cursor { rest: file }
  magic = cursor.word()
  if magic != "P2".bytes and magic != "P5".bytes { fail Damage.not_pgm }
  width = cursor.side() else fail Damage.bad_size
  height = cursor.side() else fail Damage.bad_size
  maximum = cursor.color() else fail Damage.bad_maximum
  if maximum == 0 { fail Damage.bad_maximum }

  is_binary = magic == "P5".bytes
  if is_binary { cursor.end_header() }
  Header { is_binary, width, height, maximum, size: file.size - cursor.rest.size }
}

// Returns the header at the start of a file, if the rest of the file is just a byte for each pixel.
pub fn header_of_bytes(start: [u8], file_size: Int) -> Header? {
  claim if result is some(header) {
    header.is_binary
      and header.maximum <= 255
      and file_size == header.size + header.width * header.height
  }

  header = read_header(start) catch _ { return none }
  fits = header.size + header.width * header.height == file_size
  if header.is_binary and header.maximum < 256 and fits { header } else { none }
}

pub fn decode(file: [u8]) -> Picture {
  claim if succeeds and read_header(file) returns header {
    result.width == header.width
      and result.height == header.height
      and (every pixel in result.pixels { pixel <= header.maximum })
      and (not header.is_binary or header.has_samples(file, result.pixels))
  }

  Header { is_binary, width, height, maximum, size } = read_header(file)
  var cursor = Cursor { rest: file[size..] }
  pixels = if is_binary {
    binary_pixels(cursor.rest, width * height, maximum)
  } else {
    cursor.plain_pixels(width * height)
  }

  if largest(pixels) > maximum { fail Damage.bad_pixel }
  Picture { width, height, pixels }
}

type Cursor { rest: [u8] }

fn Cursor.skip_comment(edit self) {
  if @rest.starts_with("#") { @rest = @rest[@rest.find_in(line_end) else @rest.size..] }
}

fn Cursor.skip_blanks_and_comments(edit self) {
  loop {
    @rest = @rest[@rest.skip(0, blank)..]
    if not @rest.starts_with("#") { return }
    @skip_comment()
  }
}

fn Cursor.word(edit self) -> [u8] {
  @skip_blanks_and_comments()
  word = @rest[..@rest.skip(0, word_byte)]
  @rest = @rest[word.size..]
  word
}

fn Cursor.side(edit self) -> Side? {
  number = try @word().parse_digits(10)
  if number == 0 { none } else { Side.of(number) }
}

fn Cursor.color(edit self) -> Color? { Color.of(try @word().parse_digits(10)) }

// Exactly one blank ends the header, since the first pixel may look like another.
fn Cursor.end_header(edit self) {
  @skip_comment()
  separator = @rest.first() else fail Damage.too_short
  if not blank.has(separator) { fail Damage.bad_maximum }
  @rest = @rest[1..]
}

// The list grows as pixels are read, so a false header can't make it large.
fn Cursor.plain_pixels(edit self, count: Int) -> List<Color> {
  var pixels = List<Color>()
  @skip_blanks_and_comments()
  while not @rest.is_empty() {
    if pixels.size == count { fail Damage.too_long }
    pixels.push(@color() else fail Damage.bad_pixel)
    @skip_blanks_and_comments()
  }

  if pixels.size < count { fail Damage.too_short }
  pixels
}

simd fn binary_pixels(bytes: [u8], count: Int, maximum: Color) -> List<Color> {
  size = if maximum < 256 { count } else { 2 * count }
  if bytes.size < size { fail Damage.too_short }
  if bytes.size > size { fail Damage.too_long }
  if maximum < 256 { return bytes.map(byte => Color(byte)) }
  List.filled_by(count, i => bytes.load_be16(2 * i))
}

simd fn largest(pixels: [Color]) -> Color {
  claim every pixel in pixels { pixel <= result }

  var most: Color = 0
  for pixel in pixels { most = max(most, pixel) }
  most
}
