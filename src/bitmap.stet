// A set of pixels, with a bit for each pixel of a rectangle.
import cpu/simd512
import ./picture { Bounds, Point, origin }

// A word has the bits of this many pixels of one row. Its lowest bit is the leftmost.
pub const word_width = 64
pub const all_bits = u64.max_value()

pub type Shift = Int where 0 <= it < word_width

// The words run down each column in turn, so that a loop can take several rows at once. A column of
// zeros comes last, and stands for those outside the rectangle.
pub type Bitmap {
  pub readonly corner: Point,
  pub readonly columns: Size,
  pub readonly height: Size,
  words: List<u64>,
}

// Returns an empty set, whose width is rounded up to whole words.
pub fn Bitmap.new(bounds: Bounds) -> Bitmap {
  columns = bounds.width.ceil_div(word_width)
  words = List.filled((columns + 1) * bounds.height, u64(0))
  Bitmap { corner: bounds.corner, columns, height: bounds.height, words }
}

pub fn Bitmap.empty() -> Bitmap { Bitmap.new(Bounds { corner: origin, width: 0, height: 0 }) }

// Returns the set of all the rectangle's pixels.
pub fn Bitmap.filled(bounds: Bounds) -> Bitmap {
  var bitmap = Bitmap.new(bounds)
  for column in 0..bitmap.columns {
    bitmap.column(column).fill(bits_below(bounds.width - word_width * column))
  }

  bitmap
}

pub inline fn Bitmap.column(self, number: Int) -> edit [u64] {
  require 0 <= number < @columns

  @words[number * @height..(number + 1) * @height]
}

inline fn Bitmap.column_or_zeros(self, number: Int) -> [u64] {
  start = (if 0 <= number < @columns { number } else { @columns }) * @height
  @words[start..start + @height]
}

// Returns a word that starts `shift` pixels into the left one of two neighbors.
pub inline fn straddle(left: u64, right: u64, shift: Shift) -> u64 {
  (left >> shift) | ((right <<% 1) <<% (63 - shift))
}

// Returns a word with the bits from `start` up to `end`, which may lie outside it.
pub inline fn bits_between(start: Int, end: Int) -> u64 { bits_below(end) & ~bits_below(start) }

inline fn bits_below(end: Int) -> u64 {
  if end <= 0 { 0 } else if end >= word_width { all_bits } else { (u64(1) << end) - 1 }
}

// Returns the word that starts at this pixel.
pub inline fn Bitmap.word_at(self, x: Int, y: Int) -> u64 {
  (across, row) = (x - @corner.x, y - @corner.y)
  if not (0 <= row < @height) { return 0 }
  (left, right) = (@column_or_zeros(across >> 6), @column_or_zeros((across >> 6) + 1))
  straddle(left[row], right[row], across & 63)
}

// Returns the bits that some rows all have, in the column of words that starts at x.
pub inline fn Bitmap.common_to_rows(self, x: Int, top: Int, rows: Size) -> u64 {
  (column, row) = ((x - @corner.x) >> 6, top - @corner.y)
  if not (0 <= column < @columns and 0 <= row <= @height - rows) { return 0 }
  var common = all_bits
  for word in @column(column)[row..row + rows] { common &= word }
  common
}

pub fn Bitmap.has(self, pixel: Point) -> Bool { @word_at(pixel.x, pixel.y) & 1 != 0 }

pub fn Bitmap.has_square(self, corner: Point, size: Int) -> Bool {
  @is_square_all(corner, size, all_bits)
}

pub fn Bitmap.misses_square(self, corner: Point, size: Int) -> Bool {
  @is_square_all(corner, size, 0)
}

inline fn Bitmap.is_square_all(self, corner: Point, size: Int, bits: u64) -> Bool {
  (across, down) = (corner.x - @corner.x, corner.y - @corner.y)
  if not (-size < across < word_width * @columns and -size < down < @height) { return bits == 0 }
  (top, bottom) = (max(down, 0), min(down + size, @height))
  if bottom - top < size and bits != 0 { return false }
  for x in 0..size by word_width {
    column = (across + x) >> 6
    (left, right) =
      (@column_or_zeros(column)[top..bottom], @column_or_zeros(column + 1)[top..bottom])
    var others: u64 = 0
    for y in 0..left.size { others |= straddle(left[y], right[y], across & 63) ^ bits }
    if others & bits_below(size - x) != 0 { return false }
  }

  true
}

pub simd fn Bitmap.count(self) -> Size {
  simd512.enable()
  var total: u64 = 0
  for word in @words { total = total +% u64(word.count_ones()) }
  Size(total)
}

// The part of one bitmap that lies over another: its columns, its rows, and where the other's are.
type Meeting { first: Int, last: Int, top: Int, rows: Int, offset: Point }

inline fn Bitmap.meeting(self, other: Bitmap) -> Meeting? {
  offset = @corner.minus(other.corner)
  first = max(0, -offset.x >> 6)
  last = min(@columns, other.columns - (offset.x >> 6))
  top = max(0, -offset.y)
  rows = min(@height, other.height - offset.y) - top
  if first < last and rows > 0 { Meeting { first, last, top, rows, offset } } else { none }
}

// Returns the two columns that one of the meeting's columns straddles.
inline fn Bitmap.under(self, meeting: Meeting, column: Int) -> ([u64], [u64]) {
  (number, top) = (column + (meeting.offset.x >> 6), meeting.top + meeting.offset.y)
  left = @column_or_zeros(number)[top..top + meeting.rows]
  (left, @column_or_zeros(number + 1)[top..top + meeting.rows])
}

pub simd fn Bitmap.count_common(self, other: Bitmap) -> Size {
  simd512.enable()
  meeting = @meeting(other) else return 0
  shift = meeting.offset.x & 63
  var total: u64 = 0
  for column in meeting.first..meeting.last {
    ours = @column(column)[meeting.top..meeting.top + meeting.rows]
    (left, right) = other.under(meeting, column)
    for y in 0..ours.size {
      total = total +% u64((ours[y] & straddle(left[y], right[y], shift)).count_ones())
    }
  }

  Size(total)
}

inline fn Bitmap.combine(edit self, other: Bitmap, join: fn(u64, u64) -> u64) {
  meeting = @meeting(other) else return
  shift = meeting.offset.x & 63
  for column in meeting.first..meeting.last {
    edit ours = @column(column)[meeting.top..meeting.top + meeting.rows]
    (left, right) = other.under(meeting, column)
    for y in 0..ours.size { ours[y] = join(ours[y], straddle(left[y], right[y], shift)) }
  }
}

// Adds those of the other's pixels that are in this one's rectangle.
pub simd fn Bitmap.add(edit self, other: Bitmap) {
  simd512.enable()
  @combine(other, (ours, theirs) => ours | theirs)
}

pub simd fn Bitmap.remove(edit self, other: Bitmap) {
  simd512.enable()
  @combine(other, (ours, theirs) => ours & ~theirs)
}

pub fn Bitmap.remove_pixel(edit self, pixel: Point) {
  (x, y) = (pixel.x - @corner.x, pixel.y - @corner.y)
  if @has(pixel) { @column(x >> 6)[y] &= ~(u64(1) << (x & 63)) }
}

pub fn Bitmap.move_by(edit self, step: Point) { @corner = @corner.plus(step) }

// Turns the set into the top left corners, within its rectangle, of the squares that touch it.
pub fn Bitmap.spread(edit self, size: Int) {
  var reach = 1, before = copy self
  while reach < size {
    step = min(reach, size - reach)
    for direction in [Point { x: step, y: 0 }, Point { x: 0, y: step }] {
      before.words.copy_from(@words)
      before.corner = @corner.minus(direction)
      @add(before)
    }

    reach += step
  }
}

// Returns a pixel from about the middle of the set, or none if it's empty.
pub fn Bitmap.middle_pixel(self) -> Point? {
  var to_skip = @count() / 2
  index = try @words.find_where(word => {
    to_skip -= word.count_ones()
    to_skip < 0
  })

  x = word_width * (index / @height) + @words[index].trailing_zeros()
  @corner.plus(Point { x, y: index % @height })
}

// Calls visit with where each run of pixels in a row starts and ends, from left to right.
pub inline fn Bitmap.each_run(self, y: Int, visit: fn(Int, Int)) {
  row = y - @corner.y
  if not (0 <= row < @height) { return }

  // The column of zeros ends a run that reaches the right edge.
  var start = 0, carry: u64 = 0
  for column in 0..=@columns {
    word = @words[column * @height + row]
    var edges = word ^ (word <<% 1 | carry)
    carry = word >> 63
    while edges != 0 {
      bit = edges.trailing_zeros()
      x = @corner.x + word_width * column + bit
      if (word >> bit) & 1 != 0 { start = x } else { visit(start, x) }
      edges &= edges - 1
    }
  }
}
