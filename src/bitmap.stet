// A set of pixels, with a bit for each pixel of a rectangle.
import cpu/simd512
import ./counting { Rect, ones_in, rect }
import ./picture { Bounds, Point, origin }

// A word has the bits of this many pixels of one row. Its lowest bit is the leftmost.
pub const word_width = 64
pub const all_bits = u64.max_value()

pub type Shift = Int where 0 <= it < word_width

// The words run down each column in turn, so that a loop can take several rows at once. A column of
// zeros comes last, and stands for those outside the rectangle.
pub type Bitmap {
  pub readonly corner: Point,
  pub readonly columns: Size,
  pub readonly height: Size,
  words: List<u64>,
}
  claim @words.size == (@columns + 1) * @height
  claim every i in @columns * @height..@words.size { @words[i] == 0 }

pub spec fn Bitmap.area(self) -> Rect {
  rect(@corner.x, @corner.x + word_width * @columns, @corner.y, @corner.y + @height)
}

pub spec fn Bitmap.word(self, column: Int, row: Int) -> u64 {
  if 0 <= column < @columns and 0 <= row < @height {
    @words.get(column * @height + row) else 0
  } else {
    0
  }
}

// What claims mean by a pixel's being in the set.
pub spec fn Bitmap.holds(self, x: Int, y: Int) -> Bool {
  opaque

  claim if result { @area().has(x, y) }

  across = x - @corner.x
  across >= 0 and has_bit(@word(across / word_width, y - @corner.y), across % word_width)
}

pub proof fn holds_by_word(bitmap: Bitmap, column: Int, row: Int) {
  claim every k in 0..word_width {
    has_bit(bitmap.word(column, row), k)
      == bitmap.holds(bitmap.corner.x + word_width * column + k, bitmap.corner.y + row)
  }
}

// Returns an empty set, whose width is rounded up to whole words.
pub fn Bitmap.new(bounds: Bounds) -> Bitmap {
  claim result.corner == bounds.corner and result.height == bounds.height
  claim result.columns == bounds.width.ceil_div(word_width)
  claim every column in 0..result.columns {
    every row in 0..result.height { result.word(column, row) == 0 }
  }

  columns = bounds.width.ceil_div(word_width)
  words = List.filled((columns + 1) * bounds.height, u64(0))
  Bitmap { corner: bounds.corner, columns, height: bounds.height, words }
}

pub fn Bitmap.empty() -> Bitmap { Bitmap.new(Bounds { corner: origin, width: 0, height: 0 }) }

// Returns the set of all the rectangle's pixels.
pub fn Bitmap.filled(bounds: Bounds) -> Bitmap {
  var bitmap = Bitmap.new(bounds)
  for column in 0..bitmap.columns {
    bitmap.column(column).fill(bits_below(bounds.width - word_width * column))
  }

  bitmap
}

pub inline fn Bitmap.column(self, number: Int) -> edit [u64] {
  require 0 <= number < @columns

  @words[number * @height..(number + 1) * @height]
}

// Replaces some of a column's words, from this row down.
pub inline fn Bitmap.put<n>(edit self, column: Int, top: Int, words: [u64; n]) {
  claim @corner == old @corner and @columns == old @columns and @height == old @height
  claim every c in 0..@columns {
    every row in 0..@height {
      @word(c, row)
        == if c == column and top <= row < top + n {
          words[row - top]
        } else {
          (old self).word(c, row)
        }
    }
  }

  @column(column)[top..top + n].copy_from(words)
  proof columns_are_apart(@columns, @height, column)
}

proof fn columns_are_apart(columns: Int, height: Int, column: Int) {
  require height >= 0
  claim every c in 0..column { c * height + height <= column * height }
  claim every c in column + 1..columns + 1 { column * height + height <= c * height }
}

inline fn Bitmap.column_or_zeros(self, number: Int) -> [u64] {
  claim result.size == @height and every row in 0..@height { result[row] == @word(number, row) }

  start = (if 0 <= number < @columns { number } else { @columns }) * @height
  @words[start..start + @height]
}

// Returns a word that starts `shift` pixels into the left one of two neighbors.
pub inline fn straddle(left: u64, right: u64, shift: Shift) -> u64 {
  claim every k in 0..word_width {
    has_bit(result, k) == (has_bit(left, k + shift) or has_bit(right, k + shift - word_width))
  }

  (left >> shift) | ((right <<% 1) <<% (63 - shift))
}

proof fn holds_by_straddle(bitmap: Bitmap, across: Int, row: Int) {
  spec column = across.floor_div(word_width)
  spec word =
    straddle(bitmap.word(column, row), bitmap.word(column + 1, row), across.floor_mod(word_width))
  claim every k in 0..word_width {
    has_bit(word, k) == bitmap.holds(bitmap.corner.x + across + k, bitmap.corner.y + row)
  }

  holds_by_word(bitmap, column, row)
  holds_by_word(bitmap, column + 1, row)
}

// Returns a word with the bits from `start` up to `end`, which may lie outside it.
pub inline fn bits_between(start: Int, end: Int) -> u64 {
  claim every k in 0..word_width { has_bit(result, k) == (start <= k < end) }

  bits_below(end) & ~bits_below(start)
}

inline fn bits_below(end: Int) -> u64 {
  claim every k in 0..word_width { has_bit(result, k) == (k < end) }

  if end <= 0 { 0 } else if end >= word_width { all_bits } else { (u64(1) << end) - 1 }
}

// Returns the word that starts at this pixel.
pub inline fn Bitmap.word_at(self, x: Int, y: Int) -> u64 {
  (across, row) = (x - @corner.x, y - @corner.y)
  if not (0 <= row < @height) { return 0 }
  (left, right) = (@column_or_zeros(across >> 6), @column_or_zeros((across >> 6) + 1))
  straddle(left[row], right[row], across & 63)
}

// Returns the bits that some rows all have, in the column of words that starts at x.
pub inline fn Bitmap.common_to_rows(self, x: Int, top: Int, rows: Size) -> u64 {
  (column, row) = ((x - @corner.x) >> 6, top - @corner.y)
  if not (0 <= column < @columns and 0 <= row <= @height - rows) { return 0 }
  var common = all_bits
  for word in @column(column)[row..row + rows] { common &= word }
  common
}

pub fn Bitmap.has(self, pixel: Point) -> Bool { @word_at(pixel.x, pixel.y) & 1 != 0 }

pub spec fn Bitmap.holds_all(self, corner: Point, width: Int, height: Int) -> Bool {
  every y in corner.y..corner.y + height {
    every x in corner.x..corner.x + width { @holds(x, y) }
  }
}

pub fn Bitmap.has_square(self, corner: Point, size: Int) -> Bool {
  claim if result { @holds_all(corner, size, size) }

  @is_square_all(corner, size, all_bits)
}

pub fn Bitmap.misses_square(self, corner: Point, size: Int) -> Bool {
  @is_square_all(corner, size, 0)
}

inline fn Bitmap.is_square_all(self, corner: Point, size: Int, bits: u64) -> Bool {
  claim if result and bits == all_bits { @holds_all(corner, size, size) }

  (across, down) = (corner.x - @corner.x, corner.y - @corner.y)
  if not (-size < across < word_width * @columns and -size < down < @height) { return bits == 0 }
  (top, bottom) = (max(down, 0), min(down + size, @height))
  if bottom - top < size and bits != 0 { return false }
  for step in 0..size.ceil_div(word_width) {
    invariant if bits == all_bits { @holds_all(corner, min(size, word_width * step), size) }

    x = word_width * step
    column = (across + x) >> 6
    (left, right) =
      (@column_or_zeros(column)[top..bottom], @column_or_zeros(column + 1)[top..bottom])
    var others: u64 = 0
    for y in 0..left.size {
      invariant if bits == all_bits {
        every v in corner.y..corner.y + y {
          every u in corner.x + x..corner.x + x + word_width {
            has_bit(others, u - corner.x - x) or @holds(u, v)
          }
        }
      }

      proof holds_by_straddle(self, across + x, top + y)
      others |= straddle(left[y], right[y], across & 63) ^ bits
    }

    if others & bits_below(size - x) != 0 { return false }
    prove every k in 0..min(word_width, size - x) { not has_bit(others, k) }
  }

  true
}

pub simd fn Bitmap.count(self) -> Size {
  claim result == @area().count((x, y) => @holds(x, y))

  simd512.enable()
  proof columns_count(self, @columns)
  prove ones_in(@words[@columns * @height..]) == 0
  count_ones(@words)
}

proof fn columns_count(bitmap: Bitmap, columns: Int) {
  spec area = Rect { ..bitmap.area(), right: bitmap.corner.x + word_width * columns }

  require 0 <= columns <= bitmap.columns

  claim ones_in(bitmap.words[..columns * bitmap.height]) == area.count((x, y) => bitmap.holds(x, y))

  if columns == 0 {
    counting.none_pass(area, (x, y) => bitmap.holds(x, y))
  } else {
    (last, left) = (columns - 1, area.right - word_width)
    words = bitmap.words[last * bitmap.height..columns * bitmap.height]
    columns_count(bitmap, last)
    prove every r in 0..words.size {
      every k in 0..word_width { has_bit(words[r], k) == bitmap.holds(left + k, area.top + r) }
    } by {
      holds_by_word(bitmap, last, r)
    }

    counting.column_counts(words, left, area.top, (x, y) => bitmap.holds(x, y))
    counting.split_at_x(area, left, (x, y) => bitmap.holds(x, y))
  }
}

pub inline fn count_ones(words: [u64]) -> Size {
  claim result == ones_in(words)

  var total: u64 = 0
  for done, word in words {
    invariant total == ones_in(words[..done]) and total <= word_width * done

    total = total +% u64(word.count_ones())
  }

  Size(total)
}

// The part of one bitmap that lies over another: its columns, its rows, and where the other's are.
type Meeting { first: Int, last: Int, top: Int, rows: Int, offset: Point }

inline fn Bitmap.meeting(self, other: Bitmap) -> Meeting? {
  offset = @corner.minus(other.corner)
  first = max(0, -offset.x >> 6)
  last = min(@columns, other.columns - (offset.x >> 6))
  top = max(0, -offset.y)
  rows = min(@height, other.height - offset.y) - top
  if first < last and rows > 0 { Meeting { first, last, top, rows, offset } } else { none }
}

// Returns the two columns that one of the meeting's columns straddles.
inline fn Bitmap.under(self, meeting: Meeting, column: Int) -> ([u64], [u64]) {
  (number, top) = (column + (meeting.offset.x >> 6), meeting.top + meeting.offset.y)
  left = @column_or_zeros(number)[top..top + meeting.rows]
  (left, @column_or_zeros(number + 1)[top..top + meeting.rows])
}

pub simd fn Bitmap.count_common(self, other: Bitmap) -> Size {
  simd512.enable()
  meeting = @meeting(other) else return 0
  shift = meeting.offset.x & 63
  var total: u64 = 0
  for column in meeting.first..meeting.last {
    ours = @column(column)[meeting.top..meeting.top + meeting.rows]
    (left, right) = other.under(meeting, column)
    for y in 0..ours.size {
      total = total +% u64((ours[y] & straddle(left[y], right[y], shift)).count_ones())
    }
  }

  Size(total)
}

inline fn Bitmap.combine(edit self, other: Bitmap, join: fn(u64, u64) -> u64) {
  meeting = @meeting(other) else return
  shift = meeting.offset.x & 63
  for column in meeting.first..meeting.last {
    edit ours = @column(column)[meeting.top..meeting.top + meeting.rows]
    (left, right) = other.under(meeting, column)
    for y in 0..ours.size { ours[y] = join(ours[y], straddle(left[y], right[y], shift)) }
  }
}

// Adds those of the other's pixels that are in this one's rectangle.
pub simd fn Bitmap.add(edit self, other: Bitmap) {
  simd512.enable()
  @combine(other, (ours, theirs) => ours | theirs)
}

pub simd fn Bitmap.remove(edit self, other: Bitmap) {
  simd512.enable()
  @combine(other, (ours, theirs) => ours & ~theirs)
}

pub fn Bitmap.remove_pixel(edit self, pixel: Point) {
  (x, y) = (pixel.x - @corner.x, pixel.y - @corner.y)
  if @has(pixel) { @column(x >> 6)[y] &= ~(u64(1) << (x & 63)) }
}

pub fn Bitmap.move_by(edit self, step: Point) { @corner = @corner.plus(step) }

// Turns the set into the top left corners, within its rectangle, of the squares that touch it.
pub fn Bitmap.spread(edit self, size: Int) {
  var reach = 1, before = copy self
  while reach < size {
    step = min(reach, size - reach)
    for direction in [Point { x: step, y: 0 }, Point { x: 0, y: step }] {
      before.words.copy_from(@words)
      before.corner = @corner.minus(direction)
      @add(before)
    }

    reach += step
  }
}

// Returns a pixel from about the middle of the set, or none if it's empty.
pub fn Bitmap.middle_pixel(self) -> Point? {
  var to_skip = @count() / 2
  index = try @words.find_where(word => {
    to_skip -= word.count_ones()
    to_skip < 0
  })

  x = word_width * (index / @height) + @words[index].trailing_zeros()
  @corner.plus(Point { x, y: index % @height })
}

// Calls visit with where each run of pixels in a row starts and ends, from left to right.
pub inline fn Bitmap.each_run(self, y: Int, visit: fn(Int, Int)) {
  row = y - @corner.y
  if not (0 <= row < @height) { return }

  // The column of zeros ends a run that reaches the right edge.
  var start = 0, carry: u64 = 0
  for column in 0..=@columns {
    word = @words[column * @height + row]
    var edges = word ^ (word <<% 1 | carry)
    carry = word >> 63
    while edges != 0 {
      bit = edges.trailing_zeros()
      x = @corner.x + word_width * column + bit
      if (word >> bit) & 1 != 0 { start = x } else { visit(start, x) }
      edges &= edges - 1
    }
  }
}
