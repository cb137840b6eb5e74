// A set of pixels, with a bit for each pixel of a rectangle.
part proofs/bitmap

import cpu/simd512
import ./counting { Rect, ones_in, rect }
import ./picture { Bounds, Point, origin }

// A word has the bits of this many pixels of one row. Its lowest bit is the leftmost.
pub const word_width = 64
pub const all_bits = u64.max_value()

pub type Shift = Int where 0 <= it < word_width

// The words run down each column in turn, so that a loop can take several rows at once. A column of
// zeros comes last, and stands for those outside the rectangle.
pub type Bitmap {
  pub readonly corner: Point,
  pub readonly columns: Size,
  pub readonly height: Size,
  words: List<u64>,
}
  claim @words.size == (@columns + 1) * @height
  claim every i in @columns * @height..@words.size { @words[i] == 0 }

pub spec fn Bitmap.area(self) -> Rect {
  rect(@corner.x, @corner.x + word_width * @columns, @corner.y, @corner.y + @height)
}

pub spec fn Bitmap.word(self, column: Int, row: Int) -> u64 {
  if 0 <= column < @columns and 0 <= row < @height {
    @words.get(column * @height + row) else 0
  } else {
    0
  }
}

// What claims mean by a pixel's being in the set.
pub spec fn Bitmap.holds(self, x: Int, y: Int) -> Bool {
  opaque

  claim if result { @area().has(x, y) }

  across = x - @corner.x
  across >= 0 and has_bit(@word(across / word_width, y - @corner.y), across % word_width)
}

// Whether it has just those pixels of its rectangle that pass the test.
pub spec fn Bitmap.has_just(self, f: fn(Int, Int) -> Bool) -> Bool {
  area = @area()
  every y in area.top..area.bottom {
    every x in area.left..area.right { @holds(x, y) == f(x, y) }
  }
}

pub spec fn Bitmap.all(self, f: fn(Int, Int) -> Bool) -> Bool {
  area = @area()
  every y in area.top..area.bottom {
    every x in area.left..area.right {
      if @holds(x, y) { f(x, y) }
    }
  }
}

pub spec fn Bitmap.has_shape_of(self, other: Bitmap) -> Bool {
  @corner == other.corner and @columns == other.columns and @height == other.height
}

// Returns an empty set, whose width is rounded up to whole words.
pub fn Bitmap.new(bounds: Bounds) -> Bitmap {
  claim result.corner == bounds.corner and result.height == bounds.height
  claim result.columns == bounds.width.ceil_div(word_width)
  claim every column in 0..result.columns {
    every row in 0..result.height { result.word(column, row) == 0 }
  }

  columns = bounds.width.ceil_div(word_width)
  words = List.filled((columns + 1) * bounds.height, u64(0))
  Bitmap { corner: bounds.corner, columns, height: bounds.height, words }
}

pub fn Bitmap.empty() -> Bitmap { Bitmap.new(Bounds { corner: origin, width: 0, height: 0 }) }

// Returns the set of all the rectangle's pixels.
pub fn Bitmap.filled(bounds: Bounds) -> Bitmap {
  claim result.corner == bounds.corner and result.height == bounds.height
  claim result.columns == bounds.width.ceil_div(word_width)
  claim result.has_just((x, _) => x < bounds.corner.x + bounds.width)

  var bitmap = Bitmap.new(bounds)
  for column in 0..bitmap.columns {
    invariant every c in 0..column {
      every row in 0..bitmap.height {
        every k in 0..word_width {
          has_bit(bitmap.word(c, row), k) == (word_width * c + k < bounds.width)
        }
      }
    }

    bitmap.column(column).fill(bits_below(bounds.width - word_width * column))
  }

  bitmap
}

pub inline fn Bitmap.column(self, number: Int) -> edit [u64] {
  require 0 <= number < @columns

  @words[number * @height..(number + 1) * @height]
}

// Replaces some of a column's words, from this row down.
pub inline fn Bitmap.put<n>(edit self, column: Int, top: Int, words: [u64; n]) {
  claim @corner == old @corner and @columns == old @columns and @height == old @height
  claim every c in 0..@columns {
    every row in 0..@height {
      @word(c, row)
        == if c == column and top <= row < top + n {
          words[row - top]
        } else {
          (old self).word(c, row)
        }
    }
  }

  @column(column)[top..top + n].copy_from(words)
}

inline fn Bitmap.column_or_zeros(self, number: Int) -> [u64] {
  claim result.size == @height and every row in 0..@height { result[row] == @word(number, row) }

  start = (if 0 <= number < @columns { number } else { @columns }) * @height
  @words[start..start + @height]
}

// Returns a word that starts `shift` pixels into the left one of two neighbors.
pub inline fn straddle(left: u64, right: u64, shift: Shift) -> u64 {
  claim every k in 0..word_width {
    has_bit(result, k) == (has_bit(left, k + shift) or has_bit(right, k + shift - word_width))
  }

  (left >> shift) | ((right <<% 1) <<% (63 - shift))
}

// Returns a word with the bits from `start` up to `end`, which may lie outside it.
pub inline fn bits_between(start: Int, end: Int) -> u64 {
  claim every k in 0..word_width { has_bit(result, k) == (start <= k < end) }

  bits_below(end) & ~bits_below(start)
}

inline fn bits_below(end: Int) -> u64 {
  claim every k in 0..word_width { has_bit(result, k) == (k < end) }

  if end <= 0 { 0 } else if end >= word_width { all_bits } else { (u64(1) << end) - 1 }
}

// Returns the word that starts at this pixel.
pub inline fn Bitmap.word_at(self, x: Int, y: Int) -> u64 {
  (across, row) = (x - @corner.x, y - @corner.y)
  if not (0 <= row < @height) { return 0 }
  (left, right) = (@column_or_zeros(across >> 6), @column_or_zeros((across >> 6) + 1))
  straddle(left[row], right[row], across & 63)
}

// Returns the bits that some rows all have, in the column of words that starts at x.
pub inline fn Bitmap.common_to_rows(self, x: Int, top: Int, rows: Size) -> u64 {
  (column, row) = ((x - @corner.x) >> 6, top - @corner.y)
  if not (0 <= column < @columns and 0 <= row <= @height - rows) { return 0 }
  var common = all_bits
  for word in @column(column)[row..row + rows] { common &= word }
  common
}

pub fn Bitmap.has(self, pixel: Point) -> Bool { @word_at(pixel.x, pixel.y) & 1 != 0 }

pub spec fn Bitmap.holds_all(self, corner: Point, width: Int, height: Int) -> Bool {
  every y in corner.y..corner.y + height {
    every x in corner.x..corner.x + width { @holds(x, y) }
  }
}

pub fn Bitmap.has_square(self, corner: Point, size: Int) -> Bool {
  claim if result { @holds_all(corner, size, size) }

  @is_square_all(corner, size, all_bits)
}

pub fn Bitmap.misses_square(self, corner: Point, size: Int) -> Bool {
  @is_square_all(corner, size, 0)
}

inline fn Bitmap.is_square_all(self, corner: Point, size: Int, bits: u64) -> Bool {
  claim if result and bits == all_bits { @holds_all(corner, size, size) }

  (across, down) = (corner.x - @corner.x, corner.y - @corner.y)
  if not (-size < across < word_width * @columns and -size < down < @height) { return bits == 0 }
  (top, bottom) = (max(down, 0), min(down + size, @height))
  if bottom - top < size and bits != 0 { return false }
  for step in 0..size.ceil_div(word_width) {
    invariant if bits == all_bits { @holds_all(corner, min(size, word_width * step), size) }

    x = word_width * step
    column = (across + x) >> 6
    (left, right) =
      (@column_or_zeros(column)[top..bottom], @column_or_zeros(column + 1)[top..bottom])
    var others: u64 = 0
    for y in 0..left.size {
      invariant if bits == all_bits {
        every v in corner.y..corner.y + y {
          every u in corner.x + x..corner.x + x + word_width {
            has_bit(others, u - corner.x - x) or @holds(u, v)
          }
        }
      }

      others |= straddle(left[y], right[y], across & 63) ^ bits
    }

    if others & bits_below(size - x) != 0 { return false }
  }

  true
}

pub simd fn Bitmap.count(self) -> Size {
  claim result == @area().count((x, y) => @holds(x, y))

  simd512.enable()
  proof columns_count(self, @columns)
  prove ones_in(@words[@columns * @height..]) == 0
  count_ones(@words)
}

pub inline fn count_ones(words: [u64]) -> Size {
  claim result == ones_in(words)

  var total: u64 = 0
  for done, word in words {
    invariant total == ones_in(words[..done]) and total <= word_width * done

    total = total +% u64(word.count_ones())
  }

  Size(total)
}

// The part of one bitmap that lies over another: its columns, its rows, and where the other's are.
type Meeting { first: Int, last: Int, top: Int, rows: Int, offset: Point }

inline fn Bitmap.meeting(self, other: Bitmap) -> Meeting? {
  claim if result is some(meeting) { meeting.is_of(self, other) }
  claim every column in 0..@columns {
    every row in 0..@height {
      every k in 0..word_width {
        if other.is_under(self, column, row, k) {
          result is some(meeting) and meeting.has(column, row)
        }
      }
    }
  }

  offset = @corner.minus(other.corner)
  first = max(0, -offset.x >> 6)
  last = min(@columns, other.columns - (offset.x >> 6))
  top = max(0, -offset.y)
  rows = min(@height, other.height - offset.y) - top
  if first < last and rows > 0 { Meeting { first, last, top, rows, offset } } else { none }
}

// Returns the two columns that one of the meeting's columns straddles.
inline fn Bitmap.under(self, meeting: Meeting, column: Int) -> ([u64], [u64]) {
  (number, top) = (column + (meeting.offset.x >> 6), meeting.top + meeting.offset.y)
  left = @column_or_zeros(number)[top..top + meeting.rows]
  (left, @column_or_zeros(number + 1)[top..top + meeting.rows])
}

pub spec fn Bitmap.meets(self, other: Bitmap) -> Bool {
  opaque
  area = @area()
  any y in area.top..area.bottom {
    any x in area.left..area.right { @holds(x, y) and other.holds(x, y) }
  }
}

pub simd fn Bitmap.count_common(self, other: Bitmap) -> Size {
  claim if result > 0 { @meets(other) }

  simd512.enable()
  meeting = @meeting(other) else return 0
  shift = meeting.offset.x & 63
  var total: u64 = 0
  for column in meeting.first..meeting.last {
    ours = @column(column)[meeting.top..meeting.top + meeting.rows]
    (left, right) = other.under(meeting, column)
    for y in 0..ours.size {
      proof words_meet(
        self,
        other,
        column,
        meeting.top + y,
        ours[y],
        straddle(left[y], right[y], shift),
      )
      total = total +% u64((ours[y] & straddle(left[y], right[y], shift)).count_ones())
    }
  }

  Size(total)
}

// Adds the other's pixels, or removes them.
inline fn Bitmap.combine(edit self, other: Bitmap, is_adding: Bool) {
  claim @has_shape_of(old self) and @has_just((x, y) => if other.holds(x, y) {
    is_adding
  } else {
    (old self).holds(x, y)
  }) by {
    words_are_combined(old self, self, other, is_adding)
  }

  meeting = @meeting(other) else return
  for column in meeting.first..meeting.last {
    invariant every c in 0..@columns {
      every row in 0..@height {
        if c < column {
          @is_combined(old self, other, is_adding, c, row)
        } else {
          @word(c, row) == (old self).word(c, row)
        }
      }
    }

    @combine_column(other, meeting, column, is_adding)
  }
}

inline fn Bitmap.combine_column(
  edit self,
  other: Bitmap,
  meeting: Meeting,
  column: Int,
  is_adding: Bool,
) {
  proved require meeting.is_of(self, other)
  claim @has_shape_of(old self)
  claim every c in 0..@columns {
    every row in 0..@height {
      if c == column and meeting.top <= row < meeting.top + meeting.rows {
        @is_combined(old self, other, is_adding, c, row)
      } else {
        @word(c, row) == (old self).word(c, row)
      }
    }
  }

  (left, right) = other.under(meeting, column)
  shift = meeting.offset.x & 63

  combine_words(
    edit @column(column)[meeting.top..meeting.top + meeting.rows],
    left,
    right,
    shift,
    is_adding,
  )
}

inline fn combine_words(
  edit ours: [u64],
  left: [u64],
  right: [u64],
  shift: Shift,
  is_adding: Bool,
) {
  claim every y in 0..ours.size {
    y < min(left.size, right.size)
      and ours[y] == joined((old ours)[y], straddle(left[y], right[y], shift), is_adding)
  }

  for y in 0..ours.size {
    ours[y] = joined(ours[y], straddle(left[y], right[y], shift), is_adding)
  }
}

inline fn joined(ours: u64, theirs: u64, is_adding: Bool) -> u64 {
  claim every k in 0..word_width {
    has_bit(result, k) == if has_bit(theirs, k) { is_adding } else { has_bit(ours, k) }
  }

  if is_adding { ours | theirs } else { ours & ~theirs }
}

// Adds those of the other's pixels that are in this one's rectangle.
pub simd fn Bitmap.add(edit self, other: Bitmap) {
  claim @has_shape_of(old self) and @has_just((x, y) => (old self).holds(x, y) or other.holds(x, y))

  simd512.enable()
  @combine(other, true)
}

pub simd fn Bitmap.remove(edit self, other: Bitmap) {
  claim @has_shape_of(old self)
    and @has_just((x, y) => (old self).holds(x, y) and not other.holds(x, y))

  simd512.enable()
  @combine(other, false)
}

pub fn Bitmap.remove_pixel(edit self, pixel: Point) {
  claim @has_shape_of(old self) and @all((x, y) => (old self).holds(x, y))

  (across, row) = (pixel.x - @corner.x, pixel.y - @corner.y)
  if not @has(pixel) { return }
  word = joined(@column(across >> 6)[row], u64(1) << (across & 63), false)
  @put(across >> 6, row, [word])
}

// Keeps only the pixels that are within this width and height of its corner.
pub fn Bitmap.clip(edit self, width: Int, height: Int) {
  claim @has_shape_of(old self)
  claim @all((x, y) => (old self).holds(x, y) and x < @corner.x + width and y < @corner.y + height)

  for column in 0..@columns {
    invariant every c in 0..@columns {
      every row in 0..@height {
        every k in 0..word_width {
          if has_bit(@word(c, row), k) {
            has_bit((old self).word(c, row), k)
              and (c >= column or (word_width * c + k < width and row < height))
          }
        }
      }
    }

    clip_words(edit @column(column), width - word_width * column, height)
  }
}

inline fn clip_words(edit words: [u64], width: Int, height: Int) {
  claim every y in 0..words.size {
    every k in 0..word_width {
      has_bit(words[y], k) == (has_bit((old words)[y], k) and k < width and y < height)
    }
  }

  inside = bits_below(width)
  for y, edit word in words {
    word &= if y < height { inside } else { 0 }
  }
}

pub fn Bitmap.move_by(edit self, step: Point) {
  claim @all((x, y) => (old self).holds(x - step.x, y - step.y))

  @corner = @corner.plus(step)
}

// Turns the set into the top left corners, within its rectangle, of the squares that touch it.
pub fn Bitmap.spread(edit self, size: Int) {
  require size >= 1
  claim @has_shape_of(old self) and @has_just((x, y) => (old self).touches(x, y, size, size))

  var reach = 1, scratch = copy self
  while reach < size {
    step = min(reach, size - reach)
    spec square = self
    @smear(Point { x: step, y: 0 }, edit scratch)
    proof smearing_reaches(old self, square, self, reach, reach, step, 0)
    spec wider = self
    @smear(Point { x: 0, y: step }, edit scratch)
    proof smearing_reaches(old self, wider, self, reach + step, reach, 0, step)
    reach += step
  }
}

// Returns the pixels of the squares that have these top left corners, and are within the bounds.
pub fn Bitmap.into_squares(take self, bounds: Bounds, size: Int) -> Bitmap {
  claim result.all((x, y) => (old self).touches(x - size + 1, y - size + 1, size, size))

  // A square has a pixel just if its bottom right corner is in the square at that pixel.
  @move_by(Point { x: size - 1, y: size - 1 })
  var pixels = Bitmap.new(bounds)
  pixels.add(self)
  spec moved = pixels
  pixels.spread(size)
  proof squares_are_touched(old self, moved, pixels, size)
  pixels
}

// Whether it has a pixel of the rectangle with this top left corner.
pub spec fn Bitmap.touches(self, left: Int, top: Int, width: Int, height: Int) -> Bool {
  opaque
  any y in top..top + height {
    any x in left..left + width { @holds(x, y) }
  }
}

// Adds each pixel that this step would take into the set.
inline fn Bitmap.smear(edit self, step: Point, edit scratch: Bitmap) {
  proved require scratch.columns == @columns and scratch.height == @height
  claim scratch.columns == @columns and scratch.height == @height and @has_shape_of(old self)
  claim @has_just((x, y) => (old self).holds(x, y) or (old self).holds(x + step.x, y + step.y))

  scratch.words.copy_from(@words)
  scratch.corner = @corner.minus(step)
  @add(scratch)
}

// Returns a pixel from about the middle of the set, or none if it's empty.
pub fn Bitmap.middle_pixel(self) -> Point? {
  var to_skip = @count() / 2
  index = try @words.find_where(word => {
    to_skip -= word.count_ones()
    to_skip < 0
  })

  x = word_width * (index / @height) + @words[index].trailing_zeros()
  @corner.plus(Point { x, y: index % @height })
}

// The top left and bottom right pixels of a box.
pub data Extent { first: Point, last: Point }

pub spec fn Extent.has(self, x: Int, y: Int) -> Bool {
  @first.x <= x <= @last.x and @first.y <= y <= @last.y
}

// Whether each of its four sides has a pixel that passes the test.
pub spec fn Extent.is_tight(self, f: fn(Int, Int) -> Bool) -> Bool {
  (any y: Int { f(@first.x, y) })
    and (any y: Int { f(@last.x, y) })
    and (any x: Int { f(x, @first.y) })
    and (any x: Int { f(x, @last.y) })
}

// Returns the smallest box that holds the set, or none if it's empty.
pub fn Bitmap.extent(self) -> Extent? {
  claim @all((x, y) => result is some(box) and box.has(x, y))
  claim if result is some(box) { box.is_tight((x, y) => @holds(x, y)) }

  var extent: Extent? = none
  for column in 0..@columns {
    left = @corner.x + word_width * column
    for row, word in @column(column) {
      invariant @is_boxed_so_far(extent, column, row)

      prove word == @word(column, row)
      proof ends_of_word(word)
      if word == 0 { continue }
      first = Point { x: left + word.trailing_zeros(), y: @corner.y + row }
      last = Point { x: left + word.bit_width() - 1, y: first.y }
      prove @holds(first.x, first.y) and @holds(last.x, last.y)
      extent = Extent { first, last }.joined(extent)
    }
  }

  extent
}

inline fn Extent.joined(self, other: Extent?) -> Extent {
  Extent { first, last } = other else return self
  Extent {
    first: Point { x: min(@first.x, first.x), y: min(@first.y, first.y) },
    last: Point { x: max(@last.x, last.x), y: max(@last.y, last.y) },
  }
}

// Calls visit with where each run of pixels in a row starts and ends, from left to right.
pub inline fn Bitmap.each_run(self, y: Int, visit: fn(Int, Int)) {
  row = y - @corner.y
  if not (0 <= row < @height) { return }

  // The column of zeros ends a run that reaches the right edge.
  var start = 0, carry: u64 = 0
  for column in 0..=@columns {
    spec left = @corner.x + word_width * column

    invariant carry == 0 or (carry == 1 and @holds_run(y, start, left))

    word = @words[column * @height + row]
    proof holds_by_word(self, column, row)
    prove word == @word(column, row)
    previous = word <<% 1 | carry
    prove has_bit(previous, 0) == (carry == 1)
      and every k in 1..word_width { has_bit(previous, k) == has_bit(word, k - 1) }
    var edges = word ^ previous
    spec var done = 0
    while edges != 0 {
      invariant 0 <= done <= word_width
      invariant every k in 0..word_width {
        has_bit(edges, k) == (k >= done and has_bit(word, k) != is_after_bit(word, carry, k))
      }

      invariant if is_after_bit(word, carry, done) { @holds_run(y, start, left + done) }

      bit = edges.trailing_zeros()
      x = @corner.x + word_width * column + bit
      proof lowest_bit_clears(edges)
      proof run_goes_on(word, carry, done, bit)
      prove has_bit(word, bit) or @holds_run(y, start, x)
      if (word >> bit) & 1 != 0 { start = x } else { visit(start, x) }
      edges &= edges - 1
      spec done = bit + 1
    }

    proof run_goes_on(word, carry, done, word_width)
    carry = word >> 63
  }
}

pub spec fn Bitmap.holds_run(self, y: Int, start: Int, end: Int) -> Bool {
  every x in start..end { @holds(x, y) }
}
