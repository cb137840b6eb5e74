// How a bitmap's words relate to its pixels.
part of bitmap

pub proof fn holds_by_word(bitmap: Bitmap, column: Int, row: Int) {
  claim every k in 0..word_width {
    has_bit(bitmap.word(column, row), k)
      == bitmap.holds(bitmap.corner.x + word_width * column + k, bitmap.corner.y + row)
  }
}

proof fn columns_count(bitmap: Bitmap, columns: Int) {
  spec area = Rect { ..bitmap.area(), right: bitmap.corner.x + word_width * columns }

  require 0 <= columns <= bitmap.columns

  claim ones_in(bitmap.words[..columns * bitmap.height]) == area.count((x, y) => bitmap.holds(x, y))

  if columns > 0 {
    (last, left) = (columns - 1, area.right - word_width)
    words = bitmap.words[last * bitmap.height..columns * bitmap.height]
    columns_count(bitmap, last)

    counting.column_counts(words, left, area.top, (x, y) => bitmap.holds(x, y))
    counting.split_at_x(area, left, (x, y) => bitmap.holds(x, y))
  }
}

spec fn Meeting.is_of(self, ours: Bitmap, other: Bitmap) -> Bool {
  @offset.x == ours.corner.x - other.corner.x and @offset.y == ours.corner.y - other.corner.y
}

spec fn Meeting.has(self, column: Int, row: Int) -> Bool {
  @first <= column < @last and @top <= row < @top + @rows
}

// Whether it has the pixel that's under this bit of another's word.
spec fn Bitmap.is_under(self, over: Bitmap, column: Int, row: Int, k: Int) -> Bool {
  @holds(over.corner.x + word_width * column + k, over.corner.y + row)
}

proof fn words_meet(bitmap: Bitmap, other: Bitmap, column: Int, row: Int, ours: u64, theirs: u64) {
  require ours == bitmap.word(column, row)
  require every k in 0..word_width { has_bit(theirs, k) == other.is_under(bitmap, column, row, k) }
  claim if (ours & theirs).count_ones() > 0 { bitmap.meets(other) }

  common = ours & theirs
  if common != 0 {
    k = common.trailing_zeros()
    holds_by_word(bitmap, column, row)
    prove bitmap.is_under(bitmap, column, row, k) and other.is_under(bitmap, column, row, k)
  }
}

spec fn Bitmap.is_combined(
  self,
  before: Bitmap,
  other: Bitmap,
  is_adding: Bool,
  column: Int,
  row: Int,
) -> Bool {
  every k in 0..word_width {
    has_bit(@word(column, row), k)
      == if other.is_under(before, column, row, k) {
        is_adding
      } else {
        has_bit(before.word(column, row), k)
      }
  }
}

proof fn words_are_combined(before: Bitmap, after: Bitmap, other: Bitmap, is_adding: Bool) {
  require after.has_shape_of(before)
  require every column in 0..after.columns {
    every row in 0..after.height { after.is_combined(before, other, is_adding, column, row) }
  }

  spec area = after.area()
  claim every y in area.top..area.bottom {
    every x in area.left..area.right {
      after.holds(x, y) == if other.holds(x, y) { is_adding } else { before.holds(x, y) }
    }
  }
}

// Two rectangles that are a step apart, with no gap between them, make a larger one.
proof fn smearing_reaches(
  first: Bitmap,
  before: Bitmap,
  after: Bitmap,
  width: Int,
  height: Int,
  dx: Int,
  dy: Int,
) {
  spec area = first.area()

  require before.has_shape_of(first),
    after.has_shape_of(first),
    0 <= dx <= width,
    0 <= dy <= height,
    dx == 0 or dy == 0
  require before.has_just((x, y) => first.touches(x, y, width, height))
  require after.has_just((x, y) => before.holds(x, y) or before.holds(x + dx, y + dy))

  claim every y in area.top..area.bottom {
    every x in area.left..area.right {
      after.holds(x, y) == first.touches(x, y, width + dx, height + dy)
    }
  } by {
    prove before.holds(x + dx, y + dy) == first.touches(x + dx, y + dy, width, height)
  }
}

proof fn squares_are_touched(corners: Bitmap, moved: Bitmap, pixels: Bitmap, size: Int) {
  require moved.all((x, y) => corners.holds(x - size + 1, y - size + 1))
  require pixels.has_just((x, y) => moved.touches(x, y, size, size))
  claim pixels.all((x, y) => corners.touches(x - size + 1, y - size + 1, size, size))
}

spec fn is_after_bit(word: u64, carry: u64, k: Int) -> Bool {
  if k == 0 { carry == 1 } else { has_bit(word, k - 1) }
}

proof fn lowest_bit_clears(word: u64) {
  require word != 0

  spec bit = word.trailing_zeros()
  claim has_bit(word, bit) and every k in 0..bit { not has_bit(word, k) }
  claim every k in 0..word_width {
    has_bit(word & u64(word - 1), k) == (has_bit(word, k) and k > bit)
  }
}

// Between two edges, all the bits are the same.
proof fn run_goes_on(word: u64, carry: u64, start: Int, end: Int) {
  require 0 <= start <= end,
    every k in start..end { has_bit(word, k) == is_after_bit(word, carry, k) }
  claim every k in start..end { has_bit(word, k) == is_after_bit(word, carry, start) }

  if start < end { run_goes_on(word, carry, start, end - 1) }
}

// Whether it's the smallest box for the words that come before this row of this column.
spec fn Bitmap.is_boxed_so_far(self, extent: Extent?, column: Int, row: Int) -> Bool {
  (extent is not some(tight) or tight.is_tight((x, y) => @holds(x, y))) and every c in 0..@columns {
    every r in 0..@height {
      every k in 0..word_width {
        if (c < column or (c == column and r < row)) and has_bit(@word(c, r), k) {
          extent is some(box) and box.has(@corner.x + word_width * c + k, @corner.y + r)
        }
      }
    }
  }
}

proof fn ends_of_word(word: u64) {
  claim every k in 0..word_width {
    if has_bit(word, k) { word.trailing_zeros() <= k < word.bit_width() }
  }

  claim if word != 0 {
    has_bit(word, word.trailing_zeros()) and has_bit(word, word.bit_width() - 1)
  }
}
