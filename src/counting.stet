// How claims count the pixels of a rectangle, and the facts about that which their proofs share.
// None of this is compiled.

// From its left and top up to its right and bottom. It's empty if those are out of order.
pub spec data Rect { left: Int, right: Int, top: Int, bottom: Int }

pub spec fn rect(left: Int, right: Int, top: Int, bottom: Int) -> Rect {
  Rect { left, right, top, bottom }
}

pub spec fn Rect.has(self, x: Int, y: Int) -> Bool { @left <= x < @right and @top <= y < @bottom }

// How many of its pixels pass the test.
pub spec fn Rect.count(self, f: fn(Int, Int) -> Bool) -> Int {
  opaque

  claim result >= 0

  range_list(@top, @bottom).sum(y => range_list(@left, @right).count(x => f(x, y)))
}

pub proof fn at_most_area(a: Rect, f: fn(Int, Int) -> Bool) {
  claim 0 <= a.count(f) <= max(0, a.right - a.left) * max(0, a.bottom - a.top)
}

pub proof fn none_pass(a: Rect, f: fn(Int, Int) -> Bool) {
  require every y in a.top..a.bottom {
    every x in a.left..a.right { not f(x, y) }
  }

  claim a.count(f) == 0
}

pub proof fn split_at_y(a: Rect, y: Int, f: fn(Int, Int) -> Bool) {
  require a.top <= y <= a.bottom
  claim a.count(f) == Rect { ..a, bottom: y }.count(f) + Rect { ..a, top: y }.count(f)
}

pub proof fn split_at_x(a: Rect, x: Int, f: fn(Int, Int) -> Bool) {
  require a.left <= x <= a.right
  claim a.count(f) == Rect { ..a, right: x }.count(f) + Rect { ..a, left: x }.count(f)
}

pub proof fn parts_add(
  a: Rect,
  whole: fn(Int, Int) -> Bool,
  f: fn(Int, Int) -> Bool,
  g: fn(Int, Int) -> Bool,
) {
  require every y in a.top..a.bottom {
    every x in a.left..a.right { Int(whole(x, y)) == Int(f(x, y)) + Int(g(x, y)) }
  }

  claim a.count(whole) == a.count(f) + a.count(g)
}

// If each pixel that passes one test, when it's moved, lands on one that passes the other, then the
// other has at least as many.
pub proof fn moves_into(
  a: Rect,
  f: fn(Int, Int) -> Bool,
  dx: Int,
  dy: Int,
  b: Rect,
  g: fn(Int, Int) -> Bool,
) {
  require every y in a.top..a.bottom {
    every x in a.left..a.right {
      if f(x, y) { b.has(x + dx, y + dy) and g(x + dx, y + dy) }
    }
  }

  decreases max(0, a.bottom - a.top) + max(0, b.bottom - b.top)
  claim a.count(f) <= b.count(g)

  (upper_a, upper_b) = (Rect { ..a, bottom: a.bottom - 1 }, Rect { ..b, bottom: b.bottom - 1 })
  (last_a, last_b) = (Rect { ..a, top: a.bottom - 1 }, Rect { ..b, top: b.bottom - 1 })
  if a.bottom <= a.top or b.bottom <= b.top {
    none_pass(a, f)
  } else {
    split_at_y(a, a.bottom - 1, f)
    split_at_y(b, b.bottom - 1, g)
    if a.bottom + dy > b.bottom {
      none_pass(last_a, f)
      moves_into(upper_a, f, dx, dy, b, g)
    } else if a.bottom + dy < b.bottom {
      moves_into(a, f, dx, dy, upper_b, g)
    } else {
      row_moves_into(last_a, f, dx, last_b, g)
      moves_into(upper_a, f, dx, dy, upper_b, g)
    }
  }
}

proof fn row_moves_into(
  a: Rect,
  f: fn(Int, Int) -> Bool,
  dx: Int,
  b: Rect,
  g: fn(Int, Int) -> Bool,
) {
  require a.bottom == a.top + 1, b.bottom == b.top + 1
  require every x in a.left..a.right {
    if f(x, a.top) { b.left <= x + dx < b.right and g(x + dx, b.top) }
  }

  decreases max(0, a.right - a.left) + max(0, b.right - b.left)
  claim a.count(f) <= b.count(g)

  (rest_a, rest_b) = (Rect { ..a, right: a.right - 1 }, Rect { ..b, right: b.right - 1 })
  if a.right <= a.left or b.right <= b.left {
    none_pass(a, f)
  } else {
    split_at_x(a, a.right - 1, f)
    split_at_x(b, b.right - 1, g)
    one_pixel(a.right - 1, a.top, f)
    one_pixel(b.right - 1, b.top, g)
    if a.right + dx > b.right {
      row_moves_into(rest_a, f, dx, b, g)
    } else if a.right + dx < b.right {
      row_moves_into(a, f, dx, rest_b, g)
    } else {
      row_moves_into(rest_a, f, dx, rest_b, g)
    }
  }
}

proof fn one_pixel(x: Int, y: Int, f: fn(Int, Int) -> Bool) {
  claim rect(x, x + 1, y, y + 1).count(f) == Int(f(x, y))
}

pub proof fn same_pixels(a: Rect, f: fn(Int, Int) -> Bool, b: Rect, g: fn(Int, Int) -> Bool) {
  require every y in a.top..a.bottom {
    every x in a.left..a.right {
      if f(x, y) { b.has(x, y) and g(x, y) }
    }
  }

  require every y in b.top..b.bottom {
    every x in b.left..b.right {
      if g(x, y) { a.has(x, y) and f(x, y) }
    }
  }

  claim a.count(f) == b.count(g)

  moves_into(a, f, 0, 0, b, g)
  moves_into(b, g, 0, 0, a, f)
}

spec fn bits_in(word: u64, size: Int) -> Int { range_list(0, size).count(k => has_bit(word, k)) }

proof fn ones_are_bits(word: u64) { claim word.count_ones() == bits_in(word, 64) }

pub proof fn word_counts(word: u64, left: Int, y: Int, f: fn(Int, Int) -> Bool) {
  require every k in 0..64 { has_bit(word, k) == f(left + k, y) }
  claim word.count_ones() == rect(left, left + 64, y, y + 1).count(f)

  ones_are_bits(word)
  bits_are_pixels(word, 64, left, y, f)
}

proof fn bits_are_pixels(word: u64, size: Int, left: Int, y: Int, f: fn(Int, Int) -> Bool) {
  require size >= 0, every k in 0..size { has_bit(word, k) == f(left + k, y) }
  claim bits_in(word, size) == rect(left, left + size, y, y + 1).count(f)

  if size > 0 {
    bits_are_pixels(word, size - 1, left, y, f)
    split_at_x(rect(left, left + size, y, y + 1), left + size - 1, f)
    one_pixel(left + size - 1, y, f)
  }
}

pub spec fn ones_in(words: [u64]) -> Int { words.sum(word => word.count_ones()) }

// Each word has a row of 64 pixels, from the top down.
pub proof fn column_counts(words: [u64], left: Int, top: Int, f: fn(Int, Int) -> Bool) {
  require every r in 0..words.size {
    every k in 0..64 { has_bit(words[r], k) == f(left + k, top + r) }
  }

  decreases words.size
  claim ones_in(words) == rect(left, left + 64, top, top + words.size).count(f)

  last = words.size - 1
  if last >= 0 {
    column_counts(words[..last], left, top, f)
    word_counts(words[last], left, top + last, f)
    split_at_y(rect(left, left + 64, top, top + words.size), top + last, f)
  }
}
