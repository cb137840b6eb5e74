// A two-dimensional rolling hash of a picture's square windows, whatever their size. It tells how
// rare a drawing's windows are, and finds the patches that are too large for sliding.stet.
//
// A window's hash is the sum of its pixels, each times a power of `down` for its row and a power of
// `across` for its column, modulo 2^32. Each column keeps the hash of its last `size` pixels, and a
// window's hash rolls along those. So a pixel costs the same few operations whatever the size.
import ./bitmap { Bitmap }
import ./picture { Color, Picture, Point }
import ./raster { Raster, color_of }

// A single pixel is always one flat color, so the smallest useful patch is 2 by 2.
pub type PatchSize = Int where 2 <= it < 1 << 31

// Both are odd, so that multiplying loses no bits.
const down: u32 = 0x9e37_79b1
const across: u32 = 0x85eb_ca6b

// Calls visit with the top left corner and the hash of each wanted window, in reading order.
pub inline fn each_window(raster: Raster, size: PatchSize, wanted: Bitmap, visit: fn(Point, u32)) {
  if raster.width < size or raster.height < size { return }
  oldest_row_weight = power(down, size)
  oldest_column_weight = power(across, size)

  var columns = List.filled(raster.width, u32(0))
  for y in 0..size - 1 { roll_rows(edit columns, raster, y, y, 0) }
  for top in 0..=raster.height - size {
    weight = if top == 0 { 0 } else { oldest_row_weight }
    roll_rows(edit columns, raster, top + size - 1, max(top - 1, 0), weight)
    wanted.each_run(top, (start, end) => {
      var hash: u32 = 0, leaving: u32 = 0
      for column in columns[start..start + size - 1] { hash = (hash +% column) *% across }
      for left in start..end {
        hash = (hash +% (columns[left + size - 1] -% leaving)) *% across
        visit(Point { x: left, y: top }, hash)
        leaving = columns[left] *% oldest_column_weight
      }
    })
  }
}

// Returns what `each_window` gives for a window that holds this picture.
pub fn hash_of(patch: Picture) -> u32 {
  var hash: u32 = 0
  for x in 0..patch.width {
    var column: u32 = 0
    for y in 0..patch.height { column = (column +% u32(patch.row(y)[x])) *% down }
    hash = (hash +% column) *% across
  }

  hash
}

// The hash of a window of one flat color is that color times this.
pub fn flat_factor(size: PatchSize) -> u32 {
  var column: u32 = 0, row: u32 = 0
  for _ in 0..size {
    (column, row) = ((column +% 1) *% down, (row +% 1) *% across)
  }

  column *% row
}

simd fn roll_rows(edit columns: [u32], raster: Raster, entering: Int, leaving: Int, weight: u32) {
  (first, last, width) = (raster.index(0, entering), raster.index(0, leaving), columns.size)
  (new_low, old_low) = (raster.low[first..first + width], raster.low[last..last + width])
  if raster.is_wide() {
    (new_high, old_high) = (raster.high[first..first + width], raster.high[last..last + width])
    for x in 0..width {
      (added, dropped) = (color_of(new_low[x], new_high[x]), color_of(old_low[x], old_high[x]))
      columns[x] = roll(columns[x], added, dropped, weight)
    }
  } else {
    for x in 0..width {
      columns[x] = roll(columns[x], new_low[x], old_low[x], weight)
    }
  }
}

inline fn roll(column: u32, entering: Color, leaving: Color, weight: u32) -> u32 {
  (column +% u32(entering) -% u32(leaving) *% weight) *% down
}

fn power(base: u32, exponent: PatchSize) -> u32 {
  var result: u32 = 1
  for _ in 0..exponent { result = result *% base }
  result
}
