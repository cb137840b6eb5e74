// A two-dimensional rolling hash of every square window of a picture.
//
// A window's hash is the sum of its pixels, each times a power of `down` for its row and a power of
// `across` for its column, modulo 2^32. Each column keeps the hash of its last `size` pixels, and a
// window's hash rolls along those. So a pixel costs the same few operations whatever the size.
import ./picture { Color, Picture, Point }

// A single pixel is always one flat color, so the smallest useful patch is 2 by 2.
pub type PatchSize = Int where 2 <= it < 1 << 31

// Both are odd, so that multiplying loses no bits.
const down: u32 = 0x9e37_79b1
const across: u32 = 0x85eb_ca6b

// Calls visit with each window's top left corner and its hash, in reading order.
pub inline fn each_window(picture: Picture, size: PatchSize, visit: fn(Point, u32)) {
  if picture.width < size or picture.height < size { return }
  oldest_row_weight = power(down, size)
  oldest_column_weight = power(across, size)

  var columns = List.filled(picture.width, u32(0))
  for y in 0..size - 1 { add_row(edit columns, picture.row(y)) }
  for top in 0..=picture.height - size {
    entering = picture.row(top + size - 1)
    if top == 0 {
      add_row(edit columns, entering)
    } else {
      roll_rows(edit columns, entering, picture.row(top - 1), oldest_row_weight)
    }

    var hash: u32 = 0, leaving: u32 = 0
    for column in columns[..size - 1] { hash = (hash +% column) *% across }
    for left, column in columns[size - 1..] {
      hash = (hash +% (column -% leaving)) *% across
      visit(Point { x: left, y: top }, hash)
      leaving = columns[left] *% oldest_column_weight
    }
  }
}

// Returns what `each_window` gives for a window that holds this picture.
pub fn hash_of(patch: Picture) -> u32 {
  var hash: u32 = 0
  for x in 0..patch.width {
    var column: u32 = 0
    for y in 0..patch.height { column = (column +% u32(patch.row(y)[x])) *% down }
    hash = (hash +% column) *% across
  }

  hash
}

// The hash of a window of one flat color is that color times this.
pub fn flat_factor(size: PatchSize) -> u32 {
  var column: u32 = 0, row: u32 = 0
  for _ in 0..size {
    (column, row) = ((column +% 1) *% down, (row +% 1) *% across)
  }

  column *% row
}

simd fn add_row(edit columns: [u32], entering: [Color]) {
  require entering.size == columns.size

  for x in 0..columns.size { columns[x] = (columns[x] +% u32(entering[x])) *% down }
}

simd fn roll_rows(edit columns: [u32], entering: [Color], leaving: [Color], weight: u32) {
  require entering.size == columns.size, leaving.size == columns.size

  for x in 0..columns.size {
    columns[x] = (columns[x] +% u32(entering[x]) -% u32(leaving[x]) *% weight) *% down
  }
}

fn power(base: u32, exponent: PatchSize) -> u32 {
  var result: u32 = 1
  for _ in 0..exponent { result = result *% base }
  result
}
