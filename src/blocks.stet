// Chooses where the hash of small patches has to slide. A block is the corners of 16 by 8 windows,
// and it's passed over if they're all flat, or all in a part of the picture that's known already.
import ./art { cell_height }
import ./bitmap { Bitmap, all_bits, straddle, word_width }
import ./raster { Raster, bits_alike, bits_equal_to, row_at }
import ./sliding { lanes, largest_size }

// The blocks are taken a band at a time, which stays in the cache meanwhile.
const blocks_in_band = 8

// How many columns a block's windows cover.
const reach = lanes + largest_size - 1

// For each block's height down a band, a bit for each of 64 columns, about all its windows' rows.
type Summary = [u64; blocks_in_band]

// Calls visit with the left, top and bottom of each stretch of blocks that has to be searched.
// Between them, they have each such window whose corner is above `bottom` and to the left of
// `right`.
pub inline fn each_stretch(
  picture: Raster,
  known: Bitmap,
  top: Int,
  bottom: Int,
  right: Int,
  visit: fn(Int, Int, Int),
) {
  if top >= bottom { return }

  // The blocks line up with the words of `known`.
  first_x = -(-known.corner.x).floor_mod(word_width)
  first_y = top - (top - known.corner.y).floor_mod(cell_height)
  for band in first_y..bottom by blocks_in_band * cell_height {
    count = min(blocks_in_band, (bottom - band).ceil_div(cell_height))
    var next_unknown = unknown_in(picture, known, first_x, band)
    var next_changes: Summary = [0; blocks_in_band], changes_x = first_x - word_width
    for x in first_x..right by word_width {
      unknown = replace(edit next_unknown, unknown_in(picture, known, x + word_width, band))
      wanted = blocks_with(unknown, next_unknown)
      if wanted == 0 { continue }
      changes = if changes_x == x { next_changes } else { changes_in(picture, x, band, count) }
      changes_x = x + word_width
      next_changes = changes_in(picture, changes_x, band, count)
      each_run(wanted & blocks_with(changes, next_changes), (group, first, last) => {
        left = x + lanes * group
        (start, end) =
          (max(band + cell_height * first, top), min(band + cell_height * last, bottom))
        if -lanes < left < right { visit(left, start, end) }
      })
    }
  }
}

// Returns a bit for each block that reaches a bit of the summaries, which are side by side. Each
// group of 16 columns has 16 bits, from the top down, of which the last 8 are clear.
inline fn blocks_with(summary: Summary, next: Summary) -> u64 {
  var blocks: u64 = 0
  for group in 0..word_width / lanes {
    var reached = [u64(0); blocks_in_band], bits: u8 = 0
    for k in 0..blocks_in_band {
      reached[k] = straddle(summary[k], next[k], lanes * group) & ((1 << reach) - 1)
    }

    for k in 0..blocks_in_band {
      bits |= if reached[k] != 0 { u8(1) << k } else { 0 }
    }

    blocks |= u64(bits) << (16 * group)
  }

  blocks
}

// Calls visit with the group of each run of blocks, and where it starts and ends.
inline fn each_run(blocks: u64, visit: fn(Int, Int, Int)) {
  var edges = blocks ^ (blocks <<% 1)
  while edges != 0 {
    first = edges.trailing_zeros()
    edges &= edges - 1
    visit(first / 16, first % 16, edges.trailing_zeros() % 16)
    edges &= edges - 1
  }
}

// Finds the columns that have a pixel that isn't known.
inline fn unknown_in(picture: Raster, known: Bitmap, x: Int, band: Int) -> Summary {
  var common = [all_bits; blocks_in_band + 1], unknown: Summary = [0; blocks_in_band]
  for k in 0..=blocks_in_band {
    y = band + cell_height * k
    if y < picture.height { common[k] = known.common_to_rows(x, y, cell_height) }
  }

  inside = picture.bits_inside(x)
  for k in 0..blocks_in_band { unknown[k] = inside & ~(common[k] & common[k + 1]) }
  unknown
}

// For the first few blocks, finds the columns whose color changes, or differs from the next one's.
inline fn changes_in(picture: Raster, x: Int, band: Int, count: Int) -> Summary {
  var changes: Summary = [0; blocks_in_band]
  if x >= picture.width { return changes }
  add_changes(edit changes, picture, picture.low, x, band, count)
  if picture.is_wide() {
    add_changes(edit changes, picture, picture.high, x, band, count)
  }

  changes
}

inline fn add_changes(
  edit changes: Summary,
  picture: Raster,
  plane: [u8],
  x: Int,
  band: Int,
  count: Int,
) {
  (first, last) = (picture.index(x, 0), picture.index(x, picture.height - 1))
  for k in 0..=count {
    index = picture.index(x, band + cell_height * k)
    start = max(first, min(index, last))
    row = row_at(plane, start)

    // The block above reaches seven rows into this one, and this one's ninth row joins it to the
    // next.
    var differences = [u8(0); word_width]
    for y in 1..=cell_height {
      if y == largest_size - 1 and k > 0 { changes[k - 1] |= ~bits_equal_to(differences, 0) }
      other = row_at(plane, max(first, min(index + y * picture.width, last)))
      for lane in 0..word_width { differences[lane] |= other[lane] ^ row[lane] }
    }

    if k < count {
      changes[k] |= ~(bits_equal_to(differences, 0) & bits_alike(row, row_at(plane, start + 1)))
    }
  }
}
