// A two-dimensional rolling hash for small windows, which slides 16 of them down a picture at once.
//
// A row of a window fits in two words, and is hashed by multiplying them. At each step down, the
// window's hash shifts right and takes in the new row, and so an old row has shifted out just as it
// leaves the window. Only the low byte of a color is hashed.
import masks
import cpu/simd
import cpu/simd512
import ./picture { Picture, Point }
import ./raster { Raster, low_byte }

pub const lanes = 16
pub const largest_size = 8

pub type SmallSize = Int where 2 <= it <= largest_size

// Each weight is shifted left far enough to lose the bytes that are beyond the window.
pub type Hasher {
  size: SmallSize,
  left_weight: u32,
  right_weight: u32,
  shift: Int where 0 < it < 32,
}

pub fn Hasher.new(size: SmallSize) -> Hasher {
  left_weight = u32.wrap(u64(0x9e37_79b1) << (8 * max(0, 4 - size)))
  right_weight = u32.wrap(u64(0x85eb_ca6b) << (8 * min(4, 8 - size)))
  Hasher { size, left_weight, right_weight, shift: 32.ceil_div(size) }
}

inline fn Hasher.roll(self, hash: u32, row: [u8], at: Int) -> u32 {
  (hash >> @shift) ^ (row.load_le32(at) *% @left_weight +% row.load_le32(at + 4) *% @right_weight)
}

// Returns what `slide` gives for a window that holds this picture.
pub fn Hasher.hash_of(self, patch: Picture) -> u32 {
  var hash: u32 = 0, row = [u8(0); largest_size]
  for y in 0..patch.height {
    for x, color in patch.row(y) { row[x] = low_byte(color) }
    hash = @roll(hash, row, 0)
  }

  hash
}

// A Bloom filter, with two bits of one word for each hash. Its size is a power of two.
pub type Filter { words: List<u32> }

// It takes 16 KB for up to 2,048 hashes, and so stays in the nearest cache.
pub fn Filter.of(hashes: [u32]) -> Filter {
  var filter = Filter {
    words: List.filled(max(1 << 12, 2 << u64(hashes.size).bit_width()), u32(0)),
  }

  for hash in hashes { filter.add(hash) }
  filter
}

pub fn Filter.capacity(self) -> Int { @words.size / 2 }

pub fn Filter.add(edit self, hash: u32) {
  bits = u32(1) << first_bit(hash) | u32(1) << second_bit(hash)
  @words[Int(hash) & (@words.size - 1)] |= bits
}

pub inline fn Filter.may_have(self, hash: u32) -> Bool {
  has_bits(@words[Int(hash) & (@words.size - 1)], hash)
}

inline fn first_bit(hash: u32) -> Int { Int(hash >> 27) }
inline fn second_bit(hash: u32) -> Int { Int((hash >> 16) & 31) }

inline fn has_bits(word: u32, hash: u32) -> Bool {
  (word >> first_bit(hash)) & (word >> second_bit(hash)) & 1 != 0
}

// A window whose hash got past the filter. It may hang off the side of the picture.
pub data Suspect { at: Point, hash: u32 }

// Tries the windows whose corners are in the 16 columns from `left`, and from `top` up to `bottom`.
pub simd fn Hasher.slide(
  self,
  raster: Raster,
  left: Int,
  top: Int,
  bottom: Int,
  filter: Filter,
  edit suspects: List<Suspect>,
) {
  simd512.enable()
  simd.enable_gathers()
  (pixels, width, words) = (raster.low[..], raster.width, filter.words[..])
  last_word = u32(words.size - 1)
  var hashes = [u32(0); lanes], index = raster.index(left, top)
  for _ in 0..@size - 1 {
    row = pixels[index..index + 2 * lanes]
    for k in 0..lanes { hashes[k] = @roll(hashes[k], row, k) }
    index += width
  }

  for y in top..bottom {
    row = pixels[index..index + 2 * lanes]
    index += width
    for k in 0..lanes { hashes[k] = @roll(hashes[k], row, k) }
    var found = [u32(0); lanes]
    for k in 0..lanes { found[k] = words[Int(hashes[k] & last_word)] }
    var passed = masks.bitmask_x16(k => has_bits(found[k], hashes[k]))
    while passed != 0 {
      k = passed.trailing_zeros()
      suspects.push(Suspect { at: Point { x: left + k, y }, hash: hashes[k] })
      passed &= passed - 1
    }
  }
}
