// A set of square patches, and a search for all of them at once in a picture.
import cpu/simd512
import ./art { cell_height }
import ./bitmap { Bitmap, all_bits, straddle, word_width }
import ./picture { Picture, Point }
import ./raster { Raster }
import ./rolling { PatchSize }
import ./sliding { Filter, Hasher, SmallSize, Suspect, lanes }

// The picture shows the patch with this number, with its top left corner here.
pub data Hit { patch: Size, at: Point }

pub type PatchTable {
  pub readonly size: PatchSize,
  pub readonly patches: List<Picture> = [],
  hasher: Hasher?,  // Larger patches have the general hash.
  by_hash: Map<u32, List<Size>> = Map(),
  filter: Filter,
}

// It can hold more patches than it has room for, but then it's slower.
pub fn PatchTable.new(size: PatchSize, room: Size = 0) -> PatchTable {
  PatchTable {
    size,
    hasher: SmallSize.of(size).map(small => Hasher.new(small)),
    filter: Filter.new(room),
  }
}

fn PatchTable.hash_of(self, patch: Picture) -> u32 {
  if @hasher is some(hasher) { hasher.hash_of(patch) } else { rolling.hash_of(patch) }
}

// Returns the patch's number, which is an earlier one's if they have the same pixels.
pub fn PatchTable.add(edit self, take patch: Picture) -> Size {
  require patch.width == @size, patch.height == @size
  claim every each in @patches { each == old patch or (old @patches).has(each) }

  hash = @hash_of(patch)
  edit numbers = @by_hash.get_or_insert(hash, [])
  for number in numbers {
    if @patches[number] == patch { return number }
  }

  numbers.push(@patches.size)
  @patches.push(patch)
  @filter.add(hash)
  @patches.size - 1
}

// Returns every place where the picture shows one of the patches. Flat areas are passed over.
pub fn PatchTable.search(self, picture: Raster) -> List<Hit> {
  var hits = List<Hit>()
  if not @has_bands() {
    detailed = picture.detailed_squares(picture.bounds(), @size)
    rolling.each_window(picture, @size, detailed, (at, hash) => {
      if @filter.may_have(hash) { @look_up(picture, Suspect { at, hash }, edit hits) }
    })
  } else {
    @search_rows(picture, 0, picture.height, Bitmap.empty(), edit hits)
  }

  hits
}

// Patches can share a hash, so it's their pixels that decide.
fn PatchTable.look_up(self, picture: Raster, suspect: Suspect, edit hits: List<Hit>) {
  for number in @by_hash.get(suspect.hash) else return {
    if picture.shows(@patches[number], suspect.at) {
      hits.push(Hit { patch: number, at: suspect.at })
    }
  }
}

// The hash slides down a band of blocks at a time, which stays in the cache meanwhile. A block is
// the corners of 16 by 8 windows.
const blocks_in_band = 8
const band_height = blocks_in_band * cell_height

// How far a block's windows reach from its corner.
const block_reach = lanes + sliding.largest_size - 1

// Whether the patches are small enough for `search_rows`.
pub fn PatchTable.has_bands(self) -> Bool { @hasher is not none }

// Adds the hits whose corners are in these rows. It may leave out any that are wholly in `known`.
pub simd fn PatchTable.search_rows(
  self,
  picture: Raster,
  top: Int,
  limit: Int,
  known: Bitmap,
  edit hits: List<Hit>,
) {
  require @has_bands()

  simd512.enable()
  hasher = @hasher else panic("the patches are small")
  (bottom, right) = (min(limit, picture.height - @size + 1), picture.width - @size + 1)
  if top >= bottom { return }

  // The blocks line up with the words of `known`.
  first_x = -(-known.corner.x).floor_mod(word_width)
  first_y = top - (top - known.corner.y).floor_mod(cell_height)
  var suspects = List<Suspect>()
  for band in first_y..bottom by band_height {
    var next = unknown_in_blocks(picture, known, first_x, band)
    for x in first_x..right by word_width {
      unknown = replace(edit next, unknown_in_blocks(picture, known, x + word_width, band))
      for shift in 0..word_width by lanes {
        left = x + shift
        if left + lanes <= 0 or left >= right { continue }
        var blocks: u32 = 0
        for k in 0..blocks_in_band {
          reached = straddle(unknown[k], next[k], shift) & ((1 << block_reach) - 1)
          blocks |= if reached != 0 { u32(1) << k } else { 0 }
        }

        each_run(detailed_blocks(picture, left, band, bottom, blocks), (first, last) => {
          (start, end) = (band + cell_height * first, band + cell_height * last)
          hasher.slide(picture, left, max(start, top), min(end, bottom), @filter, edit suspects)
        })
      }
    }

    for suspect in suspects { @look_up(picture, suspect, edit hits) }
    suspects.clear()
  }
}

// For each block of a band, returns the columns where its windows' rows have a pixel that isn't
// known.
inline fn unknown_in_blocks(
  picture: Raster,
  known: Bitmap,
  x: Int,
  band: Int,
) -> [u64; blocks_in_band] {
  var unknown = [u64(0); blocks_in_band]
  inside = picture.bits_inside(x)
  var below = known.common_to_rows(x, band, cell_height)
  for k in 0..blocks_in_band {
    y = band + cell_height * (k + 1)
    above = replace(
      edit below,
      if y < picture.height { known.common_to_rows(x, y, cell_height) } else { all_bits },
    )
    unknown[k] = inside & ~(above & below)
  }

  unknown
}

// Drops the blocks that are flat, or below the bottom.
inline fn detailed_blocks(picture: Raster, left: Int, band: Int, bottom: Int, blocks: u32) -> u32 {
  var rest = blocks, detailed: u32 = 0
  while rest != 0 {
    k = rest.trailing_zeros()
    y = band + cell_height * k
    if y >= bottom { break }
    detailed |= u32(not is_flat(picture, left, max(y, 0))) << k
    rest &= rest - 1
  }

  detailed
}

// Calls visit with where each run of set bits starts and ends.
inline fn each_run(bits: u32, visit: fn(Int, Int)) {
  var edges = bits ^ (bits << 1)
  while edges != 0 {
    first = edges.trailing_zeros()
    edges &= edges - 1
    visit(first, edges.trailing_zeros())
    edges &= edges - 1
  }
}

// Whether one color fills all of a block's windows.
inline fn is_flat(picture: Raster, left: Int, top: Int) -> Bool {
  is_flat_in(picture, picture.low, left, top)
    and (not picture.is_wide() or is_flat_in(picture, picture.high, left, top))
}

inline fn is_flat_in(picture: Raster, plane: [u8], left: Int, top: Int) -> Bool {
  var index = picture.index(left, top), differences = [u8(0); 2 * lanes]
  color = plane[index]
  for _ in top..min(top + cell_height + sliding.largest_size - 1, picture.height) {
    row = plane[index..index + 2 * lanes]
    for k in 0..2 * lanes { differences[k] |= row[k] ^ color }
    index += picture.width
  }

  var changed: u32 = 0
  for k in 0..2 * lanes {
    changed |= if differences[k] != 0 { u32(1) << k } else { 0 }
  }

  changed & ((1 << block_reach) - 1) == 0
}
