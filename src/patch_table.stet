// A set of square patches, and a search for all of them at once in a picture.
import cpu/simd512
import ./art { cell_height }
import ./picture { Picture, Point }
import ./raster { Raster }
import ./rolling { PatchSize }
import ./sliding { Filter, Hasher, SmallSize, Suspect, lanes }

// The picture shows the patch with this number, with its top left corner here.
pub data Hit { patch: Size, at: Point }

pub type PatchTable {
  pub readonly size: PatchSize,
  pub readonly patches: List<Picture> = [],
  hasher: Hasher?,  // Larger patches have the general hash.
  by_hash: Map<u32, List<Size>> = Map(),
  filter: Filter,
}

// It can hold more patches than it has room for, but then it's slower.
pub fn PatchTable.new(size: PatchSize, room: Size = 0) -> PatchTable {
  PatchTable {
    size,
    hasher: SmallSize.of(size).map(small => Hasher.new(small)),
    filter: Filter.new(room),
  }
}

fn PatchTable.hash_of(self, patch: Picture) -> u32 {
  if @hasher is some(hasher) { hasher.hash_of(patch) } else { rolling.hash_of(patch) }
}

// Returns the patch's number, which is an earlier one's if they have the same pixels.
pub fn PatchTable.add(edit self, take patch: Picture) -> Size {
  require patch.width == @size, patch.height == @size
  claim every each in @patches { each == old patch or (old @patches).has(each) }

  hash = @hash_of(patch)
  edit numbers = @by_hash.get_or_insert(hash, [])
  for number in numbers {
    if @patches[number] == patch { return number }
  }

  numbers.push(@patches.size)
  @patches.push(patch)
  @filter.add(hash)
  @patches.size - 1
}

// Returns every place where the picture shows one of the patches. Flat areas are passed over.
pub fn PatchTable.search(self, picture: Raster) -> List<Hit> {
  var hits = List<Hit>()
  if @hasher is none {
    detailed = picture.detailed_squares(picture.bounds(), @size)
    rolling.each_window(picture, @size, detailed, (at, hash) => {
      if @filter.may_have(hash) { @look_up(picture, Suspect { at, hash }, edit hits) }
    })
  } else {
    for top in 0..picture.height by band_height {
      @search_band(picture, top, top + band_height, edit hits)
    }
  }

  hits
}

// Patches can share a hash, so it's their pixels that decide.
fn PatchTable.look_up(self, picture: Raster, suspect: Suspect, edit hits: List<Hit>) {
  for number in @by_hash.get(suspect.hash) else return {
    if picture.shows(@patches[number], suspect.at) {
      hits.push(Hit { patch: number, at: suspect.at })
    }
  }
}

// A band of the picture stays in the cache while the hash slides down each part of it.
const band_height = 64

simd fn PatchTable.search_band(self, picture: Raster, top: Int, limit: Int, edit hits: List<Hit>) {
  simd512.enable()
  hasher = @hasher else return
  bottom = min(limit, picture.height - @size + 1)
  var suspects = List<Suspect>()
  for left in 0..=picture.width - @size by lanes {
    var start = top
    for y in top..bottom by cell_height {
      if is_flat(picture, left, y) {
        if start < y {
          hasher.slide(picture, left, start, y, @filter, edit suspects)
        }

        start = y + cell_height
      }
    }

    if start < bottom {
      hasher.slide(picture, left, start, bottom, @filter, edit suspects)
    }
  }

  for suspect in suspects { @look_up(picture, suspect, edit hits) }
}

// Whether one color fills all the small windows whose corners are in a block of 16 by 8.
inline fn is_flat(picture: Raster, left: Int, top: Int) -> Bool {
  is_flat_in(picture, picture.low, left, top)
    and (not picture.is_wide() or is_flat_in(picture, picture.high, left, top))
}

inline fn is_flat_in(picture: Raster, plane: [u8], left: Int, top: Int) -> Bool {
  var index = picture.index(left, top), differences = [u8(0); 2 * lanes]
  color = plane[index]
  for _ in top..min(top + cell_height + sliding.largest_size - 1, picture.height) {
    row = plane[index..index + 2 * lanes]
    for k in 0..2 * lanes { differences[k] |= row[k] ^ color }
    index += picture.width
  }

  var changed: u32 = 0
  for k in 0..2 * lanes {
    changed |= if differences[k] != 0 { u32(1) << k } else { 0 }
  }

  changed & ((1 << (lanes + sliding.largest_size - 1)) - 1) == 0
}
