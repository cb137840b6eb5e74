// A set of square patches, and a search for all of them at once in a picture.
import cpu/simd512
import ./bitmap { Bitmap }
import ./blocks
import ./picture { Picture, Point }
import ./raster { Raster }
import ./rolling { PatchSize }
import ./sliding { Filter, Hasher, SmallSize, Suspect }

// The picture shows the patch with this number, with its top left corner here.
pub data Hit { patch: Size, at: Point }

pub type PatchTable {
  pub readonly size: PatchSize,
  pub readonly patches: List<Picture> = [],
  hasher: Hasher?,  // Larger patches have the general hash.
  by_hash: Map<u32, List<Size>> = Map(),
  filter: Filter,
}

pub spec fn PatchTable.is_hit(self, picture: Raster, hit: Hit) -> Bool {
  hit.patch < @patches.size and picture.has_patch(@patches[hit.patch], hit.at)
}

pub spec fn PatchTable.are_hits(self, picture: Raster, hits: [Hit]) -> Bool {
  every hit in hits { @is_hit(picture, hit) }
}

pub fn PatchTable.new(size: PatchSize) -> PatchTable {
  PatchTable {
    size,
    hasher: SmallSize.of(size).map(small => Hasher.new(small)),
    filter: Filter.of([]),
  }
}

fn PatchTable.hash_of(self, patch: Picture) -> u32 {
  if @hasher is some(hasher) { hasher.hash_of(patch) } else { rolling.hash_of(patch) }
}

// Returns the patch's number, which is an earlier one's if they have the same pixels.
pub fn PatchTable.add(edit self, take patch: Picture) -> Size {
  require patch.width == @size, patch.height == @size
  claim every each in @patches { each == old patch or (old @patches).has(each) }
  claim @size == old @size and (old @patches).is_prefix_of(@patches)
  claim result <= old @patches.size
    and @patches.size == max(old @patches.size, result + 1)
    and @patches[result] == old patch

  hash = @hash_of(patch)
  edit numbers = @by_hash.get_or_insert(hash, [])
  for number in numbers {
    if @patches[number] == patch { return number }
  }

  numbers.push(@patches.size)
  @patches.push(patch)
  @filter.add(hash)
  if @by_hash.size > @filter.capacity() { @filter = Filter.of(@by_hash.keys()) }
  @patches.size - 1
}

// Returns every place where the picture shows one of the patches. Flat areas are passed over.
pub fn PatchTable.search(self, picture: Raster) -> List<Hit> {
  claim @are_hits(picture, result)

  var hits = List<Hit>()
  if not @has_small_patches() {
    detailed = picture.detailed_squares(picture.bounds(), @size)
    rolling.each_window(picture, @size, detailed, (at, hash) => {
      if @filter.may_have(hash) { @look_up(picture, Suspect { at, hash }, edit hits) }
    })
  } else {
    @search_rows(picture, 0, picture.height, Bitmap.empty(), edit hits)
  }

  hits
}

// Patches can share a hash, so it's their pixels that decide.
fn PatchTable.look_up(self, picture: Raster, suspect: Suspect, edit hits: List<Hit>) {
  claim if @are_hits(picture, old hits) { @are_hits(picture, hits) }

  for number in @by_hash.get(suspect.hash) else return {
    if picture.shows(@patches[number], suspect.at) {
      hits.push(Hit { patch: number, at: suspect.at })
    }
  }
}

// Whether the patches are small enough for `search_rows`.
pub fn PatchTable.has_small_patches(self) -> Bool { @hasher is not none }

// Adds the hits whose corners are in these rows. It may leave out any that are wholly in `known`.
pub simd fn PatchTable.search_rows(
  self,
  picture: Raster,
  top: Int,
  limit: Int,
  known: Bitmap,
  edit hits: List<Hit>,
) {
  require @has_small_patches()
  claim if @are_hits(picture, old hits) { @are_hits(picture, hits) }

  simd512.enable()
  hasher = @hasher else panic("the patches are small")
  (bottom, right) = (min(limit, picture.height - @size + 1), picture.width - @size + 1)
  var suspects = List<Suspect>()
  blocks.each_stretch(picture, known, top, bottom, right, (left, start, end) => {
    hasher.slide(picture, left, start, end, @filter, edit suspects)
    for suspect in suspects { @look_up(picture, suspect, edit hits) }
    suspects.clear()
  })
}
