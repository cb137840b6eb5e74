// A set of square patches, and a search for all of them at once in a picture.
import ./picture { Picture, Point }
import ./raster { Raster }
import ./rolling { PatchSize }

// The picture shows the patch with this number, with its top left corner here.
pub data Hit { patch: Size, at: Point }

// The filter has a bit for each value of a hash's top 20 bits. At 128 KB it stays in the cache, and
// it spares nearly every window a lookup in the Map.
const filter_bits = 20
const filter_words = 1 << (filter_bits - 6)

pub type PatchTable {
  pub readonly size: PatchSize,
  pub readonly patches: List<Picture>,
  by_hash: Map<u32, List<Size>>,
  filter: List<u64>,
} where filter.size == filter_words

pub fn PatchTable.new(size: PatchSize) -> PatchTable {
  PatchTable { size, patches: [], by_hash: Map(), filter: List.filled(filter_words, u64(0)) }
}

// Returns the patch's number, which is an earlier one's if they have the same pixels.
pub fn PatchTable.add(edit self, take patch: Picture) -> Size {
  require patch.width == @size, patch.height == @size
  claim every each in @patches { each == old patch or (old @patches).has(each) }

  hash = rolling.hash_of(patch)
  edit numbers = @by_hash.get_or_insert(hash, [])
  for number in numbers {
    if @patches[number] == patch { return number }
  }

  numbers.push(@patches.size)
  @patches.push(patch)
  @filter[filter_word(hash)] |= filter_bit(hash)
  @patches.size - 1
}

// Returns every place where the picture shows one of the patches, in reading order. Flat areas
// are passed over.
pub fn PatchTable.search(self, picture: Raster) -> List<Hit> {
  var hits = List<Hit>()
  filter = @filter[..filter_words]
  detailed = picture.detailed_squares(picture.bounds(), @size)
  rolling.each_window(picture, @size, detailed, (at, hash) => {
    if filter[filter_word(hash)] & filter_bit(hash) != 0 { @look_up(picture, at, hash, edit hits) }
  })

  hits
}

// Patches can share a hash, so it's their pixels that decide.
fn PatchTable.look_up(self, picture: Raster, at: Point, hash: u32, edit hits: List<Hit>) {
  numbers = @by_hash.get(hash) else return
  for number in numbers {
    if picture.shows(@patches[number], at) { hits.push(Hit { patch: number, at }) }
  }
}

inline fn filter_word(hash: u32) -> Int { Int(hash >> (32 - filter_bits + 6)) }
inline fn filter_bit(hash: u32) -> u64 { u64(1) << Int((hash >> (32 - filter_bits)) & 63) }
