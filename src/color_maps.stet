// Where a frame has each color. A map is only made for the places that a layer asks about, and then
// serves all the look-alikes there.
import cpu/simd512
import ./art { Art, Cells, cell_height }
import ./bitmap { straddle, word_width }
import ./layers { Layer }
import ./picture { Color, Point }
import ./raster { Raster }

// A strip grows by at least this many more rows than it needs.
const growth = 16

// The part of one color's map that's in one column of words. `count` is how many pixels it has.
type Strip { top: Int = 0, bottom: Int = 0, count: Size = 0, start: Size = 0 }

// A rectangle of the frame, from its left and top up to its right and bottom.
data Area { left: Int, right: Int, top: Int, bottom: Int }

inline fn Area.size(self) -> Int { max(0, @right - @left) * max(0, @bottom - @top) }

inline fn Area.has(self, other: Area) -> Bool {
  (@left <= other.left) & (other.right <= @right) & (@top <= other.top) & (other.bottom <= @bottom)
}

inline fn Area.within(self, other: Area) -> Area {
  (left, right) = (max(@left, other.left), min(@right, other.right))
  Area { left, right, top: max(@top, other.top), bottom: min(@bottom, other.bottom) }
}

inline fn Area.around(self, other: Area) -> Area {
  (left, right) = (min(@left, other.left), max(@right, other.right))
  Area { left, right, top: min(@top, other.top), bottom: max(@bottom, other.bottom) }
}

// Where a figure's look-alikes have one color, and once it's known, how much the frame has there.
type Region { area: Area, count: Size? = none }

// A color's strips start one to the left of the frame.
type ColorMap { first_strip: Size, regions: List<Region> = [] }

// A new area only joins one of the latest regions, so that a frame of many figures isn't slow.
const regions_to_try = 8

pub type ColorMaps {
  pub readonly frame: read Raster,
  numbers: List<u32?> = [],  // For each color, where its map is.
  maps: List<ColorMap> = [],
  strips: List<Strip> = [],
  words: List<u64> = [],
}

pub fn ColorMaps.new(frame: Raster) -> ColorMaps {
  var maps = ColorMaps { frame }
  maps.words.reserve(frame.width * frame.height / 16)
  maps
}

// Returns the region that has all that a layer covers, with the art's top left corner anywhere from
// `least` to `greatest`. It's quickest to ask for all the regions before counting any.
pub inline fn ColorMaps.region_of(edit self, layer: Layer, least: Point, greatest: Point) -> u32? {
  area = Area {
    left: max(0, least.x + word_width * layer.cells.first_column),
    right: min(@frame.width, greatest.x + word_width * layer.cells.last_column),
    top: max(0, least.y + cell_height * layer.cells.first_row),
    bottom: min(@frame.height, greatest.y + cell_height * layer.cells.last_row),
  }

  if area.size() == 0 { return none }
  number = @map_of(layer.color)
  edit regions = @maps[number].regions
  for index in reverse max(0, regions.size - regions_to_try)..regions.size {
    known = regions[index].area
    if known.has(area) { return u32(index) }

    // They're joined if they're mostly in the same place.
    if 2 * known.within(area).size() > max(area.size(), known.size() / 2) {
      regions[index] = Region { area: known.around(area) }
      return u32(index)
    }
  }

  regions.push(Region { area })
  u32(regions.size - 1)
}

// Returns at least the number of pixels of the color in one of its regions.
pub inline fn ColorMaps.count_in(edit self, color: Color, region: u32) -> Size {
  number = @map_of(color)
  Region { area, count } = @maps[number].regions[Int(region)]
  if count is some(known) { return known }
  (first, last) = (area.left >> 6, (area.right - 1) >> 6)
  index = @prepare(color, first, last, area.top, area.bottom)
  total = @strips[index..=index + last - first].sum(strip => strip.count)
  @maps[number].regions[Int(region)].count = total
  total
}

// Returns how much of a layer the frame shows.
pub simd fn ColorMaps.count_shown(edit self, art: Art, layer: Layer, at: Point) -> Size {
  proved require layer.is_of(art)

  simd512.enable()
  cells = layer.cells.within(art.cells_inside(@frame, at)) else return 0
  (shift, masks) = (at.x & 63, art.packed.masks[..])
  (top, height) =
    (at.y + cell_height * cells.first_row, cell_height * (cells.last_row - cells.first_row))
  leftmost = (at.x >> 6) + cells.first_column
  first = @prepare(layer.color, leftmost, (at.x >> 6) + cells.last_column, top, top + height)
  var totals = [u64(0); cell_height]
  for column in cells.first_column..cells.last_column {
    index = first + column - cells.first_column
    if @strips[index].count + @strips[index + 1].count == 0 { continue }
    (left, right) = (@rows_of(index, top, height), @rows_of(index + 1, top, height))
    for stamp in layer.stamps_in(column, cells.first_row, cells.last_row, proof_only(art)) {
      y = cell_height * (Int(stamp.row) - cells.first_row)
      (ours, next) = (left[y..y + cell_height], right[y..y + cell_height])
      mask = masks[Int(stamp.mask)]
      for r in 0..cell_height {
        found = straddle(ours[r], next[r], shift) & mask[r]
        totals[r] = totals[r] +% u64(found.count_ones())
      }
    }
  }

  var total: u64 = 0
  for r in 0..cell_height { total = total +% totals[r] }
  Size(total)
}

inline fn ColorMaps.rows_of(self, index: Int, top: Int, height: Int) -> [u64] {
  start = @strips[index].start + top - @strips[index].top
  @words[start..start + height]
}

// Maps the color in these rows, from the first column of words through the last. Returns the
// position of the first one's strip.
inline fn ColorMaps.prepare(
  edit self,
  color: Color,
  first: Int,
  last: Int,
  top: Int,
  bottom: Int,
) -> Int {
  number = @map_of(color)
  origin = @maps[number].first_strip + 1
  for column in first..=last {
    if top < @strips[origin + column].top or bottom > @strips[origin + column].bottom {
      @grow(origin + column, color, word_width * column, top, bottom)
    }
  }

  origin + first
}

inline fn ColorMaps.map_of(edit self, color: Color) -> Int {
  if @numbers.get(Int(color)) is some(some(number)) { Int(number) } else { @add_map(color) }
}

fn ColorMaps.add_map(edit self, color: Color) -> Int {
  @numbers.grow_to(Int(color) + 1, none)
  @numbers[Int(color)] = u32(@maps.size)
  @maps.push(ColorMap { first_strip: @strips.size })
  @strips.grow_by(@frame.width.ceil_div(word_width) + 2, Strip {})
  @maps.size - 1
}

// The strip moves to the end of the words. It takes some spare rows, so that it seldom has to.
simd fn ColorMaps.grow(edit self, index: Int, color: Color, x: Int, top: Int, bottom: Int) {
  simd512.enable()
  was = @strips[index]
  before = if was.top == was.bottom { Strip { top, bottom: top } } else { was }
  height = before.bottom - before.top
  spare = max(growth, height / 4)
  new_top = if top < before.top or height == 0 {
    max(top - spare, -cell_height)
  } else {
    before.top
  }

  new_bottom = if bottom > before.bottom {
    min(bottom + spare, @frame.height + cell_height)
  } else {
    before.bottom
  }

  start = @words.size
  kept = start + before.top - new_top
  @words.grow_by(new_bottom - new_top, 0)
  @words.copy_items(before.start, kept, height)
  @frame.find_color(color, Point { x, y: new_top }, edit @words[start..kept])
  @frame.find_color(color, Point { x, y: before.bottom }, edit @words[kept + height..])
  var count: u64 = 0
  for word in @words[start..] { count = count +% u64(word.count_ones()) }
  @strips[index] = Strip { top: new_top, bottom: new_bottom, count: Size(count), start }
}
