// Where a frame has each color. A map is only made for the places that a layer asks about, and then
// serves all the look-alikes there.
part proofs/color_maps

import cpu/simd512
import ./art { Art, Cells, Mask, cell_height, rect_of_cells }
import ./bitmap { count_ones, straddle, word_width }
import ./counting { Rect, ones_in, rect }
import ./layers { Layer, Stamp, are_stamps }
import ./picture { Color, Point }
import ./raster { Raster }

// A strip grows by at least this many more rows than it needs.
const growth = 16

// The part of one color's map that's in one column of words. `count` is how many pixels it has.
type Strip { top: Int = 0, bottom: Int = 0, count: Size = 0, start: Size = 0 }

// A rectangle of the frame, from its left and top up to its right and bottom.
data Area { left: Int, right: Int, top: Int, bottom: Int }

inline fn Area.size(self) -> Int { max(0, @right - @left) * max(0, @bottom - @top) }

inline fn Area.has(self, other: Area) -> Bool {
  (@left <= other.left) & (other.right <= @right) & (@top <= other.top) & (other.bottom <= @bottom)
}

inline fn Area.within(self, other: Area) -> Area {
  (left, right) = (max(@left, other.left), min(@right, other.right))
  Area { left, right, top: max(@top, other.top), bottom: min(@bottom, other.bottom) }
}

inline fn Area.around(self, other: Area) -> Area {
  (left, right) = (min(@left, other.left), max(@right, other.right))
  Area { left, right, top: min(@top, other.top), bottom: max(@bottom, other.bottom) }
}

// Where a figure's look-alikes have one color, and once it's known, how much the frame has there.
type Region { area: Area, count: Size? = none }

// A color's strips start one to the left of the frame.
type ColorMap { first_strip: Size, regions: List<Region> = [], color: ProofOnly<Color> }

// A new area only joins one of the latest regions, so that a frame of many figures isn't slow.
const regions_to_try = 8

pub type ColorMaps {
  pub readonly frame: read Raster,
  numbers: List<u32?> = [],  // For each color, where its map is.
  maps: List<ColorMap> = [],
  strips: List<Strip> = [],
  words: List<u64> = [],
}
  claim are_numbered(@numbers, @maps)
  claim are_laid_out(@frame, @maps, @strips.size)
  // What has been mapped or counted so far is true of the frame.
  claim every map in @maps {
    are_strips_true(@frame, map.color, map.first_strip, @strips, @words)
  }
  claim every map in @maps { are_regions_true(@frame, map.color, map.regions) }

// How many of the art's flat pixels of this color the frame shows, within an area of the art.
pub spec fn color_shown_in(art: Art, color: Color, frame: Raster, at: Point, area: Rect) -> Int {
  area.count((x, y) => art.is_flat_color(color, x, y) and art.shows(frame, at, x, y))
}

// Whether the region has all of the frame that the layer could cover, with the art's top left
// corner anywhere from `least` to `greatest`. With no region, there's no such part.
pub spec fn ColorMaps.covers(
  self,
  region: u32?,
  layer: Layer,
  least: Point,
  greatest: Point,
) -> Bool {
  reach = reach_of(@frame, layer, least, greatest)
  number = region else return reach.right <= reach.left or reach.bottom <= reach.top
  area_of(@numbers, @maps, layer.color, number) is some(area) and area.takes_in(reach)
}

// It's of the same frame, and no region has been lost or has shrunk.
pub spec fn ColorMaps.keeps(self, before: ColorMaps) -> Bool {
  @frame == before.frame and keeps_regions(before.numbers, before.maps, @numbers, @maps)
}

pub fn ColorMaps.new(frame: Raster) -> ColorMaps {
  claim result.frame == frame

  var maps = ColorMaps { frame }
  maps.words.reserve(frame.width * frame.height / 16)
  maps
}

// Returns the region that has all that a layer covers, with the art's top left corner anywhere from
// `least` to `greatest`. It's quickest to ask for all the regions before counting any.
pub inline fn ColorMaps.region_of(edit self, layer: Layer, least: Point, greatest: Point) -> u32? {
  claim @keeps(old self) and @covers(result, layer, least, greatest)

  area = Area {
    left: max(0, least.x + word_width * layer.cells.first_column),
    right: min(@frame.width, greatest.x + word_width * layer.cells.end_column),
    top: max(0, least.y + cell_height * layer.cells.first_row),
    bottom: min(@frame.height, greatest.y + cell_height * layer.cells.end_row),
  }

  if area.right <= area.left or area.bottom <= area.top { return none }
  number = @map_of(layer.color)
  region =
    join_region(edit @maps[number].regions, area, proof_only(@frame), proof_only(layer.color))
  region
}

// Returns a region that has the area, which may have had to grow.
inline fn join_region(
  edit regions: List<Region>,
  area: Area,
  frame: ProofOnly<Raster>,
  color: ProofOnly<Color>,
) -> u32 {
  proved require are_regions_true(frame, color, regions) and area.is_in(frame)
  claim are_regions_true(frame, color, regions)
  claim result < regions.size and regions[Int(result)].area.takes_in(area.pixels())
  claim regions.size >= old regions.size
  claim every i in 0..old regions.size { regions[i].area.takes_in((old regions)[i].area.pixels()) }

  for index in reverse max(0, regions.size - regions_to_try)..regions.size {
    known = regions[index].area
    if known.has(area) { return u32(index) }

    // They're joined if they're mostly in the same place.
    if 2 * known.within(area).size() > max(area.size(), known.size() / 2) {
      regions[index] = Region { area: known.around(area) }
      return u32(index)
    }
  }

  regions.push(Region { area })
  u32(regions.size - 1)
}

// How many pixels of the color the frame has in one of its regions.
pub spec fn ColorMaps.pixels_in(self, color: Color, region: u32) -> Int {
  area = area_of(@numbers, @maps, color, region) else return 0
  color_in(@frame, color, area.pixels())
}

// Returns at least that many.
pub inline fn ColorMaps.count_in(edit self, color: Color, region: u32) -> Size {
  claim @keeps(old self) and result >= (old self).pixels_in(color, region)

  number = @map_of(color)
  Region { area, count } = @maps[number].regions[Int(region)]
  if count is some(known) { return known }
  (first, last) = (area.left >> 6, (area.right - 1) >> 6)
  index = @prepare(number, color, first, last, area.top, area.bottom)
  total = @strips[index..index + last - first + 1].sum(strip => strip.count)
  proof strips_bound_area(
    @frame,
    color,
    @strips[index..index + last - first + 1],
    @words,
    first,
    area.pixels(),
  )
  @maps[number].regions[Int(region)].count = total
  total
}

// Returns how much of a layer the frame shows.
pub simd fn ColorMaps.count_shown(edit self, art: Art, layer: Layer, at: Point) -> Size {
  proved require layer.is_of(art)
  claim @frame == old @frame and result == color_shown_in(art, layer.color, @frame, at, art.area())

  simd512.enable()
  inside = art.cells_inside(@frame, at)
  proof only_shown_within(art, layer, @frame, at, inside, layer.cells.within(inside))
  cells = layer.cells.within(inside) else return 0
  (top, bottom) = (at.y + cell_height * cells.first_row, at.y + cell_height * cells.end_row)
  (leftmost, rightmost) = ((at.x >> 6) + cells.first_column, (at.x >> 6) + cells.end_column)
  number = @map_of(layer.color)
  first = @prepare(number, layer.color, leftmost, rightmost, top, bottom)
  count_in_strips(
    @strips[first..first + rightmost - leftmost + 1],
    @words,
    art,
    layer,
    at,
    cells,
    proof_only(@frame),
  )
}

// The strips are those that the cells straddle.
inline fn count_in_strips(
  strips: [Strip],
  words: [u64],
  art: Art,
  layer: Layer,
  at: Point,
  cells: Cells,
  frame: ProofOnly<Raster>,
) -> Size {
  proved require layer.is_of(art)
    and art.has_cells(cells)
    and strips.size == cells.end_column - cells.first_column + 1
  proved require are_ready(
    frame,
    layer.color,
    strips,
    words,
    at.x.floor_div(word_width) + cells.first_column,
    at.y + cell_height * cells.first_row,
    at.y + cell_height * cells.end_row,
  )
  claim result == color_shown_in(art, layer.color, frame, at, cells.area())

  (top, height) =
    (at.y + cell_height * cells.first_row, cell_height * (cells.end_row - cells.first_row))
  var totals = [u64(0); cell_height]
  for column in cells.first_column..cells.end_column {
    invariant sum_of(totals)
      == color_shown_in(art, layer.color, frame, at, Cells { ..cells, end_column: column }.area())

    (left, right) = (strips[column - cells.first_column], strips[column - cells.first_column + 1])
    spec stack = Stack {
      art,
      color: layer.color,
      frame,
      at,
      column,
      first_row: cells.first_row,
      end_row: cells.end_row,
    }

    proof stack_is_next(stack, cells.first_column)
    proof stack_is_in_strips(stack, left, right, words)
    if left.count + right.count == 0 { continue }
    stamps = layer.stamps_in(column, cells.first_row, cells.end_row, proof_only(art))
    (ours, next) = (left.rows(words, top, height), right.rows(words, top, height))
    count_stamps(
      edit totals,
      stamps,
      art.packed.masks,
      ours,
      next,
      at.x & 63,
      cells.first_row,
      proof_only(stack),
    )
  }

  Size(add_up(totals))
}

inline fn Strip.rows(self, words: [u64], top: Int, height: Int) -> [u64] {
  start = @start + top - @top
  words[start..start + height]
}

// Adds the pixels of a column's stamps that two strips have. Their words start at the first row of
// cells.
inline fn count_stamps(
  edit totals: Mask,
  stamps: [Stamp],
  masks: [Mask],
  left: [u64],
  right: [u64],
  shift: bitmap.Shift,
  first_row: Int,
  stack: ProofOnly<Stack>,
) {
  proved require masks == stack.art.packed.masks
    and shift == stack.at.x.floor_mod(word_width)
    and first_row == stack.first_row
  proved require first_row <= stack.end_row
    and stack.has_stamps(stamps)
    and stack.has_words(0, left)
    and stack.has_words(1, right)
  proved require sum_of(totals) + stack.shown_above(stack.end_row) < 1 << 62
  claim sum_of(totals) == sum_of(old totals) + stack.shown_above(stack.end_row)

  for done, stamp in stamps {
    invariant sum_of(totals)
      == sum_of(old totals) + stack.shown_above(stack.row_after(stamps, done))

    y = cell_height * (Int(stamp.row) - first_row)
    found =
      under_mask(left[y..y + cell_height], right[y..y + cell_height], shift, masks[Int(stamp.mask)])
    proof stamp_is_counted(stack, stamps, done, left, right, found)
    add_ones(edit totals, found)
  }

  proof nothing_between_stamps(stack, stamps, stamps.size)
}

inline fn under_mask(left: [u64], right: [u64], shift: bitmap.Shift, mask: Mask) -> Mask {
  require left.size == cell_height, right.size == cell_height
  claim every r in 0..cell_height {
    every k in 0..word_width {
      has_bit(result[r], k)
        == (has_bit(mask[r], k)
          and (has_bit(left[r], k + shift) or has_bit(right[r], k + shift - word_width)))
    }
  }

  var found = [u64(0); cell_height]
  for r in 0..cell_height { found[r] = straddle(left[r], right[r], shift) & mask[r] }
  found
}

// Each row has its own total, so that they can all be added at once.
inline fn add_ones(edit totals: Mask, found: Mask) {
  proved require sum_of(totals) + ones_in(found) < 1 << 62
  claim sum_of(totals) == sum_of(old totals) + ones_in(found)

  proof ones_of_eight(found)
  for r in 0..cell_height { totals[r] = totals[r] +% u64(found[r].count_ones()) }
}

inline fn add_up(totals: Mask) -> u64 {
  proved require sum_of(totals) < 1 << 62
  claim result == sum_of(totals)

  var total: u64 = 0
  for r in 0..cell_height { total = total +% totals[r] }
  total
}

// Maps the color in these rows, from the first column of words through the last. Returns the
// position of the first one's strip.
inline fn ColorMaps.prepare(
  edit self,
  number: Int,
  color: Color,
  first: Int,
  last: Int,
  top: Int,
  bottom: Int,
) -> Int {
  proved require 0 <= number < @maps.size and @maps[number].color == color
  proved require -1 <= first <= last < strips_across(@frame) - 1
    and -cell_height <= top < bottom <= @frame.height + cell_height
  claim @frame == old @frame and @numbers == old @numbers and @maps == old @maps
  claim 0 <= result and result + last - first < @strips.size
  claim are_ready(
    @frame,
    color,
    @strips[result..result + last - first + 1],
    @words,
    first,
    top,
    bottom,
  )

  origin = @maps[number].first_strip + 1
  for column in first..last + 1 {
    invariant every map in @maps {
      are_strips_true(@frame, map.color, map.first_strip, @strips, @words)
    }

    strip = @strips[origin + column]
    if top < strip.top or bottom > strip.bottom {
      @strips[origin + column] = strip.grown(edit @words, @frame, color, column, top, bottom)
    }
  }

  origin + first
}

inline fn ColorMaps.map_of(edit self, color: Color) -> Int {
  claim @has_map(color, result) and @has_same_regions(old self)

  if @numbers.get(Int(color)) is some(some(number)) { Int(number) } else { @add_map(color) }
}

fn ColorMaps.add_map(edit self, color: Color) -> Int {
  proved require @numbers.get(Int(color)) is not some(some(_))
  claim @has_map(color, result) and @has_same_regions(old self)

  @numbers.grow_to(Int(color) + 1, none)
  @numbers[Int(color)] = u32(@maps.size)
  @maps.push(ColorMap { first_strip: @strips.size, color: proof_only(color) })
  @strips.grow_by(@frame.width.ceil_div(word_width) + 2, Strip {})

  @maps.size - 1
}

// The strip moves to the end of the words. It takes some spare rows, so that it seldom has to.
simd fn Strip.grown(
  self,
  edit words: List<u64>,
  frame: Raster,
  color: Color,
  column: Int,
  top: Int,
  bottom: Int,
) -> Strip {
  proved require @is_true(frame, color, column, words)
    and -cell_height <= top < bottom <= frame.height + cell_height
  claim result.is_true(frame, color, column, words)
    and result.top <= top
    and bottom <= result.bottom
  claim (old words).is_prefix_of(words)

  simd512.enable()
  before = if @top == @bottom { Strip { top, bottom: top } } else { self }
  (new_top, new_bottom) = before.rows_to_reach(top, bottom, frame.height)
  (x, start, height) = (word_width * column, words.size, before.bottom - before.top)
  kept = start + before.top - new_top
  words.grow_by(new_bottom - new_top, 0)
  words.copy_items(before.start, kept, height)
  frame.find_color(color, Point { x, y: new_top }, edit words[start..kept])
  frame.find_color(color, Point { x, y: before.bottom }, edit words[kept + height..])

  proof words_count_color(frame, color, x, new_top, words[start..])
  Strip { top: new_top, bottom: new_bottom, count: count_ones(words[start..]), start }
}

inline fn Strip.rows_to_reach(self, top: Int, bottom: Int, frame_height: Int) -> (Int, Int) {
  proved require -cell_height <= top
    and bottom <= frame_height + cell_height
    and (@top < @bottom or @top == top)
  claim result.0 <= min(top, @top) and result.1 >= max(bottom, @bottom)

  height = @bottom - @top
  spare = max(growth, height / 4)
  new_top = if top < @top or height == 0 { max(top - spare, -cell_height) } else { @top }
  (
    new_top,
    if bottom > @bottom { min(bottom + spare, frame_height + cell_height) } else { @bottom },
  )
}
