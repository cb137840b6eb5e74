// Where a frame has each color. A map is only made for the places that a layer asks about, and then
// serves all the look-alikes there.
import hint
import cpu/simd512
import ./art { Art, Cells, cell_height }
import ./bitmap { straddle, word_width }
import ./layers { Layer }
import ./picture { Color, Point }
import ./raster { Raster }

// A strip grows by at least this many more rows than it needs.
const growth = 32

// The part of one color's map that's in one column of words. `count` is how many pixels it has.
type Strip { top: Int = 0, bottom: Int = 0, count: Size = 0, start: Size = 0 }

pub type ColorMaps {
  pub readonly frame: read Raster,
  first_strips: List<Size?> = [],  // For each color. Its strips start one to the left of the frame.
  strips: List<Strip> = [],
  words: List<u64> = [],
}

pub fn ColorMaps.new(frame: Raster) -> ColorMaps { ColorMaps { frame } }

// Counts the pixels of a layer's color that are under or near it, with the art's top left corner
// anywhere from `least` to `greatest`.
pub inline fn ColorMaps.count_near(edit self, layer: Layer, least: Point, greatest: Point) -> Size {
  cells = layer.cells
  left = max(0, least.x + word_width * cells.first_column)
  right = min(@frame.width, greatest.x + word_width * cells.last_column)
  top = max(0, least.y + cell_height * cells.first_row)
  bottom = min(@frame.height, greatest.y + cell_height * cells.last_row)
  if left >= right or top >= bottom { return 0 }

  (first, last) = (left >> 6, (right - 1) >> 6)
  index = @prepare(layer.color, first, last, top, bottom)
  @strips[index..=index + last - first].sum(strip => strip.count)
}

// Returns how much of a layer the frame shows.
pub simd fn ColorMaps.count_shown(edit self, art: Art, layer: Layer, at: Point) -> Size {
  simd512.enable()
  cells = layer.cells.within(art.cells_inside(@frame, at)) else return 0
  (shift, masks) = (at.x & 63, art.masks[..])
  (top, height) =
    (at.y + cell_height * cells.first_row, cell_height * (cells.last_row - cells.first_row))
  leftmost = (at.x >> 6) + cells.first_column
  first = @prepare(layer.color, leftmost, (at.x >> 6) + cells.last_column, top, top + height)
  var totals = [u64(0); cell_height]
  for column in cells.first_column..cells.last_column {
    index = first + column - cells.first_column
    (left, right) = (@rows_of(index, top, height), @rows_of(index + 1, top, height))
    for stamp in layer.stamps_in(column) {
      y = cell_height * (Int(stamp.row) - cells.first_row)
      if y < 0 or y + cell_height > height { continue }
      mask = masks[Int(stamp.mask)]
      for r in 0..cell_height {
        found = straddle(left[y + r], right[y + r], shift) & mask[r]
        totals[r] = totals[r] +% u64(found.count_ones())
      }
    }
  }

  totals.sum(total => Int(total))
}

inline fn ColorMaps.rows_of(self, index: Int, top: Int, height: Int) -> [u64] {
  start = @strips[index].start + top - @strips[index].top
  @words[start..start + height]
}

// Maps the color in these rows, from the first column of words through the last. Returns the
// position of the first one's strip.
inline fn ColorMaps.prepare(
  edit self,
  color: Color,
  first: Int,
  last: Int,
  top: Int,
  bottom: Int,
) -> Int {
  origin = ((@first_strips.get(Int(color)) else none) else @add_color(color)) + 1
  for column in first..=last {
    if top < @strips[origin + column].top or bottom > @strips[origin + column].bottom {
      @grow(origin + column, color, word_width * column, top, bottom)
    }
  }

  origin + first
}

fn ColorMaps.add_color(edit self, color: Color) -> Size {
  first = @strips.size
  @first_strips.grow_to(Int(color) + 1, none)
  @first_strips[Int(color)] = first
  @strips.grow_by(@frame.width.ceil_div(word_width) + 2, Strip {})
  first
}

// The strip moves to the end of the words. It takes some spare rows, so that it seldom has to.
simd fn ColorMaps.grow(edit self, index: Int, color: Color, x: Int, top: Int, bottom: Int) {
  simd512.enable()
  hint.no_inline()
  was = @strips[index]
  before = if was.top == was.bottom { Strip { top, bottom: top } } else { was }
  height = before.bottom - before.top
  spare = max(growth, height / 4)
  new_top = if top < before.top or height == 0 {
    max(top - spare, -cell_height)
  } else {
    before.top
  }

  new_bottom = if bottom > before.bottom {
    min(bottom + spare, @frame.height + cell_height)
  } else {
    before.bottom
  }

  start = @words.size
  kept = start + before.top - new_top
  @words.grow_by(new_bottom - new_top, 0)
  @words.copy_items(before.start, kept, height)
  @frame.find_color(color, Point { x, y: new_top }, edit @words[start..kept])
  @frame.find_color(color, Point { x, y: before.bottom }, edit @words[kept + height..])
  var count: u64 = 0
  for word in @words[start..] { count = count +% u64(word.count_ones()) }
  @strips[index] = Strip { top: new_top, bottom: new_bottom, count: Size(count), start }
}
