// A drawing's paint, kept as a mask for each color of each small cell.
//
// Flat colors take about a third of the room that their bytes would, and so more poses stay in the
// cache. A cell with many colors keeps its bytes.
part art_packing, art_showing, art_unpacking, proofs/art

import cpu/simd512
import ./bitmap { Bitmap, all_bits, bits_between, count_ones, word_width }
import ./counting { Rect, ones_in, rect }
import ./picture { Bounds, Color, Point, Side }
import ./raster {
  Raster, Row, bits_alike, bits_equal_to, byte_at, color_of, high_byte, low_byte, padding, row_at,
}

// A cell is one word wide.
pub const cell_height = 8
const cell_area = word_width * cell_height

// With more colors than this, a cell's masks would be larger than its bytes.
const most_colors = 7

pub type Mask = [u64; cell_height]
type Block = [Row; cell_height]

// A mixed cell has a number, which says where its bytes are.
pub type Paint = flat(Color) | mixed(u32)

// Some of a cell's pixels. No two pieces of a cell overlap.
pub data Piece { mask: u32, paint: Paint }

// All the cells that one piece fills share this mask.
const full_mask: u32 = 0

// The pieces of all the cells, and the masks and bytes that they refer to.
pub type Packed {
  pub readonly masks: List<Mask> = [[all_bits; cell_height]],
  pieces: List<Piece> = [],
  mixed_low: List<u8> = [],
  mixed_high: List<u8> = [],  // This is empty unless the art is wide.
}

// What the art was made from: the part of a picture that's within these bounds.
pub spec data Source { cel: Raster, bounds: Bounds, clear: Color }

// Counts from the corner of the bounds. It's none where there's no paint.
pub spec fn Source.paint(self, x: Int, y: Int) -> Color? {
  opaque

  claim if result is some(color) {
    0 <= x < @bounds.width
      and 0 <= y < @bounds.height
      and (@cel.is_wide() or color < 256)
      and color != @clear
  }

  color = @cel.pixel(@bounds.corner.x + x, @bounds.corner.y + y)
  if 0 <= x < @bounds.width and 0 <= y < @bounds.height and color != @clear { color } else { none }
}

pub spec fn Source.painted_in(self, area: Rect) -> Int {
  area.count((x, y) => @paint(x, y) is not none)
}

pub type Art {
  pub readonly width: Side,
  pub readonly height: Side,
  pub readonly columns: Size,
  pub readonly rows: Size,
  pub readonly packed: Packed,
  first_pieces: List<u32>,    // For each cell in reading order, and then for the end.
  painted_above: List<Size>,  // For each row of cells, and then for the end.
  is_wide: Bool,              // Whether it may have colors over 255.
  pub readonly source: ProofOnly<Source>,
}
  claim @width == @source.bounds.width and @height == @source.bounds.height
  claim @columns == (@width + 63) / word_width and @rows == (@height + 7) / cell_height
  claim @is_wide == @source.cel.is_wide()
  // Every cell has just the paint that the picture had there.
  claim has_rows(@packed, @first_pieces, @source, @columns, @rows)
  claim @painted_above.size == @rows + 1 and counts_paint(@painted_above, @source, @columns)

pub spec fn Art.paint(self, x: Int, y: Int) -> Color? { @source.paint(x, y) }

// The pixels of all its cells.
pub spec fn Art.area(self) -> Rect { rect(0, word_width * @columns, 0, cell_height * @rows) }

// Whether this pixel of the art has paint of the frame's color, with the art's top left corner at
// `at`.
pub spec fn Art.shows(self, frame: Raster, at: Point, x: Int, y: Int) -> Bool {
  @paint(x, y) is not none and frame.pixel(at.x + x, at.y + y) == @paint(x, y)
}

pub spec fn Art.shown_in(self, frame: Raster, at: Point, area: Rect) -> Int {
  area.count((x, y) => @shows(frame, at, x, y))
}

// How many of its pixels the frame shows. What's outside the frame counts as hidden.
pub spec fn Art.shown_count(self, frame: Raster, at: Point) -> Int { @shown_in(frame, at, @area()) }

pub spec fn Art.only_shows_in(self, frame: Raster, at: Point, area: Rect) -> Bool {
  every y in 0..@height {
    every x in 0..@width {
      if @shows(frame, at, x, y) { area.has(x, y) }
    }
  }
}

// Whether the set has just those pixels of the frame that show the art.
pub spec fn Art.is_shown_by(self, frame: Raster, at: Point, pixels: Bitmap) -> Bool {
  opaque
  area = pixels.area()
  (every y in area.top..area.bottom {
    every x in area.left..area.right {
      if pixels.holds(x, y) { @shows(frame, at, x - at.x, y - at.y) }
    }
  })
    and every y in 0..@height {
      every x in 0..@width {
        if @shows(frame, at, x, y) { pixels.holds(at.x + x, at.y + y) }
      }
    }
}

inline fn count(mask: Mask) -> Size {
  claim result == ones_in(mask)

  var total: u64 = 0
  for r in 0..cell_height {
    invariant total == ones_in(mask[..r]) and total <= word_width * r

    total = total +% u64(mask[r].count_ones())
  }

  Size(total)
}

inline fn both(mask: Mask, other: Mask) -> Mask {
  claim every r in 0..cell_height {
    every k in 0..word_width {
      has_bit(result[r], k) == (has_bit(mask[r], k) and has_bit(other[r], k))
    }
  }

  var common = [u64(0); cell_height]
  for r in 0..cell_height { common[r] = mask[r] & other[r] }
  common
}

inline fn either(mask: Mask, other: Mask) -> Mask {
  claim every r in 0..cell_height {
    every k in 0..word_width {
      has_bit(result[r], k) == (has_bit(mask[r], k) or has_bit(other[r], k))
    }
  }

  var joined = [u64(0); cell_height]
  for r in 0..cell_height { joined[r] = mask[r] | other[r] }
  joined
}

inline fn without(mask: Mask, other: Mask) -> Mask {
  claim every r in 0..cell_height {
    every k in 0..word_width {
      has_bit(result[r], k) == (has_bit(mask[r], k) and not has_bit(other[r], k))
    }
  }

  var rest = [u64(0); cell_height]
  for r in 0..cell_height { rest[r] = mask[r] & ~other[r] }
  rest
}

// A row outside the picture is read from the nearest one inside, and a missing plane is all zeros.
inline fn block_at(raster: Raster, plane: [u8], corner: Point) -> Block {
  claim every r in 0..cell_height {
    every k in 0..word_width {
      if 0 <= corner.y + r < raster.height {
        result[r][k] == raster.byte(plane, corner.x + k, corner.y + r)
      }
    }
  }

  var block = [[u8(0); word_width]; cell_height]
  if plane.is_empty() { return block }
  for r in 0..cell_height {
    block[r] = row_at(plane, raster.index(corner.x, max(0, min(corner.y + r, raster.height - 1))))
  }

  block
}

inline fn bytes_equal_to(block: Block, byte: u8) -> Mask {
  claim every r in 0..cell_height {
    every k in 0..word_width { has_bit(result[r], k) == (block[r][k] == byte) }
  }

  var mask = [u64(0); cell_height]
  for r in 0..cell_height { mask[r] = bits_equal_to(block[r], byte) }
  mask
}

inline fn byte_of(color: Color, is_high: Bool) -> u8 {
  if is_high { high_byte(color) } else { low_byte(color) }
}

pub fn Art.painted(self) -> Size {
  claim result == @source.painted_in(@area())

  @painted_above[@rows]
}

// Counts the paint from one row of cells up to another.
pub fn Art.painted_in_rows(self, first: Int, last: Int) -> Int {
  claim if first <= last {
    result == @source.painted_in(rect_of_cells(0, @columns, first, last))
  }

  proof if 0 <= first <= last {
    painted_splits(@source, rect_of_cells(0, @columns, 0, last), cell_height * first)
  }

  @painted_above[last] - @painted_above[first]
}

pub inline fn Art.cell(self, column: Int, row: Int) -> [Piece] {
  claim if 0 <= column < @columns and 0 <= row < @rows {
    @packed.is_cell(result, Cell { source: @source, column, row })
  }

  claim if 0 <= column < @columns and 0 <= row < @rows { result == @pieces_at(column, row) }

  index = row * @columns + column
  @packed.pieces[Int(@first_pieces[index])..Int(@first_pieces[index + 1])]
}

pub spec fn Art.has_flat_piece(self, color: Color, column: Int, row: Int) -> Bool {
  opaque
  any piece in @pieces_at(column, row) { piece.paint == :flat(color) }
}

// Whether this pixel has the color, and isn't in a mixed cell.
pub spec fn Art.is_flat_color(self, color: Color, x: Int, y: Int) -> Bool {
  @paint(x, y) == color and @has_flat_piece(color, x / word_width, y / cell_height)
}

pub spec fn Art.is_mask_of(self, color: Color, column: Int, row: Int, mask: u32) -> Bool {
  opaque
  mask < @packed.masks.size and every r in 0..cell_height {
    every k in 0..word_width {
      has_bit(@packed.masks[Int(mask)][r], k)
        == @is_flat_color(color, word_width * column + k, cell_height * row + r)
    }
  }
}

// Returns the mask of a cell's flat piece of this color, if it has one.
pub inline fn Art.flat_mask(self, color: Color, column: Int, row: Int) -> u32? {
  proved require 0 <= column < @columns and 0 <= row < @rows
  claim (result is not none) == @has_flat_piece(color, column, row)
  claim if result is some(mask) { @is_mask_of(color, column, row, mask) }

  piece = try @cell(column, row).first_where(each => each.paint == :flat(color))
  prove @packed.is_piece(piece, Cell { source: @source, column, row })
  piece.mask
}

pub fn Art.area_of(self, mask: u32) -> Size {
  claim mask < @packed.masks.size and result == ones_in(@packed.masks[Int(mask)])

  count(@packed.masks[Int(mask)])
}

// Returns none where there's no paint.
pub fn Art.color_at(self, x: Int, y: Int) -> Color? {
  if not (0 <= x < @width and 0 <= y < @height) { return none }
  (across, down) = (x & 63, y & 7)
  piece = try @cell(x >> 6, y >> 3)
    .first_where(each => { (@packed.masks[Int(each.mask)][down] >> across) & 1 != 0 })

  match piece.paint {
    :flat(color) => color
    :mixed(number) => {
      index = Int(number) * cell_area + down * word_width + across
      color_of(@packed.mixed_low[index], if @is_wide { @packed.mixed_high[index] } else { 0 })
    }
  }
}

// A rectangle of cells, from the first column and row up to the end ones, which are outside it.
pub data Cells { first_column: Int, end_column: Int, first_row: Int, end_row: Int }

pub spec fn Cells.area(self) -> Rect {
  rect_of_cells(@first_column, @end_column, @first_row, @end_row)
}

pub inline fn Art.has_cells(self, cells: Cells) -> Bool {
  0 <= cells.first_column <= cells.end_column <= @columns
    and 0 <= cells.first_row <= cells.end_row <= @rows
}

// Returns the cells that are in both rectangles, if any are.
pub inline fn Cells.within(self, other: Cells) -> Cells? {
  (first_column, end_column) =
    (max(@first_column, other.first_column), min(@end_column, other.end_column))
  (first_row, end_row) = (max(@first_row, other.first_row), min(@end_row, other.end_row))
  if first_column >= end_column or first_row >= end_row { return none }
  Cells { first_column, end_column, first_row, end_row }
}

// Returns the cells that reach into the frame, with the art's top left corner at `at`.
pub inline fn Art.cells_inside(self, frame: Raster, at: Point) -> Cells {
  claim @has_cells(result) and @only_shows_in(frame, at, result.area())

  first_column = min(max(0, -at.x >> 6), @columns)
  first_row = min(max(0, -at.y >> 3), @rows)
  end_column = max(first_column, min(@columns, (frame.width - at.x + 63) >> 6))
  end_row = max(first_row, min(@rows, (frame.height - at.y + 7) >> 3))
  Cells { first_column, end_column, first_row, end_row }
}

inline fn Packed.mixed_row(self, number: u32, r: Int, is_high: Bool) -> Row {
  claim every k in 0..word_width { result[k] == @mixed_byte(number, k, r, is_high) }

  mixed = if is_high { @mixed_high[..] } else { @mixed_low[..] }
  if mixed.is_empty() { return [u8(0); word_width] }
  row_at(mixed, Int(number) * cell_area + r * word_width)
}
