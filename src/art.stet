// A drawing's paint, kept as a mask for each color of each small cell.
//
// Flat colors take about a third of the room that their bytes would, and so more poses stay in the
// cache. A cell with many colors keeps its bytes.
part proofs/art

import cpu/simd512
import ./bitmap { Bitmap, all_bits, bits_between, count_ones, word_width }
import ./counting { Rect, ones_in, rect }
import ./picture { Bounds, Color, Point, Side }
import ./raster {
  Raster, Row, bits_alike, bits_equal_to, byte_at, color_of, high_byte, low_byte, padding, row_at,
}

// A cell is one word wide.
pub const cell_height = 8
const cell_area = word_width * cell_height

// With more colors than this, a cell's masks would be larger than its bytes.
const most_colors = 7

pub type Mask = [u64; cell_height]
type Block = [Row; cell_height]

// A mixed cell has a number, which says where its bytes are.
pub type Paint = flat(Color) | mixed(u32)

// Some of a cell's pixels. No two pieces of a cell overlap.
pub data Piece { mask: u32, paint: Paint }

// All the cells that one piece fills share this mask.
const full_mask: u32 = 0

// The pieces of all the cells, and the masks and bytes that they refer to.
pub type Packed {
  pub readonly masks: List<Mask> = [[all_bits; cell_height]],
  pieces: List<Piece> = [],
  mixed_low: List<u8> = [],
  mixed_high: List<u8> = [],  // This is empty unless the art is wide.
}

// What the art was made from: the part of a picture that's within these bounds.
pub spec data Source { cel: Raster, bounds: Bounds, clear: Color }

// Counts from the corner of the bounds. It's none where there's no paint.
pub spec fn Source.paint(self, x: Int, y: Int) -> Color? {
  opaque

  claim if result is some(color) {
    0 <= x < @bounds.width
      and 0 <= y < @bounds.height
      and (@cel.is_wide() or color < 256)
      and color != @clear
  }

  color = @cel.pixel(@bounds.corner.x + x, @bounds.corner.y + y)
  if 0 <= x < @bounds.width and 0 <= y < @bounds.height and color != @clear { color } else { none }
}

pub spec fn Source.painted_in(self, area: Rect) -> Int {
  area.count((x, y) => @paint(x, y) is not none)
}

pub type Art {
  pub readonly width: Side,
  pub readonly height: Side,
  pub readonly columns: Size,
  pub readonly rows: Size,
  pub readonly packed: Packed,
  first_pieces: List<u32>,    // For each cell in reading order, and then for the end.
  painted_above: List<Size>,  // For each row of cells, and then for the end.
  is_wide: Bool,              // Whether it may have colors over 255.
  pub readonly source: ProofOnly<Source>,
}
  claim @width == @source.bounds.width and @height == @source.bounds.height
  claim @columns == (@width + 63) / word_width and @rows == (@height + 7) / cell_height
  claim @is_wide == @source.cel.is_wide()
  // Every cell has just the paint that the picture had there.
  claim has_rows(@packed, @first_pieces, @source, @columns, @rows)
  claim @painted_above.size == @rows + 1 and counts_paint(@painted_above, @source, @columns)

pub spec fn Art.paint(self, x: Int, y: Int) -> Color? { @source.paint(x, y) }

// The pixels of all its cells.
pub spec fn Art.area(self) -> Rect { rect(0, word_width * @columns, 0, cell_height * @rows) }

// Whether this pixel of the art has paint of the frame's color, with the art's top left corner at
// `at`.
pub spec fn Art.shows(self, frame: Raster, at: Point, x: Int, y: Int) -> Bool {
  @paint(x, y) is not none and frame.pixel(at.x + x, at.y + y) == @paint(x, y)
}

pub spec fn Art.shown_in(self, frame: Raster, at: Point, area: Rect) -> Int {
  area.count((x, y) => @shows(frame, at, x, y))
}

// How many of its pixels the frame shows. What's outside the frame counts as hidden.
pub spec fn Art.shown_count(self, frame: Raster, at: Point) -> Int { @shown_in(frame, at, @area()) }

pub spec fn Art.only_shows_in(self, frame: Raster, at: Point, area: Rect) -> Bool {
  every y in 0..@height {
    every x in 0..@width {
      if @shows(frame, at, x, y) { area.has(x, y) }
    }
  }
}

// Whether the set has just those pixels of the frame that show the art.
pub spec fn Art.is_shown_by(self, frame: Raster, at: Point, pixels: Bitmap) -> Bool {
  opaque
  area = pixels.area()
  (every y in area.top..area.bottom {
    every x in area.left..area.right {
      if pixels.holds(x, y) { @shows(frame, at, x - at.x, y - at.y) }
    }
  })
    and every y in 0..@height {
      every x in 0..@width {
        if @shows(frame, at, x, y) { pixels.holds(at.x + x, at.y + y) }
      }
    }
}

// Takes the paint within these bounds.
pub simd fn Art.of(cel: Raster, bounds: Bounds, clear: Color) -> Art {
  proved require cel.has_all(bounds)
  claim result.source == Source { cel, bounds, clear }

  simd512.enable()
  spec source = Source { cel, bounds, clear }
  (columns, rows) = (bounds.width.ceil_div(word_width), bounds.height.ceil_div(cell_height))
  var packed = Packed {}, first_pieces: List<u32> = [0]
  var painted: Size = 0, painted_above: List<Size> = [0]
  for row in 0..rows {
    invariant packed.is_ready(cel) and first_pieces.size == row * columns + 1
    invariant painted == source.painted_in(rect_of_cells(0, columns, 0, row))

    spec above = painted
    for column in 0..columns {
      invariant first_pieces[row * columns + column] == packed.pieces.size
      invariant has_rows(packed, first_pieces, source, columns, row)
      invariant has_row(packed, first_pieces, source, row * columns, column, row)
      invariant painted == above + source.painted_in(rect_of_cells(0, column, row, row + 1))

      spec cell = Cell { source, column, row }
      paint = paint_in(cel, bounds, clear, column, row)
      spec before = packed
      packed.add_cell(
        cel,
        bounds.corner.plus(Point { x: word_width * column, y: cell_height * row }),
        paint,
        proof_only(cell),
      )
      spec earlier_starts = first_pieces
      first_pieces.push(u32(packed.pieces.size))
      proof cell_is_added(before, packed, earlier_starts, first_pieces, columns, cell)
      painted += count(paint)
      proof paint_is_counted(cell, paint)
    }

    proof painted_splits(source, rect_of_cells(0, columns, 0, row + 1), cell_height * row)
    painted_above.push(painted)
  }

  packed.masks.shrink_to_fit()
  packed.pieces.shrink_to_fit()
  packed.mixed_low.shrink_to_fit()
  (width, height, is_wide) = (bounds.width, bounds.height, cel.is_wide())
  Art {
    width,
    height,
    columns,
    rows,
    packed,
    first_pieces,
    painted_above,
    is_wide,
    source: proof_only(source),
  }
}

// Returns the pixels of one cell that have paint.
inline fn paint_in(cel: Raster, bounds: Bounds, clear: Color, column: Size, row: Size) -> Mask {
  spec cell = Cell { source: Source { cel, bounds, clear }, column, row }
  proved require cel.has_all(bounds)
  claim cell.has_paint(result)

  (left, top) = (word_width * column, cell_height * row)
  inside = bits_between(0, bounds.width - left)
  bare = pixels_of_color(cel, bounds.corner.plus(Point { x: left, y: top }), clear)
  var paint = [u64(0); cell_height]
  for r in 0..cell_height {
    invariant every q in 0..r {
      every k in 0..word_width { has_bit(paint[q], k) == (cell.paint(k, q) is not none) }
    }

    paint[r] = if top + r < bounds.height { inside & ~bare[r] } else { 0 }
  }

  paint
}

inline fn Packed.add_cell(
  edit self,
  cel: Raster,
  corner: Point,
  paint: Mask,
  cell: ProofOnly<Cell>,
) {
  proved require @is_ready(cel) and cell.is_at(cel, corner) and cell.has_paint(paint)
  claim @is_ready(cel) and @extends(old self)
  claim @is_cell(@pieces[old @pieces.size..], cell)

  (pieces_before, masks_before) = (@pieces.size, @masks.size)
  if @add_colors(cel, corner, paint, cell) { return }
  @pieces.truncate(pieces_before)
  @masks.truncate(masks_before)
  @add_mixed(cel, corner, paint, cell)
}

// Adds a piece for each color, or returns false if there are too many.
inline fn Packed.add_colors(
  edit self,
  cel: Raster,
  corner: Point,
  paint: Mask,
  cell: ProofOnly<Cell>,
) -> Bool {
  proved require @is_ready(cel) and cell.is_at(cel, corner) and cell.has_paint(paint)
  claim @is_ready(cel) and @extends(old self)
  claim @mixed_low == old @mixed_low and @mixed_high == old @mixed_high
  claim if result { @is_cell(@pieces[old @pieces.size..], cell) }

  spec first = @pieces.size
  var rest = paint
  for _ in 0..most_colors {
    invariant @has_all_but(first, cell, rest)

    y = rest.find_where(word => word != 0) else break
    color = cel.color(cel.index(corner.x + rest[y].trailing_zeros(), corner.y + y))
    proof is_first_left(self, first, cell, rest, cel, corner, y, color)
    mask = both(pixels_of_color(cel, corner, color), rest)
    spec before = self
    @add_piece(mask, :flat(color))
    proof color_is_added(before, self, first, cell, rest, without(rest, mask), color)
    rest = without(rest, mask)
  }

  rest.all(word => word == 0)
}

inline fn Packed.add_mixed(
  edit self,
  cel: Raster,
  corner: Point,
  paint: Mask,
  cell: ProofOnly<Cell>,
) {
  proved require @is_ready(cel) and cell.is_at(cel, corner) and cell.has_paint(paint)
  claim @is_ready(cel) and @extends(old self)
  claim @is_cell(@pieces[old @pieces.size..], cell)

  number = u32(@mixed_low.size / cell_area)
  @add_piece(paint, :mixed(number))
  add_block(edit @mixed_low, block_at(cel, cel.low, corner))
  if cel.is_wide() { add_block(edit @mixed_high, block_at(cel, cel.high, corner)) }
}

inline fn add_block(edit bytes: List<u8>, block: Block) {
  claim bytes.size == old bytes.size + cell_area and (old bytes).is_prefix_of(bytes)
  claim every r in 0..cell_height {
    every k in 0..word_width { bytes[old bytes.size + word_width * r + k] == block[r][k] }
  }

  for row in block { bytes.extend(row) }
}

inline fn Packed.add_piece(edit self, mask: Mask, paint: Paint) {
  proved require @has_full_mask()
  claim @extends(old self) and @pieces.size == old @pieces.size + 1
  claim @mixed_low == old @mixed_low and @mixed_high == old @mixed_high
  claim @pieces[old @pieces.size].paint == paint
  claim @masks.get(Int(@pieces[old @pieces.size].mask)) == mask

  var common = all_bits
  for r in 0..cell_height { common &= mask[r] }
  if common == all_bits {
    @pieces.push(Piece { mask: full_mask, paint })
  } else {
    @pieces.push(Piece { mask: u32(@masks.size), paint })
    @masks.push(mask)
  }
}

inline fn count(mask: Mask) -> Size {
  claim result == ones_in(mask)

  var total: u64 = 0
  for r in 0..cell_height {
    invariant total == ones_in(mask[..r]) and total <= word_width * r

    total = total +% u64(mask[r].count_ones())
  }

  Size(total)
}

inline fn both(mask: Mask, other: Mask) -> Mask {
  claim every r in 0..cell_height {
    every k in 0..word_width {
      has_bit(result[r], k) == (has_bit(mask[r], k) and has_bit(other[r], k))
    }
  }

  var common = [u64(0); cell_height]
  for r in 0..cell_height { common[r] = mask[r] & other[r] }
  common
}

inline fn either(mask: Mask, other: Mask) -> Mask {
  claim every r in 0..cell_height {
    every k in 0..word_width {
      has_bit(result[r], k) == (has_bit(mask[r], k) or has_bit(other[r], k))
    }
  }

  var joined = [u64(0); cell_height]
  for r in 0..cell_height { joined[r] = mask[r] | other[r] }
  joined
}

inline fn without(mask: Mask, other: Mask) -> Mask {
  claim every r in 0..cell_height {
    every k in 0..word_width {
      has_bit(result[r], k) == (has_bit(mask[r], k) and not has_bit(other[r], k))
    }
  }

  var rest = [u64(0); cell_height]
  for r in 0..cell_height { rest[r] = mask[r] & ~other[r] }
  rest
}

// A row outside the picture is read from the nearest one inside, and a missing plane is all zeros.
inline fn block_at(raster: Raster, plane: [u8], corner: Point) -> Block {
  claim every r in 0..cell_height {
    every k in 0..word_width {
      if 0 <= corner.y + r < raster.height {
        result[r][k] == raster.byte(plane, corner.x + k, corner.y + r)
      }
    }
  }

  var block = [[u8(0); word_width]; cell_height]
  if plane.is_empty() { return block }
  for r in 0..cell_height {
    block[r] = row_at(plane, raster.index(corner.x, max(0, min(corner.y + r, raster.height - 1))))
  }

  block
}

inline fn pixels_of_color(picture: Raster, corner: Point, color: Color) -> Mask {
  claim every r in 0..cell_height {
    every k in 0..word_width {
      if picture.has(corner.x + k, corner.y + r) {
        has_bit(result[r], k) == (picture.pixel(corner.x + k, corner.y + r) == color)
      }
    }
  }

  var mask = bytes_equal_to(block_at(picture, picture.low, corner), low_byte(color))
  if picture.is_wide() or color > 255 {
    mask = both(mask, bytes_equal_to(block_at(picture, picture.high, corner), high_byte(color)))
  }

  mask
}

inline fn bytes_equal_to(block: Block, byte: u8) -> Mask {
  claim every r in 0..cell_height {
    every k in 0..word_width { has_bit(result[r], k) == (block[r][k] == byte) }
  }

  var mask = [u64(0); cell_height]
  for r in 0..cell_height { mask[r] = bits_equal_to(block[r], byte) }
  mask
}

inline fn byte_of(color: Color, is_high: Bool) -> u8 {
  if is_high { high_byte(color) } else { low_byte(color) }
}

pub fn Art.painted(self) -> Size {
  claim result == @source.painted_in(@area())

  @painted_above[@rows]
}

// Counts the paint from one row of cells up to another.
pub fn Art.painted_in_rows(self, first: Int, last: Int) -> Int {
  claim if first <= last {
    result == @source.painted_in(rect_of_cells(0, @columns, first, last))
  }

  proof if 0 <= first <= last {
    painted_splits(@source, rect_of_cells(0, @columns, 0, last), cell_height * first)
  }

  @painted_above[last] - @painted_above[first]
}

pub inline fn Art.cell(self, column: Int, row: Int) -> [Piece] {
  claim if 0 <= column < @columns and 0 <= row < @rows {
    @packed.is_cell(result, Cell { source: @source, column, row })
  }

  claim if 0 <= column < @columns and 0 <= row < @rows { result == @pieces_at(column, row) }

  index = row * @columns + column
  @packed.pieces[Int(@first_pieces[index])..Int(@first_pieces[index + 1])]
}

pub spec fn Art.has_flat_piece(self, color: Color, column: Int, row: Int) -> Bool {
  opaque
  any piece in @pieces_at(column, row) { piece.paint == :flat(color) }
}

// Whether this pixel has the color, and isn't in a mixed cell.
pub spec fn Art.is_flat_color(self, color: Color, x: Int, y: Int) -> Bool {
  @paint(x, y) == color and @has_flat_piece(color, x / word_width, y / cell_height)
}

pub spec fn Art.is_mask_of(self, color: Color, column: Int, row: Int, mask: u32) -> Bool {
  opaque
  mask < @packed.masks.size and every r in 0..cell_height {
    every k in 0..word_width {
      has_bit(@packed.masks[Int(mask)][r], k)
        == @is_flat_color(color, word_width * column + k, cell_height * row + r)
    }
  }
}

// Returns the mask of a cell's flat piece of this color, if it has one.
pub inline fn Art.flat_mask(self, color: Color, column: Int, row: Int) -> u32? {
  proved require 0 <= column < @columns and 0 <= row < @rows
  claim (result is not none) == @has_flat_piece(color, column, row)
  claim if result is some(mask) { @is_mask_of(color, column, row, mask) }

  piece = try @cell(column, row).first_where(each => each.paint == :flat(color))
  prove @packed.is_piece(piece, Cell { source: @source, column, row })
  piece.mask
}

pub fn Art.area_of(self, mask: u32) -> Size {
  claim mask < @packed.masks.size and result == ones_in(@packed.masks[Int(mask)])

  count(@packed.masks[Int(mask)])
}

// Returns none where there's no paint.
pub fn Art.color_at(self, x: Int, y: Int) -> Color? {
  if not (0 <= x < @width and 0 <= y < @height) { return none }
  (across, down) = (x & 63, y & 7)
  piece = try @cell(x >> 6, y >> 3)
    .first_where(each => { (@packed.masks[Int(each.mask)][down] >> across) & 1 != 0 })

  match piece.paint {
    :flat(color) => color
    :mixed(number) => {
      index = Int(number) * cell_area + down * word_width + across
      color_of(@packed.mixed_low[index], if @is_wide { @packed.mixed_high[index] } else { 0 })
    }
  }
}

// A rectangle of cells, from the first column and row up to the last.
pub data Cells { first_column: Int, last_column: Int, first_row: Int, last_row: Int }

pub spec fn Cells.area(self) -> Rect {
  rect_of_cells(@first_column, @last_column, @first_row, @last_row)
}

pub inline fn Art.has_cells(self, cells: Cells) -> Bool {
  0 <= cells.first_column <= cells.last_column <= @columns
    and 0 <= cells.first_row <= cells.last_row <= @rows
}

// Returns the cells that are in both rectangles, if any are.
pub inline fn Cells.within(self, other: Cells) -> Cells? {
  (first_column, last_column) =
    (max(@first_column, other.first_column), min(@last_column, other.last_column))
  (first_row, last_row) = (max(@first_row, other.first_row), min(@last_row, other.last_row))
  if first_column >= last_column or first_row >= last_row { return none }
  Cells { first_column, last_column, first_row, last_row }
}

// Returns the cells that reach into the frame, with the art's top left corner at `at`.
pub inline fn Art.cells_inside(self, frame: Raster, at: Point) -> Cells {
  claim @has_cells(result) and @only_shows_in(frame, at, result.area())

  first_column = min(max(0, -at.x >> 6), @columns)
  first_row = min(max(0, -at.y >> 3), @rows)
  last_column = max(first_column, min(@columns, (frame.width - at.x + 63) >> 6))
  last_row = max(first_row, min(@rows, (frame.height - at.y + 7) >> 3))
  Cells { first_column, last_column, first_row, last_row }
}

// Returns those of a cell's painted pixels that have the same color in the frame. The cell has to
// reach into the frame.
inline fn Art.shown_in_cell(
  self,
  frame: Raster,
  corner: Point,
  pieces: [Piece],
  cell: ProofOnly<Cell>,
) -> Mask {
  proved require cell.source == @source and @packed.is_cell(pieces, cell)
  claim cell.is_shown(frame, corner.x, corner.y, result)

  (left, top, width) = (corner.x, corner.y, frame.width)
  is_usual = not (@is_wide or frame.is_wide()) and 0 <= top <= frame.height - cell_height
  shown = if is_usual {
    @shown_in_usual_cell(frame, corner, pieces, cell)
  } else {
    @shown_in_any_cell(frame, corner, pieces, cell)
  }

  if 0 <= left <= width - word_width {
    shown
  } else {
    both(shown, [frame.bits_inside(left); cell_height])
  }
}

inline fn Art.shown_in_usual_cell(
  self,
  frame: Raster,
  corner: Point,
  pieces: [Piece],
  cell: ProofOnly<Cell>,
) -> Mask {
  proved require not (cell.source.cel.is_wide() or frame.is_wide())
    and 0 <= corner.y <= frame.height - cell_height
  proved require @packed.is_cell(pieces, cell)
  claim cell.is_shown_between_sides(frame, corner, result)

  (index, width) = (frame.index(corner.x, corner.y), frame.width)
  pixels = frame.low[index..index + (cell_height - 1) * width + word_width]
  var block = [[u8(0); word_width]; cell_height]
  for r in 0..cell_height {
    invariant every q in 0..r {
      every k in 0..word_width {
        block[q][k] == frame.byte(frame.low, corner.x + k, corner.y + q)
      }
    }

    block[r] = row_at(pixels, r * width)
  }

  for r in 0..cell_height { frame.low.prefetch(index + (cell_height + r) * width) }
  @packed.alike(pieces, block, false, cell)
}

// This one allows for colors over 255, and for rows outside the frame.
simd fn Art.shown_in_any_cell(
  self,
  frame: Raster,
  corner: Point,
  pieces: [Piece],
  cell: ProofOnly<Cell>,
) -> Mask {
  proved require @packed.is_cell(pieces, cell)
  claim cell.is_shown_between_sides(frame, corner, result)

  simd512.enable()
  low = @packed.alike(pieces, block_at(frame, frame.low, corner), false, cell)
  high = @packed.alike(pieces, block_at(frame, frame.high, corner), true, cell)
  same = both(low, high)
  var shown = [u64(0); cell_height]
  for r in 0..cell_height {
    shown[r] = if 0 <= corner.y + r < frame.height { same[r] } else { 0 }
  }

  shown
}

// Compares a cell with the frame in one of the two planes.
inline fn Packed.alike(
  self,
  pieces: [Piece],
  block: Block,
  is_high: Bool,
  cell: ProofOnly<Cell>,
) -> Mask {
  proved require @is_cell(pieces, cell)
  claim every r in 0..cell_height {
    every k in 0..word_width {
      has_bit(result[r], k) == cell.has_byte(k, r, block[r][k], is_high)
    }
  }

  var same = [u64(0); cell_height]
  for done, piece in pieces {
    invariant every r in 0..cell_height {
      every k in 0..word_width {
        has_bit(same[r], k)
          == (cell.has_byte(k, r, block[r][k], is_high)
            and any i in 0..done { has_bit(@mask_of(pieces[i])[r], k) })
      }
    }

    same = either(same, @piece_alike(piece, block, is_high, cell))
  }

  same
}

inline fn Packed.piece_alike(
  self,
  piece: Piece,
  block: Block,
  is_high: Bool,
  cell: ProofOnly<Cell>,
) -> Mask {
  proved require @is_piece(piece, cell)
  claim every r in 0..cell_height {
    every k in 0..word_width {
      has_bit(result[r], k)
        == (has_bit(@mask_of(piece)[r], k) and cell.has_byte(k, r, block[r][k], is_high))
    }
  }

  proof piece_has_its_bytes(self, piece, cell, is_high)
  mask = @masks[Int(piece.mask)]
  match piece.paint {
    :flat(color) => both(bytes_equal_to(block, byte_of(color, is_high)), mask)
    :mixed(number) => {
      var same = [u64(0); cell_height]
      for r in 0..cell_height {
        invariant every q in 0..r {
          every k in 0..word_width {
            has_bit(same[q], k) == (block[q][k] == @byte_in(piece, k, q, is_high))
          }
        }

        same[r] = bits_alike(block[r], @mixed_row(number, r, is_high))
      }

      both(same, mask)
    }
  }
}

inline fn Packed.mixed_row(self, number: u32, r: Int, is_high: Bool) -> Row {
  claim every k in 0..word_width { result[k] == @mixed_byte(number, k, r, is_high) }

  mixed = if is_high { @mixed_high[..] } else { @mixed_low[..] }
  if mixed.is_empty() { return [u8(0); word_width] }
  row_at(mixed, Int(number) * cell_area + r * word_width)
}

// Counts the pixels of these cells that the frame shows.
pub simd fn Art.count_shown(self, frame: Raster, at: Point, cells: Cells) -> Size {
  require @has_cells(cells)
  claim result == @shown_in(frame, at, cells.area())

  simd512.enable()
  var total: Size = 0
  for row in cells.first_row..cells.last_row {
    invariant total == @shown_in(frame, at, Cells { ..cells, last_row: row }.area())

    spec above = total
    for column in cells.first_column..cells.last_column {
      invariant total
        == above + @shown_in(frame, at, rect_of_cells(cells.first_column, column, row, row + 1))

      shown = @shown_at(frame, at, column, row)
      proof shown_is_counted(self, frame, at, cells.first_column, column, row, shown)
      total += count(shown)
    }

    proof shown_splits(
      self,
      frame,
      at,
      Cells { ..cells, last_row: row + 1 }.area(),
      cell_height * row,
    )
  }

  total
}

inline fn Art.shown_at(self, frame: Raster, at: Point, column: Int, row: Int) -> Mask {
  spec cell = Cell { source: @source, column, row }
  proved require 0 <= column < @columns and 0 <= row < @rows
  claim cell.is_shown(frame, at.x + word_width * column, at.y + cell_height * row, result)

  pieces = @cell(column, row)
  if pieces.is_empty() { return [0; cell_height] }
  @shown_in_cell(
    frame,
    Point { x: at.x + word_width * column, y: at.y + cell_height * row },
    pieces,
    proof_only(cell),
  )
}

// Returns the pixels of the frame that have the art's color.
pub simd fn Art.shown(self, frame: Raster, at: Point) -> Bitmap {
  claim @is_shown_by(frame, at, result)

  simd512.enable()
  cells = @cells_inside(frame, at)
  var pixels = cells.bitmap(at)
  for row in cells.first_row..cells.last_row {
    top = cell_height * (row - cells.first_row)
    for column in cells.first_column..cells.last_column {
      invariant every y in 0..top + cell_height {
        every c in 0..pixels.columns {
          if y < top or c < column - cells.first_column {
            @is_word_shown(frame, at, cells, c, y, pixels.word(c, y))
          }
        }
      }

      shown = @shown_at(frame, at, column, row)
      prove every y in top..top + cell_height {
        @is_word_shown(frame, at, cells, column - cells.first_column, y, shown[y - top])
      }

      pixels.put(column - cells.first_column, top, shown)
    }
  }

  proof words_are_shown(self, frame, at, cells, pixels)
  pixels
}

// Returns the pixels in and around the frame that the art would paint.
pub simd fn Art.silhouette(self, frame: Raster, at: Point) -> Bitmap {
  simd512.enable()
  cells = @cells_inside(frame, at)
  var bitmap = cells.bitmap(at)
  for row in cells.first_row..cells.last_row {
    for column in cells.first_column..cells.last_column {
      var paint = [u64(0); cell_height]
      for piece in @cell(column, row) {
        mask = @packed.masks[Int(piece.mask)]
        for r in 0..cell_height { paint[r] |= mask[r] }
      }

      bitmap.put(column - cells.first_column, cell_height * (row - cells.first_row), paint)
    }
  }

  bitmap
}

// Returns an empty one that just covers the cells, with the art's top left corner at `at`.
fn Cells.bitmap(self, at: Point) -> Bitmap {
  claim @is_covered_by(at, result)

  Bitmap.new(Bounds {
    corner: at.plus(Point { x: word_width * @first_column, y: cell_height * @first_row }),
    width: word_width * (@last_column - @first_column),
    height: cell_height * (@last_row - @first_row),
  })
}

pub spec fn Art.is_unpacked_as(self, cel: Raster, clear: Color) -> Bool {
  opaque
  every y in 0..cel.height {
    every x in 0..cel.width { cel.pixel(x, y) == (@paint(x, y) else clear) }
  }
}

// Paints the art on clear cel, which is rounded up to whole cells.
pub fn Art.unpack(self, clear: Color) -> Raster {
  claim result.width == word_width * @columns and result.height == cell_height * @rows
  claim @is_unpacked_as(result, clear)

  is_wide = @is_wide or clear > 255
  var cel = Raster.filled(word_width * @columns, cell_height * @rows, clear, is_wide)
  @paint_plane(edit cel.low, false)
  if is_wide { @paint_plane(edit cel.high, true) }
  proof planes_are_painted(self, cel, clear)
  cel
}

simd fn Art.paint_plane(self, edit plane: [u8], is_high: Bool) {
  claim @is_painted(old plane, plane, is_high, (_, _, _) => true)

  simd512.enable()
  for row in 0..@rows {
    for column in 0..@columns {
      invariant @is_painted(
        old plane,
        plane,
        is_high,
        (c, y, _) => y < cell_height * (row + Int(c < column)),
      )

      @paint_cell(edit plane, column, row, is_high)
    }
  }
}

inline fn Art.paint_cell(self, edit plane: [u8], column: Int, row: Int, is_high: Bool) {
  proved require 0 <= column < @columns and 0 <= row < @rows
  claim @is_painted(old plane, plane, is_high, (c, y, _) => c == column and y / cell_height == row)

  pieces = @cell(column, row)
  for done, piece in pieces {
    invariant @is_painted(
      old plane,
      plane,
      is_high,
      (c, y, k) => c == column
        and any i in 0..done { @packed.has_pixel(pieces[i], k, y - cell_height * row) },
    )

    @paint_piece(edit plane, column, row, piece, is_high)
  }
}

inline fn Art.paint_piece(
  self,
  edit plane: [u8],
  column: Int,
  row: Int,
  piece: Piece,
  is_high: Bool,
) {
  spec cell = Cell { source: @source, column, row }
  spec top = cell_height * row
  proved require 0 <= column < @columns and 0 <= row < @rows and @packed.is_piece(piece, cell)
  claim @is_painted(
    old plane,
    plane,
    is_high,
    (c, y, k) => c == column and @packed.has_pixel(piece, k, y - top),
  )

  proof piece_has_its_bytes(@packed, piece, cell, is_high)
  for r, word in @packed.masks[Int(piece.mask)] {
    invariant @is_painted(
      old plane,
      plane,
      is_high,
      (c, y, k) => c == column and y < top + r and @packed.has_pixel(piece, k, y - top),
    )

    paint = match piece.paint {
      :flat(color) => [byte_of(color, is_high); word_width]
      :mixed(number) => @packed.mixed_row(number, r, is_high)
    }

    @paint_word(edit plane, column, cell_height * row + r, word, paint)
  }
}

inline fn Art.paint_word(self, edit plane: [u8], column: Int, y: Int, word: u64, paint: Row) {
  proved require 0 <= column < @columns
  claim every v in 0..cell_height * @rows {
    every c in 0..@columns {
      every k in 0..word_width {
        @byte_of_plane(plane, c, v, k)
          == if c == column and v == y and has_bit(word, k) {
            paint[k]
          } else {
            @byte_of_plane(old plane, c, v, k)
          }
      }
    }
  }

  start = padding + word_width * (y * @columns + column)
  plane[start..start + word_width].copy_from(blend(row_at(plane, start), paint, word))
}

inline fn blend(under: Row, over: Row, word: u64) -> Row {
  claim every k in 0..word_width {
    result[k] == if has_bit(word, k) { over[k] } else { under[k] }
  }

  var bytes = [u8(0); word_width]
  for k in 0..word_width {
    bytes[k] = if (word >> k) & 1 != 0 { over[k] } else { under[k] }
  }

  bytes
}
