// A drawing's paint, kept as a mask for each color of each small cell.
//
// Flat colors take about a third of the room that their bytes would, and so more poses stay in the
// cache. A cell with many colors keeps its bytes.
import cpu/simd512
import ./bitmap { Bitmap, all_bits, bits_between, word_width }
import ./picture { Bounds, Color, Point, Side }
import ./raster {
  Raster, Row, bits_alike, bits_equal_to, color_of, high_byte, low_byte, padding, row_at,
}

// A cell is one word wide.
pub const cell_height = 8
const cell_area = word_width * cell_height

// With more colors than this, a cell's masks would be larger than its bytes.
const most_colors = 7

pub type Mask = [u64; cell_height]
type Block = [Row; cell_height]

// A mixed cell has a number, which says where its bytes are.
pub type Paint = flat(Color) | mixed(u32)

// Some of a cell's pixels. No two pieces of a cell overlap.
pub data Piece { mask: u32, paint: Paint }

// All the cells that one piece fills share this mask.
const full_mask: u32 = 0

pub type Art {
  pub readonly width: Side,
  pub readonly height: Side,
  pub readonly columns: Size,
  pub readonly rows: Size,
  pub readonly masks: List<Mask>,
  pieces: List<Piece>,
  first_pieces: List<u32>,    // For each cell in reading order, and then for the end.
  painted_above: List<Size>,  // For each row of cells, and then for the end.
  mixed_low: List<u8>,
  mixed_high: List<u8>,  // This is empty unless the art is wide.
  is_wide: Bool,         // Whether it may have colors over 255.
}

// Takes the paint within these bounds.
pub simd fn Art.of(cel: Raster, bounds: Bounds, clear: Color) -> Art {
  simd512.enable()
  var art = Art {
    width: bounds.width,
    height: bounds.height,
    columns: bounds.width.ceil_div(word_width),
    rows: bounds.height.ceil_div(cell_height),
    masks: [[all_bits; cell_height]],
    pieces: [],
    first_pieces: [0],
    painted_above: [0],
    mixed_low: [],
    mixed_high: [],
    is_wide: cel.is_wide(),
  }

  var painted: Size = 0
  for top in 0..bounds.height by cell_height {
    for left in 0..bounds.width by word_width {
      corner = bounds.corner.plus(Point { x: left, y: top })
      inside = bits_between(0, bounds.width - left)
      var paint = pixels_of_color(cel, corner, clear)
      for r in 0..cell_height {
        paint[r] = if top + r < bounds.height { inside & ~paint[r] } else { 0 }
      }

      painted += count(paint)
      art.add_cell(cel, corner, paint)
      art.first_pieces.push(u32(art.pieces.size))
    }

    art.painted_above.push(painted)
  }

  art.masks.shrink_to_fit()
  art.pieces.shrink_to_fit()
  art.mixed_low.shrink_to_fit()
  art
}

inline fn Art.add_cell(edit self, cel: Raster, corner: Point, paint: Mask) {
  (pieces_before, masks_before) = (@pieces.size, @masks.size)
  var rest = paint
  for _ in 0..most_colors {
    y = rest.find_where(word => word != 0) else return
    color = cel.color(cel.index(corner.x + rest[y].trailing_zeros(), corner.y + y))
    var mask = pixels_of_color(cel, corner, color)
    for r in 0..cell_height { mask[r] &= rest[r] }
    for r in 0..cell_height { rest[r] &= ~mask[r] }
    @add_piece(mask, :flat(color))
  }

  if count(rest) == 0 { return }
  @pieces.truncate(pieces_before)
  @masks.truncate(masks_before)
  @add_piece(paint, :mixed(u32(@mixed_low.size / cell_area)))
  for row in block_at(cel, cel.low, corner) { @mixed_low.extend(row) }
  if @is_wide {
    for row in block_at(cel, cel.high, corner) { @mixed_high.extend(row) }
  }
}

inline fn Art.add_piece(edit self, mask: Mask, paint: Paint) {
  if count(mask) == cell_area {
    @pieces.push(Piece { mask: full_mask, paint })
  } else {
    @pieces.push(Piece { mask: u32(@masks.size), paint })
    @masks.push(mask)
  }
}

inline fn count(mask: Mask) -> Size {
  var total: u64 = 0
  for r in 0..cell_height { total = total +% u64(mask[r].count_ones()) }
  Size(total)
}

// A row outside the picture is read from the nearest one inside, and a missing plane is all zeros.
inline fn block_at(raster: Raster, plane: [u8], corner: Point) -> Block {
  var block = [[u8(0); word_width]; cell_height]
  if plane.is_empty() { return block }
  for r in 0..cell_height {
    block[r] = row_at(plane, raster.index(corner.x, max(0, min(corner.y + r, raster.height - 1))))
  }

  block
}

inline fn pixels_of_color(raster: Raster, corner: Point, color: Color) -> Mask {
  var mask = [u64(0); cell_height]
  low = block_at(raster, raster.low, corner)
  for r in 0..cell_height { mask[r] = bits_equal_to(low[r], low_byte(color)) }
  if raster.is_wide() or color > 255 {
    high = block_at(raster, raster.high, corner)
    for r in 0..cell_height { mask[r] &= bits_equal_to(high[r], high_byte(color)) }
  }

  mask
}

pub fn Art.painted(self) -> Size { @painted_above[@rows] }

// Counts the paint from one row of cells up to another.
pub fn Art.painted_in_rows(self, first: Int, last: Int) -> Int {
  @painted_above[last] - @painted_above[first]
}

pub inline fn Art.cell(self, column: Int, row: Int) -> [Piece] {
  index = row * @columns + column
  @pieces[Int(@first_pieces[index])..Int(@first_pieces[index + 1])]
}

pub fn Art.area_of(self, piece: Piece) -> Size { count(@masks[Int(piece.mask)]) }

// Returns none where there's no paint.
pub fn Art.color_at(self, x: Int, y: Int) -> Color? {
  if not (0 <= x < @width and 0 <= y < @height) { return none }
  (across, down) = (x & 63, y & 7)
  piece = try @cell(x >> 6, y >> 3)
    .first_where(each => { (@masks[Int(each.mask)][down] >> across) & 1 != 0 })

  match piece.paint {
    :flat(color) => color
    :mixed(number) => {
      index = Int(number) * cell_area + down * word_width + across
      color_of(@mixed_low[index], if @is_wide { @mixed_high[index] } else { 0 })
    }
  }
}

// A rectangle of cells, from the first column and row up to the last.
pub data Cells { first_column: Int, last_column: Int, first_row: Int, last_row: Int }

// Returns the cells that are in both rectangles, if any are.
pub inline fn Cells.within(self, other: Cells) -> Cells? {
  (first_column, last_column) =
    (max(@first_column, other.first_column), min(@last_column, other.last_column))
  (first_row, last_row) = (max(@first_row, other.first_row), min(@last_row, other.last_row))
  if first_column >= last_column or first_row >= last_row { return none }
  Cells { first_column, last_column, first_row, last_row }
}

// Returns the cells that reach into the frame, with the art's top left corner at `at`.
pub inline fn Art.cells_inside(self, frame: Raster, at: Point) -> Cells {
  first_column = min(max(0, -at.x >> 6), @columns)
  first_row = min(max(0, -at.y >> 3), @rows)
  last_column = max(first_column, min(@columns, (frame.width - at.x + 63) >> 6))
  last_row = max(first_row, min(@rows, (frame.height - at.y + 7) >> 3))
  Cells { first_column, last_column, first_row, last_row }
}

// Calls visit with the column of each of these cells in one row, and its painted pixels that have
// the same color in the frame. The cells have to reach into the frame.
inline fn Art.each_shown(
  self,
  frame: Raster,
  at: Point,
  cells: Cells,
  row: Int,
  visit: fn(Int, Mask),
) {
  (top, width) = (at.y + cell_height * row, frame.width)
  is_usual = not (@is_wide or frame.is_wide()) and 0 <= top <= frame.height - cell_height
  starts = @first_pieces[row * @columns..(row + 1) * @columns + 1]
  for column in cells.first_column..cells.last_column {
    pieces = @pieces[Int(starts[column])..Int(starts[column + 1])]
    if pieces.is_empty() { continue }
    left = at.x + word_width * column
    var shown = if is_usual {
      index = frame.index(left, top)
      pixels = frame.low[index..index + (cell_height - 1) * width + word_width]
      var block = [[u8(0); word_width]; cell_height]
      for r in 0..cell_height { block[r] = row_at(pixels, r * width) }
      for r in 0..cell_height { frame.low.prefetch(index + (cell_height + r) * width) }
      @alike(pieces, block, @mixed_low, color => low_byte(color))
    } else {
      @shown_in_any_cell(frame, Point { x: left, y: top }, pieces)
    }

    if not (0 <= left <= width - word_width) {
      inside = frame.bits_inside(left)
      for r in 0..cell_height { shown[r] &= inside }
    }

    visit(column, shown)
  }
}

// This one allows for colors over 255, and for rows outside the frame.
simd fn Art.shown_in_any_cell(self, frame: Raster, corner: Point, pieces: [Piece]) -> Mask {
  simd512.enable()
  var shown =
    @alike(pieces, block_at(frame, frame.low, corner), @mixed_low, color => low_byte(color))
  high = @alike(pieces, block_at(frame, frame.high, corner), @mixed_high, color => high_byte(color))
  for r in 0..cell_height {
    shown[r] &= if 0 <= corner.y + r < frame.height { high[r] } else { 0 }
  }

  shown
}

// Compares a cell with the frame in one of the two planes.
inline fn Art.alike(
  self,
  pieces: [Piece],
  block: Block,
  mixed: [u8],
  byte_of: fn(Color) -> u8,
) -> Mask {
  var same = [u64(0); cell_height]
  for piece in pieces {
    mask = @masks[Int(piece.mask)]
    match piece.paint {
      :flat(color) => for r in 0..cell_height {
        same[r] |= bits_equal_to(block[r], byte_of(color)) & mask[r]
      }
      :mixed(number) => for r in 0..cell_height {
        same[r] = bits_alike(block[r], mixed_row(mixed, number, r)) & mask[r]
      }
    }
  }

  same
}

inline fn mixed_row(mixed: [u8], number: u32, r: Int) -> Row {
  if mixed.is_empty() { return [u8(0); word_width] }
  row_at(mixed, Int(number) * cell_area + r * word_width)
}

// Counts the pixels of these cells that the frame shows.
pub simd fn Art.count_shown(self, frame: Raster, at: Point, cells: Cells) -> Size {
  simd512.enable()
  var total: Size = 0
  for row in cells.first_row..cells.last_row {
    @each_shown(frame, at, cells, row, (_, shown) => { total += count(shown) })
  }

  total
}

// Returns the pixels of the frame that have the art's color.
pub simd fn Art.shown(self, frame: Raster, at: Point) -> Bitmap {
  simd512.enable()
  cells = @cells_inside(frame, at)
  var bitmap = cells.bitmap(at)
  for row in cells.first_row..cells.last_row {
    @each_shown(
      frame,
      at,
      cells,
      row,
      (column, shown) => cells.put(edit bitmap, column, row, shown),
    )
  }

  bitmap
}

// Returns the pixels in and around the frame that the art would paint.
pub simd fn Art.silhouette(self, frame: Raster, at: Point) -> Bitmap {
  simd512.enable()
  cells = @cells_inside(frame, at)
  var bitmap = cells.bitmap(at)
  for row in cells.first_row..cells.last_row {
    for column in cells.first_column..cells.last_column {
      var paint = [u64(0); cell_height]
      for piece in @cell(column, row) {
        mask = @masks[Int(piece.mask)]
        for r in 0..cell_height { paint[r] |= mask[r] }
      }

      cells.put(edit bitmap, column, row, paint)
    }
  }

  bitmap
}

// Returns an empty one that just covers the cells, with the art's top left corner at `at`.
fn Cells.bitmap(self, at: Point) -> Bitmap {
  Bitmap.new(Bounds {
    corner: at.plus(Point { x: word_width * @first_column, y: cell_height * @first_row }),
    width: word_width * (@last_column - @first_column),
    height: cell_height * (@last_row - @first_row),
  })
}

inline fn Cells.put(self, edit bitmap: Bitmap, column: Int, row: Int, mask: Mask) {
  top = cell_height * (row - @first_row)
  edit words = bitmap.column(column - @first_column)[top..top + cell_height]
  for r in 0..cell_height { words[r] = mask[r] }
}

// Paints the art on clear cel, which is rounded up to whole cells.
pub fn Art.unpack(self, clear: Color) -> Raster {
  is_wide = @is_wide or clear > 255
  var cel = Raster.filled(word_width * @columns, cell_height * @rows, clear, is_wide)
  @paint_plane(edit cel.low, @mixed_low, false)
  if is_wide { @paint_plane(edit cel.high, @mixed_high, true) }
  cel
}

simd fn Art.paint_plane(self, edit plane: [u8], mixed: [u8], is_high: Bool) {
  simd512.enable()
  for row in 0..@rows {
    for column in 0..@columns {
      for piece in @cell(column, row) {
        for r, word in @masks[Int(piece.mask)] {
          paint = match piece.paint {
            :flat(color) => [if is_high { high_byte(color) } else { low_byte(color) }; word_width]
            :mixed(number) => mixed_row(mixed, number, r)
          }

          start = padding + word_width * ((cell_height * row + r) * @columns + column)
          var bytes = row_at(plane, start)
          for k in 0..word_width {
            bytes[k] = if (word >> k) & 1 != 0 { paint[k] } else { bytes[k] }
          }

          plane[start..start + word_width].copy_from(bytes)
        }
      }
    }
  }
}
