// What an art's pieces mean, and why they mean that once they've been packed.
part of art

pub spec fn rect_of_cells(
  first_column: Int,
  end_column: Int,
  first_row: Int,
  end_row: Int,
) -> Rect {
  rect(
    word_width * first_column,
    word_width * end_column,
    cell_height * first_row,
    cell_height * end_row,
  )
}

// One cell of the source. Its pixels are named by their bit k and their row r.
pub spec data Cell { source: Source, column: Int, row: Int }

pub spec fn Cell.paint(self, k: Int, r: Int) -> Color? {
  @source.paint(word_width * @column + k, cell_height * @row + r)
}

spec fn Cell.is_at(self, cel: Raster, corner: Point) -> Bool {
  cel == @source.cel
    and corner.x == @source.bounds.corner.x + word_width * @column
    and corner.y == @source.bounds.corner.y + cell_height * @row
}

spec fn Cell.has_paint(self, mask: Mask) -> Bool {
  every r in 0..cell_height {
    every k in 0..word_width { has_bit(mask[r], k) == (@paint(k, r) is not none) }
  }
}

spec fn Cell.paints_all(self, mask: Mask) -> Bool {
  every r in 0..cell_height {
    every k in 0..word_width {
      if has_bit(mask[r], k) { @paint(k, r) is not none }
    }
  }
}

pub spec fn Cell.has_color(self, mask: Mask, color: Color) -> Bool {
  every r in 0..cell_height {
    every k in 0..word_width { has_bit(mask[r], k) == (@paint(k, r) == color) }
  }
}

spec fn Cell.has_byte(self, k: Int, r: Int, byte: u8, is_high: Bool) -> Bool {
  @paint(k, r) is some(color) and byte_of(color, is_high) == byte
}

spec fn Cell.has_bytes(self, mixed: [u8], number: Int, is_high: Bool) -> Bool {
  every r in 0..cell_height {
    every k in 0..word_width {
      @paint(k, r) is none
        or @has_byte(k, r, byte_at(mixed, cell_area * number + word_width * r + k), is_high)
    }
  }
}

spec fn Packed.mixed_byte(self, number: Int, k: Int, r: Int, is_high: Bool) -> u8 {
  index = cell_area * number + word_width * r + k
  if is_high { byte_at(@mixed_high, index) } else { byte_at(@mixed_low, index) }
}

spec fn Packed.byte_in(self, piece: Piece, k: Int, r: Int, is_high: Bool) -> u8 {
  match piece.paint {
    :flat(color) => byte_of(color, is_high)
    :mixed(number) => @mixed_byte(number, k, r, is_high)
  }
}

spec fn Packed.mask_of(self, piece: Piece) -> Mask {
  if piece.mask < @masks.size { @masks[Int(piece.mask)] } else { [0; cell_height] }
}

spec fn Packed.has_pixel(self, piece: Piece, k: Int, r: Int) -> Bool {
  0 <= r < cell_height and has_bit(@mask_of(piece)[r], k)
}

// A flat piece has all of the cell's paint of its color, and a mixed one has all of its paint.
spec fn Packed.is_piece(self, piece: Piece, cell: Cell) -> Bool {
  opaque
  piece.mask < @masks.size and match piece.paint {
    :flat(color) =>
      cell.has_color(@mask_of(piece), color) and (cell.source.cel.is_wide() or color < 256)
    :mixed(number) => cell.has_paint(@mask_of(piece))
      and cell_area * (number + 1) <= @mixed_low.size
      and cell.has_bytes(@mixed_low, number, false)
      and cell.has_bytes(@mixed_high, number, true)
  }
}

// The pieces leave none of the cell's paint out.
pub spec fn Packed.is_cell(self, pieces: [Piece], cell: Cell) -> Bool {
  opaque
  (every i in 0..pieces.size { @is_piece(pieces[i], cell) }) and every r in 0..cell_height {
    every k in 0..word_width {
      cell.paint(k, r) is none or any i in 0..pieces.size { has_bit(@mask_of(pieces[i])[r], k) }
    }
  }
}

spec fn Art.pieces_at(self, column: Int, row: Int) -> [Piece] {
  index = row * @columns + column
  (start, end) = (Int(@first_pieces.get(index) else 0), Int(@first_pieces.get(index + 1) else 0))
  if start <= end <= @packed.pieces.size { @packed.pieces[start..end] } else { [] }
}

// The first few cells of a row, whose starts begin at `first`.
spec fn has_row(
  packed: Packed,
  starts: [u32],
  source: Source,
  first: Int,
  columns: Int,
  row: Int,
) -> Bool {
  opaque
  every column in 0..columns {
    has_cell(packed, starts, first + column, Cell { source, column, row })
  }
}

spec fn has_cell(packed: Packed, starts: [u32], index: Int, cell: Cell) -> Bool {
  opaque
  0 <= index < starts.size - 1
    and starts[index] <= starts[index + 1] <= packed.pieces.size
    and packed.is_cell(packed.pieces[Int(starts[index])..Int(starts[index + 1])], cell)
}

spec fn has_rows(packed: Packed, starts: [u32], source: Source, columns: Int, rows: Int) -> Bool {
  opaque
  every row in 0..rows { has_row(packed, starts, source, row * columns, columns, row) }
}

spec fn counts_paint(painted_above: [Size], source: Source, columns: Int) -> Bool {
  opaque
  every row in 0..painted_above.size {
    painted_above[row] == source.painted_in(rect_of_cells(0, columns, 0, row))
  }
}

spec fn Packed.has_full_mask(self) -> Bool {
  @masks.size > 0 and @masks[0] == [all_bits; cell_height]
}

// Whether it can take another of this picture's cells.
spec fn Packed.is_ready(self, cel: Raster) -> Bool {
  @has_full_mask()
    and @mixed_low.size % cell_area == 0
    and @mixed_high.size == if cel.is_wide() { @mixed_low.size } else { 0 }
}

spec fn Packed.extends(self, before: Packed) -> Bool {
  before.masks.is_prefix_of(@masks)
    and before.pieces.is_prefix_of(@pieces)
    and before.mixed_low.is_prefix_of(@mixed_low)
    and before.mixed_high.is_prefix_of(@mixed_high)
}

// The pieces from `first` on are flat, and `rest` is the paint of the cell's other colors.
spec fn Packed.has_all_but(self, first: Int, cell: Cell, rest: Mask) -> Bool {
  opaque
  0 <= first <= @pieces.size
    and (every i in first..@pieces.size {
      @pieces[i].paint is :flat(_) and @is_piece(@pieces[i], cell)
    })
    and every r in 0..cell_height {
      every k in 0..word_width {
        has_bit(rest[r], k) == (cell.paint(k, r) is some(color) and not @has_color(first, color))
      }
    }
}

spec fn Packed.has_color(self, first: Int, color: Color) -> Bool {
  any i in max(first, 0)..@pieces.size { @pieces[i].paint == :flat(color) }
}

proof fn is_first_left(
  packed: Packed,
  first: Int,
  cell: Cell,
  rest: Mask,
  cel: Raster,
  corner: Point,
  y: Int,
  color: Color,
) {
  require 0 <= y < cell_height,
    rest[y] != 0,
    packed.has_all_but(first, cell, rest),
    cell.is_at(cel, corner)

  spec x = corner.x + rest[y].trailing_zeros()

  require color == color_of(cel.byte(cel.low, x, corner.y + y), cel.byte(cel.high, x, corner.y + y))

  claim cel.is_wide() or color < 256
  claim every r in 0..cell_height {
    every k in 0..word_width {
      (cell.paint(k, r) == color)
          == (has_bit(rest[r], k) and cel.pixel(corner.x + k, corner.y + r) == color)
        and (cel.has(corner.x + k, corner.y + r) or not has_bit(rest[r], k))
    }
  }

  prove cell.paint(rest[y].trailing_zeros(), y) == color
}

proof fn color_is_added(
  before: Packed,
  after: Packed,
  first: Int,
  cell: Cell,
  rest: Mask,
  left: Mask,
  color: Color,
) {
  require before.has_all_but(first, cell, rest),
    after.extends(before),
    after.pieces.size == before.pieces.size + 1

  spec piece = after.pieces[before.pieces.size]

  require piece.paint == :flat(color), after.is_piece(piece, cell)
  require every r in 0..cell_height {
    every k in 0..word_width {
      has_bit(left[r], k) == (has_bit(rest[r], k) and cell.paint(k, r) != color)
    }
  }

  claim after.has_all_but(first, cell, left)
}

proof fn cell_stays(
  before: Packed,
  after: Packed,
  starts: [u32],
  more: [u32],
  index: Int,
  cell: Cell,
) {
  require before.is_ready(cell.source.cel), after.is_ready(cell.source.cel), after.extends(before)
  require starts.is_prefix_of(more), has_cell(before, starts, index, cell)
  claim has_cell(after, more, index, cell)

  pieces = before.pieces[Int(starts[index])..Int(starts[index + 1])]
  prove every i in 0..pieces.size {
    after.is_piece(pieces[i], cell) and after.mask_of(pieces[i]) == before.mask_of(pieces[i])
  }
}

proof fn row_stays(
  before: Packed,
  after: Packed,
  starts: [u32],
  more: [u32],
  source: Source,
  first: Int,
  columns: Int,
  row: Int,
) {
  require before.is_ready(source.cel), after.is_ready(source.cel), after.extends(before)
  require starts.is_prefix_of(more), has_row(before, starts, source, first, columns, row)
  claim has_row(after, more, source, first, columns, row)

  prove every column in 0..columns {
    has_cell(after, more, first + column, Cell { source, column, row })
  } by {
    cell_stays(before, after, starts, more, first + column, Cell { source, column, row })
  }
}

proof fn cell_is_added(
  before: Packed,
  after: Packed,
  starts: [u32],
  more: [u32],
  columns: Int,
  cell: Cell,
) {
  spec first = cell.row * columns

  require before.is_ready(cell.source.cel), after.is_ready(cell.source.cel), after.extends(before)
  require starts.is_prefix_of(more),
    starts.size == first + cell.column + 1,
    starts.size > 0,
    more.size == starts.size + 1
  require starts[starts.size - 1] == before.pieces.size, more[starts.size] == after.pieces.size
  require has_rows(before, starts, cell.source, columns, cell.row)
  require has_row(before, starts, cell.source, first, cell.column, cell.row)
  require after.is_cell(after.pieces[before.pieces.size..], cell)

  claim has_rows(after, more, cell.source, columns, cell.row)
  claim has_row(after, more, cell.source, first, cell.column + 1, cell.row)

  prove every row in 0..cell.row {
    has_row(after, more, cell.source, row * columns, columns, row)
  } by {
    row_stays(before, after, starts, more, cell.source, row * columns, columns, row)
  }

  row_stays(before, after, starts, more, cell.source, first, cell.column, cell.row)
}

proof fn painted_splits(source: Source, area: Rect, middle: Int) {
  require area.top <= middle <= area.bottom
  claim source.painted_in(area)
    == source.painted_in(Rect { ..area, bottom: middle })
      + source.painted_in(Rect { ..area, top: middle })
}

proof fn paint_is_counted(cell: Cell, paint: Mask) {
  spec area = rect_of_cells(0, cell.column + 1, cell.row, cell.row + 1)
  spec left = word_width * cell.column

  require cell.column >= 0, cell.has_paint(paint)

  claim cell.source.painted_in(area)
    == cell.source.painted_in(Rect { ..area, right: left }) + ones_in(paint)

  counting.column_counts(paint, left, area.top, (x, y) => cell.source.paint(x, y) is not none)
  counting.split_at_x(area, left, (x, y) => cell.source.paint(x, y) is not none)
}

proof fn piece_has_its_bytes(packed: Packed, piece: Piece, cell: Cell, is_high: Bool) {
  require packed.is_piece(piece, cell)
  claim every r in 0..cell_height {
    every k in 0..word_width {
      if has_bit(packed.mask_of(piece)[r], k) {
        cell.has_byte(k, r, packed.byte_in(piece, k, r, is_high), is_high)
      }
    }
  }
}

// The cell's top left corner is at this place in the frame.
spec fn Cell.shows(self, frame: Raster, left: Int, top: Int, k: Int, r: Int) -> Bool {
  @paint(k, r) is not none and frame.pixel(left + k, top + r) == @paint(k, r)
}

spec fn Cell.is_shown(self, frame: Raster, left: Int, top: Int, mask: Mask) -> Bool {
  every r in 0..cell_height {
    every k in 0..word_width { has_bit(mask[r], k) == @shows(frame, left, top, k, r) }
  }
}

spec fn Cell.is_shown_between_sides(self, frame: Raster, corner: Point, mask: Mask) -> Bool {
  every r in 0..cell_height {
    every k in 0..word_width {
      if 0 <= corner.x + k < frame.width {
        has_bit(mask[r], k) == @shows(frame, corner.x, corner.y, k, r)
      }
    }
  }
}

pub proof fn shown_splits(art: Art, frame: Raster, at: Point, area: Rect, middle: Int) {
  require area.top <= middle <= area.bottom
  claim art.shown_in(frame, at, area)
    == art.shown_in(frame, at, Rect { ..area, bottom: middle })
      + art.shown_in(frame, at, Rect { ..area, top: middle })
}

proof fn shown_is_counted(
  art: Art,
  frame: Raster,
  at: Point,
  first: Int,
  column: Int,
  row: Int,
  shown: Mask,
) {
  spec area = rect_of_cells(first, column + 1, row, row + 1)
  spec left = word_width * column

  require first <= column,
    Cell { source: art.source, column, row }.is_shown(frame, at.x + left, at.y + area.top, shown)

  claim art.shown_in(frame, at, area)
    == art.shown_in(frame, at, Rect { ..area, right: left }) + ones_in(shown)

  counting.column_counts(shown, left, area.top, (x, y) => art.shows(frame, at, x, y))
  counting.split_at_x(area, left, (x, y) => art.shows(frame, at, x, y))
}

spec fn Cells.is_covered_by(self, at: Point, pixels: Bitmap) -> Bool {
  pixels.corner.x == at.x + word_width * @first_column
    and pixels.corner.y == at.y + cell_height * @first_row
    and pixels.columns == @end_column - @first_column
    and pixels.height == cell_height * (@end_row - @first_row)
}

// The column and the row count from the corner of the cells.
spec fn Art.is_word_shown(
  self,
  frame: Raster,
  at: Point,
  cells: Cells,
  column: Int,
  y: Int,
  word: u64,
) -> Bool {
  opaque
  every k in 0..word_width {
    has_bit(word, k) == @shows(
      frame,
      at,
      word_width * (cells.first_column + column) + k,
      cell_height * cells.first_row + y,
    )
  }
}

proof fn words_are_shown(art: Art, frame: Raster, at: Point, cells: Cells, pixels: Bitmap) {
  require cells.is_covered_by(at, pixels), art.only_shows_in(frame, at, cells.area())
  require every y in 0..pixels.height {
    every c in 0..pixels.columns { art.is_word_shown(frame, at, cells, c, y, pixels.word(c, y)) }
  }

  claim art.is_shown_by(frame, at, pixels)

  area = pixels.area()
  prove every y in area.top..area.bottom {
    every x in area.left..area.right {
      pixels.holds(x, y) == art.shows(frame, at, x - at.x, y - at.y)
    }
  }
}

// Whether the art paints each pixel of a set that lies over these cells.
spec fn Art.has_only_paint(self, cells: Cells, pixels: Bitmap) -> Bool {
  every y in 0..pixels.height {
    every c in 0..pixels.columns {
      every k in 0..word_width {
        if has_bit(pixels.word(c, y), k) {
          @paint(word_width * (cells.first_column + c) + k, cell_height * cells.first_row + y)
            is not none
        }
      }
    }
  }
}

pub proof fn count_of_shown(art: Art, frame: Raster, at: Point, pixels: Bitmap) {
  require art.is_shown_by(frame, at, pixels)
  claim pixels.area().count((x, y) => pixels.holds(x, y)) == art.shown_count(frame, at)

  counting.moves_into(
    pixels.area(),
    (x, y) => pixels.holds(x, y),
    -at.x,
    -at.y,
    art.area(),
    (x, y) => art.shows(frame, at, x, y),
  )
  counting.moves_into(
    art.area(),
    (x, y) => art.shows(frame, at, x, y),
    at.x,
    at.y,
    pixels.area(),
    (x, y) => pixels.holds(x, y),
  )
}

// An unpacked plane is words of 64 bytes, in reading order.
spec fn slot(columns: Int, column: Int, y: Int) -> Int {
  opaque
  y * columns + column
}

spec fn Art.byte_of_plane(self, plane: [u8], column: Int, y: Int, k: Int) -> u8 {
  byte_at(plane, padding + word_width * slot(@columns, column, y) + k)
}

// The paint has been laid on those pixels that `is_done` picks by their column, y and bit. The rest
// are as they were.
spec fn Art.is_painted(
  self,
  before: [u8],
  after: [u8],
  is_high: Bool,
  is_done: fn(Int, Int, Int) -> Bool,
) -> Bool {
  before.size == after.size and every y in 0..cell_height * @rows {
    every column in 0..@columns {
      every k in 0..word_width {
        @byte_of_plane(after, column, y, k)
          == if is_done(column, y, k) and @paint(word_width * column + k, y) is some(color) {
            byte_of(color, is_high)
          } else {
            @byte_of_plane(before, column, y, k)
          }
      }
    }
  }
}

proof fn planes_are_painted(art: Art, cel: Raster, clear: Color) {
  require cel.width == word_width * art.columns, cel.height == cell_height * art.rows
  require every y in 0..cel.height {
    every column in 0..art.columns {
      every k in 0..word_width {
        color = art.paint(word_width * column + k, y) else clear
        art.byte_of_plane(cel.low, column, y, k) == low_byte(color)
          and art.byte_of_plane(cel.high, column, y, k) == high_byte(color)
      }
    }
  }

  claim art.is_unpacked_as(cel, clear)

  prove every y in 0..cel.height {
    every x in 0..cel.width { cel.pixel(x, y) == (art.paint(x, y) else clear) }
  } by {
    (column, k) = (x / word_width, x % word_width)
    prove word_width * slot(art.columns, column, y) + k == y * cel.width + x
  }
}
