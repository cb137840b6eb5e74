// Compares an art's cells with a frame.
part of art

// Counts the pixels of these cells that the frame shows.
pub simd fn Art.count_shown(self, frame: Raster, at: Point, cells: Cells) -> Size {
  require @has_cells(cells)
  claim result == @shown_in(frame, at, cells.area())

  simd512.enable()
  var total: Size = 0
  for row in cells.first_row..cells.end_row {
    invariant total == @shown_in(frame, at, Cells { ..cells, end_row: row }.area())

    spec above = total
    for column in cells.first_column..cells.end_column {
      invariant total
        == above + @shown_in(frame, at, rect_of_cells(cells.first_column, column, row, row + 1))

      shown = @shown_at(frame, at, column, row)
      proof shown_is_counted(self, frame, at, cells.first_column, column, row, shown)
      total += count(shown)
    }

    proof shown_splits(
      self,
      frame,
      at,
      Cells { ..cells, end_row: row + 1 }.area(),
      cell_height * row,
    )
  }

  total
}

// Returns the pixels of the frame that have the art's color.
pub simd fn Art.shown(self, frame: Raster, at: Point) -> Bitmap {
  claim @is_shown_by(frame, at, result)

  simd512.enable()
  cells = @cells_inside(frame, at)
  var pixels = cells.bitmap(at)
  for row in cells.first_row..cells.end_row {
    top = cell_height * (row - cells.first_row)
    for column in cells.first_column..cells.end_column {
      invariant every y in 0..top + cell_height {
        every c in 0..pixels.columns {
          if y < top or c < column - cells.first_column {
            @is_word_shown(frame, at, cells, c, y, pixels.word(c, y))
          }
        }
      }

      shown = @shown_at(frame, at, column, row)
      prove every y in top..top + cell_height {
        @is_word_shown(frame, at, cells, column - cells.first_column, y, shown[y - top])
      }

      pixels.put(column - cells.first_column, top, shown)
    }
  }

  proof words_are_shown(self, frame, at, cells, pixels)
  pixels
}

// Returns the pixels in and around the frame that the art would paint.
pub simd fn Art.silhouette(self, frame: Raster, at: Point) -> Bitmap {
  claim result.all((x, y) => @paint(x - at.x, y - at.y) is not none)

  simd512.enable()
  cells = @cells_inside(frame, at)
  var bitmap = cells.bitmap(at)
  for row in cells.first_row..cells.end_row {
    invariant @has_only_paint(cells, bitmap)

    for column in cells.first_column..cells.end_column {
      paint = @paint_in_cell(column, row)
      bitmap.put(column - cells.first_column, cell_height * (row - cells.first_row), paint)
    }
  }

  bitmap
}

inline fn Art.paint_in_cell(self, column: Int, row: Int) -> Mask {
  spec cell = Cell { source: @source, column, row }
  proved require 0 <= column < @columns and 0 <= row < @rows
  claim cell.paints_all(result)

  var paint = [u64(0); cell_height]
  for piece in @cell(column, row) {
    proof piece_has_its_bytes(@packed, piece, cell, false)
    paint = either(paint, @packed.masks[Int(piece.mask)])
  }

  paint
}

// Returns an empty one that just covers the cells, with the art's top left corner at `at`.
fn Cells.bitmap(self, at: Point) -> Bitmap {
  claim @is_covered_by(at, result)

  Bitmap.new(Bounds {
    corner: at.plus(Point { x: word_width * @first_column, y: cell_height * @first_row }),
    width: word_width * (@end_column - @first_column),
    height: cell_height * (@end_row - @first_row),
  })
}

inline fn Art.shown_at(self, frame: Raster, at: Point, column: Int, row: Int) -> Mask {
  spec cell = Cell { source: @source, column, row }
  proved require 0 <= column < @columns and 0 <= row < @rows
  claim cell.is_shown(frame, at.x + word_width * column, at.y + cell_height * row, result)

  pieces = @cell(column, row)
  if pieces.is_empty() { return [0; cell_height] }
  @shown_in_cell(
    frame,
    Point { x: at.x + word_width * column, y: at.y + cell_height * row },
    pieces,
    proof_only(cell),
  )
}

// Returns those of a cell's painted pixels that have the same color in the frame. The cell has to
// reach into the frame.
inline fn Art.shown_in_cell(
  self,
  frame: Raster,
  corner: Point,
  pieces: [Piece],
  cell: ProofOnly<Cell>,
) -> Mask {
  proved require cell.source == @source and @packed.is_cell(pieces, cell)
  claim cell.is_shown(frame, corner.x, corner.y, result)

  (left, top, width) = (corner.x, corner.y, frame.width)
  is_usual = not (@is_wide or frame.is_wide()) and 0 <= top <= frame.height - cell_height
  shown = if is_usual {
    @shown_in_usual_cell(frame, corner, pieces, cell)
  } else {
    @shown_in_any_cell(frame, corner, pieces, cell)
  }

  if 0 <= left <= width - word_width {
    shown
  } else {
    both(shown, [frame.bits_inside(left); cell_height])
  }
}

inline fn Art.shown_in_usual_cell(
  self,
  frame: Raster,
  corner: Point,
  pieces: [Piece],
  cell: ProofOnly<Cell>,
) -> Mask {
  proved require not (cell.source.cel.is_wide() or frame.is_wide())
    and 0 <= corner.y <= frame.height - cell_height
  proved require @packed.is_cell(pieces, cell)
  claim cell.is_shown_between_sides(frame, corner, result)

  (index, width) = (frame.index(corner.x, corner.y), frame.width)
  pixels = frame.low[index..index + (cell_height - 1) * width + word_width]
  var block = [[u8(0); word_width]; cell_height]
  for r in 0..cell_height {
    invariant every q in 0..r {
      every k in 0..word_width {
        block[q][k] == frame.byte(frame.low, corner.x + k, corner.y + q)
      }
    }

    block[r] = row_at(pixels, r * width)
  }

  for r in 0..cell_height { frame.low.prefetch(index + (cell_height + r) * width) }
  @packed.alike(pieces, block, false, cell)
}

// This one allows for colors over 255, and for rows outside the frame.
simd fn Art.shown_in_any_cell(
  self,
  frame: Raster,
  corner: Point,
  pieces: [Piece],
  cell: ProofOnly<Cell>,
) -> Mask {
  proved require @packed.is_cell(pieces, cell)
  claim cell.is_shown_between_sides(frame, corner, result)

  simd512.enable()
  low = @packed.alike(pieces, block_at(frame, frame.low, corner), false, cell)
  high = @packed.alike(pieces, block_at(frame, frame.high, corner), true, cell)
  same = both(low, high)
  var shown = [u64(0); cell_height]
  for r in 0..cell_height {
    shown[r] = if 0 <= corner.y + r < frame.height { same[r] } else { 0 }
  }

  shown
}

// Compares a cell with the frame in one of the two planes.
inline fn Packed.alike(
  self,
  pieces: [Piece],
  block: Block,
  is_high: Bool,
  cell: ProofOnly<Cell>,
) -> Mask {
  proved require @is_cell(pieces, cell)
  claim every r in 0..cell_height {
    every k in 0..word_width {
      has_bit(result[r], k) == cell.has_byte(k, r, block[r][k], is_high)
    }
  }

  var same = [u64(0); cell_height]
  for done, piece in pieces {
    invariant every r in 0..cell_height {
      every k in 0..word_width {
        has_bit(same[r], k)
          == (cell.has_byte(k, r, block[r][k], is_high)
            and any i in 0..done { has_bit(@mask_of(pieces[i])[r], k) })
      }
    }

    same = either(same, @piece_alike(piece, block, is_high, cell))
  }

  same
}

inline fn Packed.piece_alike(
  self,
  piece: Piece,
  block: Block,
  is_high: Bool,
  cell: ProofOnly<Cell>,
) -> Mask {
  proved require @is_piece(piece, cell)
  claim every r in 0..cell_height {
    every k in 0..word_width {
      has_bit(result[r], k)
        == (has_bit(@mask_of(piece)[r], k) and cell.has_byte(k, r, block[r][k], is_high))
    }
  }

  proof piece_has_its_bytes(self, piece, cell, is_high)
  mask = @masks[Int(piece.mask)]
  match piece.paint {
    :flat(color) => both(bytes_equal_to(block, byte_of(color, is_high)), mask)
    :mixed(number) => {
      var same = [u64(0); cell_height]
      for r in 0..cell_height {
        invariant every q in 0..r {
          every k in 0..word_width {
            has_bit(same[q], k) == (block[q][k] == @byte_in(piece, k, q, is_high))
          }
        }

        same[r] = bits_alike(block[r], @mixed_row(number, r, is_high))
      }

      both(same, mask)
    }
  }
}
