// Turns an art's cells back into a picture.
part of art

pub spec fn Art.is_unpacked_as(self, cel: Raster, clear: Color) -> Bool {
  opaque
  every y in 0..cel.height {
    every x in 0..cel.width { cel.pixel(x, y) == (@paint(x, y) else clear) }
  }
}

// Paints the art on clear cel, which is rounded up to whole cells.
pub fn Art.unpack(self, clear: Color) -> Raster {
  claim result.width == word_width * @columns and result.height == cell_height * @rows
  claim @is_unpacked_as(result, clear)

  is_wide = @is_wide or clear > 255
  var cel = Raster.filled(word_width * @columns, cell_height * @rows, clear, is_wide)
  @paint_plane(edit cel.low, false)
  if is_wide { @paint_plane(edit cel.high, true) }
  proof planes_are_painted(self, cel, clear)
  cel
}

simd fn Art.paint_plane(self, edit plane: [u8], is_high: Bool) {
  claim @is_painted(old plane, plane, is_high, (_, _, _) => true)

  simd512.enable()
  for row in 0..@rows {
    for column in 0..@columns {
      invariant @is_painted(
        old plane,
        plane,
        is_high,
        (c, y, _) => y < cell_height * (row + Int(c < column)),
      )

      @paint_cell(edit plane, column, row, is_high)
    }
  }
}

inline fn Art.paint_cell(self, edit plane: [u8], column: Int, row: Int, is_high: Bool) {
  proved require 0 <= column < @columns and 0 <= row < @rows
  claim @is_painted(old plane, plane, is_high, (c, y, _) => c == column and y / cell_height == row)

  pieces = @cell(column, row)
  for done, piece in pieces {
    invariant @is_painted(
      old plane,
      plane,
      is_high,
      (c, y, k) => c == column
        and any i in 0..done { @packed.has_pixel(pieces[i], k, y - cell_height * row) },
    )

    @paint_piece(edit plane, column, row, piece, is_high)
  }
}

inline fn Art.paint_piece(
  self,
  edit plane: [u8],
  column: Int,
  row: Int,
  piece: Piece,
  is_high: Bool,
) {
  spec cell = Cell { source: @source, column, row }
  spec top = cell_height * row
  proved require 0 <= column < @columns and 0 <= row < @rows and @packed.is_piece(piece, cell)
  claim @is_painted(
    old plane,
    plane,
    is_high,
    (c, y, k) => c == column and @packed.has_pixel(piece, k, y - top),
  )

  proof piece_has_its_bytes(@packed, piece, cell, is_high)
  for r, word in @packed.masks[Int(piece.mask)] {
    invariant @is_painted(
      old plane,
      plane,
      is_high,
      (c, y, k) => c == column and y < top + r and @packed.has_pixel(piece, k, y - top),
    )

    paint = match piece.paint {
      :flat(color) => [byte_of(color, is_high); word_width]
      :mixed(number) => @packed.mixed_row(number, r, is_high)
    }

    @paint_word(edit plane, column, cell_height * row + r, word, paint)
  }
}

inline fn Art.paint_word(self, edit plane: [u8], column: Int, y: Int, word: u64, paint: Row) {
  proved require 0 <= column < @columns
  claim every v in 0..cell_height * @rows {
    every c in 0..@columns {
      every k in 0..word_width {
        @byte_of_plane(plane, c, v, k)
          == if c == column and v == y and has_bit(word, k) {
            paint[k]
          } else {
            @byte_of_plane(old plane, c, v, k)
          }
      }
    }
  }

  start = padding + word_width * (y * @columns + column)
  plane[start..start + word_width].copy_from(blend(row_at(plane, start), paint, word))
}

inline fn blend(under: Row, over: Row, word: u64) -> Row {
  claim every k in 0..word_width {
    result[k] == if has_bit(word, k) { over[k] } else { under[k] }
  }

  var bytes = [u8(0); word_width]
  for k in 0..word_width {
    bytes[k] = if (word >> k) & 1 != 0 { over[k] } else { under[k] }
  }

  bytes
}
