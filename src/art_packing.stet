// Packs a picture's paint into cells.
part of art

// Takes the paint within these bounds.
pub simd fn Art.of(cel: Raster, bounds: Bounds, clear: Color) -> Art {
  proved require cel.has_all(bounds)
  claim result.source == Source { cel, bounds, clear }

  simd512.enable()
  spec source = Source { cel, bounds, clear }
  (columns, rows) = (bounds.width.ceil_div(word_width), bounds.height.ceil_div(cell_height))
  var packed = Packed {}, first_pieces: List<u32> = [0]
  var painted: Size = 0, painted_above: List<Size> = [0]
  for row in 0..rows {
    invariant packed.is_ready(cel) and first_pieces.size == row * columns + 1
    invariant painted == source.painted_in(rect_of_cells(0, columns, 0, row))

    spec above = painted
    for column in 0..columns {
      invariant first_pieces[row * columns + column] == packed.pieces.size
      invariant has_rows(packed, first_pieces, source, columns, row)
      invariant has_row(packed, first_pieces, source, row * columns, column, row)
      invariant painted == above + source.painted_in(rect_of_cells(0, column, row, row + 1))

      spec cell = Cell { source, column, row }
      paint = paint_in(cel, bounds, clear, column, row)
      corner = bounds.corner.plus(Point { x: word_width * column, y: cell_height * row })
      spec (before, earlier_starts) = (packed, first_pieces)
      packed.add_cell(cel, corner, paint, proof_only(cell))
      first_pieces.push(u32(packed.pieces.size))
      proof cell_is_added(before, packed, earlier_starts, first_pieces, columns, cell)
      painted += count(paint)
      proof paint_is_counted(cell, paint)
    }

    proof painted_splits(source, rect_of_cells(0, columns, 0, row + 1), cell_height * row)
    painted_above.push(painted)
  }

  packed.masks.shrink_to_fit()
  packed.pieces.shrink_to_fit()
  packed.mixed_low.shrink_to_fit()
  (width, height, is_wide) = (bounds.width, bounds.height, cel.is_wide())
  Art {
    width,
    height,
    columns,
    rows,
    packed,
    first_pieces,
    painted_above,
    is_wide,
    source: proof_only(source),
  }
}

// Returns the pixels of one cell that have paint.
inline fn paint_in(cel: Raster, bounds: Bounds, clear: Color, column: Size, row: Size) -> Mask {
  spec cell = Cell { source: Source { cel, bounds, clear }, column, row }
  proved require cel.has_all(bounds)
  claim cell.has_paint(result)

  (left, top) = (word_width * column, cell_height * row)
  inside = bits_between(0, bounds.width - left)
  bare = pixels_of_color(cel, bounds.corner.plus(Point { x: left, y: top }), clear)
  var paint = [u64(0); cell_height]
  for r in 0..cell_height {
    invariant every q in 0..r {
      every k in 0..word_width { has_bit(paint[q], k) == (cell.paint(k, q) is not none) }
    }

    paint[r] = if top + r < bounds.height { inside & ~bare[r] } else { 0 }
  }

  paint
}

inline fn Packed.add_cell(
  edit self,
  cel: Raster,
  corner: Point,
  paint: Mask,
  cell: ProofOnly<Cell>,
) {
  proved require @is_ready(cel) and cell.is_at(cel, corner) and cell.has_paint(paint)
  claim @is_ready(cel) and @extends(old self)
  claim @is_cell(@pieces[old @pieces.size..], cell)

  (pieces_before, masks_before) = (@pieces.size, @masks.size)
  if @add_colors(cel, corner, paint, cell) { return }
  @pieces.truncate(pieces_before)
  @masks.truncate(masks_before)
  @add_mixed(cel, corner, paint, cell)
}

// Adds a piece for each color, or returns false if there are too many.
inline fn Packed.add_colors(
  edit self,
  cel: Raster,
  corner: Point,
  paint: Mask,
  cell: ProofOnly<Cell>,
) -> Bool {
  proved require @is_ready(cel) and cell.is_at(cel, corner) and cell.has_paint(paint)
  claim @is_ready(cel) and @extends(old self)
  claim @mixed_low == old @mixed_low and @mixed_high == old @mixed_high
  claim if result { @is_cell(@pieces[old @pieces.size..], cell) }

  spec first = @pieces.size
  var rest = paint
  for _ in 0..most_colors {
    invariant @has_all_but(first, cell, rest)

    y = rest.find_where(word => word != 0) else break
    color = cel.color(cel.index(corner.x + rest[y].trailing_zeros(), corner.y + y))
    proof is_first_left(self, first, cell, rest, cel, corner, y, color)
    mask = both(pixels_of_color(cel, corner, color), rest)
    spec before = self
    @add_piece(mask, :flat(color))
    proof color_is_added(before, self, first, cell, rest, without(rest, mask), color)
    rest = without(rest, mask)
  }

  rest.all(word => word == 0)
}

inline fn Packed.add_mixed(
  edit self,
  cel: Raster,
  corner: Point,
  paint: Mask,
  cell: ProofOnly<Cell>,
) {
  proved require @is_ready(cel) and cell.is_at(cel, corner) and cell.has_paint(paint)
  claim @is_ready(cel) and @extends(old self)
  claim @is_cell(@pieces[old @pieces.size..], cell)

  number = u32(@mixed_low.size / cell_area)
  @add_piece(paint, :mixed(number))
  add_block(edit @mixed_low, block_at(cel, cel.low, corner))
  if cel.is_wide() { add_block(edit @mixed_high, block_at(cel, cel.high, corner)) }
}

inline fn add_block(edit bytes: List<u8>, block: Block) {
  claim bytes.size == old bytes.size + cell_area and (old bytes).is_prefix_of(bytes)
  claim every r in 0..cell_height {
    every k in 0..word_width { bytes[old bytes.size + word_width * r + k] == block[r][k] }
  }

  for row in block { bytes.extend(row) }
}

inline fn Packed.add_piece(edit self, mask: Mask, paint: Paint) {
  proved require @has_full_mask()
  claim @extends(old self) and @pieces.size == old @pieces.size + 1
  claim @mixed_low == old @mixed_low and @mixed_high == old @mixed_high
  claim @pieces[old @pieces.size].paint == paint
  claim @masks.get(Int(@pieces[old @pieces.size].mask)) == mask

  var common = all_bits
  for r in 0..cell_height { common &= mask[r] }
  if common == all_bits {
    @pieces.push(Piece { mask: full_mask, paint })
  } else {
    @pieces.push(Piece { mask: u32(@masks.size), paint })
    @masks.push(mask)
  }
}

inline fn pixels_of_color(picture: Raster, corner: Point, color: Color) -> Mask {
  claim every r in 0..cell_height {
    every k in 0..word_width {
      if picture.has(corner.x + k, corner.y + r) {
        has_bit(result[r], k) == (picture.pixel(corner.x + k, corner.y + r) == color)
      }
    }
  }

  var mask = bytes_equal_to(block_at(picture, picture.low, corner), low_byte(color))
  if picture.is_wide() or color > 255 {
    mask = both(mask, bytes_equal_to(block_at(picture, picture.high, corner), high_byte(color)))
  }

  mask
}
