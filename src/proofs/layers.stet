// What a layer's stamps mean, and why they mean that once it's built.
part of layers

// They're the column's flat pieces of this color in these rows, each once, from the top down.
pub spec fn are_stamps(
  art: Art,
  color: Color,
  column: Int,
  first_row: Int,
  end_row: Int,
  stamps: [Stamp],
) -> Bool {
  opaque
  (every j in 0..stamps.size {
    every i in 0..j { stamps[i].row < stamps[j].row }
  })
    and (every i in 0..stamps.size {
      first_row <= stamps[i].row < end_row
        and art.has_flat_piece(color, column, stamps[i].row)
        and art.is_mask_of(color, column, stamps[i].row, stamps[i].mask)
    })
    and every row in first_row..end_row {
      if art.has_flat_piece(color, column, row) {
        any i in 0..stamps.size { stamps[i].row == row }
      }
    }
}

spec fn has_column(art: Art, color: Color, starts: [Size], stamps: [Stamp], column: Int) -> Bool {
  opaque
  0 <= column < starts.size - 1
    and starts[column] <= starts[column + 1] <= stamps.size
    and are_stamps(art, color, column, 0, art.rows, stamps[starts[column]..starts[column + 1]])
}

spec fn is_boxed(art: Art, color: Color, column: Int, cells: Cells) -> Bool {
  every row in 0..art.rows {
    if art.has_flat_piece(color, column, row) {
      cells.first_column <= column < cells.end_column and cells.first_row <= row < cells.end_row
    }
  }
}

pub proof fn layer_is_boxed(art: Art, layer: Layer) {
  require layer.is_of(art)
  claim every y in 0..art.height {
    every x in 0..art.width {
      if art.is_flat_color(layer.color, x, y) { layer.cells.area().has(x, y) }
    }
  }
}

proof fn no_flat_paint(
  art: Art,
  color: Color,
  first_column: Int,
  end_column: Int,
  first_row: Int,
  end_row: Int,
) {
  spec area = rect_of_cells(first_column, end_column, first_row, end_row)

  require every column in first_column..end_column {
    every row in first_row..end_row { not art.has_flat_piece(color, column, row) }
  }

  claim flat_paint_in(art, color, area) == 0

  counting.none_pass(area, (x, y) => art.is_flat_color(color, x, y))
}

proof fn cell_is_stamped(
  art: Art,
  color: Color,
  column: Int,
  row: Int,
  found: u32?,
  before: [Stamp],
  after: [Stamp],
) {
  spec area = rect_of_cells(column, column + 1, 0, row + 1)
  spec above = rect_of_cells(column, column + 1, 0, row)

  require row >= 0, are_stamps(art, color, column, 0, row, before), before.is_prefix_of(after)
  require (found is not none) == art.has_flat_piece(color, column, row),
    after.size == before.size + Int(found is not none)
  require if found is some(mask) {
    mask < art.packed.masks.size
      and art.is_mask_of(color, column, row, mask)
      and after[before.size].mask == mask
      and after[before.size].row == row
  }

  claim are_stamps(art, color, column, 0, row + 1, after)
  claim flat_paint_in(art, color, area) - flat_paint_in(art, color, above)
    == if found is some(mask) { ones_in(art.packed.masks[Int(mask)]) } else { 0 }

  counting.split_at_y(area, above.bottom, (x, y) => art.is_flat_color(color, x, y))
  if found is some(mask) {
    counting.column_counts(
      art.packed.masks[Int(mask)],
      area.left,
      above.bottom,
      (x, y) => art.is_flat_color(color, x, y),
    )
  } else {
    no_flat_paint(art, color, column, column + 1, row, row + 1)
  }
}

proof fn column_is_added(
  art: Art,
  color: Color,
  starts: [Size],
  stamps: [Stamp],
  more_starts: [Size],
  more: [Stamp],
) {
  spec column = starts.size - 1
  spec area = rect_of_cells(0, column + 1, 0, art.rows)
  spec added = rect_of_cells(column, column + 1, 0, art.rows)

  require starts.size > 0,
    starts.is_prefix_of(more_starts),
    stamps.is_prefix_of(more),
    more_starts.size == starts.size + 1
  require starts[column] == stamps.size, more_starts[column + 1] == more.size
  require every c in 0..column { has_column(art, color, starts, stamps, c) }
  require are_stamps(art, color, column, 0, art.rows, more[stamps.size..])

  claim every c in 0..column + 1 { has_column(art, color, more_starts, more, c) }
  claim flat_paint_in(art, color, area)
    == flat_paint_in(art, color, Rect { ..area, right: added.left })
      + flat_paint_in(art, color, added)

  counting.split_at_x(area, added.left, (x, y) => art.is_flat_color(color, x, y))
}
