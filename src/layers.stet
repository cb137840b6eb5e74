// A drawing's main colors, each as a layer that can be compared with the frame 512 pixels at a
// time.
part proofs/layers

import ./art { Art, Cells, rect_of_cells }
import ./counting { Rect, ones_in }
import ./picture { Color }

// Each layer needs a map of its color in the frame, which isn't worth making for a minor color.
pub const most_layers = 12

// One of the art's masks, and the row of cells that it's in.
pub data Stamp { mask: u32, row: u32 }

// The stamps are grouped by column. `starts` says where the group begins for each of the art's
// columns, and where the last one ends. `cells` is a rectangle that has them all.
pub data Layer {
  color: Color,
  painted: Size,
  cells: Cells,
  starts: List<Size>,
  stamps: List<Stamp>,
}

// Whether it has just the art's flat paint of its color.
pub spec fn Layer.is_of(self, art: Art) -> Bool {
  opaque
  @painted == flat_paint_in(art, @color, art.area())
    and @starts.size == art.columns + 1
    and (every column in 0..art.columns { has_column(art, @color, @starts, @stamps, column) })
    and every column in 0..art.columns { is_boxed(art, @color, column, @cells) }
}

pub spec fn flat_paint_in(art: Art, color: Color, area: Rect) -> Int {
  area.count((x, y) => art.is_flat_color(color, x, y))
}

// They're layers of this art, and no two have a color in common.
pub spec fn are_layers_of(art: Art, layers: [Layer]) -> Bool {
  every j in 0..layers.size {
    layers[j].is_of(art) and every i in 0..j { layers[i].color != layers[j].color }
  }
}

// Returns the layers from the largest down. They leave out the mixed cells.
pub fn layers_of(art: Art) -> List<Layer> {
  claim result.size <= most_layers and are_layers_of(art, result)

  main_colors(flat_areas(art)).map(color => Layer.of(art, color))
}

fn flat_areas(art: Art) -> Map<Color, Int> {
  var areas = Map<Color, Int>()
  for column in 0..art.columns {
    for row in 0..art.rows {
      for piece in art.cell(column, row) {
        if piece.paint is :flat(color) { areas.get_or_insert(color, 0) += art.area_of(piece.mask) }
      }
    }
  }

  areas
}

fn main_colors(areas: Map<Color, Int>) -> List<Color> {
  claim result.size <= most_layers
  claim every j in 0..result.size {
    every i in 0..j { result[i] != result[j] }
  }

  var colors = areas.keys().sorted_by(color => -areas[color])
  colors.truncate(most_layers)
  colors
}

fn Layer.of(art: Art, color: Color) -> Layer {
  claim result.color == color and result.is_of(art)

  var cells = Cells { first_column: art.columns, end_column: 0, first_row: art.rows, end_row: 0 }
  var painted: Size = 0, starts: List<Size> = [0], stamps = List<Stamp>()
  for column in 0..art.columns {
    invariant painted == flat_paint_in(art, color, rect_of_cells(0, column, 0, art.rows))

    spec (earlier_starts, earlier) = (starts, stamps)
    painted += add_column(edit stamps, art, color, column)
    cells = around(cells, column, stamps[starts[column]..])
    starts.push(stamps.size)
    proof column_is_added(art, color, earlier_starts, earlier, starts, stamps)
  }

  Layer { color, painted, cells, starts, stamps }
}

// Adds the stamps of one column, and returns how many pixels they have.
inline fn add_column(edit stamps: List<Stamp>, art: Art, color: Color, column: Int) -> Size {
  proved require 0 <= column < art.columns
  claim (old stamps).is_prefix_of(stamps)
    and are_stamps(art, color, column, 0, art.rows, stamps[old stamps.size..])
  claim result == flat_paint_in(art, color, rect_of_cells(column, column + 1, 0, art.rows))

  var painted: Size = 0
  for row in 0..art.rows {
    found = art.flat_mask(color, column, row)
    spec before = stamps[old stamps.size..]
    if found is some(mask) {
      stamps.push(Stamp { mask, row: u32(row) })
      painted += art.area_of(mask)
    }

    proof cell_is_stamped(art, color, column, row, found, before, stamps[old stamps.size..])
  }

  painted
}

// Widens a rectangle to take in a column's stamps, which are in order.
inline fn around(cells: Cells, column: Int, stamps: [Stamp]) -> Cells {
  if stamps.is_empty() { return cells }
  Cells {
    first_column: min(cells.first_column, column),
    end_column: max(cells.end_column, column + 1),
    first_row: min(cells.first_row, Int(stamps[0].row)),
    end_row: max(cells.end_row, Int(stamps[stamps.size - 1].row) + 1),
  }
}

// Returns those of one column, from the first row up to the last.
pub inline fn Layer.stamps_in(
  self,
  column: Int,
  first_row: Int,
  end_row: Int,
  art: ProofOnly<Art>,
) -> [Stamp] {
  proved require @is_of(art) and 0 <= column < art.columns and 0 <= first_row <= end_row <= art.rows
  claim are_stamps(art, @color, column, first_row, end_row, result)

  stamps = @stamps[@starts[column]..@starts[column + 1]]
  if first_row <= @cells.first_row and @cells.end_row <= end_row { return stamps }
  start = stamps.partition_point(stamp => stamp.row < first_row)
  end = stamps.partition_point(stamp => stamp.row < end_row)
  stamps[start..end]
}
