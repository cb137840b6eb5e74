// A drawing's main colors, each as a layer that can be compared with the frame 512 pixels at a
// time.
import ./art { Art, Cells }
import ./picture { Color }

// Each layer needs a map of its color in the frame, which isn't worth making for a minor color.
pub const most_layers = 12

// One of the art's masks, and the row of cells that it's in.
pub data Stamp { mask: u32, row: u32 }

// The stamps are grouped by column, and `starts` says where each group begins and the last one
// ends.
pub data Layer {
  color: Color,
  painted: Size,
  cells: Cells,
  starts: List<Size>,
  stamps: List<Stamp>,
}

// Returns the layers from the largest down. They leave out the mixed cells.
pub fn layers_of(art: Art) -> List<Layer> {
  var by_color = Map<Color, Layer>()
  for column in 0..art.columns {
    for row in 0..art.rows {
      for piece in art.cell(column, row) {
        :flat(color) = piece.paint else continue
        edit layer = by_color.get_or_insert_by(color, () => Layer.new(color, column, row))
        layer.add(column, row, piece.mask, art.area_of(piece))
      }
    }
  }

  var layers = by_color.values().sorted_by(layer => -layer.painted)
  layers.truncate(most_layers)
  for edit layer in layers { layer.starts.push(layer.stamps.size) }
  layers
}

fn Layer.new(color: Color, column: Int, row: Int) -> Layer {
  cells = Cells { first_column: column, last_column: column, first_row: row, last_row: row }
  Layer { color, painted: 0, cells, starts: [], stamps: [] }
}

// The columns have to come from left to right.
fn Layer.add(edit self, column: Int, row: Int, mask: u32, area: Size) {
  @cells.last_column = column + 1
  @cells.first_row = min(@cells.first_row, row)
  @cells.last_row = max(@cells.last_row, row + 1)
  @starts.grow_to(@cells.last_column - @cells.first_column, @stamps.size)
  @stamps.push(Stamp { mask, row: u32(row) })
  @painted += area
}

// Returns those of one column, from the first row up to the last.
pub inline fn Layer.stamps_in(self, column: Int, first_row: Int, last_row: Int) -> [Stamp] {
  index = column - @cells.first_column
  stamps = @stamps[@starts[index]..@starts[index + 1]]
  if first_row <= @cells.first_row and @cells.last_row <= last_row { return stamps }
  start = stamps.partition_point(stamp => stamp.row < first_row)
  stamps[start..stamps.partition_point(stamp => stamp.row < last_row)]
}
