// An upper bound on how much of a drawing a frame shows at one place, which can be lowered a step
// at a time until it's exact. Most placements are out of the running long before that.
import ./art { Cells, cell_height }
import ./drawing { Drawing }
import ./picture { Point }
import ./raster { Raster }

// The pixel check goes through the drawing in this many bands.
const bands = 8

pub type Estimate {
  pub readonly most: Size,
  pub readonly is_exact: Bool = false,
  rows_checked: Size = 0,  // These are rows of cells, from the first that's inside the frame.
  seen: Size = 0,          // How many pixels they show.
}

pub fn Estimate.new(drawing: Drawing, frame: Raster, at: Point) -> Estimate {
  Estimate { most: min(drawing.painted, drawing.area_inside(frame, at)) }
}

// Goes on until the bound is exact, or less than the target.
pub fn Estimate.lower(edit self, drawing: Drawing, frame: Raster, at: Point, target: Int) {
  claim @is_exact or @most < target

  while not @is_exact and @most >= target { @check_band(drawing, frame, at) }
}

fn Estimate.check_band(edit self, drawing: Drawing, frame: Raster, at: Point) {
  art = drawing.art
  inside = art.cells_inside(frame, at)
  first_row = inside.first_row + @rows_checked
  last_row = min(first_row + (inside.last_row - inside.first_row).ceil_div(bands), inside.last_row)
  @seen += art.count_shown(frame, at, Cells { ..inside, first_row, last_row })
  @rows_checked += last_row - first_row

  width = max(0, min(art.width, frame.width - at.x) - max(0, -at.x))
  area_left = width * cell_height * (inside.last_row - last_row)
  @most = min(@most, @seen + min(art.painted_in_rows(last_row, inside.last_row), area_left))
  @is_exact = last_row == inside.last_row
}
