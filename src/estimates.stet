// An upper bound on how much of a drawing a frame shows at one place, which can be lowered a step
// at a time until it's exact. Most placements are out of the running long before that.
//
// 1. A layer can't show more pixels than the frame has of its color nearby.
// 2. The layers are counted, from the largest down.
// 3. If there's paint in no layer, the whole drawing is checked, a band at a time.
import ./art { Cells, cell_height }
import ./color_maps { ColorMaps }
import ./drawing { Drawing }
import ./layers { Layer, most_layers }
import ./picture { Point }
import ./raster { Raster }

const bands = 8

// For each n, a bound on how many of a drawing's pixels a frame shows outside its first n layers.
pub type Allowance = [Size; most_layers + 1]

// Returns one that holds wherever the drawing is.
pub fn full_allowance(drawing: Drawing) -> Allowance {
  allowance_by(drawing, (_, layer) => layer.painted)
}

// For each of a drawing's layers, its region of the color maps, unless it's outside the frame.
pub type Regions = [u32?; most_layers]

// Returns those for the art's top left corner being anywhere from `least` to `greatest`.
pub fn regions_of(
  edit maps: ColorMaps,
  drawing: Drawing,
  least: Point,
  greatest: Point,
) -> Regions {
  var regions: Regions = [none; most_layers]
  for number, layer in drawing.layers { regions[number] = maps.region_of(layer, least, greatest) }
  regions
}

// Returns one that holds while the layers are in these regions.
pub fn allowance_in(edit maps: ColorMaps, drawing: Drawing, regions: Regions) -> Allowance {
  allowance_by(drawing, (number, layer) => {
    region = regions[number] else return 0
    min(layer.painted, maps.count_in(layer.color, region))
  })
}

inline fn allowance_by(drawing: Drawing, bound: fn(Int, Layer) -> Size) -> Allowance {
  var allowance: Allowance = [drawing.unlayered; most_layers + 1]
  for number, layer in reverse drawing.layers {
    allowance[number] = allowance[number + 1] + bound(number, layer)
  }

  allowance
}

// `seen` is how many pixels are shown by the layers, or the rows of cells, that have been counted.
type Progress = layers(counted: u8) | rows(counted: u32) | done

pub type Estimate { pub readonly most: Size, progress: Progress = :layers(0), seen: Size = 0 }

pub fn Estimate.new(drawing: Drawing, frame: Raster, at: Point) -> Estimate {
  Estimate { most: min(drawing.painted, drawing.area_inside(frame, at)) }
}

pub fn Estimate.exact(visible: Size) -> Estimate { Estimate { most: visible, progress: :done } }

pub inline fn Estimate.is_exact(self) -> Bool { @progress is :done }

pub inline fn Estimate.limit_to(edit self, allowance: Allowance) {
  @most = min(@most, allowance[0])
}

// Goes on until the bound is exact, or less than the target. With no allowance, it skips the
// layers.
pub fn Estimate.lower(
  edit self,
  edit maps: ColorMaps,
  drawing: Drawing,
  at: Point,
  allowance: Allowance?,
  target: Int,
) {
  claim @is_exact() or @most < target

  while @most >= target {
    match @progress {
      :layers(counted) => if allowance is some(rest) and counted < drawing.layers.size {
        @seen += maps.count_shown(drawing.art, drawing.layers[Int(counted)], at)
        @most = min(@most, @seen + rest[Int(counted) + 1])
        @progress = :layers(counted + 1)
      } else if counted == drawing.layers.size and drawing.unlayered == 0 {
        @progress = :done
      } else {
        (@progress, @seen) = (:rows(0), 0)
      }
      :rows(counted) => @check_band(drawing, maps.frame, at, counted)
      :done => return
    }
  }
}

fn Estimate.check_band(edit self, drawing: Drawing, frame: Raster, at: Point, counted: Int) {
  art = drawing.art
  inside = art.cells_inside(frame, at)
  first_row = inside.first_row + counted
  last_row = min(first_row + (inside.last_row - inside.first_row).ceil_div(bands), inside.last_row)
  @seen += art.count_shown(frame, at, Cells { ..inside, first_row, last_row })

  width = max(0, min(art.width, frame.width - at.x) - max(0, -at.x))
  area_left = width * cell_height * (inside.last_row - last_row)
  @most = min(@most, @seen + min(art.painted_in_rows(last_row, inside.last_row), area_left))
  @progress = if last_row == inside.last_row {
    :done
  } else {
    :rows(u32(last_row - inside.first_row))
  }
}
