// An upper bound on how much of a drawing a frame shows at one place, which can be lowered a step
// at a time until it's exact. Most placements are out of the running long before that.
//
// 1. A layer can't show more pixels than the frame has of its color nearby.
// 2. The layers are counted, from the largest down.
// 3. If there's paint in no layer, the whole drawing is checked, a band at a time.
part proofs/estimates

import ./art { Art, Cells, cell_height, rect_of_cells, shown_splits }
import ./color_maps { ColorMaps, color_shown_in }
import ./counting
import ./drawing { Drawing, all_shown_in, shown_is_bounded }
import ./layers { Layer, are_layers_of, most_layers }
import ./picture { Point }
import ./raster { Raster }

const bands = 8

// For each n, a bound on how many of a drawing's pixels a frame shows outside its first n layers.
pub type Allowance = [Size; most_layers + 1]

// Whether it's true with the art's top left corner at `at`.
pub spec fn allows(allowance: Allowance, drawing: Drawing, frame: Raster, at: Point) -> Bool {
  opaque

  claim if result { drawing.shown(frame, at) <= allowance[0] }

  allowance[drawing.layers.size] == drawing.unlayered and every n in 0..=drawing.layers.size {
    drawing.shown(frame, at) - shown_by(drawing.art, drawing.layers[..n], frame, at) <= allowance[n]
  }
}

spec fn shown_by(art: Art, layers: [Layer], frame: Raster, at: Point) -> Int {
  layers.sum(layer => color_shown_in(art, layer.color, frame, at, art.area()))
}

// Returns one that holds wherever the drawing is.
pub fn full_allowance(drawing: Drawing) -> Allowance {
  claim every frame: Raster {
    every at: Point { allows(result, drawing, frame, at) }
  } by {
    paint_bounds_layers(drawing, frame, at)
  }

  var limits: Limits = [0; most_layers]
  for number, layer in drawing.layers { limits[number] = layer.painted }

  allowance_by(drawing, limits)
}

// For each of a drawing's layers, its region of the color maps, unless it's outside the frame.
pub type Regions = [u32?; most_layers]

pub spec fn are_regions(
  maps: ColorMaps,
  regions: Regions,
  drawing: Drawing,
  least: Point,
  greatest: Point,
) -> Bool {
  every n in 0..drawing.layers.size { maps.covers(regions[n], drawing.layers[n], least, greatest) }
}

// Returns those for the art's top left corner being anywhere from `least` to `greatest`.
pub fn regions_of(
  edit maps: ColorMaps,
  drawing: Drawing,
  least: Point,
  greatest: Point,
) -> Regions {
  claim maps.keeps(old maps) and are_regions(maps, result, drawing, least, greatest)

  var regions: Regions = [none; most_layers]
  for number, layer in drawing.layers {
    invariant every n in 0..number { maps.covers(regions[n], drawing.layers[n], least, greatest) }

    regions[number] = maps.region_of(layer, least, greatest)
  }

  regions
}

// Returns one that holds while the layers are in these regions.
pub fn allowance_in(edit maps: ColorMaps, drawing: Drawing, regions: Regions) -> Allowance {
  claim maps.keeps(old maps)
  claim every at: Point {
    if is_within(old maps, regions, drawing, at) { allows(result, drawing, maps.frame, at) }
  } by {
    paint_bounds_layers(drawing, maps.frame, at)
  }

  var limits: Limits = [0; most_layers]
  for number, layer in drawing.layers {
    invariant every n in 0..number {
      limits[n]
        >= min(drawing.layers[n].painted, pixels_in(old maps, drawing.layers[n], regions[n]))
    }

    region = regions[number] else continue
    proof color_maps.regions_only_grow(old maps, maps, layer.color, region)
    limits[number] = min(layer.painted, maps.count_in(layer.color, region))
  }

  allowance_by(drawing, limits)
}

// For each layer, a bound on how many of its pixels a frame shows.
type Limits = [Size; most_layers]

inline fn allowance_by(drawing: Drawing, limits: Limits) -> Allowance {
  claim every frame: Raster {
    every at: Point {
      if are_limits(limits, drawing, frame, at) { allows(result, drawing, frame, at) }
    }
  } by {
    limits_add_up(result, limits, drawing, frame, at, 0)
  }

  var allowance: Allowance = [drawing.unlayered; most_layers + 1]
  for number in reverse 0..drawing.layers.size {
    allowance[number] = allowance[number + 1] + limits[number]
  }

  allowance
}

// `seen` is how many pixels are shown by the layers that have been counted, or by the rows of cells
// above `end`.
type Progress = layers(counted: u8) | rows(end: u32) | done

pub type Estimate { pub readonly most: Size, progress: Progress = :layers(0), seen: Size = 0 }

// The bound is never below the true count, and once it's exact, it is that count.
pub spec fn Estimate.is_true(self, drawing: Drawing, frame: Raster, at: Point) -> Bool {
  opaque

  claim if result { drawing.shown(frame, at) <= @most }
  claim if result and @is_exact() { drawing.shown(frame, at) == @most }

  drawing.shown(frame, at) <= @most and match @progress {
    :layers(counted) => counted <= drawing.layers.size
      and @seen == shown_by(drawing.art, drawing.layers[..Int(counted)], frame, at)
      and (counted < drawing.layers.size or @most <= @seen + drawing.unlayered)
    :rows(end) => end <= drawing.art.rows and @seen == shown_above(drawing.art, frame, at, end)
    :done => @most == drawing.shown(frame, at)
  }
}

pub fn Estimate.new(drawing: Drawing, frame: Raster, at: Point) -> Estimate {
  claim result.is_true(drawing, frame, at)

  Estimate { most: min(drawing.painted, drawing.area_inside(frame, at)) }
}

pub fn Estimate.exact(visible: Size) -> Estimate { Estimate { most: visible, progress: :done } }

pub inline fn Estimate.is_exact(self) -> Bool { @progress is :done }

pub inline fn Estimate.limit_to(edit self, allowance: Allowance) {
  @most = min(@most, allowance[0])
}

// Goes on until the bound is exact, or less than the target. With no allowance, it skips the
// layers.
pub fn Estimate.lower(
  edit self,
  edit maps: ColorMaps,
  drawing: Drawing,
  at: Point,
  allowance: Allowance?,
  target: Int,
) {
  spec frame = (old maps).frame
  proved require @is_true(drawing, frame, at)
  proved require if allowance is some(rest) { allows(rest, drawing, frame, at) }
  claim maps.frame == frame and @is_true(drawing, frame, at)
  claim @is_exact() or @most < target

  while @most >= target {
    // Each step keeps the bound true, so it's safe to stop after any.
    invariant maps.frame == frame and @is_true(drawing, frame, at)

    match @progress {
      :layers(counted) => if allowance is some(rest) and counted < drawing.layers.size {
        @seen += maps.count_shown(drawing.art, drawing.layers[Int(counted)], at)
        @most = min(@most, @seen + rest[Int(counted) + 1])
        @progress = :layers(counted + 1)
      } else if counted == drawing.layers.size and drawing.unlayered == 0 {
        proof layers_are_apart(drawing, frame, at)
        @progress = :done
      } else {
        (@progress, @seen) = (:rows(0), 0)
      }
      :rows(end) => @check_band(drawing, maps.frame, at, end)
      :done => return
    }
  }
}

fn Estimate.check_band(edit self, drawing: Drawing, frame: Raster, at: Point, start: u32) {
  proved require @is_true(drawing, frame, at) and @progress == :rows(start)
  claim @is_true(drawing, frame, at)

  art = drawing.art
  inside = art.cells_inside(frame, at)
  first_row = Int(start).clamp(inside.first_row, inside.end_row)
  end_row = min(first_row + (inside.end_row - inside.first_row).ceil_div(bands), inside.end_row)
  @seen += art.count_shown(frame, at, Cells { ..inside, first_row, end_row })
  proof band_is_next(art, frame, at, inside, start, first_row, end_row)

  width = max(0, min(art.width, frame.width - at.x) - max(0, -at.x))
  area_left = width * cell_height * (inside.end_row - end_row)
  proof rest_is_bounded(art, frame, at, inside, end_row)
  @most = min(@most, @seen + min(art.painted_in_rows(end_row, inside.end_row), area_left))
  @progress = if end_row == inside.end_row { :done } else { :rows(u32(end_row)) }
}
