// Why the layers' counts and the bands' counts add up to what a frame shows of a drawing.
part of estimates

spec fn pixels_in(maps: ColorMaps, layer: Layer, region: u32?) -> Int {
  if region is some(number) { maps.pixels_in(layer.color, number) } else { 0 }
}

// No layer shows more than its region has of its color.
pub spec fn is_within(maps: ColorMaps, regions: Regions, drawing: Drawing, at: Point) -> Bool {
  opaque
  every n, layer in drawing.layers {
    color_shown_in(drawing.art, layer.color, maps.frame, at, drawing.art.area())
      <= pixels_in(maps, layer, regions[n])
  }
}

pub proof fn regions_hold_layers(
  maps: ColorMaps,
  regions: Regions,
  drawing: Drawing,
  least: Point,
  greatest: Point,
) {
  require are_regions(maps, regions, drawing, least, greatest)
  claim every at: Point {
    if at.is_between(least, greatest) { is_within(maps, regions, drawing, at) }
  } by {
    prove every n, layer in drawing.layers {
      color_shown_in(drawing.art, layer.color, maps.frame, at, drawing.art.area())
        <= pixels_in(maps, layer, regions[n])
    } by {
      color_maps.region_bounds_layer(maps, regions[n], drawing.art, layer, least, greatest, at)
    }
  }
}

spec fn are_limits(limits: Limits, drawing: Drawing, frame: Raster, at: Point) -> Bool {
  every n, layer in drawing.layers {
    color_shown_in(drawing.art, layer.color, frame, at, drawing.art.area()) <= limits[n]
  }
}

proof fn paint_bounds_layers(drawing: Drawing, frame: Raster, at: Point) {
  spec art = drawing.art
  claim every layer in drawing.layers {
    color_shown_in(art, layer.color, frame, at, art.area()) <= layer.painted
  } by {
    color = layer.color
    counting.moves_into(
      art.area(),
      (x, y) => art.is_flat_color(color, x, y) and art.shows(frame, at, x, y),
      0,
      0,
      art.area(),
      (x, y) => art.is_flat_color(color, x, y),
    )
  }
}

spec fn is_in_any(art: Art, layers: [Layer], x: Int, y: Int) -> Bool {
  any layer in layers { art.is_flat_color(layer.color, x, y) }
}

// No pixel is in two layers, so taking each one's count away leaves those that are in none.
proof fn layers_peel_off(art: Art, layers: [Layer], frame: Raster, at: Point) {
  require are_layers_of(art, layers)
  decreases layers.size
  claim art.shown_count(frame, at) - shown_by(art, layers, frame, at)
    == art.area().count((x, y) => art.shows(frame, at, x, y) and not is_in_any(art, layers, x, y))
  claim art.source.painted_in(art.area()) - layers.sum(layer => layer.painted)
    == art.area().count((x, y) => art.paint(x, y) is not none and not is_in_any(art, layers, x, y))

  area = art.area()
  if layers.size == 0 {
    counting.same_pixels(
      area,
      (x, y) => art.shows(frame, at, x, y),
      area,
      (x, y) => art.shows(frame, at, x, y) and not is_in_any(art, layers, x, y),
    )
    counting.same_pixels(
      area,
      (x, y) => art.source.paint(x, y) is not none,
      area,
      (x, y) => art.paint(x, y) is not none and not is_in_any(art, layers, x, y),
    )
  } else {
    (rest, color) = (layers[..layers.size - 1], layers[layers.size - 1].color)
    layers_peel_off(art, rest, frame, at)
    counting.parts_add(
      area,
      (x, y) => art.shows(frame, at, x, y) and not is_in_any(art, rest, x, y),
      (x, y) => art.shows(frame, at, x, y) and not is_in_any(art, layers, x, y),
      (x, y) => art.is_flat_color(color, x, y) and art.shows(frame, at, x, y),
    )
    counting.parts_add(
      area,
      (x, y) => art.paint(x, y) is not none and not is_in_any(art, rest, x, y),
      (x, y) => art.paint(x, y) is not none and not is_in_any(art, layers, x, y),
      (x, y) => art.is_flat_color(color, x, y),
    )
  }
}

proof fn layers_are_apart(drawing: Drawing, frame: Raster, at: Point) {
  claim 0
    <= drawing.shown(frame, at) - shown_by(drawing.art, drawing.layers, frame, at)
    <= drawing.unlayered

  (art, layers) = (drawing.art, drawing.layers)
  layers_peel_off(art, layers, frame, at)
  counting.moves_into(
    art.area(),
    (x, y) => art.shows(frame, at, x, y) and not is_in_any(art, layers, x, y),
    0,
    0,
    art.area(),
    (x, y) => art.paint(x, y) is not none and not is_in_any(art, layers, x, y),
  )
}

proof fn limits_add_up(
  allowance: Allowance,
  limits: Limits,
  drawing: Drawing,
  frame: Raster,
  at: Point,
  first: Int,
) {
  spec layers = drawing.layers

  require 0 <= first <= layers.size,
    are_limits(limits, drawing, frame, at),
    allowance[layers.size] == drawing.unlayered
  require every n in 0..layers.size { allowance[n] == allowance[n + 1] + limits[n] }
  decreases layers.size - first

  claim every n in first..=layers.size {
    drawing.shown(frame, at) - shown_by(drawing.art, layers[..n], frame, at) <= allowance[n]
  }

  if first == layers.size {
    layers_are_apart(drawing, frame, at)
  } else {
    limits_add_up(allowance, limits, drawing, frame, at, first + 1)
  }
}

spec fn shown_above(art: Art, frame: Raster, at: Point, row: Int) -> Int {
  art.shown_in(frame, at, rect_of_cells(0, art.columns, 0, row))
}

proof fn band_is_next(
  art: Art,
  frame: Raster,
  at: Point,
  inside: Cells,
  start: Int,
  first_row: Int,
  end_row: Int,
) {
  spec band = rect_of_cells(inside.first_column, inside.end_column, first_row, end_row)

  require art.has_cells(inside), art.only_shows_in(frame, at, inside.area())
  require first_row == max(inside.first_row, min(start, inside.end_row)), first_row <= end_row

  claim shown_above(art, frame, at, end_row)
    == shown_above(art, frame, at, start) + art.shown_in(frame, at, band)

  shown_splits(art, frame, at, rect_of_cells(0, art.columns, 0, end_row), cell_height * first_row)
  counting.same_pixels(
    rect_of_cells(0, art.columns, 0, start),
    (x, y) => art.shows(frame, at, x, y),
    rect_of_cells(0, art.columns, 0, first_row),
    (x, y) => art.shows(frame, at, x, y),
  )
  counting.same_pixels(
    band,
    (x, y) => art.shows(frame, at, x, y),
    rect_of_cells(0, art.columns, first_row, end_row),
    (x, y) => art.shows(frame, at, x, y),
  )
}

proof fn rest_is_bounded(art: Art, frame: Raster, at: Point, inside: Cells, row: Int) {
  spec below = rect_of_cells(0, art.columns, row, inside.end_row)
  spec rest = art.shown_count(frame, at) - shown_above(art, frame, at, row)
  spec width = max(0, min(art.width, frame.width - at.x) - max(0, -at.x))

  require art.only_shows_in(frame, at, inside.area()), 0 <= row <= inside.end_row

  claim 0 <= rest <= art.source.painted_in(below)
  claim rest <= width * cell_height * (inside.end_row - row)

  all = rect_of_cells(0, art.columns, 0, inside.end_row)
  all_shown_in(art, frame, at, all)
  shown_splits(art, frame, at, all, cell_height * row)
  shown_is_bounded(art, frame, at, below)
}
