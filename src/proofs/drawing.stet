// Why trimming a cel's clear margins changes no count, and two bounds on what a frame shows.
part of drawing

proof fn bit_is_between(word: u64, k: Int) {
  claim if has_bit(word, k) { word.trailing_zeros() <= k < word.bit_width() }
}

proof fn trimming_keeps_paint(source: Source, area: Rect) {
  require is_clear_outside(source.cel, source.clear, source.bounds)
  require area.left == 0,
    area.top == 0,
    area.right >= source.bounds.width,
    area.bottom >= source.bounds.height
  claim source.painted_in(area) == painted_pixels(source.cel, source.clear)

  (cel, clear, margin) = (source.cel, source.clear, source.bounds.corner)
  whole = rect(0, cel.width, 0, cel.height)
  counting.moves_into(
    area,
    (x, y) => source.paint(x, y) is not none,
    margin.x,
    margin.y,
    whole,
    (x, y) => has_paint(cel, clear, x, y),
  )
  counting.moves_into(
    whole,
    (x, y) => has_paint(cel, clear, x, y),
    -margin.x,
    -margin.y,
    area,
    (x, y) => source.paint(x, y) is not none,
  )
}

proof fn trimming_keeps_matches(drawing: Drawing, frame: Raster, at: Point) {
  spec left = at.x - drawing.margin.x
  spec top = at.y - drawing.margin.y
  claim drawing.art.shown_count(frame, at)
    == matching_pixels(drawing.original(), drawing.clear, frame, left, top)

  (art, cel, clear, margin) = (drawing.art, drawing.original(), drawing.clear, drawing.margin)
  whole = rect(0, cel.width, 0, cel.height)
  counting.moves_into(
    art.area(),
    (x, y) => art.shows(frame, at, x, y),
    margin.x,
    margin.y,
    whole,
    (x, y) => has_paint(cel, clear, x, y) and frame.pixel(left + x, top + y) == cel.pixel(x, y),
  )
  counting.moves_into(
    whole,
    (x, y) => has_paint(cel, clear, x, y) and frame.pixel(left + x, top + y) == cel.pixel(x, y),
    -margin.x,
    -margin.y,
    art.area(),
    (x, y) => art.shows(frame, at, x, y),
  )
}

pub proof fn all_shown_in(art: Art, frame: Raster, at: Point, area: Rect) {
  require art.only_shows_in(frame, at, area)
  claim art.shown_in(frame, at, area) == art.shown_count(frame, at)

  counting.same_pixels(
    area,
    (x, y) => art.shows(frame, at, x, y),
    art.area(),
    (x, y) => art.shows(frame, at, x, y),
  )
}

// An area shows no more than its paint, or than the part of it that's in both the art and the
// frame.
pub proof fn shown_is_bounded(art: Art, frame: Raster, at: Point, area: Rect) {
  spec inside = rect(
    max(0, -at.x),
    min(art.width, frame.width - at.x),
    max(area.top, -at.y),
    min(area.bottom, frame.height - at.y),
  )
  claim art.shown_in(frame, at, area) <= art.source.painted_in(area)
  claim art.shown_in(frame, at, area)
    <= max(0, inside.right - inside.left) * max(0, inside.bottom - inside.top)

  counting.moves_into(
    area,
    (x, y) => art.shows(frame, at, x, y),
    0,
    0,
    area,
    (x, y) => art.source.paint(x, y) is not none,
  )
  counting.moves_into(
    area,
    (x, y) => art.shows(frame, at, x, y),
    0,
    0,
    inside,
    (x, y) => art.shows(frame, at, x, y),
  )
  counting.at_most_area(inside, (x, y) => art.shows(frame, at, x, y))
}

pub proof fn shown_is_painted(drawing: Drawing, frame: Raster, at: Point) {
  claim drawing.shown(frame, at) <= drawing.painted
}

pub proof fn patch_matches(
  drawing: Drawing,
  frame: Raster,
  at: Point,
  patch: Picture,
  corner: Point,
) {
  require patch.width == patch.height,
    frame.has_patch(patch, corner),
    drawing.paints(patch, corner.x - at.x, corner.y - at.y)
  claim drawing.matches_square(frame, at, corner, patch.width)
}
