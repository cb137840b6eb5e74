// A drawing on clear cel, and the pixel-by-pixel check of how much of it a frame shows.
part proofs/drawing

import cpu/simd512
import ./art { Art, Source }
import ./bitmap { word_width }
import ./counting { Rect, rect }
import ./layers { Layer, are_layers_of, layers_of, most_layers }
import ./picture { Bounds, Color, Picture, Point, origin }
import ./raster { Raster, bits_equal_to, high_byte, low_byte, row_at }

pub type Percent = Int where 1 <= it <= 100

pub type Drawing {
  pub readonly art: Art,  // The file's picture, without its clear margins.
  pub readonly layers: List<Layer>,
  pub readonly unlayered: Size,  // How many pixels have paint that's in no layer.
  pub readonly margin: Point,    // Where the art was in the file's picture.
  pub readonly clear: Color,     // The number that means no paint.
  pub readonly painted: Size,    // How many pixels have paint.
}
  // The art is all of the file's paint, and `painted` counts it.
  claim @margin == @art.source.bounds.corner and @clear == @art.source.clear
  claim is_clear_outside(@art.source.cel, @clear, @art.source.bounds)
  claim @painted == @art.source.painted_in(@art.area())
  claim @painted == painted_pixels(@art.source.cel, @clear)
  claim @layers.size <= most_layers and are_layers_of(@art, @layers)
  claim @unlayered == @painted - @layers.sum(layer => layer.painted)

// The file's picture, with its margins.
pub spec fn Drawing.original(self) -> Raster { @art.source.cel }

pub spec fn has_paint(cel: Raster, clear: Color, x: Int, y: Int) -> Bool {
  cel.has(x, y) and cel.pixel(x, y) != clear
}

pub spec fn painted_pixels(cel: Raster, clear: Color) -> Int {
  rect(0, cel.width, 0, cel.height).count((x, y) => has_paint(cel, clear, x, y))
}

// How many of a cel's painted pixels have the same color in the frame, with the cel's top left
// corner here. What's outside the frame counts as hidden.
pub spec fn matching_pixels(cel: Raster, clear: Color, frame: Raster, left: Int, top: Int) -> Int {
  rect(0, cel.width, 0, cel.height).count(
    (x, y) => has_paint(cel, clear, x, y) and frame.pixel(left + x, top + y) == cel.pixel(x, y)
  )
}

// The same of a drawing's file, with the art's top left corner at `at`.
pub spec fn Drawing.shown(self, frame: Raster, at: Point) -> Int {
  opaque

  claim result == @art.shown_count(frame, at) by { trimming_keeps_matches(self, frame, at) }

  matching_pixels(@original(), @clear, frame, at.x - @margin.x, at.y - @margin.y)
}

// Whether the drawing paints all of the patch, with its top left corner at this place in the art.
pub spec fn Drawing.paints(self, patch: Picture, left: Int, top: Int) -> Bool {
  opaque
  every y in 0..patch.height {
    every x in 0..patch.width { @art.paint(left + x, top + y) == patch.color_at(x, y) }
  }
}

// Whether every pixel of a square of the frame matches paint in the drawing's file.
pub spec fn Drawing.matches_square(
  self,
  frame: Raster,
  at: Point,
  corner: Point,
  size: Int,
) -> Bool {
  opaque
  (cel, left, top) = (@original(), at.x - @margin.x, at.y - @margin.y)
  every y in corner.y..corner.y + size {
    every x in corner.x..corner.x + size {
      has_paint(cel, @clear, x - left, y - top)
        and frame.pixel(x, y) == cel.pixel(x - left, y - top)
    }
  }
}

spec fn is_clear_outside(cel: Raster, clear: Color, bounds: Bounds) -> Bool {
  opaque
  area = rect(
    bounds.corner.x,
    bounds.corner.x + bounds.width,
    bounds.corner.y,
    bounds.corner.y + bounds.height,
  )
  every y in 0..cel.height { row_is_within(cel, clear, y, cel.width, area) }
}

// Whether the area has the paint of this row, as far as `end`.
spec fn row_is_within(cel: Raster, clear: Color, y: Int, end: Int, area: Rect) -> Bool {
  every x in 0..end {
    if has_paint(cel, clear, x, y) { area.has(x, y) }
  }
}

// A cel is often as large as the frame and mostly clear, so only the part with paint is kept.
pub fn Drawing.new(cel: Raster, clear: Color) -> Drawing {
  claim result.original() == cel and result.clear == clear

  bounds = painted_bounds(cel, clear)
  art = Art.of(cel, bounds, clear)
  (painted, layers) = (art.painted(), layers_of(art))
  unlayered = painted - layers.sum(layer => layer.painted)
  proof trimming_keeps_paint(art.source, art.area())
  Drawing { painted, layers, unlayered, art, margin: bounds.corner, clear }
}

// The fewest pixels that meet the share.
pub fn Drawing.needed(self, share: Percent) -> Size {
  claim 100 * (result - 1) < share * @painted <= 100 * result

  (@painted * share).ceil_div(100)
}

// A background is known by its size: it has enough paint for half of the frame.
pub fn least_background_paint(frame: Raster) -> Int { (frame.width * frame.height + 1) / 2 }

pub fn Drawing.is_background(self, frame: Raster) -> Bool {
  @painted >= least_background_paint(frame)
}

// A repeating pattern suggests a great many placements, and most hang too far off the frame to
// pass.
pub fn Drawing.area_inside(self, frame: Raster, at: Point) -> Int {
  claim @shown(frame, at) <= result

  proof shown_is_bounded(@art, frame, at, rect(0, @art.width, 0, @art.height))
  proof all_shown_in(@art, frame, at, rect(0, @art.width, 0, @art.height))
  width = min(@art.width, frame.width - at.x) - max(0, -at.x)
  height = min(@art.height, frame.height - at.y) - max(0, -at.y)
  if width > 0 and height > 0 { width * height } else { 0 }
}

simd fn painted_bounds(cel: Raster, clear: Color) -> Bounds {
  claim cel.has_all(result) and is_clear_outside(cel, clear, result)

  simd512.enable()
  if clear > 255 and not cel.is_wide() {
    return Bounds { corner: origin, width: cel.width, height: cel.height }
  }

  var left: Int = cel.width, right = 0, top: Int = cel.height, bottom = 0
  for y in 0..cel.height {
    invariant every v in 0..y {
      row_is_within(cel, clear, v, cel.width, rect(left, right, top, bottom))
    }

    for column in 0..cel.width.ceil_div(word_width) {
      invariant row_is_within(cel, clear, y, word_width * column, rect(left, right, top, bottom))

      x = word_width * column
      paint = paint_at(cel, clear, x, y)
      prove every u in x..x + word_width {
        if has_paint(cel, clear, u, y) { paint.trailing_zeros() <= u - x < paint.bit_width() }
      } by {
        bit_is_between(paint, u - x)
      }

      if paint == 0 { continue }
      (left, right) = (min(left, x + paint.trailing_zeros()), max(right, x + paint.bit_width()))
      prove has_bit(paint, paint.bit_width() - 1)
      (top, bottom) = (min(top, y), y + 1)
    }
  }

  if bottom == 0 { return Bounds { corner: origin, width: 0, height: 0 } }
  Bounds { corner: Point { x: left, y: top }, width: right - left, height: bottom - top }
}

// Of the 64 pixels that start here, returns those that have paint.
inline fn paint_at(cel: Raster, clear: Color, x: Int, y: Int) -> u64 {
  proved require 0 <= y < cel.height and (clear < 256 or cel.is_wide())
  claim every k in 0..word_width { has_bit(result, k) == has_paint(cel, clear, x + k, y) } by {
    raster.pixel_by_bytes(cel, x + k, y, clear)
  }

  var bare = bits_equal_to(row_at(cel.low, cel.index(x, y)), low_byte(clear))
  if cel.is_wide() {
    bare &= bits_equal_to(row_at(cel.high, cel.index(x, y)), high_byte(clear))
  }

  if ~bare == 0 { 0 } else { ~bare & cel.bits_inside(x) }
}

// Paints the art on clear cel, which may be a little larger.
pub fn Drawing.cel(self) -> Raster { @art.unpack(@clear) }
