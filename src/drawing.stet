// A drawing on clear cel, and the pixel-by-pixel check of how much of it a frame shows.
import cpu/simd512
import ./art { Art }
import ./bitmap { word_width }
import ./layers { Layer, layers_of }
import ./picture { Bounds, Color, Point, origin }
import ./raster { Raster, bits_equal_to, high_byte, low_byte, row_at }

pub type Percent = Int where 1 <= it <= 100

pub type Drawing {
  pub readonly art: Art,  // The file's picture, without its clear margins.
  pub readonly layers: List<Layer>,
  pub readonly unlayered: Size,  // How many pixels have paint that's in no layer.
  pub readonly margin: Point,    // Where the art was in the file's picture.
  pub readonly clear: Color,     // The number that means no paint.
  pub readonly painted: Size,    // How many pixels have paint.
}

// How many painted pixels have the same color in the frame, with the art's top left corner at `at`.
// What's outside the frame counts as hidden.
pub spec fn Drawing.shown(self, frame: Raster, at: Point) -> Int {
  range_list(0, @art.height).sum(y => {
    range_list(0, @art.width).count(x => @is_shown(frame, at, x, y))
  })
}

spec fn Drawing.is_shown(self, frame: Raster, at: Point, x: Int, y: Int) -> Bool {
  color = @art.color_at(x, y) else return false
  frame.color_at(at.x + x, at.y + y) == color
}

// A cel is often as large as the frame and mostly clear, so only the part with paint is kept.
pub fn Drawing.new(cel: Raster, clear: Color) -> Drawing {
  bounds = painted_bounds(cel, clear)
  art = Art.of(cel, bounds, clear)
  (painted, layers) = (art.painted(), layers_of(art))
  unlayered = painted - layers.sum(layer => layer.painted)
  Drawing { painted, layers, unlayered, art, margin: bounds.corner, clear }
}

// The fewest pixels that meet the share.
pub fn Drawing.needed(self, share: Percent) -> Size { (@painted * share).ceil_div(100) }

// A repeating pattern suggests a great many placements, and most hang too far off the frame to
// pass.
pub fn Drawing.area_inside(self, frame: Raster, at: Point) -> Int {
  tested claim @shown(frame, at) <= result

  width = min(@art.width, frame.width - at.x) - max(0, -at.x)
  height = min(@art.height, frame.height - at.y) - max(0, -at.y)
  if width > 0 and height > 0 { width * height } else { 0 }
}

simd fn painted_bounds(cel: Raster, clear: Color) -> Bounds {
  simd512.enable()
  if clear > 255 and not cel.is_wide() {
    return Bounds { corner: origin, width: cel.width, height: cel.height }
  }

  var left: Int = cel.width, right = 0, top: Int = cel.height, bottom = 0
  (low, high) = (cel.low[..], cel.high[..])
  for y in 0..cel.height {
    for x in 0..cel.width by word_width {
      var bare = bits_equal_to(row_at(low, cel.index(x, y)), low_byte(clear))
      if cel.is_wide() {
        bare &= bits_equal_to(row_at(high, cel.index(x, y)), high_byte(clear))
      }

      if ~bare == 0 { continue }
      paint = ~bare & cel.bits_inside(x)
      if paint == 0 { continue }
      (left, right) = (min(left, x + paint.trailing_zeros()), max(right, x + paint.bit_width()))
      (top, bottom) = (min(top, y), y + 1)
    }
  }

  if bottom == 0 { return Bounds { corner: origin, width: 0, height: 0 } }
  Bounds { corner: Point { x: left, y: top }, width: right - left, height: bottom - top }
}

// Paints the art on clear cel, which may be a little larger.
pub fn Drawing.cel(self) -> Raster { @art.unpack(@clear) }
