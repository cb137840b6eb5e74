// A rectangle of palette numbers, which is what both drawings and frames are made of.

// A palette number. Two colors are either the same or different: none is near another.
pub type Color = u16

// A width or a height. The limit is that of the PGM tools.
pub type Side = Int where 0 <= it < 1 << 31

// The pixels run from left to right, and then from top to bottom.
pub data Picture { width: Side, height: Side, pixels: List<Color> }
  where pixels.size == width * height

pub inline fn Picture.row(self, y: Int) -> [Color] {
  require 0 <= y < @height
  claim result.size == @width
  claim every x in 0..@width { @color_at(x, y) == result[x] }

  @pixels[y * @width..(y + 1) * @width]
}

// What claims mean by a pixel. It's none outside the picture.
pub spec fn Picture.color_at(self, x: Int, y: Int) -> Color? {
  if 0 <= x < @width and 0 <= y < @height { @pixels[y * @width + x] } else { none }
}

// Whether the square with this top left corner is all of one color.
pub spec fn Picture.is_flat_at(self, corner: Point, size: Int) -> Bool {
  every y in 0..size {
    every x in 0..size {
      @color_at(corner.x + x, corner.y + y) == @color_at(corner.x, corner.y)
    }
  }
}

// x grows to the right, and y downward.
pub data Point { x: Int, y: Int }

pub const origin = Point { x: 0, y: 0 }

pub fn Point.plus(self, other: Point) -> Point { Point { x: @x + other.x, y: @y + other.y } }
pub fn Point.minus(self, other: Point) -> Point { Point { x: @x - other.x, y: @y - other.y } }
pub fn Point.length_squared(self) -> Int { @x * @x + @y * @y }

pub spec fn Point.is_between(self, least: Point, greatest: Point) -> Bool {
  least.x <= @x <= greatest.x and least.y <= @y <= greatest.y
}

pub data Bounds { corner: Point, width: Size, height: Size }

pub spec fn Bounds.has_square(self, left: Int, top: Int, size: Int) -> Bool {
  @corner.x <= left <= @corner.x + @width - size and @corner.y <= top <= @corner.y + @height - size
}

// Returns the area that both cover as a share of the area that either does, from 0 to 1.
pub fn Bounds.overlap(self, other: Bounds) -> F64 {
  width = min(@corner.x + @width, other.corner.x + other.width) - max(@corner.x, other.corner.x)
  height = min(@corner.y + @height, other.corner.y + other.height) - max(@corner.y, other.corner.y)
  if width <= 0 or height <= 0 { return 0.0 }
  F64(width * height) / F64(@width * @height + other.width * other.height - width * height)
}

// Returns the part of this rectangle that's inside the other.
pub fn Bounds.within(self, other: Bounds) -> Bounds {
  corner = Point { x: max(@corner.x, other.corner.x), y: max(@corner.y, other.corner.y) }
  width = min(@corner.x + @width, other.corner.x + other.width) - corner.x
  height = min(@corner.y + @height, other.corner.y + other.height) - corner.y
  Bounds { corner, width: max(width, 0), height: max(height, 0) }
}
