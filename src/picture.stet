// A rectangle of palette numbers, which is what both drawings and frames are made of.

// A palette number. Two colors are either the same or different: none is near another.
pub type Color = u16

// A width or a height. The limit is that of the PGM tools.
pub type Side = Int where 0 <= it < 1 << 31

// The pixels run from left to right, and then from top to bottom.
pub data Picture { width: Side, height: Side, pixels: List<Color> }
  where pixels.size == width * height

pub inline fn Picture.row(self, y: Int) -> [Color] {
  require 0 <= y < @height
  claim result.size == @width

  @pixels[y * @width..(y + 1) * @width]
}

// x grows to the right, and y downward.
pub data Point { x: Int, y: Int }

pub fn Point.plus(self, other: Point) -> Point { Point { x: @x + other.x, y: @y + other.y } }
pub fn Point.minus(self, other: Point) -> Point { Point { x: @x - other.x, y: @y - other.y } }
pub fn Point.length_squared(self) -> Int { @x * @x + @y * @y }

// Returns none outside the picture.
pub fn Picture.get(self, at: Point) -> Color? {
  if 0 <= at.x < @width and 0 <= at.y < @height { @row(at.y)[at.x] } else { none }
}

pub fn Picture.crop(self, corner: Point, width: Side, height: Side) -> Picture {
  require 0 <= corner.x <= @width - width, 0 <= corner.y <= @height - height

  var pixels = List<Color>()
  pixels.reserve(width * height)
  for y in 0..height {
    pixels.extend(@row(corner.y + y)[corner.x..corner.x + width])
  }

  Picture { width, height, pixels }
}

// Whether all of the patch is in this picture, with its top left corner at `at`.
pub fn Picture.shows(self, patch: Picture, at: Point) -> Bool {
  if not (0 <= at.x <= @width - patch.width and 0 <= at.y <= @height - patch.height) {
    return false
  }

  for y in 0..patch.height {
    if @row(at.y + y)[at.x..at.x + patch.width] != patch.row(y) { return false }
  }

  true
}
