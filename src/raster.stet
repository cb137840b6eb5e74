// A picture with a byte for each pixel, laid out so that 64 pixels can be compared at once.
import cpu/simd512
import ./bitmap { Bitmap, all_bits, bits_between, word_width }
import ./picture { Bounds, Color, Picture, Point, Side, origin }

// Each plane has this many spare bytes at both ends, so that a row's worth can be read from just
// outside the picture.
pub const padding = 128

// A color is split into two bytes, one in each plane. If all are under 256, `high` is empty.
pub data Raster { width: Side, height: Side, low: List<u8>, high: List<u8> }

pub type Row = [u8; word_width]

// The search only hashes the low plane, so the high byte is stirred into it too.
const stir: u8 = 109

pub inline fn high_byte(color: Color) -> u8 { u8(color >> 8) }
pub inline fn low_byte(color: Color) -> u8 { u8.wrap(color) +% high_byte(color) *% stir }
pub inline fn color_of(low: u8, high: u8) -> Color { Color(high) << 8 | Color(low -% high *% stir) }

pub fn Raster.filled(width: Side, height: Side, color: Color, is_wide: Bool) -> Raster {
  size = width * height + 2 * padding
  high = List.filled(if is_wide { size } else { 0 }, high_byte(color))
  Raster { width, height, low: List.filled(size, low_byte(color)), high }
}

pub simd fn Raster.of(picture: Picture) -> Raster {
  pixels = picture.pixels[..]
  var largest: Color = 0
  for color in pixels { largest = max(largest, color) }
  var raster = Raster.filled(picture.width, picture.height, 0, largest > 255)
  edit low = raster.low[padding..padding + pixels.size]
  for i in 0..pixels.size { low[i] = low_byte(pixels[i]) }
  if raster.is_wide() {
    edit high = raster.high[padding..padding + pixels.size]
    for i in 0..pixels.size { high[i] = high_byte(pixels[i]) }
  }

  raster
}

pub fn Raster.bounds(self) -> Bounds { Bounds { corner: origin, width: @width, height: @height } }
pub inline fn Raster.is_wide(self) -> Bool { not @high.is_empty() }
pub inline fn Raster.index(self, x: Int, y: Int) -> Int { padding + y * @width + x }

pub inline fn Raster.color(self, index: Int) -> Color {
  color_of(@low[index], if @is_wide() { @high[index] } else { 0 })
}

// Returns none outside the picture.
pub fn Raster.color_at(self, x: Int, y: Int) -> Color? {
  if 0 <= x < @width and 0 <= y < @height { @color(@index(x, y)) } else { none }
}

// Whether the square with this top left corner is all of one color.
pub spec fn Raster.is_flat_at(self, corner: Point, size: Int) -> Bool {
  every y in 0..size {
    every x in 0..size {
      @color_at(corner.x + x, corner.y + y) == @color_at(corner.x, corner.y)
    }
  }
}

pub fn Raster.crop(self, corner: Point, width: Side, height: Side) -> Picture {
  require 0 <= corner.x <= @width - width, 0 <= corner.y <= @height - height

  var pixels = List<Color>()
  pixels.reserve_exact(width * height)
  for y in corner.y..corner.y + height {
    for x in corner.x..corner.x + width { pixels.push(@color(@index(x, y))) }
  }

  Picture { width, height, pixels }
}

// Whether all of the patch is in this picture, with its top left corner at `at`.
pub fn Raster.shows(self, patch: Picture, at: Point) -> Bool {
  if not (0 <= at.x <= @width - patch.width and 0 <= at.y <= @height - patch.height) {
    return false
  }

  for y in 0..patch.height {
    (start, colors) = (@index(at.x, at.y + y), patch.row(y))
    var differences: Color = 0
    if @is_wide() {
      for x, color in colors { differences |= color ^ @color(start + x) }
    } else {
      for x, byte in @low[start..start + colors.size] { differences |= colors[x] ^ byte }
    }

    if differences != 0 { return false }
  }

  true
}

pub inline fn row_at(plane: [u8], index: Int) -> Row {
  bytes = plane[index..index + word_width]
  var row = [u8(0); word_width]
  for k in 0..word_width { row[k] = bytes[k] }
  row
}

pub inline fn bits_equal_to(row: Row, byte: u8) -> u64 {
  var bits: u64 = 0
  for k in 0..word_width {
    bits |= if row[k] == byte { u64(1) << k } else { 0 }
  }

  bits
}

pub inline fn bits_alike(row: Row, other: Row) -> u64 {
  var bits: u64 = 0
  for k in 0..word_width {
    bits |= if row[k] == other[k] { u64(1) << k } else { 0 }
  }

  bits
}

// Of the word that starts at x, returns the bits that are inside the picture.
pub inline fn Raster.bits_inside(self, x: Int) -> u64 { bits_between(-x, @width - x) }

// Fills an empty column of words, which starts at this pixel, with the pixels that have the color.
pub simd fn Raster.find_color(self, color: Color, start: Point, edit words: [u64]) {
  simd512.enable()
  inside = @bits_inside(start.x)
  (top, bottom) = (max(0, -start.y), min(words.size, @height - start.y))
  if inside == 0 or top >= bottom or (color > 255 and not @is_wide()) { return }

  (low, high, width) = (@low[..], @high[..], @width)
  var index = @index(start.x, start.y + top)
  for edit word in words[top..bottom] {
    word = bits_equal_to(row_at(low, index), low_byte(color)) & inside
    if not high.is_empty() { word &= bits_equal_to(row_at(high, index), high_byte(color)) }
    index += width
  }
}

// Returns the top left corners of the squares within these bounds that have more than one color.
pub fn Raster.detailed_squares(self, bounds: Bounds, size: Int) -> Bitmap {
  require size >= 2

  area = bounds.within(@bounds())
  (left, top) = (area.corner.x, area.corner.y)
  (width, height) = (max(0, area.width - 1), max(0, area.height - 1))

  // A square has more than one color just if one of the squares of 2 by 2 inside it does.
  corner = Point { x: left, y: top }
  var corners = Bitmap.new(Bounds { corner, width, height })
  for column in 0..corners.columns {
    index = @index(left + word_width * column, top)
    add_changes(@low, index, @width, edit corners.column(column))
    if @is_wide() {
      add_changes(@high, index, @width, edit corners.column(column))
    }
  }

  corners.spread(size - 1)
  for column in 0..corners.columns {
    inside = bits_between(0, width + 2 - size - word_width * column)
    for y, edit word in corners.column(column) {
      word &= if y < height + 2 - size { inside } else { 0 }
    }
  }

  corners
}

simd fn add_changes(plane: [u8], start: Int, width: Side, edit words: [u64]) {
  simd512.enable()
  var index = start
  for edit word in words {
    row = row_at(plane, index)
    same = bits_alike(row, row_at(plane, index + 1))
      & bits_alike(row, row_at(plane, index + width))
      & bits_alike(row, row_at(plane, index + width + 1))
    word |= same ^ all_bits
    index += width
  }
}

pub type Direction = rightward | downward

// Returns the pixels that differ from their neighbors. A bit means nothing if there's no neighbor.
pub simd fn Raster.changes(self, direction: Direction) -> Bitmap {
  simd512.enable()
  var changes = Bitmap.new(@bounds())
  (step, rows) = if direction is :rightward { (1, @height) } else { (@width, @height - 1) }
  for y in 0..rows {
    for column in 0..changes.columns {
      index = @index(word_width * column, y)
      other = index + step
      var same = bits_alike(row_at(@low, index), row_at(@low, other))
      if @is_wide() {
        same &= bits_alike(row_at(@high, index), row_at(@high, other))
      }

      changes.column(column)[y] = ~same
    }
  }

  changes
}
