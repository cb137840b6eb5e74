// A picture with a byte for each pixel, laid out so that 64 pixels can be compared at once.
import cpu/simd512
import ./bitmap { Bitmap, all_bits, bits_between, word_width }
import ./picture { Bounds, Color, Picture, Point, Side, origin }

// Each plane has this many spare bytes at both ends, so that a row's worth can be read from just
// outside the picture.
pub const padding = 128

// A color is split into two bytes, one in each plane. If all are under 256, `high` is empty.
pub data Raster { width: Side, height: Side, low: List<u8>, high: List<u8> }

pub type Row = [u8; word_width]

// The search only hashes the low plane, so the high byte is stirred into it too.
const stir: u8 = 109

pub inline fn high_byte(color: Color) -> u8 { u8(color >> 8) }
pub inline fn low_byte(color: Color) -> u8 { u8.wrap(color) +% high_byte(color) *% stir }
pub inline fn color_of(low: u8, high: u8) -> Color { Color(high) << 8 | Color(low -% high *% stir) }

// A plane that's missing is all zeros.
pub spec fn byte_at(plane: [u8], index: Int) -> u8 {
  if 0 <= index < plane.size { plane[index] } else { 0 }
}

pub spec fn Raster.byte(self, plane: [u8], x: Int, y: Int) -> u8 {
  byte_at(plane, padding + y * @width + x)
}

pub spec fn Raster.has(self, x: Int, y: Int) -> Bool { 0 <= x < @width and 0 <= y < @height }

pub spec fn Raster.has_all(self, bounds: Bounds) -> Bool {
  0 <= bounds.corner.x <= @width - bounds.width and 0 <= bounds.corner.y <= @height - bounds.height
}

// What claims mean by a pixel. It's none outside the picture.
pub spec fn Raster.pixel(self, x: Int, y: Int) -> Color? {
  opaque

  claim (result is not none) == @has(x, y)
  claim if result is some(color) {
    low_byte(color) == @byte(@low, x, y) and high_byte(color) == @byte(@high, x, y)
  }

  if @has(x, y) { color_of(@byte(@low, x, y), @byte(@high, x, y)) } else { none }
}

pub proof fn pixel_by_bytes(raster: Raster, x: Int, y: Int, color: Color) {
  claim (raster.pixel(x, y) == color)
    == (raster.has(x, y)
      and raster.byte(raster.low, x, y) == low_byte(color)
      and raster.byte(raster.high, x, y) == high_byte(color))
}

pub fn Raster.filled(width: Side, height: Side, color: Color, is_wide: Bool) -> Raster {
  size = width * height + 2 * padding
  high = List.filled(if is_wide { size } else { 0 }, high_byte(color))
  Raster { width, height, low: List.filled(size, low_byte(color)), high }
}

pub simd fn Raster.of(picture: Picture) -> Raster {
  claim result.width == picture.width and result.height == picture.height
  claim every y in 0..picture.height {
    every x in 0..picture.width { result.pixel(x, y) == picture.color_at(x, y) }
  }

  pixels = picture.pixels[..]
  var largest: Color = 0
  for done, color in pixels {
    invariant every i in 0..done { pixels[i] <= largest }

    largest = max(largest, color)
  }

  var raster = Raster.filled(picture.width, picture.height, 0, largest > 255)
  edit low = raster.low[padding..padding + pixels.size]
  for i in 0..pixels.size { low[i] = low_byte(pixels[i]) }

  if raster.is_wide() {
    edit high = raster.high[padding..padding + pixels.size]
    for i in 0..pixels.size { high[i] = high_byte(pixels[i]) }
  }

  raster
}

pub fn Raster.bounds(self) -> Bounds { Bounds { corner: origin, width: @width, height: @height } }
pub inline fn Raster.is_wide(self) -> Bool { not @high.is_empty() }
pub inline fn Raster.index(self, x: Int, y: Int) -> Int { padding + y * @width + x }

pub inline fn Raster.color(self, index: Int) -> Color {
  color_of(@low[index], if @is_wide() { @high[index] } else { 0 })
}

// Returns none outside the picture.
pub fn Raster.color_at(self, x: Int, y: Int) -> Color? {
  claim result == @pixel(x, y)

  if 0 <= x < @width and 0 <= y < @height { @color(@index(x, y)) } else { none }
}

// Whether the square with this top left corner is all of one color.
pub spec fn Raster.is_flat_at(self, left: Int, top: Int, size: Int) -> Bool {
  opaque
  every y in top..top + size {
    every x in left..left + size { @pixel(x, y) == @pixel(left, top) }
  }
}

// Whether that square is all in the picture, and has more than one color.
pub spec fn Raster.is_detailed_at(self, left: Int, top: Int, size: Int) -> Bool {
  @has(left, top) and @has(left + size - 1, top + size - 1) and not @is_flat_at(left, top, size)
}

// Whether all of the patch is in this picture, with its top left corner at `at`.
pub spec fn Raster.has_patch(self, patch: Picture, at: Point) -> Bool {
  opaque
  every y in 0..patch.height {
    every x in 0..patch.width { @pixel(at.x + x, at.y + y) == patch.color_at(x, y) }
  }
}

spec fn Raster.has_row(self, pixels: [Color], start: Int, width: Int, left: Int, y: Int) -> Bool {
  0 <= start
    and start + width <= pixels.size
    and every x in 0..width { @pixel(left + x, y) == pixels[start + x] }
}

pub fn Raster.crop(self, corner: Point, width: Side, height: Side) -> Picture {
  require 0 <= corner.x <= @width - width, 0 <= corner.y <= @height - height
  claim result.width == width and result.height == height and @has_patch(result, corner)

  var pixels = List<Color>()
  pixels.reserve_exact(width * height)
  for y in corner.y..corner.y + height {
    spec above = y - corner.y

    invariant pixels.size == above * width

    spec before = pixels
    for x in corner.x..corner.x + width {
      invariant pixels.size == before.size + x - corner.x and before.is_prefix_of(pixels)
      invariant @has_row(pixels, before.size, x - corner.x, corner.x, y)

      pixels.push(@color(@index(x, y)))
    }
  }

  Picture { width, height, pixels }
}

pub fn Raster.shows(self, patch: Picture, at: Point) -> Bool {
  claim if result { @has_patch(patch, at) }

  if not (0 <= at.x <= @width - patch.width and 0 <= at.y <= @height - patch.height) {
    return false
  }

  for y in 0..patch.height {
    (start, colors) = (@index(at.x, at.y + y), patch.row(y))
    var differences: Color = 0
    if @is_wide() {
      for x, color in colors {
        invariant if differences == 0 { @has_row(colors, 0, x, at.x, at.y + y) }

        proof stays_zero(
          differences,
          color,
          color_of(byte_at(@low, start + x), byte_at(@high, start + x)),
        )
        differences |= color ^ @color(start + x)
      }
    } else {
      for x, byte in @low[start..start + colors.size] {
        invariant if differences == 0 { @has_row(colors, 0, x, at.x, at.y + y) }

        prove @pixel(at.x + x, at.y + y) == Color(byte)
        differences |= colors[x] ^ byte
      }
    }

    if differences != 0 { return false }
  }

  true
}

proof fn stays_zero(differences: Color, a: Color, b: Color) {
  claim if differences | (a ^ b) == 0 { differences == 0 and a == b }
}

pub inline fn row_at(plane: [u8], index: Int) -> Row {
  claim every k in 0..word_width { result[k] == byte_at(plane, index + k) }

  bytes = plane[index..index + word_width]
  var row = [u8(0); word_width]
  for k in 0..word_width { row[k] = bytes[k] }
  row
}

pub inline fn bits_equal_to(row: Row, byte: u8) -> u64 {
  claim every k in 0..word_width { has_bit(result, k) == (row[k] == byte) }

  var bits: u64 = 0
  for k in 0..word_width {
    bits |= if row[k] == byte { u64(1) << k } else { 0 }
  }

  bits
}

pub inline fn bits_alike(row: Row, other: Row) -> u64 {
  claim every k in 0..word_width { has_bit(result, k) == (row[k] == other[k]) }

  var bits: u64 = 0
  for k in 0..word_width {
    bits |= if row[k] == other[k] { u64(1) << k } else { 0 }
  }

  bits
}

// Of the word that starts at x, returns the bits that are inside the picture.
pub inline fn Raster.bits_inside(self, x: Int) -> u64 { bits_between(-x, @width - x) }

// Whether a word has just the pixels of this color, of the 64 that start at x.
pub spec fn Raster.maps_to(self, color: Color, x: Int, y: Int, word: u64) -> Bool {
  opaque
  every k in 0..word_width { has_bit(word, k) == (@pixel(x + k, y) == color) }
}

// Fills an empty column of words, which starts at this pixel, with the pixels that have the color.
pub simd fn Raster.find_color(self, color: Color, start: Point, edit words: [u64]) {
  proved require every word in words { word == 0 }
  claim every r in 0..words.size { @maps_to(color, start.x, start.y + r, words[r]) }

  simd512.enable()
  inside = @bits_inside(start.x)
  (top, bottom) = (max(0, -start.y), min(words.size, @height - start.y))
  if inside == 0 or top >= bottom or (color > 255 and not @is_wide()) { return }

  (low, high, width) = (@low[..], @high[..], @width)
  var index = @index(start.x, start.y + top)
  for done, edit word in words[top..bottom] {
    invariant index == padding + (start.y + top + done) * @width + start.x

    word = bits_equal_to(row_at(low, index), low_byte(color)) & inside
    if not high.is_empty() { word &= bits_equal_to(row_at(high, index), high_byte(color)) }
    spec y = start.y + top + done
    prove every k in 0..word_width { has_bit(word, k) == (@pixel(start.x + k, y) == color) }

    index += width
  }
}

// Returns the top left corners of the squares within these bounds that have more than one color.
pub fn Raster.detailed_squares(self, bounds: Bounds, size: Int) -> Bitmap {
  require size >= 2
  claim result.all((x, y) => @is_detailed_at(x, y, size))
  claim result.all((x, y) => bounds.has_square(x, y, size))

  area = bounds.within(@bounds())
  (width, height) = (max(0, area.width - 1), max(0, area.height - 1))

  // A square has more than one color just if one of the squares of 2 by 2 inside it does.
  var corners = @small_changes(Bounds { corner: area.corner, width, height })
  spec small = corners
  corners.spread(size - 1)
  corners.clip(width + 2 - size, height + 2 - size)
  prove every y in area.corner.y..area.corner.y + height + 2 - size {
    every x in area.corner.x..area.corner.x + width + 2 - size {
      if corners.holds(x, y) { @is_detailed_at(x, y, size) }
    }
  } by {
    detail_spreads(self, small, x, y, size)
  }

  corners
}

// The same, of the squares that have only these pixels.
pub fn Raster.detailed_squares_of(self, pixels: Bitmap, bounds: Bounds, size: Int) -> Bitmap {
  claim result.all(
    (x, y) => @is_detailed_at(x, y, size) and pixels.holds_all(Point { x, y }, size, size)
  )

  var spoiled = Bitmap.filled(bounds)
  spoiled.remove(pixels)
  spoiled.spread(size)
  var corners = @detailed_squares(bounds, size)
  corners.remove(spoiled)
  corners
}

proof fn detail_spreads(raster: Raster, small: Bitmap, left: Int, top: Int, size: Int) {
  require small.all((x, y) => raster.may_change_at(x, y)),
    small.touches(left, top, size - 1, size - 1)
  require raster.has(left, top), raster.has(left + size - 1, top + size - 1)
  claim not raster.is_flat_at(left, top, size)
}

// Whether a byte of the square of 2 by 2 differs from its first. The square may be off the edge.
spec fn Raster.may_change_at(self, x: Int, y: Int) -> Bool {
  @changes_in(@low, x, y) or @changes_in(@high, x, y)
}

spec fn Raster.changes_in(self, plane: [u8], x: Int, y: Int) -> Bool {
  opaque
  byte = @byte(plane, x, y)
  byte != @byte(plane, x + 1, y)
    or byte != @byte(plane, x, y + 1)
    or byte != @byte(plane, x + 1, y + 1)
}

inline fn Raster.small_changes(self, bounds: Bounds) -> Bitmap {
  claim result.corner == bounds.corner
    and result.height == bounds.height
    and result.columns == bounds.width.ceil_div(word_width)
  claim result.all((x, y) => @may_change_at(x, y))

  (left, top) = (bounds.corner.x, bounds.corner.y)
  var corners = Bitmap.new(bounds)
  for column in 0..corners.columns {
    invariant every c in 0..corners.columns {
      every row in 0..corners.height {
        every k in 0..word_width {
          if has_bit(corners.word(c, row), k) {
            @may_change_at(left + word_width * c + k, top + row)
          }
        }
      }
    }

    x = left + word_width * column
    @add_changes(@low, x, top, edit corners.column(column))
    if @is_wide() { @add_changes(@high, x, top, edit corners.column(column)) }
  }

  corners
}

simd fn Raster.add_changes(self, plane: [u8], x: Int, top: Int, edit words: [u64]) {
  claim every r in 0..words.size {
    every k in 0..word_width {
      if has_bit(words[r], k) {
        has_bit((old words)[r], k) or @changes_in(plane, x + k, top + r)
      }
    }
  }

  simd512.enable()
  width = @width
  var index = @index(x, top)
  for done, edit word in words {
    invariant index == padding + (top + done) * width + x

    row = row_at(plane, index)
    same = bits_alike(row, row_at(plane, index + 1))
      & bits_alike(row, row_at(plane, index + width))
      & bits_alike(row, row_at(plane, index + width + 1))
    word |= same ^ all_bits
    index += width
  }
}

pub type Direction = rightward | downward

// Returns the pixels that differ from their neighbors. A bit means nothing if there's no neighbor.
pub simd fn Raster.changes(self, direction: Direction) -> Bitmap {
  simd512.enable()
  var changes = Bitmap.new(@bounds())
  (step, rows) = if direction is :rightward { (1, @height) } else { (@width, @height - 1) }
  for y in 0..rows {
    for column in 0..changes.columns {
      index = @index(word_width * column, y)
      other = index + step
      var same = bits_alike(row_at(@low, index), row_at(@low, other))
      if @is_wide() {
        same &= bits_alike(row_at(@high, index), row_at(@high, other))
      }

      changes.column(column)[y] = ~same
    }
  }

  changes
}

pub fn bare_pixels(cel: Raster, clear: Color) -> Bitmap {
  claim result.corner == origin
    and result.height == cel.height
    and word_width * result.columns >= cel.width
  claim result.has_just((x, y) => cel.pixel(x, y) == clear)

  var bare = Bitmap.new(cel.bounds())
  for column in 0..bare.columns {
    invariant every c in 0..bare.columns {
      every y in 0..bare.height {
        if c < column {
          cel.maps_to(clear, word_width * c, y, bare.word(c, y))
        } else {
          bare.word(c, y) == 0
        }
      }
    }

    prove every y in 0..bare.height { bare.column(column)[y] == bare.word(column, y) }
    cel.find_color(clear, Point { x: word_width * column, y: 0 }, edit bare.column(column))
  }

  bare
}
