import random
import ./sketches { blank, color_at, crop, doodle, pixels_of, point, widened }

fn any_picture(edit rng: random.Rng) -> Picture {
  var picture = blank(1 + rng.below(140), 1 + rng.below(12), 2)
  doodle(edit rng, edit picture, 3, 5)
  if rng.below(2) == 0 { picture } else { widened(picture) }
}

test "every color comes back from its two bytes" (color: Color) {
  expect color_of(low_byte(color), high_byte(color)) == color
}

test "a raster has its picture's pixels" (seed: u64) {
  var rng = random.new(seed)
  picture = any_picture(edit rng)
  raster = Raster.of(picture)
  expect raster.crop(origin, picture.width, picture.height) == picture
  expect raster.shows(picture, origin) and not raster.shows(picture, point(0, 1))
}

test "a color is found just where the picture has it" (seed: u64) {
  var rng = random.new(seed)
  picture = any_picture(edit rng)
  start = point(rng.below(300) - 100, rng.below(20) - 10)
  color = each(Color(1), 2, 256, 257)
  var found = Bitmap.new(Bounds { corner: start, width: word_width, height: 9 })
  Raster.of(picture).find_color(color, start, edit found.column(0))
  for y in start.y..start.y + 9 {
    for x in start.x..start.x + word_width {
      expect found.has(point(x, y)) == (color_at(picture, x, y) == color)
    }
  }
}

test "the detailed squares are those with more than one color" (seed: u64) {
  var rng = random.new(seed)
  (picture, size) = (any_picture(edit rng), 2 + rng.below(6))
  (left, top) = (rng.below(20) - 10, rng.below(4) - 2)
  bounds = Bounds { corner: point(left, top), width: rng.below(160), height: rng.below(16) }
  var expected = Set<Point>()
  for y in max(top, 0)..=min(top + bounds.height, picture.height) - size {
    for x in max(left, 0)..=min(left + bounds.width, picture.width) - size {
      if Set.of(crop(picture, point(x, y), size, size).pixels).size > 1 {
        expected.add(point(x, y))
      }
    }
  }

  expect pixels_of(Raster.of(picture).detailed_squares(bounds, size)) == expected
}
