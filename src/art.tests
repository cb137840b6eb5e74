import random
import ./picture { Picture, origin }
import ./sketches { blank, color_at, doodle, paint, pixels_of, point, speckled, widened }

// It has flat cells, mixed ones and clear ones.
fn any_cel(edit rng: random.Rng) -> Picture {
  var cel = blank(1 + rng.below(150), 1 + rng.below(20), Color(2 * rng.below(2)))
  doodle(edit rng, edit cel, rng.below(4), 5)
  paint(edit cel, speckled(edit rng, 12, 2, 12), point(rng.below(150), rng.below(20)))
  if rng.below(3) > 0 { cel } else { widened(cel) }
}

fn art_of(cel: Picture, clear: Color) -> Art {
  Art.of(Raster.of(cel), Bounds { corner: origin, width: cel.width, height: cel.height }, clear)
}

test "the art keeps every painted pixel" (seed: u64) {
  var rng = random.new(seed)
  (cel, clear) = (any_cel(edit rng), each(Color(0), 2, 256))
  art = art_of(cel, clear)
  expect art.unpack(clear).crop(origin, cel.width, cel.height) == cel
  expect art.painted() == cel.pixels.count(color => color != clear)
  for i, color in cel.pixels {
    expected: Color? = if color == clear { none } else { color }
    expect art.color_at(i % cel.width, i / cel.width) == expected
  }
}

test "the pixels that a frame shows are those of the same color" (seed: u64) {
  var rng = random.new(seed)
  cel = any_cel(edit rng)
  var frame = any_cel(edit rng)
  at = point(rng.below(300) - 150, rng.below(40) - 20)
  if rng.below(2) == 0 { paint(edit frame, cel, at) }

  var painted = Set<Point>(), shown = Set<Point>()
  for i, color in cel.pixels {
    pixel = at.plus(point(i % cel.width, i / cel.width))
    seen = color_at(frame, pixel.x, pixel.y) else continue
    if color != 0 { painted.add(pixel) }
    if color != 0 and color == seen { shown.add(pixel) }
  }

  (art, raster) = (art_of(cel, 0), Raster.of(frame))
  expect pixels_of(art.shown(raster, at)) == shown
  expect art.count_shown(raster, at, art.cells_inside(raster, at)) == shown.size
  silhouette = pixels_of(art.silhouette(raster, at))
  expect silhouette.filter(pixel => color_at(frame, pixel.x, pixel.y) is not none) == painted
}
