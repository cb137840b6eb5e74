import random
import ./sketches { pixels_of, point }

fn any_bitmap(edit rng: random.Rng) -> Bitmap {
  corner = point(rng.below(200) - 100, rng.below(10) - 5)
  var bitmap = Bitmap.new(Bounds { corner, width: rng.below(200), height: rng.below(12) })
  for column in 0..bitmap.columns {
    for edit word in bitmap.column(column) {
      start = rng.below(128) - 64
      word = bits_between(start, start + rng.below(128))
    }
  }

  bitmap
}

fn Bitmap.bounds(self) -> Bounds {
  Bounds { corner: @corner, width: word_width * @columns, height: @height }
}

fn points_in(bounds: Bounds) -> List<Point> {
  List.filled_by(bounds.width * bounds.height, i => {
    bounds.corner.plus(point(i % bounds.width, i / bounds.width))
  })
}

fn square(corner: Point, size: Size) -> List<Point> {
  points_in(Bounds { corner, width: size, height: size })
}

test "bitmaps combine as sets do, however they're aligned" (seed: u64) {
  var rng = random.new(seed)
  (first, second) = (any_bitmap(edit rng), any_bitmap(edit rng))
  (ours, theirs) = (pixels_of(first), pixels_of(second))
  expect first.count() == ours.size
  expect first.count_common(second) == ours.intersection(theirs).size

  var more = copy first, less = copy first
  more.add(second)
  less.remove(second)
  room = Set.of(points_in(first.bounds()))
  expect pixels_of(more) == ours.union(theirs.intersection(room))
  expect pixels_of(less) == ours.difference(theirs)

  bounds = Bounds { ..second.bounds(), width: rng.below(100) }
  expect pixels_of(Bitmap.filled(bounds)) == Set.of(points_in(bounds))
  expect if first.middle_pixel() is some(pixel) { ours.has(pixel) } else { ours.is_empty() }
}

test "squares are judged by all of their pixels" (seed: u64) {
  var rng = random.new(seed)
  (bitmap, size) = (any_bitmap(edit rng), 1 + rng.below(5))
  pixels = pixels_of(bitmap)
  var touching = copy bitmap
  touching.spread(size)
  for at in points_in(bitmap.bounds()) {
    count = square(at, size).count(pixel => pixels.has(pixel))
    expect bitmap.has_square(at, size) == (count == size * size)
    expect bitmap.misses_square(at, size) == (count == 0)
    expect touching.has(at) == (count > 0)
  }
}

test "a square may be wider than a word" {
  bounds = Bounds { corner: point(-3, 0), width: 70, height: 71 }
  full = Bitmap.filled(bounds)
  expect full.has_square(point(-3, 1), 70) and not full.has_square(point(-2, 0), 70)
}

test "a set's extent is the smallest box that holds it" (seed: u64) {
  var rng = random.new(seed)
  bitmap = any_bitmap(edit rng)
  pixels = pixels_of(bitmap).keys()
  (xs, ys) = (pixels.map(at => at.x).sorted(), pixels.map(at => at.y).sorted())
  last = pixels.size - 1
  if pixels.is_empty() {
    expect bitmap.extent() is none
  } else {
    expect bitmap.extent() == Extent { first: point(xs[0], ys[0]), last: point(xs[last], ys[last]) }
  }
}
