import random
import ./picture { Color }
import ./plain
import ./sketches { blank, crop, doodle, point, sketch, speckled, widened }

test "equal patches share a number" {
  var table = PatchTable.new(2)
  expect ["12 34", "12 35", "12 34"].map(text => table.add(sketch(text))) == [0, 1, 0]
}

test "a search finds just the windows that equal a patch" (seed: u64) {
  var rng = random.new(seed)
  size = 2 + rng.below(2)
  picture = speckled(edit rng, 1 + rng.below(16), 1 + rng.below(12), 2)
  var table = PatchTable.new(size), expected = List<Hit>()
  for _ in 0..8 {
    patch = speckled(edit rng, size, size, 2)
    if Set.of(patch.pixels).size > 1 { _ = table.add(patch) }
  }

  for y in 0..=picture.height - size {
    for x in 0..=picture.width - size {
      patch = table.patches.find(crop(picture, point(x, y), size, size)) else continue
      expected.push(Hit { patch, at: point(x, y) })
    }
  }

  expect table.search(Raster.of(picture)).sorted_by(hit => (hit.at.y, hit.at.x)) == expected
}

test "patches of any size are found among flat areas" (seed: u64) {
  var rng = random.new(seed)
  size = 2 + rng.below(10)
  var picture = blank(size + rng.below(80), size + rng.below(80), 2)
  doodle(edit rng, edit picture, 1 + rng.below(3), 4)
  if rng.below(3) == 0 { picture = widened(picture) }
  corners = plain.corners(picture, size)
  windows = corners.map(at => crop(picture, at, size, size))
  detailed = windows.filter(window => window.pixels.any(color => color != window.pixels[0]))
  var table = PatchTable.new(size), expected = List<Hit>()
  for _ in 0..8 { _ = table.add(rng.choice(detailed) else break) }
  for index, window in windows {
    if table.patches.find(window) is some(patch) {
      expected.push(Hit { patch, at: corners[index] })
    }
  }

  expect table.search(Raster.of(picture)).sorted_by(hit => (hit.at.y, hit.at.x)) == expected
}

test "a patch that's flat but for one corner is found, however it lies on the blocks" {
  (across, down) = (each(0, 7), each(0, 7))
  var patch = blank(8, 8, 2), table = PatchTable.new(8)
  patch.pixels[8 * down + across] = 3
  _ = table.add(patch)
  for x in [0, 1, 15, 16, 56, 57, 63, 64] {
    for y in [0, 1, 7, 8, 63, 64] {
      var picture = blank(80, 80, 2)
      picture.pixels[80 * (y + down) + x + across] = 3
      expect table.search(Raster.of(picture)) == [Hit { patch: 0, at: point(x, y) }]
    }
  }
}

test "a patch is found if even one of its pixels is outside the known area" {
  var rng = random.new(1), table = PatchTable.new(8)
  picture = speckled(edit rng, 80, 24, 9)
  at = point(each(0, 15, 16, 63), each(0, 7, 8))
  _ = table.add(crop(picture, at, 8, 8))
  var known = Bitmap.filled(Raster.of(picture).bounds()), hits = List<Hit>()
  known.remove_pixel(at.plus(point(each(0, 7), each(0, 7))))
  table.search_rows(Raster.of(picture), 0, picture.height, known, edit hits)
  expect hits == [Hit { patch: 0, at }]
}

test "the filter grows with the table" {
  var rng = random.new(1), table = PatchTable.new(2)
  patches = List.filled_by(5000, _ => speckled(edit rng, 2, 2, 256))
  numbers = patches.map(patch => table.add(patch))
  for index in 0..patches.size by 50 {
    expect table.search(Raster.of(patches[index]))
      == [Hit { patch: numbers[index], at: point(0, 0) }]
  }
}

// Random patches soon collide, by the birthday paradox.
fn colliding_patches() -> (Picture, Picture) {
  var rng = random.new(1), seen = Map<u32, Picture>()
  loop {
    patch = speckled(edit rng, 2, 2, 65_536)
    hash = PatchTable.new(2).hash_of(patch)
    if seen.get(hash) is some(earlier) and earlier != patch { return (earlier, patch) }
    seen[hash] = patch
  }
}

test "patches with the same hash are told apart" {
  (first, second) = colliding_patches()
  var table = PatchTable.new(2)
  expect table.add(first) == 0
  expect table.search(Raster.of(second)).is_empty()
  expect table.add(second) == 1
  expect table.search(Raster.of(second)) == [Hit { patch: 1, at: point(0, 0) }]
}
