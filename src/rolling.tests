import random
import ./picture { Bounds, origin }
import ./sketches { crop, point, sketch, speckled }

test "rolling gives each window the hash that it has by itself" (seed: u64) {
  var rng = random.new(seed)
  size = 2 + rng.below(5)
  picture = speckled(edit rng, 1 + rng.below(140), 1 + rng.below(10), each(256, 65_536))
  var rolled = List<(Point, u32)>(), expected = List<(Point, u32)>()
  corners = Bounds { corner: origin, width: max(0, picture.width - size + 1), height: 10 }
  var wanted = Bitmap.filled(corners)
  for _ in 0..rng.below(40) { wanted.remove_pixel(point(rng.below(24), rng.below(10))) }
  each_window(Raster.of(picture), size, wanted, (corner, hash) => rolled.push((corner, hash)))
  for y in 0..=picture.height - size {
    for x in 0..=picture.width - size {
      if not wanted.has(point(x, y)) { continue }
      expected.push((point(x, y), hash_of(crop(picture, point(x, y), size, size))))
    }
  }

  expect rolled == expected
}

test "a flat window's hash follows from its color" (color: Color) {
  size = each(2, 3, 8)
  flat = Picture { width: size, height: size, pixels: List.filled(size * size, color) }
  expect hash_of(flat) == u32(color) *% flat_factor(size)
}

test "turning or flipping a patch changes its hash" {
  patches = ["12 11", "21 11", "11 21", "11 12"].map(text => hash_of(sketch(text)))
  expect Set.of(patches).size == 4
}
