import random
import ./sketches { point, sketch, speckled }

test "rolling gives each window the hash that it has by itself" (seed: u64) {
  var rng = random.new(seed)
  size = 2 + rng.below(5)
  picture = speckled(edit rng, 1 + rng.below(24), 1 + rng.below(10), 65_536)
  var rolled = List<(Point, u32)>(), expected = List<(Point, u32)>()
  each_window(picture, size, (corner, hash) => rolled.push((corner, hash)))
  for y in 0..=picture.height - size {
    for x in 0..=picture.width - size {
      expected.push((point(x, y), hash_of(picture.crop(point(x, y), size, size))))
    }
  }

  expect rolled == expected
}

test "a flat window's hash follows from its color" (color: Color) {
  size = each(2, 3, 8)
  flat = Picture { width: size, height: size, pixels: List.filled(size * size, color) }
  expect hash_of(flat) == u32(color) *% flat_factor(size)
}

test "turning or flipping a patch changes its hash" {
  patches = ["12 11", "21 11", "11 21", "11 12"].map(text => hash_of(sketch(text)))
  expect Set.of(patches).size == 4
}
