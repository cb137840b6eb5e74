import random
import ./plain { Settings }
import ./sketches { blank, crop, doodle, pixels_of, point, raster, speckled, widened }

fn chosen_in(text: Str, count: PatchCount) -> List<Point> {
  survey(raster(text), 0, 2, count).chosen
}

test "a flat, thin, tiny or blank drawing has no patches" {
  expect chosen_in(each("111 111", "11.22 11.22", "12.. .12. ..12", "12", ".. .."), 4).is_empty()
}

test "a corner is chosen before a straight edge" {
  expect chosen_in("1111111 1111111 2222222 2222223", 1) == [point(5, 2)]
}

test "a rare patch is chosen before a repeated one" {
  expect chosen_in("12121213 21212121", 1) == [point(6, 0)]
}

test "the patches are spread out" {
  xs = chosen_in("1234111111111111111 5678111111111111119", 2).map(at => at.x).sorted()
  expect xs[0] <= 2 and xs[1] == 17
}

test "as many patches as asked for are chosen, all painted and none flat" (seed: u64) {
  var rng = random.new(seed)
  (size, count) = (2 + rng.below(2), 1 + rng.below(12))
  var cel = speckled(edit rng, 1 + rng.below(10), 1 + rng.below(10), 12)
  for edit color in cel.pixels { color = min(color, 3) }

  var usable = List<Point>()
  for y in 0..=cel.height - size {
    for x in 0..=cel.width - size {
      colors = Set.of(crop(cel, point(x, y), size, size).pixels)
      if colors.size > 1 and not colors.has(0) { usable.push(point(x, y)) }
    }
  }

  Survey { chosen, passed_over } = survey(Raster.of(cel), 0, size, count)
  expect pixels_of(usable_windows(Raster.of(cel), 0, size)) == Set.of(usable)
  expect passed_over.is_empty()
  expect chosen.all(at => usable.has(at))
  expect Set.of(chosen).size == chosen.size and chosen.size == min(count, usable.size)
}

test "the patches are the plain version's, even where many are as good" (seed: u64) {
  var rng = random.new(seed)
  (size, count) = (2 + rng.below(8), 1 + rng.below(each(6, 40)))
  var cel = blank(1 + rng.below(100), 1 + rng.below(16), Color(2 * rng.below(2)))
  stripe = 1 + rng.below(5)
  if rng.below(3) == 0 {
    cel.pixels = List.filled_by(cel.pixels.size, i => Color(1 + i / stripe % 2))
  }

  doodle(edit rng, edit cel, rng.below(4), 3)
  if rng.below(3) == 0 { cel = widened(cel) }
  expected = plain.chosen(cel, Settings { clear: 0, size, count, share: 1 })
  expect survey(Raster.of(cel), 0, size, count).chosen == expected
}
