import random
import ./sketches { point, sketch, speckled }

fn chosen_in(text: Str, count: PatchCount) -> List<Point> {
  survey(Drawing.new(sketch(text), 0), 2, count).chosen
}

test "a flat, thin, tiny or blank drawing has no patches" {
  expect chosen_in(each("111 111", "11.22 11.22", "12.. .12. ..12", "12", ".. .."), 4).is_empty()
}

test "a corner is chosen before a straight edge" {
  expect chosen_in("1111111 1111111 2222222 2222223", 1) == [point(5, 2)]
}

test "a rare patch is chosen before a repeated one" {
  expect chosen_in("12121213 21212121", 1) == [point(6, 0)]
}

test "the patches are spread out" {
  xs = chosen_in("1234111111111111111 5678111111111111119", 2).map(at => at.x).sorted()
  expect xs[0] <= 2 and xs[1] == 17
}

test "as many patches as asked for are chosen, all painted and none flat" (seed: u64) {
  var rng = random.new(seed)
  (size, count) = (2 + rng.below(2), 1 + rng.below(12))
  var cel = speckled(edit rng, 1 + rng.below(10), 1 + rng.below(10), 12)
  for edit color in cel.pixels { color = min(color, 3) }
  drawing = Drawing.new(cel, 0)

  var usable = List<Point>()
  for y in 0..=drawing.art.height - size {
    for x in 0..=drawing.art.width - size {
      colors = Set.of(drawing.art.crop(point(x, y), size, size).pixels)
      if colors.size > 1 and not colors.has(0) { usable.push(point(x, y)) }
    }
  }

  Survey { chosen, strips } = survey(drawing, size, count)
  expect usable == strips.flat_map(strip => {
    List.filled_by(strip.width - size + 1, x => strip.corner.plus(point(x, 0)))
  })

  expect chosen.all(at => usable.has(at))
  expect Set.of(chosen).size == chosen.size and chosen.size == min(count, usable.size)
}
