import random
import ./drawing { Percent }
import ./sketches { paint, painted_scene, pixels_shown, point, raster, speckled }

// Returns how many pixels are shown, or none if that's less than the share.
fn check(drawing: Drawing, frame: Raster, at: Point, share: Percent) -> Size? {
  var estimate = Estimate.new(drawing, frame, at)
  var maps = ColorMaps.new(frame)
  near = allowance_near(edit maps, drawing, at.minus(point(3, 1)), at)
  allowance: Allowance? = each(none, full_allowance(drawing), near)
  if allowance is some(limits) { estimate.limit_to(limits) }
  estimate.lower(edit maps, drawing, at, allowance, drawing.needed(share))
  if estimate.most < drawing.needed(share) { none } else { estimate.most }
}

fn allowance_near(
  edit maps: ColorMaps,
  drawing: Drawing,
  least: Point,
  greatest: Point,
) -> Allowance {
  regions = regions_of(edit maps, drawing, least, greatest)
  allowance_in(edit maps, drawing, regions)
}

test "the share is met exactly, and never rounded up" {
  drawing = Drawing.new(raster("123"), 0)
  expect check(drawing, raster("129"), point(0, 0), 66) == 2
  expect check(drawing, raster("129"), point(0, 0), 67) is none
  expect check(Drawing.new(raster("12"), 0), raster("19"), point(0, 0), 50) == 1
}

test "clear pixels don't count, even over the same number" {
  expect check(Drawing.new(raster("1.2"), 0), raster("1.2"), point(0, 0), 100) == 2
}

test "what's outside the frame is hidden" {
  drawing = Drawing.new(raster("12 34"), 0)
  expect check(drawing, raster("4"), point(-1, -1), 25) == 1
  expect check(drawing, raster("4"), point(-1, -1), 26) is none
  expect check(drawing, raster("91 93"), point(1, 0), 50) == 2
  expect check(drawing, raster("91 93"), each(point(2, 0), point(-3, -3)), 1) is none
}

test "the check of a placement agrees with a plain count" (seed: u64, share: Percent) {
  var rng = random.new(seed)
  cel = speckled(edit rng, 1 + rng.below(70), 1 + rng.below(4), 3)
  frame = speckled(edit rng, 1 + rng.below(70), 1 + rng.below(6), 3)
  at = point(rng.below(40) - 20, rng.below(6) - 2)
  drawing = Drawing.new(Raster.of(cel), 0)
  visible = pixels_shown(cel, frame, at).size
  is_enough = 100 * visible >= share * cel.pixels.count(color => color != 0)
  expected: Int? = if is_enough { visible } else { none }
  expect check(drawing, Raster.of(frame), at.plus(drawing.margin), share) == expected
}

test "the bound is never below the true count, and comes down to it" (seed: u64) {
  (cels, scene) = painted_scene(seed)
  var rng = random.new(seed), frame = scene
  cel = cels[rng.below(cels.size)]
  paint(edit frame, cel, point(3, 2))
  (drawing, seen) = (Drawing.new(Raster.of(cel), 0), Raster.of(frame))

  // The maps are shared, so they have to grow from one place to the next.
  var maps = ColorMaps.new(seen)
  for spread in [1, 8, 60, 300] {
    corner = point(3 + rng.below(spread) - spread / 2, 2 + rng.below(spread) / 2 - spread / 4)
    (at, visible) = (corner.plus(drawing.margin), pixels_shown(cel, frame, corner).size)
    allowance = allowance_near(edit maps, drawing, at, at)
    var estimate = Estimate.new(drawing, seen, at)
    estimate.limit_to(allowance)
    while not estimate.is_exact() {
      expect estimate.most >= visible
      estimate.lower(edit maps, drawing, at, allowance, estimate.most)
    }

    expect estimate.most == visible
  }
}
