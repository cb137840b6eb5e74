import random
import ./drawing { Drawing }
import ./picture { Picture }
import ./sketches { blank, doodle, paint, point, widened }

fn in_order(hits: [Hit]) -> List<Hit> { hits.sorted_by(hit => (hit.at.y, hit.at.x)) }

// The background may be larger than the frame or smaller, and the figure shares its colors.
fn scene(seed: u64) -> (Library, Raster) {
  var rng = random.new(seed)
  var background = blank(150 + rng.below(150), 130 + rng.below(40), 2), figure = blank(40, 30)
  doodle(edit rng, edit background, 16, 4)
  doodle(edit rng, edit figure, 4, 4)
  var frame = blank(140 + rng.below(60), 140, 3)
  paint(edit frame, background, point(20 - rng.below(90), 5 - rng.below(20)))
  for _ in 0..2 {
    paint(edit frame, figure, point(rng.below(200) - 20, rng.below(140) - 10))
  }

  is_wide = rng.below(4) == 0
  drawings = [background, figure].map(cel => Drawing.new(raster_of(cel, is_wide), 0))
  (Library.new(drawings, 2 + rng.below(7), 12), raster_of(frame, is_wide))
}

fn raster_of(picture: Picture, is_wide: Bool) -> Raster {
  Raster.of(if is_wide { widened(picture) } else { picture })
}

test "the background's shortcut finds the same patches as hashing the whole frame" (seed: u64) {
  (library, frame) = scene(seed)
  expect in_order(search(library, frame).0) == in_order(library.table.search(frame))
}

test "the background is usually recognized" {
  var found = 0
  for seed in 0..10 {
    (library, frame) = scene(u64(seed))
    found += Int(search(library, frame).1 is some(Backdrop { drawing: 0, .. }))
  }

  expect found >= 7
}
