import ./sketches {
  art_of, crop, crowded_scene, library_of, passing, pixels_shown, point, raster, sketch,
}

fn placements_in(cel: Str, frame: Str, share: Percent) -> List<Placement> {
  passing(library_of([sketch(cel)]), raster(frame), share).map(((placement, _)) => placement)
}

test "a partly covered drawing is found once, if enough of it shows" {
  (cel, frame) = ("1234 5678", "..... .1239 .5699")
  expect placements_in(cel, frame, 62) == [Placement { drawing: 0, at: point(1, 1), visible: 5 }]
  expect placements_in(cel, frame, 63).is_empty()
}

test "a drawing may hang off any edge of the frame" {
  expect placements_in("123 456 789", "56 89", 40)[0].at == point(-1, -1)
  expect placements_in("123 456 789", "12 45", 40)[0].at == point(0, 0)
}

test "flat color is no evidence, however much of the drawing it is" {
  expect placements_in("111111 111111 111112", "111111 111111 111111", 1).is_empty()
  expect library_of([sketch("12 34"), sketch("11 11")]).unfindable == [1]
}

test "the placements that pass are those that trying every position gives" (
  seed: u64,
  share: Percent,
) {
  (cels, frame) = crowded_scene(seed)
  library = library_of(cels, 3)
  var expected = Set<Placement>()
  for drawing, each in library.drawings {
    corners =
      library.chosen_at.flatten().filter(spot => spot.drawing == drawing).map(spot => spot.at)
    for y in -6..frame.height {
      for x in -6..frame.width {
        at = point(x, y)
        visible = pixels_shown(art_of(each), frame, at).size
        shows_a_patch = corners.any(corner => {
          pixels_shown(crop(art_of(each), corner, 2, 2), frame, at.plus(corner)).size == 4
        })

        if shows_a_patch and 100 * visible >= share * each.painted {
          expected.add(Placement { drawing, at, visible })
        }
      }
    }
  }

  found = passing(library, Raster.of(frame), share).map(((placement, _)) => placement)
  expect Set.of(found) == expected and found.size == expected.size
}
