// These tests make up their sightings, so that they overlap more often than the search allows.
import random
import ./picture { Picture }
import ./placements { Placement }
import ./plain_exposure { Cel, Cut }
import ./sheet
import ./sketches { blank, library_of, paint, pixels_shown, point, speckled }

const titles: List<Text> = ["A1", "B1", "C1", "D1", "E1"]

// Lays each drawing once, from A at the back to E in front. With so few colors, one that's behind
// often matches the frame.
fn any_stack(edit rng: random.Rng) -> (List<Picture>, Picture, List<Placement>) {
  cels = titles.map(_ => {
    var cel = blank(3 + rng.below(3), 3 + rng.below(2), 1)
    paint(edit cel, speckled(edit rng, 5, 4, 3), point(0, 0))

    // This may leave a hole, but never a margin.
    var pixels = cel.pixels
    pixels[cel.width + 1] = Color(rng.below(2))
    Picture { ..cel, pixels }
  })

  var frame = blank(10, 6)
  places = cels.map(_ => point(rng.below(10) - 2, rng.below(6) - 2))
  for drawing, at in places { paint(edit frame, cels[drawing], at) }
  placements = List.filled_by(cels.size, drawing => {
    at = places[drawing]
    Placement { drawing, at, visible: pixels_shown(cels[drawing], frame, at).size }
  })

  (cels, frame, placements)
}

test "no covering contradicts the order in which the drawings were laid" (seed: u64) {
  var rng = random.new(seed)
  (cels, frame, placements) = any_stack(edit rng)
  sightings = placements.map(one => Sighting { possibilities: [one], has_unlisted: false })
  reading = Reading.of(library_of(cels), Levels.of(titles), Raster.of(frame), 0, sightings)
  expect reading.coverings.all(pair => pair.front > pair.back)
  expect reading.unexplained is none
}

test "any sightings give the plain version's exposure sheet" (seed: u64) {
  var rng = random.new(seed)
  (pictures, frame, placements) = any_stack(edit rng)
  (library, levels) = (library_of(pictures), Levels.of(titles))

  // Each frame has the same picture, but other ties and omissions.
  frames = List.filled_by(4, _ => {
    placements.filter(_ => rng.below(6) > 0).group_by(_ => rng.below(8)).values().map(group => {
      Sighting { possibilities: group, has_unlisted: rng.below(8) == 0 }
    })
  })

  readings = frames.map(sightings => Reading.of(library, levels, Raster.of(frame), 0, sightings))
  cels = List.filled_by(titles.size, i => {
    Cel { title: titles[i], level: titles[i][..1], picture: pictures[i] }
  })

  cut = Cut { cels, frames: frames.map(_ => frame), clear: 0, patch_size: 2 }
  expect text(levels, titles, readings).lines().map(each => "{each}")
    == cut.exposure(sheet.text(library, titles, frames.map(_ => "f.pgm"), frames))
}
