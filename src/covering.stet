// Finds which levels are in front of which in a frame.
part proofs/covering

import ./bitmap { Bitmap }
import ./library { Library }
import ./placements { Placement, is_in_whole_patch }
import ./raster { Raster }
import ./sightings { Sighting }

// One level covers another.
pub data Covering { front: Size, back: Size }

// A found sighting's index, and the pixels that its drawing paints.
type Figure { sighting: Size, level: Size, silhouette: Bitmap }

// `level_of` has each drawing's level.
pub fn in_frame(
  library: Library,
  frame: Raster,
  level_of: [Size],
  sightings: [Sighting],
) -> Set<Covering> {
  claim every pair in result { is_covering(library, frame, level_of, sightings, pair) }

  // If the frame is just these drawings laid in some order, no covering contradicts that order.
  claim every heights: List<Int> {
    every pair in result {
      if is_laid_by(library, frame, sightings, heights) {
        agrees_with(level_of, sightings, heights, pair)
      }
    }
  } by {
    if is_laid_by(library, frame, sightings, heights) {
      covering_agrees(library, frame, level_of, sightings, heights, pair)
    }
  }

  figures = figures_of(library, frame, level_of, sightings)
  shared = shown_twice(library, frame, sightings)
  var coverings = Set<Covering>()
  for front in figures {
    invariant every pair in coverings { is_covering(library, frame, level_of, sightings, pair) }

    placement = sightings[front.sighting].first()
    shown = placement.shown(library, frame)
    var own = copy shown
    own.remove(shared)

    // A background's patches take a while to find, and it's seldom over anything.
    if not figures.any(back => front.is_over(back, own)) { continue }
    var evidence = placement.whole_patches(library, frame, shown)
    evidence.remove(shared)
    prove evidence.all((x, y) => speaks_for(library, frame, sightings, front.sighting, x, y))
    for back in figures {
      if front.is_over(back, evidence) {
        proof evidence_covers(library, frame, level_of, sightings, front, back, evidence)
        coverings.add(Covering { front: front.level, back: back.level })
      }
    }
  }

  coverings
}

fn figures_of(
  library: Library,
  frame: Raster,
  level_of: [Size],
  sightings: [Sighting],
) -> List<Figure> {
  claim every figure in result { figure.is_of(library, level_of, sightings) }

  var figures = List<Figure>()
  for index, sighting in sightings {
    if not sighting.is_found() { continue }
    placement = sighting.first()
    silhouette = placement.silhouette(library, frame)
    figures.push(Figure { sighting: index, level: level_of[placement.drawing], silhouette })
  }

  figures
}

// Whether a figure of another level paints any of these pixels of this one.
inline fn Figure.is_over(self, back: Figure, pixels: Bitmap) -> Bool {
  @level != back.level and pixels.count_common(back.silhouette) > 0
}

// Returns the pixels that more than one named possibility shows.
fn shown_twice(library: Library, frame: Raster, sightings: [Sighting]) -> Bitmap {
  claim has_shared_pixels(library, frame, sightings, result)

  var unshown = Bitmap.filled(frame.bounds()), twice = Bitmap.new(frame.bounds())
  for done, sighting in sightings {
    invariant is_tally(library, frame, sightings[..done], [], unshown, twice)

    for seen, each in sighting.possibilities {
      invariant is_tally(
        library,
        frame,
        sightings[..done],
        sighting.possibilities[..seen],
        unshown,
        twice,
      )

      shown = each.shown(library, frame)
      var again = copy shown
      again.remove(unshown)
      twice.add(again)
      unshown.remove(shown)
    }
  }

  twice
}
