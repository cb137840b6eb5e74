// Finds which levels are in front of which in a frame.
import ./bitmap { Bitmap }
import ./library { Library }
import ./placements { Placement }
import ./raster { Raster }
import ./rivals
import ./sightings { Sighting }

// One level covers another.
pub data Covering { front: Size, back: Size }

// A found sighting, and the pixels that its drawing paints.
type Figure { placement: Placement, level: Size, silhouette: Bitmap }

// `level_of` has each drawing's level.
pub fn in_frame(
  library: Library,
  frame: Raster,
  level_of: [Size],
  sightings: [Sighting],
) -> Set<Covering> {
  figures = sightings.filter(sighting => sighting.is_found()).map(sighting => {
    placement = sighting.first()
    silhouette = library.drawings[placement.drawing].art.silhouette(frame, placement.at)
    Figure { placement, level: level_of[placement.drawing], silhouette }
  })

  shared = shown_twice(library, frame, sightings.flat_map(sighting => sighting.possibilities))
  var coverings = Set<Covering>()
  for front in figures {
    shown = library.drawings[front.placement.drawing].art.shown(frame, front.placement.at)
    var own = copy shown
    own.remove(shared)

    // A background's patches take a while to find, and it's seldom over anything.
    if not figures.any(back => front.is_over(back, own)) { continue }
    var evidence = whole_patches(library, frame, front.placement, shown)
    evidence.remove(shared)
    for back in figures {
      if front.is_over(back, evidence) {
        coverings.add(Covering { front: front.level, back: back.level })
      }
    }
  }

  coverings
}

// Whether a figure of another level paints any of these pixels of this one.
inline fn Figure.is_over(self, back: Figure, pixels: Bitmap) -> Bool {
  @level != back.level and pixels.count_common(back.silhouette) > 0
}

// Returns the pixels that more than one of the placements shows.
fn shown_twice(library: Library, frame: Raster, placements: [Placement]) -> Bitmap {
  var unshown = Bitmap.filled(frame.bounds()), twice = Bitmap.new(frame.bounds())
  for each in placements {
    shown = library.drawings[each.drawing].art.shown(frame, each.at)
    var again = copy shown
    again.remove(unshown)
    twice.add(again)
    unshown.remove(shown)
  }

  twice
}

// Returns the pixels of the placement's patches, indexed or not, that the frame shows whole.
fn whole_patches(library: Library, frame: Raster, placement: Placement, shown: Bitmap) -> Bitmap {
  (area, size) = (rivals.bounds(library, placement).within(frame.bounds()), library.table.size)
  frame.detailed_squares_of(shown, area, size).into_squares(area, size)
}
