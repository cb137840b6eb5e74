// What a covering means, and why none contradicts the order in which a frame was laid.
part of covering

spec fn is_covering(
  library: Library,
  frame: Raster,
  level_of: [Size],
  sightings: [Sighting],
  pair: Covering,
) -> Bool {
  opaque
  pair.front != pair.back and any front in 0..sightings.size {
    any back in 0..sightings.size {
      front != back
        and is_found_in(level_of, sightings[front], pair.front)
        and is_found_in(level_of, sightings[back], pair.back)
        and covers(library, frame, sightings, front, back)
    }
  }
}

spec fn is_found_in(level_of: [Size], sighting: Sighting, level: Size) -> Bool {
  sighting.possibilities.size == 1
    and not sighting.has_unlisted
    and level_of.get(sighting.possibilities[0].drawing) == level
}

// Whether one sighting's drawing paints a pixel that speaks for another.
spec fn covers(
  library: Library,
  frame: Raster,
  sightings: [Sighting],
  front: Int,
  back: Int,
) -> Bool {
  opaque
  sightings.get(back) is some(sighting) and any y in 0..frame.height {
    any x in 0..frame.width {
      sighting.possibilities[0].paints(library, x, y)
        and speaks_for(library, frame, sightings, front, x, y)
    }
  }
}

// Whether this sighting alone shows the pixel, and does so in a whole patch.
spec fn speaks_for(
  library: Library,
  frame: Raster,
  sightings: [Sighting],
  front: Int,
  x: Int,
  y: Int,
) -> Bool {
  frame.has(x, y)
    and sightings.get(front) is some(sighting)
    and is_in_whole_patch(library, frame, sighting.possibilities[0], x, y)
    and every index, each in sightings { each.shows(library, frame, x, y) == (index == front) }
}

// Whether the frame could be these sightings, laid from the lowest height up. Wherever one paints
// and isn't shown, a higher one is.
spec fn is_laid_by(library: Library, frame: Raster, sightings: [Sighting], heights: [Int]) -> Bool {
  heights.size == sightings.size and every index, sighting in sightings {
    every y in 0..frame.height {
      every x in 0..frame.width {
        if sighting.possibilities[0].paints(library, x, y) {
          any top, each in sightings {
            each.shows(library, frame, x, y) and (top == index or heights[top] > heights[index])
          }
        }
      }
    }
  }
}

// Whether a found sighting of the front level lies higher than one of the back level.
spec fn agrees_with(
  level_of: [Size],
  sightings: [Sighting],
  heights: [Int],
  pair: Covering,
) -> Bool {
  heights.size == sightings.size and any front in 0..sightings.size {
    any back in 0..sightings.size {
      is_found_in(level_of, sightings[front], pair.front)
        and is_found_in(level_of, sightings[back], pair.back)
        and heights[front] > heights[back]
    }
  }
}

proof fn covering_agrees(
  library: Library,
  frame: Raster,
  level_of: [Size],
  sightings: [Sighting],
  heights: [Int],
  pair: Covering,
) {
  require is_laid_by(library, frame, sightings, heights),
    is_covering(library, frame, level_of, sightings, pair)
  claim agrees_with(level_of, sightings, heights, pair)
}

spec fn Figure.is_of(self, library: Library, level_of: [Size], sightings: [Sighting]) -> Bool {
  sightings.get(@sighting) is some(sighting)
    and is_found_in(level_of, sighting, @level)
    and @silhouette.all((x, y) => sighting.possibilities[0].paints(library, x, y))
}

proof fn evidence_covers(
  library: Library,
  frame: Raster,
  level_of: [Size],
  sightings: [Sighting],
  front: Figure,
  back: Figure,
  evidence: Bitmap,
) {
  require front.is_of(library, level_of, sightings), back.is_of(library, level_of, sightings)
  require front.level != back.level, evidence.meets(back.silhouette)
  require evidence.all((x, y) => speaks_for(library, frame, sightings, front.sighting, x, y))
  claim is_covering(library, frame, level_of, sightings, Covering {
    front: front.level,
    back: back.level,
  })
}

// Whether the set has each pixel that two of the sightings show.
spec fn has_shared_pixels(
  library: Library,
  frame: Raster,
  sightings: [Sighting],
  pixels: Bitmap,
) -> Bool {
  every y in 0..frame.height {
    every x in 0..frame.width {
      every j in 0..sightings.size {
        every i in 0..j {
          if sightings[i].shows(library, frame, x, y) and sightings[j].shows(library, frame, x, y) {
            pixels.holds(x, y)
          }
        }
      }
    }
  }
}

// Whether the two sets take in these sightings, and some possibilities of the next.
spec fn is_tally(
  library: Library,
  frame: Raster,
  sightings: [Sighting],
  more: [Placement],
  unshown: Bitmap,
  twice: Bitmap,
) -> Bool {
  has_shared_pixels(library, frame, sightings, twice) and every y in 0..frame.height {
    every x in 0..frame.width {
      is_earlier = any sighting in sightings { sighting.shows(library, frame, x, y) }
      is_next = any each in more { each.shows(library, frame, x, y) }
      twice.area().has(x, y)
        and (not (is_earlier or is_next) or not unshown.holds(x, y))
        and (not (is_earlier and is_next) or twice.holds(x, y))
    }
  }
}
