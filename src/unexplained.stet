// The paint in a frame that its sightings don't account for.
import ./bitmap { Bitmap, Extent }
import ./counting { rect }
import ./library { Library }
import ./picture { Color }
import ./raster { Raster }
import ./sightings { Sighting }

pub data Unexplained { count: Size, extent: Extent }

spec fn is_unexplained(
  library: Library,
  frame: Raster,
  clear: Color,
  sightings: [Sighting],
  x: Int,
  y: Int,
) -> Bool {
  frame.has(x, y)
    and frame.pixel(x, y) != clear
    and every sighting in sightings { not sighting.shows(library, frame, x, y) }
}

// Returns none if the named possibilities, between them, show every painted pixel.
pub fn of(library: Library, frame: Raster, clear: Color, sightings: [Sighting]) -> Unexplained? {
  // No such pixel is left out of the box, and so none means that there aren't any.
  claim every y in 0..frame.height {
    every x in 0..frame.width {
      if is_unexplained(library, frame, clear, sightings, x, y) {
        result is some(paint) and paint.extent.has(x, y)
      }
    }
  }

  // The count is exact, and no smaller box would do.
  claim if result is some(paint) {
    paint.count == rect(0, frame.width, 0, frame.height)
        .count((x, y) => is_unexplained(library, frame, clear, sightings, x, y))
      and paint.extent.is_tight((x, y) => is_unexplained(library, frame, clear, sightings, x, y))
  }

  pixels = pixels_left(library, frame, clear, sightings)
  proof counting.same_pixels(
    pixels.area(),
    (x, y) => pixels.holds(x, y),
    rect(0, frame.width, 0, frame.height),
    (x, y) => is_unexplained(library, frame, clear, sightings, x, y),
  )
  Unexplained { count: pixels.count(), extent: try pixels.extent() }
}

fn pixels_left(library: Library, frame: Raster, clear: Color, sightings: [Sighting]) -> Bitmap {
  claim every x: Int {
    every y: Int {
      result.holds(x, y) == is_unexplained(library, frame, clear, sightings, x, y)
    }
  }

  var pixels = Bitmap.filled(frame.bounds())
  pixels.remove(raster.bare_pixels(frame, clear))
  for done, sighting in sightings {
    invariant every x: Int {
      every y: Int {
        pixels.holds(x, y) == is_unexplained(library, frame, clear, sightings[..done], x, y)
      }
    }

    spec before = pixels
    for seen, each in sighting.possibilities {
      invariant every x: Int {
        every y: Int {
          pixels.holds(x, y)
            == (before.holds(x, y)
              and every i in 0..seen { not sighting.possibilities[i].shows(library, frame, x, y) })
        }
      }

      pixels.remove(each.shown(library, frame))
    }
  }

  pixels
}
