// The paint in a frame that its sightings don't account for.
import ./bitmap { Bitmap, Extent }
import ./library { Library }
import ./picture { Color }
import ./raster { Raster }
import ./sightings { Sighting }

pub data Unexplained { count: Size, extent: Extent }

// Returns none if the named possibilities, between them, show every painted pixel.
pub fn of(library: Library, frame: Raster, clear: Color, sightings: [Sighting]) -> Unexplained? {
  var pixels = Bitmap.filled(frame.bounds())
  pixels.remove(raster.bare_pixels(frame, clear))
  for sighting in sightings {
    for each in sighting.possibilities {
      pixels.remove(library.drawings[each.drawing].art.shown(frame, each.at))
    }
  }

  Unexplained { count: pixels.count(), extent: try pixels.extent() }
}
