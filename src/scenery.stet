// Tells where a background really lies from where it only seems to.
//
// If a bus is parked in a background, any bus in the frame suggests a second place for that
// background. It matches the bus there and some of the road, so by its count it beats the bus.
import ./bitmap { Bitmap }
import ./drawing { Drawing }
import ./library { Library }
import ./patch_table { Hit }
import ./picture { Point }
import ./placements { Placement }
import ./raster { Raster }

// Whether these are backgrounds of which one would be laid in place of the other, and not over it.
pub fn competes(library: Library, frame: Raster, one: Size, other: Size) -> Bool {
  (first, second) = (library.drawings[one], library.drawings[other])
  first.is_background(frame)
    and (one == other or (could_fill(first, frame) and could_fill(second, frame)))
}

fn could_fill(drawing: Drawing, frame: Raster) -> Bool {
  (width, height) = (drawing.art.width, drawing.art.height)
  width >= frame.width and height >= frame.height and drawing.painted == width * height
}

// Whether a drawing could only show these hits by taking the place of this background.
pub fn would_displace(
  library: Library,
  frame: Raster,
  drawing: Size,
  background: Placement,
  hits: [Hit],
) -> Bool {
  claim if result { is_background(library, frame, background.drawing) }

  competes(library, frame, background.drawing, drawing) and paints_under(library, background, hits)
}

// Whether a drawing other than a figure's is a background, and so is some other placement.
pub spec fn may_give_way(
  library: Library,
  frame: Raster,
  drawing: Size,
  other: Size,
  at: Point,
  figure: Placement,
) -> Bool {
  drawing != figure.drawing
    and (other != figure.drawing or at != figure.at)
    and is_background(library, frame, drawing)
    and is_background(library, frame, other)
}

pub spec fn is_background(library: Library, frame: Raster, drawing: Size) -> Bool {
  drawing < library.drawings.size
    and 2 * library.drawings[drawing].painted >= frame.width * frame.height
}

// Whether the placement has paint, of whatever color, at every pixel of these hits.
fn paints_under(library: Library, placement: Placement, hits: [Hit]) -> Bool {
  (art, size) = (library.drawings[placement.drawing].art, library.table.size)
  for hit in hits {
    corner = hit.at.minus(placement.at)
    for i in 0..size * size {
      if art.color_at(corner.x + i % size, corner.y + i / size) is none { return false }
    }
  }

  true
}

// Returns the pixels of the frame that show the figures of which a background has copies. Each is
// known by one of its own patches that the background shows, and doesn't repeat as a pattern.
pub fn copies(library: Library, frame: Raster, background: Placement, shown: Bitmap) -> Bitmap? {
  var figures = Set<(Size, Point)>()
  for hit in library.patches_in[background.drawing] {
    if library.is_pattern(background.drawing, hit.patch) { continue }
    corner = background.at.plus(hit.at)
    for spot in library.chosen_at[hit.patch] {
      if not library.drawings[spot.drawing].is_background(frame)
          and shown.has_square(corner, library.table.size) {
        figures.add((spot.drawing, corner.minus(spot.at)))
      }
    }
  }

  if figures.is_empty() { return none }
  var pixels = Bitmap.new(frame.bounds())
  for (drawing, at) in figures { pixels.add(library.drawings[drawing].art.shown(frame, at)) }
  pixels
}
