// A sighting in an animator's terms: which cel it is, and where that cel was laid.
import ./library { Library }
import ./picture { Point }
import ./sightings { Sighting }

// One possibility, and how far its cel is from the first possibility's.
pub data Choice { drawing: Size, offset: Point }

// What a sighting shows, wherever it is.
pub type Look = List<Choice>

// The rectangle that a drawing's paint fills.
pub data Bounds { corner: Point, width: Size, height: Size }

// `at` is the top left corner of the first possibility's cel, with its clear margins.
pub data Pose { look: Look, at: Point, bounds: Bounds }

pub fn Pose.of(library: Library, sighting: Sighting) -> Pose {
  first = sighting.first()
  art = library.drawings[first.drawing].art
  at = library.cel_corner(first.drawing, first.at)
  look = sighting.possibilities.map(each => {
    Choice { drawing: each.drawing, offset: library.cel_corner(each.drawing, each.at).minus(at) }
  })

  Pose { look, at, bounds: Bounds { corner: first.at, width: art.width, height: art.height } }
}

// Returns the area that both cover as a share of the area that either does, from 0 to 1.
pub fn Bounds.overlap(self, other: Bounds) -> F64 {
  width = min(@corner.x + @width, other.corner.x + other.width) - max(@corner.x, other.corner.x)
  height = min(@corner.y + @height, other.corner.y + other.height) - max(@corner.y, other.corner.y)
  if width <= 0 or height <= 0 { return 0.0 }
  F64(width * height) / F64(@width * @height + other.width * other.height - width * height)
}
