// A sighting in an animator's terms: which cel it is, and where that cel was laid.
import ./library { Library }
import ./picture { Bounds, Point }
import ./sightings { Sighting }

// One possibility, and how far its cel is from the first possibility's.
pub data Choice { drawing: Size, offset: Point }

// What a sighting shows, wherever it is. A drawing that misses the share may fit as well.
pub data Look { choices: List<Choice>, has_unlisted: Bool }

// `at` is the top left corner of the first possibility's cel, with its clear margins. `bounds`
// is the rectangle that its paint fills.
pub data Pose { look: Look, at: Point, bounds: Bounds }

pub fn Pose.of(library: Library, sighting: Sighting) -> Pose {
  claim result.look.choices.size == sighting.possibilities.size
  claim result.look.has_unlisted == sighting.has_unlisted
  claim every i, each in sighting.possibilities {
    result.look.choices.get(i) is some(choice)
      and choice.drawing == each.drawing
      and library.drawings.get(each.drawing) is some(drawing)
      and result.at.x + choice.offset.x == each.at.x - drawing.margin.x
      and result.at.y + choice.offset.y == each.at.y - drawing.margin.y
  }

  first = sighting.first()
  at = library.cel_corner(first.drawing, first.at)
  choices = sighting.possibilities.map(each => {
    Choice { drawing: each.drawing, offset: library.cel_corner(each.drawing, each.at).minus(at) }
  })

  look = Look { choices, has_unlisted: sighting.has_unlisted }
  Pose { look, at, bounds: first.bounds(library) }
}
