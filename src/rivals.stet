// Compares two placements that lay claim to the same part of a frame.
import ./drawing { Percent }
import ./library { Library }
import ./patch_table { Hit }
import ./picture { Bounds, Color, Picture, Point }
import ./placements { Match, Placement }

// Of the pixels that a rival shows, how many a placement shows too, and how many it paints
// otherwise.
pub data Overlap { shared: Size, overruled: Size }

pub fn overlap(
  library: Library,
  frame: Picture,
  placement: Placement,
  rival: Placement,
) -> Overlap {
  (ours, theirs) = (library.drawings[placement.drawing], library.drawings[rival.drawing])
  (a, b) = (placement.at, rival.at)
  left = max(0, max(a.x, b.x))
  right = min(frame.width, min(a.x + ours.art.width, b.x + theirs.art.width))
  top = max(0, max(a.y, b.y))
  bottom = min(frame.height, min(a.y + ours.art.height, b.y + theirs.art.height))

  var total = Overlap { shared: 0, overruled: 0 }
  if left >= right { return total }
  for y in top..bottom {
    our_row = ours.art.row(y - a.y)[left - a.x..right - a.x]
    their_row = theirs.art.row(y - b.y)[left - b.x..right - b.x]
    add_row(edit total, our_row, their_row, frame.row(y)[left..right], ours.clear)
  }

  total
}

// An echo is a near copy of an accepted drawing, or that drawing a little out of place, which only
// passed the check on its pixels. It can't be behind the rival, since too little of it would be
// left. And it can't be in front, since the rival shows through more of it than it adds.
pub fn is_echo(
  library: Library,
  frame: Picture,
  share: Percent,
  placement: Placement,
  rival: Placement,
) -> Bool {
  both = overlap(library, frame, placement, rival)
  own = placement.visible - both.shared
  100 * own < share * library.drawings[placement.drawing].painted and both.overruled > own
}

simd fn add_row(edit total: Overlap, ours: [Color], theirs: [Color], frame: [Color], clear: Color) {
  require ours.size == frame.size, theirs.size == frame.size

  var shared = 0, overruled = 0
  for x in 0..frame.size {
    is_contested = (theirs[x] == frame[x]) & (theirs[x] != clear) & (ours[x] != clear)
    shared += Int(is_contested & (ours[x] == frame[x]))
    overruled += Int(is_contested & (ours[x] != frame[x]))
  }

  total.shared += shared
  total.overruled += overruled
}

// Greater is better. More matching pixels win, and then a drawing that has none hidden.
pub fn fit(library: Library, placement: Placement) -> (Int, Bool) {
  (placement.visible, is_whole(library, placement))
}

pub fn is_whole(library: Library, placement: Placement) -> Bool {
  placement.visible == library.drawings[placement.drawing].painted
}

// Returns the rectangle that the placement's paint fills.
pub fn bounds(library: Library, placement: Placement) -> Bounds {
  art = library.drawings[placement.drawing].art
  Bounds { corner: placement.at, width: art.width, height: art.height }
}

// Whether a match fits as well as the last of the accepted ones, on the same part of the frame.
//
// The counts needn't be equal. Every cover has an outline, and a few of its pixels will fall on the
// lines of one pose or another. So a partly covered drawing only wins by a patch that the other
// lacks, and that isn't the work of a drawing that was accepted before it.
pub fn ties(library: Library, frame: Picture, other: Placement, accepted: [Match]) -> Bool {
  require accepted.size > 0

  (last, better) = (accepted[accepted.size - 1], accepted[..accepted.size - 1])
  if bounds(library, other).overlap(bounds(library, last.placement)) == 0.0 { return false }
  (other_fit, last_fit) = (fit(library, other), fit(library, last.placement))

  // If it has the better count, it was ruled out before this one was judged.
  if other_fit > last_fit { return false }
  if not last.witnesses.any(hit => has_patch(library, other, hit)) { return false }
  if other_fit == last_fit { return true }
  if is_whole(library, last.placement) { return false }
  others = [other] + better.map(each => each.placement)
  not has_telling_patch(library, frame, last.placement, others)
}

fn has_patch(library: Library, placement: Placement, hit: Hit) -> Bool {
  art = library.drawings[placement.drawing].art
  art.shows(library.table.patches[hit.patch], hit.at.minus(placement.at))
}

// Whether the frame shows any patch of the placement, indexed or not, with a pixel that none of the
// others has.
fn has_telling_patch(
  library: Library,
  frame: Picture,
  placement: Placement,
  others: [Placement],
) -> Bool {
  (art, size) = (library.drawings[placement.drawing].art, library.table.size)
  for strip in library.strips[placement.drawing] {
    // Poses that tie have most strips in common, and those needn't be taken a patch at a time.
    if others.any(other => has_part(library, other, placement, strip)) { continue }
    for x in 0..=strip.width - size {
      patch = Bounds { corner: strip.corner.plus(Point { x, y: 0 }), width: size, height: size }
      if frame.shows_part(art, patch, placement.at)
          and not is_explained(library, frame, placement.at.plus(patch.corner), others) {
        return true
      }
    }
  }

  false
}

// Whether a rival paints the same as the placement does in this part of the placement's art.
fn has_part(library: Library, rival: Placement, placement: Placement, part: Bounds) -> Bool {
  (ours, theirs) = (library.drawings[placement.drawing].art, library.drawings[rival.drawing].art)
  theirs.shows_part(ours, part, placement.at.minus(rival.at))
}

// Whether the placements, between them, have every pixel of the frame's patch at this corner.
fn is_explained(library: Library, frame: Picture, corner: Point, placements: [Placement]) -> Bool {
  for y in corner.y..corner.y + library.table.size {
    for x in corner.x..corner.x + library.table.size {
      color = frame.row(y)[x]
      if not placements.any(each => color_at(library, each, Point { x, y }) == color) {
        return false
      }
    }
  }

  true
}

fn color_at(library: Library, placement: Placement, pixel: Point) -> Color? {
  library.drawings[placement.drawing].art.get(pixel.minus(placement.at))
}
