// Compares two placements that lay claim to the same part of a frame.
import ./drawing { Percent }
import ./library { Library }
import ./picture { Color, Picture }
import ./placements { Placement }

// Of the pixels that a rival shows, how many a placement shows too, and how many it paints
// otherwise.
pub data Overlap { shared: Size, overruled: Size }

pub fn overlap(
  library: Library,
  frame: Picture,
  placement: Placement,
  rival: Placement,
) -> Overlap {
  (ours, theirs) = (library.drawings[placement.drawing], library.drawings[rival.drawing])
  (a, b) = (placement.at, rival.at)
  left = max(0, max(a.x, b.x))
  right = min(frame.width, min(a.x + ours.art.width, b.x + theirs.art.width))
  top = max(0, max(a.y, b.y))
  bottom = min(frame.height, min(a.y + ours.art.height, b.y + theirs.art.height))

  var total = Overlap { shared: 0, overruled: 0 }
  if left >= right { return total }
  for y in top..bottom {
    our_row = ours.art.row(y - a.y)[left - a.x..right - a.x]
    their_row = theirs.art.row(y - b.y)[left - b.x..right - b.x]
    add_row(edit total, our_row, their_row, frame.row(y)[left..right], ours.clear)
  }

  total
}

// An echo is a near copy of an accepted drawing, or that drawing a little out of place, which only
// passed the check on its pixels. It can't be behind the rival, since too little of it would be
// left. And it can't be in front, since the rival shows through more of it than it adds.
pub fn is_echo(
  library: Library,
  frame: Picture,
  share: Percent,
  placement: Placement,
  rival: Placement,
) -> Bool {
  both = overlap(library, frame, placement, rival)
  own = placement.visible - both.shared
  100 * own < share * library.drawings[placement.drawing].painted and both.overruled > own
}

simd fn add_row(edit total: Overlap, ours: [Color], theirs: [Color], frame: [Color], clear: Color) {
  require ours.size == frame.size, theirs.size == frame.size

  var shared = 0, overruled = 0
  for x in 0..frame.size {
    is_contested = (theirs[x] == frame[x]) & (theirs[x] != clear) & (ours[x] != clear)
    shared += Int(is_contested & (ours[x] == frame[x]))
    overruled += Int(is_contested & (ours[x] != frame[x]))
  }

  total.shared += shared
  total.overruled += overruled
}
