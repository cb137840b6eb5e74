// Compares two placements that lay claim to the same part of a frame.
import ./drawing { Drawing, Percent }
import ./landmarks
import ./library { Library }
import ./patch_table { Hit }
import ./picture { Color, Picture, Point }
import ./placements { Match, Placement }
import ./rolling { PatchSize }

// Of the pixels that a rival shows, how many a placement shows too, and how many it paints
// otherwise.
pub data Overlap { shared: Size, overruled: Size }

pub fn overlap(
  library: Library,
  frame: Picture,
  placement: Placement,
  rival: Placement,
) -> Overlap {
  (ours, theirs) = (library.drawings[placement.drawing], library.drawings[rival.drawing])
  (a, b) = (placement.at, rival.at)
  left = max(0, max(a.x, b.x))
  right = min(frame.width, min(a.x + ours.art.width, b.x + theirs.art.width))
  top = max(0, max(a.y, b.y))
  bottom = min(frame.height, min(a.y + ours.art.height, b.y + theirs.art.height))

  var total = Overlap { shared: 0, overruled: 0 }
  if left >= right { return total }
  for y in top..bottom {
    our_row = ours.art.row(y - a.y)[left - a.x..right - a.x]
    their_row = theirs.art.row(y - b.y)[left - b.x..right - b.x]
    add_row(edit total, our_row, their_row, frame.row(y)[left..right], ours.clear)
  }

  total
}

// An echo is a near copy of an accepted drawing, or that drawing a little out of place, which only
// passed the check on its pixels. It can't be behind the rival, since too little of it would be
// left. And it can't be in front, since the rival shows through more of it than it adds.
pub fn is_echo(
  library: Library,
  frame: Picture,
  share: Percent,
  placement: Placement,
  rival: Placement,
) -> Bool {
  both = overlap(library, frame, placement, rival)
  own = placement.visible - both.shared
  100 * own < share * library.drawings[placement.drawing].painted and both.overruled > own
}

simd fn add_row(edit total: Overlap, ours: [Color], theirs: [Color], frame: [Color], clear: Color) {
  require ours.size == frame.size, theirs.size == frame.size

  var shared = 0, overruled = 0
  for x in 0..frame.size {
    is_contested = (theirs[x] == frame[x]) & (theirs[x] != clear) & (ours[x] != clear)
    shared += Int(is_contested & (ours[x] == frame[x]))
    overruled += Int(is_contested & (ours[x] != frame[x]))
  }

  total.shared += shared
  total.overruled += overruled
}

// Greater is better. More matching pixels win, and then a drawing that has none hidden.
pub fn fit(library: Library, placement: Placement) -> (Int, Bool) {
  (placement.visible, is_whole(library, placement))
}

pub fn is_whole(library: Library, placement: Placement) -> Bool {
  placement.visible == library.drawings[placement.drawing].painted
}

// Whether a match fits as well as the last of the accepted ones, on the same part of the frame.
//
// The counts needn't be equal. Every cover has an outline, and a few of its pixels will fall on the
// lines of one pose or another. So a partly covered drawing only wins by a patch that the other
// lacks, and that isn't the work of a drawing that was accepted before it.
pub fn ties(library: Library, frame: Picture, other: Placement, accepted: [Match]) -> Bool {
  require accepted.size > 0

  (last, better) = (accepted[accepted.size - 1], accepted[..accepted.size - 1])
  (other_fit, last_fit) = (fit(library, other), fit(library, last.placement))

  // If it has the better count, it was ruled out before this one was judged.
  if other_fit > last_fit { return false }
  if not last.witnesses.any(hit => has_patch(library, other, hit)) { return false }
  if other_fit == last_fit { return true }
  if is_whole(library, last.placement) { return false }
  others = [other] + better.map(each => each.placement)
  not has_telling_patch(library, frame, last.placement, others)
}

fn has_patch(library: Library, placement: Placement, hit: Hit) -> Bool {
  art = library.drawings[placement.drawing].art
  art.shows(library.table.patches[hit.patch], hit.at.minus(placement.at))
}

// Whether the frame shows any patch of the placement, indexed or not, with a pixel that none of the
// others has.
fn has_telling_patch(
  library: Library,
  frame: Picture,
  placement: Placement,
  others: [Placement],
) -> Bool {
  drawing = library.drawings[placement.drawing]
  for y in 0..drawing.art.height {
    for x, color in drawing.art.row(y) {
      pixel = placement.at.plus(Point { x, y })
      if color == drawing.clear or frame.get(pixel) != color { continue }
      if others.any(other => color_at(library, other, pixel) == color) { continue }
      if is_in_shown_patch(drawing, frame, placement.at, Point { x, y }, library.table.size) {
        return true
      }
    }
  }

  false
}

fn color_at(library: Library, placement: Placement, pixel: Point) -> Color? {
  library.drawings[placement.drawing].art.get(pixel.minus(placement.at))
}

// Whether a pixel of the art is in a patch that's fully painted, isn't flat and is all in the
// frame.
fn is_in_shown_patch(
  drawing: Drawing,
  frame: Picture,
  at: Point,
  pixel: Point,
  size: PatchSize,
) -> Bool {
  art = drawing.art
  for y in max(0, pixel.y - size + 1)..=min(pixel.y, art.height - size) {
    for x in max(0, pixel.x - size + 1)..=min(pixel.x, art.width - size) {
      corner = Point { x, y }
      if landmarks.detail(art, corner, size, drawing.clear) is none { continue }
      if frame.shows(art.crop(corner, size, size), at.plus(corner)) { return true }
    }
  }

  false
}
