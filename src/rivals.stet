// Compares two placements that lay claim to the same part of a frame.
import ./bitmap { Bitmap }
import ./drawing { Percent }
import ./library { Library }
import ./patch_table { Hit }
import ./picture { Bounds, Point }
import ./placements { Placement }
import ./raster { Raster }

// A placement that has been accepted, the pixels that it shows, and the patches that speak for it.
pub data Winner { placement: Placement, shown: Bitmap, witnesses: List<Hit> }

pub fn shown_by(library: Library, frame: Raster, placement: Placement) -> Bitmap {
  library.drawings[placement.drawing].art.shown(frame, placement.at)
}

// An echo is a near copy of an accepted drawing, or that drawing a little out of place, which only
// passed the check on its pixels. It can't be behind the rival, since too little of it would be
// left. And it can't be in front, since the rival shows through more of it than it adds.
pub fn is_echo(
  library: Library,
  frame: Raster,
  share: Percent,
  placement: Placement,
  shown: Bitmap,
  rival: Winner,
) -> Bool {
  drawing = library.drawings[placement.drawing]
  shared = shown.count_common(rival.shown)
  own = placement.visible - shared
  if own >= drawing.needed(share) { return false }
  overruled = drawing.art.silhouette(frame, placement.at).count_common(rival.shown) - shared
  overruled > own
}

// Greater is better. More matching pixels win, and then a drawing that has none hidden.
pub fn fit(library: Library, placement: Placement) -> (Int, Bool) {
  (placement.visible, is_whole(library, placement))
}

pub fn is_whole(library: Library, placement: Placement) -> Bool {
  placement.visible == library.drawings[placement.drawing].painted
}

// Returns the rectangle that the placement's paint fills.
pub fn bounds(library: Library, placement: Placement) -> Bounds {
  art = library.drawings[placement.drawing].art
  Bounds { corner: placement.at, width: art.width, height: art.height }
}

// Whether a placement fits as well as the last of the winners, on the same part of the frame.
//
// The counts needn't be equal. Every cover has an outline, and a few of its pixels will fall on the
// lines of one pose or another. So a partly covered drawing only wins by a patch that the other
// lacks, and that isn't the work of a drawing that was accepted before it.
pub fn ties(
  library: Library,
  frame: Raster,
  other: Placement,
  shown: Bitmap,
  winners: [Winner],
) -> Bool {
  require winners.size > 0

  last = winners[winners.size - 1]
  (other_fit, last_fit) = (fit(library, other), fit(library, last.placement))

  // If it has the better count, it was ruled out before this one was judged.
  if other_fit > last_fit { return false }
  if not last.witnesses.any(hit => shown.has_square(hit.at, library.table.size)) { return false }
  if other_fit == last_fit { return true }
  if is_whole(library, last.placement) { return false }
  telling = telling_pixels(library, frame, winners)
  telling.count_common(shown) == telling.count()
}

// Returns the pixels of each patch of the last winner that the frame shows, indexed or not, apart
// from those that an earlier winner shows.
fn telling_pixels(library: Library, frame: Raster, winners: [Winner]) -> Bitmap {
  require winners.size > 0

  (last, size) = (winners[winners.size - 1], library.table.size)
  area = bounds(library, last.placement).within(frame.bounds())
  var spoiled = last.shown.complement(area)
  spoiled.spread(size)
  var corners = frame.detailed_squares(area, size)
  corners.remove(spoiled)
  for at in library.passed_over[last.placement.drawing] {
    corners.remove_pixel(last.placement.at.plus(at))
  }

  // A patch covers a pixel just if the patch's bottom right corner is in the square at that pixel.
  corners.move_by(Point { x: size - 1, y: size - 1 })
  var pixels = Bitmap.new(area)
  pixels.add(corners)
  pixels.spread(size)
  for winner in winners[..winners.size - 1] { pixels.remove(winner.shown) }
  pixels
}
