// Turns the patches that a frame shows into checked placements of whole drawings.
import ./drawing { Percent }
import ./library { Library, Spot }
import ./patch_table { Hit }
import ./picture { Point }
import ./raster { Raster }

// The frame shows `visible` pixels of this drawing, with its art's top left corner at `at`.
pub data Placement { drawing: Size, at: Point, visible: Size }

// A placement that has passed the check, and the patches that suggested it.
pub data Match { placement: Placement, witnesses: List<Hit> }

// Whether the count is what the frame really shows of the drawing, and meets the share.
pub spec fn is_verified(
  library: Library,
  frame: Raster,
  share: Percent,
  placement: Placement,
) -> Bool {
  drawing = library.drawings.get(placement.drawing) else return false
  placement.visible == drawing.shown(frame, placement.at)
    and 100 * placement.visible >= share * drawing.painted
}

pub spec fn are_verified(
  library: Library,
  frame: Raster,
  share: Percent,
  matches: [Match],
) -> Bool {
  every each in matches { is_verified(library, frame, share, each.placement) }
}

pub type Matches {
  pub readonly passed: List<Match>,
  // Each drawing and position that has been checked, and where it is in `passed` if it did pass.
  checked: Map<(Size, Point), Size?>,
}

// Checks each placement that a drawing's own patches suggest.
pub fn Matches.find(library: Library, frame: Raster, share: Percent) -> Matches {
  tested claim are_verified(library, frame, share, result.passed)

  var matches = Matches { passed: [], checked: Map() }
  for hit in library.table.search(frame) {
    for spot in library.chosen_at[hit.patch] { matches.consider(library, frame, share, hit, spot) }
  }

  matches
}

// Checks each placement of any drawing that would show this patch here, whether or not the patch is
// one of that drawing's own.
pub fn Matches.add_look_alikes(
  edit self,
  library: Library,
  frame: Raster,
  share: Percent,
  hit: Hit,
) {
  tested claim if are_verified(library, frame, share, old @passed) {
    are_verified(library, frame, share, @passed)
  }

  for spot in library.painted_at[hit.patch] { @consider(library, frame, share, hit, spot) }
}

// Tries the placement that puts the spot on the hit.
fn Matches.consider(
  edit self,
  library: Library,
  frame: Raster,
  share: Percent,
  hit: Hit,
  spot: Spot,
) {
  tested claim if are_verified(library, frame, share, old @passed) {
    are_verified(library, frame, share, @passed)
  }

  at = hit.at.minus(spot.at)
  if @checked.get((spot.drawing, at)) is some(outcome) {
    if outcome is some(index) { @passed[index].witnesses.push(hit) }
  } else if library.drawings[spot.drawing].check(frame, at, share) is some(visible) {
    @checked[(spot.drawing, at)] = @passed.size
    @passed.push(Match {
      placement: Placement { drawing: spot.drawing, at, visible },
      witnesses: [hit],
    })
  } else {
    @checked[(spot.drawing, at)] = none
  }
}
