// Decides which of the checked placements are really in a frame.
//
// Poses of one character have most of their pixels in common, so several often pass the check at
// one place. They're judged from the best fit down, and one is only accepted if it shows something
// that the better ones don't account for. Otherwise it's dropped, or listed beside one that it ties
// with.
import ./bitmap { Bitmap }
import ./drawing { Percent }
import ./library { Library }
import ./patch_table { Hit }
import ./placements { Match, Matches, Placement, is_verified }
import ./raster { Raster }
import ./rivals { Winner, fit, is_echo, is_whole, shown_by, ties }

// One thing in a frame. It has several possibilities if they fit equally well.
pub data Sighting { possibilities: List<Placement> } where possibilities.size > 0

pub fn Sighting.first(self) -> Placement { @possibilities[0] }

// Returns what the frame shows, with the best fit first.
pub fn locate(library: Library, frame: Raster, share: Percent) -> List<Sighting> {
  tested claim every sighting in result {
    every each in sighting.possibilities { is_verified(library, frame, share, each) }
  }

  var matches = Matches.find(library, frame, share), followed = Set<Hit>()

  // A drawing whose own patches are all covered may still fit as well as one that was accepted, or
  // better. If so it has that one's patches too, so each of those is followed as a lead. The
  // drawings that turn up can change the verdict, and then there may be new leads.
  loop {
    verdict = judge(library, frame, share, matches.passed)
    leads = verdict.accepted.flat_map(each => each.witnesses).filter(hit => not followed.has(hit))
    if leads.is_empty() { return with_ties(library, frame, verdict) }
    for hit in leads {
      if followed.add(hit) { matches.add_look_alikes(library, frame, share, hit) }
    }
  }
}

type Verdict { accepted: List<Winner>, rejected: List<Placement> }

fn judge(library: Library, frame: Raster, share: Percent, matches: [Match]) -> Verdict {
  var verdict = Verdict { accepted: [], rejected: [] }, taken = Bitmap.new(frame.bounds())
  for each in best_first(library, matches) {
    placement = each.placement
    shown = shown_by(library, frame, placement)
    witnesses = own_witnesses(library, taken, each, shown)
    is_real = not witnesses.is_empty()
      and not verdict.accepted.any(rival => is_echo(library, frame, share, placement, shown, rival))
      and tied_with(library, frame, placement, shown, verdict.accepted).is_empty()
    if is_real {
      taken.add(shown)
      verdict.accepted.push(Winner { placement, shown, witnesses })
    } else {
      verdict.rejected.push(placement)
    }
  }

  verdict
}

fn best_first(library: Library, matches: [Match]) -> List<Match> {
  matches.sorted_by(each => {
    (visible, whole) = fit(library, each.placement)
    (-visible, not whole, listing_order(each.placement))
  })
}

// The same possibilities have to come in the same order in every frame, or a hold would be broken
// up.
fn listing_order(placement: Placement) -> (Int, Int, Int) {
  (placement.drawing, placement.at.y, placement.at.x)
}

// Returns the witnesses that speak for this placement, and not just for one that has been accepted.
fn own_witnesses(library: Library, taken: Bitmap, each: Match, shown: Bitmap) -> List<Hit> {
  own = each.witnesses.filter(hit => not taken.has_square(hit.at, library.table.size))

  // A correction that's laid over a pose may differ from it only between its patches. If every one
  // of its pixels matches, that's no accident.
  is_correction = own.is_empty()
    and is_whole(library, each.placement)
    and shown.count_common(taken) < each.placement.visible
  if is_correction { each.witnesses } else { own }
}

// Lists each rejected match beside an accepted one that it ties with. If there are several, it's
// the one that shows most of the same pixels.
fn with_ties(library: Library, frame: Raster, verdict: Verdict) -> List<Sighting> {
  accepted = verdict.accepted
  var groups = accepted.map(each => List.filled(1, each.placement))
  for other in verdict.rejected {
    shown = shown_by(library, frame, other)
    closest = tied_with(library, frame, other, shown, accepted)
      .max_by(index => shown.count_common(accepted[index].shown))
    if closest is some(index) { groups[index].push(other) }
  }

  groups.map(group => Sighting { possibilities: group.sorted_by(each => listing_order(each)) })
}

fn tied_with(
  library: Library,
  frame: Raster,
  placement: Placement,
  shown: Bitmap,
  accepted: [Winner],
) -> List<Int> {
  var indexes = List<Int>()
  for index in 0..accepted.size {
    if ties(library, frame, placement, shown, accepted[..index + 1]) { indexes.push(index) }
  }

  indexes
}
