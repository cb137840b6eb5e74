// Decides which of the checked placements are really in a frame.
//
// Poses of one character have most of their pixels in common, so several often pass the check at
// one place. They're judged from the best fit down, and one is only accepted if it shows something
// that the better ones don't account for. Otherwise it's dropped, or listed beside one that it ties
// with.
import ./coverage { Coverage }
import ./drawing { Percent }
import ./library { Library }
import ./patch_table { Hit }
import ./picture { Picture }
import ./placements { Match, Matches, Placement, are_verified, is_verified }
import ./rivals { fit, is_echo, is_whole, overlap, ties }

// One thing in a frame. It has several possibilities if they fit equally well.
pub data Sighting { possibilities: List<Placement> } where possibilities.size > 0

pub fn Sighting.first(self) -> Placement { @possibilities[0] }

// Returns what the frame shows, with the best fit first.
pub fn locate(library: Library, frame: Picture, share: Percent) -> List<Sighting> {
  claim every sighting in result {
    every each in sighting.possibilities { is_verified(library, frame, share, each) }
  }

  var matches = Matches.find(library, frame, share), followed = Set<Hit>()

  // A drawing whose own patches are all covered may still fit as well as one that was accepted, or
  // better. If so it has that one's patches too, so each of those is followed as a lead. The
  // drawings that turn up can change the verdict, and then there may be new leads.
  loop {
    invariant are_verified(library, frame, share, matches.passed)

    verdict = judge(library, frame, share, matches.passed)
    leads = verdict.accepted.flat_map(each => each.witnesses).filter(hit => not followed.has(hit))
    if leads.is_empty() { return with_ties(library, frame, verdict) }
    for hit in leads {
      if followed.add(hit) { matches.add_look_alikes(library, frame, share, hit) }
    }
  }
}

// An accepted match keeps only its own witnesses.
type Verdict { accepted: List<Match>, rejected: List<Match> }

spec fn Verdict.has(self, placement: Placement) -> Bool {
  is_among(placement, @accepted) or is_among(placement, @rejected)
}

spec fn is_among(placement: Placement, matches: [Match]) -> Bool {
  any each in matches { each.placement == placement }
}

fn judge(library: Library, frame: Picture, share: Percent, matches: [Match]) -> Verdict {
  claim if are_verified(library, frame, share, matches) {
    are_verified(library, frame, share, result.accepted)
      and are_verified(library, frame, share, result.rejected)
  }

  var verdict = Verdict { accepted: [], rejected: [] }, coverage = Coverage.new(frame)
  for each in best_first(library, matches) {
    placement = each.placement
    witnesses = own_witnesses(library, coverage, each)
    is_real = not witnesses.is_empty()
      and not verdict.accepted.any(
        rival => is_echo(library, frame, share, placement, rival.placement)
      )
      and tied_with(library, frame, placement, verdict.accepted).is_empty()
    if is_real {
      coverage.add(library.drawings[placement.drawing], placement.at)
      verdict.accepted.push(Match { placement, witnesses })
    } else {
      verdict.rejected.push(each)
    }
  }

  verdict
}

fn best_first(library: Library, matches: [Match]) -> List<Match> {
  matches.sorted_by(each => {
    (visible, whole) = fit(library, each.placement)
    (-visible, not whole, listing_order(each.placement))
  })
}

// The same possibilities have to come in the same order in every frame, or a hold would be broken
// up.
fn listing_order(placement: Placement) -> (Int, Int, Int) {
  (placement.drawing, placement.at.y, placement.at.x)
}

// Returns the witnesses that speak for this placement, and not just for one that has been accepted.
fn own_witnesses(library: Library, coverage: Coverage, each: Match) -> List<Hit> {
  own = each.witnesses.filter(hit => coverage.has_free_in_square(hit.at, library.table.size))

  // A correction that's laid over a pose may differ from it only between its patches. If every one
  // of its pixels matches, that's no accident.
  is_correction = own.is_empty()
    and is_whole(library, each.placement)
    and coverage.has_free_under(library.drawings[each.placement.drawing], each.placement.at)
  if is_correction { each.witnesses } else { own }
}

// Lists each rejected match beside an accepted one that it ties with. If there are several, it's
// the one that shows most of the same pixels.
fn with_ties(library: Library, frame: Picture, verdict: Verdict) -> List<Sighting> {
  claim every sighting in result {
    every each in sighting.possibilities { verdict.has(each) }
  }

  accepted = verdict.accepted
  var groups = accepted.map(each => List.filled(1, each.placement))
  for other in verdict.rejected {
    invariant every group in groups {
      every each in group { verdict.has(each) }
    }

    closest = tied_with(library, frame, other.placement, accepted)
      .max_by(index => overlap(library, frame, other.placement, accepted[index].placement).shared)
    if closest is some(index) { groups[index].push(other.placement) }
  }

  groups.map(group => Sighting { possibilities: group.sorted_by(each => listing_order(each)) })
}

fn tied_with(
  library: Library,
  frame: Picture,
  placement: Placement,
  accepted: [Match],
) -> List<Int> {
  var indexes = List<Int>()
  for index in 0..accepted.size {
    if ties(library, frame, placement, accepted[..index + 1]) { indexes.push(index) }
  }

  indexes
}
