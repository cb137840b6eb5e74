// Decides which of the checked placements are really in a frame.
//
// Poses of one character have most of their pixels in common, so several often pass the check at
// one place. They're judged from the best fit down, and one is only accepted if it shows something
// that the better ones don't account for. Otherwise it's dropped, or listed beside one that it ties
// with.
import ./coverage { Coverage }
import ./drawing { Percent }
import ./library { Library }
import ./patch_table { Hit }
import ./picture { Picture }
import ./placements { Match, Matches, Placement }
import ./rivals

// One thing in a frame. It has several possibilities if they fit equally well.
pub data Sighting { possibilities: List<Placement> } where possibilities.size > 0

pub fn Sighting.first(self) -> Placement { @possibilities[0] }

// Returns what the frame shows, with the best fit first.
pub fn locate(library: Library, frame: Picture, share: Percent) -> List<Sighting> {
  var matches = Matches.find(library, frame, share), followed = Set<Hit>()

  // A drawing whose own patches are all covered may still fit as well as one that was accepted, or
  // better. If so it has that one's patches too, so each accepted drawing gives one as a lead. The
  // drawings that turn up can change the verdict, and then there may be new leads.
  loop {
    verdict = judge(library, frame, share, matches.passed)
    leads = verdict.leads.filter(hit => not followed.has(hit))
    if leads.is_empty() { return verdict.sightings }
    for hit in leads { matches.add_look_alikes(library, frame, share, hit) }
    followed.extend(leads)
  }
}

// Greater is better. More matching pixels win, and then a drawing that has none hidden.
fn fit(library: Library, placement: Placement) -> (Int, Bool) {
  (placement.visible, is_whole(library, placement))
}

fn is_whole(library: Library, placement: Placement) -> Bool {
  placement.visible == library.drawings[placement.drawing].painted
}

// Each sighting's lead is its rarest witness, which has the fewest look-alikes to check.
type Verdict { sightings: List<Sighting>, leads: List<Hit> }

fn judge(library: Library, frame: Picture, share: Percent, matches: [Match]) -> Verdict {
  var sightings = List<Sighting>(), leads = List<Hit>(), coverage = Coverage.new(frame)
  for tied in best_first(library, matches).chunks_by(each => fit(library, each.placement)) {
    first_tied = sightings.size
    for each in tied {
      placement = each.placement
      witnesses = own_witnesses(library, coverage, each)
      if witnesses.min_by(hit => library.painted_at[hit.patch].size) is some(lead)
          and not sightings.any(
            rival => rivals.is_echo(library, frame, share, placement, rival.first())
          ) {
        leads.push(lead)
        coverage.add(library.drawings[placement.drawing], placement.at)
        sightings.push(Sighting { possibilities: [placement] })
      } else if rival_of(library, frame, each, sightings[first_tied..]) is some(rival) {
        sightings[first_tied + rival].possibilities.push(placement)
      }
    }
  }

  Verdict { sightings, leads }
}

// Ties go by drawing and position, so that the same possibilities always come in the same order.
fn best_first(library: Library, matches: [Match]) -> List<Match> {
  matches.sorted_by(each => {
    (visible, whole) = fit(library, each.placement)
    (-visible, not whole, each.placement.drawing, each.placement.at.y, each.placement.at.x)
  })
}

// Returns the witnesses that speak for this placement, and not just for one that has been accepted.
fn own_witnesses(library: Library, coverage: Coverage, each: Match) -> List<Hit> {
  own = each.witnesses.filter(hit => coverage.has_free_in_square(hit.at, library.table.size))

  // A correction that's laid over a pose may differ from it only between its patches. If every one
  // of its pixels matches, that's no accident.
  is_correction = own.is_empty()
    and is_whole(library, each.placement)
    and coverage.has_free_under(library.drawings[each.placement.drawing], each.placement.at)
  if is_correction { each.witnesses } else { own }
}

// Finds a sighting that rests on one of the same patches of the frame. If several overlap there,
// it's the one that shows most of the same pixels.
fn rival_of(library: Library, frame: Picture, each: Match, sightings: [Sighting]) -> Int? {
  var found = List<Int>()
  for index, sighting in sightings {
    if each.witnesses.any(hit => shows(library, sighting.first(), hit)) { found.push(index) }
  }

  if found.size <= 1 { return found.first() }
  found.max_by(
    index => rivals.overlap(library, frame, each.placement, sightings[index].first()).shared
  )
}

fn shows(library: Library, placement: Placement, hit: Hit) -> Bool {
  art = library.drawings[placement.drawing].art
  art.shows(library.table.patches[hit.patch], hit.at.minus(placement.at))
}
