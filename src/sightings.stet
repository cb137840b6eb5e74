// Decides which of the candidate placements are really in a frame.
//
// Poses of one character have most of their pixels in common, so several often pass the check at
// one place. They're judged from the best fit down, and one only wins if it shows something that
// the better ones don't account for. Otherwise it's dropped, or listed as a tie.
//
// The judging uses these words:
// - A hit is a place where the frame shows an indexed patch. It's free while it has a pixel that no
//   listed winner shows.
// - A candidate is a drawing at a place, and its witnesses are the hits that suggested it. It's
//   pinned if it has a witness that its drawing doesn't repeat as a pattern.
// - A winner is a candidate that's taken to be in the frame. It's listed if it meets the share. An
//   unlisted one has to be pinned, and is never named, but counts against those that fit worse.
// - A winner's ground is what unlisted winners show of it, and backgrounds that were judged after
//   it. Its evidence is the pixels of its whole patches, less its ground and what its earlier
//   neighbors show. A witness that's all evidence is clean.
// - A lead is a witness that's followed to every drawing that has its patch, whether or not that
//   drawing is indexed by it. That finds the look-alikes whose own patches are all covered.
// - An echo only meets the share with the pixels of a winner, its source, which shows through it.
//   If a worse look-alike wins in its place, it gets a pardon: later rounds don't take it for an
//   echo of that source.
//
// Each candidate that meets the share gets the first of these verdicts that applies:
// 1. explained: Winners account for all of its witnesses. If it's wholly visible, they have to show
//    all of its pixels, since a correction that's laid over a pose may differ from it only between
//    its patches, and it's no accident if every pixel matches.
// 2. echo: It's an echo of a listed winner.
// 3. misplaced: It's a background, and a listed one that fits better lies there.
// 4. tie: It fits as well as a listed winner.
// 5. unlisted_echo: It's partly hidden, and an echo of an unlisted winner.
// 6. ruled_out: It's partly hidden, and better fits that miss the share account for its patches.
// 7. adds_nothing: It's just a part of listed winners, with some of their ties and its ground.
// 8. listed: It wins, and is in doubt if an unlisted winner may be there in its place.
//
// That makes a round, and another is needed if a lead is new or hindsight.stet finds a misjudgment.
// After the last, each listed winner and the losers that tie with it become a sighting.
part sightings_queue, sightings_verdicts, sightings_ties, proofs/sightings

import ./art
import ./backdrops
import ./bitmap { Bitmap }
import ./drawing { Percent }
import ./hindsight { Hindsight }
import ./library { Library }
import ./patch_table { Hit }
import ./picture { Point }
import ./placements { Candidates, Lead, Placement, is_verified, rests_on_patch, vouches }
import ./raster { Raster }
import ./rivals { Echo, Winner, Winners, is_whole, listing_order, may_tie, shows_all, ties }
import ./scenery { may_give_way }
import ./tickets { Ticket }
import ./unlisted { Unlisted, Waiting }

// One thing in a frame. It has several possibilities if they fit equally well. If a drawing that
// misses the share fits as well too, that's an unlisted possibility.
pub data Sighting { possibilities: List<Placement>, has_unlisted: Bool }
  where possibilities.size > 0

pub fn Sighting.first(self) -> Placement { @possibilities[0] }

pub fn Sighting.is_found(self) -> Bool { @possibilities.size == 1 and not @has_unlisted }

// Whether any named possibility shows this pixel of the frame.
pub spec fn Sighting.shows(self, library: Library, frame: Raster, x: Int, y: Int) -> Bool {
  any each in @possibilities { each.shows(library, frame, x, y) }
}

// Whether a drawing here would meet the share, match as many pixels as the best, and be as whole.
spec fn fits_equally(
  library: Library,
  frame: Raster,
  share: Percent,
  drawing: Size,
  at: Point,
  best: Placement,
) -> Bool {
  is_verified(library, frame, share, Placement { drawing, at, visible: best.visible })
    and shows_all(library, drawing, best.visible) == shows_all(library, best.drawing, best.visible)
}

spec fn is_listed(sightings: [Sighting], drawing: Size, at: Point) -> Bool {
  opaque
  any sighting in sightings {
    any each in sighting.possibilities { each.drawing == drawing and each.at == at }
  }
}

spec fn gives_way(
  library: Library,
  frame: Raster,
  sightings: [Sighting],
  drawing: Size,
  best: Placement,
) -> Bool {
  any other: Size {
    any at: Point {
      is_listed(sightings, other, at) and may_give_way(library, frame, drawing, other, at, best)
    }
  }
}

// Whether some patch vouches for the best, and every placement that fits equally is listed, of
// those that the index says would have that patch there too. A background needn't be, if another
// is.
spec fn lists_equals(
  library: Library,
  frame: Raster,
  share: Percent,
  sightings: [Sighting],
  best: Placement,
) -> Bool {
  opaque
  any hit: Hit {
    vouches(library, frame, hit, best.drawing, best.at)
      and lists_equals_by(library, frame, share, sightings, best, hit)
  }
}

spec fn lists_equals_by(
  library: Library,
  frame: Raster,
  share: Percent,
  sightings: [Sighting],
  best: Placement,
  hit: Hit,
) -> Bool {
  opaque
  hit.patch < library.painted_at.size and every spot in library.painted_at[hit.patch] {
    every at: Point {
      if spot.is_put_at(hit.at, spot.drawing, at)
          and fits_equally(library, frame, share, spot.drawing, at, best) {
        is_listed(sightings, spot.drawing, at)
          or gives_way(library, frame, sightings, spot.drawing, best)
      }
    }
  }
}

// Returns what the frame shows, with the best fit first.
pub fn locate(library: Library, frame: Raster, share: Percent) -> List<Sighting> {
  // Each count is exact, and meets the share.
  claim every sighting in result {
    every each in sighting.possibilities { is_verified(library, frame, share, each) }
  }

  // Nothing is reported for flat color alone.
  claim every sighting in result {
    every each in sighting.possibilities { rests_on_patch(library, frame, each.drawing, each.at) }
  }

  // A look-alike that fits equally is listed, and a partly hidden one doesn't join a whole one.
  claim every sighting in result {
    any best in sighting.possibilities {
      lists_equals(library, frame, share, result, best)
        and every each in sighting.possibilities { may_tie(library, each, best) }
    }
  }

  (hits, backdrop) = backdrops.search(library, frame)
  candidates = Candidates.new(library, frame, hits)
  (winners, hindsight) = (Winners.new(library, frame), Hindsight.new(library, frame))
  var contest = Contest { library, frame, share, candidates, winners, hindsight }
  if take backdrop is some(known) {
    proof art.count_of_shown(library.drawings[known.drawing].art, frame, known.at, known.shown)
    number = contest.candidates.settle(known.drawing, known.at, known.shown.count())
    contest.shown[number] = Frozen.of(take known.shown)
  }

  // A drawing whose own patches are all covered may still fit as well as one that was accepted, or
  // better. If so it has that one's patches too, so each of those is followed as a lead. The
  // drawings that turn up can change the verdict, and then there may be new leads.
  loop {
    contest.judge()
    var leads = contest.winners.leads(share)
    leads.extend(contest.loose_leads)
    if contest.candidates.follow(leads) or contest.look_back() { continue }
    spec last = contest
    sightings = contest.with_ties()
    prove every winner in last.winners.all {
      if winner.is_listed {
        lists_equals(library, frame, share, sightings, winner.placement)
      }
    } by {
      if winner.is_listed { equals_are_listed(last, sightings, winner) }
    }

    return sightings
  }
}

type Contest {
  library: read Library,
  frame: read Raster,
  share: Percent,
  candidates: Candidates,
  winners: Winners,
  hindsight: Hindsight,
  waiting: Waiting = Waiting.new(),
  is_free: List<Bool> = [],  // For each hit, whether it has a pixel that no listed winner shows.
  is_out: List<Bool> = [],  // For each candidate, whether this round has done with it.
  shown: Map<Size, Frozen<Bitmap>> = Map(),  // Candidates' pixels that have been found already.
  echoes: Map<Size, Echo> = Map(),  // The candidates that this round has dropped as echoes.
  last_echoes: Map<Size, Echo> = Map(),  // Those that the round before did.
  // The witnesses of those that lost to unlisted drawings, which may still lead to a listed one.
  loose_leads: List<Lead> = [],
}
  claim @candidates.is_for(@library, @frame)
    and identical(@winners.library, @library)
    and @winners.frame == @frame
  claim every winner in @winners.all {
    if winner.is_listed {
      is_sound(@library, @frame, @share, winner.placement) and is_candidate(@candidates, winner)
    }
  }

// Returns whether the round misjudged anything, and so has to be done again.
fn Contest.look_back(edit self) -> Bool {
  claim @is_still(old self) and @winners.list_the_same(old @winners)

  if @winners.all.any(winner => winner.is_listed) {
    @waiting.judge_rest(edit @candidates, edit @winners, @is_free)
  }

  @hindsight.find_misplaced(@candidates, @winners.all)
    or @hindsight.find_late_backgrounds(@candidates, @winners.all, @echoes)
    or @hindsight.pardon_echoes(@candidates, edit @winners, @echoes)
}
