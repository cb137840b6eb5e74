// Judges the candidates that miss the share.
//
// One of those is never named, but it may be in the frame all the same, as a long background is. So
// it's accepted much as a winner is, and then counts against the placements that fit worse.
import ./drawing { Percent }
import ./library { Library }
import ./picture { Bounds }
import ./placements { Candidates, Placement }
import ./raster { Raster }
import ./rivals { Echo, Winner, Winners, is_whole }
import ./tickets { Ticket }

pub type Unlisted {
  share: Percent,
  waiting: Heap<Ticket> = Heap(),
  // This has the listed winners too, since they explain pixels as well.
  pub readonly accepted: Winners,
  own: List<Int> = [],  // Those of them that miss the share.
}

pub fn Unlisted.new(library: Library, frame: Raster, share: Percent) -> Unlisted {
  Unlisted { share, accepted: Winners.new(library, frame) }
}

pub fn Unlisted.note_listed(edit self, winner: Winner) {
  @accepted.add(Winner { ..winner, neighbors: [] })
}

// Most of these are never counted further, since no winner turns out to fit worse.
pub fn Unlisted.set_aside(edit self, candidates: Candidates, candidate: Size) {
  if not candidates.is_pinned[candidate] { return }
  @waiting.push(Ticket.of(candidates, candidate), (a, b) => a.is_before(b, candidates))
}

fn Unlisted.most_waiting(self) -> Size { @waiting.peek()?.most else 0 }

// Judges those that match more than this many pixels, from the best fit down. `is_free` says which
// hits have a pixel that no listed winner shows.
pub fn Unlisted.judge_above(
  edit self,
  visible: Size,
  edit candidates: Candidates,
  is_free: [Bool],
) {
  claim candidates.are_still(old candidates) and candidates.families == old candidates.families

  while @most_waiting() > visible {
    first = @waiting.pop((a, b) => a.is_before(b, candidates)) else panic("one is waiting")
    if not candidates.has_witness(first.candidate, is_free) { continue }
    placement = first.placement(candidates)
    neighbors = @accepted.near(placement)
    witnesses = @own_witnesses(candidates, first.candidate, is_free, neighbors)
    if witnesses.is_empty() { continue }
    if not first.is_exact {
      _ = candidates.reaches(first.candidate, max(visible + 1, @most_waiting()))
      @set_aside(candidates, first.candidate)
      continue
    }

    // It has no share to meet, so it's only an echo if most of what it matches is another's.
    shown = placement.shown(candidates.library, candidates.frame)
    half = placement.visible.ceil_div(2)
    hits = witnesses.map(hit => candidates.hits[hit])
    if @accepted.echo_of(neighbors, placement, shown, half, []) is none
        and not @accepted.is_misplaced(placement, shown, hits) {
      @own.push(@accepted.all.size)
      @accepted.add(Winner {
        candidate: first.candidate,
        placement,
        shown: Frozen.of(shown),
        witnesses,
        neighbors,
      })
    }
  }
}

// Returns those of a candidate's witnesses that the accepted drawings don't account for.
fn Unlisted.own_witnesses(
  self,
  candidates: Candidates,
  candidate: Size,
  is_free: [Bool],
  neighbors: [Int],
) -> List<Size> {
  candidates.witnesses(candidate).filter(hit => {
    is_free[hit] and not @accepted.show_patch(neighbors, candidates.hits[hit].at)
  })
}

// Judges those that are left, unless none of them could be accepted as a background.
pub fn Unlisted.judge_rest(edit self, edit candidates: Candidates, is_free: [Bool]) {
  claim candidates.are_still(old candidates) and candidates.families == old candidates.families

  has_background = @waiting.unordered().any(each => {
    placement = each.placement(candidates)
    candidates.library.drawings[placement.drawing].is_background(candidates.frame)
      and @own_witnesses(candidates, each.candidate, is_free, @accepted.near(placement)).size > 0
  })

  if has_background { @judge_above(0, edit candidates, is_free) }
}

// Drops the witnesses that are shown by unlisted drawings which can't be a placement's look-alikes:
// they match more pixels than it has, and have a witness outside it. Each brick of a wall suggests
// a plain door, and those are too many to weigh one by one.
pub fn Unlisted.drop_explained(
  self,
  candidates: Candidates,
  placement: Placement,
  edit witnesses: List<Size>,
) {
  claim every hit in witnesses { (old witnesses).has(hit) }

  library = candidates.library
  (area, size) = (placement.bounds(library), library.table.size)
  larger = @own.filter(index => {
    @accepted.all[index].placement.visible > library.drawings[placement.drawing].painted
      and @accepted.all[index].witnesses.any(hit => {
        area.overlap(Bounds { corner: candidates.hits[hit].at, width: size, height: size }) == 0.0
      })
  })

  witnesses.retain(
    hit => not larger.any(
      index => @accepted.all[index].shown.has_square(candidates.hits[hit].at, size)
    )
  )
}

// Adds the unlisted drawings to a would-be winner's ground, apart from any that may be there in its
// place.
pub fn Unlisted.add_ground(edit self, candidates: Candidates, edit winner: Winner) {
  for index in copy @own {
    common = winner.shown.count_common(@accepted.all[index].shown)
    if 0 < common < winner.placement.visible and not @is_tied(candidates, index, winner) {
      winner.ground.push(@accepted.all[index].shown)
    }
  }
}

// Whether a would-be winner is partly hidden, and drawings that fit better but miss the share
// account for its patches.
pub fn Unlisted.rules_out(edit self, candidates: Candidates, winner: Winner) -> Bool {
  placement = winner.placement
  if is_whole(candidates.library, placement) { return false }
  (tied, hits) = (@tied_with(candidates, winner), winner.witnesses.map(hit => candidates.hits[hit]))
  if @share_pixels_with(winner) {
    others = @accepted.others_near(placement, tied)
    if hits.all(hit => @accepted.show_patch(others, hit.at)) { return true }
  }

  @accepted.is_stand_in(placement, winner.shown, hits, @share, tied)
}

// A would-be winner that's partly hidden may be an echo of an unlisted drawing too.
pub fn Unlisted.echo_of(
  edit self,
  candidates: Candidates,
  winner: Winner,
  pardons: [Size],
) -> Echo? {
  placement = winner.placement
  if is_whole(candidates.library, placement) or not @share_pixels_with(winner) { return none }
  others = @accepted.others_near(placement, @tied_with(candidates, winner))
  needed = candidates.library.drawings[placement.drawing].needed(@share)
  @accepted.echo_of(others, placement, winner.shown, needed, pardons)
}

// Whether an unlisted drawing that matches more pixels may be there in place of a winner. Even one
// that's wholly visible may only be a part of another.
pub fn Unlisted.casts_doubt_on(edit self, candidates: Candidates, winner: Winner) -> Bool {
  if not @share_pixels_with(winner) { return false }
  @accepted.show_all(@accepted.near(winner.placement), winner.shown)
    or @tied_with(candidates, winner).size > 0
}

fn Unlisted.share_pixels_with(self, winner: Winner) -> Bool {
  @own.any(index => winner.shown.count_common(@accepted.all[index].shown) > 0)
}

fn Unlisted.tied_with(edit self, candidates: Candidates, winner: Winner) -> List<Int> {
  own = copy @own
  own.filter(index => @is_tied(candidates, index, winner))
}

// Whether this unlisted drawing shows no patch that the winner lacks.
fn Unlisted.is_tied(edit self, candidates: Candidates, index: Int, winner: Winner) -> Bool {
  @accepted.all[index].witnesses.any(hit => {
    winner.shown.has_square(candidates.hits[hit].at, candidates.library.table.size)
  }) and @accepted.has_evidence_of(index, winner.placement.drawing, winner.placement.at)
}
