// Judges the candidates that miss the share, and says what they mean for those that meet it.
//
// One of those is never named, but it may be in the frame all the same, as a long background is. So
// it can be an unlisted winner, and then counts against the placements that fit worse.
import ./bitmap { Bitmap }
import ./drawing { Percent }
import ./patch_table { Hit }
import ./picture { Bounds }
import ./placements { Candidates, Placement }
import ./rivals { Echo, Winner, Winners }
import ./tickets { Ticket }

// The candidates that miss the share, and haven't been judged yet.
pub type Waiting { queue: Heap<Ticket> = Heap() }

pub fn Waiting.new() -> Waiting { Waiting {} }

// Most of these are never counted further, since no listed winner turns out to fit worse.
pub fn Waiting.set_aside(edit self, candidates: Candidates, candidate: Size) {
  if not candidates.is_pinned[candidate] { return }
  @queue.push(Ticket.of(candidates, candidate), (a, b) => a.is_before(b, candidates))
}

fn Waiting.most(self) -> Size { @queue.peek()?.most else 0 }

// Judges those that match more than this many pixels, from the best fit down. `is_free` says which
// hits have a pixel that no listed winner shows.
pub fn Waiting.judge_above(
  edit self,
  visible: Size,
  edit candidates: Candidates,
  edit winners: Winners,
  is_free: [Bool],
) {
  claim candidates.are_still(old candidates) and candidates.families == old candidates.families
  claim winners.list_the_same(old winners)

  while @most() > visible {
    first = @queue.pop((a, b) => a.is_before(b, candidates)) else panic("one is waiting")
    candidate = first.candidate
    if not candidates.has_witness(candidate, is_free) { continue }
    placement = first.placement(candidates)
    neighbors = winners.near(placement)
    witnesses = own_witnesses(candidates, winners, candidate, is_free, neighbors)
    if witnesses.is_empty() { continue }
    if not first.is_exact {
      _ = candidates.reaches(candidate, max(visible + 1, @most()))
      @set_aside(candidates, candidate)
      continue
    }

    // It has no share to meet, so it's only an echo if most of what it matches is another's.
    shown = Frozen.of(placement.shown(candidates.library, candidates.frame))
    half = placement.visible.ceil_div(2)
    hits = witnesses.map(hit => candidates.hits[hit])
    if winners.echo_of(neighbors, placement, shown, half, []) is none
        and not winners.is_misplaced(placement, shown, hits, :listed_or_not) {
      winners.add(Winner { candidate, placement, is_listed: false, shown, witnesses, neighbors })
    }
  }
}

// Judges those that are left, unless none of them could win as a background.
pub fn Waiting.judge_rest(
  edit self,
  edit candidates: Candidates,
  edit winners: Winners,
  is_free: [Bool],
) {
  claim candidates.are_still(old candidates) and candidates.families == old candidates.families
  claim winners.list_the_same(old winners)

  has_background = @queue.unordered().any(each => {
    placement = each.placement(candidates)
    candidates.library.drawings[placement.drawing].is_background(candidates.frame)
      and own_witnesses(candidates, winners, each.candidate, is_free, winners.near(placement)).size
        > 0
  })

  if has_background { @judge_above(0, edit candidates, edit winners, is_free) }
}

// Returns those of a candidate's witnesses that the winners don't account for.
fn own_witnesses(
  candidates: Candidates,
  winners: Winners,
  candidate: Size,
  is_free: [Bool],
  neighbors: [Int],
) -> List<Size> {
  candidates.witnesses(candidate).filter(hit => {
    is_free[hit] and not winners.show_patch(neighbors, candidates.hits[hit].at)
  })
}

// The unlisted winners that are near a newcomer, by their indexes among the winners.
pub data Unlisted { indexes: List<Int> }

// Drops the witnesses that are shown by those which can't be a placement's look-alikes: they match
// more pixels than it has, and have a witness outside it. Each brick of a wall suggests a plain
// door, and those are too many to weigh one by one.
pub fn Unlisted.drop_explained(
  self,
  winners: Winners,
  hits: [Hit],
  placement: Placement,
  edit witnesses: List<Size>,
) {
  claim every hit in witnesses { (old witnesses).has(hit) }

  library = winners.library
  (area, size) = (placement.bounds(library), library.table.size)
  larger = @indexes.filter(index => {
    winners.all[index].placement.visible > library.drawings[placement.drawing].painted
      and winners.all[index].witnesses.any(hit => {
        area.overlap(Bounds { corner: hits[hit].at, width: size, height: size }) == 0.0
      })
  })

  witnesses.retain(hit => {
    not larger.any(index => winners.all[index].shown.has_square(hits[hit].at, size))
  })
}

// A newcomer that's partly hidden may be an echo of an unlisted drawing too.
pub fn Unlisted.echo_of(
  self,
  edit winners: Winners,
  hits: [Hit],
  newcomer: Winner,
  needed: Size,
  pardons: [Size],
) -> Echo? {
  claim winners.are_still(old winners)

  placement = newcomer.placement
  if not @share_pixels_with(winners, newcomer) { return none }
  tied = @tied_with(edit winners, hits, newcomer)
  winners.echo_of(winners.others_near(placement, tied), placement, newcomer.shown, needed, pardons)
}

// Whether drawings that fit better but miss the share account for a partly hidden newcomer.
pub fn Unlisted.rules_out(
  self,
  edit winners: Winners,
  hits: [Hit],
  newcomer: Winner,
  share: Percent,
) -> Bool {
  claim winners.are_still(old winners)

  placement = newcomer.placement
  tied = @tied_with(edit winners, hits, newcomer)
  witnesses = newcomer.witnesses.map(hit => hits[hit])
  if @share_pixels_with(winners, newcomer) {
    others = winners.others_near(placement, tied)
    if witnesses.all(hit => winners.show_patch(others, hit.at)) { return true }
  }

  winners.is_stand_in(placement, newcomer.shown, witnesses, share, tied)
}

// Returns what they add to a newcomer's ground. One that may be there in its place adds nothing.
pub fn Unlisted.ground_of(
  self,
  edit winners: Winners,
  hits: [Hit],
  newcomer: Winner,
) -> List<Frozen<Bitmap>> {
  claim winners.are_still(old winners)

  var ground = List<Frozen<Bitmap>>()
  for index in @indexes {
    common = newcomer.shown.count_common(winners.all[index].shown)
    if 0 < common < newcomer.placement.visible
        and not is_tied(edit winners, hits, index, newcomer) {
      ground.push(winners.all[index].shown)
    }
  }

  ground
}

// Whether one of them may be there in place of a newcomer. Even one that's wholly visible may only
// be a part of another.
pub fn Unlisted.casts_doubt_on(self, edit winners: Winners, hits: [Hit], newcomer: Winner) -> Bool {
  claim winners.are_still(old winners)

  if not @share_pixels_with(winners, newcomer) { return false }
  winners.show_all(winners.near(newcomer.placement), newcomer.shown)
    or @tied_with(edit winners, hits, newcomer).size > 0
}

fn Unlisted.share_pixels_with(self, winners: Winners, newcomer: Winner) -> Bool {
  @indexes.any(index => newcomer.shown.count_common(winners.all[index].shown) > 0)
}

fn Unlisted.tied_with(self, edit winners: Winners, hits: [Hit], newcomer: Winner) -> List<Int> {
  claim winners.are_still(old winners)

  var tied = List<Int>()
  for index in @indexes {
    if is_tied(edit winners, hits, index, newcomer) { tied.push(index) }
  }

  tied
}

// Whether this unlisted winner shows no patch that the newcomer lacks.
fn is_tied(edit winners: Winners, hits: [Hit], index: Int, newcomer: Winner) -> Bool {
  claim winners.are_still(old winners)

  size = winners.library.table.size
  winners.all[index].witnesses.any(hit => newcomer.shown.has_square(hits[hit].at, size))
    and winners.has_evidence_of(index, newcomer.placement.drawing, newcomer.placement.at)
}
