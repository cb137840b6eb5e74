// Placements are judged from the best fit down, but sometimes a worse fit shows that a better one
// was misjudged. This is what one round of judging has learned for the next.
import ./bitmap { Bitmap }
import ./library { Library }
import ./placements { Candidates, Placement }
import ./raster { Raster }
import ./rivals { Echo, Winner, Winners, is_whole }
import ./scenery

type Background { placement: Placement, shown: Frozen<Bitmap> }

pub type Hindsight {
  library: read Library,
  frame: read Raster,
  pub readonly misplaced: List<Size> = [],  // Candidates that put a background in the wrong place.
  late_backgrounds: List<Background> = [],
  // For an echo that gets another chance, the candidates that it's no longer taken to echo.
  pardons: Map<Size, List<Size>> = Map(),
}

pub fn Hindsight.new(library: Library, frame: Raster) -> Hindsight { Hindsight { library, frame } }

// With little scenery, a background can match most where a copy in it falls on the figure. So it's
// misplaced if another place matches more, apart from copies. Returns whether it found one.
pub fn Hindsight.find_misplaced(edit self, candidates: Candidates, winners: [Winner]) -> Bool {
  wrong = winners.first_where(each => @has_better_place(candidates, each)) else return false
  @misplaced.push(wrong.candidate)
  true
}

fn Hindsight.has_better_place(self, candidates: Candidates, winner: Winner) -> Bool {
  if not @is_background(winner.placement) { return false }
  copies = scenery.copies(@library, @frame, winner.placement, winner.shown) else return false
  to_beat = winner.placement.visible - winner.shown.count_common(copies)

  // Another place has to be suggested by scenery that this one lacks.
  is_lacking = candidates.hits.map(hit => {
    @library.chosen_at[hit.patch].all(spot => @library.drawings[spot.drawing].is_background(@frame))
      and not winner.shown.has_square(hit.at, @library.table.size)
  })

  for number, each in candidates.all {
    if each.estimate.most <= to_beat
        or not scenery.competes(@library, @frame, winner.placement.drawing, each.drawing)
        or not (candidates.is_pinned[number] and candidates.has_witness(number, is_lacking))
        or @misplaced.has(number) {
      continue
    }

    var shown = @library.drawings[each.drawing].art.shown(@frame, each.at)
    other = Placement { drawing: each.drawing, at: each.at, visible: shown.count() }
    if scenery.copies(@library, @frame, other, shown) is some(theirs) { shown.remove(theirs) }
    shown.remove(copies)
    if shown.count() > to_beat and @lies_under(other, copies) { return true }
  }

  false
}

// Returns whether it found any. `echoes` has the candidates that were dropped as echoes.
pub fn Hindsight.find_late_backgrounds(
  edit self,
  candidates: Candidates,
  winners: [Winner],
  echoes: Map<Size, Echo>,
) -> Bool {
  known = @late_backgrounds.size
  for each in winners {
    if @is_background(each.placement) { @note_if_late(each.placement, each.shown, winners) }
  }

  // A background that only just meets the share can pass for an echo of the figure that hides it.
  for candidate, echo in echoes {
    placement = candidates.all[candidate].placement()
    if @is_background(placement) and 2 * echo.shared <= placement.visible {
      source = winners.find_where(winner => winner.candidate == echo.source) else panic("it won")
      if not winners[source].is_listed { continue }
      @note_if_late(placement, placement.shown(@library, @frame), winners[source..source + 1])
    }
  }

  @late_backgrounds.size > known
}

fn Hindsight.is_background(self, placement: Placement) -> Bool {
  @library.drawings[placement.drawing].is_background(@frame)
}

// In a close-up, the figure is judged before its background, and so takes that one's paint for
// evidence.
fn Hindsight.note_if_late(edit self, placement: Placement, shown: Bitmap, figures: [Winner]) {
  if figures.any(figure => figure.is_listed and @is_late_for(placement, shown, figure))
      and @late_backgrounds.all(known => known.placement != placement) {
    @late_backgrounds.push(Background { placement, shown: Frozen.of(shown) })
  }
}

// Whether a background fits no better than a figure, lies under it, and shows some of its pixels.
fn Hindsight.is_late_for(self, background: Placement, shown: Bitmap, figure: Winner) -> Bool {
  background != figure.placement
    and background.visible <= figure.placement.visible
    and 0 < figure.shown.count_common(shown) < figure.placement.visible
    and @lies_under(background, figure.shown)
}

fn Hindsight.lies_under(self, placement: Placement, pixels: Bitmap) -> Bool {
  pixels.count_common(placement.silhouette(@library, @frame)) == pixels.count()
}

pub fn Hindsight.add_ground(self, edit figure: Winner) {
  for each in @late_backgrounds {
    if @is_late_for(each.placement, each.shown, figure) { figure.ground.push(each.shown) }
  }
}

// An echo is dropped on the grounds that nothing is really there. If a worse look-alike then wins,
// something is, and the echo has the better claim. Returns whether any was pardoned.
pub fn Hindsight.pardon_echoes(
  edit self,
  candidates: Candidates,
  edit winners: Winners,
  echoes: Map<Size, Echo>,
) -> Bool {
  claim winners.are_still(old winners)

  if echoes.is_empty() { return false }
  var has_pardoned = false
  for index in 0..winners.all.size {
    if not winners.all[index].is_listed { continue }
    for rival in better_look_alikes(candidates, winners.all[index]) {
      echo = echoes.get(rival) else continue
      placement = candidates.all[rival].placement()
      has_evidence = winners.has_evidence_of(index, placement.drawing, placement.at)
      source = winners.all.first_where(each => each.candidate == echo.source) else panic("it won")
      if @should_replace(winners.all[index], placement, source, echo.shared, has_evidence) {
        @pardons.get_or_insert(rival, []).push(echo.source)
        has_pardoned = true
      }
    }
  }

  has_pardoned
}

fn Hindsight.should_replace(
  self,
  winner: Winner,
  echo: Placement,
  source: Winner,
  shared: Size,
  has_evidence: Bool,
) -> Bool {
  // The echo can't be behind a source that lies under the winner. That settles it if the winner is
  // in plain sight, or if the echo is its source out of place, or a second background.
  is_unlikely = is_whole(@library, winner.placement)
    or source.placement.drawing == echo.drawing
    or (@is_background(source.placement) and @is_background(echo))
  if is_unlikely and @lies_under(source.placement, winner.shown) { return false }
  has_evidence
    or echo.visible - shared >= winner.placement.visible - winner.shown.count_common(source.shown)
}

// Returns the candidates that have one of a winner's witnesses, and may match more pixels.
fn better_look_alikes(candidates: Candidates, winner: Winner) -> Set<Size> {
  var better = Set<Size>()
  for hit in winner.witnesses {
    for rival in candidates.look_alikes[hit] {
      if candidates.all[rival].estimate.most > winner.placement.visible { better.add(rival) }
    }
  }

  better
}

pub fn Hindsight.pardons_of(self, candidate: Size) -> List<Size> { @pardons.get(candidate) else [] }
