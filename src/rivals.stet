// The placements that have been accepted in a frame, and how another one stands with them.
import ./art { Art }
import ./bitmap { Bitmap }
import ./drawing { Percent, least_background_paint }
import ./library { Library, Spot }
import ./patch_table { Hit }
import ./picture { Bounds, Point }
import ./placements { Lead, Placement }
import ./raster { Raster }
import ./scenery

// Greater is better. More matching pixels win, and then a drawing that has none hidden.
pub fn fit(library: Library, placement: Placement) -> (Int, Bool) {
  (placement.visible, is_whole(library, placement))
}

pub fn is_whole(library: Library, placement: Placement) -> Bool {
  placement.visible == library.drawings[placement.drawing].painted
}

pub spec fn shows_all(library: Library, drawing: Size, visible: Int) -> Bool {
  drawing < library.drawings.size and library.drawings[drawing].painted == visible
}

// Whether a placement may be listed with the best. It can't fit better, and if the best is wholly
// visible, it has to be too.
pub spec fn may_tie(library: Library, other: Placement, best: Placement) -> Bool {
  opaque
  is_other_whole = shows_all(library, other.drawing, other.visible)
  if shows_all(library, best.drawing, best.visible) {
    is_other_whole and other.visible <= best.visible
  } else {
    other.visible < best.visible or (other.visible == best.visible and not is_other_whole)
  }
}

// The same possibilities have to come in the same order in every frame, or a hold would be broken
// up.
pub fn listing_order(placement: Placement) -> (Int, Int, Int) {
  (placement.drawing, placement.at.y, placement.at.x)
}

// An accepted candidate, the pixels that it shows, and the hits that speak for it.
pub data Winner {
  candidate: Size,
  placement: Placement,
  is_listed: Bool,  // Whether it meets the share.
  shown: Frozen<Bitmap>,
  witnesses: List<Size>,
  neighbors: List<Int>,  // The earlier winners that are near it. A listed one only has listed ones.
  ground: List<Frozen<Bitmap>> = [],  // What unlisted drawings and later backgrounds show.
  evidence: Evidence? = none,  // This is worked out when it's first needed.
  in_doubt: Bool = false,  // Whether a drawing that misses the share may be there in its place.
}

// Which winners a question is about.
pub type Scope = listed | listed_or_not

fn Winner.is_in(self, scope: Scope) -> Bool { @is_listed or scope == :listed_or_not }

// The pixels of a winner's patches, indexed or not, that the frame shows, apart from its ground and
// what earlier winners show. Look-alikes tend to differ in the same places, so `hints` keeps a few
// that rivals have lacked.
pub type Evidence { pixels: Bitmap, hints: List<Point> = [] }

const most_hints = 16

// The winners are in the order that they were accepted, from the best fit down.
pub type Winners {
  pub readonly library: read Library,
  pub readonly frame: read Raster,
  pub all: List<Winner> = [],
  areas: List<Bounds> = [],       // Their bounds, packed together for a quick scan.
  tied: Bitmap = Bitmap.empty(),  // What's shown by placements that would have won but for a tie.
}

// Some evidence or doubts may have been worked out, and that's all.
pub spec fn Winners.are_still(self, before: Winners) -> Bool {
  @list_the_same(before) and @all.size == before.all.size
}

// The same, except that unlisted winners may have been added.
pub spec fn Winners.list_the_same(self, before: Winners) -> Bool {
  identical(@library, before.library)
    and @frame == before.frame
    and @all.size >= before.all.size
    and every i, winner in @all {
      if i < before.all.size {
        winner == Winner { ..before.all[i], evidence: winner.evidence, in_doubt: winner.in_doubt }
      } else {
        not winner.is_listed
      }
    }
}

pub fn Winners.new(library: Library, frame: Raster) -> Winners { Winners { library, frame } }

pub fn Winners.add(edit self, take winner: Winner) {
  @areas.push(winner.placement.bounds(@library))
  @all.push(winner)
}

pub fn Winners.note_tie(edit self, shown: Bitmap) {
  if @tied.height == 0 { @tied = Bitmap.new(@frame.bounds()) }
  @tied.add(shown)
}

pub fn Winners.take_all(edit self) -> List<Winner> {
  @tied = Bitmap.empty()
  @areas.clear()
  @all.take()
}

// Returns the winners that are within a patch of the placement. No other has any bearing on it.
pub fn Winners.near(self, placement: Placement) -> List<Int> {
  (ours, size) = (placement.bounds(@library), @library.table.size)
  (left, top) = (ours.corner.x - size, ours.corner.y - size)
  (right, bottom) = (left + ours.width + 2 * size, top + ours.height + 2 * size)
  var neighbors = List<Int>()
  for index, area in @areas {
    if area.corner.x < right
        and area.corner.x + area.width > left
        and area.corner.y < bottom
        and area.corner.y + area.height > top {
      neighbors.push(index)
    }
  }

  neighbors
}

pub fn Winners.others_near(self, placement: Placement, left_out: [Int]) -> List<Int> {
  @near(placement).filter(index => not left_out.has(index))
}

// Whether a winner and its neighbors, between them, show every pixel of the patch at this corner.
pub fn Winners.account_for(self, corner: Point, winner: Winner) -> Bool {
  size = @library.table.size
  var rest = Bitmap.filled(Bounds { corner, width: size, height: size })
  rest.remove(winner.shown)
  @show_all(winner.neighbors, rest)
}

// Whether these winners, between them, show every pixel of the patch at this corner.
pub fn Winners.show_patch(self, indexes: [Int], corner: Point) -> Bool {
  size = @library.table.size
  @show_all(indexes, Bitmap.filled(Bounds { corner, width: size, height: size }))
}

// Whether these winners, between them, show all of the pixels.
pub fn Winners.show_all(self, indexes: [Int], take pixels: Bitmap) -> Bool {
  for index in indexes { pixels.remove(@all[index].shown) }
  pixels.count() == 0
}

// Whether a newcomer is just a part of earlier ones, with some of their ties and its ground.
pub fn Winners.adds_nothing(self, winner: Winner, hits: [Hit]) -> Bool {
  has_own_patch = winner.witnesses.any(hit => {
    @is_clean(winner, hits[hit].at) and @tied.misses_square(hits[hit].at, @library.table.size)
  })

  if has_own_patch { return false }
  var rest: Bitmap = copy winner.shown
  for each in winner.ground { rest.remove(each) }
  rest.remove(@tied)
  @show_all(winner.neighbors, rest)
    and winner.neighbors.any(index => winner.shown.count_common(@all[index].shown) > 0)
}

// The candidate that a placement is an echo of, and how many pixels they both show.
pub data Echo { source: Size, shared: Size }

// An echo is a near copy of an accepted drawing, or that drawing a little out of place, which only
// passed the check on its pixels. It can't be behind the winner, since fewer than the
// `needed` pixels would be left. And it can't be in front, since the winner shows through more of
// it than it adds.
//
// It isn't taken for an echo of the candidates in `pardons`.
pub fn Winners.echo_of(
  self,
  neighbors: [Int],
  placement: Placement,
  shown: Bitmap,
  needed: Size,
  pardons: [Size],
) -> Echo? {
  for index in neighbors {
    winner = @all[index]
    shared = shown.count_common(winner.shown)
    own = placement.visible - shared
    if own < needed
        and not pardons.has(winner.candidate)
        and @showing_through(winner, placement, shown) > own {
      return Echo { source: winner.candidate, shared }
    }
  }

  none
}

// Whether a background can't be where these hits suggest, since a better fit lies there. That one
// has to show through more of it than it adds, or else it adds mostly copies of other drawings.
pub fn Winners.is_misplaced(
  self,
  placement: Placement,
  shown: Bitmap,
  hits: [Hit],
  scope: Scope,
) -> Bool {
  if not @library.drawings[placement.drawing].is_background(@frame) { return false }
  @all.any(winner => {
    if not winner.is_in(scope)
        or not scenery.would_displace(@library, @frame, placement.drawing, winner.placement, hits) {
      return false
    }

    var own = copy shown
    own.remove(winner.shown)
    @showing_through(winner, placement, shown) > own.count()
      or (scenery.copies(@library, @frame, placement, shown) is some(copies)
        and 2 * own.count_common(copies) > own.count())
  })
}

// Counts a winner's pixels that a placement would paint in another color.
fn Winners.showing_through(self, winner: Winner, placement: Placement, shown: Bitmap) -> Int {
  placement.silhouette(@library, @frame).count_common(winner.shown)
    - shown.count_common(winner.shown)
}

// Whether a drawing at this place is no rival to a figure with these witnesses, since it would take
// the place of the background that's under the figure.
pub fn Winners.lies_elsewhere(
  self,
  drawing: Size,
  at: Point,
  figure: Placement,
  witnesses: [Hit],
  scope: Scope,
) -> Bool {
  claim if result and scope == :listed {
    any winner in @all {
      winner.is_listed
        and scenery.may_give_way(
          @library, @frame, drawing, winner.placement.drawing, winner.placement.at, figure,
        )
    }
  }

  if drawing == figure.drawing or not @library.drawings[drawing].is_background(@frame) {
    return false
  }

  for winner in @all {
    under = winner.placement
    if winner.is_in(scope)
        and (under.drawing, under.at) != (figure.drawing, figure.at)
        and (under.drawing, under.at) != (drawing, at)
        and scenery.would_displace(@library, @frame, drawing, under, witnesses) {
      return true
    }
  }

  false
}

// Whether a drawing with more paint than this would miss the share with the figure's count, or else
// would be a second background.
pub spec fn Winners.bounds_ties(self, figure: Placement, share: Percent, most_paint: Int) -> Bool {
  100 * figure.visible < share * (most_paint + 1)
    or (2 * (most_paint + 1) >= @frame.width * @frame.height
      and not scenery.is_background(@library, @frame, figure.drawing)
      and any winner in @all {
        winner.is_listed and scenery.is_background(@library, @frame, winner.placement.drawing)
      })
}

pub spec fn Winners.has_lead(self, leads: [Lead], figure: Winner, share: Percent) -> Bool {
  figure.witnesses.size == 0 or any lead in leads {
    lead.hit == figure.witnesses[0] and @bounds_ties(figure.placement, share, lead.most_paint)
  }
}

pub fn Winners.leads(self, share: Percent) -> List<Lead> {
  claim every winner in @all {
    if winner.is_listed { @has_lead(result, winner, share) }
  }

  var leads = List<Lead>()
  for winner in @all {
    if winner.is_listed { leads.append(@leads_of(winner, share)) }
  }

  leads
}

// Returns a lead for each witness of a listed winner, or a newcomer.
pub fn Winners.leads_of(self, figure: Winner, share: Percent) -> List<Lead> {
  claim @has_lead(result, figure, share)

  var most_paint = 100 * figure.placement.visible / share
  if not @library.drawings[figure.placement.drawing].is_background(@frame) and @all.any(winner => {
    winner.is_listed and @library.drawings[winner.placement.drawing].is_background(@frame)
  }) {
    most_paint = min(most_paint, least_background_paint(@frame) - 1)
  }

  figure.witnesses.map(hit => Lead { hit, most_paint })
}

// Whether a look-alike of a winner fits as well as the winner does.
//
// The counts needn't be equal. Every cover has an outline, and a few of its pixels will fall on the
// lines of one pose or another. A shadow may have the color of the ground. So a drawing only wins
// by a patch that the other lacks, and that isn't the work of another drawing, or by being the only
// one of the two that's wholly visible.
pub fn ties(library: Library, other: Placement, best: Placement, has_evidence: Bool) -> Bool {
  spec is_best_whole = shows_all(library, best.drawing, best.visible)
  claim if result { may_tie(library, other, best) }
  claim if other.visible == best.visible
      and shows_all(library, other.drawing, other.visible) == is_best_whole {
    result
  }

  if is_whole(library, best) and not is_whole(library, other) { return false }
  (other_fit, best_fit) = (fit(library, other), fit(library, best))

  // If it has the better count, it was ruled out before this one was judged.
  other_fit == best_fit or (other_fit < best_fit and has_evidence)
}

// Whether no other drawing touches this patch of a winner's, so that all of it is evidence.
pub fn Winners.is_clean(self, winner: Winner, corner: Point) -> Bool {
  size = @library.table.size
  winner.ground.all(each => each.misses_square(corner, size))
    and winner.neighbors.all(earlier => @all[earlier].shown.misses_square(corner, size))
}

// Whether a winner has evidence but no clean witness. Only then can a look-alike show all of that
// evidence, and yet have none of the witnesses.
pub fn Winners.is_weakly_witnessed(edit self, index: Int, hits: [Hit]) -> Bool {
  claim @are_still(old self)

  if @all[index].witnesses.any(hit => @is_clean(@all[index], hits[hit].at)) { return false }
  @work_out_evidence(index)
  @all[index].evidence is some(evidence) and evidence.pixels.count() > 0
}

// Whether a drawing at this place would show all of a winner's evidence.
pub fn Winners.has_evidence_of(edit self, index: Int, drawing: Size, at: Point) -> Bool {
  claim @are_still(old self)

  @work_out_evidence(index)
  (art, frame) = (@library.drawings[drawing].art, @frame)
  edit evidence = @all[index].evidence else panic("it was just worked out")
  evidence.is_shown_by(art, frame, at)
}

fn Winners.work_out_evidence(edit self, index: Int) {
  claim @are_still(old self)

  if @all[index].evidence is not none { return }
  winner = @all[index]
  var pixels = @telling_pixels(winner.placement, winner.shown, winner.neighbors)
  for each in winner.ground { pixels.remove(each) }
  @all[index].evidence = Evidence { pixels }
}

fn Evidence.is_shown_by(edit self, art: Art, frame: Raster, at: Point) -> Bool {
  for hint in @hints {
    if art.color_at(hint.x - at.x, hint.y - at.y) != frame.color_at(hint.x, hint.y) { return false }
  }

  var lacking = copy @pixels
  lacking.remove(art.shown(frame, at))
  hint = lacking.middle_pixel() else return true
  if @hints.size < most_hints { @hints.push(hint) }
  false
}

// As a figure goes out of sight, its smaller poses are the last to meet the share. One of those is
// a stand-in if a drawing that misses the share has its rarest witness and all its evidence,
// matches more pixels, and shows a patch that it lacks. The winners in `tied` explain no patch.
pub fn Winners.is_stand_in(
  self,
  placement: Placement,
  shown: Bitmap,
  witnesses: [Hit],
  share: Percent,
  tied: [Int],
) -> Bool {
  if is_whole(@library, placement) { return false }
  rarest = witnesses.min_by(hit => (@library.painted_at[hit.patch].size, hit.at.y, hit.at.x))
    else panic("it has a witness")
  var larger = List<Spot>()
  for spots in @library.painted_at[rarest.patch].chunks_by(spot => spot.drawing) {
    drawing = spots[0].drawing
    is_larger = @library.drawings[drawing].needed(share) > placement.visible
    if is_larger and not @library.is_pattern(drawing, rarest.patch) { larger.extend(spots) }
  }

  if larger.is_empty() { return false }
  var evidence = Evidence {
    pixels: @telling_pixels(placement, shown, @others_near(placement, tied)),
  }

  for spot in larger {
    (drawing, at) = (@library.drawings[spot.drawing], rarest.at.minus(spot.at))
    if @lies_elsewhere(spot.drawing, at, placement, witnesses, :listed_or_not) { continue }
    if not evidence.is_shown_by(drawing.art, @frame, at) { continue }
    theirs = drawing.art.shown(@frame, at)
    rival = Placement { drawing: spot.drawing, at, visible: theirs.count() }
    if not (placement.visible < rival.visible < drawing.needed(share)) { continue }
    telling = @telling_pixels(rival, theirs, @others_near(rival, tied))
    if telling.count_common(shown) < telling.count() { return true }
  }

  false
}

// Returns the pixels of a placement's evidence, given the winners that are near it and came before.
fn Winners.telling_pixels(self, placement: Placement, shown: Bitmap, earlier: [Int]) -> Bitmap {
  passed_over = @library.passed_over[placement.drawing]
  var pixels = placement.whole_patches(@library, @frame, shown, passed_over)
  for index in earlier { pixels.remove(@all[index].shown) }
  pixels
}
