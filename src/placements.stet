// Turns the patches that a frame shows into candidate placements of whole drawings.
part proofs/placements

import ./bitmap { Bitmap }
import ./color_maps { ColorMaps }
import ./drawing { Drawing, Percent, patch_matches, shown_is_painted }
import ./estimates {
  Allowance, Estimate, Regions, allowance_in, allows, are_regions, full_allowance, regions_of,
}
import ./library { Library, Spot }
import ./patch_table { Hit }
import ./picture { Bounds, Point }
import ./raster { Raster }

// The frame shows `visible` pixels of this drawing, with its art's top left corner at `at`.
pub data Placement { drawing: Size, at: Point, visible: Size }

// Whether its drawing has paint at this pixel of the frame, and the frame has that color.
pub spec fn Placement.shows(self, library: Library, frame: Raster, x: Int, y: Int) -> Bool {
  opaque
  drawing = library.drawings.get(@drawing) else return false
  drawing.art.shows(frame, @at, x - @at.x, y - @at.y)
}

// Returns the pixels of the frame that it shows.
pub fn Placement.shown(self, library: Library, frame: Raster) -> Bitmap {
  claim every x: Int {
    every y: Int { result.holds(x, y) == @shows(library, frame, x, y) }
  }

  claim result.all((x, y) => frame.has(x, y))

  library.drawings[@drawing].art.shown(frame, @at)
}

// Returns the rectangle that its paint fills.
pub fn Placement.bounds(self, library: Library) -> Bounds {
  art = library.drawings[@drawing].art
  Bounds { corner: @at, width: art.width, height: art.height }
}

pub spec fn Placement.paints(self, library: Library, x: Int, y: Int) -> Bool {
  library.drawings.get(@drawing) is some(drawing)
    and drawing.art.paint(x - @at.x, y - @at.y) is not none
}

// Returns the pixels in and around the frame that it paints.
pub fn Placement.silhouette(self, library: Library, frame: Raster) -> Bitmap {
  claim result.all((x, y) => @paints(library, x, y))

  library.drawings[@drawing].art.silhouette(frame, @at)
}

// Returns the pixels of its patches, indexed or not, that the frame shows whole. `shown` has the
// pixels that it shows. The windows at the corners in `left_out`, of its art, don't count.
pub fn Placement.whole_patches(
  self,
  library: Library,
  frame: Raster,
  shown: Bitmap,
  left_out: [Point] = [],
) -> Bitmap {
  spec is_shown = shown.all((x, y) => @shows(library, frame, x, y))
  claim if is_shown {
    result.all((x, y) => is_in_whole_patch(library, frame, self, x, y))
  }

  (area, size) = (@bounds(library).within(frame.bounds()), library.table.size)
  var corners = frame.detailed_squares_of(shown, area, size)
  for corner in left_out {
    invariant if is_shown {
      corners.all((left, top) => is_whole_patch(library, frame, self, left, top))
    }

    corners.remove_pixel(@at.plus(corner))
  }

  pixels = corners.into_squares(area, size)
  prove every y in pixels.area().top..pixels.area().bottom {
    every x in pixels.area().left..pixels.area().right {
      if is_shown and pixels.holds(x, y) { is_in_whole_patch(library, frame, self, x, y) }
    }
  }

  pixels
}

// Whether the count is what the frame really shows of the drawing, and meets the share.
pub spec fn is_verified(
  library: Library,
  frame: Raster,
  share: Percent,
  placement: Placement,
) -> Bool {
  opaque
  drawing = library.drawings.get(placement.drawing) else return false
  placement.visible == drawing.shown(frame, placement.at)
    and 100 * placement.visible >= share * drawing.painted
}

// Whether some square of the frame, of the patches' size, has more than one color, and all of it
// matches the drawing's paint.
pub spec fn rests_on_patch(library: Library, frame: Raster, number: Int, at: Point) -> Bool {
  opaque
  drawing = library.drawings.get(number) else return false
  any corner: Point {
    drawing.matches_square(frame, at, corner, library.table.size)
      and not frame.is_flat_at(corner.x, corner.y, library.table.size)
  }
}

// Whether the frame has the hit's patch, and this placement would put that patch there.
pub spec fn vouches(library: Library, frame: Raster, hit: Hit, drawing: Size, at: Point) -> Bool {
  opaque
  library.table.is_hit(frame, hit)
    and drawing < library.drawings.size
    and library.drawings[drawing].paints(
      library.table.patches[hit.patch],
      hit.at.x - at.x,
      hit.at.y - at.y,
    )
}

// A placement that a patch suggests. It's only counted as far as the verdict needs.
pub type Candidate {
  pub readonly drawing: Size,
  pub readonly at: Point,
  pub readonly estimate: Estimate,
  pub readonly family: Size,
  last_link: Int,
}

pub fn Candidate.placement(self) -> Placement {
  require @estimate.is_exact()

  Placement { drawing: @drawing, at: @at, visible: @estimate.most }
}

// A candidate's witnesses are the hits that suggested it. They're chained from the latest back.
type Link { hit: Size, earlier: Int, candidate: ProofOnly<Size> }

const no_link = -1

// A hit to follow, in search of look-alikes. A drawing with more than `most_paint` is left out if
// it has the patch as a pattern, as a brick wall has a door's edge.
pub data Lead { hit: Size, most_paint: Int }

// Candidates that put one drawing in about the same place. One look at the frame's colors bounds
// them all, and their masks are only fetched once if they're counted together.
pub type Family {
  pub readonly members: List<Size> = [],
  pub readonly drawing: Size,
  least: Point,  // The members' corners are all between these two.
  greatest: Point,
  allowance: Allowance? = none,
  is_weighed: Bool = false,  // Whether it has been weighed since it last spread.
  earlier: Size?,            // The drawing's previous family.
}

const largest_family = 64
const families_to_try = 4

// Mapping the colors of most of a frame only pays if it serves this many candidates.
const fewest_large_candidates = 6

// Hits, candidates and families are known by their positions in these lists.
pub type Candidates {
  pub readonly library: read Library,
  pub readonly frame: read Raster,
  maps: ColorMaps,
  pub readonly hits: List<Hit>,  // From the top down.
  pub readonly all: List<Candidate> = [],
  // For each hit that has been followed, the candidates that would show it.
  pub readonly look_alikes: List<List<Size>>,
  // For each hit, the most paint that a drawing may have and be sure to be among those.
  pub readonly followed_to: List<Int>,
  // For each candidate, whether it has a witness that its drawing doesn't repeat as a pattern.
  pub readonly is_pinned: List<Bool> = [],
  pub readonly families: List<Family> = [],
  latest_families: List<Size?>,  // For each drawing.
  suggestions: List<Size>,       // For each drawing, how many candidates it has.
  links: List<Link> = [],
  slots: List<u32>,  // A hash table of the candidates' numbers.
}
  claim @maps.frame == @frame
  claim every number, each in @all {
    @families.get(each.family) is some(family) and family.members.has(number)
  }
  // No candidate's bound is below its true count, and one that's exact is that count.
  claim every each in @all { each.is_true(@library.drawings, @frame) }
  claim every family in @families { family.is_true(@library.drawings, @frame) }
  claim every each in @all {
    each.family < @families.size and @families[each.family].has_room_for(each)
  }
  claim every number, family in @families {
    every member in family.members { member < @all.size and @all[member].family == number }
  }
  claim every drawing, latest in @latest_families { leads_to(@families, latest, drawing) }
  claim every family in @families { leads_to(@families, family.earlier, family.drawing) }
  // Every candidate has a witness, and each of its witnesses is real.
  claim @library.table.are_hits(@frame, @hits)
  claim every number, each in @all { is_link_of(@links, each.last_link, number) }
  claim every number, link in @links {
    link.earlier < number
      and (link.earlier == no_link or is_link_of(@links, link.earlier, link.candidate))
  }
  claim every link in @links {
    link.hit < @hits.size
      and link.candidate < @all.size
      and vouches(
        @library,
        @frame,
        @hits[link.hit],
        @all[link.candidate].drawing,
        @all[link.candidate].at,
      )
  }
  claim @look_alikes.size == @followed_to.size == @hits.size
    and every hit, numbers in @look_alikes {
      are_placed(
        @library,
        @all,
        numbers,
        @library.painted_at[@hits[hit].patch],
        @hits[hit].at,
        @followed_to[hit],
      )
    }

// How many of a candidate's pixels the frame really shows.
pub spec fn Candidates.true_count(self, number: Int) -> Int {
  each = @all.get(number) else return 0
  @library.drawings[each.drawing].shown(@frame, each.at)
}

pub spec fn Candidates.meets(self, number: Int, share: Int) -> Bool {
  @all.get(number) is some(each)
    and 100 * @true_count(number) >= share * @library.drawings[each.drawing].painted
}

const empty_slot = u32.max_value()

// Takes each placement that a drawing's own patches suggest.
pub fn Candidates.new(library: Library, frame: Raster, take hits: List<Hit>) -> Candidates {
  proved require library.table.are_hits(frame, hits)
  claim result.is_for(library, frame)

  hits.sort_by_int(hit => hit.at.y)
  expected = hits.sum(hit => library.chosen_at[hit.patch].size)
  var candidates = Candidates {
    library,
    frame,
    maps: ColorMaps.new(frame),
    look_alikes: List.filled_by(hits.size, _ => List<Size>()),
    followed_to: List.filled(hits.size, -1),
    hits,
    latest_families: List.filled(library.drawings.size, none),
    suggestions: List.filled(library.drawings.size, 0),
    slots: List.filled(4 << u64(expected).bit_width(), empty_slot),
  }

  candidates.all.reserve(2 * expected)
  candidates.links.reserve(2 * expected)
  for hit in 0..candidates.hits.size {
    for spot in library.chosen_at[candidates.hits[hit].patch] { _ = candidates.suggest(hit, spot) }
  }

  candidates.weigh_families()
  candidates
}

// Adds each placement of any drawing that would show one of these hits, whether or not its patch is
// one of that drawing's own. Returns false if that has been done already.
pub fn Candidates.follow(edit self, leads: [Lead]) -> Bool {
  claim @extends(old self)

  claim if not result {
    every lead in leads {
      lead.hit < @hits.size and lead.most_paint <= @followed_to[lead.hit]
    }
  }

  var has_new = false
  for lead in leads {
    if lead.most_paint <= @followed_to[lead.hit] { continue }
    @follow_one(lead)
    has_new = true
  }

  @weigh_families()
  has_new
}

inline fn Candidates.follow_one(edit self, lead: Lead) {
  claim @extends(old self)

  library = @library
  hit = lead.hit
  patch = @hits[hit].patch
  spots = library.painted_at[patch]
  var numbers = List<Size>(), limit = Int.max_value()
  numbers.reserve_exact(spots.size)
  for done, spot in spots {
    invariant are_placed(library, @all, numbers, spots[..done], (old @hits)[hit].at, limit)

    painted = library.drawings[spot.drawing].painted
    if painted > lead.most_paint and library.is_pattern(spot.drawing, patch) {
      limit = min(limit, painted - 1)
    } else {
      numbers.push(@suggest(hit, spot))
    }
  }

  (@look_alikes[hit], @followed_to[hit]) = (numbers, limit)
}

// Returns the candidate that puts the spot on the hit.
fn Candidates.suggest(edit self, hit: Size, spot: Spot) -> Size {
  proved require hit < @hits.size
    and spot.has(@library.drawings, @library.table.patches[@hits[hit].patch])
  claim @extends(old self)

  claim result < @all.size and spot.is_put_at(@hits[hit].at, @all[result].drawing, @all[result].at)

  (drawing, at) = (spot.drawing, @hits[hit].at.minus(spot.at))
  slot = @slot_of(drawing, at)
  if @slots[slot] == empty_slot { return @add(drawing, at, hit, slot) }
  number = Size(@slots[slot])
  @links.push(Link { hit, earlier: @all[number].last_link, candidate: proof_only(number) })
  @all[number].last_link = @links.size - 1
  if not @library.is_pattern(drawing, @hits[hit].patch) { @is_pinned[number] = true }
  number
}

// Returns the slot that has this candidate, or else an empty one for it.
inline fn Candidates.slot_of(self, drawing: Size, at: Point) -> Int {
  claim 0 <= result < @slots.size
  claim @slots[result] == empty_slot
    or (@all.get(Int(@slots[result])) is some(each) and each.drawing == drawing and each.at == at)

  key = u64(drawing) +% (u64.wrap(at.x) <<% 20) +% (u64.wrap(at.y) <<% 40)
  var slot = Int((key *% 0x9e37_79b9_7f4a_7c15).mul_high(u64(@slots.size)))
  while @slots[slot] != empty_slot {
    other = @all[Int(@slots[slot])]
    if other.drawing == drawing and other.at == at { break }
    slot = if slot + 1 == @slots.size { 0 } else { slot + 1 }
  }

  slot
}

inline fn Candidates.add(edit self, drawing: Size, at: Point, hit: Size, slot: Int) -> Size {
  proved require hit < @hits.size and vouches(@library, @frame, @hits[hit], drawing, at)
  claim result < @all.size and @all[result].drawing == drawing and @all[result].at == at
  claim @extends(old self)

  (number, family) = (@all.size, @family_for(drawing, at))
  var estimate = Estimate.new(@library.drawings[drawing], @frame, at)
  prove if @families[family].allowance is some(allowance)
      and at.is_between(@families[family].least, @families[family].greatest) {
    allows(allowance, @library.drawings[drawing], @frame, at)
  }

  @families[family].admit(number, at, edit estimate)
  prove estimate.is_true(@library.drawings[drawing], @frame, at)
  @all.push(Candidate { drawing, at, estimate, family, last_link: @links.size })
  @links.push(Link { hit, earlier: no_link, candidate: proof_only(number) })
  @is_pinned.push(not @library.is_pattern(drawing, @hits[hit].patch))
  @suggestions[drawing] += 1
  @slots[slot] = u32(number)
  if 2 * @all.size > @slots.size { @grow_slots() }
  number
}

fn Candidates.grow_slots(edit self) {
  @slots = List.filled(4 * @slots.size, empty_slot)
  for number, each in @all {
    slot = @slot_of(each.drawing, each.at)
    @slots[slot] = u32(number)
  }
}

inline fn Candidates.family_for(edit self, drawing: Size, at: Point) -> Size {
  claim result < @families.size and @families[result].drawing == drawing

  art = @library.drawings[drawing].art
  var next = @latest_families[drawing]
  for _ in 0..families_to_try {
    invariant leads_to(@families, next, drawing)

    number = next else break
    family = @families[number]
    width = max(family.greatest.x, at.x) - min(family.least.x, at.x)
    height = max(family.greatest.y, at.y) - min(family.least.y, at.y)
    if width < art.width and height < art.height and family.members.size < largest_family {
      return number
    }

    next = family.earlier
  }

  @families.push(Family { drawing, least: at, greatest: at, earlier: @latest_families[drawing] })
  @latest_families[drawing] = @families.size - 1
  @families.size - 1
}

inline fn Family.admit(edit self, number: Size, at: Point, edit estimate: Estimate) {
  @members.push(number)
  least = Point { x: min(@least.x, at.x), y: min(@least.y, at.y) }
  greatest = Point { x: max(@greatest.x, at.x), y: max(@greatest.y, at.y) }
  if least != @least or greatest != @greatest {
    (@least, @greatest, @allowance, @is_weighed) = (least, greatest, none, false)
  } else if @allowance is some(allowance) {
    estimate.limit_to(allowance)
  }
}

// Bounds each family that has spread by the colors that the frame has around it.
fn Candidates.weigh_families(edit self) {
  claim @are_still(old self)

  var to_weigh = List<(Size, Regions)>()
  for number in 0..@families.size {
    invariant every each in to_weigh { @has_regions(each.0, each.1) }

    if @families[number].is_weighed { continue }
    if @start_weighing(number) is some(regions) { to_weigh.push((number, regions)) }
  }

  for (number, regions) in to_weigh {
    invariant every each in to_weigh { @has_regions(each.0, each.1) }

    @weigh(number, regions)
  }
}

// Returns the regions to count, unless the drawing is too large for that to pay.
inline fn Candidates.start_weighing(edit self, number: Size) -> Regions? {
  claim @are_still(old self) and @keeps_regions(old self)
  claim if result is some(regions) { @has_regions(number, regions) }

  edit family = @families[number]
  family.is_weighed = true
  drawing = @library.drawings[family.drawing]
  if 4 * drawing.painted <= @frame.width * @frame.height {
    return regions_of(edit @maps, drawing, family.least, family.greatest)
  }

  if @suggestions[family.drawing] >= fewest_large_candidates {
    family.allowance = full_allowance(drawing)
  }

  none
}

inline fn Candidates.weigh(edit self, number: Size, regions: Regions) {
  proved require @has_regions(number, regions)
  claim @are_still(old self) and @keeps_regions(old self)

  edit family = @families[number]
  drawing = @library.drawings[family.drawing]
  proof estimates.regions_hold_layers(@maps, regions, drawing, family.least, family.greatest)
  allowance = allowance_in(edit @maps, drawing, regions)
  prove allows_between(allowance, drawing, @frame, family.least, family.greatest)
  for member in family.members {
    invariant @all.size == old @all.size
    invariant every i, each in @all {
      each.is_true(@library.drawings, @frame)
        and each == Candidate { ..(old @all)[i], estimate: each.estimate }
    }

    prove allows(allowance, drawing, @frame, @all[member].at)
    @all[member].estimate.limit_to(allowance)
  }

  family.allowance = allowance
}

// Returns a bound on what any of a family's members shows.
pub fn Candidates.family_most(self, number: Size) -> Size {
  require number < @families.size
  claim every member in @families[number].members { @true_count(member) <= result } by {
    shown_is_painted(@library.drawings[@all[member].drawing], @frame, @all[member].at)
  }

  family = @families[number]
  if family.allowance is some(allowance) {
    allowance[0]
  } else {
    @library.drawings[family.drawing].painted
  }
}

pub spec fn Candidates.is_witnessed(self, number: Int, is_wanted: [Bool]) -> Bool {
  @all.get(number) is some(each) and chain_has(@links, each.last_link, is_wanted)
}

// `is_wanted` has a flag for each hit.
pub inline fn Candidates.has_witness(self, number: Size, is_wanted: [Bool]) -> Bool {
  claim result == @is_witnessed(number, is_wanted)

  var link = @all[number].last_link
  while link != no_link {
    if is_wanted[@links[link].hit] { return true }
    link = @links[link].earlier
  }

  false
}

pub spec fn Candidates.are_witnesses(self, hits: [Size], number: Size) -> Bool {
  number < @all.size and every hit in hits {
    hit < @hits.size
      and vouches(@library, @frame, @hits[hit], @all[number].drawing, @all[number].at)
  }
}

pub fn Candidates.witnesses(self, number: Size) -> List<Size> {
  require number < @all.size
  claim result.size > 0 and @are_witnesses(result, number)

  var hits = List<Size>(), link = @all[number].last_link
  while link != no_link {
    invariant @are_witnesses(hits, number)
      and if link == no_link { hits.size > 0 } else { is_link_of(@links, link, number) }

    hits.push(@links[link].hit)
    link = @links[link].earlier
  }

  hits.sort()
  hits.dedup()
  hits
}

// Records the exact count of a placement that has been suggested, and returns its number.
pub fn Candidates.settle(edit self, drawing: Size, at: Point, visible: Size) -> Size {
  proved require drawing < @library.drawings.size
    and visible == @library.drawings[drawing].shown(@frame, at)
  claim @are_still(old self)

  slot = @slot_of(drawing, at)
  if @slots[slot] == empty_slot { panic("the placement has been suggested") }
  number = Size(@slots[slot])
  @all[number].estimate = Estimate.exact(visible)
  number
}

// Whether a candidate shows at least this many pixels. If so, its estimate is now exact.
pub inline fn Candidates.reaches(edit self, number: Size, target: Int) -> Bool {
  claim @are_still(old self) and @families == old @families and number < @all.size
  claim result == (@true_count(number) >= target)
  claim if result { @all[number].estimate.is_exact() }

  @all[number].estimate.most >= target and @count_further(number, target)
}

fn Candidates.count_further(edit self, number: Size, target: Int) -> Bool {
  claim @are_still(old self) and @families == old @families and number < @all.size
  claim result == (@true_count(number) >= target)
  claim if result { @all[number].estimate.is_exact() }

  edit candidate = @all[number]
  (drawing, allowance) =
    (@library.drawings[candidate.drawing], @families[candidate.family].allowance)
  candidate.estimate.lower(edit @maps, drawing, candidate.at, allowance, target)
  candidate.estimate.most >= target
}
