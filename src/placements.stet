// Turns the patches that a frame shows into candidate placements of whole drawings.
import ./drawing { Percent }
import ./estimates { Estimate }
import ./library { Library, Spot }
import ./patch_table { Hit }
import ./picture { Point }
import ./raster { Raster }

// The frame shows `visible` pixels of this drawing, with its art's top left corner at `at`.
pub data Placement { drawing: Size, at: Point, visible: Size }

// Whether the count is what the frame really shows of the drawing, and meets the share.
pub spec fn is_verified(
  library: Library,
  frame: Raster,
  share: Percent,
  placement: Placement,
) -> Bool {
  drawing = library.drawings.get(placement.drawing) else return false
  placement.visible == drawing.shown(frame, placement.at)
    and 100 * placement.visible >= share * drawing.painted
}

// A placement that a patch suggests. It's only counted as far as the verdict needs.
pub type Candidate {
  pub readonly drawing: Size,
  pub readonly at: Point,
  pub readonly estimate: Estimate,
  last_link: Int,
}

pub fn Candidate.placement(self) -> Placement {
  require @estimate.is_exact

  Placement { drawing: @drawing, at: @at, visible: @estimate.most }
}

// A candidate's witnesses are the hits that suggested it. They're chained from the latest back.
type Link { hit: Size, earlier: Int }

const no_link = -1

// Hits and candidates are known by their positions in these lists.
pub type Candidates {
  library: read Library,
  frame: read Raster,
  pub readonly hits: List<Hit>,
  pub readonly all: List<Candidate> = [],
  // For each hit that has been followed, every candidate that would show it.
  pub readonly look_alikes: List<List<Size>>,
  links: List<Link> = [],
  numbers: Map<(Size, Point), Size> = Map(),
}

// Takes each placement that a drawing's own patches suggest.
pub fn Candidates.new(library: Library, frame: Raster, take hits: List<Hit>) -> Candidates {
  look_alikes = List.filled_by(hits.size, _ => List<Size>())
  var candidates = Candidates { library, frame, hits, look_alikes }
  for hit in 0..candidates.hits.size {
    for spot in library.chosen_at[candidates.hits[hit].patch] { _ = candidates.suggest(hit, spot) }
  }

  candidates
}

// Adds each placement of any drawing that would show this patch here, whether or not the patch is
// one of that drawing's own. Returns false if that has been done already.
pub fn Candidates.follow(edit self, hit: Size) -> Bool {
  if not @look_alikes[hit].is_empty() { return false }
  library = @library
  numbers = library.painted_at[@hits[hit].patch].map(spot => @suggest(hit, spot))
  @look_alikes[hit] = numbers
  true
}

// Returns the candidate that puts the spot on the hit.
fn Candidates.suggest(edit self, hit: Size, spot: Spot) -> Size {
  (drawing, at) = (spot.drawing, @hits[hit].at.minus(spot.at))
  number: Size = @numbers.get_or_insert((drawing, at), @all.size)
  if number == @all.size {
    estimate = Estimate.new(@library.drawings[drawing], @frame, at)
    @all.push(Candidate { drawing, at, estimate, last_link: no_link })
  }

  @links.push(Link { hit, earlier: @all[number].last_link })
  @all[number].last_link = @links.size - 1
  number
}

pub inline fn Candidates.has_witness(self, number: Size, is_wanted: fn(Size) -> Bool) -> Bool {
  var link = @all[number].last_link
  while link != no_link {
    if is_wanted(@links[link].hit) { return true }
    link = @links[link].earlier
  }

  false
}

pub fn Candidates.witnesses(self, number: Size) -> List<Size> {
  var hits = List<Size>(), link = @all[number].last_link
  while link != no_link {
    hits.push(@links[link].hit)
    link = @links[link].earlier
  }

  hits.sort()
  hits.dedup()
  hits
}

// Whether a candidate shows at least this many pixels. If so, its estimate is now exact.
pub fn Candidates.reaches(edit self, number: Size, target: Int) -> Bool {
  edit candidate = @all[number]
  candidate.estimate.lower(@library.drawings[candidate.drawing], @frame, candidate.at, target)
  candidate.estimate.most >= target
}
