// What a whole patch is, and what stays true as candidates are suggested, weighed and counted.
part of placements

pub spec fn is_in_whole_patch(
  library: Library,
  frame: Raster,
  placement: Placement,
  x: Int,
  y: Int,
) -> Bool {
  opaque

  claim if result { placement.shows(library, frame, x, y) and frame.has(x, y) }

  size = library.table.size
  any top in y - size + 1..y + 1 {
    any left in x - size + 1..x + 1 { is_whole_patch(library, frame, placement, left, top) }
  }
}

spec fn is_whole_patch(
  library: Library,
  frame: Raster,
  placement: Placement,
  left: Int,
  top: Int,
) -> Bool {
  opaque
  size = library.table.size
  frame.is_detailed_at(left, top, size) and every y in top..top + size {
    every x in left..left + size { placement.shows(library, frame, x, y) }
  }
}

pub proof fn hit_is_evidence(library: Library, frame: Raster, hit: Hit, drawing: Size, at: Point) {
  require vouches(library, frame, hit, drawing, at)
  claim rests_on_patch(library, frame, drawing, at)

  (patch, size) = (library.table.patches[hit.patch], library.table.size)
  patch_matches(library.drawings[drawing], frame, at, patch, hit.at)
}

// Whether one of these candidates puts each spot at this corner of the frame, unless the spot's
// drawing has too much paint.
pub spec fn are_placed(
  library: Library,
  all: [Candidate],
  numbers: [Size],
  spots: [Spot],
  corner: Point,
  most_paint: Int,
) -> Bool {
  opaque
  every spot in spots {
    if library.drawings.get(spot.drawing) is some(drawing) and drawing.painted <= most_paint {
      any number in numbers {
        number < all.size and spot.is_put_at(corner, all[number].drawing, all[number].at)
      }
    }
  }
}

spec fn is_link_of(links: [Link], link: Int, candidate: Int) -> Bool {
  0 <= link < links.size and links[link].candidate == candidate
}

pub proof fn candidate_rests_on_patch(candidates: Candidates, number: Int) {
  require 0 <= number < candidates.all.size

  spec each = candidates.all[number]
  claim rests_on_patch(candidates.library, candidates.frame, each.drawing, each.at)

  hit_is_evidence(
    candidates.library,
    candidates.frame,
    candidates.hits[candidates.links[each.last_link].hit],
    each.drawing,
    each.at,
  )
}

spec fn leads_to(families: [Family], link: Size?, drawing: Int) -> Bool {
  link is not some(number) or (number < families.size and families[number].drawing == drawing)
}

spec fn Candidate.is_true(self, drawings: [Drawing], frame: Raster) -> Bool {
  @drawing < drawings.size and @estimate.is_true(drawings[@drawing], frame, @at)
}

spec fn Family.is_true(self, drawings: [Drawing], frame: Raster) -> Bool {
  @drawing < drawings.size
    and (@allowance is not some(allowance)
      or allows_between(allowance, drawings[@drawing], frame, @least, @greatest))
}

spec fn allows_between(
  allowance: Allowance,
  drawing: Drawing,
  frame: Raster,
  least: Point,
  greatest: Point,
) -> Bool {
  opaque
  every at: Point {
    if at.is_between(least, greatest) { allows(allowance, drawing, frame, at) }
  }
}

spec fn Family.has_room_for(self, candidate: Candidate) -> Bool {
  candidate.drawing == @drawing and candidate.at.is_between(@least, @greatest)
}

pub spec fn Candidates.is_for(self, library: Library, frame: Raster) -> Bool {
  identical(@library, library) and @frame == frame
}

// There may be more of them now.
pub spec fn Candidates.extends(self, before: Candidates) -> Bool {
  @is_for(before.library, before.frame)
    and @hits == before.hits
    and @all.size >= before.all.size
    and every i, each in before.all { @all[i].drawing == each.drawing and @all[i].at == each.at }
}

// They may have been counted further, and that's all.
pub spec fn Candidates.are_still(self, before: Candidates) -> Bool {
  @is_for(before.library, before.frame)
    and @hits == before.hits
    and @links == before.links
    and @look_alikes == before.look_alikes
    and @all.size == before.all.size
    and every i in 0..@all.size {
      @all[i].drawing == before.all[i].drawing
        and @all[i].at == before.all[i].at
        and @all[i].last_link == before.all[i].last_link
    }
}

spec fn Candidates.has_regions(self, number: Int, regions: Regions) -> Bool {
  opaque
  family = @families.get(number) else return false
  are_regions(@maps, regions, @library.drawings[family.drawing], family.least, family.greatest)
}

spec fn Candidates.keeps_regions(self, before: Candidates) -> Bool {
  @maps.keeps(before.maps)
    and @families.size == before.families.size
    and every i, family in before.families {
      @families[i].drawing == family.drawing
        and @families[i].least == family.least
        and @families[i].greatest == family.greatest
    }
}

spec fn chain_has(links: [Link], last: Int, is_wanted: [Bool]) -> Bool {
  decreases max(last + 1, 0)

  link = links.get(last) else return false
  is_wanted.get(link.hit) == true
    or (link.earlier < last and chain_has(links, link.earlier, is_wanted))
}
