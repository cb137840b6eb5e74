// The drawings of a cut, with an index of their distinctive patches.
part proofs/library

import cores
import ./drawing { Drawing, matching_pixels }
import ./landmarks { PatchCount, Survey, is_usable }
import ./patch_table { Hit, PatchTable }
import ./picture { Color, Picture, Point, origin }
import ./raster { Raster }
import ./rolling { PatchSize }

// A drawing that has a patch more often than this is a pattern, and too slow to try at each spot.
const most_spots = 512

// A place in a drawing's art.
pub data Spot { drawing: Size, at: Point }

pub type Library {
  pub readonly drawings: List<Drawing>,
  pub readonly table: PatchTable,
  pub readonly chosen_at: List<List<Spot>>,  // For each patch, where it was chosen.
  pub readonly painted_at: List<List<Spot>>,  // For each patch, everywhere that any drawing has it.
  patterns: List<List<Size>>,  // For each patch, the drawings that repeat it as a pattern.
  pub readonly passed_over: List<List<Point>>,  // For each drawing, as in its survey.
  pub readonly patches_in: List<List<Hit>>,  // For each drawing, the indexed patches that it has.
  pub readonly unfindable: List<Size>,  // The drawings that have no patch to be found by.
}
  // No patch of one flat color is ever searched for, so none can count as evidence.
  claim has_no_flat_patch(@table)
  // A drawing really does paint a patch wherever the index says so.
  claim is_index(@drawings, @table.patches, @chosen_at)
    and is_index(@drawings, @table.patches, @painted_at)
  claim @patches_in.size == @drawings.size
    and every number, hits in @patches_in { paints_all(@drawings[number], @table.patches, hits) }

spec fn has_no_flat_patch(table: PatchTable) -> Bool {
  every patch in table.patches { is_detailed(patch, table.size) }
}

pub spec fn is_detailed(patch: Picture, size: Int) -> Bool {
  opaque
  patch.width == size and patch.height == size and not patch.is_flat_at(origin, size)
}

pub spec fn Spot.has(self, drawings: [Drawing], patch: Picture) -> Bool {
  @drawing < drawings.size and drawings[@drawing].paints(patch, @at.x, @at.y)
}

// Whether this placement of a drawing puts the spot at that corner of the frame.
pub spec fn Spot.is_put_at(self, corner: Point, drawing: Size, at: Point) -> Bool {
  drawing == @drawing and at.x + @at.x == corner.x and at.y + @at.y == corner.y
}

spec fn is_index(drawings: [Drawing], patches: [Picture], index: [List<Spot>]) -> Bool {
  index.size == patches.size and every patch, spots in index {
    every spot in spots { spot.has(drawings, patches[patch]) }
  }
}

spec fn paints_all(drawing: Drawing, patches: [Picture], hits: [Hit]) -> Bool {
  every hit in hits {
    hit.patch < patches.size and drawing.paints(patches[hit.patch], hit.at.x, hit.at.y)
  }
}

pub fn Library.new(take drawings: List<Drawing>, size: PatchSize, count: PatchCount) -> Library {
  require every each in drawings { each.clear == drawings[0].clear }
  claim result.drawings == old drawings and result.table.size == size

  spec clear = drawings.get(0)?.clear else 0
  surveys = map_largest_first(drawings, each => choose_patches(each, size, count))
  prove every number, (patches, survey) in surveys {
    are_chosen(drawings[number], patches, survey.chosen, size)
  }

  var table = PatchTable.new(size)
  var chosen_at = List<List<Spot>>(), unfindable = List<Size>()
  for drawing, (patches, survey) in surveys {
    invariant table.size == size and is_index(drawings, table.patches, chosen_at)

    if survey.chosen.is_empty() { unfindable.push(drawing) }
    for index, at in survey.chosen {
      invariant table.size == size and is_index(drawings, table.patches, chosen_at)
      invariant every each in table.patches { is_detailed(each, size) and lacks(each, clear) }

      patch = table.add(patches[index])
      if patch == chosen_at.size { chosen_at.push([]) }
      chosen_at[patch].push(Spot { drawing, at })
    }
  }

  patches_in = map_largest_first(drawings, each => find_patches(table, each))
  painted_at = spots_of(patches_in, table.patches, proof_only(drawings))
  patterns = painted_at.map(spots => patterns_among(spots))
  passed_over = surveys.map(((_, survey)) => survey.passed_over)
  Library { drawings, table, chosen_at, painted_at, patterns, passed_over, patches_in, unfindable }
}

// Returns the patches that the survey chose too.
fn choose_patches(drawing: Drawing, size: PatchSize, count: PatchCount) -> (List<Picture>, Survey) {
  claim are_chosen(drawing, result.0, result.1.chosen, size)

  cel = cel_for_patches(drawing, size)
  survey = landmarks.survey(cel, drawing.clear, size, count)
  patches = survey.chosen.map(at => cel.crop(at, size, size))
  prove every i, at in survey.chosen { is_chosen(drawing, patches[i], at, size) } by {
    usable_window_is_patch(cel, drawing.clear, patches[i], at, size)
    patch_is_painted(drawing, cel, patches[i], at)
  }

  (patches, survey)
}

fn find_patches(table: PatchTable, drawing: Drawing) -> List<Hit> {
  claim if every patch in table.patches { lacks(patch, drawing.clear) } {
    paints_all(drawing, table.patches, result)
  }

  cel = cel_for_patches(drawing, table.size)
  hits = table.search(cel)

  hits
}

// Turns each drawing's hits into each patch's spots.
fn spots_of(
  patches_in: [List<Hit>],
  patches: [Picture],
  drawings: ProofOnly<List<Drawing>>,
) -> List<List<Spot>> {
  proved require patches_in.size == drawings.size
    and every number, hits in patches_in { paints_all(drawings[number], patches, hits) }
  claim is_index(drawings, patches, result)

  var spots = List.filled_by(patches.size, _ => List<Spot>())
  for drawing, hits in patches_in {
    invariant is_index(drawings, patches, spots)

    for hit in hits { spots[hit.patch].push(Spot { drawing, at: hit.at }) }
  }

  spots
}

fn patterns_among(spots: [Spot]) -> List<Size> {
  spots
    .chunks_by(spot => spot.drawing)
    .filter(run => run.size > most_spots)
    .map(run => run[0].drawing)
}

// A drawing that's thinner than a patch isn't worth unpacking.
fn cel_for_patches(drawing: Drawing, size: PatchSize) -> Raster {
  claim drawing.art.is_unpacked_as(result, drawing.clear)

  if min(drawing.art.width, drawing.art.height) < size {
    Raster.filled(0, 0, 0, false)
  } else {
    drawing.cel()
  }
}

// A background takes as long as dozens of poses, so it mustn't be left until last.
inline fn map_largest_first<T: Copy + Owned>(
  drawings: [Drawing],
  f: pure fn(Drawing) -> T,
) -> List<T> {
  claim result.size == drawings.size and every i, each in drawings { identical(result[i], f(each)) }

  order = drawings.sorted_indexes((a, b) => a.painted > b.painted)
  results = cores.map(order, index => f(drawings[index]))
  places_in(order).map(place => results[place])
}

// Returns where each number is in an order of them all.
fn places_in(order: [Int]) -> List<Int> {
  proved require every number in 0..order.size { order.has(number) }
  claim result.size == order.size and every number, place in result { order.get(place) == number }

  var places = List.filled(order.size, 0)
  for place, number in order { places[number] = place }

  places
}

pub inline fn Library.is_pattern(self, drawing: Size, patch: Size) -> Bool {
  @patterns[patch].has(drawing)
}

// Returns where a drawing's whole cel begins, if its art begins at `at`.
pub fn Library.cel_corner(self, drawing: Size, at: Point) -> Point {
  require drawing < @drawings.size
  spec each = @drawings[drawing]

  // This is the place that's printed, and it's where the pixels were counted.
  claim every frame: Raster {
    each.shown(frame, at) == matching_pixels(each.original(), each.clear, frame, result.x, result.y)
  }

  at.minus(@drawings[drawing].margin)
}
