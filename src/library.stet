// The drawings of a cut, with an index of their distinctive patches.
import cores
import ./drawing { Drawing }
import ./landmarks { PatchCount }
import ./patch_table { Hit, PatchTable }
import ./picture { Point, origin }
import ./raster { Raster }
import ./rolling { PatchSize }

// A place in a drawing's art.
pub data Spot { drawing: Size, at: Point }

pub type Library {
  pub readonly drawings: List<Drawing>,
  pub readonly table: PatchTable,
  pub readonly chosen_at: List<List<Spot>>,  // For each patch, where it was chosen.
  pub readonly painted_at: List<List<Spot>>,  // For each patch, everywhere that any drawing has it.
  pub readonly passed_over: List<List<Point>>,  // For each drawing, as in its survey.
  pub readonly patches_in: List<List<Hit>>,  // For each drawing, the indexed patches that it has.
  pub readonly unfindable: List<Size>,  // The drawings that have no patch to be found by.
}
  // No patch of one flat color is ever searched for, so none can count as evidence.
  tested claim has_no_flat_patch(@table)

spec fn has_no_flat_patch(table: PatchTable) -> Bool {
  every patch in table.patches { not patch.is_flat_at(origin, table.size) }
}

pub fn Library.new(take drawings: List<Drawing>, size: PatchSize, count: PatchCount) -> Library {
  surveys = map_largest_first(drawings, each => {
    cel = cel_for_patches(each, size)
    survey = landmarks.survey(cel, each.clear, size, count)
    (survey.chosen.map(at => cel.crop(at, size, size)), survey)
  })

  var table = PatchTable.new(size)
  var chosen_at = List<List<Spot>>(), unfindable = List<Size>()
  for drawing, (patches, survey) in surveys {
    if survey.chosen.is_empty() { unfindable.push(drawing) }
    for index, at in survey.chosen {
      patch = table.add(patches[index])
      if patch == chosen_at.size { chosen_at.push([]) }
      chosen_at[patch].push(Spot { drawing, at })
    }
  }

  var painted_at = List.filled_by(table.patches.size, _ => List<Spot>())
  patches_in = map_largest_first(drawings, each => table.search(cel_for_patches(each, size)))
  for drawing, hits in patches_in {
    for hit in hits { painted_at[hit.patch].push(Spot { drawing, at: hit.at }) }
  }

  passed_over = surveys.map(((_, survey)) => survey.passed_over)
  Library { drawings, table, chosen_at, painted_at, passed_over, patches_in, unfindable }
}

// A drawing that's thinner than a patch isn't worth unpacking.
fn cel_for_patches(drawing: Drawing, size: PatchSize) -> Raster {
  if min(drawing.art.width, drawing.art.height) < size {
    Raster.filled(0, 0, 0, false)
  } else {
    drawing.cel()
  }
}

// A background takes as long as dozens of poses, so it mustn't be left until last.
inline fn map_largest_first<T: Copy + Owned>(
  drawings: [Drawing],
  f: pure fn(Drawing) -> T,
) -> List<T> {
  order = drawings.sorted_indexes((a, b) => a.painted > b.painted)
  results = cores.map(order, index => f(drawings[index]))
  order.sorted_indexes((a, b) => a < b).map(place => results[place])
}

// Returns where a drawing's whole cel begins, if its art begins at `at`.
pub fn Library.cel_corner(self, drawing: Size, at: Point) -> Point {
  at.minus(@drawings[drawing].margin)
}
