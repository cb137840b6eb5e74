// Chooses the few patches by which a drawing will be recognized.
//
// A good patch has detail in both directions and is rare in its drawing, so that it seldom suggests
// a wrong place. A good set is spread out, so that a cover is unlikely to hide all of it.
import ./bitmap { Bitmap, word_width }
import ./picture { Color, Point }
import ./raster { Raster }
import ./rolling { PatchSize }

pub type PatchCount = Int where it >= 1

// The gap is the square of the distance to the nearest patch that has been chosen.
type Candidate { at: Point, hash: u32, worth: F64, gap: F64 }

// Both lists have top left corners. `chosen` has those of the patches to index. `passed_over` has
// the rare windows that aren't patches, though they're fully painted and have more than one color.
pub data Survey { chosen: List<Point>, passed_over: List<Point> }

pub fn survey(cel: Raster, clear: Color, size: PatchSize, count: PatchCount) -> Survey {
  tested claim every at in result.chosen { not cel.is_flat_at(at, size) }

  var candidates = List<Candidate>(), passed_over = List<Point>(), repeats = Map<u32, Int>()
  flat_factor = rolling.flat_factor(size)
  rolling.each_window(cel, size, usable_windows(cel, clear, size), (at, hash) => {
    // A window with the hash of a flat one would make a poor patch.
    if hash == u32(cel.color(cel.index(at.x, at.y))) *% flat_factor {
      passed_over.push(at)
    } else {
      candidates.push(Candidate { at, hash, worth: F64(detail(cel, at, size)), gap: 1.0 })
      repeats.increment(hash)
    }
  })

  for edit candidate in candidates { candidate.worth /= F64(repeats[candidate.hash]) }
  Survey { chosen: choose(candidates, count), passed_over }
}

// A window with a clear pixel is no use, since a frame could show anything there.
fn usable_windows(cel: Raster, clear: Color, size: PatchSize) -> Bitmap {
  var usable = cel.detailed_squares(cel.bounds(), size), bare = Bitmap.new(cel.bounds())
  for column in 0..bare.columns {
    cel.find_color(clear, Point { x: word_width * column, y: 0 }, edit bare.column(column))
  }

  bare.spread(size)
  usable.remove(bare)
  usable
}

fn choose(take candidates: List<Candidate>, count: PatchCount) -> List<Point> {
  var chosen = List<Point>()
  while chosen.size < count {
    best = candidates.find_max_by(candidate => candidate.worth * candidate.gap) else break
    at = candidates.swap_remove(best).at
    for edit candidate in candidates {
      gap = F64(candidate.at.minus(at).length_squared())
      candidate.gap = if chosen.is_empty() { gap } else { min(candidate.gap, gap) }
    }

    chosen.push(at)
  }

  chosen
}

// Rates a window by the changes of color in whichever direction has fewer, so a straight edge gets
// the least.
fn detail(cel: Raster, at: Point, size: PatchSize) -> Int {
  var across = 0, down = 0
  for y in at.y..at.y + size {
    for x in at.x..at.x + size {
      color = cel.color(cel.index(x, y))
      across += Int(color != cel.color(cel.index(max(x - 1, at.x), y)))
      down += Int(color != cel.color(cel.index(x, max(y - 1, at.y))))
    }
  }

  1 + min(across, down)
}
