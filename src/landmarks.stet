// Chooses the few patches by which a drawing will be recognized.
//
// A good patch has detail in both directions and is rare in its drawing, so that it seldom suggests
// a wrong place. A good set is spread out, so that a cover is unlikely to hide all of it.
import ./drawing { Drawing }
import ./picture { Bounds, Color, Picture, Point }
import ./rolling { PatchSize }

pub type PatchCount = Int where it >= 1

// The gap is the square of the distance to the nearest patch that has been chosen.
type Candidate { at: Point, hash: u32, worth: F64, gap: F64 }

// `chosen` has the top left corners, in the drawing's art, of the patches to index. `strips` has
// all of its patches, chosen or not: a strip is as high as a patch, and each square in it is one.
pub data Survey { chosen: List<Point>, strips: List<Bounds> }

pub fn survey(drawing: Drawing, size: PatchSize, count: PatchCount) -> Survey {
  claim every at in result.chosen { not drawing.art.is_flat_at(at, size) }

  candidates = candidates_in(drawing, size)
  strips = strips_of(candidates, size)
  Survey { chosen: choose(candidates, count), strips }
}

// The candidates are in reading order.
fn strips_of(candidates: [Candidate], size: PatchSize) -> List<Bounds> {
  var strips = List<Bounds>()
  for index, candidate in candidates {
    if index > 0 and candidate.at.minus(candidates[index - 1].at) == Point { x: 1, y: 0 } {
      strips[strips.size - 1].width += 1
    } else {
      strips.push(Bounds { corner: candidate.at, width: size, height: size })
    }
  }

  strips
}

fn choose(take candidates: List<Candidate>, count: PatchCount) -> List<Point> {
  var chosen = List<Point>()
  while chosen.size < count {
    best = candidates.find_max_by(candidate => candidate.worth * candidate.gap) else break
    at = candidates.swap_remove(best).at
    for edit candidate in candidates {
      gap = F64(candidate.at.minus(at).length_squared())
      candidate.gap = if chosen.is_empty() { gap } else { min(candidate.gap, gap) }
    }

    chosen.push(at)
  }

  chosen
}

fn candidates_in(drawing: Drawing, size: PatchSize) -> List<Candidate> {
  claim every candidate in result { not drawing.art.is_flat_at(candidate.at, size) }

  art = drawing.art
  if art.width < size or art.height < size { return [] }

  var candidates = List<Candidate>(), repeats = Map<u32, Int>()
  flat_factor = rolling.flat_factor(size)
  rolling.each_window(art, size, (at, hash) => {
    // Most windows are flat, and their hash rules them out without a look at their pixels. Any
    // other window with such a hash would make a poor patch, since every flat area would seem to
    // match it.
    if hash != u32(art.row(at.y)[at.x]) *% flat_factor {
      if detail(art, at, size, drawing.clear) is some(amount) {
        candidates.push(Candidate { at, hash, worth: F64(amount), gap: 1.0 })
        repeats.increment(hash)
      }
    }
  })

  for edit candidate in candidates { candidate.worth /= F64(repeats[candidate.hash]) }
  candidates
}

// Rates a window by the changes of color in whichever direction has fewer, so a straight edge gets
// the least. Returns none if it's flat, or has a clear pixel, where a frame could show anything.
fn detail(art: Picture, at: Point, size: PatchSize, clear: Color) -> Int? {
  claim if art.is_flat_at(at, size) { result is none }

  var across = 0, down = 0
  for y in at.y..at.y + size {
    row = art.row(y)[at.x..at.x + size]
    above = art.row(max(y - 1, at.y))[at.x..at.x + size]
    for x, color in row {
      if color == clear { return none }
      across += Int(color != row[max(x - 1, 0)])
      down += Int(color != above[x])
    }
  }

  if across + down == 0 { none } else { 1 + min(across, down) }
}
