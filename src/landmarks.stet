// Chooses the few patches by which a drawing will be recognized.
//
// A good patch has detail in both directions and is rare in its drawing, so that it seldom suggests
// a wrong place. A good set is spread out, so that a cover is unlikely to hide all of it.
import cpu/simd512
import ./bitmap { Bitmap, word_width }
import ./picture { Color, Point, origin }
import ./raster { Raster }
import ./repeats { count_repeats }
import ./rolling { PatchSize }
import ./spreading { Windows, Worths }

pub type PatchCount = Int where it >= 1

// Both lists have top left corners. `chosen` has those of the patches to index. `passed_over` has
// the rare windows that aren't patches, though they're fully painted and have more than one color.
pub data Survey { chosen: List<Point>, passed_over: List<Point> }

// Whether the square with this top left corner is fully painted, and has more than one color.
pub spec fn is_usable(cel: Raster, clear: Color, left: Int, top: Int, size: Int) -> Bool {
  opaque
  cel.is_detailed_at(left, top, size) and every y in top..top + size {
    every x in left..left + size { cel.pixel(x, y) != clear }
  }
}

pub fn survey(cel: Raster, clear: Color, size: PatchSize, count: PatchCount) -> Survey {
  claim every at in result.chosen { is_usable(cel, clear, at.x, at.y, size) }

  if cel.width < size or cel.height < size { return Survey { chosen: [], passed_over: [] } }
  var usable = usable_windows(cel, clear, size)
  (hashes, passed_over) = hash_windows(cel, size, usable)
  for at in passed_over { usable.remove_pixel(at) }

  repeats = count_repeats(hashes)
  (windows, details) = rate(cel, size, usable)
  Survey { chosen: windows.pick(Worths { details, repeats }, count), passed_over }
}

// A window with a clear pixel is no use, since a frame could show anything there.
fn usable_windows(cel: Raster, clear: Color, size: PatchSize) -> Bitmap {
  claim result.all((x, y) => is_usable(cel, clear, x, y, size))

  var usable = cel.detailed_squares(cel.bounds(), size), bare = raster.bare_pixels(cel, clear)
  bare.spread(size)
  usable.remove(bare)
  usable
}

// Returns the windows' hashes, and apart from those, the corners of any with the hash of a flat
// one. Such a window would make a poor patch, since to this hash every flat area of its first color
// would seem to match it.
fn hash_windows(cel: Raster, size: PatchSize, usable: Bitmap) -> (List<u32>, List<Point>) {
  var hashes = List<u32>(), passed_over = List<Point>()
  hashes.reserve_exact(usable.count())
  flat_factor = rolling.flat_factor(size)
  rolling.each_window(cel, size, usable, (at, hash) => {
    if hash == u32(cel.color(cel.index(at.x, at.y))) *% flat_factor {
      passed_over.push(at)
    } else {
      hashes.push(hash)
    }
  })

  (hashes, passed_over)
}

// Rates each window by its changes of color in whichever direction has fewer, so that a straight
// edge gets the least.
simd fn rate(cel: Raster, size: PatchSize, usable: Bitmap) -> (Windows, List<u32>) {
  claim result.0.are_in(usable)

  simd512.enable()
  var windows = Windows.new(), details = List<u32>()
  details.reserve_exact(usable.count())

  // Each column keeps count of its changes in the rows of the current windows.
  (rightward, downward) = (cel.changes(:rightward), cel.changes(:downward))
  var across = List.filled(word_width * rightward.columns, u32(0)), down = copy across
  for bottom in 0..cel.height {
    top = bottom - size + 1
    roll_counts(edit across, rightward, bottom, top - 1)
    roll_counts(edit down, downward, bottom - 1, top - 1)
    usable.each_run(top, (start, end) => {
      windows.add_run(top, start, end)
      var across_sum = 0, down_sum = 0
      for x in start..start + size - 1 {
        (across_sum, down_sum) = (across_sum + across[x], down_sum + down[x])
      }

      for x in start..end {
        down_sum += down[x + size - 1]
        details.push(u32(1 + min(across_sum, down_sum)))
        (across_sum, down_sum) = (across_sum + across[x + size - 1] - across[x], down_sum - down[x])
      }
    })
  }

  (windows, details)
}

// Rows above the picture have no changes.
inline fn roll_counts(edit counts: [u32], changes: Bitmap, entering: Int, leaving: Int) {
  for column in 0..changes.columns {
    words = changes.column(column)
    (added, dropped) = (words.get(entering) else 0, words.get(leaving) else 0)
    if added == dropped { continue }
    for start in 0..word_width by 16 {
      edit part = counts[word_width * column + start..word_width * column + start + 16]
      (plus, minus) = (u32.wrap(added >> start), u32.wrap(dropped >> start))
      for k in 0..16 { part[k] = part[k] +% ((plus >> k) & 1) -% ((minus >> k) & 1) }
    }
  }
}
