// Picks windows one at a time, each for its worth times its gap, which is the square of its
// distance from the nearest that has been picked. The first is picked for its worth alone.
//
// Scores only fall, so each run of windows keeps a bound on its best, and a round only looks inside
// the few runs that could still win.
import cpu/simd512
import ./bitmap { Bitmap }
import ./picture { Point }

// A bound on a longer run would be too loose.
const longest_run = 32

// The windows to pick from, in reading order, as runs that lie side by side. Each fact about the
// runs has a list of its own, so that a loop can take many at once.
pub type Windows {
  lefts: List<i32> = [],
  rights: List<i32> = [],  // This is the last window's x, and not the one after it.
  tops: List<i32> = [],
  firsts: List<Size> = [],
  pub readonly count: Size = 0,
}
  claim @lefts.size == @firsts.size and @rights.size == @firsts.size and @tops.size == @firsts.size
  // The runs' windows are numbered in turn, with no gaps.
  claim (@firsts.get(0) else @count) == 0
  claim every run, first in @firsts { first < first + @rights[run] - @lefts[run] + 1 <= @count }
  claim every run, first in @firsts {
    first + @rights[run] - @lefts[run] + 1 == (@firsts.get(run + 1) else @count)
  }

// Whether each window's top left corner is in the set.
pub spec fn Windows.are_in(self, corners: Bitmap) -> Bool {
  opaque
  every run in 0..@firsts.size { corners.holds_run(@tops[run], @lefts[run], @rights[run] + 1) }
}

pub fn Windows.new() -> Windows { Windows {} }

pub inline fn Windows.add_run(edit self, y: Int, start: Int, end: Int) {
  claim every corners: Bitmap {
    if (old self).are_in(corners) and corners.holds_run(y, start, end) { @are_in(corners) }
  }

  for left in start..end by longest_run { @add_short_run(y, left, min(left + longest_run, end)) }
}

inline fn Windows.add_short_run(edit self, y: Int, start: Int, end: Int) {
  proved require start < end

  @lefts.push(i32(start))
  @rights.push(i32(end - 1))
  @tops.push(i32(y))
  @firsts.push(@count)
  @count += end - start
}

inline fn Windows.size_of(self, run: Int) -> Int { Int(@rights[run]) - Int(@lefts[run]) + 1 }

fn Windows.corner_of(self, window: Size) -> Point {
  require window < @count
  claim every corners: Bitmap {
    if @are_in(corners) { corners.holds(result.x, result.y) }
  }

  run = @firsts.partition_point(first => first <= window) - 1
  Point { x: @lefts[run] + window - @firsts[run], y: @tops[run] }
}

// A window's worth is its detail divided by its repeats. Both are positive.
pub data Worths { details: List<u32>, repeats: List<u32> }

// Returns the corners of as many as `count` windows.
pub fn Windows.pick(self, worths: Worths, count: Int) -> List<Point> {
  require worths.details.size == @count, worths.repeats.size == @count
  claim every corners: Bitmap {
    if @are_in(corners) {
      every at in result { corners.holds(at.x, at.y) }
    }
  }

  best_worths = List.filled_by(@firsts.size, run => {
    var detail: u32 = 0, repeats = u32.max_value()
    for window in @firsts[run]..@firsts[run] + @size_of(run) {
      (detail, repeats) =
        (max(detail, worths.details[window]), min(repeats, worths.repeats[window]))
    }

    F64(detail) / F64(repeats)
  })

  var picker = Picker { windows: self, worths, best_worths, bounds: best_worths }
  while picker.picked.size < min(count, @count) { picker.take_window(picker.best_window()) }

  picker.picked
}

// A run that has been looked inside has gaps, which allow for the first few picks.
type Gaps { start: Size, picks: Size }

type Choice { window: Size, score: F64 }

type Picker {
  windows: read Windows,
  worths: read Worths,
  best_worths: List<F64>,  // For each run, a bound on its windows' worths.
  bounds: List<F64>,       // For each run.
  picked: List<Point> = [],
  gaps_by_run: Map<Int, Gaps> = Map(),
  gaps: List<F64> = [],
  queue: Queue = Queue {},
}

fn Picker.take_window(edit self, window: Size) {
  corner = @windows.corner_of(window)
  @queue.remove(window, @windows.count - 1 - @picked.size)
  if @picked.is_empty() { @bounds.fill(F64.infinity()) }
  @picked.push(corner)
  lower_bounds(edit @bounds, @windows, @best_worths, corner)
}

simd fn lower_bounds(edit bounds: [F64], windows: Windows, best_worths: [F64], corner: Point) {
  simd512.enable()
  size = bounds.size
  (lefts, rights, tops) = (windows.lefts[..size], windows.rights[..size], windows.tops[..size])
  (x, y, worths) = (F64(corner.x), F64(corner.y), best_worths[..size])
  for run in 0..size {
    (to_left, to_right, down) = (x - F64(lefts[run]), F64(rights[run]) - x, F64(tops[run]) - y)
    across = if to_left > to_right { to_left } else { to_right }

    // The last factor covers any rounding.
    bound = worths[run] * (across * across + down * down) * 1.000_001
    bounds[run] = if bound < bounds[run] { bound } else { bounds[run] }
  }
}

fn Picker.best_window(edit self) -> Size {
  var best = Choice { window: 0, score: 0.0 }
  @look_inside(find_at_least(@bounds, 0, largest(@bounds)), edit best)
  var run = find_at_least(@bounds, 0, best.score)
  while run < @bounds.size {
    @look_inside(run, edit best)
    run = find_at_least(@bounds, run + 1, best.score)
  }

  best.window
}

// A window that has been picked has no gap, and so it never wins again.
fn Picker.look_inside(edit self, run: Int, edit best: Choice) {
  (first, size) = (@windows.firsts[run], @windows.size_of(run))
  edit known = @gaps_by_run.get_or_insert(run, Gaps { start: @gaps.size, picks: 0 })
  @gaps.grow_to(known.start + size, F64.infinity())
  var bound = 0.0
  for k in 0..size {
    corner = Point { x: @windows.lefts[run] + k, y: @windows.tops[run] }
    edit gap = @gaps[known.start + k]
    for other in @picked[known.picks..] {
      gap = min(gap, F64(corner.minus(other).length_squared()))
    }

    worth = F64(@worths.details[first + k]) / F64(@worths.repeats[first + k])
    score = if @picked.is_empty() { worth } else { worth * gap }
    bound = max(bound, score)
    if score > best.score
        or (score == best.score and @queue.place_of(first + k) < @queue.place_of(best.window)) {
      best = Choice { window: first + k, score }
    }
  }

  known.picks = @picked.size
  @bounds[run] = bound
}

simd fn largest(numbers: [F64]) -> F64 {
  simd512.enable()
  var lanes = [0.0; 32]
  whole = numbers.size - numbers.size % 32
  for at in 0..whole by 32 {
    block = numbers[at..at + 32]
    for k in 0..32 {
      lanes[k] = if block[k] > lanes[k] { block[k] } else { lanes[k] }
    }
  }

  max(lanes.max() else 0.0, numbers[whole..].max() else 0.0)
}

// Returns the size if there's no such number.
simd fn find_at_least(numbers: [F64], start: Int, least: F64) -> Int {
  simd512.enable()
  for index in start..numbers.size {
    if numbers[index] >= least { return index }
  }

  numbers.size
}

// Of windows with the same score, the first in this queue wins. It starts in reading order, and the
// last window takes the place of each that's picked. Any fixed order would serve, but this is the
// one that a list gets from `swap_remove`, as in the plain version. Another would index other
// patches, and so change which covered drawings are found.
//
// The maps only have the windows that have moved.
type Queue { places: Map<Size, Size> = Map(), windows: Map<Size, Size> = Map() }

fn Queue.place_of(self, window: Size) -> Size { @places.get(window) else window }

fn Queue.remove(edit self, window: Size, last_place: Size) {
  (place, last) = (@place_of(window), @windows.get(last_place) else last_place)
  @places[last] = place
  @windows[place] = last
}
