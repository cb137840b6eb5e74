// A drawing on clear cel, and the pixel-by-pixel check of how much of it a frame shows.
import ./picture { Color, Picture, Point, Side, origin }

pub type Percent = Int where 1 <= it <= 100

pub type Drawing {
  pub readonly art: Picture,   // The file's picture, without its clear margins.
  pub readonly margin: Point,  // Where the art was in the file's picture.
  pub readonly clear: Color,   // The number that means no paint.
  pub readonly painted: Size,  // How many pixels have paint.
  painted_by_row: List<Side>,
}
  claim @painted_by_row.size == @art.height and @painted == @painted_by_row.sum()
  claim every y, count in @painted_by_row { count == paint_in_row(@art, @clear, y) }

spec fn paint_in_row(art: Picture, clear: Color, y: Int) -> Int {
  range_list(0, art.width).count(x => art.color_at(x, y) != clear)
}

// How many painted pixels have the same color in the frame, with the art's top left corner at `at`.
// What's outside the frame counts as hidden.
pub spec fn Drawing.shown(self, frame: Picture, at: Point) -> Int {
  range_list(0, @art.height).sum(y => @shown_in_row(frame, at, y))
}

spec fn Drawing.shown_in_row(self, frame: Picture, at: Point, y: Int) -> Int {
  range_list(0, @art.width).count(x => @is_shown(frame, at, x, y))
}

spec fn Drawing.is_shown(self, frame: Picture, at: Point, x: Int, y: Int) -> Bool {
  color = @art.color_at(x, y) else return false
  color != @clear and frame.color_at(at.x + x, at.y + y) == color
}

pub fn Drawing.new(cel: Picture, clear: Color) -> Drawing {
  (margin, art) = trim(cel, clear)
  painted_by_row = List.filled_by(art.height, y => count_painted(art.row(y), clear))
  Drawing { art, margin, clear, painted: painted_by_row.sum(), painted_by_row }
}

// Returns how many pixels are shown, or none if that's less than the share.
pub simd fn Drawing.check(self, frame: Picture, at: Point, share: Percent) -> Size? {
  claim (result is none) == (100 * @shown(frame, at) < share * @painted)
  claim if result is some(count) { count == @shown(frame, at) }

  needed = (@painted * share).ceil_div(100)
  if @area_inside(frame, at) < needed { return none }

  var visible: Size = 0, unchecked = @painted
  for y in 0..@art.height {
    invariant visible == range_list(0, y).sum(row => @shown_in_row(frame, at, row))
    invariant unchecked == @painted_by_row[y..].sum() and visible + unchecked >= needed

    proof shown_within_paint(self, frame, at, y + 1)
    visible += @visible_in_row(frame, at, y)
    unchecked -= @painted_by_row[y]
    if visible + unchecked < needed { return none }
  }

  visible
}

// A repeating pattern suggests a great many placements, and most hang too far off the frame to
// pass.
fn Drawing.area_inside(self, frame: Picture, at: Point) -> Int {
  claim @shown(frame, at) <= result

  width = min(@art.width, frame.width - at.x) - max(0, -at.x)
  height = min(@art.height, frame.height - at.y) - max(0, -at.y)
  proof shown_within_area(self, frame, at, max(width, 0), @art.height)
  if width > 0 and height > 0 { width * height } else { 0 }
}

inline fn Drawing.visible_in_row(self, frame: Picture, at: Point, y: Int) -> Side {
  require 0 <= y < @art.height
  claim result == @shown_in_row(frame, at, y)

  (start, end) = @columns_inside(frame, at, y) else return 0
  (art, seen) = (@art.row(y)[start..end], frame.row(at.y + y)[at.x + start..at.x + end])
  prove every n in 0..@art.width + 1 {
    range_list(0, n).count(x => @is_shown(frame, at, x, y))
      == matches_before(art, seen, @clear, min(max(n, start), end) - start)
  }

  count_matches(art, seen, @clear)
}

// Returns the columns of the art's row y that land inside the frame, if any do.
pub inline fn Drawing.columns_inside(self, frame: Picture, at: Point, y: Int) -> (Int, Int)? {
  start = max(0, -at.x)
  end = min(@art.width, frame.width - at.x)
  if start < end and 0 <= at.y + y < frame.height { (start, end) } else { none }
}

inline fn count_matches(art: [Color], frame: [Color], clear: Color) -> Side {
  require art.size == frame.size, art.size < 1 << 31
  claim result == matches_before(art, frame, clear, art.size)

  var count: u32 = 0
  for x in 0..art.size { count += u32((art[x] == frame[x]) & (art[x] != clear)) }
  count
}

spec fn matches_before(art: [Color], frame: [Color], clear: Color, end: Int) -> Int {
  range_list(0, end).count(x => art.get(x) == frame.get(x) and art.get(x) != clear)
}

simd fn count_painted(row: [Color], clear: Color) -> Side { row.count(color => color != clear) }

// A cel is often as large as the frame and mostly clear, so only the part with paint is kept.
fn trim(cel: Picture, clear: Color) -> (Point, Picture) {
  var left: Int = cel.width, right = 0, top: Int = cel.height, bottom = 0
  for y in 0..cel.height {
    first = cel.row(y).find_where(color => color != clear) else continue
    last = cel.row(y).find_last_where(color => color != clear) else panic("the row has paint")
    (left, right) = (min(left, first), max(right, last + 1))
    (top, bottom) = (min(top, y), y + 1)
  }

  if bottom == 0 { return (origin, Picture { width: 0, height: 0, pixels: [] }) }

  corner = Point { x: left, y: top }
  (corner, cel.crop(corner, right - left, bottom - top))
}

// The rows that haven't been checked can't show more than their paint.
proof fn shown_within_paint(drawing: Drawing, frame: Picture, at: Point, checked: Int) {
  require 0 <= checked <= drawing.art.height
  claim drawing.shown(frame, at)
    <= range_list(0, checked).sum(y => drawing.shown_in_row(frame, at, y))
      + drawing.painted_by_row[checked..].sum()
  decreases drawing.art.height - checked

  if checked < drawing.art.height {
    prove drawing.shown_in_row(frame, at, checked)
      <= paint_in_row(drawing.art, drawing.clear, checked)
    shown_within_paint(drawing, frame, at, checked + 1)
  }
}

// If at most `width` columns are inside the frame, each row that's inside it shows at most that
// many.
proof fn shown_within_area(drawing: Drawing, frame: Picture, at: Point, width: Int, rows: Int) {
  require rows >= 0, width >= max(0, min(drawing.art.width, frame.width - at.x) - max(0, -at.x))
  claim range_list(0, rows).sum(y => drawing.shown_in_row(frame, at, y))
    <= width * max(0, min(rows, frame.height - at.y) - max(0, -at.y))

  if rows > 0 {
    prove every n in 0..drawing.art.width + 1 {
      range_list(0, n).count(x => drawing.is_shown(frame, at, x, rows - 1))
        <= max(0, min(n, frame.width - at.x) - max(0, -at.x))
    }

    shown_within_area(drawing, frame, at, width, rows - 1)
  }
}
