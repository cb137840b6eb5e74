// A drawing on clear cel, and the pixel-by-pixel check of how much of it a frame shows.
import ./picture { Color, Picture, Point, Side, origin }

pub type Percent = Int where 1 <= it <= 100

pub type Drawing {
  pub readonly art: Picture,   // The file's picture, without its clear margins.
  pub readonly margin: Point,  // Where the art was in the file's picture.
  pub readonly clear: Color,   // The number that means no paint.
  pub readonly painted: Size,  // How many pixels have paint.
  painted_by_row: List<Side>,
}

pub fn Drawing.new(cel: Picture, clear: Color) -> Drawing {
  (margin, art) = trim(cel, clear)
  painted_by_row = List.filled_by(art.height, y => count_painted(art.row(y), clear))
  Drawing { art, margin, clear, painted: painted_by_row.sum(), painted_by_row }
}

// Returns how many painted pixels have the same color in the frame, with the art's top left corner
// at `at`. Returns none if that's less than the share. What's outside the frame counts as hidden.
pub simd fn Drawing.check(self, frame: Picture, at: Point, share: Percent) -> Size? {
  needed = (@painted * share).ceil_div(100)
  if @area_inside(frame, at) < needed { return none }

  var visible: Size = 0, unchecked = @painted
  for y in 0..@art.height {
    visible += @visible_in_row(frame, at, y)
    unchecked -= @painted_by_row[y]
    if visible + unchecked < needed { return none }
  }

  visible
}

// A repeating pattern suggests a great many placements, and most hang too far off the frame to
// pass.
fn Drawing.area_inside(self, frame: Picture, at: Point) -> Int {
  width = min(@art.width, frame.width - at.x) - max(0, -at.x)
  height = min(@art.height, frame.height - at.y) - max(0, -at.y)
  if width > 0 and height > 0 { width * height } else { 0 }
}

inline fn Drawing.visible_in_row(self, frame: Picture, at: Point, y: Int) -> Side {
  (start, end) = @columns_inside(frame, at, y) else return 0
  count_matches(@art.row(y)[start..end], frame.row(at.y + y)[at.x + start..at.x + end], @clear)
}

// Returns the columns of the art's row y that land inside the frame, if any do.
pub inline fn Drawing.columns_inside(self, frame: Picture, at: Point, y: Int) -> (Int, Int)? {
  start = max(0, -at.x)
  end = min(@art.width, frame.width - at.x)
  if start < end and 0 <= at.y + y < frame.height { (start, end) } else { none }
}

inline fn count_matches(art: [Color], frame: [Color], clear: Color) -> Side {
  require art.size == frame.size, art.size < 1 << 31

  var count: u32 = 0
  for x in 0..art.size { count += u32((art[x] == frame[x]) & (art[x] != clear)) }
  count
}

simd fn count_painted(row: [Color], clear: Color) -> Side { row.count(color => color != clear) }

// A cel is often as large as the frame and mostly clear, so only the part with paint is kept.
fn trim(cel: Picture, clear: Color) -> (Point, Picture) {
  var left: Int = cel.width, right = 0, top: Int = cel.height, bottom = 0
  for y in 0..cel.height {
    first = cel.row(y).find_where(color => color != clear) else continue
    last = cel.row(y).find_last_where(color => color != clear) else panic("the row has paint")
    (left, right) = (min(left, first), max(right, last + 1))
    (top, bottom) = (min(top, y), y + 1)
  }

  if bottom == 0 { return (origin, Picture { width: 0, height: 0, pixels: [] }) }

  corner = Point { x: left, y: top }
  (corner, cel.crop(corner, right - left, bottom - top))
}
