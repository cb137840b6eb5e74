// Which of a frame's pixels are accounted for by the drawings that have been accepted so far.
import ./drawing { Drawing }
import ./picture { Color, Picture, Point }
import ./rolling { PatchSize }

pub type Coverage { frame: read Picture, is_taken: List<Bool> }

pub fn Coverage.new(frame: Picture) -> Coverage {
  Coverage { frame, is_taken: List.filled(frame.pixels.size, false) }
}

// Takes the pixels where the frame shows the drawing.
pub fn Coverage.add(edit self, drawing: Drawing, at: Point) {
  for y in 0..drawing.art.height {
    (start, end) = drawing.columns_inside(@frame, at, y) else continue
    first = @index(at.x + start, at.y + y)
    last = first + end - start
    art = drawing.art.row(y)[start..end]
    take_matches(edit @is_taken[first..last], art, @frame.pixels[first..last], drawing.clear)
  }
}

// Whether a square, which has to be inside the frame, has a pixel that isn't taken.
pub fn Coverage.has_free_in_square(self, at: Point, size: PatchSize) -> Bool {
  for y in at.y..at.y + size {
    if @is_taken[@index(at.x, y)..@index(at.x + size, y)].has(false) { return true }
  }

  false
}

// Whether a drawing, which has to be inside the frame, paints a pixel that isn't taken.
pub fn Coverage.has_free_under(self, drawing: Drawing, at: Point) -> Bool {
  for y in 0..drawing.art.height {
    for x, color in drawing.art.row(y) {
      if color != drawing.clear and not @is_taken[@index(at.x + x, at.y + y)] { return true }
    }
  }

  false
}

inline fn Coverage.index(self, x: Int, y: Int) -> Int { y * @frame.width + x }

simd fn take_matches(edit is_taken: [Bool], art: [Color], frame: [Color], clear: Color) {
  require art.size == is_taken.size, frame.size == is_taken.size

  for x in 0..art.size { is_taken[x] |= (art[x] == frame[x]) & (art[x] != clear) }
}
