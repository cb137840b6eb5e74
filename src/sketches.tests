// Ways for tests to make pictures.
import random
import ./picture { Color, Picture, Point }

pub fn point(x: Int, y: Int) -> Point { Point { x, y } }

// Reads rows of digits with spaces between them, as in "12. 345". A period is 0.
pub fn sketch(text: Str) -> Picture {
  rows = text.words().list()
  pixels = rows.flat_map(row => row.bytes.map(c => if c == '.' { 0 } else { Color(c - '0') }))
  Picture { width: rows[0].size, height: rows.size, pixels }
}

// Gives each pixel a random color below `colors`.
pub fn speckled(edit rng: random.Rng, width: Int, height: Int, colors: Int) -> Picture {
  Picture { width, height, pixels: List.filled_by(width * height, _ => Color(rng.below(colors))) }
}

// Returns none outside the picture.
pub fn color_at(picture: Picture, x: Int, y: Int) -> Color? {
  if not (0 <= x < picture.width and 0 <= y < picture.height) { return none }
  picture.pixels[y * picture.width + x]
}

// Counts the cel's pixels, other than 0, that the frame shows.
pub fn plain_visible(cel: Picture, frame: Picture, at: Point) -> Int {
  var count = 0
  for i, color in cel.pixels {
    seen = color_at(frame, at.x + i % cel.width, at.y + i / cel.width)
    if color != 0 and seen == color { count += 1 }
  }

  count
}
