// Finds the patches in a frame, with a shortcut for its background.
//
// The hash slides down the frame until a patch places a drawing that fills most of it. Wherever the
// frame matches that drawing, it has just the patches that the drawing has, and those are known. So
// from there on, the hash only goes over the parts that differ.
import ./art { Art, Cells, Piece, cell_height }
import ./bitmap { Bitmap, word_width }
import ./drawing { Drawing }
import ./library { Library }
import ./patch_table { Hit }
import ./picture { Picture, Point }
import ./raster { Raster }

const band_height = 32

// A wrong guess only costs time, so a few cells are enough to go by.
const cells_to_sample = 24
const cells_to_look_at = 256
const guesses_for_each_band = 16

pub data Backdrop { drawing: Size, at: Point, shown: Bitmap }

pub spec fn Backdrop.is_true(self, library: Library, frame: Raster) -> Bool {
  @drawing < library.drawings.size
    and library.drawings[@drawing].art.is_shown_by(frame, @at, @shown)
}

// Returns every place where the frame shows an indexed patch, and the backdrop if it found one.
pub fn search(library: Library, frame: Raster) -> (List<Hit>, Backdrop?) {
  claim library.table.are_hits(frame, result.0)
  claim if result.1 is some(backdrop) { backdrop.is_true(library, frame) }

  table = library.table
  if not table.has_small_patches() { return (table.search(frame), none) }

  nothing = Bitmap.empty()
  var hits = List<Hit>()
  for top in 0..frame.height by band_height {
    earlier = hits.size
    table.search_rows(frame, top, top + band_height, nothing, edit hits)
    (drawing, at) = guess(library, frame, hits[earlier..]) else continue
    shown = library.drawings[drawing].art.shown(frame, at)
    table.search_rows(frame, top + band_height, frame.height, shown, edit hits)

    hits.retain(hit => not shown.has_square(hit.at, table.size))
    backdrop = Backdrop { drawing, at, shown }
    backdrop.add_hits(library, edit hits, proof_only(frame))
    return (hits, backdrop)
  }

  (hits, none)
}

// Adds those of the drawing's patches that the frame shows.
fn Backdrop.add_hits(self, library: Library, edit hits: List<Hit>, frame: ProofOnly<Raster>) {
  proved require @is_true(library, frame) and library.table.are_hits(frame, hits)
  claim library.table.are_hits(frame, hits)

  for hit in library.patches_in[@drawing] {
    place = @at.plus(hit.at)
    if not @shown.has_square(place, library.table.size) { continue }
    proof shown_patch_is_in_frame(
      library.drawings[@drawing],
      frame,
      self,
      library.table.patches[hit.patch],
      place,
    )
    hits.push(Hit { patch: hit.patch, at: place })
  }
}

proof fn shown_patch_is_in_frame(
  drawing: Drawing,
  frame: Raster,
  backdrop: Backdrop,
  patch: Picture,
  place: Point,
) {
  require drawing.art.is_shown_by(frame, backdrop.at, backdrop.shown)
  require drawing.paints(patch, place.x - backdrop.at.x, place.y - backdrop.at.y),
    backdrop.shown.holds_all(place, patch.width, patch.height)
  claim frame.has_patch(patch, place)

  prove every y in 0..patch.height {
    every x in 0..patch.width {
      frame.pixel(place.x + x, place.y + y) == patch.color_at(x, y)
    }
  } by {
    prove backdrop.shown.holds(place.x + x, place.y + y)
  }
}

fn guess(library: Library, frame: Raster, hits: [Hit]) -> (Size, Point)? {
  half = frame.width * frame.height / 2
  var guesses = 0
  for hit in hits {
    for spot in library.chosen_at[hit.patch] {
      (drawing, at) = (library.drawings[spot.drawing], hit.at.minus(spot.at))
      if drawing.painted < half or drawing.area_inside(frame, at) < half { continue }
      if looks_right(drawing.art, frame, at) { return (spot.drawing, at) }
      guesses += 1
      if guesses == guesses_for_each_band { return none }
    }
  }

  none
}

// Whether the frame shows most of a sample of the art's cells in full. Flat ones prove nothing.
fn looks_right(art: Art, frame: Raster, at: Point) -> Bool {
  inside = art.cells_inside(frame, at)
  (columns, rows) = (inside.end_column - inside.first_column, inside.end_row - inside.first_row)
  var sampled = 0, right = 0
  for step in 0..min(cells_to_look_at, columns * rows) {
    // Large odd strides scatter the sample.
    (column, row) =
      (inside.first_column + step * 7919 % columns, inside.first_row + step * 6277 % rows)
    (x, y) = (at.x + word_width * column, at.y + cell_height * row)
    if not (0 <= x <= frame.width - word_width and 0 <= y <= frame.height - cell_height) {
      continue
    }

    pieces = art.cell(column, row)
    if pieces is [] or pieces is [Piece { paint: :flat(_), .. }] { continue }
    cell = Cells { first_column: column, end_column: column + 1, first_row: row, end_row: row + 1 }

    sampled += 1
    right += Int(art.count_shown(frame, at, cell) == pieces.sum(piece => art.area_of(piece.mask)))
    if sampled == cells_to_sample { break }
  }

  2 * right > sampled
}
