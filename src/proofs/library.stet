// Why a window that a survey chose makes a patch that isn't flat, and that its drawing paints.
part of library

spec fn lacks(patch: Picture, color: Color) -> Bool {
  opaque
  every y in 0..patch.height {
    every x in 0..patch.width { patch.color_at(x, y) != color }
  }
}

spec fn is_chosen(drawing: Drawing, patch: Picture, at: Point, size: Int) -> Bool {
  is_detailed(patch, size) and lacks(patch, drawing.clear) and drawing.paints(patch, at.x, at.y)
}

spec fn are_chosen(drawing: Drawing, patches: [Picture], corners: [Point], size: Int) -> Bool {
  patches.size == corners.size
    and every i, at in corners { is_chosen(drawing, patches[i], at, size) }
}

pub proof fn flat_alike(picture: Raster, patch: Picture, at: Point, size: Int) {
  require patch.width == size, patch.height == size, size > 0, picture.has_patch(patch, at)
  claim patch.is_flat_at(origin, size) == picture.is_flat_at(at.x, at.y, size)
}

proof fn usable_window_is_patch(cel: Raster, clear: Color, patch: Picture, at: Point, size: Int) {
  require patch.width == size,
    patch.height == size,
    size > 0,
    cel.has_patch(patch, at),
    is_usable(cel, clear, at.x, at.y, size)
  claim is_detailed(patch, size) and lacks(patch, clear)

  flat_alike(cel, patch, at, size)
}

proof fn patch_is_painted(drawing: Drawing, cel: Raster, patch: Picture, at: Point) {
  require drawing.art.is_unpacked_as(cel, drawing.clear),
    cel.has_patch(patch, at),
    lacks(patch, drawing.clear)
  claim drawing.paints(patch, at.x, at.y)
}
