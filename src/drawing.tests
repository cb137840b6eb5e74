import ./sketches { art_of, point, raster, sketch }

test "clear margins are trimmed, and remembered" {
  drawing = Drawing.new(raster("..... ..... ..1.. .2.3. ....."), 0)
  expect art_of(drawing) == sketch(".1. 2.3")
  expect drawing.margin == point(1, 2) and drawing.painted == 3
}

test "any number can be the clear one" {
  expect art_of(Drawing.new(raster("77 7."), 7)) == sketch(".")
  expect Drawing.new(raster("77 77"), 7).painted == 0
}
