// What the color maps hold, and why laying a layer's stamps on them counts what the frame shows.
part of color_maps

spec fn color_in(frame: Raster, color: Color, area: Rect) -> Int {
  area.count((x, y) => frame.pixel(x, y) == color)
}

spec fn strips_across(frame: Raster) -> Int { (frame.width + 63) / word_width + 2 }

spec fn are_numbered(numbers: [u32?], maps: [ColorMap]) -> Bool {
  every color in 0..numbers.size {
    if numbers[color] is some(number) { number < maps.size and maps[Int(number)].color == color }
  }
}

// No two colors share a strip.
spec fn are_laid_out(frame: Raster, maps: [ColorMap], strips: Int) -> Bool {
  every j in 0..maps.size {
    maps[j].first_strip + strips_across(frame) <= strips and every i in 0..j {
      maps[i].first_strip + strips_across(frame) <= maps[j].first_strip
    }
  }
}

spec fn ColorMaps.has_map(self, color: Color, number: Int) -> Bool {
  0 <= number < @maps.size
    and @maps[number].color == color
    and @numbers.get(Int(color)) is some(some(known))
    and known == number
}

spec fn Strip.is_true(self, frame: Raster, color: Color, column: Int, words: [u64]) -> Bool {
  opaque
  x = word_width * column
  @top <= @bottom
    and @start + @bottom - @top <= words.size
    and @count == color_in(frame, color, rect(x, x + word_width, @top, @bottom))
    and every y in @top..@bottom { frame.maps_to(color, x, y, words[@start + y - @top]) }
}

spec fn are_strips_true(
  frame: Raster,
  color: Color,
  first: Int,
  strips: [Strip],
  words: [u64],
) -> Bool {
  opaque
  0 <= first
    and first + strips_across(frame) <= strips.size
    and every i in first..first + strips_across(frame) {
      strips[i].is_true(frame, color, i - first - 1, words)
    }
}

// They're side by side from this column on, and have these rows.
spec fn are_ready(
  frame: Raster,
  color: Color,
  strips: [Strip],
  words: [u64],
  column: Int,
  top: Int,
  bottom: Int,
) -> Bool {
  every i in 0..strips.size {
    strips[i].is_true(frame, color, column + i, words)
      and strips[i].top <= top
      and bottom <= strips[i].bottom
  }
}

proof fn words_count_color(frame: Raster, color: Color, left: Int, top: Int, words: [u64]) {
  require every r in 0..words.size { frame.maps_to(color, left, top + r, words[r]) }
  claim ones_in(words)
    == color_in(frame, color, rect(left, left + word_width, top, top + words.size))

  counting.column_counts(words, left, top, (x, y) => frame.pixel(x, y) == color)
}

proof fn strip_bounds_area(
  frame: Raster,
  color: Color,
  strip: Strip,
  words: [u64],
  column: Int,
  area: Rect,
) {
  spec whole = rect(word_width * column, word_width * column + word_width, strip.top, strip.bottom)

  require strip.is_true(frame, color, column, words),
    whole.left <= area.left,
    area.right <= whole.right,
    whole.top <= area.top,
    area.bottom <= whole.bottom

  claim color_in(frame, color, area) <= strip.count

  counting.moves_into(
    area,
    (x, y) => frame.pixel(x, y) == color,
    0,
    0,
    whole,
    (x, y) => frame.pixel(x, y) == color,
  )
}

proof fn strips_bound_area(
  frame: Raster,
  color: Color,
  strips: [Strip],
  words: [u64],
  column: Int,
  area: Rect,
) {
  require strips.size > 0, are_ready(frame, color, strips, words, column, area.top, area.bottom)
  require word_width * column <= area.left <= area.right <= word_width * (column + strips.size)
  decreases strips.size
  claim color_in(frame, color, area) <= strips.sum(strip => strip.count)

  last = strips.size - 1
  middle = word_width * (column + last)
  if middle <= area.left {
    strip_bounds_area(frame, color, strips[last], words, column + last, area)
  } else if area.right <= middle {
    strips_bound_area(frame, color, strips[..last], words, column, area)
  } else {
    counting.split_at_x(area, middle, (x, y) => frame.pixel(x, y) == color)
    strips_bound_area(frame, color, strips[..last], words, column, Rect { ..area, right: middle })
    strip_bounds_area(frame, color, strips[last], words, column + last, Rect {
      ..area,
      left: middle,
    })
  }
}

spec fn Area.pixels(self) -> Rect { rect(@left, @right, @top, @bottom) }

spec fn Area.takes_in(self, other: Rect) -> Bool {
  @left <= other.left and other.right <= @right and @top <= other.top and other.bottom <= @bottom
}

spec fn Area.is_in(self, frame: Raster) -> Bool {
  0 <= @left < @right <= frame.width and 0 <= @top < @bottom <= frame.height
}

spec fn are_regions_true(frame: Raster, color: Color, regions: [Region]) -> Bool {
  opaque
  every region in regions {
    region.area.is_in(frame)
      and (region.count is not some(count) or color_in(frame, color, region.area.pixels()) <= count)
  }
}

spec fn area_of(numbers: [u32?], maps: [ColorMap], color: Int, region: Int) -> Area? {
  number = try (try numbers.get(color))
  (try (try maps.get(Int(number))).regions.get(region)).area
}

spec fn keeps_regions(
  numbers: [u32?],
  maps: [ColorMap],
  later_numbers: [u32?],
  later_maps: [ColorMap],
) -> Bool {
  opaque
  every color: Color {
    every region: u32 {
      if area_of(numbers, maps, color, region) is some(area) {
        area_of(later_numbers, later_maps, color, region) is some(later)
          and later.takes_in(area.pixels())
      }
    }
  }
}

spec fn ColorMaps.has_same_regions(self, before: ColorMaps) -> Bool {
  @frame == before.frame and every color: Color {
    every region: u32 {
      area_of(@numbers, @maps, color, region) == area_of(before.numbers, before.maps, color, region)
    }
  }
}

pub proof fn regions_only_grow(before: ColorMaps, after: ColorMaps, color: Color, region: u32) {
  require after.keeps(before)
  claim before.pixels_in(color, region) <= after.pixels_in(color, region)

  frame = before.frame
  if area_of(before.numbers, before.maps, color, region) is some(area)
      and area_of(after.numbers, after.maps, color, region) is some(later) {
    counting.moves_into(
      area.pixels(),
      (x, y) => frame.pixel(x, y) == color,
      0,
      0,
      later.pixels(),
      (x, y) => frame.pixel(x, y) == color,
    )
  }
}

spec fn reach_of(frame: Raster, layer: Layer, least: Point, greatest: Point) -> Rect {
  area = layer.cells.area()
  rect(
    max(0, least.x + area.left),
    min(frame.width, greatest.x + area.right),
    max(0, least.y + area.top),
    min(frame.height, greatest.y + area.bottom),
  )
}

// A layer can't show more pixels than the frame has of its color in a region that covers it.
pub proof fn region_bounds_layer(
  maps: ColorMaps,
  region: u32?,
  art: Art,
  layer: Layer,
  least: Point,
  greatest: Point,
  at: Point,
) {
  require layer.is_of(art),
    maps.covers(region, layer, least, greatest),
    at.is_between(least, greatest)
  claim color_shown_in(art, layer.color, maps.frame, at, art.area())
    <= if region is some(number) { maps.pixels_in(layer.color, number) } else { 0 }

  (frame, color) = (maps.frame, layer.color)
  layers.layer_is_boxed(art, layer)
  if region is some(number) and area_of(maps.numbers, maps.maps, color, number) is some(area) {
    shown_is_in_frame(art, color, frame, at, art.area(), area.pixels())
  }
}

proof fn shown_is_in_frame(
  art: Art,
  color: Color,
  frame: Raster,
  at: Point,
  area: Rect,
  place: Rect,
) {
  require every y in area.top..area.bottom {
    every x in area.left..area.right {
      if art.is_flat_color(color, x, y) and art.shows(frame, at, x, y) {
        place.has(at.x + x, at.y + y)
      }
    }
  }

  claim color_shown_in(art, color, frame, at, area) <= color_in(frame, color, place)

  counting.moves_into(
    area,
    (x, y) => art.is_flat_color(color, x, y) and art.shows(frame, at, x, y),
    at.x,
    at.y,
    place,
    (x, y) => frame.pixel(x, y) == color,
  )
}

proof fn only_shown_within(
  art: Art,
  layer: Layer,
  frame: Raster,
  at: Point,
  inside: Cells,
  common: Cells?,
) {
  require layer.is_of(art),
    art.only_shows_in(frame, at, inside.area()),
    common == layer.cells.within(inside)
  claim color_shown_in(art, layer.color, frame, at, art.area())
    == if common is some(cells) {
      color_shown_in(art, layer.color, frame, at, cells.area())
    } else {
      0
    }

  color = layer.color
  if common is some(cells) {
    counting.same_pixels(
      art.area(),
      (x, y) => art.is_flat_color(color, x, y) and art.shows(frame, at, x, y),
      cells.area(),
      (x, y) => art.is_flat_color(color, x, y) and art.shows(frame, at, x, y),
    )
  } else {
    counting.none_pass(
      art.area(),
      (x, y) => art.is_flat_color(color, x, y) and art.shows(frame, at, x, y),
    )
  }
}

proof fn no_color_shown(
  art: Art,
  color: Color,
  frame: Raster,
  at: Point,
  first_column: Int,
  end_column: Int,
  first_row: Int,
  end_row: Int,
) {
  spec area = rect_of_cells(first_column, end_column, first_row, end_row)

  require every column in first_column..end_column {
    every row in first_row..end_row { not art.has_flat_piece(color, column, row) }
  }

  claim color_shown_in(art, color, frame, at, area) == 0

  counting.none_pass(area, (x, y) => art.is_flat_color(color, x, y) and art.shows(frame, at, x, y))
}

// So the totals never wrap.
proof fn shown_fits(art: Art, color: Color, frame: Raster, at: Point, area: Rect) {
  claim color_shown_in(art, color, frame, at, area) < 1 << 62

  largest = rect(0, (1 << 31) - 1, 0, (1 << 31) - 1)
  shown_is_in_frame(art, color, frame, at, area, largest)
}

spec fn sum_of(totals: Mask) -> Int {
  totals[0] + totals[1] + totals[2] + totals[3] + totals[4] + totals[5] + totals[6] + totals[7]
}

proof fn ones_of_eight(words: Mask) {
  claim ones_in(words)
    == words[0].count_ones()
      + words[1].count_ones()
      + words[2].count_ones()
      + words[3].count_ones()
      + words[4].count_ones()
      + words[5].count_ones()
      + words[6].count_ones()
      + words[7].count_ones()
}

// Some rows of one column of a layer's cells, laid on a frame.
spec data Stack {
  art: Art,
  color: Color,
  frame: Raster,
  at: Point,
  column: Int,
  first_row: Int,
  end_row: Int,
}

spec fn Stack.shown_above(self, row: Int) -> Int {
  color_shown_in(@art, @color, @frame, @at, rect_of_cells(@column, @column + 1, @first_row, row))
}

spec fn Stack.has_stamps(self, stamps: [Stamp]) -> Bool {
  are_stamps(@art, @color, @column, @first_row, @end_row, stamps)
}

spec fn Stack.row_after(self, stamps: [Stamp], done: Int) -> Int {
  if 0 < done <= stamps.size { stamps[done - 1].row + 1 } else { @first_row }
}

// It straddles two columns of the frame's words, which are sides 0 and 1.
spec fn Stack.has_words(self, side: Int, words: [u64]) -> Bool {
  opaque
  left = word_width * (@at.x.floor_div(word_width) + @column + side)
  words.size == cell_height * (@end_row - @first_row) and every r in 0..words.size {
    @frame.maps_to(@color, left, @at.y + cell_height * @first_row + r, words[r])
  }
}

proof fn stack_is_next(stack: Stack, first_column: Int) {
  spec before = rect_of_cells(first_column, stack.column, stack.first_row, stack.end_row)
  spec area = rect_of_cells(first_column, stack.column + 1, stack.first_row, stack.end_row)
  spec total = color_shown_in(stack.art, stack.color, stack.frame, stack.at, area)

  require first_column <= stack.column

  claim total < 1 << 62
    and total
      == color_shown_in(stack.art, stack.color, stack.frame, stack.at, before)
        + stack.shown_above(stack.end_row)

  (art, color, frame, at) = (stack.art, stack.color, stack.frame, stack.at)
  shown_fits(art, color, frame, at, area)
  counting.split_at_x(
    area,
    before.right,
    (x, y) => art.is_flat_color(color, x, y) and art.shows(frame, at, x, y),
  )
}

proof fn stack_is_in_strips(stack: Stack, left: Strip, right: Strip, words: [u64]) {
  spec column = stack.at.x.floor_div(word_width) + stack.column
  spec place = rect(
    word_width * column,
    word_width * (column + 2),
    stack.at.y + cell_height * stack.first_row,
    stack.at.y + cell_height * stack.end_row,
  )

  require left.is_true(stack.frame, stack.color, column, words),
    right.is_true(stack.frame, stack.color, column + 1, words)
  require max(left.top, right.top) <= place.top, place.bottom <= min(left.bottom, right.bottom)

  claim stack.shown_above(stack.end_row) <= left.count + right.count

  shown_is_in_frame(
    stack.art,
    stack.color,
    stack.frame,
    stack.at,
    rect_of_cells(stack.column, stack.column + 1, stack.first_row, stack.end_row),
    place,
  )
  strips_bound_area(stack.frame, stack.color, [left, right], words, column, place)
}

proof fn stack_splits(stack: Stack, middle: Int, last: Int) {
  require stack.first_row <= middle <= last
  claim stack.shown_above(last)
    == stack.shown_above(middle) + color_shown_in(
      stack.art,
      stack.color,
      stack.frame,
      stack.at,
      rect_of_cells(stack.column, stack.column + 1, middle, last),
    )

  (art, color, frame, at) = (stack.art, stack.color, stack.frame, stack.at)
  counting.split_at_y(
    rect_of_cells(stack.column, stack.column + 1, stack.first_row, last),
    cell_height * middle,
    (x, y) => art.is_flat_color(color, x, y) and art.shows(frame, at, x, y),
  )
}

proof fn nothing_between_stamps(stack: Stack, stamps: [Stamp], done: Int) {
  require 0 <= done <= stamps.size, stack.has_stamps(stamps), stack.first_row <= stack.end_row

  spec next = if done < stamps.size { Int(stamps[done].row) } else { stack.end_row }
  claim stack.shown_above(next) == stack.shown_above(stack.row_after(stamps, done))

  no_color_shown(
    stack.art,
    stack.color,
    stack.frame,
    stack.at,
    stack.column,
    stack.column + 1,
    stack.row_after(stamps, done),
    next,
  )
  stack_splits(stack, stack.row_after(stamps, done), next)
}

proof fn stamp_is_counted(
  stack: Stack,
  stamps: [Stamp],
  done: Int,
  left: [u64],
  right: [u64],
  found: Mask,
) {
  require 0 <= done < stamps.size,
    stack.has_stamps(stamps),
    stack.has_words(0, left),
    stack.has_words(1, right)

  spec row = Int(stamps[done].row)
  spec top = cell_height * (row - stack.first_row)
  spec shift = stack.at.x.floor_mod(word_width)

  require stamps[done].mask < stack.art.packed.masks.size,
    0 <= top,
    top + cell_height <= min(left.size, right.size)

  spec mask = stack.art.packed.masks[Int(stamps[done].mask)]

  require every r in 0..cell_height {
    every k in 0..word_width {
      has_bit(found[r], k)
        == (has_bit(mask[r], k)
          and (has_bit(left[top + r], k + shift)
            or has_bit(right[top + r], k + shift - word_width)))
    }
  }

  claim stack.shown_above(row + 1)
    == stack.shown_above(stack.row_after(stamps, done)) + ones_in(found)
  claim stack.shown_above(row + 1) <= stack.shown_above(stack.end_row)

  (art, color, frame, at, start) =
    (stack.art, stack.color, stack.frame, stack.at, word_width * stack.column)

  counting.column_counts(
    found,
    start,
    cell_height * row,
    (x, y) => art.is_flat_color(color, x, y) and art.shows(frame, at, x, y),
  )
  nothing_between_stamps(stack, stamps, done)
  stack_splits(stack, row, row + 1)
  stack_splits(stack, row + 1, stack.end_row)
}
