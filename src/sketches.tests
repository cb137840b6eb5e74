// Ways for tests to make pictures.
import random
import ./bitmap { Bitmap }
import ./drawing { Drawing, Percent }
import ./library { Library }
import ./picture { Color, Picture, Point, origin }
import ./patch_table { Hit }
import ./placements { Candidates, Placement }
import ./raster { Raster }

pub fn point(x: Int, y: Int) -> Point { Point { x, y } }

// Reads rows of digits with spaces between them, as in "12. 345". A period is 0.
pub fn sketch(text: Str) -> Picture {
  rows = text.words().list()
  pixels = rows.flat_map(row => row.bytes.map(c => if c == '.' { 0 } else { Color(c - '0') }))
  Picture { width: rows[0].size, height: rows.size, pixels }
}

// Gives each pixel a random color below `colors`.
pub fn speckled(edit rng: random.Rng, width: Int, height: Int, colors: Int) -> Picture {
  Picture { width, height, pixels: List.filled_by(width * height, _ => Color(rng.below(colors))) }
}

// Returns a picture whose colors count up from the first, in reading order.
pub fn counted(first: Int, width: Int, height: Int) -> Picture {
  Picture { width, height, pixels: List.filled_by(width * height, i => Color(first + i)) }
}

// Returns none outside the picture.
pub fn color_at(picture: Picture, x: Int, y: Int) -> Color? {
  if not (0 <= x < picture.width and 0 <= y < picture.height) { return none }
  picture.pixels[y * picture.width + x]
}

// Returns the pixels of the frame that match the cel. Its zeros are clear.
pub fn pixels_shown(cel: Picture, frame: Picture, at: Point) -> List<Point> {
  var shown = List<Point>()
  for i, color in cel.pixels {
    pixel = at.plus(point(i % cel.width, i / cel.width))
    if color != 0 and color_at(frame, pixel.x, pixel.y) == color { shown.push(pixel) }
  }

  shown
}

// Lays the cel on the frame. Its zeros are clear.
pub fn paint(edit frame: Picture, cel: Picture, at: Point) {
  var pixels = frame.pixels
  for i, color in cel.pixels {
    (x, y) = (at.x + i % cel.width, at.y + i / cel.width)
    if color != 0 and color_at(frame, x, y) is not none { pixels[y * frame.width + x] = color }
  }

  frame = Picture { ..frame, pixels }
}

// Lays each cel at its x and y, from the back to the front.
pub fn laid(take frame: Picture, cels: [(Picture, Int, Int)]) -> Picture {
  for (cel, x, y) in cels { paint(edit frame, cel, point(x, y)) }
  frame
}

// Indexes the cels by patches of 2 by 2.
pub fn library_of(cels: [Picture], patch_count: Int = 16) -> Library {
  Library.new(cels.map(cel => Drawing.new(Raster.of(cel), 0)), 2, patch_count)
}

// Makes a few small cels, most of them slight variations of the first, and a frame in which some of
// them overlap each other and the edges. With so few colors, chance matches and ties are common.
pub fn crowded_scene(seed: u64) -> (List<Picture>, Picture) {
  var rng = random.new(seed)
  first = speckled(edit rng, 3 + rng.below(4), 3 + rng.below(3), 5)
  var cels: List<Picture> = [first, speckled(edit rng, 4, 4, 4)]
  for _ in 0..3 {
    var variation = first
    paint(edit variation, speckled(edit rng, 2, 1, 5), point(rng.below(5), rng.below(4)))
    cels.push(variation)
  }

  var frame = speckled(edit rng, 14, 9, 1 + rng.below(4))
  for _ in 0..1 + rng.below(5) {
    paint(edit frame, cels[rng.below(cels.size)], point(rng.below(14) - 2, rng.below(9) - 2))
  }

  (cels, frame)
}

// Returns cels with clear margins, and frames of which some are held, and some have colors
// over 255.
pub fn any_cut(edit rng: random.Rng, clear: Color) -> (List<Picture>, List<Picture>) {
  (arts, first) = crowded_scene(u64(rng.below(1 << 40)))
  var cels = arts.map(art => {
    var cel = blank(art.width + 3, art.height + 3)
    paint(edit cel, art, point(rng.below(4), rng.below(4)))
    cel
  })

  cels[1] = widened(cels[1])
  var frames = List<Picture>(), frame = copy first
  for _ in 0..24 {
    if rng.below(4) == 0 { frame = copy first }
    if rng.below(2) == 0 {
      paint(edit frame, cels[rng.below(cels.size)], point(rng.below(14) - 4, rng.below(9) - 4))
    }

    frames.push(with_clear(frame, clear))
  }

  (cels.map(cel => with_clear(cel, clear)), frames)
}

// No figure has this color.
pub const backing: Color = 20

// Makes look-alike poses of different sizes, and a frame that shows just one of them. The frame's
// edges may hide some of it, and so may a cover of the backing's color.
pub fn lone_figure(seed: u64) -> (List<Picture>, Picture) {
  var rng = random.new(seed)
  body = speckled(edit rng, 7, 10, 3 + rng.below(10))
  cels = List.filled_by(4, _ => {
    var pose = crop(body, origin, 4 + rng.below(4), 3 + rng.below(8))
    paint(edit pose, speckled(edit rng, 2, 1, 9), point(rng.below(6), rng.below(5)))
    pose
  })

  var frame = blank(12, 10, backing)
  paint(edit frame, cels[rng.below(cels.size)], point(rng.below(10) - 1, rng.below(9) - 1))
  paint(edit frame, blank(rng.below(6), rng.below(6), backing), point(rng.below(12), rng.below(10)))
  (cels, frame)
}

// Makes a background that's too wide for the frame, a shorter one with the same sky and ground, and
// a figure. The frame shows the first, the figure, and a scrap of the second as a cover. Returns
// the first's place too.
pub fn panned_scene(seed: u64) -> (List<Picture>, Picture, Point) {
  var rng = random.new(seed)
  var house = origin
  backgrounds = [32 + rng.below(32), 16].map(width => {
    var background = blank(width, 8, 1)
    paint(edit background, blank(width, 2, 2), point(0, 6))
    for _ in 0..width / 6 {
      house = point(rng.below(width - 2), rng.below(4))
      paint(edit background, speckled(edit rng, 3, 3, 9), house)
    }

    background
  })

  (figure, at) = (speckled(edit rng, 3, 4, 12), point(-rng.below(backgrounds[0].width - 15), 0))
  var frame = blank(16, 8)
  paint(edit frame, backgrounds[0], at)
  paint(edit frame, figure, point(rng.below(16), rng.below(7)))
  paint(edit frame, crop(backgrounds[1], house, 3, 2), house.plus(point(rng.below(3), 0)))
  (backgrounds + [figure], frame, at)
}

// A frame that shows a figure on a background, which is the first of the cels.
pub data Shot { cels: List<Picture>, frame: Picture, pan: Point, figure: Size, at: Point }

// Makes poses that each add a prop to one body, and a frame that shows all of one. The props have
// the ground's colors, so several poses may give the same frame. The background may be long, and
// the figure may hide most of it.
pub fn posed_shot(seed: u64) -> Shot {
  var rng = random.new(seed)
  body = counted(10, 2 + rng.below(9), 2 + rng.below(8))
  var frame = blank(body.width + 4, body.height + 4)
  var background = blank(frame.width * (1 + rng.below(3)), frame.height, 1)
  paint(
    edit background,
    speckled(edit rng, background.width, frame.height, 2 + rng.below(2)),
    origin,
  )
  paint(edit background, counted(100, background.width, 2), origin)
  poses = List.filled_by(4, _ => {
    var pose = blank(body.width + 2, body.height + 2)
    corner = point(rng.below(pose.width), rng.below(pose.height))
    paint(edit pose, blank(3, 3, 1), corner)
    paint(edit pose, speckled(edit rng, 3, 3, 1 + rng.below(4)), corner)
    paint(edit pose, body, origin)
    pose
  })

  pan = point(-rng.below(1 + background.width - frame.width), 0)
  (figure, at) = (rng.below(4), point(rng.below(3), 2))
  paint(edit frame, background, pan)
  paint(edit frame, poses[figure], at)
  Shot { cels: [background] + poses, frame, pan, figure: 1 + figure, at }
}

// Makes a figure, smaller poses of it, and a character who stands in front of it and has some of
// its colors.
pub fn crossing_shot(seed: u64) -> Shot {
  var rng = random.new(seed)
  (figure, at) = (counted(10, 8 + rng.below(5), 3), point(1, 2))
  var frame = blank(20, 6), background = blank(20 * (1 + rng.below(3)), 6, 1)
  paint(edit background, counted(200, background.width, 2), origin)
  paint(edit frame, background, origin)
  paint(edit frame, figure, at)

  front_at = point(3 + rng.below(5), 2)
  var front = counted(100, 6 + rng.below(6), 4 + rng.below(5))
  for _ in 0..rng.below(30) {
    spot = point(rng.below(front.width), rng.below(3))
    paint(edit front, crop(frame, front_at.plus(spot), 1, 1), spot)
  }

  paint(edit frame, front, front_at)
  poses = List.filled_by(2, _ => {
    var pose = crop(figure, origin, 2 + rng.below(5), 3)
    paint(edit pose, blank(4, 3, 2), point(2 + rng.below(5), 0))
    pose
  })

  Shot { cels: [background, figure, front] + poses, frame, pan: origin, figure: 1, at }
}

// Makes a bus, and two backgrounds that have one parked in them. The frame shows the first, and
// the bus clear of the parked one, maybe behind a post. The scenery may be smaller than the bus.
pub fn parked_shot(seed: u64) -> Shot {
  var rng = random.new(seed)
  bus = counted(10, 4 + rng.below(5), 2 + rng.below(3))
  var frame = blank(24, 7)
  length = frame.width * (1 + rng.below(3))
  (pan, parked) = (point(-rng.below(length - 23), 0), point(rng.below(length - bus.width + 1), 3))
  backgrounds = [100, 1000].map(color => {
    var background = if rng.below(4) == 0 {
      counted(color + 100, length, 7)
    } else {
      blank(length, 7, 1)
    }

    paint(edit background, counted(color, 2 + rng.below(23), 2), point(-pan.x, 0))
    paint(edit background, bus, parked)
    background
  })

  places = List.filled_by(24, x => x - 1).filter(x => (pan.x + parked.x - x).abs() >= bus.width)
  at = point(places[rng.below(places.size)], 2 + rng.below(2))
  paint(edit frame, backgrounds[0], pan)
  paint(edit frame, bus, at)
  paint(edit frame, blank(1, 5, 2), point(at.x + rng.below(10), 2))
  left = max(0, min(parked.x - rng.below(16), length - frame.width))
  spare = if rng.below(2) == 0 {
    copy backgrounds[1]
  } else {
    crop(backgrounds[1], point(left, 0), frame.width, 7)
  }

  Shot { cels: [backgrounds[0], spare, bus], frame, pan, figure: 2, at }
}

// Paints an outlined oval, whose colors are `line` and `fill`.
fn oval(width: Int, height: Int, line: Color, fill: Color) -> Picture {
  pixels = List.filled_by(width * height, i => {
    x = F64(2 * (i % width) + 1 - width) / F64(width)
    y = F64(2 * (i / width) + 1 - height) / F64(height)
    if x * x + y * y > 1.0 { Color(0) } else if x * x + y * y > 0.7 { line } else { fill }
  })

  Picture { width, height, pixels }
}

// Lays ovals on a picture, and sometimes a spot of grain.
pub fn doodle(edit rng: random.Rng, edit picture: Picture, ovals: Int, colors: Int) {
  for _ in 0..ovals {
    (width, height) = (4 + rng.below(picture.width), 4 + rng.below(20))
    shape = if rng.below(12) == 0 {
      speckled(edit rng, 9, 4, 3 * colors)
    } else {
      oval(width, height, 1, Color(2 + rng.below(colors)))
    }

    at = point(rng.below(picture.width) - shape.width / 2, rng.below(picture.height) - 4)
    paint(edit picture, shape, at)
  }
}

pub fn blank(width: Int, height: Int, color: Color = 0) -> Picture {
  Picture { width, height, pixels: List.filled(width * height, color) }
}

// Gives some of the colors two bytes, of which the lower may be the same as another color's.
pub fn widened(picture: Picture) -> Picture {
  Picture { ..picture, pixels: picture.pixels.map(color => color % 3 + color / 3 * 256) }
}

// Exchanges 0 with another number, which is then the clear one, while 0 may be paint.
pub fn with_clear(picture: Picture, clear: Color) -> Picture {
  pixels =
    picture.pixels.map(color => if color == 0 { clear } else if color == clear { 0 } else { color })
  Picture { ..picture, pixels }
}

// Makes a background and some look-alike poses in flat colors, and a frame in which they overlap
// each other, the edges and a cover that isn't among them.
pub fn painted_scene(seed: u64) -> (List<Picture>, Picture) {
  var rng = random.new(seed)
  colors = 2 + rng.below(12)
  var frame = blank(50 + rng.below(100), 24 + rng.below(30), 2)
  var background = blank(frame.width + rng.below(2) * rng.below(60), frame.height + rng.below(3), 2)
  doodle(edit rng, edit background, 2 + rng.below(8), colors)
  var body = blank(12 + rng.below(70), 12 + rng.below(14))
  doodle(edit rng, edit body, 5, colors)

  var cels: List<Picture> = [background]
  for _ in 0..2 + rng.below(4) {
    var pose = body
    paint(edit pose, oval(6, 5, 1, Color(2 + rng.below(colors))), point(rng.below(body.width), 4))
    doodle(edit rng, edit pose, rng.below(2), colors)
    cels.push(pose)
  }

  paint(
    edit frame,
    background,
    point(-rng.below(1 + background.width - frame.width), -rng.below(2)),
  )
  for _ in 0..1 + rng.below(3) {
    at = point(rng.below(frame.width) - body.width / 2, rng.below(frame.height) - 8)
    paint(edit frame, cels[1 + rng.below(cels.size - 1)], at)
  }

  doodle(edit rng, edit frame, rng.below(2), colors + 1)
  if rng.below(4) > 0 { (cels, frame) } else { (cels.map(cel => widened(cel)), widened(frame)) }
}

pub fn pixels_of(bitmap: Bitmap) -> Set<Point> {
  var pixels = Set<Point>()
  for y in bitmap.corner.y..bitmap.corner.y + bitmap.height {
    bitmap.each_run(y, (start, end) => {
      for x in start..end { pixels.add(point(x, y)) }
    })
  }

  pixels
}

pub fn raster(text: Str) -> Raster { Raster.of(sketch(text)) }

// Returns a drawing's picture without its clear margins.
pub fn art_of(drawing: Drawing) -> Picture {
  drawing.cel().crop(origin, drawing.art.width, drawing.art.height)
}

// Returns each placement that a drawing's own patches suggest and that meets the share, with those
// patches.
pub fn passing(library: Library, frame: Raster, share: Percent) -> List<(Placement, List<Hit>)> {
  var candidates = Candidates.new(library, frame, library.table.search(frame))
  var passed = List<(Placement, List<Hit>)>()
  for number in 0..candidates.all.size {
    drawing = library.drawings[candidates.all[number].drawing]
    if not candidates.reaches(number, drawing.needed(share)) { continue }
    witnesses = candidates.witnesses(number).map(hit => candidates.hits[hit])
    passed.push((candidates.all[number].placement(), witnesses))
  }

  passed
}

pub fn crop(picture: Picture, corner: Point, width: Int, height: Int) -> Picture {
  var pixels = List<Color>()
  for y in corner.y..corner.y + height { pixels.extend(picture.row(y)[corner.x..corner.x + width]) }
  Picture { width, height, pixels }
}
