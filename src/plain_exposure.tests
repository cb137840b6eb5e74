// The exposure sheet, worked out from the rows of --sheet a pixel at a time. The program has to
// print the same, so this shares none of its code.
import ./picture { Color, Picture, Point }
import ./plain { corners, square }
import ./sketches { color_at, point }

pub data Cel { title: Text, level: Text, picture: Picture }
pub data Cut { cels: List<Cel>, frames: List<Picture>, clear: Color, patch_size: Int }

// A named possibility, and the pixels of the frame that it paints and shows.
type Laid { cel: Cel, at: Point, paints: Set<Point>, shows: Set<Point> }
type Seen { named: List<Laid> = [], has_unlisted: Bool = false }

// The front level, the back one and the frame's number.
pub type Fact = (Text, Text, Int)

// Levels have to be plain letters, which are in order as they sort.
pub fn Cut.exposure(self, sheet: Str) -> List<Text> {
  seen = @read(sheet)
  var facts = Set<Fact>()
  for index, sightings in seen { facts.extend(@facts_in(index, sightings)) }
  all = seen.flat_map(sightings => sightings)
  order = stacked(Set.of(all.flat_map(each => each.levels())).keys().sorted(), facts.keys())
  var columns = copy order
  if all.any(each => each.column() == "unsure") { columns.push("unsure") }

  var lines: List<Text> = ["frame\t{columns.map(name => "{name}\t").join("")}unexplained"]
  for index, sightings in seen {
    cells = columns.map(column => {
      words = words_under(column, sightings)
      if words.is_empty() {
        return if sightings.any(each => each.levels().has(column)) { "?\t" } else { "-\t" }
      }

      is_held = index > 0 and words.sorted() == words_under(column, seen[index - 1]).sorted()
      if is_held { "|\t" } else { "{words.join("; ")}\t" }
    })

    lines.push("{index + 1}\t{cells.join("")}{@unexplained(@frames[index], sightings)}")
  }

  lines.append(["", "front\tback\tframes"])
  for front in order {
    for back in order {
      numbers = facts.keys().filter(fact => fact.0 == front and fact.1 == back).map(fact => fact.2)
      if not numbers.is_empty() { lines.push("{front}\t{back}\t{runs(numbers)}") }
    }
  }

  lines
}

// Returns each frame's sightings.
fn Cut.read(self, sheet: Str) -> List<List<Seen>> {
  var seen = @frames.map(_ => List<Seen>())
  for row in sheet.lines()[1..] {
    cells = row.split('\t').list()
    if cells[8] == "nothing" { continue }
    numbers = cells.filter_map(cell => cell.to_int())
    edit sightings = seen[numbers[0] - 1]
    sightings.grow_to(numbers[1], Seen {})
    edit sighting = sightings[numbers[1] - 1]
    if @cels.first_where(cel => cel.title == cells[3]) is some(cel) {
      sighting.named.push(@lay(cel, point(numbers[2], numbers[3]), @frames[numbers[0] - 1]))
    } else {
      sighting.has_unlisted = true
    }
  }

  seen
}

fn Cut.lay(self, cel: Cel, at: Point, frame: Picture) -> Laid {
  var laid = Laid { cel, at, paints: Set(), shows: Set() }
  for spot in corners(cel.picture, 1) {
    (color, pixel) = (color_at(cel.picture, spot.x, spot.y), at.plus(spot))
    if color == @clear { continue }
    laid.paints.add(pixel)
    if color == color_at(frame, pixel.x, pixel.y) { laid.shows.add(pixel) }
  }

  laid
}

fn Seen.levels(self) -> List<Text> { Set.of(@named.map(each => each.cel.level)).keys() }
fn Seen.is_found(self) -> Bool { @named.size + Int(@has_unlisted) == 1 }
fn Seen.shows(self, pixel: Point) -> Bool { @named.any(each => each.shows.has(pixel)) }

fn Seen.column(self) -> Text {
  if @levels().size > 1 { "unsure" } else { @named[0].cel.level }
}

fn words_under(column: Str, sightings: [Seen]) -> List<Text> {
  sightings.filter(each => each.column() == column).map(sighting => {
    at = sighting.named[0].at
    titles = sighting.named.map(each => {
      step = [each.at.x - at.x, each.at.y - at.y].map(n => "+{n}".replace("+-", "-")).join(",")
      if each.at == at { "{each.cel.title}" } else { "{each.cel.title}@{step}" }
    })

    "{titles.join(" or ")}{if sighting.has_unlisted { " or ?" } else { "" }} at {at.x},{at.y}"
  })
}

fn Cut.unexplained(self, frame: Picture, sightings: [Seen]) -> Text {
  pixels = corners(frame, 1).filter(at => {
    color_at(frame, at.x, at.y) != @clear and not sightings.any(each => each.shows(at))
  })

  if pixels.is_empty() { return "0" }
  (xs, last) = (pixels.map(at => at.x).sorted(), pixels.size - 1)
  "{pixels.size} from {xs[0]},{pixels[0].y} to {xs[last]},{pixels[last].y}"
}

fn Cut.facts_in(self, index: Int, sightings: [Seen]) -> List<Fact> {
  var facts = List<Fact>()
  for sighting in sightings.filter(each => each.is_found()) {
    front = sighting.named[0]
    telling = front.shows.keys().flat_map(corner => {
      patch = square(corner, @patch_size)
      colors = patch.map(at => color_at(@frames[index], at.x, at.y))
      is_whole = patch.all(at => front.shows.has(at)) and colors.any(color => color != colors[0])
      patch.filter(at => is_whole and sightings.count(each => each.shows(at)) == 1)
    })

    for other in sightings.filter(each => each.is_found()) {
      back = other.named[0]
      if front.cel.level != back.cel.level and telling.any(at => back.paints.has(at)) {
        facts.push((front.cel.level, back.cel.level, index + 1))
      }
    }
  }

  facts
}

// The levels are given in the order of their names.
pub fn stacked(levels: [Text], facts: [Fact]) -> List<Text> {
  var order = List<Text>()
  while order.size < levels.size {
    pending = facts.filter(fact => not order.has(fact.1))
    ready = levels.filter(level => {
      not order.has(level) and pending.all(fact => fact.0 != level or covers(fact.1, level, facts))
    })

    counts = ready.map(level => {
      Set.of(pending.filter(fact => fact.0 == level).map(fact => fact.2)).size
    })

    order.push(ready[counts.find(counts.sorted()[0]) else panic("it's one of them")])
  }

  order
}

// Directly, or through others.
fn covers(front: Text, back: Text, facts: [Fact]) -> Bool {
  var reached = Set.of([front])
  while facts.any(fact => reached.has(fact.0) and reached.add(fact.1)) {}
  reached.has(back)
}

fn runs(numbers: [Int]) -> Text {
  firsts = numbers.filter(n => not numbers.has(n - 1)).sorted()
  lasts = numbers.filter(n => not numbers.has(n + 1)).sorted()
  List
    .filled_by(firsts.size, i => {
      if firsts[i] == lasts[i] { "{firsts[i]}" } else { "{firsts[i]}-{lasts[i]}" }
    })
    .join(",")
}
