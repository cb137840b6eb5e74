// Words the timeline as a table for people to read.
import printf
import unicode
import ./picture { Point }
import ./poses { Look, Pose }
import ./timeline { Passage }
import ./tracks { Stay }

// `level` is the one that the passages were limited to, if any.
pub fn text(passages: [Passage], titles: [Text], level: Text? = none) -> Text {
  if passages.is_empty() {
    name = level else return "No drawing was found in any frame.\n"
    return "No drawing of level {printf.replace_control_chars(name)} was found in any frame.\n"
  }

  // The drawings come last, since one long cycle would otherwise push every row's place out of
  // view.
  var rows: List<List<Text>> = [["frames", "motion", "where", "drawing"]]
  for passage in passages { rows.push(row(passage, titles)) }
  unicode.format_table(rows, [])
}

fn row(passage: Passage, titles: [Text]) -> List<Text> {
  stays = passage.stays
  (first, last) = (stays[0].start + 1, stays[stays.size - 1].end())
  frames = if first == last { "{first}" } else { "{first}-{last}" }
  drawing = possibilities(stays[0].pose.look, titles).join(" or ")
  match passage.motion {
    :hold => [frames, "hold", path(stays, 1), drawing]
    :slide => [frames, "slide", path(stays, 1), drawing]
    :cycle(period) => [frames, "cycle", path(stays, period), round(stays[..period], titles)]
  }
}

// Words a pose as a hold's drawing and place are.
pub fn held(pose: Pose, titles: [Text]) -> Text {
  "{possibilities(pose.look, titles).join(" or ")} at {place(pose.at)}"
}

// A possibility whose cel would lie somewhere else says how far that is from the first one's.
fn possibilities(look: Look, titles: [Text]) -> List<Text> {
  var names = look.choices.map(choice => {
    title = titles[choice.drawing]
    if is_zero(choice.offset) { "{title}" } else { "{title}@{signed(choice.offset)}" }
  })

  if look.has_unlisted { names.push("?") }
  names
}

// Lists a cycle's drawings, each with the number of frames that it stays for.
fn round(stays: [Stay], titles: [Text]) -> Text {
  stays
    .chunks_by(each => copy each.pose.look)
    .map(run => {
      names = possibilities(run[0].pose.look, titles)
      drawing = if names.size == 1 { names[0] } else { "({names.join(" or ")})" }
      "{drawing} x{run.sum(each => each.length)}"
    })
    .join(", ")
}

fn path(stays: [Stay], period: Size) -> Text {
  (first, last) = (stays[0].pose.at, stays[stays.size - 1].pose.at)
  if stays.all(each => each.pose.at == first) { return "at {place(first)}" }
  route = "from {place(first)} to {place(last)}"
  (step, frames) = steady_step(stays, period) else return "{route}, unevenly"
  every_round = if frames == 1 { "every frame" } else { "every {frames} frames" }
  if is_zero(step) {
    "back at {place(first)} {every_round}"
  } else {
    "{route}, {signed(step)} {every_round}"
  }
}

// Returns how far each stay is from the one a period before it, in pixels and in frames, if that
// never varies.
fn steady_step(stays: [Stay], period: Size) -> (Point, Int)? {
  steps = List.filled_by(stays.size - period, i => {
    (earlier, later) = (stays[i], stays[i + period])
    (later.pose.at.minus(earlier.pose.at), later.start - earlier.start)
  })

  if steps.all(step => step == steps[0]) { steps[0] } else { none }
}

fn is_zero(step: Point) -> Bool { step.x == 0 and step.y == 0 }
pub fn place(at: Point) -> Text { "{at.x},{at.y}" }
fn signed(step: Point) -> Text { "{with_sign(step.x)},{with_sign(step.y)}" }

fn with_sign(number: Int) -> Text {
  if number < 0 { "{number}" } else { "+{number}" }
}
