// What --only has to print, worked out from the rows of --sheet. This shares none of its code.

// A sighting's frame, and its possibilities as the timeline words them.
type Seen = (Int, Text)

// Returns each frame's sightings, as their rows' cells.
fn read(sheet: Str) -> List<List<List<List<Text>>>> {
  rows = sheet.lines()[1..].map(line => line.split('\t').map(cell => "{cell}"))
  rows.chunks_by(row => copy row[0]).map(frame => frame.group_by(row => copy row[2]).values())
}

// Returns the rows of a whole sheet that are left for a level, which has to be one letter.
pub fn rows_of_level(sheet: Str, level: Str) -> List<Text> {
  var lines = List<Text>()
  for sightings in read(sheet) {
    frame = sightings[0][0][..2].join("\t")
    kept = sightings.filter(rows => rows.any(row => row[3].starts_with(level)))
    if kept.is_empty() { lines.push("{frame}\t\t\t\t\t\t\tnothing") }
    for index, rows in kept {
      for row in rows { lines.push("{frame}\t{index + 1}\t{row[3..].join("\t")}") }
    }
  }

  lines
}

// Both have to have the same drawings in each frame, and each line has to start in the right place.
pub fn expect_agreement(timeline: Str, sheet: Str) {
  var in_sheet = List<Seen>(), placed = Set<(Seen, Text)>()
  for rows in read(sheet).flat_map(sightings => sightings) {
    if rows[0][8] == "nothing" { continue }
    seen = (number(rows[0][0]), rows.map(row => possibility(row, rows[0])).join(" or "))
    in_sheet.push(seen)
    placed.add((seen, "{rows[0][4]},{rows[0][5]}"))
  }

  var in_timeline = List<Seen>()
  for line in timeline.lines()[1..] {
    cells = line.split_text("  ").map(cell => cell.trim()).filter(cell => not cell.is_empty())
    [frames, motion, path, drawings] = cells else panic("a line has four cells")
    ends = frames.split('-').map(end => number(end))
    round: List<Text> = if motion == "cycle" { each_frame(drawings) } else { [drawings] }
    start = path.words().filter(word => word.has(','))[0]
    for frame in ends[0]..=ends[ends.size - 1] {
      seen = (frame, round[(frame - ends[0]) % round.size])
      if frame == ends[0] or path.starts_with("at") { expect placed.has((seen, "{start}")) }
      in_timeline.push(seen)
    }
  }

  expect in_timeline.sorted() == in_sheet.sorted()
}

fn possibility(row: [Text], first: [Text]) -> Text {
  if row[8] == "unlisted" { return "?" }
  offset = [4, 5].map(column => number(row[column]) - number(first[column]))
  if offset.all(pixels => pixels == 0) { return row[3] }
  "{row[3]}@{offset.map(pixels => if pixels < 0 { "{pixels}" } else { "+{pixels}" }).join(",")}"
}

// Turns a round such as "(a or b) x2, c x1" into a drawing for each frame.
fn each_frame(round: Str) -> List<Text> {
  round.split_text(", ").list().flat_map(step => {
    (drawing, some(count)) = step.cut_text(" x") else panic("a step has a count")
    List.filled(number(count), "{drawing.trim_prefix("(").trim_suffix(")")}")
  })
}

fn number(text: Str) -> Int { text.to_int() else panic("it's a number") }
