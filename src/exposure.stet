// The exposure sheet, which has a column for each cel level from the back to the front.
import printf
import ./covering { Covering }
import ./levels { Levels }
import ./library { Library }
import ./picture { Color }
import ./poses { Pose }
import ./raster { Raster }
import ./report
import ./sightings { Sighting }
import ./stacking
import ./unexplained { Unexplained }

// All that the sheet needs to know of a frame, so that its pixels needn't be kept.
pub type Reading { poses: List<Pose>, unexplained: Unexplained?, coverings: Set<Covering> }

pub fn Reading.of(
  library: Library,
  levels: Levels,
  frame: Raster,
  clear: Color,
  sightings: [Sighting],
) -> Reading {
  Reading {
    poses: sightings.map(sighting => Pose.of(library, sighting)),
    unexplained: unexplained.of(library, frame, clear, sightings),
    coverings: covering.in_frame(library, frame, levels.of_drawing, sightings),
  }
}

type Column = level(Size) | unsure

// A frame's sightings, in the order of --sheet, under each column that has any.
type Cells = Map<Column, List<Pose>>

pub fn text(levels: Levels, titles: [Text], frames: [Reading]) -> Text {
  var named = Set<Size>(), coverings = Map<Covering, List<Size>>()
  for index, frame in frames {
    named.extend(frame.poses.flat_map(pose => levels_of(levels, pose)))
    for pair in frame.coverings { coverings.get_or_insert(pair, []).push(index) }
  }

  order = stacking.order(named.keys().sorted(), coverings)
  "{frame_table(levels, order, titles, frames)}\n{covering_table(levels, order, coverings)}"
}

fn frame_table(levels: Levels, order: [Size], titles: [Text], frames: [Reading]) -> Text {
  rows = frames.map(frame => frame.poses.group_by(pose => column_of(levels, pose)))
  var columns = order.map(level => Column.level(level))
  if rows.any(cells => cells.has(:unsure)) { columns.push(:unsure) }

  var sheet = line(["frame"] + columns.map(column => heading(levels, column)) + ["unexplained"])
  nothing = Cells()
  for index, cells in rows {
    before = if index == 0 { nothing } else { rows[index - 1] }
    doubted = Set.of((cells.get(:unsure) else []).flat_map(pose => levels_of(levels, pose)))
    words = columns.map(column => match cells.get(column) {
      some(poses) => filled_cell(poses, before.get(column) else [], titles)
      none => if column is :level(level) and doubted.has(level) { "?" } else { "-" }
    })

    sheet.add(line(["{index + 1}"] + words + [unexplained_cell(frames[index].unexplained)]))
  }

  sheet
}

// Returns the level of each named possibility.
fn levels_of(levels: Levels, pose: Pose) -> List<Size> {
  pose.look.choices.map(choice => levels.of_drawing[choice.drawing])
}

fn column_of(levels: Levels, pose: Pose) -> Column {
  named = levels_of(levels, pose)
  if named.all(level => level == named[0]) { :level(named[0]) } else { :unsure }
}

fn heading(levels: Levels, column: Column) -> Text {
  match column {
    :level(level) => levels.names[level]
    :unsure => "unsure"
  }
}

// Held copies change their order as covers pass over them, and are still held.
fn filled_cell(poses: [Pose], before: [Pose], titles: [Text]) -> Text {
  if Set.of(poses) == Set.of(before) { return "|" }
  poses.map(pose => report.held(pose, titles)).join("; ")
}

fn unexplained_cell(paint: Unexplained?) -> Text {
  Unexplained { count, extent } = paint else return "0"
  "{count} from {report.place(extent.first)} to {report.place(extent.last)}"
}

fn covering_table(levels: Levels, order: [Size], coverings: Map<Covering, List<Size>>) -> Text {
  var column = Map<Size, Int>(), sheet = line(["front", "back", "frames"])
  for index, level in order { column[level] = index }
  for pair in coverings.keys().sorted_by(pair => (column[pair.front], column[pair.back])) {
    sheet.add(line([levels.names[pair.front], levels.names[pair.back], ranges(coverings[pair])]))
  }

  sheet
}

// Words rising indexes of frames as their numbers, as in 1-3,6.
fn ranges(indexes: [Size]) -> Text {
  var runs = List<Text>(), start = 0
  for end, index in indexes {
    if indexes.get(end + 1) == index + 1 { continue }
    runs.push(if start == end { "{index + 1}" } else { "{indexes[start] + 1}-{index + 1}" })
    start = end + 1
  }

  runs.join(",")
}

fn line(cells: [Text]) -> Text {
  "{cells.map(cell => printf.replace_control_chars(cell)).join("\t")}\n"
}
