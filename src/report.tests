import ./poses { Choice, Pose }
import ./posing { cut, own_levels, pose }
import ./sketches { point }
import ./timeline
import ./tracks

const letters: List<Text> = ["a", "b", "c"]

// Returns the rows below the header, with bars between their cells.
fn rows_of(frames: [List<Pose>]) -> List<Text> {
  timeline.of(tracks.follow(frames, own_levels)).map(passage => row(passage, letters).join("|"))
}

fn described(frames: Str) -> Text { rows_of(cut(frames)).join("\n") }

test described {
  "- A4 A4"        => "2-3|hold|at 4,0|a"
  "A-4"            => "1|hold|at -4,0|a"
  "A0 A3 A6"       => "1-3|slide|from 0,0 to 6,0, +3,+0 every frame|a"
  "A6 A6 A3 A3 A0" => "1-5|slide|from 6,0 to 0,0, -3,+0 every 2 frames|a"
  "A0 A3 A7"       => "1-3|slide|from 0,0 to 7,0, unevenly|a"
  "A0 A1 A1 A2"    => "1-4|slide|from 0,0 to 2,0, unevenly|a"
  "A A B A A B"    => "1-6|cycle|at 0,0|a x2, b x1"
  "A0 B1 A4 B5"    => "1-4|cycle|from 0,0 to 5,0, +4,+0 every 2 frames|a x1, b x1"
  "A0 B1 A4 B6"    => "1-4|cycle|from 0,0 to 6,0, unevenly|a x1, b x1"
  "A0 A1 A0 A1"    => "1-4|cycle|back at 0,0 every 2 frames|a x2"
}

test "a path is only called even, or still, if all of it is" {
  expect described("A0 A3 A7 A10") == "1-4|slide|from 0,0 to 10,0, unevenly|a"
  expect described("A0 A1 A0 A1 A0") == "1-5|cycle|back at 0,0 every 2 frames|a x2"
  expect described("A0 A0 B1 A4 A4 B5")
    == "1-6|cycle|from 0,0 to 5,0, +4,+0 every 3 frames|a x2, b x1"
}

test "a slide may go straight up" {
  expect rows_of([[pose(0, 1, 6)], [pose(0, 1, 3)], [pose(0, 1, 0)]])
    == ["1-3|slide|from 1,6 to 1,0, +0,-3 every frame|a"]
}

test "every possibility is named" {
  var either = pose(0, 0)
  either.look.choices.push(Choice { drawing: 1, offset: point(0, 0) })
  expect rows_of([[either], [pose(2, 0)], [either], [pose(2, 0)]])
    == ["1-4|cycle|at 0,0|(a or b) x1, c x1"]
  either.look.choices.push(Choice { drawing: 0, offset: point(2, -1) })
  expect rows_of([[either]]) == ["1|hold|at 0,0|a or b or a@+2,-1"]
}

test "an unlisted possibility comes last, and makes another pose" {
  var unsure = pose(0, 0)
  unsure.look.has_unlisted = true
  expect rows_of([[unsure], [pose(0, 0)], [unsure], [pose(0, 0)]])
    == ["1-4|cycle|at 0,0|(a or ?) x1, a x1"]
  unsure.look.choices.push(Choice { drawing: 1, offset: point(0, 0) })
  expect rows_of([[unsure]]) == ["1|hold|at 0,0|a or b or ?"]
}

test "an empty timeline says so" {
  expect text([], letters) == "No drawing was found in any frame.\n"
}
