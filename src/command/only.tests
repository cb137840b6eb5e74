// What the command prints with --only.
import random
import server/scenarios { CommandResult, run_command }
import ../picture { Picture }
import ../plain_selection
import ../sketches { any_cut, blank, counted, laid, sketch }
import ./runs { coats, lines_of, low_coat, refusal, run_on, with_machine, write_cut }

// A background, and two characters with two poses each.
fn cast() -> List<(Str, Picture)> {
  [
    ("BG", counted(100, 12, 5)),
    ("A1", counted(11, 3, 2)),
    ("A2", counted(21, 3, 2)),
    ("B1", counted(31, 3, 2)),
    ("B2", counted(41, 3, 2)),
  ]
}

// Lays some of the cast on its background.
fn staged(places: [(Str, Int, Int)]) -> Picture {
  cels = Map.of_pairs(cast())
  laid(cels["BG"], places.map(((title, x, y)) => (cels[title], x, y)))
}

test "--only limits the timeline to one level" with scenarios {
  frames = List.filled_by(4, i => staged([(["A1", "A2"][i % 2], 1, 1), ("B1", 5 + i, 2)]))
  expect lines_of(run_on(cast(), frames, "--only A"))
    == ["frames  motion  where   drawing", "1-4     cycle   at 1,1  A1 x1, A2 x1"]
}

test "a level's sheet numbers its sightings from 1, and says if a frame has none" with scenarios {
  frames = [
    staged([("A1", 0, 0), ("B1", 7, 2)]),
    staged([("A1", 0, 0)]),
    staged([("B2", 1, 1), ("A2", 3, 2), ("B1", 7, 2)]),
  ]
  expect lines_of(run_on(cast(), frames, "--only B --sheet")) == [
    "frame / file / sighting / drawing / x / y / visible / painted / verdict",
    "1 / 1.pgm / 1 / B1 / 7 / 2 / 6 / 6 / found",
    "2 / 2.pgm /  /  /  /  /  /  / nothing",
    "3 / 3.pgm / 1 / B1 / 7 / 2 / 6 / 6 / found",
    "3 / 3.pgm / 2 / B2 / 1 / 1 / 5 / 6 / found",
  ]
}

test "a walk isn't broken up by a walker of another level" with scenarios {
  cels = List.filled_by(4, i => counted(1 + 30 * i, 6, 4))
  drawings = List.filled_by(4, i => (["A1", "A2", "B1", "B2"][i], cels[i]))
  frames = List.filled_by(6, i => {
    laid(blank(26, 6), [(cels[2 + i % 2], 20 - 4 * i, 2), (cels[i % 2], 4 * i, 0)])
  })

  expect lines_of(run_on(drawings, frames, "--only A")) == [
    "frames  motion  where                                   drawing",
    "1-6     cycle   from 0,0 to 20,0, +8,+0 every 2 frames  A1 x1, A2 x1",
  ]
}

test "a level that's in no frame is named as it was given" with scenarios {
  level = each("B", "\u{200b}B ")
  expect lines_of(run_on(cast(), [staged([("A1", 1, 1)])], "--only '{level}'"))
    == ["No drawing of level {level} was found in any frame."]
}

test "a level's name can't break the line that says it's in no frame" with scenarios {
  expect lines_of(run_on([("B\n1", counted(1, 2, 2))], [blank(2, 2)], "--only 'B\n'"))
    == ["No drawing of level B\u{fffd} was found in any frame."]
}

test "a level may start with a dash" with scenarios {
  expect lines_of(run_on([("-A1", counted(1, 2, 2))], [counted(1, 2, 2)], "--only -A"))[1..]
    == ["1       hold    at 0,0  -A1"]
}

test "a level that has no drawing is refused" with scenarios {
  level = each("A1", "a", "C", "unsure", "")
  expect run_on(cast(), [staged([("A1", 1, 1)])], "--only '{level}'{each("", " --sheet")}")
    == refusal("d: it has no drawing of level {level}")
}

test "the exposure sheet can't be limited to a level" with scenarios {
  result = run_on(cast(), [staged([("A1", 1, 1)])], "--only A --exposure{each("", " --sheet")}")
  expect result.exit_code == 2 and result.stdout == ""
  expect result.stderr.contains("--only and --exposure can't be used together")
}

test "a drawing that can't be found is only named if it's in the level" with scenarios {
  (mouth, b1) = (counted(11, 3, 2), counted(31, 3, 2))
  drawings: List<(Str, Picture)> = [
    ("口_01", mouth),
    ("口_02", counted(21, 3, 2)),
    ("影1", blank(2, 2, 7)),
    ("B1", b1),
  ]
  frames = List.filled(2, laid(blank(12, 5), [(mouth, 1, 1), (b1, 7, 2)]))
  stdout = "frames  motion  where   drawing\n1-2     hold    at 1,1  口_01\n"
  expect run_on(drawings, frames, "--only 口") == CommandResult { exit_code: 0, stdout }
  reason = "it has no fully painted 2x2 patch of more than one color"
  expect run_on(drawings + [("口_03", blank(2, 2, 8))], frames, "--only 口") == CommandResult {
    exit_code: 1,
    stdout,
    stderr: "celfind: 口_03.pgm wasn't searched for: {reason}\n",
  }
}

test "a tie between levels is whole in each, and a better fit still wins" with scenarios {
  drawings = [("A1", sketch("123 456")), ("B1", sketch("123 457"))]
  frames = [sketch("123 459"), sketch("123 457")]
  expect lines_of(run_on(drawings, frames, "--only A"))[1..] == ["1       hold    at 0,0  A1 or B1"]
  expect lines_of(run_on(drawings, frames, "--only B"))[1..]
    == ["1       hold    at 0,0  A1 or B1", "2       hold    at 0,0  B1"]
  expect lines_of(run_on(drawings, frames, "--only A --sheet"))[1..] == [
    "1 / 1.pgm / 1 / A1 / 0 / 0 / 5 / 6 / possible",
    "1 / 1.pgm / 1 / B1 / 0 / 0 / 5 / 6 / possible",
    "2 / 2.pgm /  /  /  /  /  /  / nothing",
  ]
}

test "an unlisted drawing still casts doubt, but gives its own level no sighting" with scenarios {
  expect lines_of(run_on(coats, [low_coat], "--only short"))[1..]
    == ["1       hold    at 2,2  short or ?"]
  expect lines_of(run_on(coats, [low_coat], "--only long"))
    == ["No drawing of level long was found in any frame."]
}

test "a level's sheet is its part of the whole one, and its timeline agrees" (seed: u64)
    with scenarios {
  set_time_limit(120s)
  var rng = random.new(seed)
  (cels, scenes) = any_cut(edit rng, 0)
  levels = cels.map(_ => ["A", "B", "C"][rng.below(3)])

  // It starts by going round a few frames, so that it has cycles too.
  frames = List.filled_by(7, i => scenes[i % 3 * 8]) + scenes[12..]
  with_machine(() => {
    write_cut(edit rng, List.filled_by(cels.size, i => ("{levels[i]}{i}", cels[i])), frames)
    command = "d f --patch-size 2 --visible {20 + rng.below(60)}"
    whole = run_command("{command} --sheet")
    for level in Set.of(levels) {
      sheet = run_command("{command} --only {level} --sheet")
      expect sheet.stdout.lines()[1..].map(line => "{line}")
        == plain_selection.rows_of_level(whole.stdout, level)
      complaints = whole.stderr.lines().filter(line => line.starts_with("celfind: {level}"))
      expect sheet.stderr.lines() == complaints and sheet.exit_code == u8(complaints.size > 0)

      timeline = run_command("{command} --only {level}")
      expect timeline.exit_code == sheet.exit_code and timeline.stderr == sheet.stderr
      plain_selection.expect_agreement(timeline.stdout, sheet.stdout)
    }
  })
}
