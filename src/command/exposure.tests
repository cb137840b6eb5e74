// What the command prints with --exposure.
import random
import server/scenarios { CommandResult, run_command, write_file }
import ../picture { Color, Picture }
import ../plain_exposure { Cel, Cut }
import ../sketches { any_cut, blank, counted, laid, painted_scene, sketch }
import ./runs { lines_of, pgm_of, run_on, with_machine, write_cut }

fn exposure_of(drawings: [(Str, Picture)], frames: [Picture]) -> List<Text> {
  lines_of(run_on(drawings, frames, "--exposure"))
}

test "the exposure sheet has a column for each level that's sighted" with scenarios {
  titles = ["A_0001", "A2a", "c10_B-3", "c9_B 3", "歩き１２", "7", "book", "Z1"]
  cels = List.filled_by(8, i => counted(1 + 4 * i, 2, 2))
  frames = [[0, 2, 3, 5], [1, 1, 4, 6]].map(shown => {
    laid(blank(12, 2), List.filled_by(4, i => (cels[shown[i]], 3 * i, 0)))
  })

  expect exposure_of(List.filled_by(8, i => (titles[i], cels[i])), frames) == [
    "frame / A / book / c9_B / c10_B / 歩き / 7 / unexplained",
    "1 / A_0001 at 0,0 / - / c9_B 3 at 6,0 / c10_B-3 at 3,0 / - / 7 at 9,0 / 0",
    "2 / A2a at 0,0; A2a at 3,0 / book at 9,0 / - / - / 歩き１２ at 6,0 / - / 0",
    "",
    "front / back / frames",
  ]
}

test "a tie is in its level's column, or under unsure if it has several levels" with scenarios {
  (ground, a1, cover) = (counted(100, 8, 5), counted(1, 4, 3), blank(1, 1, 90))
  (a2, b1) = (laid(a1, [(blank(1, 1, 50), 3, 2)]), laid(a1, [(blank(1, 1, 60), 0, 0)]))
  either_level = laid(ground, [(a1, 2, 1), (cover, 2, 1)])
  frames = [
    laid(ground, [(a1, 2, 1)]),
    laid(ground, [(a1, 2, 1), (cover, 5, 3)]),
    either_level,
    either_level,
    laid(ground, [(b1, 2, 1)]),
  ]
  expect exposure_of([("BG", ground), ("A1", a1), ("A2", a2), ("B1", b1)], frames) == [
    "frame / BG / A / B / unsure / unexplained",
    "1 / BG at 0,0 / A1 at 2,1 / - / - / 0",
    "2 / | / A1 or A2 at 2,1 / - / - / 1 from 5,3 to 5,3",
    "3 / | / ? / ? / A1 or B1 at 2,1 / 1 from 2,1 to 2,1",
    "4 / | / ? / ? / | / 1 from 2,1 to 2,1",
    "5 / | / - / B1 at 2,1 / - / 0",
    "",
    "front / back / frames",
    "A / BG / 1",
    "B / BG / 5",
  ]
}

test "an exposure cell gives each cel's corner, and a name can't break it" with scenarios {
  drawings = [("A\t1", sketch("123 456")), ("A\n2", sketch(".... .123 .457"))]
  expect exposure_of(drawings, [sketch(".123 .457"), sketch("123. 45..")]) == [
    "frame / A\u{fffd} / unexplained",
    "1 / A\u{fffd}2 at 0,-1 / 0",
    "2 / A\u{fffd}1 or A\u{fffd}2@-1,-1 at 0,0 / 0",
    "",
    "front / back / frames",
  ]
}

test "copies are listed best first, and are still held when that order changes" with scenarios {
  frames = ["123.123 45..456", "123.123 456.45.", "123.... 456....", "123.123 456.45."]
  expect exposure_of([("A1", sketch("123 456"))], frames.map(frame => sketch(frame))) == [
    "frame / A / unexplained",
    "1 / A1 at 4,0; A1 at 0,0 / 0",
    "2 / | / 0",
    "3 / A1 at 0,0 / 0",
    "4 / A1 at 0,0; A1 at 4,0 / 0",
    "",
    "front / back / frames",
  ]
}

test "paint that no sighting shows is counted in every frame" with scenarios {
  a1 = counted(1, 4, 3)
  whole = laid(blank(8, 4), [(a1, 2, 1)])
  smudged = laid(whole, [(counted(50, 2, 1), 4, 3)])
  frames = [blank(8, 4), laid(blank(8, 4), [(a1, -3, 1)]), whole, smudged, smudged, whole]
  expect exposure_of([("A1", a1)], frames) == [
    "frame / A / unexplained",
    "1 / - / 0",
    "2 / - / 3 from 0,1 to 0,3",
    "3 / A1 at 2,1 / 0",
    "4 / | / 2 from 4,3 to 5,3",
    "5 / | / 2 from 4,3 to 5,3",
    "6 / | / 0",
    "",
    "front / back / frames",
  ]
}

test "a pixel is explained if any possibility shows it" with scenarios {
  drawings = [("A1", sketch("51236 .456.")), ("A2", sketch("71238 .456."))]
  expect exposure_of(drawings, [sketch("51238 .456.")])[1] == "1 / A1 or A2 at 0,0 / 0"
}

test "an empty exposure sheet has no level, and an unfindable drawing is named" with scenarios {
  with_machine(() => {
    write_file("d/sky1.pgm", pgm_of("88 88"))
    write_file("f/1.pgm", pgm_of("788 7.7"))
    reason = "it has no fully painted 2x2 patch of more than one color"
    expect run_command("d f --patch-size 2 --exposure --clear 7") == CommandResult {
      exit_code: 1,
      stdout: "frame\tunexplained\n1\t3 from 1,0 to 2,1\n\nfront\tback\tframes\n",
      stderr: "celfind: sky1.pgm wasn't searched for: {reason}\n",
    }
  })
}

test "the exposure sheet has the frames in which each level covers another" with scenarios {
  (ground, a1, a2, b1) =
    (counted(100, 10, 6), counted(1, 3, 3), counted(11, 3, 3), counted(21, 4, 3))
  with_b = laid(ground, [(b1, 1, 1)])
  frames = [
    laid(with_b, [(a1, 4, 2)]),
    laid(with_b, [(a1, 4, 2)]),
    laid(with_b, [(a2, 6, 2)]),
    laid(ground, [(a2, 6, 2)]),
    laid(ground, [(a2, 7, 2)]),
    laid(with_b, [(a2, 4, 2)]),
  ]
  expect exposure_of([("BG", ground), ("A1", a1), ("A2", a2), ("B1", b1)], frames) == [
    "frame / BG / B / A / unexplained",
    "1 / BG at 0,0 / B1 at 1,1 / A1 at 4,2 / 0",
    "2 / | / | / | / 0",
    "3 / | / | / A2 at 6,2 / 0",
    "4 / | / - / | / 0",
    "5 / | / - / A2 at 7,2 / 0",
    "6 / | / B1 at 1,1 / A2 at 4,2 / 0",
    "",
    "front / back / frames",
    "B / BG / 1-3,6",
    "A / BG / 1-6",
    "A / B / 1-2,6",
  ]
}

test "flat color, a pixel that both show and an unlisted cover aren't coverings" with scenarios {
  (a1, b1, c1) = (sketch("12999 34999"), counted(11, 4, 2), counted(21, 4, 2))
  d1 = Picture { width: 3, height: 2, pixels: [24, 31, 32, 28, 33, 34] }
  frames = [
    laid(blank(8, 2), [(b1, 4, 0), (a1, 0, 0)]),
    laid(blank(8, 2), [(c1, 0, 0), (d1, 3, 0)]),
    laid(blank(8, 2), [(b1, 4, 0), (c1, 1, 0), (blank(1, 2, 90), 4, 0)]),
  ]
  expect exposure_of([("A1", a1), ("B1", b1), ("C1", c1), ("D1", d1)], frames) == [
    "frame / A / B / C / D / unexplained",
    "1 / A1 at 0,0 / B1 at 4,0 / - / - / 0",
    "2 / - / - / C1 at 0,0 / D1 at 3,0 / 0",
    "3 / - / B1 at 4,0 / C1 at 1,0 / - / 2 from 4,0 to 4,1",
    "",
    "front / back / frames",
  ]
}

test "a sighting with an unlisted possibility is under its level, and covers nothing"
    with scenarios {
  (ground, coat) = (counted(100, 8, 4), sketch("1234 5678 9999"))
  long = sketch("1234 5678 9999 9999 9999 9999")
  frames = [2, 2, 0].map(y => laid(ground, [(coat, 2, y)]))
  expect exposure_of([("coat1", coat), ("long1", long), ("BG", ground)], frames) == [
    "frame / BG / coat / unexplained",
    "1 / BG at 0,0 / coat1 or ? at 2,2 / 0",
    "2 / | / | / 0",
    "3 / | / coat1 at 2,0 / 0",
    "",
    "front / back / frames",
    "coat / BG / 3",
  ]
}

test "of levels that cover each other, the one that does so less often is behind" with scenarios {
  (a1, b1, c1) = (counted(1, 3, 3), counted(11, 4, 3), counted(31, 4, 3))
  b_over_c = laid(blank(9, 5), [(c1, 5, 0), (b1, 2, 0)])
  c_over_b = laid(blank(9, 5), [(b1, 2, 0), (c1, 5, 0)])
  frames = [laid(b_over_c, [(a1, 0, 2)]), b_over_c, b_over_c, c_over_b, c_over_b]
  expect exposure_of([("A1", a1), ("B1", b1), ("C1", c1)], frames) == [
    "frame / C / B / A / unexplained",
    "1 / C1 at 5,0 / B1 at 2,0 / A1 at 0,2 / 0",
    "2 / | / | / - / 0",
    "3 / | / | / - / 0",
    "4 / | / | / - / 0",
    "5 / | / | / - / 0",
    "",
    "front / back / frames",
    "C / B / 4-5",
    "B / C / 1-3",
    "A / B / 1",
  ]
}

fn expect_plain_exposure(
  edit rng: random.Rng,
  pictures: [Picture],
  frames: [Picture],
  clear: Color,
  patch_size: Int,
) {
  cels = List.filled_by(pictures.size, number => {
    level = ["A", "B", "C", "D"][rng.below(4)]
    Cel { title: "{level}{number}", level, picture: pictures[number] }
  })

  with_machine(() => {
    write_cut(edit rng, cels.map(cel => (cel.title, cel.picture)), frames)
    command = "d f --patch-size {patch_size} --visible {20 + rng.below(60)} --clear {clear}"
    (sheet, result) = (run_command("{command} --sheet"), run_command("{command} --exposure"))
    expect result.exit_code == sheet.exit_code and result.stderr == sheet.stderr
    expect result.stdout.lines().map(line => "{line}")
      == Cut { cels, frames, clear, patch_size }.exposure(sheet.stdout)
  })
}

test "the exposure sheet of a crowded cut is the plain version's" (seed: u64) with scenarios {
  set_time_limit(120s)
  var rng = random.new(seed)
  clear = [Color(0), 1, 3, 255, 256][rng.below(5)]
  (cels, frames) = any_cut(edit rng, clear)
  expect_plain_exposure(edit rng, cels, frames, clear, 2)
}

test "the exposure sheet of wide, flat-colored pictures is the plain version's" (seed: u64)
    with scenarios {
  set_time_limit(120s)
  var rng = random.new(seed)
  (cels, frame) = painted_scene(seed)
  expect_plain_exposure(edit rng, cels, [frame], 0, 2 + rng.below(5))
}
