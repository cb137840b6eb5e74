// The options and exit codes. These tests run the real main on a simulated machine, as do those in
// command/, which have the other topics.
import server/scenarios { CommandResult, run_command, write_file }
import ./picture { Picture }
import ./sketches { blank, counted, laid, point }
import ./command/runs { lines_of, pgm_of, run_on, with_cut, with_machine }

test "the timeline is printed unless the sheet is asked for" with scenarios {
  with_cut(() => {
    expect run_command("cels cut --patch-size 2").stdout.lines() == [
      "frames  motion  where    drawing",
      "1       hold    at 1,0   open",
      "2       hold    at 1,-1  shut",
      "3       hold    at 0,0   open or shut@-1,-1",
    ]
  })
}

test "the sheet says where each cel's corner is in each frame" with scenarios {
  with_cut(() => {
    expect lines_of(run_command("cels cut --sheet --patch-size 2")) == [
      "frame / file / sighting / drawing / x / y / visible / painted / verdict",
      "1 / f1.pgm / 1 / open / 1 / 0 / 6 / 6 / found",
      "2 / f2.pgm / 1 / shut / 1 / -1 / 6 / 6 / found",
      "3 / f9.pgm / 1 / open / 0 / 0 / 5 / 6 / possible",
      "3 / f9.pgm / 1 / shut / -1 / -1 / 5 / 6 / possible",
      "4 / f10.pgm /  /  /  /  /  /  / nothing",
    ]
  })
}

test "the share and the clear number can be chosen" with scenarios {
  with_cut(() => {
    (option, row) = each(
      ("--visible 83", "3 / f9.pgm / 1 / open / 0 / 0 / 5 / 6 / possible"),
      ("--visible 84", "3 / f9.pgm /  /  /  /  /  /  / nothing"),
      ("--clear 6", "3 / f9.pgm / 1 / open / 0 / 0 / 5 / 5 / found"),
    )
    expect lines_of(run_command("cels cut --sheet --patch-size 2 {option}"))[3] == row
  })
}

test "what's off the frame counts as hidden, and the share may be met exactly" with scenarios {
  (a1, ground) = (counted(11, 4, 2), blank(6, 3, 99))
  at_edge = laid(ground, [(a1, -1, 0)])
  frames = [at_edge, laid(at_edge, [(blank(1, 1, 50), 2, 1)]), laid(ground, [(a1, 3, 1)])]
  expect lines_of(run_on([("A1", a1)], frames, "--visible 75 --sheet"))[1..] == [
    "1 / 1.pgm / 1 / A1 / -1 / 0 / 6 / 8 / found",
    "2 / 2.pgm /  /  /  /  /  /  / nothing",
    "3 / 3.pgm / 1 / A1 / 3 / 1 / 6 / 8 / found",
  ]
}

test "any palette number but the clear one is paint, up to 65,535" with scenarios {
  a1 = Picture { width: 4, height: 3, pixels: [7, 7, 7, 7, 7, 0, 300, 65_535, 7, 256, 1, 2] }
  var whole = laid(blank(6, 4, 99), [(sketches.crop(a1, point(1, 1), 3, 2), 2, 1)])
  whole.pixels[8] = 0
  frames = [whole, laid(whole, [(blank(1, 1, 255), 4, 1)])]
  expect lines_of(run_on([("A1", a1)], frames, "--clear 7 --sheet"))[1..]
    == ["1 / 1.pgm / 1 / A1 / 1 / 0 / 6 / 6 / found", "2 / 2.pgm / 1 / A1 / 1 / 0 / 5 / 6 / found"]
}

test "with another clear number, a patch may have 0 in it, but not that number" with scenarios {
  with_machine(() => {
    write_file("inked/ink.pgm", pgm_of(".1 2."))
    write_file("inked/lace.pgm", pgm_of("71 27"))
    write_file("shot/1.pgm", pgm_of(".171 2.27"))
    reason = "it has no fully painted 2x2 patch of more than one color"
    expect run_command("inked shot --patch-size 2 --clear 7") == CommandResult {
      exit_code: 1,
      stdout: "frames  motion  where   drawing\n1       hold    at 0,0  ink\n",
      stderr: "celfind: lace.pgm wasn't searched for: {reason}\n",
    }
  })
}

test "a drawing that can't be found is named, and the rest still are" with scenarios {
  with_cut(() => {
    before = run_command("cels cut --patch-size 2").stdout
    write_file("cels/sky.pgm", pgm_of("88 88"))
    reason = "it has no fully painted 2x2 patch of more than one color"
    expect run_command("cels cut --patch-size 2") == CommandResult {
      exit_code: 1,
      stdout: before,
      stderr: "celfind: sky.pgm wasn't searched for: {reason}\n",
    }
  })
}

test "an option that's out of range is refused" with scenarios {
  with_cut(() => {
    option = each("--visible 0", "--visible 101", "--patch-size 1", "--patches 0", "--clear 65536")
    result = run_command("cels cut {option}")
    expect result.exit_code == 2 and result.stdout == ""
  })
}

test "the sheet and the exposure sheet can't both be asked for" with scenarios {
  with_cut(() => {
    result = run_command("cels cut --exposure --sheet")
    expect result.exit_code == 2 and result.stdout == ""
    expect result.stderr.contains("--sheet and --exposure can't be used together")
  })
}
