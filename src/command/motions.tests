// The holds, slides and cycles that the command finds in painted frames.
import server/scenarios
import ../sketches { blank, counted, laid, sketch }
import ./runs { lines_of, run_on }

test "a sign that stays for 13 frames in each place is held" with scenarios {
  sign = sketch("12 34")
  frames = List.filled_by(39, i => laid(blank(9, 2, 20), [(sign, [0, 5, 7][i / 13], 0)]))
  expect lines_of(run_on([("sign", sign)], frames)) == [
    "frames  motion  where   drawing",
    "1-13    hold    at 0,0  sign",
    "14-26   hold    at 5,0  sign",
    "27-39   hold    at 7,0  sign",
  ]
}

test "a sign that stays for 12 frames slides, and so does a cloud that creeps" with scenarios {
  (sign, cloud) = (sketch("12 34"), sketch("567 891"))
  frames = List.filled_by(39, i => {
    laid(blank(9, 6, 20), [(cloud, i / 13, i / 13), (sign, i / 12 * 2, 4)])
  })

  expect lines_of(run_on([("sign", sign), ("cloud", cloud)], frames)) == [
    "frames  motion  where                                   drawing",
    "1-39    slide   from 0,0 to 2,2, +1,+1 every 13 frames  cloud",
    "1-39    slide   from 0,4 to 6,4, +2,+0 every 12 frames  sign",
  ]
}

test "a slide may be uneven, and another begins where it turns back" with scenarios {
  a1 = counted(11, 3, 2)
  frames = [0, 1, 3, 7, 5, 3, 1].map(x => laid(blank(12, 3, 99), [(a1, x, 1)]))
  expect lines_of(run_on([("A1", a1)], frames)) == [
    "frames  motion  where                               drawing",
    "1-4     slide   from 0,1 to 7,1, unevenly           A1",
    "5-7     slide   from 5,1 to 1,1, -2,+0 every frame  A1",
  ]
}

test "a drawing that shakes between two places is a cycle" with scenarios {
  a1 = counted(11, 3, 2)
  frames = [1, 2, 1, 2, 1].map(x => laid(blank(6, 4, 99), [(a1, x, 1)]))
  expect lines_of(run_on([("A1", a1)], frames)) == [
    "frames  motion  where                       drawing",
    "1-5     cycle   back at 1,1 every 2 frames  A1 x2",
  ]
}

test "a tie may be one step of a cycle" with scenarios {
  (a1, a3) = (counted(11, 3, 2), counted(21, 3, 2))
  a2 = laid(blank(4, 3), [(a1, 1, 1), (blank(1, 1, 17), 3, 2)])
  covered = laid(a1, [(blank(1, 1, 50), 2, 1)])
  frames = List.filled_by(6, i => laid(blank(6, 4, 99), [([covered, covered, a3][i % 3], 2, 1)]))
  expect lines_of(run_on([("A1", a1), ("A2", a2), ("A3", a3)], frames))
    == ["frames  motion  where   drawing", "1-6     cycle   at 2,1  (A1 or A2@-1,-1) x2, A3 x1"]
}

test "two figures that share a walk side by side each have their own cycle" with scenarios {
  cels = List.filled_by(3, i => counted(20 + 20 * i, 6, 3))
  frames = List.filled_by(24, i => {
    step = i / 2
    laid(blank(24, 4, 99), [(cels[step % 3], step, 1), (cels[(step + 1) % 3], 6 + step, 0)])
  })

  expect lines_of(run_on([("A1", cels[0]), ("A2", cels[1]), ("A3", cels[2])], frames))[1..] == [
    "1-24    cycle   from 0,1 to 11,1, +3,+0 every 6 frames  A1 x2, A2 x2, A3 x2",
    "1-24    cycle   from 6,0 to 17,0, +3,+0 every 6 frames  A2 x2, A3 x2, A1 x2",
  ]
}
