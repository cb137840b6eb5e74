// Which drawings the command names, when look-alikes and backgrounds compete.
import random
import server/scenarios { run_command }
import ../picture { Color, Picture, Point }
import ../plain { Settings }
import ../sketches {
  any_cut, blank, color_at, counted, laid, lone_figure, pixels_shown, point, sketch,
}
import ./runs { coats, high_coat, lines_of, low_coat, run_on, with_machine, write_cut }

test "flat color doesn't pick one of two wholly visible poses" with scenarios {
  drawings = [("A1", sketch("12 34")), ("A2", sketch("12.9 34.9"))]
  expect lines_of(run_on(drawings, [sketch("1299 3499")], "--sheet"))[1..] == [
    "1 / 1.pgm / 1 / A1 / 0 / 0 / 4 / 4 / possible",
    "1 / 1.pgm / 1 / A2 / 0 / 0 / 6 / 6 / possible",
  ]
}

// Returns a background of 6 rows: a skyline with no two pixels alike, over a road of color 9.
fn roadside(width: Int) -> Picture { laid(blank(width, 6, 9), [(counted(100, width, 2), 0, 0)]) }

test "a shadow only tells poses apart where it shows against the ground" with scenarios {
  ground = laid(roadside(12), [(blank(6, 4, 8), 6, 2)])
  (a1, a2) = (sketch("12 34 .."), sketch("12 34 99"))
  frames = [laid(ground, [(a1, 2, 3)]), laid(ground, [(a2, 8, 3)]), laid(ground, [(a1, 8, 3)])]
  expect lines_of(run_on([("BG", ground), ("A1", a1), ("A2", a2)], frames))[1..] == [
    "1-3     hold    at 0,0  BG",
    "1       hold    at 2,3  A1 or A2",
    "2       hold    at 8,3  A2",
    "3       hold    at 8,3  A1",
  ]
}

test "a bag of the road's color doesn't tip a tie, whether or not the road is listed"
    with scenarios {
  (road, a1) = (roadside(30), sketch("12.. 34.. 56.."))
  drawings = [("BG", road), ("A1", a1), ("A2", sketch("12.. 3497 5697"))]
  frames = List.filled_by(3, i => laid(blank(10, 6), [(road, -i, 0), (a1, 3, 3)]))
  expect lines_of(run_on(drawings, frames, each("", "--visible 30 --only A")))[1..]
    == ["1-3     hold    at 3,3  A1 or A2"]
}

test "behind another character, the pose that fits better is found" with scenarios {
  a2 = laid(counted(1, 8, 2), [(counted(11, 8, 1), 0, 1)])
  a1 = Picture { width: 4, height: 2, pixels: [1, 2, 21, 22, 11, 12, 23, 24] }
  b1 = Picture { width: 5, height: 2, pixels: [31, 5, 32, 33, 34, 35, 36, 37, 17, 38] }
  expect lines_of(
    run_on([("A1", a1), ("A2", a2), ("B1", b1)], [laid(a2, [(b1, 3, 0)])], "--sheet")
  )[1..]
    == [
      "1 / 1.pgm / 1 / B1 / 3 / 0 / 10 / 10 / found",
      "1 / 1.pgm / 2 / A2 / 0 / 0 / 8 / 16 / found",
    ]
}

test "the timeline says so if a drawing that misses the share fits as well" with scenarios {
  expect lines_of(run_on(coats, [low_coat, low_coat, high_coat])) == [
    "frames  motion  where   drawing",
    "1-2     hold    at 2,2  short or ?",
    "3       hold    at 2,1  short",
  ]
}

test "the sheet has an unlisted row for a tie that misses the share" with scenarios {
  expect lines_of(run_on(coats, [low_coat, high_coat], "--sheet"))[1..] == [
    "1 / 1.pgm / 1 / short / 2 / 2 / 8 / 12 / possible",
    "1 / 1.pgm / 1 /  /  /  /  /  / unlisted",
    "2 / 2.pgm / 1 / short / 2 / 1 / 12 / 12 / found",
  ]
}

// The avenue is twice as wide as the frames. It has the street's sky and road, but other houses.
fn backgrounds() -> List<(Str, Picture)> {
  (sky, road) = ("1".repeat(12), "2".repeat(12))
  houses = "133311111111115551111111 134311111111115651111111 133311111111115551111111"
  [
    ("avenue", sketch("{sky}{sky} {houses} {road}{road} {road}{road}")),
    ("street", sketch("{sky} 111111177771 111111178871 111111177771 {road} {road}")),
  ]
}

const man = Picture { width: 2, height: 3, pixels: [7, 9, 7, 10, 11, 11] }

test "a background isn't named in place of one that's too long to meet the share" with scenarios {
  frame = laid(blank(12, 6), [(backgrounds()[0].1, 0, 0), (man, 7, 1)])
  expect lines_of(run_on(backgrounds(), [frame])) == ["No drawing was found in any frame."]
  expect lines_of(run_on(backgrounds() + [("man", man)], [frame]))
    == ["frames  motion  where   drawing", "1       hold    at 7,1  man"]
}

test "a background that's really there is named, though a longer one is like it" with scenarios {
  frame = laid(backgrounds()[1].1, [(man, 2, 1)])
  expect lines_of(run_on(backgrounds() + [("man", man)], [frame], "--sheet"))[1..] == [
    "1 / 1.pgm / 1 / street / 0 / 0 / 66 / 72 / found",
    "1 / 1.pgm / 2 / man / 2 / 1 / 6 / 6 / found",
  ]
}

test "a bus isn't lost or doubted for one that's parked in the background" with scenarios {
  // The long background misses the share, and its parked bus is out of the frame.
  (length, width, pan, x) = each((22, 22, 0, 12), (48, 16, -20, 6))
  bus = counted(11, 6, 2)
  road = laid(roadside(length), [(bus, 1, 3)])
  frames = List.filled_by(3, i => {
    laid(blank(width, 6), [(road, pan, 0), (bus, x + i, 3), (blank(1, 4, 50), x + 4, 2)])
  })

  lines = lines_of(run_on([("BG", road), ("bus", bus)], frames))
    .map(line => line.words().list().join(" "))
  slide = "1-3 slide from {x},3 to {x + 2},3, +1,+0 every frame bus"
  expect lines[1..].join("; ") == if pan == 0 { "1-3 hold at 0,0 BG; {slide}" } else { slide }
}

test "a bus isn't lost for its copy in a spare background that isn't solid" with scenarios {
  bus = counted(11, 6, 2)
  road = laid(roadside(30), [(bus, 1, 3)])
  var spare = laid(road, [(counted(200, 30, 2), 0, 0)])
  spare.pixels[0] = 0
  frame = laid(blank(22, 6), [(road, -8, 0), (bus, 7, 3), (blank(1, 4, 50), 11, 2)])
  expect lines_of(
    run_on([("BG", road), ("bus", bus), ("spare", spare)], [frame], "--visible 30")
  )[1..] == ["1       hold    at -8,0  BG", "1       hold    at 7,3   bus"]
}

// Returns a frame's rows of the sheet. The plain search says what's where, and the pixels are
// counted again from the whole cel.
fn plain_rows(cels: [Picture], frame: Picture, number: Int, settings: Settings) -> List<Text> {
  found = plain.locate(cels, frame, settings)
  if found.is_empty() {
    return ["{number} / {number}.pgm /  /  /  /  /  /  / nothing"]
  }

  var rows = List<Text>()
  for index, sighting in found {
    start = "{number} / {number}.pgm / {index + 1}"
    verdict = if sighting.possibilities.size > 1 or sighting.has_unlisted {
      "possible"
    } else {
      "found"
    }

    for each in sighting.possibilities {
      cel = cels[each.drawing]
      painted = plain.corners(cel, 1).filter(at => color_at(cel, at.x, at.y) != settings.clear)
      Point { x, y } = each.at.minus(point(painted.map(at => at.x).sorted()[0], painted[0].y))
      visible =
        painted.count(at => color_at(cel, at.x, at.y) == color_at(frame, x + at.x, y + at.y))
      rows.push("{start} / {each.drawing} / {x} / {y} / {visible} / {painted.size} / {verdict}")
    }

    if sighting.has_unlisted { rows.push("{start} /  /  /  /  /  / unlisted") }
  }

  rows
}

fn numbered(cels: [Picture]) -> List<(Text, Picture)> {
  List.filled_by(cels.size, number => ("{number}", cels[number]))
}

test "the sheet of any cut is the plain version's, with the files' own counts" (seed: u64)
    with scenarios {
  set_time_limit(120s)
  var rng = random.new(seed)
  (clear, count, share) =
    ([Color(0), 1, 3, 255, 256][rng.below(5)], 1 + rng.below(6), 20 + rng.below(70))
  (cels, frames) = any_cut(edit rng, clear)
  var expected = List<Text>()
  for index, frame in frames {
    expected.append(plain_rows(cels, frame, index + 1, Settings { clear, size: 2, count, share }))
  }

  with_machine(() => {
    write_cut(edit rng, numbered(cels), frames)
    options = "--patch-size 2 --patches {count} --visible {share} --clear {clear}"
    result = run_command("d f --sheet {options}")
    expect result.exit_code == u8(cels.any(cel => plain.patches(cel, clear, 2).is_empty()))
    expect result.stdout.lines()[1..].map(line => line.replace("\t", " / ")) == expected
  })
}

// This tries every drawing in every place, whatever share of it would show.
test "a figure is only called found if no other drawing would look the same there" (seed: u64)
    with scenarios {
  set_time_limit(120s)
  (cels, frame) = lone_figure(seed)
  var rng = random.new(seed)
  with_machine(() => {
    write_cut(edit rng, numbered(cels), [frame])
    for share in 20..=100 by 20 {
      sheet = run_command("d f --sheet --patch-size 2 --visible {share}").stdout
      for row in sheet.lines().filter(line => line.ends_with("found")) {
        numbers = row.split('\t').filter_map(cell => cell.to_int())
        [_, _, drawing, x, y, visible, painted] = numbers else panic("a row has seven numbers")
        shown = pixels_shown(cels[drawing], frame, point(x, y))
        for other, cel in cels {
          for spot in plain.corners(cel, 1) {
            at = shown[0].minus(spot)
            theirs = pixels_shown(cel, frame, at)
            if (other, at) == (drawing, point(x, y)) or shown.any(pixel => not theirs.has(pixel)) {
              continue
            }

            // A wholly visible drawing beats a partly hidden one that matches no more.
            expect visible == painted == theirs.size
            expect theirs.size < cel.pixels.count(color => color != 0)
          }
        }
      }
    }
  })
}
