// These tests run the real main on a simulated machine.
import random
import system
import unicode
import server/scenarios { CommandResult, run_command, write_file }
import ./picture { Picture, Point }
import ./plain { Settings }
import ./plain_exposure { Cel, Cut }
import ./plain_selection
import ./sketches {
  blank, color_at, counted, crowded_scene, lone_figure, paint, painted_scene, pixels_shown, point,
  sketch, widened, with_clear,
}

fn pgm_of(text: Str) -> Text {
  picture = sketch(text)
  "P2 {picture.width} {picture.height} 9\n{picture.pixels.map(color => "{color}").join(" ")}\n"
}

// Runs the scene on a machine that has no files.
fn with_machine(scene: fn()) { scenarios.run(main, autostart: false, scene) }

// Two poses that differ in one pixel. The second one's cel has a margin.
fn with_cut(scene: fn()) {
  with_machine(() => {
    write_file("cels/notes.txt", "cut 12")
    write_file("cels/open.pgm", pgm_of("123 456"))
    write_file("cels/shut.pgm", pgm_of(".... .123 .457"))
    write_file("cut/f1.pgm", pgm_of("81238 84568"))
    write_file("cut/f2.pgm", pgm_of("88123 88457"))
    write_file("cut/f9.pgm", pgm_of("12388 45988"))
    write_file("cut/f10.pgm", pgm_of("88888 88888"))
    scene()
  })
}

// Writes the drawings in the folder d, and the frames in f.
fn write_cut(edit rng: random.Rng, drawings: [(Text, Picture)], frames: [Picture]) {
  for (title, cel) in drawings { write_in_any_form(edit rng, "d/{title}.pgm", cel) }
  for index, frame in frames { write_in_any_form(edit rng, "f/{index + 1}.pgm", frame) }
}

// Searches these frames by patches of 2 by 2, on a machine of its own.
fn run_on(drawings: [(Str, Picture)], frames: [Picture], options: Str = "") -> CommandResult {
  var rng = random.new(1), result = CommandResult {}
  with_machine(() => {
    write_cut(edit rng, drawings.map(((title, cel)) => ("{title}", cel)), frames)
    result = run_command("d f --patch-size 2 {options}")
  })

  result
}

// Returns the output of a run that has to succeed, with " / " for each tab.
fn lines_of(result: CommandResult) -> List<Text> {
  expect result.exit_code == 0 and result.stderr == ""
  result.stdout.lines().map(line => line.replace("\t", " / "))
}

fn refusal(message: Str) -> CommandResult {
  CommandResult { exit_code: 2, stderr: "celfind: {message}\n" }
}

test "the timeline is printed unless the sheet is asked for" with scenarios {
  with_cut(() => {
    expect run_command("cels cut --patch-size 2").stdout.lines() == [
      "frames  motion  where    drawing",
      "1       hold    at 1,0   open",
      "2       hold    at 1,-1  shut",
      "3       hold    at 0,0   open or shut@-1,-1",
    ]
  })
}

test "the sheet says where each cel's corner is in each frame" with scenarios {
  with_cut(() => {
    expect lines_of(run_command("cels cut --sheet --patch-size 2")) == [
      "frame / file / sighting / drawing / x / y / visible / painted / verdict",
      "1 / f1.pgm / 1 / open / 1 / 0 / 6 / 6 / found",
      "2 / f2.pgm / 1 / shut / 1 / -1 / 6 / 6 / found",
      "3 / f9.pgm / 1 / open / 0 / 0 / 5 / 6 / possible",
      "3 / f9.pgm / 1 / shut / -1 / -1 / 5 / 6 / possible",
      "4 / f10.pgm /  /  /  /  /  /  / nothing",
    ]
  })
}

test "the share and the clear number can be chosen" with scenarios {
  with_cut(() => {
    (option, row) = each(
      ("--visible 83", "3 / f9.pgm / 1 / open / 0 / 0 / 5 / 6 / possible"),
      ("--visible 84", "3 / f9.pgm /  /  /  /  /  /  / nothing"),
      ("--clear 6", "3 / f9.pgm / 1 / open / 0 / 0 / 5 / 5 / found"),
    )
    expect lines_of(run_command("cels cut --sheet --patch-size 2 {option}"))[3] == row
  })
}

test "with another clear number, a patch may have 0 in it, but not that number" with scenarios {
  with_machine(() => {
    write_file("inked/ink.pgm", pgm_of(".1 2."))
    write_file("inked/lace.pgm", pgm_of("71 27"))
    write_file("shot/1.pgm", pgm_of(".171 2.27"))
    reason = "it has no fully painted 2x2 patch of more than one color"
    expect run_command("inked shot --patch-size 2 --clear 7") == CommandResult {
      exit_code: 1,
      stdout: "frames  motion  where   drawing\n1       hold    at 0,0  ink\n",
      stderr: "celfind: lace.pgm wasn't searched for: {reason}\n",
    }
  })
}

test "a name may be Japanese, and can't break a row" with scenarios {
  with_cut(() => {
    write_file("cels/背景\t1.pgm", pgm_of("81 84"))
    expect lines_of(run_command("cels cut --sheet --patch-size 2"))
      .has("1 / f1.pgm / 2 / 背景\u{fffd}1 / 0 / 0 / 4 / 4 / found")
  })
}

// The avenue is twice as wide as the frames. It has the street's sky and road, but other houses.
fn backgrounds() -> List<(Str, Picture)> {
  (sky, road) = ("1".repeat(12), "2".repeat(12))
  houses = "133311111111115551111111 134311111111115651111111 133311111111115551111111"
  [
    ("avenue", sketch("{sky}{sky} {houses} {road}{road} {road}{road}")),
    ("street", sketch("{sky} 111111177771 111111178871 111111177771 {road} {road}")),
  ]
}

const man = Picture { width: 2, height: 3, pixels: [7, 9, 7, 10, 11, 11] }

test "a background isn't named in place of one that's too long to meet the share" with scenarios {
  frame = laid(blank(12, 6), [(backgrounds()[0].1, 0, 0), (man, 7, 1)])
  expect lines_of(run_on(backgrounds(), [frame])) == ["No drawing was found in any frame."]
  expect lines_of(run_on(backgrounds() + [("man", man)], [frame]))
    == ["frames  motion  where   drawing", "1       hold    at 7,1  man"]
}

test "a background that's really there is named, though a longer one is like it" with scenarios {
  frame = laid(backgrounds()[1].1, [(man, 2, 1)])
  expect lines_of(run_on(backgrounds() + [("man", man)], [frame], "--sheet"))[1..] == [
    "1 / 1.pgm / 1 / street / 0 / 0 / 66 / 72 / found",
    "1 / 1.pgm / 2 / man / 2 / 1 / 6 / 6 / found",
  ]
}

// Two coats differ only in their length. The frames show two rows of one, or three.
const coats: List<(Str, Picture)> = [
  ("long", sketch("1234 5678 9999 9999 9999 9999")),
  ("short", sketch("1234 5678 9999")),
]

const low_coat = sketch("........ ........ ..1234.. ..5678..")
const high_coat = sketch("........ ..1234.. ..5678.. ..9999..")

test "the timeline says so if a drawing that misses the share fits as well" with scenarios {
  expect lines_of(run_on(coats, [low_coat, low_coat, high_coat])) == [
    "frames  motion  where   drawing",
    "1-2     hold    at 2,2  short or ?",
    "3       hold    at 2,1  short",
  ]
}

test "so does the sheet, without naming it" with scenarios {
  expect lines_of(run_on(coats, [low_coat, high_coat], "--sheet"))[1..] == [
    "1 / 1.pgm / 1 / short / 2 / 2 / 8 / 12 / possible",
    "1 / 1.pgm / 1 /  /  /  /  /  / unlisted",
    "2 / 2.pgm / 1 / short / 2 / 1 / 12 / 12 / found",
  ]
}

test "a sign that stays for 13 frames in each place is held" with scenarios {
  sign = sketch("12 34")
  frames = List.filled_by(39, i => laid(blank(9, 2, 20), [(sign, [0, 5, 7][i / 13], 0)]))
  expect lines_of(run_on([("sign", sign)], frames)) == [
    "frames  motion  where   drawing",
    "1-13    hold    at 0,0  sign",
    "14-26   hold    at 5,0  sign",
    "27-39   hold    at 7,0  sign",
  ]
}

test "one that stays for 12 frames slides, and so does a cloud that creeps" with scenarios {
  (sign, cloud) = (sketch("12 34"), sketch("567 891"))
  frames = List.filled_by(39, i => {
    laid(blank(9, 6, 20), [(cloud, i / 13, i / 13), (sign, i / 12 * 2, 4)])
  })

  expect lines_of(run_on([("sign", sign), ("cloud", cloud)], frames)) == [
    "frames  motion  where                                   drawing",
    "1-39    slide   from 0,0 to 2,2, +1,+1 every 13 frames  cloud",
    "1-39    slide   from 0,4 to 6,4, +2,+0 every 12 frames  sign",
  ]
}

test "a drawing that can't be found is named, and the rest still are" with scenarios {
  with_cut(() => {
    before = run_command("cels cut --patch-size 2").stdout
    write_file("cels/sky.pgm", pgm_of("88 88"))
    reason = "it has no fully painted 2x2 patch of more than one color"
    expect run_command("cels cut --patch-size 2") == CommandResult {
      exit_code: 1,
      stdout: before,
      stderr: "celfind: sky.pgm wasn't searched for: {reason}\n",
    }
  })
}

test "drawings whose names differ only in their extensions are refused" with scenarios {
  with_cut(() => {
    write_file("cels/open.PGM", pgm_of("567 891"))
    expect run_command(
      "cels cut --patch-size 2{each("", " --sheet", " --exposure", " --only shut")}"
    ) == refusal("cels: open.PGM and open.pgm would print alike")
  })
}

// These are 歩き1 and 走り1 in Shift JIS.
const walking: List<u8> = [0x95, 0xe0, 0x82, 0xab, 0x31]
const running: List<u8> = [0x91, 0x96, 0x82, 0xe8, 0x31]

test "so are names that aren't UTF-8, but only if they print alike" with scenarios {
  with_cut(() => {
    for name in [walking, running] {
      write_file("cut/{system.decode_file_name(name)}.pgm", pgm_of("88 88"))
    }

    write_file("cels/{system.decode_file_name(walking)}.pgm", pgm_of("567 891"))
    expect run_command("cels cut --patch-size 2").exit_code == 0
    write_file("cels/{system.decode_file_name(running)}.pgm", pgm_of("567 892"))
    (first, second) = (`\x{91}\x{96}\x{82}\x{e8}1.pgm`, `\x{95}\x{e0}\x{82}\x{ab}1.pgm`)
    note = "(whose name isn't UTF-8)"
    expect run_command("cels cut --patch-size 2")
      == refusal("cels: {first} {note} and {second} {note} would print alike")
  })
}

// Among these are controls, a direction mark, a byte that isn't UTF-8, and が in its two spellings.
const endings: List<Text> = [
  "",
  "a",
  "A",
  " ",
  "1",
  "１",
  "\t",
  "\u{1b}",
  "\u{200e}",
  "\u{200f}\t",
  "\u{fffd}",
  "\u{10fe95}",
  "\u{304c}",
  "か\u{3099}",
]

// Returns the timeline and the sheet as a person sees them.
fn seen_output(folder: Str) -> List<Text> {
  ["", " --sheet"].map(option => {
    result = run_command("{folder} f --patch-size 2{option}")
    expect result.exit_code == 0
    unicode.nfc(result.stdout.words().list().join(" "))
  })
}

// Each drawing is first searched for alone, to see how its name is printed.
test "two drawings are refused just if their names would be printed alike" with scenarios {
  titles = ["w{each(endings)}", "w{each(endings)}"]
  with_machine(() => {
    write_file("f/1.pgm", pgm_of("12 34"))
    for (folder, file) in [("one", "{titles[0]}.pgm"), ("two", "{titles[1]}.PGM")] {
      write_file("{folder}/{file}", pgm_of("12 34"))
      write_file("both/{file}", pgm_of("12 34"))
    }

    (one, two) = (seen_output("one"), seen_output("two"))
    is_alike = one[0] == two[0] or one[1] == two[1]
    result = run_command("both f --patch-size 2")
    expect result.exit_code == (if is_alike { 2 } else { 0 })
    expect result.stdout.is_empty() == is_alike
  })
}

test "a damaged file is named, and nothing is printed" with scenarios {
  with_cut(() => {
    file = each("cels/torn.pgm", "cut/f5.pgm")
    write_file(file, "P5 2 2 255\nabc")
    expect run_command("cels cut{each("", " --exposure", " --only open")}")
      == refusal("{file}: it ends before its last pixel")
  })
}

test "damage is refused even if the file has about a byte for each pixel" with scenarios {
  with_cut(() => {
    (contents, reason) = each(
      ("P5 2 2 255\nabcde", "it goes on after its last pixel"),
      ("P5 2 2 256\nabcd", "it ends before its last pixel"),
      ("P2 2 2 255\n1 2", "it ends before its last pixel"),
      ("P5 2 2 99\nabcd", "a pixel isn't a number from 0 to the header's largest"),
    )
    write_file("cut/f5.pgm", contents)
    expect run_command("cels cut") == refusal("cut/f5.pgm: {reason}")
  })
}

// Returns a binary file with a byte for each pixel.
fn bytes_of(header: Str, text: Str) -> List<u8> {
  concat([header, sketch(text).pixels.map(color => u8(color))])
}

test "binary frames are read as plain ones are, whether or not they repeat" with scenarios {
  with_cut(() => {
    header = each("P5 5 2 255\n", "P5 5 2 9\n", "P5 #{"-".repeat(300)}\n5 2 9\n")
    texts = ["81238 84568", "81238 84568", "81238 84578", "88123 88457", "88123 88457"]
    for number in 0..40 {
      write_file("plain/{number}.pgm", pgm_of(texts[number % 5]))
      write_file("binary/{number}.pgm", bytes_of(header, texts[number % 5]))
    }

    // These have the same bytes as the frame before, in another shape.
    write_file("plain/1.pgm", pgm_of("81 23 88 45 68"))
    write_file("binary/1.pgm", bytes_of("P5 2 5 9\n", "81 23 88 45 68"))
    expected = run_command("cels plain --sheet --patch-size 2")
    expect expected.exit_code == 0 and run_command("cels binary --sheet --patch-size 2") == expected
  })
}

test "a frame with colors over 255 leaves no trace in the next ones" with scenarios {
  with_machine(() => {
    write_file("one/tile.pgm", "P2 2 2 9 1 2 3 4")
    write_file("mixed/1.pgm", "P2 2 2 300 300 300 300 300")
    for number in 2..=40 {
      write_file("mixed/{number}.pgm", bytes_of("P5 2 2 9\n", "12 34"))
    }

    expect run_command("one mixed --patch-size 2").stdout.lines()
      == ["frames  motion  where   drawing", "2-40    hold    at 0,0  tile"]
  })
}

test "a repeated frame still has to agree with its own header" with scenarios {
  with_cut(() => {
    for number in 0..40 {
      write_file("held/{number}.pgm", bytes_of("P5 2 1 9\n", "18"))
    }

    write_file("held/1.pgm", bytes_of("P5 2 1 7\n", "18"))
    write_file("held/30.pgm", "P5")
    reason = "a pixel isn't a number from 0 to the header's largest"
    expect run_command("cels held") == refusal("held/1.pgm: {reason}")
  })
}

// Writes it as a plain or a binary file, whose header may allow for more colors than it has.
fn write_in_any_form(edit rng: random.Rng, name: Str, picture: Picture) {
  largest = max(picture.pixels.max() else 0, [Color(1), 255, 256][rng.below(3)])
  header = "{picture.width} {picture.height} {largest}\n"
  if rng.below(4) == 0 {
    write_file(name, "P2 {header}{picture.pixels.map(color => "{color}").join(" ")}")
    return
  }

  var bytes = concat(["P5 ", header])
  for color in picture.pixels {
    if largest > 255 { bytes.put_be16(color) } else { bytes.push(u8(color)) }
  }

  write_file(name, bytes)
}

// Returns a frame's rows of the sheet. The plain search says what's where, and the pixels are
// counted again from the whole cel.
fn plain_rows(cels: [Picture], frame: Picture, number: Int, settings: Settings) -> List<Text> {
  found = plain.locate(cels, frame, settings)
  if found.is_empty() {
    return ["{number} / {number}.pgm /  /  /  /  /  /  / nothing"]
  }

  var rows = List<Text>()
  for index, sighting in found {
    start = "{number} / {number}.pgm / {index + 1}"
    verdict = if sighting.possibilities.size > 1 or sighting.has_unlisted {
      "possible"
    } else {
      "found"
    }

    for each in sighting.possibilities {
      cel = cels[each.drawing]
      painted = plain.corners(cel, 1).filter(at => color_at(cel, at.x, at.y) != settings.clear)
      Point { x, y } = each.at.minus(point(painted.map(at => at.x).sorted()[0], painted[0].y))
      visible =
        painted.count(at => color_at(cel, at.x, at.y) == color_at(frame, x + at.x, y + at.y))
      rows.push("{start} / {each.drawing} / {x} / {y} / {visible} / {painted.size} / {verdict}")
    }

    if sighting.has_unlisted { rows.push("{start} /  /  /  /  /  / unlisted") }
  }

  rows
}

// Returns cels with clear margins, and frames of which some are held, and some have colors
// over 255.
fn any_cut(edit rng: random.Rng, clear: Color) -> (List<Picture>, List<Picture>) {
  (arts, first) = crowded_scene(u64(rng.below(1 << 40)))
  var cels = arts.map(art => {
    var cel = blank(art.width + 3, art.height + 3)
    paint(edit cel, art, point(rng.below(4), rng.below(4)))
    cel
  })

  cels[1] = widened(cels[1])
  var frames = List<Picture>(), frame = copy first
  for _ in 0..24 {
    if rng.below(4) == 0 { frame = copy first }
    if rng.below(2) == 0 {
      paint(edit frame, cels[rng.below(cels.size)], point(rng.below(14) - 4, rng.below(9) - 4))
    }

    frames.push(with_clear(frame, clear))
  }

  (cels.map(cel => with_clear(cel, clear)), frames)
}

fn numbered(cels: [Picture]) -> List<(Text, Picture)> {
  List.filled_by(cels.size, number => ("{number}", cels[number]))
}

test "the sheet of any cut is the plain version's, with the files' own counts" (seed: u64)
    with scenarios {
  set_time_limit(120s)
  var rng = random.new(seed)
  (clear, count, share) =
    ([Color(0), 1, 3, 255, 256][rng.below(5)], 1 + rng.below(6), 20 + rng.below(70))
  (cels, frames) = any_cut(edit rng, clear)
  var expected = List<Text>()
  for index, frame in frames {
    expected.append(plain_rows(cels, frame, index + 1, Settings { clear, size: 2, count, share }))
  }

  with_machine(() => {
    write_cut(edit rng, numbered(cels), frames)
    options = "--patch-size 2 --patches {count} --visible {share} --clear {clear}"
    result = run_command("d f --sheet {options}")
    expect result.exit_code == u8(cels.any(cel => plain.patches(cel, clear, 2).is_empty()))
    expect result.stdout.lines()[1..].map(line => line.replace("\t", " / ")) == expected
  })
}

// This tries every drawing in every place, whatever share of it would show.
test "a figure is only called found if no other drawing would look the same there" (seed: u64)
    with scenarios {
  set_time_limit(120s)
  (cels, frame) = lone_figure(seed)
  var rng = random.new(seed)
  with_machine(() => {
    write_cut(edit rng, numbered(cels), [frame])
    for share in 20..=100 by 20 {
      sheet = run_command("d f --sheet --patch-size 2 --visible {share}").stdout
      for row in sheet.lines().filter(line => line.ends_with("found")) {
        numbers = row.split('\t').filter_map(cell => cell.to_int())
        [_, _, drawing, x, y, visible, painted] = numbers else panic("a row has seven numbers")
        shown = pixels_shown(cels[drawing], frame, point(x, y))
        for other, cel in cels {
          for spot in plain.corners(cel, 1) {
            at = shown[0].minus(spot)
            theirs = pixels_shown(cel, frame, at)
            if (other, at) == (drawing, point(x, y)) or shown.any(pixel => not theirs.has(pixel)) {
              continue
            }

            // A wholly visible drawing beats a partly hidden one that matches no more.
            expect visible == painted == theirs.size
            expect theirs.size < cel.pixels.count(color => color != 0)
          }
        }
      }
    }
  })
}

test "a missing or empty folder is refused" with scenarios {
  with_cut(() => {
    write_file("other/a.png", "")
    expect run_command("cels none") == refusal("none: no such file or folder")
    expect run_command("other cut") == refusal("other: it has no .pgm files")
  })
}

test "an option that's out of range is refused" with scenarios {
  with_cut(() => {
    option = each("--visible 0", "--visible 101", "--patch-size 1", "--patches 0", "--clear 65536")
    result = run_command("cels cut {option}")
    expect result.exit_code == 2 and result.stdout == ""
  })
}

test "the sheet and the exposure sheet can't both be asked for" with scenarios {
  with_cut(() => {
    result = run_command("cels cut --exposure --sheet")
    expect result.exit_code == 2 and result.stdout == ""
    expect result.stderr.contains("--sheet and --exposure can't be used together")
  })
}

fn exposure_of(drawings: [(Str, Picture)], frames: [Picture]) -> List<Text> {
  lines_of(run_on(drawings, frames, "--exposure"))
}

// Lays each cel at its x and y, from the back to the front.
fn laid(take frame: Picture, cels: [(Picture, Int, Int)]) -> Picture {
  for (cel, x, y) in cels { paint(edit frame, cel, point(x, y)) }
  frame
}

test "each level that's sighted has a column" with scenarios {
  titles = ["A_0001", "A2a", "c10_B-3", "c9_B 3", "歩き１２", "7", "book", "Z1"]
  cels = List.filled_by(8, i => counted(1 + 4 * i, 2, 2))
  frames = [[0, 2, 3, 5], [1, 1, 4, 6]].map(shown => {
    laid(blank(12, 2), List.filled_by(4, i => (cels[shown[i]], 3 * i, 0)))
  })

  expect exposure_of(List.filled_by(8, i => (titles[i], cels[i])), frames) == [
    "frame / A / book / c9_B / c10_B / 歩き / 7 / unexplained",
    "1 / A_0001 at 0,0 / - / c9_B 3 at 6,0 / c10_B-3 at 3,0 / - / 7 at 9,0 / 0",
    "2 / A2a at 0,0; A2a at 3,0 / book at 9,0 / - / - / 歩き１２ at 6,0 / - / 0",
    "",
    "front / back / frames",
  ]
}

test "a tie is listed under its level, or as unsure if it has several" with scenarios {
  (ground, a1, cover) = (counted(100, 8, 5), counted(1, 4, 3), blank(1, 1, 90))
  (a2, b1) = (laid(a1, [(blank(1, 1, 50), 3, 2)]), laid(a1, [(blank(1, 1, 60), 0, 0)]))
  either_level = laid(ground, [(a1, 2, 1), (cover, 2, 1)])
  frames = [
    laid(ground, [(a1, 2, 1)]),
    laid(ground, [(a1, 2, 1), (cover, 5, 3)]),
    either_level,
    either_level,
    laid(ground, [(b1, 2, 1)]),
  ]
  expect exposure_of([("BG", ground), ("A1", a1), ("A2", a2), ("B1", b1)], frames) == [
    "frame / BG / A / B / unsure / unexplained",
    "1 / BG at 0,0 / A1 at 2,1 / - / - / 0",
    "2 / | / A1 or A2 at 2,1 / - / - / 1 from 5,3 to 5,3",
    "3 / | / ? / ? / A1 or B1 at 2,1 / 1 from 2,1 to 2,1",
    "4 / | / ? / ? / | / 1 from 2,1 to 2,1",
    "5 / | / - / B1 at 2,1 / - / 0",
    "",
    "front / back / frames",
    "A / BG / 1",
    "B / BG / 5",
  ]
}

test "a cell gives each cel's corner, and a name can't break it" with scenarios {
  drawings = [("A\t1", sketch("123 456")), ("A\n2", sketch(".... .123 .457"))]
  expect exposure_of(drawings, [sketch(".123 .457"), sketch("123. 45..")]) == [
    "frame / A\u{fffd} / unexplained",
    "1 / A\u{fffd}2 at 0,-1 / 0",
    "2 / A\u{fffd}1 or A\u{fffd}2@-1,-1 at 0,0 / 0",
    "",
    "front / back / frames",
  ]
}

test "copies are listed best first, and are still held when that order changes" with scenarios {
  frames = ["123.123 45..456", "123.123 456.45.", "123.... 456....", "123.123 456.45."]
  expect exposure_of([("A1", sketch("123 456"))], frames.map(frame => sketch(frame))) == [
    "frame / A / unexplained",
    "1 / A1 at 4,0; A1 at 0,0 / 0",
    "2 / | / 0",
    "3 / A1 at 0,0 / 0",
    "4 / A1 at 0,0; A1 at 4,0 / 0",
    "",
    "front / back / frames",
  ]
}

test "paint that no sighting shows is counted in every frame" with scenarios {
  a1 = counted(1, 4, 3)
  whole = laid(blank(8, 4), [(a1, 2, 1)])
  smudged = laid(whole, [(counted(50, 2, 1), 4, 3)])
  frames = [blank(8, 4), laid(blank(8, 4), [(a1, -3, 1)]), whole, smudged, smudged, whole]
  expect exposure_of([("A1", a1)], frames) == [
    "frame / A / unexplained",
    "1 / - / 0",
    "2 / - / 3 from 0,1 to 0,3",
    "3 / A1 at 2,1 / 0",
    "4 / | / 2 from 4,3 to 5,3",
    "5 / | / 2 from 4,3 to 5,3",
    "6 / | / 0",
    "",
    "front / back / frames",
  ]
}

test "a pixel is explained if any possibility shows it" with scenarios {
  drawings = [("A1", sketch("51236 .456.")), ("A2", sketch("71238 .456."))]
  expect exposure_of(drawings, [sketch("51238 .456.")])[1] == "1 / A1 or A2 at 0,0 / 0"
}

test "with nothing found there's no level, and an unfindable drawing is named" with scenarios {
  with_machine(() => {
    write_file("d/sky1.pgm", pgm_of("88 88"))
    write_file("f/1.pgm", pgm_of("788 7.7"))
    reason = "it has no fully painted 2x2 patch of more than one color"
    expect run_command("d f --patch-size 2 --exposure --clear 7") == CommandResult {
      exit_code: 1,
      stdout: "frame\tunexplained\n1\t3 from 1,0 to 2,1\n\nfront\tback\tframes\n",
      stderr: "celfind: sky1.pgm wasn't searched for: {reason}\n",
    }
  })
}

test "the second table has the frames in which each level covers another" with scenarios {
  (ground, a1, a2, b1) =
    (counted(100, 10, 6), counted(1, 3, 3), counted(11, 3, 3), counted(21, 4, 3))
  with_b = laid(ground, [(b1, 1, 1)])
  frames = [
    laid(with_b, [(a1, 4, 2)]),
    laid(with_b, [(a1, 4, 2)]),
    laid(with_b, [(a2, 6, 2)]),
    laid(ground, [(a2, 6, 2)]),
    laid(ground, [(a2, 7, 2)]),
    laid(with_b, [(a2, 4, 2)]),
  ]
  expect exposure_of([("BG", ground), ("A1", a1), ("A2", a2), ("B1", b1)], frames) == [
    "frame / BG / B / A / unexplained",
    "1 / BG at 0,0 / B1 at 1,1 / A1 at 4,2 / 0",
    "2 / | / | / | / 0",
    "3 / | / | / A2 at 6,2 / 0",
    "4 / | / - / | / 0",
    "5 / | / - / A2 at 7,2 / 0",
    "6 / | / B1 at 1,1 / A2 at 4,2 / 0",
    "",
    "front / back / frames",
    "B / BG / 1-3,6",
    "A / BG / 1-6",
    "A / B / 1-2,6",
  ]
}

test "flat color, a pixel that both show and an unlisted cover aren't coverings" with scenarios {
  (a1, b1, c1) = (sketch("12999 34999"), counted(11, 4, 2), counted(21, 4, 2))
  d1 = Picture { width: 3, height: 2, pixels: [24, 31, 32, 28, 33, 34] }
  frames = [
    laid(blank(8, 2), [(b1, 4, 0), (a1, 0, 0)]),
    laid(blank(8, 2), [(c1, 0, 0), (d1, 3, 0)]),
    laid(blank(8, 2), [(b1, 4, 0), (c1, 1, 0), (blank(1, 2, 90), 4, 0)]),
  ]
  expect exposure_of([("A1", a1), ("B1", b1), ("C1", c1), ("D1", d1)], frames) == [
    "frame / A / B / C / D / unexplained",
    "1 / A1 at 0,0 / B1 at 4,0 / - / - / 0",
    "2 / - / - / C1 at 0,0 / D1 at 3,0 / 0",
    "3 / - / B1 at 4,0 / C1 at 1,0 / - / 2 from 4,0 to 4,1",
    "",
    "front / back / frames",
  ]
}

test "a sighting with an unlisted possibility is under its level, and covers nothing"
    with scenarios {
  (ground, coat) = (counted(100, 8, 4), sketch("1234 5678 9999"))
  long = sketch("1234 5678 9999 9999 9999 9999")
  frames = [2, 2, 0].map(y => laid(ground, [(coat, 2, y)]))
  expect exposure_of([("coat1", coat), ("long1", long), ("BG", ground)], frames) == [
    "frame / BG / coat / unexplained",
    "1 / BG at 0,0 / coat1 or ? at 2,2 / 0",
    "2 / | / | / 0",
    "3 / | / coat1 at 2,0 / 0",
    "",
    "front / back / frames",
    "coat / BG / 3",
  ]
}

test "of levels that cover each other, the one that does so less often is behind" with scenarios {
  (a1, b1, c1) = (counted(1, 3, 3), counted(11, 4, 3), counted(31, 4, 3))
  b_over_c = laid(blank(9, 5), [(c1, 5, 0), (b1, 2, 0)])
  c_over_b = laid(blank(9, 5), [(b1, 2, 0), (c1, 5, 0)])
  frames = [laid(b_over_c, [(a1, 0, 2)]), b_over_c, b_over_c, c_over_b, c_over_b]
  expect exposure_of([("A1", a1), ("B1", b1), ("C1", c1)], frames) == [
    "frame / C / B / A / unexplained",
    "1 / C1 at 5,0 / B1 at 2,0 / A1 at 0,2 / 0",
    "2 / | / | / - / 0",
    "3 / | / | / - / 0",
    "4 / | / | / - / 0",
    "5 / | / | / - / 0",
    "",
    "front / back / frames",
    "C / B / 4-5",
    "B / C / 1-3",
    "A / B / 1",
  ]
}

fn expect_plain_exposure(
  edit rng: random.Rng,
  pictures: [Picture],
  frames: [Picture],
  clear: Color,
  patch_size: Int,
) {
  cels = List.filled_by(pictures.size, number => {
    level = ["A", "B", "C", "D"][rng.below(4)]
    Cel { title: "{level}{number}", level, picture: pictures[number] }
  })

  with_machine(() => {
    write_cut(edit rng, cels.map(cel => (cel.title, cel.picture)), frames)
    command = "d f --patch-size {patch_size} --visible {20 + rng.below(60)} --clear {clear}"
    (sheet, result) = (run_command("{command} --sheet"), run_command("{command} --exposure"))
    expect result.exit_code == sheet.exit_code and result.stderr == sheet.stderr
    expect result.stdout.lines().map(line => "{line}")
      == Cut { cels, frames, clear, patch_size }.exposure(sheet.stdout)
  })
}

test "the exposure sheet of a crowded cut is the plain version's" (seed: u64) with scenarios {
  set_time_limit(120s)
  var rng = random.new(seed)
  clear = [Color(0), 1, 3, 255, 256][rng.below(5)]
  (cels, frames) = any_cut(edit rng, clear)
  expect_plain_exposure(edit rng, cels, frames, clear, 2)
}

test "so is that of wide pictures in flat colors, with larger patches" (seed: u64) with scenarios {
  set_time_limit(120s)
  var rng = random.new(seed)
  (cels, frame) = painted_scene(seed)
  expect_plain_exposure(edit rng, cels, [frame], 0, 2 + rng.below(5))
}

// A background, and two characters with two poses each.
fn cast() -> List<(Str, Picture)> {
  [
    ("BG", counted(100, 12, 5)),
    ("A1", counted(11, 3, 2)),
    ("A2", counted(21, 3, 2)),
    ("B1", counted(31, 3, 2)),
    ("B2", counted(41, 3, 2)),
  ]
}

// Lays some of the cast on its background.
fn staged(places: [(Str, Int, Int)]) -> Picture {
  cels = Map.of_pairs(cast())
  laid(cels["BG"], places.map(((title, x, y)) => (cels[title], x, y)))
}

test "--only limits the timeline to one level" with scenarios {
  frames = List.filled_by(4, i => staged([(["A1", "A2"][i % 2], 1, 1), ("B1", 5 + i, 2)]))
  expect lines_of(run_on(cast(), frames, "--only A"))
    == ["frames  motion  where   drawing", "1-4     cycle   at 1,1  A1 x1, A2 x1"]
}

test "its sheet numbers the sightings from 1, and says if a frame has none" with scenarios {
  frames = [
    staged([("A1", 0, 0), ("B1", 7, 2)]),
    staged([("A1", 0, 0)]),
    staged([("B2", 1, 1), ("A2", 3, 2), ("B1", 7, 2)]),
  ]
  expect lines_of(run_on(cast(), frames, "--only B --sheet")) == [
    "frame / file / sighting / drawing / x / y / visible / painted / verdict",
    "1 / 1.pgm / 1 / B1 / 7 / 2 / 6 / 6 / found",
    "2 / 2.pgm /  /  /  /  /  /  / nothing",
    "3 / 3.pgm / 1 / B1 / 7 / 2 / 6 / 6 / found",
    "3 / 3.pgm / 2 / B2 / 1 / 1 / 5 / 6 / found",
  ]
}

test "a walk isn't broken up by a walker of another level" with scenarios {
  cels = List.filled_by(4, i => counted(1 + 30 * i, 6, 4))
  drawings = List.filled_by(4, i => (["A1", "A2", "B1", "B2"][i], cels[i]))
  frames = List.filled_by(6, i => {
    laid(blank(26, 6), [(cels[2 + i % 2], 20 - 4 * i, 2), (cels[i % 2], 4 * i, 0)])
  })

  expect lines_of(run_on(drawings, frames, "--only A")) == [
    "frames  motion  where                                   drawing",
    "1-6     cycle   from 0,0 to 20,0, +8,+0 every 2 frames  A1 x1, A2 x1",
  ]
}

test "a level that's in no frame is named as it was given" with scenarios {
  level = each("B", "\u{200b}B ")
  expect lines_of(run_on(cast(), [staged([("A1", 1, 1)])], "--only '{level}'"))
    == ["No drawing of level {level} was found in any frame."]
}

test "but it can't break the line" with scenarios {
  expect lines_of(run_on([("B\n1", counted(1, 2, 2))], [blank(2, 2)], "--only 'B\n'"))
    == ["No drawing of level B\u{fffd} was found in any frame."]
}

test "a level may start with a dash" with scenarios {
  expect lines_of(run_on([("-A1", counted(1, 2, 2))], [counted(1, 2, 2)], "--only -A"))[1..]
    == ["1       hold    at 0,0  -A1"]
}

test "a level that has no drawing is refused" with scenarios {
  level = each("A1", "a", "C", "unsure", "")
  expect run_on(cast(), [staged([("A1", 1, 1)])], "--only '{level}'{each("", " --sheet")}")
    == refusal("d: it has no drawing of level {level}")
}

test "the exposure sheet can't be limited to a level" with scenarios {
  result = run_on(cast(), [staged([("A1", 1, 1)])], "--only A --exposure{each("", " --sheet")}")
  expect result.exit_code == 2 and result.stdout == ""
  expect result.stderr.contains("--only and --exposure can't be used together")
}

test "a drawing that can't be found is only named if it's in the level" with scenarios {
  (mouth, b1) = (counted(11, 3, 2), counted(31, 3, 2))
  drawings: List<(Str, Picture)> = [
    ("口_01", mouth),
    ("口_02", counted(21, 3, 2)),
    ("影1", blank(2, 2, 7)),
    ("B1", b1),
  ]
  frames = List.filled(2, laid(blank(12, 5), [(mouth, 1, 1), (b1, 7, 2)]))
  stdout = "frames  motion  where   drawing\n1-2     hold    at 1,1  口_01\n"
  expect run_on(drawings, frames, "--only 口") == CommandResult { exit_code: 0, stdout }
  reason = "it has no fully painted 2x2 patch of more than one color"
  expect run_on(drawings + [("口_03", blank(2, 2, 8))], frames, "--only 口") == CommandResult {
    exit_code: 1,
    stdout,
    stderr: "celfind: 口_03.pgm wasn't searched for: {reason}\n",
  }
}

test "a tie between levels is whole in each, and a better fit still wins" with scenarios {
  drawings = [("A1", sketch("123 456")), ("B1", sketch("123 457"))]
  frames = [sketch("123 459"), sketch("123 457")]
  expect lines_of(run_on(drawings, frames, "--only A"))[1..] == ["1       hold    at 0,0  A1 or B1"]
  expect lines_of(run_on(drawings, frames, "--only B"))[1..]
    == ["1       hold    at 0,0  A1 or B1", "2       hold    at 0,0  B1"]
  expect lines_of(run_on(drawings, frames, "--only A --sheet"))[1..] == [
    "1 / 1.pgm / 1 / A1 / 0 / 0 / 5 / 6 / possible",
    "1 / 1.pgm / 1 / B1 / 0 / 0 / 5 / 6 / possible",
    "2 / 2.pgm /  /  /  /  /  /  / nothing",
  ]
}

test "an unlisted drawing still casts doubt, but gives its own level no sighting" with scenarios {
  expect lines_of(run_on(coats, [low_coat], "--only short"))[1..]
    == ["1       hold    at 2,2  short or ?"]
  expect lines_of(run_on(coats, [low_coat], "--only long"))
    == ["No drawing of level long was found in any frame."]
}

test "a level's sheet is its part of the whole one, and its timeline agrees" (seed: u64)
    with scenarios {
  set_time_limit(120s)
  var rng = random.new(seed)
  (cels, scenes) = any_cut(edit rng, 0)
  levels = cels.map(_ => ["A", "B", "C"][rng.below(3)])

  // It starts by going round a few frames, so that it has cycles too.
  frames = List.filled_by(7, i => scenes[i % 3 * 8]) + scenes[12..]
  with_machine(() => {
    write_cut(edit rng, List.filled_by(cels.size, i => ("{levels[i]}{i}", cels[i])), frames)
    command = "d f --patch-size 2 --visible {20 + rng.below(60)}"
    whole = run_command("{command} --sheet")
    for level in Set.of(levels) {
      sheet = run_command("{command} --only {level} --sheet")
      expect sheet.stdout.lines()[1..].map(line => "{line}")
        == plain_selection.rows_of_level(whole.stdout, level)
      complaints = whole.stderr.lines().filter(line => line.starts_with("celfind: {level}"))
      expect sheet.stderr.lines() == complaints and sheet.exit_code == u8(complaints.size > 0)

      timeline = run_command("{command} --only {level}")
      expect timeline.exit_code == sheet.exit_code and timeline.stderr == sheet.stderr
      plain_selection.expect_agreement(timeline.stdout, sheet.stdout)
    }
  })
}

// Returns a background of 6 rows: a skyline with no two pixels alike, over a road of color 9.
fn roadside(width: Int) -> Picture { laid(blank(width, 6, 9), [(counted(100, width, 2), 0, 0)]) }

test "flat color doesn't pick one of two wholly visible poses" with scenarios {
  drawings = [("A1", sketch("12 34")), ("A2", sketch("12.9 34.9"))]
  expect lines_of(run_on(drawings, [sketch("1299 3499")], "--sheet"))[1..] == [
    "1 / 1.pgm / 1 / A1 / 0 / 0 / 4 / 4 / possible",
    "1 / 1.pgm / 1 / A2 / 0 / 0 / 6 / 6 / possible",
  ]
}

test "a shadow only tells poses apart where it shows against the ground" with scenarios {
  ground = laid(roadside(12), [(blank(6, 4, 8), 6, 2)])
  (a1, a2) = (sketch("12 34 .."), sketch("12 34 99"))
  frames = [laid(ground, [(a1, 2, 3)]), laid(ground, [(a2, 8, 3)]), laid(ground, [(a1, 8, 3)])]
  expect lines_of(run_on([("BG", ground), ("A1", a1), ("A2", a2)], frames))[1..] == [
    "1-3     hold    at 0,0  BG",
    "1       hold    at 2,3  A1 or A2",
    "2       hold    at 8,3  A2",
    "3       hold    at 8,3  A1",
  ]
}

test "a bag of the road's color doesn't tip a tie, whether or not the road is listed"
    with scenarios {
  (road, a1) = (roadside(30), sketch("12.. 34.. 56.."))
  drawings = [("BG", road), ("A1", a1), ("A2", sketch("12.. 3497 5697"))]
  frames = List.filled_by(3, i => laid(blank(10, 6), [(road, -i, 0), (a1, 3, 3)]))
  expect lines_of(run_on(drawings, frames, each("", "--visible 30 --only A")))[1..]
    == ["1-3     hold    at 3,3  A1 or A2"]
}

test "behind another character, the pose that fits better is found" with scenarios {
  a2 = laid(counted(1, 8, 2), [(counted(11, 8, 1), 0, 1)])
  a1 = Picture { width: 4, height: 2, pixels: [1, 2, 21, 22, 11, 12, 23, 24] }
  b1 = Picture { width: 5, height: 2, pixels: [31, 5, 32, 33, 34, 35, 36, 37, 17, 38] }
  expect lines_of(
    run_on([("A1", a1), ("A2", a2), ("B1", b1)], [laid(a2, [(b1, 3, 0)])], "--sheet")
  )[1..]
    == [
      "1 / 1.pgm / 1 / B1 / 3 / 0 / 10 / 10 / found",
      "1 / 1.pgm / 2 / A2 / 0 / 0 / 8 / 16 / found",
    ]
}

test "a bus isn't lost or doubted for one that's parked in the background" with scenarios {
  // The long background misses the share, and its parked bus is out of the frame.
  (length, width, pan, x) = each((22, 22, 0, 12), (48, 16, -20, 6))
  bus = counted(11, 6, 2)
  road = laid(roadside(length), [(bus, 1, 3)])
  frames = List.filled_by(3, i => {
    laid(blank(width, 6), [(road, pan, 0), (bus, x + i, 3), (blank(1, 4, 50), x + 4, 2)])
  })

  lines = lines_of(run_on([("BG", road), ("bus", bus)], frames))
    .map(line => line.words().list().join(" "))
  slide = "1-3 slide from {x},3 to {x + 2},3, +1,+0 every frame bus"
  expect lines[1..].join("; ") == if pan == 0 { "1-3 hold at 0,0 BG; {slide}" } else { slide }
}

test "nor for one in a spare background that isn't solid, and meets the share" with scenarios {
  bus = counted(11, 6, 2)
  road = laid(roadside(30), [(bus, 1, 3)])
  var spare = laid(road, [(counted(200, 30, 2), 0, 0)])
  spare.pixels[0] = 0
  frame = laid(blank(22, 6), [(road, -8, 0), (bus, 7, 3), (blank(1, 4, 50), 11, 2)])
  expect lines_of(
    run_on([("BG", road), ("bus", bus), ("spare", spare)], [frame], "--visible 30")
  )[1..] == ["1       hold    at -8,0  BG", "1       hold    at 7,3   bus"]
}

test "two figures that share a walk side by side each have their own cycle" with scenarios {
  cels = List.filled_by(3, i => counted(20 + 20 * i, 6, 3))
  frames = List.filled_by(24, i => {
    step = i / 2
    laid(blank(24, 4, 99), [(cels[step % 3], step, 1), (cels[(step + 1) % 3], 6 + step, 0)])
  })

  expect lines_of(run_on([("A1", cels[0]), ("A2", cels[1]), ("A3", cels[2])], frames))[1..] == [
    "1-24    cycle   from 0,1 to 11,1, +3,+0 every 6 frames  A1 x2, A2 x2, A3 x2",
    "1-24    cycle   from 6,0 to 17,0, +3,+0 every 6 frames  A2 x2, A3 x2, A1 x2",
  ]
}
