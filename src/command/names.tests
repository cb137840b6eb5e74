// How the command prints drawings' names, and refuses those that would print alike.
import system
import unicode
import server/scenarios { run_command, write_file }
import ./runs { lines_of, pgm_of, refusal, with_cut, with_machine }

test "a name may be Japanese, and can't break a row" with scenarios {
  with_cut(() => {
    write_file("cels/背景\t1.pgm", pgm_of("81 84"))
    expect lines_of(run_command("cels cut --sheet --patch-size 2"))
      .has("1 / f1.pgm / 2 / 背景\u{fffd}1 / 0 / 0 / 4 / 4 / found")
  })
}

test "drawings whose names differ only in their extensions are refused" with scenarios {
  with_cut(() => {
    write_file("cels/open.PGM", pgm_of("567 891"))
    expect run_command(
      "cels cut --patch-size 2{each("", " --sheet", " --exposure", " --only shut")}"
    ) == refusal("cels: open.PGM and open.pgm would print alike")
  })
}

// These are 歩き1 and 走り1 in Shift JIS.
const walking: List<u8> = [0x95, 0xe0, 0x82, 0xab, 0x31]
const running: List<u8> = [0x91, 0x96, 0x82, 0xe8, 0x31]

test "names that aren't UTF-8 are refused, but only if they print alike" with scenarios {
  with_cut(() => {
    for name in [walking, running] {
      write_file("cut/{system.decode_file_name(name)}.pgm", pgm_of("88 88"))
    }

    write_file("cels/{system.decode_file_name(walking)}.pgm", pgm_of("567 891"))
    expect run_command("cels cut --patch-size 2").exit_code == 0
    write_file("cels/{system.decode_file_name(running)}.pgm", pgm_of("567 892"))
    (first, second) = (`\x{91}\x{96}\x{82}\x{e8}1.pgm`, `\x{95}\x{e0}\x{82}\x{ab}1.pgm`)
    note = "(whose name isn't UTF-8)"
    expect run_command("cels cut --patch-size 2")
      == refusal("cels: {first} {note} and {second} {note} would print alike")
  })
}

// Among these are controls, a direction mark, a byte that isn't UTF-8, and が in its two spellings.
const endings: List<Text> = [
  "",
  "a",
  "A",
  " ",
  "1",
  "１",
  "\t",
  "\u{1b}",
  "\u{200e}",
  "\u{200f}\t",
  "\u{fffd}",
  "\u{10fe95}",
  "\u{304c}",
  "か\u{3099}",
]

// Returns the timeline and the sheet as a person sees them.
fn seen_output(folder: Str) -> List<Text> {
  ["", " --sheet"].map(option => {
    result = run_command("{folder} f --patch-size 2{option}")
    expect result.exit_code == 0
    unicode.nfc(result.stdout.words().list().join(" "))
  })
}

// Each drawing is first searched for alone, to see how its name is printed.
test "two drawings are refused just if their names would be printed alike" with scenarios {
  titles = ["w{each(endings)}", "w{each(endings)}"]
  with_machine(() => {
    write_file("f/1.pgm", pgm_of("12 34"))
    for (folder, file) in [("one", "{titles[0]}.pgm"), ("two", "{titles[1]}.PGM")] {
      write_file("{folder}/{file}", pgm_of("12 34"))
      write_file("both/{file}", pgm_of("12 34"))
    }

    (one, two) = (seen_output("one"), seen_output("two"))
    is_alike = one[0] == two[0] or one[1] == two[1]
    result = run_command("both f --patch-size 2")
    expect result.exit_code == (if is_alike { 2 } else { 0 })
    expect result.stdout.is_empty() == is_alike
  })
}
