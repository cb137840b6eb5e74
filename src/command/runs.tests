// Ways for tests to run the real main on a simulated machine.
import random
import server/scenarios { CommandResult, run_command, write_file }
import ../main
import ../picture { Color, Picture }
import ../sketches { sketch }

pub fn pgm_of(text: Str) -> Text {
  picture = sketch(text)
  "P2 {picture.width} {picture.height} 9\n{picture.pixels.map(color => "{color}").join(" ")}\n"
}

// Runs the scene on a machine that has no files.
pub fn with_machine(scene: fn()) { scenarios.run(main.main, autostart: false, scene) }

// Two poses that differ in one pixel. The second one's cel has a margin.
pub fn with_cut(scene: fn()) {
  with_machine(() => {
    write_file("cels/notes.txt", "cut 12")
    write_file("cels/open.pgm", pgm_of("123 456"))
    write_file("cels/shut.pgm", pgm_of(".... .123 .457"))
    write_file("cut/f1.pgm", pgm_of("81238 84568"))
    write_file("cut/f2.pgm", pgm_of("88123 88457"))
    write_file("cut/f9.pgm", pgm_of("12388 45988"))
    write_file("cut/f10.pgm", pgm_of("88888 88888"))
    scene()
  })
}

// Writes it as a plain or a binary file, whose header may allow for more colors than it has.
fn write_in_any_form(edit rng: random.Rng, name: Str, picture: Picture) {
  largest = max(picture.pixels.max() else 0, [Color(1), 255, 256][rng.below(3)])
  header = "{picture.width} {picture.height} {largest}\n"
  if rng.below(4) == 0 {
    write_file(name, "P2 {header}{picture.pixels.map(color => "{color}").join(" ")}")
    return
  }

  var bytes = concat(["P5 ", header])
  for color in picture.pixels {
    if largest > 255 { bytes.put_be16(color) } else { bytes.push(u8(color)) }
  }

  write_file(name, bytes)
}

// Writes the drawings in the folder d, and the frames in f.
pub fn write_cut(edit rng: random.Rng, drawings: [(Text, Picture)], frames: [Picture]) {
  for (title, cel) in drawings { write_in_any_form(edit rng, "d/{title}.pgm", cel) }
  for index, frame in frames { write_in_any_form(edit rng, "f/{index + 1}.pgm", frame) }
}

// Searches these frames by patches of 2 by 2, on a machine of its own.
pub fn run_on(drawings: [(Str, Picture)], frames: [Picture], options: Str = "") -> CommandResult {
  var rng = random.new(1), result = CommandResult {}
  with_machine(() => {
    write_cut(edit rng, drawings.map(((title, cel)) => ("{title}", cel)), frames)
    result = run_command("d f --patch-size 2 {options}")
  })

  result
}

// Returns the output of a run that has to succeed, with " / " for each tab.
pub fn lines_of(result: CommandResult) -> List<Text> {
  expect result.exit_code == 0 and result.stderr == ""
  result.stdout.lines().map(line => line.replace("\t", " / "))
}

pub fn refusal(message: Str) -> CommandResult {
  CommandResult { exit_code: 2, stderr: "celfind: {message}\n" }
}

// Two coats differ only in their length. The frames show two rows of one, or three.
pub const coats: List<(Str, Picture)> = [
  ("long", sketch("1234 5678 9999 9999 9999 9999")),
  ("short", sketch("1234 5678 9999")),
]

pub const low_coat = sketch("........ ........ ..1234.. ..5678..")
pub const high_coat = sketch("........ ..1234.. ..5678.. ..9999..")
