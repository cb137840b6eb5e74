// celfind DRAWINGS FRAMES
//
// Finds where the drawings in one folder appear in the frames in another.
import cli
import io
import system
import ./drawing { Drawing, Percent }
import ./exposure { Reading }
import ./folders { Folder }
import ./landmarks { PatchCount }
import ./levels { Levels }
import ./library { Library }
import ./names
import ./picture { Color }
import ./poses { Pose }
import ./report
import ./rolling { PatchSize }
import ./selection
import ./sheet
import ./sightings { Sighting }
import ./timeline
import ./tracks

// Finds where painted drawings appear in animation frames.
data Options {
  drawings: cli.File,  // a folder of PGM files, one for each drawing
  frames: cli.File,    // a folder of PGM files, one for each frame, in the order of their names
  sheet: Bool,         // print a row for each placement in each frame, in place of the timeline
  // print a column for each cel level, in place of the timeline
  exposure: Bool,
  only: cli.AnyText?,         // limit the timeline or --sheet to one cel level, such as A
  visible: Percent = 50,      // the share of a drawing that a frame has to show
  clear: Color = 0,           // the palette number that means no paint in a drawing
  patch_size: PatchSize = 8,  // the side of a patch, in pixels
  patches: PatchCount = 16,   // how many patches to index for each drawing
}
  where only is none or not exposure, "--only and --exposure can't be used together",
    not (sheet and exposure), "--sheet and --exposure can't be used together"

Options is cli.Cli {
  drawings as "DRAWINGS"
  frames as "FRAMES"
  only as "--only LEVEL"
  visible as "--visible PERCENT"
  clear as "--clear NUMBER"
  patch_size as "--patch-size PIXELS"
  patches as "--patches COUNT"
}

const exit_incomplete: u8 = 1
const exit_bad_input: u8 = 2
const exit_output_lost: u8 = 3

// What to print, and the files of the drawings that couldn't be searched for.
type Outcome { output: Text, unfindable: List<Text> }

// Returns whether each drawing was asked for.
fn wanted_drawings(folder: Folder, levels: Levels, only: Text?) -> List<Bool> {
  spelling = only else return List.filled(levels.of_drawing.size, true)
  level = levels.find(spelling) else fail folder.refusal("it has no drawing of level {spelling}")
  levels.of_drawing.map(each => each == level)
}

// The drawings, ready to be searched for, and the frames. A frame's pixels aren't kept, so a long
// cut needs little more memory than a short one.
type Cut {
  library: Library,
  titles: List<Text>,
  levels: Levels,
  is_wanted: List<Bool>,  // For each drawing.
  frames: Folder,
}

// Every level is searched for, since another's drawing may fit as well or better.
fn Cut.wanted_sightings(self, share: Percent) -> List<List<Sighting>> {
  @frames.map(frame => selection.of(sightings.locate(@library, frame, share), @is_wanted))
}

fn Cut.timeline_text(self, options: Options) -> Text {
  frames = @wanted_sightings(options.visible)
  poses = frames.map(frame => frame.map(sighting => Pose.of(@library, sighting)))
  passages = timeline.of(tracks.follow(poses, @levels.of_drawing))
  report.text(passages, @titles, options.only?.text())
}

fn Cut.sheet_text(self, options: Options) -> Text {
  sheet.text(@library, @titles, @frames.pictures, @wanted_sightings(options.visible))
}

fn Cut.exposure_text(self, options: Options) -> Text {
  readings = @frames.map(frame => {
    seen = sightings.locate(@library, frame, options.visible)
    Reading.of(@library, @levels, frame, options.clear, seen)
  })

  exposure.text(@levels, @titles, readings)
}

fn run(options: Options) -> Outcome {
  cels = Folder.list(options.drawings)
  cels.refuse_twins()
  frames = Folder.list(options.frames)
  titles = cels.pictures.map(file => "{names.title(file)}")
  levels = Levels.of(titles)
  is_wanted = wanted_drawings(cels, levels, options.only?.text())
  drawings = cels.map(cel => Drawing.new(cel, options.clear))
  library = Library.new(drawings, options.patch_size, options.patches)
  unfindable = library.unfindable.filter(index => is_wanted[index])

  cut = Cut { library, titles, levels, is_wanted, frames }
  output = if options.exposure {
    cut.exposure_text(options)
  } else if options.sheet {
    cut.sheet_text(options)
  } else {
    cut.timeline_text(options)
  }

  Outcome { output, unfindable: unfindable.map(index => cels.pictures[index]) }
}

fn complain(exit_code: u8, message: Str) -> u8 {
  io.report(exit_code, "celfind: {system.unquoted_line(message)}")
}

pub fn main() -> u8 {
  options = cli.read<Options>("celfind") catch e { return cli.report(e) }
  outcome = run(options) catch e { return complain(exit_bad_input, e.message) }
  io.with_stdout(add => add(outcome.output)) catch e {
    return complain(exit_output_lost, "the output is incomplete: {e.text()}")
  }

  var exit_code: u8 = 0
  for file in outcome.unfindable {
    patch = "{options.patch_size}x{options.patch_size} patch"
    reason = "it has no fully painted {patch} of more than one color"
    exit_code = complain(exit_incomplete, "{file} wasn't searched for: {reason}")
  }

  exit_code
}
