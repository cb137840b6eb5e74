// celfind DRAWINGS FRAMES
//
// Finds where the drawings in one folder appear in the frames in another.
import cli
import cores
import io
import system
import ./drawing { Drawing, Percent }
import ./exposure { Reading }
import ./files { Reader }
import ./landmarks { PatchCount }
import ./levels { Levels }
import ./library { Library }
import ./names
import ./pgm { Damage }
import ./picture { Color }
import ./poses { Pose }
import ./raster { Raster }
import ./report
import ./rolling { PatchSize }
import ./selection
import ./sheet
import ./sightings
import ./timeline
import ./tracks

// Finds where painted drawings appear in animation frames.
data Options {
  drawings: cli.File,  // a folder of PGM files, one for each drawing
  frames: cli.File,    // a folder of PGM files, one for each frame, in the order of their names
  sheet: Bool,         // print a row for each placement in each frame, in place of the timeline
  // print a column for each cel level, in place of the timeline
  exposure: Bool,
  only: cli.AnyText?,         // limit the timeline or --sheet to one cel level, such as A
  visible: Percent = 50,      // the share of a drawing that a frame has to show
  clear: Color = 0,           // the palette number that means no paint in a drawing
  patch_size: PatchSize = 8,  // the side of a patch, in pixels
  patches: PatchCount = 16,   // how many patches to index for each drawing
}
  where only is none or not exposure, "--only and --exposure can't be used together",
    not (sheet and exposure), "--sheet and --exposure can't be used together"

Options is cli.Cli {
  drawings as "DRAWINGS"
  frames as "FRAMES"
  only as "--only LEVEL"
  visible as "--visible PERCENT"
  clear as "--clear NUMBER"
  patch_size as "--patch-size PIXELS"
  patches as "--patches COUNT"
}

const exit_incomplete: u8 = 1
const exit_bad_input: u8 = 2
const exit_output_lost: u8 = 3

type BadInput { message: Text }

// What to print, and the files of the drawings that couldn't be searched for.
type Outcome { output: Text, unfindable: List<Text> }

fn list_pictures(folder: cli.File) -> List<Text> {
  all = io.list_names(folder.path()) catch e { fail BadInput { message: e.unquoted() } }
  pictures = names.pictures_in_order(all)
  if pictures.is_empty() {
    fail BadInput { message: "{folder.text()}: it has no .pgm files" }
  }

  pictures
}

fn refuse_twins(folder: cli.File, drawing_files: [Text]) {
  (first, second) = names.twins(drawing_files) else return
  both = [first, second].map(file => {
    is_utf8 = system.raw_name_bytes(file).utf8() is not none
    if is_utf8 { copy file } else { "{file} (whose name isn't UTF-8)" }
  })

  fail BadInput { message: "{folder.text()}: {both.join(" and ")} would print alike" }
}

// Returns whether each drawing was asked for.
fn wanted_drawings(folder: cli.File, levels: Levels, only: Text?) -> List<Bool> {
  spelling = only else return List.filled(levels.of_drawing.size, true)
  level = levels.find(spelling)
    else fail BadInput { message: "{folder.text()}: it has no drawing of level {spelling}" }
  levels.of_drawing.map(each => each == level)
}

// The results for some files, up to the first that couldn't be read.
type Batch<T> { results: List<T>, problem: Text? = none }

// Calls `examine` with each picture, on all cores. A held frame is only examined once.
fn map_pictures<T: Copy + Owned>(
  folder: cli.File,
  pictures: [Text],
  examine: concurrent fn(Raster) -> T,
) -> List<T> {
  batches = cores.map(divide(pictures, cores.count()), batch => {
    var reader = Reader.new(), results = List<T>()
    for file in batch {
      is_repeat = reader.read("{folder.path()}/{file}") catch e {
        problem = match e {
          io.Error(error) => error.unquoted()
          Damage(damage) => "{folder.text()}/{file}: {damage.message}"
        }

        return Batch { results, problem }
      }

      results.push(if is_repeat { copy results[results.size - 1] } else { examine(reader.picture) })
    }

    Batch { results }
  })

  var all = List<T>()
  for batch in take batches {
    if batch.problem is some(message) { fail BadInput { message } }
    all.append(take batch.results)
  }

  all
}

// The batches get shorter, so that the cores finish together.
fn divide(pictures: [Text], core_count: Int) -> List<[Text]> {
  var batches = List<[Text]>(), rest = pictures
  while not rest.is_empty() {
    size = rest.size.ceil_div(2 * core_count)
    batches.push(rest[..size])
    rest = rest[size..]
  }

  batches
}

fn run(options: Options) -> Outcome {
  drawing_files = list_pictures(options.drawings)
  refuse_twins(options.drawings, drawing_files)
  frame_files = list_pictures(options.frames)
  titles = drawing_files.map(file => "{names.title(file)}")
  only = options.only?.text()
  levels = Levels.of(titles)
  is_wanted = wanted_drawings(options.drawings, levels, only)
  drawings = map_pictures(options.drawings, drawing_files, cel => Drawing.new(cel, options.clear))
  library = Library.new(drawings, options.patch_size, options.patches)

  // A frame's pixels aren't kept, so a long cut needs little more memory than a short one.
  output = if options.exposure {
    readings = map_pictures(options.frames, frame_files, frame => {
      seen = sightings.locate(library, frame, options.visible)
      Reading.of(library, levels, frame, options.clear, seen)
    })

    exposure.text(levels, titles, readings)
  } else {
    // Every level is searched for, since another's drawing may fit as well or better.
    frames = map_pictures(options.frames, frame_files, frame => {
      selection.of(sightings.locate(library, frame, options.visible), is_wanted)
    })

    if options.sheet {
      sheet.text(library, titles, frame_files, frames)
    } else {
      poses = frames.map(frame => frame.map(sighting => Pose.of(library, sighting)))
      report.text(timeline.of(tracks.follow(poses, levels.of_drawing)), titles, only)
    }
  }

  unfindable = library.unfindable.filter(index => is_wanted[index])
  Outcome { output, unfindable: unfindable.map(index => drawing_files[index]) }
}

fn complain(exit_code: u8, message: Str) -> u8 {
  io.report(exit_code, "celfind: {system.unquoted_line(message)}")
}

fn main() -> u8 {
  options = cli.read<Options>("celfind") catch e { return cli.report(e) }
  outcome = run(options) catch e { return complain(exit_bad_input, e.message) }
  io.with_stdout(add => add(outcome.output)) catch e {
    return complain(exit_output_lost, "the output is incomplete: {e.text()}")
  }

  var exit_code: u8 = 0
  for file in outcome.unfindable {
    patch = "{options.patch_size}x{options.patch_size} patch"
    reason = "it has no fully painted {patch} of more than one color"
    exit_code = complain(exit_incomplete, "{file} wasn't searched for: {reason}")
  }

  exit_code
}
