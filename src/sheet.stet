// The frame-by-frame sheet, with tabs between its columns, for a spreadsheet or a script.
import printf
import ./library { Library }
import ./sightings { Sighting }

const header = "frame\tfile\tsighting\tdrawing\tx\ty\tvisible\tpainted\tverdict\n"

// Has a row for each possibility of each sighting, and one for each frame that has none. A
// sighting's unlisted possibilities share a last row, which names no drawing.
pub fn text(library: Library, titles: [Text], files: [Text], frames: [List<Sighting>]) -> Text {
  var sheet = "{header}"
  for index, sightings in frames {
    frame = "{index + 1}\t{printf.replace_control_chars(files[index])}"
    if sightings.is_empty() { sheet.add("{frame}\t\t\t\t\t\t\tnothing\n") }
    for number, sighting in sightings {
      verdict = if sighting.is_found() { "found" } else { "possible" }
      for each in sighting.possibilities {
        drawing = library.drawings[each.drawing]
        title = printf.replace_control_chars(titles[each.drawing])
        at = library.cel_corner(each.drawing, each.at)
        sheet.add("{frame}\t{number + 1}\t{title}\t{at.x}\t{at.y}")
        sheet.add("\t{each.visible}\t{drawing.painted}\t{verdict}\n")
      }

      if sighting.has_unlisted { sheet.add("{frame}\t{number + 1}\t\t\t\t\t\tunlisted\n") }
    }
  }

  sheet
}
