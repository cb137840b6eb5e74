// Ways for tests to make poses.
import ./picture { Bounds }
import ./poses { Choice, Look, Pose }
import ./sketches { point }

// A drawing of 10 by 10, on a cel with no margin.
pub fn pose(drawing: Size, x: Int, y: Int = 0) -> Pose {
  bounds = Bounds { corner: point(x, y), width: 10, height: 10 }
  look = Look { choices: [Choice { drawing, offset: point(0, 0) }], has_unlisted: false }
  Pose { look, at: point(x, y), bounds }
}

// Reads frames such as "A0+B20 - A3". Each pose is a letter for its drawing and a number for its x,
// which is 0 if it's left out. A dash is an empty frame.
pub fn cut(text: Str) -> List<List<Pose>> {
  text.words().map(frame => {
    frame.split('+')
      .filter(word => word != "-")
      .map(word => pose(word[0] - 'A', word[1..].to_int() else 0))
  })
}

// These give each letter's drawing a level.
pub const own_levels: List<Size> = List.filled_by(26, drawing => drawing)
pub const one_level: List<Size> = List.filled(26, 0)

pub fn letter(of: Pose) -> Text { "{Char(u8(of.look.choices[0].drawing + 65))}" }

// With so few drawings and places, poses often repeat and overlap.
pub type Few = Int where 0 <= it < 3

pub fn crowded_cut(frames: [List<(Few, Few)>]) -> List<List<Pose>> {
  frames.map(frame => Set.of(frame).keys().map(((drawing, place)) => pose(drawing, 6 * place)))
}
