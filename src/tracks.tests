import ./posing { Few, crowded_cut, cut, letter, one_level, own_levels, pose }
import ./sketches { point }

// Describes each track by its poses and their lengths.
fn followed(text: Str, level_of: [Size] = own_levels) -> List<Text> {
  follow(cut(text), level_of).map(track => {
    track.map(each => "{letter(each.pose)}{each.pose.at.x}x{each.length}").join(" ")
  })
}

test "a track lasts until nothing continues it" {
  expect followed("A0 A0 A2 B2 - B2") == ["A0x2 A2x1 B2x1", "B2x1"]
  expect followed("A0 B50") == ["A0x1", "B50x1"]
}

test "two walkers who share their drawings aren't swapped" {
  expect followed("A0+B50 A51+B1") == ["A0x1 B1x1", "B50x1 A51x1"]
}

type Spacing = Int where 5 <= it <= 12

// Each step moves the row by up to 2 pixels, and gives each figure any drawing.
test "figures in a row aren't swapped, whatever drawings they share" (
  steps: List<(Few, [Few; 3])>,
  spacing: Spacing,
) {
  var frames = List<List<Pose>>(), x = 0
  for (stride, drawings) in steps {
    x += stride
    frames.push(List.filled_by(3, figure => pose(drawings[figure], x + spacing * figure)))
  }

  for figure, track in follow(frames, one_level) {
    expect track.flat_map(each => List.filled(each.length, each.pose))
      == frames.map(frame => frame[figure])
  }
}

test "things that cross keep their own tracks" {
  expect followed("A0+B6 A6+B0") == ["A0x1 A6x1", "B6x1 B0x1"]
}

test "in one level, a figure goes to what overlaps it most, so those that cross may swap" {
  expect followed("A0+B6 A6+B0", one_level) == ["A0x1 B0x1", "B6x1 A6x1"]
}

test "of two poses that overlap a figure as much, it goes to the same drawing" {
  expect followed("A3 B0+A6", one_level) == ["A3x1 A6x1", "B0x1"]
}

test "a figure's own level comes before a closer one, and a tie is in each of its levels" {
  expect followed("A0 C0+B8", [0, 0, 1]) == ["A0x1 B8x1", "C0x1"]
  var either = pose(2, 8)
  either.look.choices.extend(pose(1, 8).look.choices)
  expect follow([[pose(0, 0)], [pose(2, 0), either]], [0, 0, 1])[0][1].pose == either
}

test "a fast thing is followed to its nearest copy" {
  expect followed("A0+A100 A130+A30") == ["A0x1 A30x1", "A100x1 A130x1"]
}

test "cels on the same pegs are one track, though their paint is far apart" {
  var far = pose(1, 0)
  far.bounds.corner = point(500, 0)
  expect follow([[pose(0, 0)], [far]], own_levels).size == 1
}

test "each pose is in one track, and tracks have no gaps" (frames: List<List<(Few, Few)>>) {
  poses = crowded_cut(frames)
  var replayed = List.filled_by(poses.size, _ => Set<Pose>())
  for track in follow(poses, each(own_levels, one_level)) {
    for i, each in track {
      expect i == 0 or (each.start == track[i - 1].end() and each.pose != track[i - 1].pose)
      for frame in each.start..each.end() { expect replayed[frame].add(each.pose) }
    }
  }

  expect replayed == poses.map(frame => Set.of(frame))
}
