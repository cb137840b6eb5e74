// Follows each thing on the screen from one frame to the next.
//
// A wrong link can only make the timeline longer or less natural. It can't make it untrue, since
// every pose goes into exactly one track, in its own frame.
import ./poses { Pose }

// A pose that stays for some frames. The first frame of a cut is number 0.
pub data Stay { pose: Pose, start: Size, length: Size } where length > 0

pub fn Stay.end(self) -> Int { @start + @length }

// Each stay starts as the one before it ends, and has a different pose.
pub type Track = List<Stay>

pub spec fn is_unbroken(stays: [Stay]) -> Bool {
  every i in 1..stays.size {
    (last, next) = (stays[i - 1], stays[i])
    next.start == last.start + last.length and next.pose != last.pose
  }
}

// How many of the stays say that this frame has this pose.
pub spec fn mentions(stays: [Stay], frame: Int, pose: Pose) -> Int {
  stays.count(each => each.pose == pose and each.start <= frame < each.start + each.length)
}

// How many times the frame really has it.
pub spec fn times_seen(frames: [List<Pose>], frame: Int, pose: Pose) -> Int {
  if 0 <= frame < frames.size { frames[frame].count(each => each == pose) } else { 0 }
}

pub spec fn mentions_in(tracks: [Track], frame: Int, pose: Pose) -> Int {
  tracks.sum(track => mentions(track, frame, pose))
}

// The reasons to think that a pose continues one in the frame before, from the strongest down.
type Bond = in_level | redrawn | jumped | on_same_pegs

// Returns the tracks in the order that they begin. The poses of a frame have to be distinct.
// `level_of` has each drawing's level.
pub fn follow(frames: [List<Pose>], level_of: [Size]) -> List<Track> {
  claim every track in result { is_unbroken(track) }
  claim every frame: Int {
    every pose: Pose {
      mentions_in(result, frame, pose) == times_seen(frames, frame, pose)
    }
  }

  var tracks = List<Track>(), open = List<Int>()
  for frame, poses in frames {
    sources = link(if frame == 0 { poses[..0] } else { frames[frame - 1][..] }, poses, level_of)
    open = add_frame(edit tracks, frame, poses, sources, open)
  }

  tracks
}

// Whether these are different tracks, which all end just before the frame.
spec fn are_open(tracks: [Track], numbers: [Int], frame: Int) -> Bool {
  (every number in numbers { 0 <= number < tracks.size and ends_at(tracks[number], frame) })
    and every j in 0..numbers.size {
      every i in 0..j { numbers[i] != numbers[j] }
    }
}

spec fn ends_at(track: [Stay], frame: Int) -> Bool {
  track.size > 0 and track[track.size - 1].start + track[track.size - 1].length == frame
}

spec fn has_no_repeats(sources: [Int?]) -> Bool {
  every j in 0..sources.size {
    every i in 0..j { sources[i] is none or sources[i] != sources[j] }
  }
}

// Returns the track of each pose. `previous` has those of the frame before.
fn add_frame(
  edit tracks: List<Track>,
  frame: Size,
  poses: [Pose],
  sources: [Int?],
  previous: [Int],
) -> List<Int> {
  proved require are_open(tracks, previous, frame) and has_no_repeats(sources)
  proved require every track in tracks { is_unbroken(track) }
  claim are_open(tracks, result, frame + 1) and every track in tracks { is_unbroken(track) }
  claim every f: Int {
    every p: Pose {
      mentions_in(tracks, f, p)
        == mentions_in(old tracks, f, p)
          + if f == frame { poses.count(each => each == p) } else { 0 }
    }
  }

  var current = List<Int>()
  for index, pose in poses {
    invariant are_open(tracks, current, frame + 1) and every track in tracks { is_unbroken(track) }

    invariant every i in index..sources.size {
      if sources[i] is some(source) and previous.get(source) is some(track) {
        0 <= track < tracks.size and ends_at(tracks[track], frame)
      }
    }

    track = if sources[index] is some(source) { previous[source] } else { tracks.size }
    if track == tracks.size { tracks.push([]) }
    add_pose(edit tracks[track], pose, frame)
    current.push(track)
  }

  current
}

fn add_pose(edit track: Track, pose: Pose, frame: Size) {
  proved require is_unbroken(track) and (track.is_empty() or ends_at(track, frame))
  claim is_unbroken(track) and ends_at(track, frame + 1)
  claim every f: Int {
    every p: Pose {
      mentions(track, f, p) == mentions(old track, f, p) + Int(f == frame and p == pose)
    }
  }

  if track.last() is some(last) and last.pose == pose {
    track[track.size - 1].length += 1
  } else {
    track.push(Stay { pose, start: frame, length: 1 })
  }
}

// For each pose after, returns the one before that it continues. None is continued twice.
fn link(before: [Pose], after: [Pose], level_of: [Size]) -> List<Int?> {
  claim has_no_repeats(result)

  // Most poses are held, and those are paired off without comparing each with all the others.
  var unlinked = Map<Pose, Int>()
  for source, pose in before {
    invariant are_unlinked(unlinked, before, [])

    unlinked[pose] = source
  }

  var sources: List<Int?> = List.filled(after.size, none)
  for target, pose in after {
    invariant has_no_repeats(sources) and are_unlinked(unlinked, before, sources)

    sources[target] = unlinked.swap_remove(pose)
  }

  for bond in Bond.all {
    invariant has_no_repeats(sources) and are_unlinked(unlinked, before, sources)

    // Of two that are as close, one that looks the same comes first.
    var pairs = List<(F64, Bool, Int, Int)>()
    for target, pose in after {
      if sources[target] is not none { continue }
      for earlier, source in unlinked {
        amount = distance(bond, earlier, pose, level_of) else continue
        pairs.push((amount, earlier.look != pose.look, source, target))
      }
    }

    pairs.sort_by(pair => pair)
    for (_, _, source, target) in pairs {
      if sources[target] is none { sources[target] = unlinked.swap_remove(before[source]) }
    }
  }

  sources
}

spec fn are_unlinked(unlinked: Map<Pose, Int>, before: [Pose], sources: [Int?]) -> Bool {
  every pose: Pose {
    if unlinked.get(pose) is some(source) {
      before.get(source) == pose and every each in sources { each != source }
    }
  }
}

// Returns none if the poses don't have this bond. Otherwise, less is closer.
fn distance(bond: Bond, before: Pose, after: Pose, level_of: [Size]) -> F64? {
  overlap = before.bounds.overlap(after.bounds)
  gap = F64(before.bounds.corner.minus(after.bounds.corner).length_squared())
  match bond {
    :in_level if overlap > 0.0 and share_a_level(before, after, level_of) => 1.0 - overlap
    :redrawn if overlap > 0.0 => 1.0 - overlap
    :jumped if before.look == after.look => gap
    :on_same_pegs if before.at == after.at => gap
    else => none
  }
}

// A tie between levels is in each of them.
fn share_a_level(one: Pose, other: Pose, level_of: [Size]) -> Bool {
  one.look.choices.any(ours => {
    other.look.choices.any(theirs => level_of[ours.drawing] == level_of[theirs.drawing])
  })
}
