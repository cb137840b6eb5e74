// Follows each thing on the screen from one frame to the next.
//
// A wrong link can only make the timeline longer or less natural. It can't make it untrue, since
// every pose goes into exactly one track, in its own frame.
import ./poses { Pose }

// A pose that stays for some frames. The first frame of a cut is number 0.
pub data Exposure { pose: Pose, start: Size, length: Size } where length > 0

pub fn Exposure.end(self) -> Int { @start + @length }

// Each exposure starts as the one before it ends, and has a different pose.
pub type Track = List<Exposure>

// The reasons to think that a pose continues one in the frame before, from the strongest down.
type Bond = nudged | redrawn | jumped | on_same_pegs

// Returns the tracks in the order that they begin. The poses of a frame have to be distinct.
pub fn follow(frames: [List<Pose>]) -> List<Track> {
  var tracks = List<Track>(), previous_tracks = List<Int>()
  for frame, poses in frames {
    sources = link(if frame == 0 { poses[..0] } else { frames[frame - 1][..] }, poses)
    var current_tracks = List<Int>()
    for index, pose in poses {
      track = if sources[index] is some(source) { previous_tracks[source] } else { tracks.size }
      if track == tracks.size { tracks.push([]) }
      expose(edit tracks[track], pose, frame)
      current_tracks.push(track)
    }

    previous_tracks = current_tracks
  }

  tracks
}

fn expose(edit track: Track, pose: Pose, frame: Size) {
  if track.last() is some(last) and last.pose == pose {
    track[track.size - 1].length += 1
  } else {
    track.push(Exposure { pose, start: frame, length: 1 })
  }
}

// For each pose after, returns the one before that it continues. None is continued twice.
fn link(before: [Pose], after: [Pose]) -> List<Int?> {
  // Most poses are held, and those are paired off without comparing each with all the others.
  var unlinked = Map<Pose, Int>()
  for source, pose in before { unlinked[pose] = source }
  var sources = after.map(pose => unlinked.swap_remove(pose))

  for bond in Bond.all {
    var pairs = List<(F64, Int, Int)>()
    for target, pose in after {
      if sources[target] is not none { continue }
      for earlier, source in unlinked {
        if distance(bond, earlier, pose) is some(amount) { pairs.push((amount, source, target)) }
      }
    }

    pairs.sort_by(pair => pair)
    for (_, source, target) in pairs {
      if sources[target] is none { sources[target] = unlinked.swap_remove(before[source]) }
    }
  }

  sources
}

// Returns none if the poses don't have this bond. Otherwise, less is closer.
fn distance(bond: Bond, before: Pose, after: Pose) -> F64? {
  overlap = before.bounds.overlap(after.bounds)
  gap = F64(before.bounds.corner.minus(after.bounds.corner).length_squared())
  match bond {
    :nudged if overlap > 0.0 and before.look == after.look => gap
    :redrawn if overlap > 0.0 => 1.0 - overlap
    :jumped if before.look == after.look => gap
    :on_same_pegs if before.at == after.at => gap
    else => none
  }
}
