// Divides each track into held poses, slides and repeating cycles.
import ./picture { Point }
import ./poses { Pose }
import ./tracks { Stay, Track, is_unbroken, mentions, mentions_in }

// Two places are only a jump.
const shortest_slide = 3

// A drawing that stays in one place for more frames than this is held there, unless it's creeping.
const longest_pause = 12

// A cycle's period is the number of stays in one round.
pub type Motion = hold | slide | cycle(period: Size)

// One line of the timeline. It keeps its stays, so naming the motion loses nothing.
pub data Passage { motion: Motion, stays: List<Stay> } where stays.size > 0

// Whether the first `count` stays deserve this name. The one at `last` may have been cut short,
// since it ends its track, but a cycle's first two rounds are whole.
spec fn is_motion(motion: Motion, stays: [Stay], count: Int, last: Int) -> Bool {
  count <= stays.size and match motion {
    :hold => count == 1
    :slide => count >= 3
      and repeats_looks(stays, count, 1)
      and is_slide(stays, count, last)
      and hides_no_hold(stays, count)
    :cycle(period) => period >= 2
      and count >= 2 * period
      and repeats_looks(stays, count, period)
      and repeats_timing(stays, count, period, last)
      and (every i in period..2 * period { stays[i].length == stays[i - period].length })
      and (repeats_places(stays, count, period) or not has_one_look(stays, period))
  }
}

spec fn Passage.is_as_named(self, may_be_cut_short: Bool) -> Bool {
  is_motion(@motion, @stays, @stays.size, @stays.size - Int(may_be_cut_short))
}

// It never turns back, and no stay is more than a frame longer than another.
spec fn is_slide(stays: [Stay], count: Int, last: Int) -> Bool {
  count <= stays.size
    and (every i in 1..count {
      moves_away(stays[0].pose.at, stays[i - 1].pose.at, stays[i].pose.at)
    })
    and every i in 0..count {
      every j in 0..count { j == last or stays[i].length <= stays[j].length + 1 }
    }
}

// It stays nowhere for more than 12 frames, unless no step is over a pixel in x or in y.
spec fn hides_no_hold(stays: [Stay], count: Int) -> Bool {
  count <= stays.size
    and ((every i in 0..count { stays[i].length <= 12 }) or every i in 1..count {
      (from, to) = (stays[i - 1].pose.at, stays[i].pose.at)
      -1 <= to.x - from.x <= 1 and -1 <= to.y - from.y <= 1
    })
}

// The step takes it at least as far from the start as one at a right angle would.
spec fn moves_away(start: Point, from: Point, to: Point) -> Bool {
  opaque
  gap(start, to) >= gap(start, from) + gap(from, to)
}

// The square of the distance.
spec fn gap(a: Point, b: Point) -> Int { (a.x - b.x) * (a.x - b.x) + (a.y - b.y) * (a.y - b.y) }

spec fn has_one_look(stays: [Stay], count: Int) -> Bool {
  count <= stays.size and every i in 0..count { stays[i].pose.look == stays[0].pose.look }
}

spec fn repeats_timing(stays: [Stay], count: Int, period: Int, last: Int) -> Bool {
  0 <= period <= count <= stays.size and every i in period..count {
    (length, usual) = (stays[i].length, stays[i - period].length)
    length == usual or (i == last and length < usual)
  }
}

spec fn repeats_places(stays: [Stay], count: Int, period: Int) -> Bool {
  0 <= period <= count <= stays.size
    and every i in period..count { stays[i].pose.at == stays[i - period].pose.at }
}

spec fn repeats_looks(stays: [Stay], count: Int, period: Int) -> Bool {
  0 <= period <= count <= stays.size
    and every i in period..count { stays[i].pose.look == stays[i - period].pose.look }
}

// How many times the passages say that this frame has this pose.
spec fn lines_with(passages: [Passage], frame: Int, pose: Pose) -> Int {
  passages.sum(passage => mentions(passage.stays, frame, pose))
}

// Returns the passages in the order that they begin.
pub fn of(tracks: [Track]) -> List<Passage> {
  claim every frame: Int {
    every pose: Pose {
      lines_with(result, frame, pose) == mentions_in(tracks, frame, pose)
    }
  }

  claim if every track in tracks { is_unbroken(track) } {
    every each in result { is_unbroken(each.stays) }
  }

  claim every each in result { each.is_as_named(true) }

  var passages = List<Passage>()
  for done, track in tracks {
    invariant every frame: Int {
      every pose: Pose {
        lines_with(passages, frame, pose) == mentions_in(tracks[..done], frame, pose)
      }
    }

    invariant if every each in tracks { is_unbroken(each) } {
      every each in passages { is_unbroken(each.stays) }
    }

    passages.append(divide(track))
  }

  passages.sorted_by(passage => passage.stays[0].start)
}

fn divide(track: [Stay]) -> List<Passage> {
  claim result.flat_map(passage => passage.stays) == track
  claim every frame: Int {
    every pose: Pose {
      lines_with(result, frame, pose) == mentions(track, frame, pose)
    }
  }

  claim if is_unbroken(track) {
    every each in result { is_unbroken(each.stays) }
  }

  claim every number, each in result { each.is_as_named(number == result.size - 1) }

  var passages = List<Passage>(), done: Size = 0
  while done < track.size {
    invariant done <= track.size and every frame: Int {
      every pose: Pose {
        lines_with(passages, frame, pose) == mentions(track[..done], frame, pose)
      }
    }

    invariant every number, each in passages {
      each.is_as_named(number == passages.size - 1 and done == track.size)
    }

    (motion, count) = longest_motion(track[done..])
    passages.push(Passage { motion, stays: track[done..done + count] })
    done += count
  }

  passages
}

// Returns the motion that covers the most stays at the start of `rest`, and how many. Of cycles
// that cover as many, it's the one with the shortest round.
fn longest_motion(rest: [Stay]) -> (Motion, Size) {
  require rest.size > 0
  claim is_motion(result.0, rest, result.1, rest.size - 1)

  var motion = Motion.hold, count: Size = 1
  sliding = slide_size(rest)
  if sliding >= shortest_slide { (motion, count) = (:slide, sliding) }

  // One drawing can only make a cycle by coming back to the same places, as in a shake.
  same_look = rest.find_where(each => each.pose.look != rest[0].pose.look) else rest.size
  for period in 2..=rest.size / 2 {
    if count == rest.size { break }
    cycling = cycle_size(rest, period, in_place: period <= same_look)
    has_two_rounds =
      cycling >= 2 * period and rest[2 * period - 1].length == rest[period - 1].length
    if has_two_rounds and cycling > count { (motion, count) = (:cycle(period), cycling) }
  }

  (motion, count)
}

// A slide is one drawing that keeps moving away from where it began, on an even beat. A slow one
// moves a pixel every 2.5 frames, say, so its stays may differ in length by a frame.
fn slide_size(rest: [Stay]) -> Size {
  require rest.size > 0
  claim repeats_looks(rest, result, 1) and is_slide(rest, result, rest.size - 1)
  claim hides_no_hold(rest, result)

  first = rest[0]
  var shortest = first.length, longest = first.length, is_creeping = true
  for i in 1..rest.size {
    invariant every j in 0..i {
      rest[j].length <= longest and (j == rest.size - 1 or shortest <= rest[j].length)
    }

    (last, next) = (rest[i - 1].pose, rest[i].pose)
    if next.look != last.look or turns_back(first.pose.at, last.at, next.at) { return i }
    if not is_cut_short(rest, i, shortest) {
      (shortest, longest) = (min(shortest, rest[i].length), max(longest, rest[i].length))
      if longest - shortest > 1 { return i }
    }

    step = next.at.minus(last.at)
    if step.x.abs() > 1 or step.y.abs() > 1 { is_creeping = false }
    if longest > longest_pause and not is_creeping { return i }
  }

  rest.size
}

fn turns_back(start: Point, last: Point, next: Point) -> Bool {
  claim result == not moves_away(start, last, next)

  (so_far, step) = (last.minus(start), next.minus(last))
  so_far.x * step.x + so_far.y * step.y < 0
}

// Counts the first round, and the stays after it that repeat those of the round before.
fn cycle_size(rest: [Stay], period: Size, in_place: Bool) -> Size {
  require period <= rest.size
  claim repeats_looks(rest, result, period) and repeats_timing(rest, result, period, rest.size - 1)
  claim if in_place { repeats_places(rest, result, period) }

  for i in period..rest.size {
    (earlier, next) = (rest[i - period], rest[i])
    if next.pose.look != earlier.pose.look { return i }
    if in_place and next.pose.at != earlier.pose.at { return i }
    if next.length != earlier.length and not is_cut_short(rest, i, earlier.length) { return i }
  }

  rest.size
}

// A track can end partway through a stay, as when the cut does.
fn is_cut_short(rest: [Stay], index: Int, usual_length: Size) -> Bool {
  index == rest.size - 1 and rest[index].length < usual_length
}
