import ./posing { Few, crowded_cut, cut, own_levels }
import ./tracks
import ./poses

// Describes each passage by its motion and its number of frames.
fn motions(text: Str) -> Text {
  of(tracks.follow(cut(text), own_levels))
    .map(passage => {
      name = match passage.motion {
        :hold => "hold"
        :slide => "slide"
        :cycle(period) => "cycle{period}"
      }

      "{name}:{passage.stays.sum(each => each.length)}"
    })
    .join(" ")
}

test "poses that don't repeat are holds" {
  expect motions("") == ""
  expect motions("A A A B C C") == "hold:3 hold:1 hold:2"
  expect motions("A0 A0 A5 A5") == "hold:2 hold:2"
  expect motions("A B A") == "hold:1 hold:1 hold:1"
}

test "a slide may be steady, eased, on twos or slower than a pixel a frame" {
  expect motions("A0 A3 A6 A9") == "slide:4"
  expect motions("A0 A1 A4 A40 A41") == "slide:5"
  expect motions("A0 A0 A2 A2 A4 A4") == "slide:6"
  expect motions("A0 A0 A1 A1 A1 A2 A2 A3 A3 A3") == "slide:10"
}

test "a slide ends where it rests or turns back" {
  expect motions("A0 A0 A0 A1 A2 A3 A4 A4 A4") == "hold:3 slide:3 hold:3"
  expect motions("A0 A2 A4 A6 A5 A3 A1") == "slide:4 slide:3"
}

// Holds each pose for its number of frames.
fn held(steps: [(Str, Int)]) -> Text {
  steps.map(((pose, frames)) => "{pose} ".repeat(frames)).join("")
}

test "long holds in different places aren't a slide" {
  expect motions(held([("A0", 48), ("A300", 48), ("A310", 48)])) == "hold:48 hold:48 hold:48"
  expect motions(held([("A0", 13), ("A2", 13), ("A4", 5)])) == "hold:13 hold:13 hold:5"
  expect motions(held([("A0", 13), ("A2", 12), ("A4", 12), ("A6", 12), ("A8", 13)]))
    == "hold:13 slide:36 hold:13"
}

test "a slide that creeps may be as slow as it likes, until it takes a longer step" {
  expect motions(held([("A0", 48), ("A1", 48), ("A2", 48), ("A4", 48)])) == "slide:144 hold:48"
  expect motions(held([("A0", 12), ("A2", 12), ("A3", 12), ("A4", 13)])) == "slide:36 hold:13"
}

test "a cycle may have long holds" {
  expect motions(held([("A0", 20), ("A9", 20), ("A0", 20), ("A9", 20)])) == "cycle2:80"
}

test "a cycle takes two rounds, and may stop partway through a later one" {
  expect motions("A B C A B") == "hold:1 hold:1 hold:1 hold:1 hold:1"
  expect motions("A B C A B C A D") == "cycle3:7 hold:1"
  expect motions("A A B B A A B B A") == "cycle2:9"
}

test "a second round that's cut short doesn't make a cycle" {
  expect motions("A B B B B B B A B") == "hold:1 hold:6 hold:1 hold:1"
  expect motions("A B B B A B B B A B") == "cycle2:10"
}

test "a cycle has to keep its timing" {
  expect motions("A B A B A A A B") == "cycle2:4 hold:3 hold:1"
}

test "a cycle may travel, use a drawing twice or contain a shorter one" {
  expect motions("A0 B2 A4 B7 A9") == "cycle2:5"
  expect motions("A B C B A B C B") == "cycle4:8"
  expect motions("A B A B C A B A B C") == "cycle5:10"
}

test "a round may be long" {
  round = "A B C D E F G H I J K L M N O P Q R S T U V W X"
  expect motions("{round} {round}") == "cycle24:48"
}

test "a shake or a bounce is a cycle of one drawing" {
  expect motions("A0 A1 A0 A1 A0") == "cycle2:5"
  expect motions("A0 A2 A4 A2 A0 A2 A4 A2") == "cycle4:8"
}

test "layers are listed in the order that their passages begin" {
  expect motions("A0+B50 A0+B50 A0+C50 D0+C50") == "hold:3 hold:2 hold:2 hold:1"
}

// Plays each stay for its length.
fn frames_of(passage: Passage) -> List<poses.Pose> {
  passage.stays.flat_map(each => List.filled(each.length, each.pose))
}

test "passages cover their track, and are what they say" (
  steps: List<(Few, Few, Few)>,
  rounds: Few,
) {
  round = steps.flat_map(((drawing, place, extra)) => {
    List.filled(1 + extra, List.filled(1, (Few(drawing / 2), place)))
  })

  for track in tracks.follow(crowded_cut(List.filled(1 + rounds, round).flatten()), own_levels) {
    passages = divide(track)
    expect passages.flat_map(passage => passage.stays) == track
    for passage in passages { expect is_as_named(passage) }
  }
}

fn is_as_named(passage: Passage) -> Bool {
  frames = frames_of(passage)
  match passage.motion {
    :hold => frames.all(pose => pose == frames[0])
    :slide => {
      gaps = passage.stays.map(each => each.pose.at.minus(frames[0].at).length_squared())
      is_leaving = gaps.is_sorted() and Set.of(gaps).size == gaps.size
      gaps.size >= 3 and is_leaving and frames.all(pose => pose.look == frames[0].look)
    }
    :cycle(period) => {
      length = passage.stays[period].start - passage.stays[0].start
      looks = frames.map(pose => pose.look)
      passage.stays.size >= 2 * period
        and looks.size >= 2 * length
        and looks[length..] == looks[..looks.size - length]
    }
  }
}
