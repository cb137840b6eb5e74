import random
import ./picture { Color, Picture, Point }
import ./drawing { Drawing }
import ./plain { Settings }
import ./rivals { fit }
import ./sketches {
  Shot, art_of, backing, color_at, crossing_shot, crowded_scene, library_of, lone_figure, paint,
  painted_scene, panned_scene, parked_shot, passing, pixels_shown, point, posed_shot, sketch,
  with_clear,
}

const mouth_open = "123456 718191 234567 811118"
const mouth_shut = "123456 718191 234567 812218"

// Describes each sighting by its drawings' numbers and positions, as in "0@1,1|1@1,1|?".
fn seen(cels: [Str], frame: Picture, patch_count: Int = 16) -> List<Text> {
  library = library_of(cels.map(cel => sketch(cel)), patch_count)
  locate(library, Raster.of(frame), 50).map(sighting => {
    listed = sighting.possibilities.map(each => "{each.drawing}@{each.at.x},{each.at.y}").join("|")
    if sighting.has_unlisted { "{listed}|?" } else { listed }
  })
}

// Paints the layers from the bottom up.
fn scene(layers: [(Str, Int, Int)]) -> Picture {
  var frame = Picture { width: 16, height: 8, pixels: List.filled(128, u16(20)) }
  for (cel, x, y) in layers { paint(edit frame, sketch(cel), point(x, y)) }
  frame
}

test "of two poses, only the one that fits better is listed" {
  expect seen([mouth_open, mouth_shut], scene([(mouth_open, 1, 1)])) == ["0@1,1"]
  expect seen([mouth_open, mouth_shut], scene([(mouth_shut, 1, 1)])) == ["1@1,1"]
}

test "both poses are listed if their difference is covered" {
  frame = scene([(mouth_shut, 1, 1), ("99", 3, 4)])
  expect seen([mouth_open, mouth_shut], frame) == ["0@1,1|1@1,1"]
}

test "a stray pixel of a cover doesn't tip a tie" {
  (lips, teeth) = ("1234567 8911111 2345111", "1234567 8911111 2345121")
  frame = scene([(lips, 0, 0), ("777 727", 4, 1)])
  expect seen([lips, teeth], frame) == ["0@0,0|1@0,0"]
}

test "a cover of the same flat color as one pose doesn't tip a tie" {
  (long_arm, short_arm) = ("1234561777 6789121777", "1234561 6789121")
  frame = scene([(short_arm, 0, 0), ("9777 9777", 6, 0)])
  expect seen([long_arm, short_arm], frame) == ["0@0,0|1@0,0"]
}

test "a pose that leads only by flat color doesn't become a second sighting" {
  (wide, narrow) = ("9123488888 .567888888 9.........", "9123488 .567888 .23....")
  frame = scene([("888888 888888", 4, 0), (narrow, 0, 0)])
  expect seen([wide, narrow], frame) == ["0@0,0|1@0,0"]
}

test "a patch of the drawing in front doesn't tip a tie" {
  (wave, rest, crate) = ("1234567 8912345", "1234599 8912399", "67222222 45333333")
  frame = scene([(rest, 0, 0), ("9", 0, 0), (crate, 5, 0)])
  expect seen([wave, rest, crate], frame) == ["2@5,0", "0@0,0|1@0,0"]
}

test "a partly covered pose wins by a patch that isn't indexed" {
  (lips, teeth) = ("2341111 5671111 8921111", "2341111 5671111 8921112")
  expect seen([lips, teeth], scene([(teeth, 0, 0), ("9", 4, 0)]), 1) == ["1@0,0"]
}

test "a drawing that was filed twice is listed under both names" {
  expect seen([mouth_open, mouth_open], scene([(mouth_open, 0, 0)])) == ["0@0,0|1@0,0"]
}

test "poses tie if the same pixels show, though their shares differ" {
  (long_arm, short_arm) = ("1234555 6789...", "12345 6789.")
  expect seen([long_arm, short_arm], scene([(long_arm, 0, 0), ("999", 4, 0)])) == ["0@0,0|1@0,0"]
}

test "a whole drawing beats one that has more, unless the rest shows" {
  (with_hat, bare) = ("99.. 1234 5678", "1234 5678")
  expect seen([with_hat, bare], scene([(bare, 2, 2)])) == ["1@2,2"]
  expect seen([with_hat, bare], scene([(with_hat, 2, 1)])) == ["0@2,1"]
}

test "copies of a drawing are separate sightings, even where they overlap" {
  expect seen([mouth_open], scene([(mouth_open, 0, 0), (mouth_open, 8, 0)])) == ["0@0,0", "0@8,0"]
  expect seen([mouth_open], scene([(mouth_open, 0, 0), (mouth_open, 3, 2)])) == ["0@3,2", "0@0,0"]
}

test "a mouth is listed with its face, though it's mostly the same skin" {
  (face, mouth) = ("234567 111111 111111 111111", "1111 1911")
  expect seen([face, mouth], scene([(face, 0, 0), (mouth, 1, 2)])) == ["0@0,0", "1@1,2"]
}

test "a correction is listed even if its patches miss what it changes" {
  (pose, correction) = ("12111111 34111111 11111156 11111178", "121111 341119")
  expect seen([pose, correction], scene([(pose, 0, 0), (correction, 0, 0)]), 1).has("1@0,0")
  expect seen([pose, correction], scene([(pose, 0, 0)]), 1) == ["0@0,0"]
}

test "a striped drawing isn't also listed a stripe away" {
  stripes = "12121212 34343434"
  expect seen([stripes], scene([(stripes, 4, 1)])) == ["0@4,1"]
}

test "a chance patch beside a drawing doesn't make a ghost of it" {
  cel = "119111123 119111145"
  expect seen([cel], scene([(cel, 0, 0), ("23 45", 9, 0)])) == ["0@0,0"]
}

test "if the frame can't tell two positions apart, both are listed" {
  expect seen(["121212 343434"], scene([("1212 3434", 4, 1)])) == ["0@2,1|0@4,1"]
}

// With one patch each, the first pose is indexed by its right end and the second by its left.
const busy_right = "11211156 11111178"
const plain_right = "11211111 11111111"

test "a tie is listed even if the drawing's own patches are all covered" {
  frame = scene([(busy_right, 0, 0), ("99 99", 6, 0)])
  expect seen([busy_right, plain_right], frame, 1) == ["0@0,0|1@0,0"]
}

test "a look-alike doesn't stand in for a drawing whose own patches are covered" {
  frame = scene([(busy_right, 0, 0), ("9", 7, 1)])
  expect seen([busy_right, plain_right], frame, 1) == ["0@0,0"]
}

test "a smaller pose doesn't stand in for one that's too hidden to report" {
  (standing, crouching) = ("1234 5678 9999 9999 9999", "1234 5671 11..")
  expect seen([standing, crouching], scene([(standing, 2, 5)])) == ["0@2,5"]
  expect seen([standing, crouching], scene([(crouching, 2, 6)])) == ["1@2,6"]
  expect seen([standing, crouching], scene([(standing, 2, 6)])).is_empty()
}

test "a stand-in still leads to a drawing whose own patches are covered" {
  tall = "11211153 11111173 33333333 33333333 33333333"
  frame = scene([(busy_right, 0, 0), ("9", 7, 1)])
  expect seen([busy_right, plain_right, tall], frame, 1) == ["0@0,0|?"]
}

test "a drawing isn't lost to a larger one that only matches more flat color" {
  (boy, giant) = ("1234 5678 9999", "1234. 5678. ..... 11111 11111 33333 33333 33333 33333")
  frame = scene([("11111 11111", 0, 3), (boy, 0, 0), ("4444", 0, 2)])
  expect seen([boy, giant], frame) == ["0@0,0|?"]
}

test "a look-alike isn't named for patches that two hidden drawings account for" {
  (left, right) = ("12345 67891 11111 11111 11111", "23456 78912 22222 22222 22222")
  frame = scene([(left, 0, 6), (right, 6, 6)])
  expect seen(["45.23 91.78 33..."], frame) == ["0@3,6"]
  expect seen(["45.23 91.78 33...", left, right], frame).is_empty()
}

const short_coat = "1234 5678 9999"
const long_coat = "1234 5678 9999 9999 9999 9999 9999 9999 9999"

test "any number of ties that miss the share make one unlisted possibility" {
  cels = [short_coat, "1234 5678 1111", long_coat, "{long_coat} 9999"]
  expect seen(cels, scene([(long_coat, 2, 6)])) == ["0@2,6|1@2,6|?"]
}

test "an unlisted possibility may match a stray pixel fewer, but can't lack a patch" {
  frame = scene([("1234 5678 2..2", 2, 5)])
  expect seen(["1234 5678 2333", long_coat], frame) == ["0@2,5|?"]
  expect seen(["1234 5678 2333", long_coat], scene([("1234 5678 23..", 2, 5)])) == ["0@2,5"]
}

test "a whole drawing is only in doubt if one that misses the share matches more" {
  expect seen([short_coat, long_coat], scene([(long_coat, 2, 5)])) == ["0@2,5"]
  expect seen([short_coat, long_coat], scene([(long_coat, 2, 4)])) == ["0@2,4|?"]
  with_buckle = "1234 5678 9999 9119 9999 9999 9999 9999 9999"
  expect seen([short_coat, with_buckle], scene([(with_buckle, 2, 4)])) == ["0@2,4|?"]
}

test "a background that misses the share puts no doubt on a figure in front of it" {
  wall = "{"1".repeat(40)} 11211{"1".repeat(35)} {"1".repeat(40)} {"3".repeat(40)}"
  figure = "1145 1167 3389"
  expect seen([wall, figure], scene([(wall, 0, 0), (figure, 6, 1)])) == ["1@6,1"]
  expect seen([wall, figure], scene([(wall, 0, 0), (figure, 6, 1), ("2", 9, 1)])) == ["1@6,1"]
}

test "a long pattern isn't tried at each of its repeats for a better fit" {
  (scrap, frame) = ("1212 3434 9999 9...", scene([("12121 34343", 0, 0)]))
  expect seen([scrap, "{"12".repeat(500)} {"34".repeat(500)}"], frame).is_empty()
  expect seen([scrap, "{"12".repeat(520)} {"34".repeat(520)}"], frame) == ["0@0,0"]
}

fn expect_all_ties_listed(seed: u64) {
  (cels, frame) = crowded_scene(seed)
  library = library_of(cels, 2)
  var explained = List<Point>()
  for sighting in locate(library, Raster.of(frame), 40) {
    best = sighting.possibilities.max_by(each => fit(library, each)) else panic("it has one")
    shown = pixels_shown(art_of(library.drawings[best.drawing]), frame, best.at)
    is_all = shown.size == library.drawings[best.drawing].painted
    bests = sighting.possibilities.filter(each => fit(library, each) == fit(library, best))
    for each in sighting.possibilities {
      expect bests.any(one => fits_as_well(library, frame, each, one, explained))
    }

    for one in bests {
      explained.append(pixels_shown(art_of(library.drawings[one.drawing]), frame, one.at))
    }

    for drawing, other in library.drawings {
      if 100 * shown.size < 40 * other.painted { continue }
      if is_all and shown.size < other.painted { continue }
      for i in 0..art_of(other).pixels.size {
        at = shown[0].minus(point(i % art_of(other).width, i / art_of(other).width))
        if pixels_shown(art_of(other), frame, at) != shown { continue }
        expect is_all == (shown.size == other.painted)
        expect sighting.possibilities.has(Placement { drawing, at, visible: shown.size })
      }
    }
  }
}

// Whether it shows as many pixels as the best does, or every patch of it that isn't flat, apart
// from the pixels that earlier sightings explain.
fn fits_as_well(
  library: Library,
  frame: Picture,
  each: Placement,
  best: Placement,
  explained: [Point],
) -> Bool {
  ours = pixels_shown(art_of(library.drawings[each.drawing]), frame, each.at)
  theirs = pixels_shown(art_of(library.drawings[best.drawing]), frame, best.at)
  ours.size == theirs.size or theirs.all(corner => {
    patch = [point(0, 0), point(1, 0), point(0, 1), point(1, 1)].map(step => corner.plus(step))
    is_flat = Set.of(patch.map(pixel => color_at(frame, pixel.x, pixel.y))).size == 1
    is_flat
      or not patch.all(pixel => theirs.has(pixel))
      or patch.all(pixel => ours.has(pixel) or explained.has(pixel))
  })
}

test "whatever shows the same pixels as a sighting is listed with it" (seed: u64) {
  expect_all_ties_listed(seed)
}

test "a tie doesn't rest on a patch that a better drawing explains" {
  expect_all_ties_listed(1235473861651906174)
}

test "a tie doesn't bring back a placement that was ruled out" {
  expect_all_ties_listed(8103139185409717162)
}

test "a sighting may have two best fits that show different pixels" {
  expect_all_ties_listed(8289487521754761364)
}

test "a tie joins the right one of two overlapping sightings that fit equally well" {
  expect_all_ties_listed(6993574694603891096)
}

// Only one figure is painted, so the truth is known. A drawing that's wholly visible may be
// reported for a part of it. Any other has to account, with those before it, for all of its
// patches.
test "a partly hidden figure is never taken for a pose that lacks a patch of it" (
  seed: u64,
  count: Few,
) {
  (cels, frame) = lone_figure(seed)
  library = library_of(cels, count)
  patches = plain.corners(frame, 2).map(corner => plain.square(corner, 2)).filter(pixels => {
    colors = Set.of(pixels.filter_map(pixel => color_at(frame, pixel.x, pixel.y)))
    colors.size > 1 and not colors.has(backing)
  })

  for share in 5..=100 by 5 {
    var explained = Set<Point>()
    for sighting in locate(library, Raster.of(frame), share) {
      for each in sighting.possibilities {
        explained.extend(pixels_shown(art_of(library.drawings[each.drawing]), frame, each.at))
      }

      expect patches.flatten().all(pixel => explained.has(pixel))
        or sighting.possibilities.all(each => is_whole(library, each))
    }
  }
}

fn expect_no_false_background(seed: u64, count: Few) {
  (cels, frame, at) = panned_scene(seed)
  library = library_of(cels, count)
  (raster, visible) = (Raster.of(frame), pixels_shown(cels[0], frame, at).size)
  truth = Placement { drawing: 0, at, visible }
  highest = 100 * visible / library.drawings[0].painted
  named = locate(library, raster, highest).flat_map(sighting => sighting.possibilities)
  is_known = passing(library, raster, highest).any(((each, _)) => each == truth)
  if not is_known or named.filter(each => each.drawing < 2) != [truth] { return }
  for share in highest + 1..=100 by 4 {
    for sighting in locate(library, raster, share) {
      expect sighting.possibilities.all(each => each.drawing == 2 or each.visible >= visible)
    }
  }
}

test "a background that wins while it meets the share lets in no other once it misses it" (
  seed: u64,
  count: Few,
) {
  expect_no_false_background(seed, count)
}

// Whether the frame shows one of the background's indexed patches. If not, nothing can place it.
fn can_place_background(library: Library, shot: Shot) -> Bool {
  passing(library, Raster.of(shot.frame), 1)
    .any(((each, _)) => each.drawing == 0 and each.at == shot.pan)
}

fn names_figure(sighting: Sighting, shot: Shot) -> Bool {
  sighting.possibilities.any(each => each.drawing == shot.figure and each.at == shot.at)
}

fn expect_pose_named(seed: u64, share: Percent, count: Few) {
  shot = posed_shot(seed)
  expect_plain_answer(shot.cels, shot.frame, Settings { clear: 0, size: 2, count, share })
  library = library_of(shot.cels, count)
  if not can_place_background(library, shot) { return }
  sightings = locate(library, Raster.of(shot.frame), share)
  expect sightings.any(each => names_figure(each, shot))

  // Each sighting of a pose has to show something that the background and the better fits don't.
  var named = List<Placement>()
  for sighting in sightings.filter(each => each.first().drawing > 0) {
    visible = sighting.possibilities.map(each => each.visible).max() else panic("it has one")
    explained = pixels_shown(shot.cels[0], shot.frame, shot.pan)
      + shown_in(shot, named.filter(each => each.visible > visible))
    expect shown_in(shot, sighting.possibilities).any(pixel => not explained.has(pixel))
    named.extend(sighting.possibilities)
  }
}

fn shown_in(shot: Shot, placements: [Placement]) -> List<Point> {
  placements.flat_map(each => pixels_shown(shot.cels[each.drawing], shot.frame, each.at))
}

test "a pose in plain sight is named, whatever of the ground its look-alikes match" (
  seed: u64,
  share: Percent,
  count: Few,
) {
  expect_pose_named(seed, share, count)
}

test "a pose that only adds some of an unlisted ground isn't a second sighting" {
  expect_pose_named(99, 33, 5)
}

test "a pose that only adds some of a tied pose isn't a second sighting" {
  expect_pose_named(312, 13, 4)
}

test "a tie that fits no better doesn't explain a second sighting" {
  expect_pose_named(22_970, 71, 6)
  expect_pose_named(29_700, 1, 2)
}

test "a pose that fills half of the frame isn't the background of its look-alikes" {
  expect_pose_named(4294443017, 1, 4)
}

test "a background explains its pixels even if it's dropped as an echo of the figure" {
  expect_pose_named(8447, 48, 5)
}

fn expect_no_worse_pose(seed: u64, slack: Int, count: Few) {
  shot = crossing_shot(seed)
  library = library_of(shot.cels, count)
  visible = pixels_shown(shot.cels[shot.figure], shot.frame, shot.at).size
  share = max(1, 100 * visible / library.drawings[shot.figure].painted - slack)
  expect_plain_answer(shot.cels, shot.frame, Settings { clear: 0, size: 2, count, share })
  for sighting in locate(library, Raster.of(shot.frame), share) {
    if sighting.possibilities.all(each => each.at != shot.at or each.visible >= visible) {
      continue
    }

    // A wholly visible pose beats it with the same count, and may have ties of its own.
    expect names_figure(sighting, shot)
      or sighting.possibilities.any(each => each.visible == visible and is_whole(library, each))
  }
}

test "a worse pose is only named beside the one that was laid, if that meets the share" (
  seed: u64,
  slack: Few,
  count: Few,
) {
  expect_no_worse_pose(seed, 3 * (slack - 1), count)
}

test "a worse pose may be named beside a wholly visible one that matches as much" {
  expect_no_worse_pose(13_720, 15, 2)
}

fn expect_bus_found(seed: u64, share: Percent, count: Few) {
  shot = parked_shot(seed)
  expect_plain_answer(shot.cels, shot.frame, Settings { clear: 0, size: 2, count, share })
  (library, frame) = (library_of(shot.cels, count), Raster.of(shot.frame))
  if not can_place_background(library, shot) { return }
  is_due = passing(library, frame, share)
    .any(((each, _)) => each.drawing == shot.figure and each.at == shot.at)
  expect not is_due
    or locate(library, frame, share).any(each => each.is_found() and names_figure(each, shot))
}

test "a drawing that meets the share is found, wherever a background has a copy" (
  seed: u64,
  share: Percent,
  count: Few,
) {
  expect_bus_found(seed, share, count)
}

// Whether the placement could be neither behind the other one nor in front of it.
fn is_impossible(library: Library, frame: Picture, placement: Placement, other: Placement) -> Bool {
  drawing = library.drawings[placement.drawing]
  ours = pixels_shown(art_of(drawing), frame, placement.at)
  theirs = pixels_shown(art_of(library.drawings[other.drawing]), frame, other.at)
  own = ours.count(pixel => not theirs.has(pixel))
  showing_through = theirs.count(pixel => {
    color = color_at(art_of(drawing), pixel.x - placement.at.x, pixel.y - placement.at.y)
    color is some(paint_color) and paint_color != 0 and not ours.has(pixel)
  })

  100 * own < 40 * drawing.painted and showing_through > own
}

// Whether a drawing that misses the share shows this pixel, and more than the placement.
fn has_hidden_better(library: Library, frame: Picture, placement: Placement, pixel: Point) -> Bool {
  library.drawings.any(drawing => {
    art = art_of(drawing)
    plain.corners(art, 1).any(spot => {
      shown = pixels_shown(art, frame, pixel.minus(spot))
      shown.size > placement.visible
        and 100 * shown.size < 40 * drawing.painted
        and shown.has(pixel)
    })
  })
}

fn expect_none_missed(seed: u64) {
  (cels, frame) = crowded_scene(seed)
  library = library_of(cels, 2)
  listed = locate(library, Raster.of(frame), 40).flat_map(sighting => sighting.possibilities)
  expect Set.of(listed).size == listed.size
  for (placement, witnesses) in passing(library, Raster.of(frame), 40) {
    if listed.has(placement) { continue }
    better = listed.filter(other => other.visible >= placement.visible)
    if better.any(other => is_impossible(library, frame, placement, other)) { continue }
    explained = better.flat_map(other => {
      pixels_shown(art_of(library.drawings[other.drawing]), frame, other.at)
    })

    var unexplained = List<Point>()
    for hit in witnesses {
      patch = pixels_shown(library.table.patches[hit.patch], frame, hit.at)
      expect patch.size == 4
      unexplained.append(patch.filter(pixel => not explained.has(pixel)))
    }

    expect unexplained.all(pixel => has_hidden_better(library, frame, placement, pixel))
  }
}

test "a placement is listed, unless ones that fit as well explain it or rule it out" (seed: u64) {
  expect_none_missed(seed)
}

test "what explains a placement may miss the share itself" {
  expect_none_missed(14632993000810819560)
}

test "two better fits that miss the share may explain a patch between them" {
  expect_none_missed(154_435)
}

fn expect_plain_answer(cels: [Picture], frame: Picture, settings: Settings) {
  drawings = cels.map(cel => Drawing.new(Raster.of(cel), settings.clear))
  library = Library.new(drawings, settings.size, settings.count)
  expect locate(library, Raster.of(frame), settings.share) == plain.locate(cels, frame, settings)
}

test "a window that only looks flat to the hash doesn't tip a tie" {
  pose = Picture { width: 7, height: 2, pixels: [5, 6, 0, 1, 9, 0, 7, 7, 8, 0, 479, 16_047, 0, 7] }
  var other = copy pose, frame = copy pose
  other.pixels[4] = 3
  frame.pixels[6] = 3
  library = library_of([pose, other])
  expect library.passed_over[0] == [point(3, 0)]
  expect locate(library, Raster.of(frame), 50).map(each => each.possibilities.size) == [2]
  expect_plain_answer([pose, other], frame, Settings { clear: 0, size: 2, count: 16, share: 50 })
}

test "an echo is weighed again once the drawing that it echoed has lost" {
  (cels, frame) = crowded_scene(47_321)
  expect_plain_answer(cels, frame, Settings { clear: 0, size: 2, count: 3, share: 21 })
}

type Few = Int where 1 <= it <= 8

test "a crowded scene gets the plain version's answer" (seed: u64, share: Percent, count: Few) {
  (cels, frame) = crowded_scene(seed)
  expect_plain_answer(cels, frame, Settings { clear: 0, size: 2, count, share })
}

test "a pan, or a figure whose poses differ in size, gets the plain version's answer" (
  seed: u64,
  share: Percent,
  count: Few,
) {
  (cels, frame, _) = panned_scene(seed)
  settings = Settings { clear: 0, size: 2, count, share }
  expect_plain_answer(cels, frame, settings)
  (poses, lone) = lone_figure(seed)
  expect_plain_answer(poses, lone, settings)
}

test "a door on a wall that repeats its patches gets the plain version's answer" {
  var wall = sketch(List.filled(4, "1112".repeat(180)).join(" "))
  paint(edit wall, sketch("56 78"), point(0, 0))
  door = sketch("21112 21112 33333")
  var frame = sketches.crop(wall, point(0, 0), 16, 4)
  paint(edit frame, door, point(each(5, 7, 13), 1))
  settings = Settings { clear: 0, size: 2, count: 8, share: each(1, 50) }
  expect_plain_answer([wall, door], frame, settings)
}

test "a painted scene gets the plain version's answer" (seed: u64) {
  set_time_limit(120s)
  (cels, frame) = painted_scene(seed)
  var rng = random.new(seed)
  (size, count, share) = (2 + rng.below(9), 1 + rng.below(12), 10 + rng.below(50))
  expect_plain_answer(cels, frame, Settings { clear: 0, size, count, share })
}

// The scenes paint with the first few, so with one of those, 0 is a paint.
const clear_numbers: List<Color> = [1, 2, 3, 255, 256, 257, 65_535]

fn expect_plain_answer_with_clear(scene: (List<Picture>, Picture), settings: Settings) {
  cels = scene.0.map(cel => with_clear(cel, settings.clear))
  expect_plain_answer(cels, with_clear(scene.1, settings.clear), settings)
}

test "a crowded scene gets the plain version's answer with any clear number" (
  seed: u64,
  share: Percent,
  count: Few,
) {
  settings = Settings { clear: each(clear_numbers), size: 2, count, share }
  expect_plain_answer_with_clear(crowded_scene(seed), settings)

  // Here the cels may have no clear pixel at all, or be too narrow for one.
  (cels, frame) = crowded_scene(seed)
  expect_plain_answer(cels, frame, settings)
}

test "a painted scene gets the plain version's answer with any clear number" (seed: u64) {
  set_time_limit(120s)
  var rng = random.new(seed)
  clear = clear_numbers[rng.below(clear_numbers.size)]
  (size, count, share) = (2 + rng.below(9), 1 + rng.below(12), 10 + rng.below(50))
  expect_plain_answer_with_clear(painted_scene(seed), Settings { clear, size, count, share })
}
