import ./sketches { library_of, paint, point, sketch }

const mouth_open = "123456 718191 234567 811118"
const mouth_shut = "123456 718191 234567 812218"

// Describes each sighting by its drawings' numbers and positions, as in "0@1,1|1@1,1".
fn seen(cels: [Str], frame: Picture, patch_count: Int = 16) -> List<Text> {
  library = library_of(cels.map(cel => sketch(cel)), patch_count)
  locate(library, frame, 50).map(sighting => {
    sighting.possibilities.map(each => "{each.drawing}@{each.at.x},{each.at.y}").join("|")
  })
}

// Paints the layers from the bottom up.
fn scene(layers: [(Str, Int, Int)]) -> Picture {
  var frame = Picture { width: 16, height: 8, pixels: List.filled(128, u16(20)) }
  for (cel, x, y) in layers { paint(edit frame, sketch(cel), point(x, y)) }
  frame
}

test "of two poses, only the one that fits better is listed" {
  expect seen([mouth_open, mouth_shut], scene([(mouth_open, 1, 1)])) == ["0@1,1"]
  expect seen([mouth_open, mouth_shut], scene([(mouth_shut, 1, 1)])) == ["1@1,1"]
}

test "both poses are listed if their difference is covered" {
  frame = scene([(mouth_shut, 1, 1), ("99", 3, 4)])
  expect seen([mouth_open, mouth_shut], frame) == ["0@1,1|1@1,1"]
}

test "a drawing that was filed twice is listed under both names" {
  expect seen([mouth_open, mouth_open], scene([(mouth_open, 0, 0)])) == ["0@0,0|1@0,0"]
}

test "poses tie if the same pixels show, though their shares differ" {
  (long_arm, short_arm) = ("1234555 6789...", "12345 6789.")
  expect seen([long_arm, short_arm], scene([(long_arm, 0, 0), ("999", 4, 0)])) == ["0@0,0|1@0,0"]
}

test "a whole drawing beats one that has more, unless the rest shows" {
  (with_hat, bare) = ("99.. 1234 5678", "1234 5678")
  expect seen([with_hat, bare], scene([(bare, 2, 2)])) == ["1@2,2"]
  expect seen([with_hat, bare], scene([(with_hat, 2, 1)])) == ["0@2,1"]
}

test "copies of a drawing are separate sightings, even where they overlap" {
  expect seen([mouth_open], scene([(mouth_open, 0, 0), (mouth_open, 8, 0)])) == ["0@0,0", "0@8,0"]
  expect seen([mouth_open], scene([(mouth_open, 0, 0), (mouth_open, 3, 2)])) == ["0@3,2", "0@0,0"]
}

test "a mouth is listed with its face, though it's mostly the same skin" {
  (face, mouth) = ("234567 111111 111111 111111", "1111 1911")
  expect seen([face, mouth], scene([(face, 0, 0), (mouth, 1, 2)])) == ["0@0,0", "1@1,2"]
}

test "a correction is listed even if its patches miss what it changes" {
  (pose, correction) = ("12111111 34111111 11111156 11111178", "121111 341119")
  expect seen([pose, correction], scene([(pose, 0, 0), (correction, 0, 0)]), 1).has("1@0,0")
  expect seen([pose, correction], scene([(pose, 0, 0)]), 1) == ["0@0,0"]
}

test "a striped drawing isn't also listed a stripe away" {
  stripes = "12121212 34343434"
  expect seen([stripes], scene([(stripes, 4, 1)])) == ["0@4,1"]
}

test "if the frame can't tell two positions apart, both are listed" {
  expect seen(["121212 343434"], scene([("1212 3434", 4, 1)])) == ["0@2,1|0@4,1"]
}
