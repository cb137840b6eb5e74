import random

test "only pictures are kept" {
  expect pictures_in_order(["b.PGM", "notes.txt", "._a.pgm", ".pgm", "a.pgm"]) == ["a.pgm", "b.PGM"]
  expect title("原画1.pgm") == "原画1"
}

test "names are twins if they only differ in what can't be seen" {
  other = each("walk\u{200b}.pgm", "walk\u{3000}.pgm", "wa\u{feff}lk.pgm")
  expect twins(["walk.pgm", "run.pgm", other]) == ("walk.pgm", other)
  expect twins(["walk.pgm", "Walk.pgm", "wa lk.pgm", "walk1.pgm", "walk01.pgm"]) is none
}

test "numbers in names are in numerical order, however they're padded" {
  names: List<Text> = [
    "c2_9.pgm", "c2_010.pgm", "c2_10.pgm", "c2_10a.pgm", "c2_11.pgm", "c10_0.pgm",
  ]
  expect pictures_in_order(names.reversed()) == names
}

test "full-width numbers are in numerical order too" {
  names: List<Text> = ["コマ１.pgm", "コマ２.pgm", "コマ１０.pgm"]
  expect pictures_in_order(names.reversed()) == names
}

test "any two frame numbers are in order" (a: u64, b: u64) {
  expect pictures_in_order(["f{a}.pgm", "f{b}.pgm"]) == ["f{min(a, b)}.pgm", "f{max(a, b)}.pgm"]
}

// Writes each digit in ASCII, in full width or in Arabic's own digits.
fn in_any_digits(edit rng: random.Rng, number: u64) -> Text {
  digits = "{"0".repeat(rng.below(3))}{number}"
  digits.bytes
    .map(digit => {
      forms = ["0123456789", "０１２３４５６７８９", "٠١٢٣٤٥٦٧٨٩"][rng.below(3)].char_list()
      "{forms[Int(digit - '0')]}"
    })
    .join("")
}

test "numbers are in order of their values, however they're written" (
  numbers: Set<u64>,
  seed: u64,
) {
  var rng = random.new(seed)
  names = numbers.keys().sorted().map(number => "コマ{in_any_digits(edit rng, number)}原.pgm")
  expect pictures_in_order(names.reversed()) == names
}
