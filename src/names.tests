test "only pictures are kept" {
  expect pictures_in_order(["b.PGM", "notes.txt", "._a.pgm", ".pgm", "a.pgm"]) == ["a.pgm", "b.PGM"]
  expect title("原画1.pgm") == "原画1"
}

test "numbers in names are in numerical order, however they're padded" {
  names: List<Text> = [
    "c2_9.pgm", "c2_010.pgm", "c2_10.pgm", "c2_10a.pgm", "c2_11.pgm", "c10_0.pgm",
  ]
  expect pictures_in_order(names.reversed()) == names
}

test "full-width numbers are in numerical order too" {
  names: List<Text> = ["コマ１.pgm", "コマ２.pgm", "コマ１０.pgm"]
  expect pictures_in_order(names.reversed()) == names
}

test "any two frame numbers are in order" (a: u64, b: u64) {
  expect pictures_in_order(["f{a}.pgm", "f{b}.pgm"]) == ["f{min(a, b)}.pgm", "f{max(a, b)}.pgm"]
}
