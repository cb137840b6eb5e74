test level_name {
  "A1"             => "A"
  "A2a"            => "A"
  "A_0003"         => "A"
  "c10_B-3"        => "c10_B"
  "B _-\u{3000}3 " => "B"
  "歩き１２"       => "歩き"
  "A1２٣"          => "A"
  "A\t1"           => "A\t"
  "book_"          => "book_"
  "第三"           => "第三"
  "7"              => "7"
  "_-7a"           => "_-7a"
}

test "levels are in the order that frames would be" {
  expect Levels.of(["7", "c１０_B1", "c9_B2", "A2", "c9_B1", "a1"])
    == Levels { names: ["A", "a", "c9_B", "c１０_B", "7"], of_drawing: [4, 3, 2, 0, 2, 1] }
}

test "levels that would look alike are one" {
  (first, second) = each(
    ("\u{304c}", "か\u{3099}"),
    ("A", "\u{200b}A"),
    ("A\t", "A\u{1b}"),
    ("A\u{fffd}", "A\u{10fe95}"),
  )
  expect Levels.of(["{first}1", "{second}2"]) == Levels { names: [first], of_drawing: [0, 0] }
  expect Levels.of(["A1", "A "]) == Levels { names: ["A"], of_drawing: [0, 0] }
  expect Levels.of(["c1_A1", "c01_A1"]).names == ["c01_A", "c1_A"]
}

test "a level is found by any spelling that would look like its heading" {
  (name, spelling) = each(
    ("B", "B"),
    ("B", "B \u{3000}"),
    ("B", "\u{200b}B"),
    ("\u{200b}B", "B"),
    ("\u{304c}", "か\u{3099}"),
    ("か\u{3099}", "\u{304c}"),
    ("B\t", "B\u{fffd}"),
    ("B\u{10fe95}", "B\u{10fe95}"),
  )
  expect Levels.of(["{name}1", "A1"]).find(spelling) == 1
}

test "a level isn't found by another case, a drawing's name or a part of its own" {
  spelling = each("bg", "BG1", "BG_", "B", " BG", "BG\t", "ＢＧ", "")
  expect Levels.of(["BG_1", "BG1"]).find(spelling) is none
}
