fn two_by_one(left: Color, right: Color) -> Picture {
  Picture { width: 2, height: 1, pixels: [left, right] }
}

test "a plain file may have comments anywhere" {
  expect decode("P2 # A1\n2 1\r\n#\n9# nine\n7 # seven\n0\n") == two_by_one(7, 0)
}

test "binary pixels may look like blanks or comments" {
  expect decode("P5 2 1 255\n\n#") == two_by_one(10, 35)
  expect decode("P5 2 1 255# note\n  ") == two_by_one(32, 32)
}

test "a palette of over 256 colors takes two bytes for each pixel" {
  expect decode(concat(["P5 2 1 256\n", [1, 0, 0, 2]])) == two_by_one(256, 2)
}

test "any row reads back, in both forms" (first: Color, others: List<Color>) {
  pixels = [first] + others
  expected = Picture { width: pixels.size, height: 1, pixels }
  var plain = "P2 {pixels.size} 1 65535", binary = copy "P5 {pixels.size} 1 65535\n".bytes
  for pixel in pixels {
    plain.add(" {pixel}")
    binary.put_be16(pixel)
  }

  expect decode(plain) == expected
  expect decode(binary) == expected
}

test "damage is named" {
  expect decode(each("", "P6 1 1 255\nabc", "P21 1 1 1")) fails :not_pgm
  expect decode(each("P2", "P2 0 1 1", "P2 1 -1 1", "P2 2147483648 1 1")) fails :bad_size
  expect decode(each("P2 1 1 0 0", "P2 1 1 65536 0", "P5 1 1 9x1")) fails :bad_maximum
}

test "the pixels have to agree with the header" {
  expect decode(each("P2 1 1 5 6", "P2 1 1 5 x", "P2 1 1 5 é", "P5 1 1 5\na")) fails :bad_pixel
  expect decode(each("P2 2 1 5 1", "P5 2 1 255\na", "P5 1 1 256\na")) fails :too_short
  expect decode(each("P2 1 1 5 1 1", "P5 1 1 255\nab")) fails :too_long
}

test "a huge header on a small file allocates nothing" {
  expect decode("{each("P2", "P5")} 2147483647 2147483647 65535\n1") fails :too_short
}
