import ./plain_exposure

// Reads coverings such as "AB12 CA3", in which A covers B in frames 1 and 2, and orders A to D.
fn ordered(text: Str) -> Text {
  coverings = Map.of(text.words().list(), word => {
    pair = Covering { front: word[0] - 'A', back: word[1] - 'A' }
    (pair, word.bytes[2..].map(digit => Size(digit - '0')))
  })

  order([0, 1, 2, 3], coverings).map(level => "{Char(u8(level + 65))}").join("")
}

test ordered {
  ""                         => "ABCD"
  "AB1 BC1 CD1"              => "DCBA"
  "AC1"                      => "BCAD"
  "AB1 BA1"                  => "CDAB"
  "AB12 BA3"                 => "CDBA"
  "AB1 BC123 CB45"           => "DCBA"
  "AB12 BC12 CA1"            => "DCBA"
  "AB12 AC12 BA345 CA345"    => "DABC"
  "AB1 BC234 CB567 CD8 DC89" => "DBAC"
}

type Few = Int where 0 <= it < 6

test "any coverings give the plain version's order" (drawn: Set<(Few, Few, Few)>) {
  facts = drawn.keys().filter(((front, back, _)) => front != back)
  var coverings = Map<Covering, List<Size>>()
  for (front, back, frame) in facts {
    coverings.get_or_insert(Covering { front, back }, []).push(frame)
  }

  levels = List.filled_by(6, level => Size(level))
  named = facts.map(((front, back, frame)) => ("{front}", "{back}", Int(frame)))
  expect order(levels, coverings).map(level => "{level}")
    == plain_exposure.stacked(levels.map(level => "{level}"), named)
}
