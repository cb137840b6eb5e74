// Sorts the drawings into cel levels by their names, so that A1 and A2 are both in A.
import printf
import unicode
import ./names

// A level's number is its place among the names, which are in the order that frames would be.
pub data Levels { names: List<Text>, of_drawing: List<Size> }

// Levels that would look alike are one, and are spelled as in the first of their drawings.
pub fn Levels.of(titles: [Text]) -> Levels {
  var by_looks = Map<Text, Text>()
  spellings = titles.map(title => {
    name = level_name(title)
    copy by_looks.get_or_insert(looks(name), name)
  })

  in_order = by_looks.values().sorted_by(name => (names.title_order(name), copy name))
  var numbers = Map<Text, Size>()
  for number, name in in_order { numbers[name] = number }
  Levels { names: in_order, of_drawing: spellings.map(name => numbers[name]) }
}

// Returns the level whose heading in the exposure sheet would look like this.
pub fn Levels.find(self, spelling: Str) -> Size? {
  @names.find_where(name => looks(name) == looks(spelling))
}

fn looks(name: Str) -> Text { names.appearance(printf.replace_control_chars(name)) }

fn level_name(title: Str) -> Str {
  numbered = unicode.split_suffix_where(title, c => not unicode.is_digit(c)).0
  prefix = unicode.split_suffix_where(numbered, c => unicode.is_digit(c)).0
  name = unicode.split_suffix_where(prefix, c => is_separator(c)).0
  if name.is_empty() { title } else { name }
}

// A tab or a line break isn't printed as a space.
fn is_separator(c: Char) -> Bool {
  c is '_' | '-' or (c.is_space() and not c.is_unsafe_to_print())
}
