// Picks the pictures out of a folder's names, puts them in order, and finds any that print alike.
import printf
import unicode

const extension = ".pgm"

// Runs of digits are compared as numbers, so that frame2 comes before frame10. Hidden files are
// left out, since macOS leaves a ._ file beside each one that it copies to a shared disk.
pub fn pictures_in_order(names: [Text]) -> List<Text> {
  names
    .filter(name => name.lower_ascii().ends_with(extension) and not name.starts_with("."))
    .sorted_by(name => (title_order(title(name)), copy name))
}

pub fn title_order(title: Str) -> List<(Int, List<u8>)> { sort_key(with_ascii_digits(title)) }

// Returns a picture's name without its extension.
pub fn title(name: Str) -> Str { name[..name.size - extension.size] }

// Returns two pictures whose titles would look the same in the timeline, or in the sheet. Those
// differ in what they do with a direction mark.
pub fn twins(pictures: [Text]) -> (Text, Text)? {
  first_alike(pictures, text => unicode.format_table([["{text}"]], []))
    else first_alike(pictures, text => printf.replace_control_chars(text))
}

fn first_alike(pictures: [Text], printed: fn(Str) -> Text) -> (Text, Text)? {
  var by_looks = Map<Text, Text>()
  for picture in pictures {
    looks = appearance(printed(title(picture)))
    if by_looks.get(looks) is some(earlier) { return (earlier, picture) }
    by_looks[looks] = picture
  }

  none
}

// Nobody can see an invisible character, a space at the end, or whether が is one character or two.
pub fn appearance(text: Str) -> Text {
  visible = unicode.split_where(text, c => unicode.is_default_ignorable(c)).join("")
  unicode.nfc(unicode.split_suffix_where(visible, c => c.is_space()).0)
}

// A Japanese keyboard types full-width digits, as in コマ１２.
fn with_ascii_digits(title: Str) -> Text {
  title.char_list()
    .map(c => if unicode.digit_value(c) is some(digit) { "{digit}" } else { "{c}" })
    .join("")
}

// A longer number is a greater one, once its leading zeros are gone. Other text gets a length
// of -1.
fn sort_key(title: Str) -> List<(Int, List<u8>)> {
  title.bytes.chunks_by(byte => byte.is_digit()).map(run => {
    if not run[0].is_digit() { return (-1, copy run) }
    digits = run[run.skip(0, "0")..]
    (digits.size, copy digits)
  })
}
