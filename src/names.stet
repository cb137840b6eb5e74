// Picks the pictures out of a folder's names, and puts them in order.
import unicode

const extension = ".pgm"

// Runs of digits are compared as numbers, so that frame2 comes before frame10. Hidden files are
// left out, since macOS leaves a ._ file beside each one that it copies to a shared disk.
pub fn pictures_in_order(names: [Text]) -> List<Text> {
  names
    .filter(name => name.lower_ascii().ends_with(extension) and not name.starts_with("."))
    .sorted_by(name => (sort_key(with_ascii_digits(title(name))), copy name))
}

// Returns a picture's name without its extension.
pub fn title(name: Str) -> Str { name[..name.size - extension.size] }

// A Japanese keyboard types full-width digits, as in コマ１２.
fn with_ascii_digits(title: Str) -> Text {
  title.char_list()
    .map(c => if unicode.digit_value(c) is some(digit) { "{digit}" } else { "{c}" })
    .join("")
}

// A longer number is a greater one, once its leading zeros are gone. Other text gets a length
// of -1.
fn sort_key(title: Str) -> List<(Int, List<u8>)> {
  title.bytes.chunks_by(byte => byte.is_digit()).map(run => {
    if not run[0].is_digit() { return (-1, copy run) }
    digits = run[run.skip(0, "0")..]
    (digits.size, copy digits)
  })
}
