// These are Unicode's own lists, from PropList.txt and DerivedCoreProperties.txt.
const white_space: List<(Int, Int)> = [
  (0x9, 0xd), (0x20, 0x20), (0x85, 0x85), (0xa0, 0xa0), (0x1680, 0x1680), (0x2000, 0x200a),
  (0x2028, 0x2029), (0x202f, 0x202f), (0x205f, 0x205f), (0x3000, 0x3000),
]

const default_ignorable: List<(Int, Int)> = [
  (0xad, 0xad), (0x34f, 0x34f), (0x61c, 0x61c), (0x115f, 0x1160), (0x17b4, 0x17b5),
  (0x180b, 0x180f), (0x200b, 0x200f), (0x202a, 0x202e), (0x2060, 0x206f), (0x3164, 0x3164),
  (0xfe00, 0xfe0f), (0xfeff, 0xfeff), (0xffa0, 0xffa0), (0xfff0, 0xfff8), (0x1bca0, 0x1bca3),
  (0x1d173, 0x1d17a), (0xe0000, 0xe0fff),
]

fn is_in(ranges: [(Int, Int)], code: Int) -> Bool {
  ranges.any(((first, last)) => first <= code <= last)
}

test "every character is judged as the rule says, alone and beside a letter" {
  set_time_limit(2m)
  for code in 0..=0x10ffff {
    c = Char.of(code) else continue
    is_control = code <= 0x1f or 0x7f <= code <= 0x9f
    is_blank = is_in(white_space, code) or code == 0x2800 or is_in(default_ignorable, code)
    expect is_readable("{c}") == not (is_control or is_blank)
    expect is_readable("{c}a{c}") == not is_control
  }
}

expect not is_readable("") and not is_readable(" \u{3164}\u{a0}\u{2800}")
