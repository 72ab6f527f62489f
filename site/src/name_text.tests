// test/names.py checks what a browser makes of these.

test "a name with no say in direction is left as it is" {
  name = each("Bo", "Zoë (2)", "눈송이", "a\nb", "\u{1f469}\u{200d}\u{1f469}\u{200d}\u{1f467}")
  expect contained(name) == name
}

test "a name with a say in direction is isolated, and can't get out" {
  expect contained("שרה") == "\u{2068}שרה\u{2069}"
  expect contained("Bo\u{2069}\u{202e}") == "\u{2068}Bo\u{202e}\u{2069}"
  expect contained("\u{2067}a\u{2069}\u{2066}b")
    == "\u{2068}\u{2067}a\u{2069}\u{2066}b\u{2069}\u{2069}"
}

test "an old name with a line break can't get out of its isolation" {
  line_break = each("\n", "\r", "\u{1c}", "\u{1d}", "\u{1e}", "\u{85}")
  expect contained("a{line_break}\u{202e}b") == "\u{2068}a \u{202e}b\u{2069}"
}

test "the longest real letters stay whole, and a longer one can be broken anywhere" {
  kiss = "\u{1f469}\u{1f3fb}\u{200d}\u{2764}\u{fe0f}\u{200d}\u{1f48b}\u{200d}\u{1f468}\u{1f3ff}"
  welsh_flag = "\u{1f3f4}\u{e0067}\u{e0062}\u{e0077}\u{e006c}\u{e0073}\u{e007f}"
  name = each<Text>(kiss, welsh_flag, "लक्ष्मी", "\u{1100}".repeat(8))
  expect contained(name) == name
  expect contained("a" + "\u{1100}".repeat(9)) == "a" + "\u{1100}\u{200b}".repeat(9)
}

test "a name loses nothing that shows" (name: Text) {
  expect showing(contained(name)) == showing(name)
}

fn showing(text: Str) -> List<Char> {
  text.chars.list()
    .filter(c => c > '\u{20}' and not (c.is_space() or unicode.is_default_ignorable(c)))
}
