// test/names.py checks what a browser makes of these.

test "a name with no say in direction is left as it is" {
  name = each("Bo", "Zoë (2)", "눈송이", "a\nb", "\u{1f469}\u{200d}\u{1f469}\u{200d}\u{1f467}")
  expect contained(name) == name
}

test "any other is isolated, and can't get out" {
  expect contained("שרה") == "\u{2068}שרה\u{2069}"
  expect contained("Bo\u{2069}\u{202e}") == "\u{2068}Bo\u{202e}\u{2069}"
  expect contained("\u{2067}a\u{2069}\u{2066}b")
    == "\u{2068}\u{2067}a\u{2069}\u{2066}b\u{2069}\u{2069}"
}

test "nor can an old name with a line break" {
  line_break = each("\n", "\r", "\u{1c}", "\u{1d}", "\u{1e}", "\u{85}")
  expect contained("a{line_break}\u{202e}b") == "\u{2068}a \u{202e}b\u{2069}"
}
