// Reads a picture such as "o..o/..../..../....", which has an "o" for each hole.
pub fn drawn(picture: Str) -> Pattern {
  size = SheetSize.of(picture.split('/').list().size) else panic("no sheet has that many rows")
  Pattern { size, holes: picture.replace("/", "").bytes.map(byte => byte == 'o') }
}

test "each square is marked as matched, missing, extra or blank" {
  marks = compare(drawn("oo../..../..../...."), drawn("o.o./..../..../...o"))
  expect marks[..4] == [:matched, :missing, :extra, :blank]
  expect marks[4..15].all(it => it is :blank) and marks[15] is :extra
}

expect drawn("oo../..../.o../....").hole_count() == 3
