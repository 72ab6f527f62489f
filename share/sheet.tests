import ./pattern { drawn }

test "a punch in a flat sheet makes one hole" {
  var sheet = Sheet(4)
  sheet.punch(2, 1)
  expect sheet.opened() == drawn("..../..o./..../....")
}

test "a sheet that's folded in quarters gets four holes" {
  var sheet = Sheet(4)
  sheet.fold(:left, 2)
  sheet.fold(:bottom, 2)
  sheet.punch(0, 0)
  expect (sheet.width(), sheet.height()) == (2, 2)
  expect sheet.opened() == drawn(".oo./..../..../.oo.")
}

test "a punch beside a narrow flap misses it" {
  var sheet = Sheet(4)
  sheet.fold(:right, 3)
  sheet.punch(1, 0)
  sheet.punch(2, 3)
  expect sheet.opened() == drawn(".o../..../..../..oo")
}

test "a wide flap hangs over the far edge, back to front" {
  var sheet = Sheet(4)
  sheet.fold(:top, 3)
  expect [0, 1, 2].map(y => sheet.stack_at(0, y).layers) == [2, 1, 1]
  sheet.punch(0, 2)
  expect sheet.opened() == drawn("o.../..../..../....")
}

test "a flap can cover a hole" {
  var sheet = Sheet(4)
  sheet.punch(1, 0)
  sheet.fold(:left, 1)
  expect sheet.stack_at(0, 0) == Stack { layers: 2, pierced: 1 }
}
