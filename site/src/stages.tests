test "a fold is described by how much of the folded sheet it lifts" {
  steps: List<Step> = [:fold(:left, 2), :fold(:right, 3), :fold(:bottom, 2), :punch(2, 0)]
  expect of(6, steps).map(stage => stage.words)[1..] == [
    "Fold 2 columns from the left",
    "Fold 1 column from the right",
    "Fold 4 rows from the bottom",
    "Punch column 3, row 1",
  ]
}

test "the part that isn't lifted stays where it was" {
  expect of(6, [:fold(:left, 2), :fold(:bottom, 5)])[2].area
    == Area { left: 2, top: 0, width: 4, height: 5 }
  expect of(6, [:fold(:right, 4), :fold(:top, 1)])[2].area
    == Area { left: 0, top: 1, width: 4, height: 5 }
}

test "the sheet stays on the mat, however wide a flap is" {
  steps: List<Step> = [:fold(each(Edge.all), each(1..4)), :fold(each(Edge.all), 1)]
  Area { left, top, width, height } = of(4, steps)[2].area
  expect 0 <= left <= 4 - width and 0 <= top <= 4 - height
}
