// Folding and punching, on the screen for setting a puzzle.
import test_tabs { BrowserTab, css }
import server/scenarios
import ./main { play }
import ./scenes/tabs { folded_picture, new_sheet, numbering, open_picture, take_steps }

with scenarios, test_tabs

test "the diagram shows layers and holes, and the preview opens them out" {
  play(() => {
    tab = new_sheet()
    take_steps(tab, ["Fold 1 column from the right", "Punch column 3, row 1"])
    expect folded_picture(tab) == "11o/112/112/112"
    take_steps(tab, ["Fold 1 row from the top", "Punch column 1, row 1"])
    expect folded_picture(tab) == "o2*/112/112"
    expect open_picture(tab, ".preview") == "o.oo/o.../..../...."
    expect tab.texts(css(".steps li")) == [
      "Fold 1 column from the right",
      "Punch column 3, row 1",
      "Fold 1 row from the top",
      "Punch column 1, row 1",
    ]
  })
}

test "steps can be undone, redone and cleared" {
  play(() => {
    tab = new_sheet()
    take_steps(tab, ["Fold 2 rows from the bottom", "Punch column 2, row 1", "Undo"])
    expect folded_picture(tab) == "2222/2222" and tab.is_disabled("8 × 8")
    take_steps(tab, ["Redo", "Clear"])
    expect folded_picture(tab) == "1111/1111/1111/1111"
    tab.press_in("Undo", "ctrl+z")
    expect folded_picture(tab) == "2o22/2222"

    // The old steps might not fit a sheet of another size.
    take_steps(tab, ["Clear", "8 × 8"])
    expect tab.is_disabled("Undo")
  })
}

test "a setter is asked before leaving their steps" {
  play(() => {
    tab = new_sheet()
    take_steps(tab, ["Fold 2 rows from the bottom", "Rounds"])
    expect folded_picture(tab) == "2222/2222"
    if each(true, false) { tab.set_allowed(:dialogs, true) } else { tab.click("Clear") }
    tab.click("Rounds")
    expect tab.address() == "/"
  })
}

test "no step is taken that the server would refuse" {
  play(() => {
    tab = new_sheet(size: 8)
    for _ in 0..6 { tab.click("Fold 1 column from the left") }
    expect tab.count(css(".arrow")) == 0
    for _ in 0..2 { tab.press_in("Punch column 1, row 1", "enter") }
    expect tab.is_visible("6 of 6 folds · 1 of 6 punches")
    for row in 2..=7 { tab.press_in("Punch column 1, row {row}", "enter") }
    expect tab.is_visible("6 of 6 folds · 6 of 6 punches")
  })
}

test "the arrow keys move over the sheet, and stop at its edge" {
  play(() => {
    tab = new_sheet()
    tab.focus("Punch column 1, row 1")
    for key in ["up", "right", "right", "down", "enter"] { tab.press(key) }
    expect open_picture(tab, ".preview") == "..../..o./..../...."
  })
}

test "squares and arrows are drawn where their labels say" {
  play(() => {
    tab = new_sheet()
    (x, y) = center(tab, "Punch column 2, row 3")
    side = center(tab, "Punch column 3, row 3").0 - x
    expect side > 20.0 and is_at(tab, "Punch column 2, row 4", x, y + side)

    // The paper that isn't lifted stays put, so that square becomes the top left one.
    take_steps(tab, ["Fold 1 column from the left", "Fold 2 rows from the top"])
    expect is_at(tab, "Punch column 1, row 1", x, y)
    expect is_at(tab, "Fold 1 column from the left", x + 0.5 * side, y - side)
    expect is_at(tab, "Fold 1 column from the right", x + 1.5 * side, y + 2.0 * side)
    expect is_at(tab, "Fold 1 row from the top", x - side, y + 0.5 * side)
    expect is_at(tab, "Fold 1 row from the bottom", x + 3.0 * side, y + 0.5 * side)
  })
}

test "pointing at an arrow shades the flap that it would lift" {
  play(() => {
    tab = new_sheet()
    tab.hover("Fold 1 column from the right")
    shade = tab.bounding_box(css(".arrow:hover + .aim"))
    corner = tab.bounding_box("Punch column 4, row 1")
    expect (shade.x, shade.y, shade.width) == (corner.x, corner.y, corner.width)
  })
}

test "a square is under its column's number and beside its row's, as the sheet is folded" {
  play(() => {
    tab = new_sheet(size: 8)
    tab.resize(390, 800)
    tab.click("Fold 3 columns from the left")
    expect numbering(tab) == "12345 by 12345678"
    (x, _) = center(tab, css(".column-number", text: "3"))
    (_, y) = center(tab, css(".row-number", text: "4"))
    expect is_at(tab, "Punch column 3, row 4", x, y)
    tab.click("Punch column 3, row 4")
    expect tab.texts(css(".steps li")).last() == "Punch column 3, row 4"

    tab.click("Fold 5 rows from the top")
    expect numbering(tab) == "12345 by 12345"
    (_, moved_y) = center(tab, css(".row-number", text: "4"))
    expect moved_y > y and is_at(tab, "Punch column 3, row 4", x, moved_y)
  })
}

test "on a phone, the numbers are on the mat, and clear of the paper and the arrows" {
  play(() => {
    tab = new_sheet(size: 8)
    tab.resize(each(320, 390), 800)
    expect_clear_numbers(tab)
    for fold in ["Fold 3 columns from the left", "Fold 1 row from the top"] {
      tab.click(fold)
      expect_clear_numbers(tab)
    }
  })
}

fn expect_clear_numbers(tab: BrowserTab) {
  mat = tab.bounding_box(css(".mat"))
  numbers = tab.bounding_boxes(css(".column-number, .row-number"))
  controls = tab.bounding_boxes(css(".arrow, .square"))
  expect numbers.size >= 12 and numbers.all(it => it.height >= 16.0)
  expect (numbers + controls).all(it => it.x >= mat.x and it.y >= mat.y)
  expect numbers.all(number => not controls.any(it => it.overlaps(number)))
}

// In pixels from the mat's top left corner.
fn center(tab: BrowserTab, label: Str) -> (F64, F64) {
  (mat, box) = (tab.bounding_box(css(".mat")), tab.bounding_box(label))
  (box.x + box.width / 2.0 - mat.x, box.y + box.height / 2.0 - mat.y)
}

fn is_at(tab: BrowserTab, label: Str, x: F64, y: F64) -> Bool {
  found = center(tab, label)
  (found.0 - x).abs() < 1.0 and (found.1 - y).abs() < 1.0
}
