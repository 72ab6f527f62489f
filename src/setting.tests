// Choosing an allowance, on the screen for setting a Challenge puzzle.
import test_tabs { BrowserTab, css }
import server/scenarios
import ./main { play }
import ./scenes/samples { presses_for_corners_in_3 }
import ./scenes/tabs { new_sheet, take_steps }

with scenarios, test_tabs

const needs_fold = "Fold so that a punch makes more than one hole."
const send = "Send to the round"

fn offered(tab: BrowserTab) -> Text { tab.texts(css(".allowances button")).join(" ") }
fn chosen(tab: BrowserTab) -> List<Text> { tab.texts(css(".allowances [aria-pressed=true]")) }

test "a setter is offered the allowances that fit, and a choice that stops fitting is cleared" {
  play(() => {
    tab = new_sheet(kind: :challenge)
    tab.type("Puzzle's name", "Corners")
    take_steps(tab, presses_for_corners_in_3)
    expect offered(tab) == "1 2 3" and chosen(tab).is_empty() and tab.is_disabled(send)
    expect tab.has_text(css(".allowances"), "Fewer is harder.")
    tab.click("1 punch")
    expect chosen(tab) == ["1"] and tab.is_enabled(send)

    tab.click("Punch column 1, row 1")
    expect offered(tab) == "2 3 4 5 6" and chosen(tab).is_empty() and tab.is_disabled(send)
    tab.click("Undo")
    expect offered(tab) == "1 2 3" and chosen(tab).is_empty()
  })
}

test "a choice that still fits is kept, and is the one that's posted" {
  play(() => {
    tab = new_sheet(kind: :challenge)
    tab.type("Puzzle's name", "Corners")
    take_steps(tab, presses_for_corners_in_3)
    take_steps(tab, ["Up to 3 punches", "Punch column 1, row 1"])
    expect chosen(tab) == ["3"]
    tab.click(send)
    expect tab.texts(css(".tile .allowance")) == ["Up to 3 punches"]
  })
}

test "a setter is told to fold until a punch makes two holes, and then has to choose even so" {
  play(() => {
    tab = new_sheet(kind: :challenge)
    tab.type("Puzzle's name", "Corners")
    expect not tab.is_visible(needs_fold) and tab.is_disabled(send)
    if each(false, true) { tab.click("Fold 1 column from the left") }
    tab.click("Punch column 3, row 1")
    expect tab.is_visible(needs_fold) and offered(tab) == "" and tab.is_disabled(send)

    take_steps(tab, ["Clear", "Fold 2 columns from the left", "Punch column 2, row 1"])
    expect not tab.is_visible(needs_fold) and offered(tab) == "1" and chosen(tab).is_empty()
    take_steps(tab, ["1 punch", "Clear", "Undo"])
    expect chosen(tab).is_empty() and tab.is_disabled(send)
  })
}
