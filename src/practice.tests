import test_tabs { css, open_tab }
import server/scenarios
import ./main { play }
import ./scenes/tabs { open_picture, take_steps }

test "a visitor solves a practice puzzle, and the next one starts afresh"
    with scenarios, test_tabs {
  play(() => {
    tab = open_tab("/")
    tab.click("Try a practice puzzle")
    expect open_picture(tab, ".preview") == "..../.oo./.oo./...."
    take_steps(tab, ["Fold 2 rows from the bottom", "Punch column 2, row 2", "Unfold it"])
    expect tab.texts(css("dialog h2")) == ["2 missing, 0 extra"]
    take_steps(tab, ["Back to the puzzle", "Punch column 3, row 2", "Unfold it"])
    expect tab.texts(css("dialog h2")) == ["Exact match"] and tab.count(css(".attempt")) == 2

    take_steps(tab, ["Back to the puzzle", "Ticket"])
    expect open_picture(tab, ".preview") == "oo../..../..../oo.."
    expect tab.count(css(".attempt")) == 0 and tab.is_disabled("Unfold it")
  })
}
