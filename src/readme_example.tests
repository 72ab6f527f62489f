// Plays the round that README.md walks a newcomer through, press for press. Keep the two alike.
import test_tabs { css, open_tab }
import server/scenarios { becomes_true }
import ./main { play }
import ./scenes/accounts { join_by_form }
import ./scenes/samples { presses_for_corners_in_3 }
import ./scenes/tabs { table_rows, take_steps }

test "the README's example round ends with Bo on 3 and Ann on 2" with scenarios, test_tabs {
  play(() => {
    anns = open_tab("/")
    join_by_form(anns, "Ann")
    anns.click("Host a round")
    anns.type("Round's name", "Week 1")
    anns.click("Start the round")
    expect anns.is_visible("Challenge round")
    expect anns.is_visible("Hosted by Ann · 4 attempts at each puzzle")

    take_steps(anns, ["Set a puzzle", "4 × 4"])
    take_steps(anns, presses_for_corners_in_3)
    anns.click("1 punch")
    anns.type("Puzzle's name", "Corners")
    take_steps(anns, ["Send to the round", "Copy the link"])

    (_, code) = (anns.copied() else "").cut_text("/join/")
    bos = open_tab("/join/{code else ""}", browser: "bo's")
    join_by_form(bos, "Bo")
    take_steps(bos, ["Join the round", "Corners"])
    take_steps(bos, presses_for_corners_in_3)
    bos.click("Unfold it")
    expect bos.texts(css("dialog h2")) == ["Exact match"]

    expect becomes_true(5s, () => anns.is_visible("Remove Bo"))
    anns.click("Close the round")
    expect anns.has_text(css("dialog"), "Still playing: Bo.")
    anns.click("Close and reveal")
    expect anns.is_visible("Bo wins the round")
    expect table_rows(anns) == [
      "1 Bo 1 matched · 1 shortest · 0 for setting 3",
      "2 Ann 0 matched · 1 shortest · 1 for setting 2",
    ]
  })
}
