import test_tabs { css }
import server/scenarios { becomes_true }
import ./main { play }
import ./scenes/accounts { joined }
import ./scenes/moves { Party, new_party, posted_by }
import ./scenes/tabs { open_picture, take_steps }

with scenarios

test "a setter posts a puzzle, and its holes appear for the others" with test_tabs {
  play(() => {
    Party { ann, bo, round_id, .. } = new_party()
    (anns, tab) = (ann.open_tab("/rounds/{round_id}"), bo.open_tab("/rounds/{round_id}"))
    take_steps(tab, ["Set a puzzle", "4 × 4", "Mint", "Fold 1 row from the top"])
    expect tab.is_disabled("Send to the round")
    tab.click("Punch column 3, row 1")
    tab.type("Puzzle's name", "Colon")
    tab.click("Send to the round")
    expect tab.texts(css(".tile .badge")) == ["Yours"] and tab.is_visible("You can set 2 more.")

    expect becomes_true(5s, () => anns.texts(css(".tile h3")) == ["Colon"])
    expect anns.is_visible("From bo") and anns.texts(css(".tile .badge")) == ["New"]
    expect open_picture(anns, ".tile") == "..o./..o./..../...."
    expect anns.count(css(".paper-mint")) == 1
  })
}

test "a fourth puzzle isn't offered, and is refused" with test_tabs {
  play(() => {
    Party { ann, bo, round_id, .. } = new_party()
    for _ in 0..3 { _ = posted_by(bo, round_id) }
    tab = bo.open_tab("/rounds/{round_id}")
    expect not tab.is_visible("Set a puzzle")
    tab.visit("/rounds/{round_id}/set")
    expect tab.is_visible("You can't set another puzzle in this round.")
    expect posted_by(bo, round_id) fails e and e.message.contains("set all the puzzles")
    _ = posted_by(ann, round_id)
  })
}

test "an illegal method isn't posted" {
  play(() => {
    Party { bo, round_id, .. } = new_party()
    expect posted_by(bo, round_id, steps: []) fails e and e.message == "Punch at least one hole."
    expect posted_by(bo, round_id, steps: [:punch(4, 0)]) fails e and e.kind is :invalid
    expect bo.send(Server.puzzles.list(round_id)).is_empty()
  })
}

test "a stranger can't post a puzzle or list them" {
  play(() => {
    (round_id, stranger) = (new_party().round_id, joined("mal"))
    expect posted_by(stranger, round_id) fails e and e.kind is :not_found
    expect stranger.send(Server.puzzles.list(round_id)) fails e and e.kind is :not_found
  })
}
