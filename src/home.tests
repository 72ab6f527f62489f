import test_tabs { css }
import server/scenarios
import ./main { play }
import ./scenes/accounts { joined }
import ./scenes/moves { Party, close, hand_in, new_party, posted_by, started_by }
import ./scenes/samples { corners_in_3, miss, one_punch }
import ./scenes/tabs { open_picture }

with scenarios, test_tabs

test "the first screen lists only one's own rounds, newest first" {
  play(() => {
    (ann, bo) = (joined("ann"), joined("bo"))
    _ = (started_by(ann, "First"), started_by(bo, "Bo's"), started_by(ann, "Second"))
    expect ann.open_tab("/").texts(css(".tile h3")) == ["Second", "First"]
  })
}

test "a round's card counts the puzzles that can still be solved, and shows the newest" {
  play(() => {
    Party { ann, bo, cy, round_id } = new_party()
    _ = posted_by(bo, round_id)
    hand_in(bo, posted_by(ann, round_id), corners_in_3)
    hand_in(bo, posted_by(ann, round_id), miss)
    used_up = posted_by(ann, round_id)
    for x in 0..3 { hand_in(bo, used_up, one_punch(x)) }
    _ = posted_by(cy, round_id, steps: one_punch(1))

    tab = bo.open_tab("/")
    expect tab.is_visible("Hosted by ann · 3 players")
    expect tab.texts(css(".tile .badge")) == ["2 puzzles to solve"]
      and tab.count(css(".open-sheet")) == 3
    expect open_picture(tab, ".previews > :first-child") == ".o../..../..../...."
  })
}

test "a closed round moves to the finished ones" {
  play(() => {
    Party { ann, bo, round_id, .. } = new_party()
    _ = posted_by(ann, round_id)
    close(ann, round_id)
    tab = bo.open_tab("/")
    expect tab.is_visible("No round is open") and tab.texts(css("section h3")) == ["Friday folds"]
    expect tab.texts(css(".tile .badge")) == ["Closed on Mar 1, 2027"]
  })
}
