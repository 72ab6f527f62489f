import test_tabs { css }
import server/scenarios { becomes_true, wait }
import ./main { play }
import ./players
import ./scenes/accounts { joined }
import ./scenes/moves { Party, close, hand_in, new_party, posted_by }
import ./scenes/samples { corners_in_4, mirrored_corners_in_3, one_punch }
import ./scenes/tabs { folded_picture, numbering, open_picture }

with scenarios, test_tabs

// Ann sets a puzzle in four steps. Bo misses and then does it in three, and Cy does it in four.
fn played_puzzle(party: Party) -> Text {
  id = posted_by(party.ann, party.round_id)
  hand_in(party.bo, id, one_punch(1))
  hand_in(party.bo, id, mirrored_corners_in_3)
  hand_in(party.cy, id, corners_in_4)
  id
}

test "closing reveals every method, ranked, even those of a player who has left" {
  play(() => {
    party = new_party()
    tab = party.cy.open_tab("/puzzles/{played_puzzle(party)}")
    party.bo.send(Server.players.leave(party.round_id))
    expect tab.count(css(".row-link")) == 0
    close(party.ann, party.round_id)
    expect becomes_true(5s, () => tab.count(css(".row-link")) > 0)
    expect tab.texts(css(".row-link")) == [
      "bo Attempt 2 · Exact match",
      "ann Set the puzzle",
      "cy Attempt 1 · Exact match",
      "bo Attempt 1 · 4 missing, 1 extra",
    ]
    expect tab.texts(css(".place")) == ["1", "2", "2", "–"]
    expect tab.texts(css("tr:has(.place) td:last-child")) == ["3", "4", "4", "1"]
    expect not tab.is_visible("Unfold it")
  })
}

test "any revealed method can be followed step by step" {
  play(() => {
    party = new_party()
    id = played_puzzle(party)
    close(party.ann, party.round_id)
    tab = party.cy.open_tab("/puzzles/{id}")
    expect tab.is_visible("bo's steps") and folded_picture(tab) == "o4/44"
    tab.click("Fold 2 columns from the right")
    expect folded_picture(tab) == "22/22/22/22" and numbering(tab) == "12 by 1234"
    tab.click("Start with a flat sheet")

    tab.click(css(".row-link", text: "bo Attempt 1 · 4 missing, 1 extra"))
    expect open_picture(tab, ".workbench") == "?x.?/..../..../?..?"
    expect folded_picture(tab) == "1o11/1111/1111/1111"
    tab.click("Play the steps")
    expect folded_picture(tab) == "1111/1111/1111/1111"
    wait(2s)
    expect folded_picture(tab) == "1o11/1111/1111/1111"
  })
}

test "while the round is open, a setter sees their own method and nobody's attempts" {
  play(() => {
    party = new_party()
    id = played_puzzle(party)
    tab = party.ann.open_tab("/puzzles/{id}")
    expect folded_picture(tab) == "2o/22/22/2o" and not tab.is_visible("Unfold it")
    expect party.ann.send(Server.results.methods(id)).is_empty()
  })
}

test "closing reveals nothing to a stranger" {
  play(() => {
    party = new_party()
    (id, stranger) = (played_puzzle(party), joined("mal"))
    close(party.ann, party.round_id)
    expect stranger.send(Server.results.methods(id)) fails e and e.kind is :not_found
  })
}
