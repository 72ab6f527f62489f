// The allowances of a Challenge round's puzzles, for their setters and their solvers.
import test_tabs { BrowserTab, css }
import server/scenarios { kill, start }
import ../share/method { Step }
import ./main { play }
import ./puzzles
import ./scenes/accounts { joined }
import ./scenes/moves { Party, close, hand_in, join_round, new_party, posted_by, started_by }
import ./scenes/samples {
  corners_in_3, flat_corners, one_punch, presses_for_corners_in_3, two_punch_corners_in_3,
}
import ./scenes/tabs { folded_picture, new_sheet, take_steps }

with scenarios

const needs_fold = "Fold so that a punch makes more than one hole."

// Says why the server won't post these steps with this allowance.
fn refusal(party: Party, steps: List<Step>, allowance: Int?) -> Text {
  _ = posted_by(party.ann, party.round_id, steps: steps, allowance: allowance) catch e {
    expect e.kind is :invalid
    return e.message
  }

  "It was posted."
}

test "a missing or unfit allowance is refused with the reason, and uses up no puzzle" {
  play(() => {
    party = new_party(kind: :challenge)
    expect refusal(party, corners_in_3, none) == "Choose how many punches to allow."
    for too_few in [Int.min_value(), 0] {
      expect refusal(party, corners_in_3, too_few)
        == "Allow at least 1 punch, as your own method needs."
    }

    expect refusal(party, two_punch_corners_in_3, 1)
      == "Allow at least 2 punches, as your own method needs."
    expect refusal(party, corners_in_3, 4)
      == "Allow fewer than 4 punches, or the holes could be made without a fold."
    for too_many in [7, Int.max_value()] {
      expect refusal(party, corners_in_3 + [Step.punch(0, 0)], too_many)
        == "Allow at most 6 punches."
    }

    for allowance in 1..=3 {
      _ = posted_by(party.ann, party.round_id, steps: corners_in_3, allowance: allowance)
    }

    kill()
    start([])
    expect party.bo.send(Server.puzzles.list(party.round_id)).map(it => it.allowance) == [1, 2, 3]
  })
}

test "a method that makes one hole for each punch can't be posted, even if it has a fold" {
  play(() => {
    party = new_party(kind: :challenge)
    one_hole: List<Step> = [:fold(:left, 1), :punch(2, 0)]
    steps = each(flat_corners, one_punch(0), one_hole)
    expect refusal(party, steps, none) == needs_fold
    for allowance in 0..=7 { expect refusal(party, steps, allowance) == needs_fold }
  })
}

test "one punch that makes two holes can only have an allowance of 1" {
  play(() => {
    party = new_party(kind: :challenge)
    steps: List<Step> = [:fold(:left, 2), :punch(1, 0)]
    for allowance in [0, 2, 3, 4, 5, 6, 7] {
      expect refusal(party, steps, allowance).starts_with("Allow ")
    }

    _ = posted_by(party.ann, party.round_id, steps: steps, allowance: 1)
  })
}

test "a Classic puzzle takes no allowance" {
  play(() => {
    expect refusal(new_party(), corners_in_3, 2) == "A puzzle in a Classic round has no allowance."
  })
}

test "a solver is held to the allowance, and a refusal doesn't cost their only attempt"
    with test_tabs {
  play(() => {
    (ann, bo) = (joined("ann"), joined("bo"))
    round_id = started_by(ann, kind: :challenge, attempt_limit: 1)
    join_round(bo, ann, round_id)
    id = posted_by(ann, round_id, steps: corners_in_3, allowance: 2)
    tab = bo.open_tab("/puzzles/{id}")
    expect tab.is_visible("Up to 2 punches") and tab.is_visible("0 of 6 folds · 0 of 2 punches")

    take_steps(tab, [
      "Fold 2 columns from the left",
      "Punch column 2, row 1",
      "Punch column 2, row 4",
    ])
    tab.press_in("Punch column 1, row 2", "enter")
    expect tab.is_visible("1 of 6 folds · 2 of 2 punches") and folded_picture(tab) == "2o/22/22/2o"
    tab.click("Fold 1 row from the top")
    expect tab.is_visible("2 of 6 folds · 2 of 2 punches")

    expect hand_in(bo, id, flat_corners) fails e
      and e.message == "This puzzle allows only 2 punches."
    take_steps(tab, ["Undo", "Unfold it"])
    expect tab.texts(css("dialog h2")) == ["Exact match"]
    expect bo.send(Server.puzzles.desk(id)).own_methods.map(it => copy it.steps)
      == [two_punch_corners_in_3]
  })
}

test "an allowance of one punch is the reason given, even for more than any method may have" {
  play(() => {
    Party { ann, bo, round_id, .. } = new_party(kind: :challenge)
    id = posted_by(ann, round_id, steps: corners_in_3, allowance: 1)
    for steps in [two_punch_corners_in_3, flat_corners + flat_corners] {
      expect hand_in(bo, id, steps) fails e and e.message == "This puzzle allows only 1 punch."
    }

    expect bo.send(Server.puzzles.desk(id)).own_methods.is_empty()
  })
}

test "a puzzle's tile and screen show its allowance, to its setter too, and after the close"
    with test_tabs {
  play(() => {
    Party { ann, bo, round_id, .. } = new_party(kind: :challenge)
    _ = posted_by(ann, round_id, steps: corners_in_3, title: "Hard", allowance: 1)
    _ = posted_by(ann, round_id, steps: corners_in_3, title: "Easy", allowance: 3)
    if each(false, true) { close(ann, round_id) }
    for player in [copy ann, copy bo] {
      tab = player.open_tab("/rounds/{round_id}")
      expect tab.texts(css(".tile .allowance")) == ["1 punch", "Up to 3 punches"]
      tab.click("Hard")
      expect tab.texts(css(".allowance")) == ["1 punch"]
    }
  })
}

test "a Classic puzzle shows no allowance, and can be copied onto the flat sheet" with test_tabs {
  play(() => {
    Party { ann, bo, round_id, .. } = new_party()
    hand_in(bo, posted_by(ann, round_id, steps: corners_in_3), flat_corners)
    tab = bo.open_tab("/rounds/{round_id}")
    expect tab.count(css(".allowance")) == 0 and tab.is_visible("Solved in 4 steps")
    tab.click("Corners")
    expect tab.count(css(".allowance")) == 0 and tab.is_visible("0 of 6 folds · 0 of 6 punches")
  })
}

// ## Choosing one, on the screen for setting a puzzle

const send = "Send to the round"

fn offered(tab: BrowserTab) -> Text { tab.texts(css(".allowances button")).join(" ") }
fn chosen(tab: BrowserTab) -> List<Text> { tab.texts(css(".allowances [aria-pressed=true]")) }

test "a setter is offered the allowances that fit, and a choice that stops fitting is cleared"
    with test_tabs {
  play(() => {
    tab = new_sheet(kind: :challenge)
    tab.type("Puzzle's name", "Corners")
    take_steps(tab, presses_for_corners_in_3)
    expect offered(tab) == "1 2 3" and chosen(tab).is_empty() and tab.is_disabled(send)
    expect tab.has_text(css(".allowances"), "Fewer is harder.")
    tab.click("1 punch")
    expect chosen(tab) == ["1"] and tab.is_enabled(send)

    tab.click("Punch column 1, row 1")
    expect offered(tab) == "2 3 4 5 6" and chosen(tab).is_empty() and tab.is_disabled(send)
    tab.click("Undo")
    expect offered(tab) == "1 2 3" and chosen(tab).is_empty()
  })
}

test "a choice that still fits is kept, and is the one that's posted" with test_tabs {
  play(() => {
    tab = new_sheet(kind: :challenge)
    tab.type("Puzzle's name", "Corners")
    take_steps(tab, presses_for_corners_in_3)
    take_steps(tab, ["Up to 3 punches", "Punch column 1, row 1"])
    expect chosen(tab) == ["3"]
    tab.click(send)
    expect tab.texts(css(".tile .allowance")) == ["Up to 3 punches"]
  })
}

test "a setter is told to fold until a punch makes two holes, and then has to choose even so"
    with test_tabs {
  play(() => {
    tab = new_sheet(kind: :challenge)
    tab.type("Puzzle's name", "Corners")
    expect not tab.is_visible(needs_fold) and tab.is_disabled(send)
    if each(false, true) { tab.click("Fold 1 column from the left") }
    tab.click("Punch column 3, row 1")
    expect tab.is_visible(needs_fold) and offered(tab) == "" and tab.is_disabled(send)

    take_steps(tab, ["Clear", "Fold 2 columns from the left", "Punch column 2, row 1"])
    expect not tab.is_visible(needs_fold) and offered(tab) == "1" and chosen(tab).is_empty()
    take_steps(tab, ["1 punch", "Clear", "Undo"])
    expect chosen(tab).is_empty() and tab.is_disabled(send)
  })
}
