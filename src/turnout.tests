// Points for setting, in a Challenge round.
import test_tabs { BrowserTab, css }
import server/scenarios { TestClient }
import ../share/round_kind { RoundKind }
import ./main { play }
import ./players
import ./scenes/accounts { joined }
import ./scenes/moves { Party, close, hand_in, join_round, new_party, player_id, posted_by }
import ./scenes/samples {
  corners_in_3, flat_corners, miss, two_punch_corners_in_3, two_punch_corners_in_4,
}
import ./scenes/tabs { table_rows }

with scenarios, test_tabs

// Closes the round, and opens its screen.
fn after_closing(host: TestClient, round_id: Str) -> BrowserTab {
  close(host, round_id)
  host.open_tab("/rounds/{round_id}")
}

// Goes from a round's screen to a puzzle's, and reads what that says of its solvers.
fn turnout_at(tab: BrowserTab, title: Str) -> List<Text> {
  tab.click(title)
  tab.texts(css(".turnout"))
}

test "a setter gets 2 if some match and another never does, even one who was removed" {
  play(() => {
    Party { ann, bo, cy, round_id } = new_party(kind: :challenge)
    di = joined("di")
    join_round(di, ann, round_id)
    join_round(joined("ed"), ann, round_id)
    id = posted_by(ann, round_id, steps: corners_in_3, allowance: 2)
    hand_in(bo, id, two_punch_corners_in_3)
    hand_in(cy, id, two_punch_corners_in_4)
    hand_in(di, id, miss)
    ann.send(Server.players.remove(round_id, player_id(di, round_id)))

    tab = after_closing(ann, round_id)
    expect table_rows(tab) == [
      "1 ann 0 matched · 1 shortest · 2 for setting 3",
      "1 bo 1 matched · 1 shortest · 0 for setting 3",
      "3 cy 1 matched · 0 shortest · 0 for setting 2",
      "4 di 0 matched · 0 shortest · 0 for setting 0",
      "4 ed 0 matched · 0 shortest · 0 for setting 0",
    ]
    expect tab.has_text(
      css(".standings"),
      "or 2 if somebody matched it and somebody else tried and never did.",
    )
    expect turnout_at(tab, "Corners") == ["3 tried · 2 matched · ann got 2 for setting"]
  })
}

test "a setter gets 1 if everyone who tried matched in the end, and a refused attempt isn't a try" {
  play(() => {
    Party { ann, bo, cy, round_id } = new_party(kind: :challenge)
    id = posted_by(ann, round_id, steps: two_punch_corners_in_4, allowance: 2)
    hand_in(bo, id, miss)
    hand_in(bo, id, corners_in_3)
    expect hand_in(cy, id, flat_corners) fails e and e.kind is :invalid

    tab = after_closing(ann, round_id)
    expect table_rows(tab) == [
      "1 bo 1 matched · 1 shortest · 0 for setting 3",
      "2 ann 0 matched · 0 shortest · 1 for setting 1",
      "3 cy 0 matched · 0 shortest · 0 for setting 0",
    ]
    expect turnout_at(tab, "Corners") == ["1 tried · 1 matched · ann got 1 for setting"]
  })
}

test "a setter gets only the point for the shortest if nobody matched, or nobody tried" {
  play(() => {
    Party { ann, bo, round_id, .. } = new_party(kind: :challenge)
    id = posted_by(ann, round_id, steps: two_punch_corners_in_4, allowance: 2)
    tried = each(0, 1)
    if tried == 1 { hand_in(bo, id, miss) }

    tab = after_closing(ann, round_id)
    expect table_rows(tab) == [
      "1 ann 0 matched · 1 shortest · 0 for setting 1",
      "2 bo 0 matched · 0 shortest · 0 for setting 0",
      "2 cy 0 matched · 0 shortest · 0 for setting 0",
    ]
    expect turnout_at(tab, "Corners") == ["{tried} tried · 0 matched · ann got 0 for setting"]
  })
}

test "points for setting add up, even for a setter who has left, and two matches are one solver" {
  play(() => {
    Party { ann, bo, cy, round_id } = new_party(kind: :challenge)
    first = posted_by(bo, round_id, steps: two_punch_corners_in_4, title: "First", allowance: 2)
    second = posted_by(bo, round_id, steps: two_punch_corners_in_4, allowance: 2)
    hand_in(bo, posted_by(ann, round_id, steps: corners_in_3, allowance: 2), two_punch_corners_in_4)
    for steps in [corners_in_3, two_punch_corners_in_3] { hand_in(ann, first, steps) }
    hand_in(cy, first, miss)
    hand_in(cy, second, two_punch_corners_in_4)
    bo.send(Server.players.leave(round_id))

    tab = after_closing(ann, round_id)
    expect table_rows(tab) == [
      "1 bo 1 matched · 1 shortest · 3 for setting 6",
      "2 ann 1 matched · 2 shortest · 1 for setting 5",
      "3 cy 1 matched · 1 shortest · 0 for setting 3",
    ]
    expect turnout_at(tab, "First") == ["2 tried · 1 matched · bo got 2 for setting"]
  })
}

test "a puzzle says how many tried it only once it's revealed, and never in a Classic round" {
  play(() => {
    kind = each(RoundKind.challenge, RoundKind.classic)
    allowance: Int? = if kind is :challenge { 2 } else { none }
    Party { ann, bo, round_id, .. } = new_party(kind: kind)
    hand_in(
      bo,
      posted_by(ann, round_id, steps: corners_in_3, allowance: allowance),
      two_punch_corners_in_3,
    )
    expect turnout_at(ann.open_tab("/rounds/{round_id}"), "Corners").is_empty()
    expect turnout_at(after_closing(ann, round_id), "Corners").is_empty() == (kind is :classic)
  })
}
