// Helpers that play the first weeks of a series, for the tests of its running score.
import server/scenarios { TestClient }
import ../state { NewTitle }
import ./accounts { joined }
import ./moves { Party, close, hand_in, join_round, played_again, posted_by, started_by }
import ./samples { corners_in_3, flat_corners, miss }

// Leaves "Week 1" open, with Ann on course for 3, Bo for 2 and Cy for 0.
pub fn week_1() -> Party {
  (ann, bo, cy) = (joined("Ann"), joined("Bo"), joined("Cy"))
  round_id = started_by(ann, "Week 1")
  join_round(bo, ann, round_id)
  join_round(cy, ann, round_id)
  id = posted_by(ann, round_id, steps: corners_in_3)
  hand_in(bo, id, flat_corners)
  hand_in(cy, id, miss)
  Party { ann, bo, cy, round_id }
}

// The host gets 3 for a puzzle that nobody tries, and plays again.
pub fn won_and_played_again(host: TestClient, round_id: Str, title: NewTitle) -> Text {
  _ = posted_by(host, round_id)
  close(host, round_id)
  played_again(host, round_id, title)
}

// Ann has won "Week 1", and has posted in "Week 2", which is open. Bo plays in both.
pub fn week_2() -> (TestClient, TestClient, Text) {
  (ann, bo) = (joined("Ann"), joined("Bo"))
  first = started_by(ann, "Week 1")
  join_round(bo, ann, first)
  second = won_and_played_again(ann, first, "Week 2")
  _ = posted_by(ann, second, steps: corners_in_3)
  (ann, bo, second)
}
