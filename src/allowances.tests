// Posting and attempting the puzzles of a Challenge round.
import server/scenarios { TestClient, kill, start }
import ../share/method { Step }
import ./main { play }
import ./players { Party, new_party }
import ./puzzles { Design, posted_by }

with scenarios

// Methods A to D each make the four corner holes of a sheet of 4 by 4, and M misses them.
pub const method_a: List<Step> = [:fold(:left, 2), :fold(:top, 2), :punch(1, 1)]
pub const method_b: List<Step> = [:fold(:left, 2), :punch(1, 0), :punch(1, 3)]
pub const method_c: List<Step> = [:punch(0, 0), :punch(3, 0), :punch(0, 3), :punch(3, 3)]
pub const method_d: List<Step> = [:fold(:left, 2), :punch(1, 0), :fold(:top, 2), :punch(1, 1)]
pub const method_m: List<Step> = [:punch(0, 0)]

// Says why the server won't post these steps with this allowance.
fn refusal(party: Party, steps: List<Step>, allowance: Int?) -> Text {
  _ = posted_by(party.ann, party.round_id, steps: steps, allowance: allowance) catch e {
    expect e.kind is :invalid
    return e.message
  }

  "It was posted."
}

test "a missing or unfit allowance is refused with the reason, and uses up no puzzle" {
  play(() => {
    party = new_party(kind: :challenge)
    expect refusal(party, method_a, none) == "Choose how many punches to allow."
    for too_few in [Int.min_value(), 0] {
      expect refusal(party, method_a, too_few)
        == "Allow at least 1 punch, as your own method needs."
    }

    expect refusal(party, method_b, 1) == "Allow at least 2 punches, as your own method needs."
    expect refusal(party, method_a, 4)
      == "Allow fewer than 4 punches, or the holes could be made without a fold."
    for too_many in [7, Int.max_value()] {
      expect refusal(party, method_a + [Step.punch(0, 0)], too_many) == "Allow at most 6 punches."
    }

    for allowance in 1..=3 {
      _ = posted_by(party.ann, party.round_id, steps: method_a, allowance: allowance)
    }

    kill()
    start([])
    expect party.bo.send(Server.puzzles.list(party.round_id)).map(it => it.allowance) == [1, 2, 3]
  })
}

test "a method that makes one hole for each punch can't be posted, even if it has a fold" {
  play(() => {
    party = new_party(kind: :challenge)
    one_hole: List<Step> = [:fold(:left, 1), :punch(2, 0)]
    steps = each(method_c, method_m, one_hole)
    why = "Fold so that a punch makes more than one hole."
    expect refusal(party, steps, none) == why
    for allowance in 0..=7 { expect refusal(party, steps, allowance) == why }
  })
}

test "one punch that makes two holes can only have an allowance of 1" {
  play(() => {
    party = new_party(kind: :challenge)
    steps: List<Step> = [:fold(:left, 2), :punch(1, 0)]
    for allowance in [0, 2, 3, 4, 5, 6, 7] {
      expect refusal(party, steps, allowance).starts_with("Allow ")
    }

    _ = posted_by(party.ann, party.round_id, steps: steps, allowance: 1)
  })
}

test "a Classic puzzle takes no allowance" {
  play(() => {
    expect refusal(new_party(), method_a, 2) == "A puzzle in a Classic round has no allowance."
  })
}
