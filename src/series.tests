import server/scenarios { TestClient }
import ../share/round_kind { RoundKind }
import ./account { joined }
import ./allowances { method_a, method_c, method_m }
import ./attempts
import ./closing { close }
import ./main { play }
import ./players { Party, code_of, player_id }
import ./puzzles { posted_by }
import ./rounds { Settings, started_by }

with scenarios

pub fn played_again(
  host: TestClient,
  round_id: Str,
  title: state.NewTitle,
  kind: RoundKind = :classic,
) -> Text {
  host.send(Server.rounds.start_next(round_id, Settings { title, attempt_limit: 3, kind }))
}

fn join(player: TestClient, host: TestClient, round_id: Str) {
  _ = player.send(Server.players.join(code_of(host, round_id)))
}

// Leaves "Week 1" open, with Ann on course for 3, Bo for 2 and Cy for 0.
fn week_1() -> Party {
  (ann, bo, cy) = (joined("Ann"), joined("Bo"), joined("Cy"))
  round_id = started_by(ann, "Week 1")
  join(bo, ann, round_id)
  join(cy, ann, round_id)
  id = posted_by(ann, round_id, steps: method_a)
  bo.send(Server.attempts.make(id, method_c))
  cy.send(Server.attempts.make(id, method_m))
  Party { ann, bo, cy, round_id }
}

// The host gets 3 for a puzzle that nobody tries, and plays again.
fn won_and_played_again(host: TestClient, round_id: Str, title: state.NewTitle) -> Text {
  _ = posted_by(host, round_id)
  close(host, round_id)
  played_again(host, round_id, title)
}

fn sent(player: TestClient, round_id: Str) -> Text {
  score = player.send(Server.series.running_score(round_id)) else return "none"
  lines = score.standings.map(it => "{it.name} {it.points}")
  "{score.round_count} since {score.since}: {lines.join(", ")}"
}

test "a newcomer's score starts with their own first round, and a stranger gets none" {
  play(() => {
    Party { ann, cy, round_id: first, .. } = week_1()
    close(ann, first)
    (second, di) = (played_again(ann, first, "Week 2"), joined("Di"))
    expect sent(di, second) fails e and e.kind is :not_found
    cy.send(Server.players.leave(second))
    expect sent(cy, second) fails e and e.kind is :not_found

    join(di, ann, second)
    expect sent(di, second) == "none"
    third = won_and_played_again(ann, second, "Week 3")
    expect sent(di, second) == "none"
    expect sent(di, third) == "1 since Week 2: Ann 3, Bo 0, Di 0"
    expect sent(ann, third) == "2 since Week 1: Ann 6, Bo 2, Cy 0, Di 0"
  })
}

test "someone who left a round or was removed gets nothing from it, not even their own points" {
  play(() => {
    Party { ann, cy, round_id: first, .. } = week_1()
    close(ann, first)
    second = played_again(ann, first, "Week 2")
    _ = posted_by(cy, second)
    if each(true, false) {
      cy.send(Server.players.leave(second))
    } else {
      ann.send(Server.players.remove(second, player_id(cy, second)))
    }

    third = won_and_played_again(ann, second, "Week 3")
    join(cy, ann, third)
    expect sent(cy, third) == "1 since Week 1: Ann 3, Bo 2, Cy 0"
    close(ann, third)
    expect sent(cy, third) == "2 since Week 1: Ann 3, Bo 2, Cy 0"
    expect sent(ann, third) == "3 since Week 1: Ann 6, Cy 3, Bo 2"
  })
}

test "someone who wasn't carried over can't tell that a round was played without them" {
  play(() => {
    Party { ann, bo, cy, round_id: first } = week_1()
    close(ann, first)
    third = won_and_played_again(ann, played_again(ann, first, "Week 2"), "Week 3")
    join(bo, ann, third)
    expect sent(bo, third) == "2 since Week 1: Ann 6, Bo 2, Cy 0"
    bo.send(Server.players.leave(third))

    // Both sat out Week 2, and only Bo has had a seat in Week 3.
    fourth = won_and_played_again(ann, third, "Week 4")
    join(bo, ann, fourth)
    join(cy, ann, fourth)
    expect sent(bo, fourth) == "2 since Week 1: Ann 6, Bo 2, Cy 0"
    expect sent(cy, fourth) == "none"
    fifth = won_and_played_again(ann, fourth, "Week 5")
    expect sent(cy, fifth) == "1 since Week 4: Ann 3, Bo 0, Cy 0"
  })
}
