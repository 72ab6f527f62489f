// What each player's running score covers and adds up to, as the server sends it.
import server/scenarios { TestClient }
import ../share/round_kind { RoundKind }
import ./main { play }
import ./players
import ./puzzles
import ./results
import ./rounds
import ./scenes/accounts { joined }
import ./scenes/moves {
  Party, close, hand_in, join_round, played_again, player_id, posted_by, started_by,
}
import ./scenes/samples { corners_in_3, miss }
import ./scenes/weeks { week_1, won_and_played_again }

with scenarios

fn sent(player: TestClient, round_id: Str) -> Text {
  score = player.send(Server.series.running_score(round_id)) else return "none"
  lines = score.standings.map(it => "{it.name} {it.points}")
  "{score.round_count} since {score.since}: {lines.join(", ")}"
}

test "a newcomer's score starts with their own first round, and a stranger gets none" {
  play(() => {
    Party { ann, cy, round_id: first, .. } = week_1()
    close(ann, first)
    (second, di) = (played_again(ann, first, "Week 2"), joined("Di"))
    expect sent(di, second) fails e and e.kind is :not_found
    cy.send(Server.players.leave(second))
    expect sent(cy, second) fails e and e.kind is :not_found

    join_round(di, ann, second)
    expect sent(di, second) == "none"
    third = won_and_played_again(ann, second, "Week 3")
    expect sent(di, second) == "none"
    expect sent(di, third) == "1 since Week 2: Ann 3, Bo 0, Di 0"
    expect sent(ann, third) == "2 since Week 1: Ann 6, Bo 2, Cy 0, Di 0"
  })
}

test "someone who left a round or was removed gets nothing from it, not even their own points" {
  play(() => {
    Party { ann, cy, round_id: first, .. } = week_1()
    close(ann, first)
    second = played_again(ann, first, "Week 2")
    _ = posted_by(cy, second)
    if each(true, false) {
      cy.send(Server.players.leave(second))
    } else {
      ann.send(Server.players.remove(second, player_id(cy, second)))
    }

    third = won_and_played_again(ann, second, "Week 3")
    join_round(cy, ann, third)
    expect sent(cy, third) == "1 since Week 1: Ann 3, Bo 2, Cy 0"
    close(ann, third)
    expect sent(cy, third) == "2 since Week 1: Ann 3, Bo 2, Cy 0"
    expect sent(ann, third) == "3 since Week 1: Ann 6, Cy 3, Bo 2"
  })
}

test "someone who wasn't carried over can't tell that a round was played without them" {
  play(() => {
    Party { ann, bo, cy, round_id: first } = week_1()
    close(ann, first)
    third = won_and_played_again(ann, played_again(ann, first, "Week 2"), "Week 3")
    join_round(bo, ann, third)
    expect sent(bo, third) == "2 since Week 1: Ann 6, Bo 2, Cy 0"
    bo.send(Server.players.leave(third))

    // Both sat out Week 2, and only Bo has had a seat in Week 3.
    fourth = won_and_played_again(ann, third, "Week 4")
    join_round(bo, ann, fourth)
    join_round(cy, ann, fourth)
    expect sent(bo, fourth) == "2 since Week 1: Ann 6, Bo 2, Cy 0"
    expect sent(cy, fourth) == "none"
    fifth = won_and_played_again(ann, fourth, "Week 5")
    expect sent(cy, fifth) == "1 since Week 4: Ann 3, Bo 0, Cy 0"
  })
}

// ## Any series, against a plain model

// What a guest does in one round. All but those who sit it out join it, if they weren't carried
// over.
type Part = sits_out | matches | sets_and_misses | matches_and_leaves | leaves | is_removed

data Week { kind: RoundKind, bo: Part, cy: Part }

type Weeks = List<Week> where it.size <= 5

// `was_in` is for anyone who was a player at some time, and `stayed` for those who were at the end.
data Played {
  id: Text,
  title: Text,
  was_in: List<Text>,
  stayed: List<Text>,
  points: List<Standing>,
}

// The score that `name` should be sent for the last of these rounds.
fn expected_score(series: [Played], name: Str, is_last_open: Bool) -> Text {
  var own = List<Played>()
  for i, round in series {
    if round.stayed.has(name) { own.push(round) }
    if i > 0 and series[i - 1].stayed.has(name) and not round.was_in.has(name) { own.clear() }
  }

  if own.size < 2 { return "none" }
  if is_last_open { _ = own.pop() }
  var totals = Map<Text, Int>()
  for round in own {
    for line in round.points { totals.get_or_insert(line.name, 0) += line.points }
  }

  lines = totals.map((who, total) => (-total, copy who)).sorted().map(it => "{it.1} {-it.0}")
  "{own.size} since {own[0].title}: {lines.join(", ")}"
}

fn take_part(guest: TestClient, part: Part, host: TestClient, round_id: Str, allowance: Int?) {
  join_round(guest, host, round_id)
  guest.send(Server.players.set_done(round_id, true))
  hosts_puzzle = copy guest.send(Server.puzzles.list(round_id))[0].id
  if part is :sets_and_misses {
    _ = posted_by(guest, round_id, steps: corners_in_3, allowance: allowance)
  }

  if part is not :leaves {
    hand_in(guest, hosts_puzzle, if part is :sets_and_misses { miss } else { corners_in_3 })
  }

  if part is :leaves | :matches_and_leaves { guest.send(Server.players.leave(round_id)) }
  if part is :is_removed {
    host.send(Server.players.remove(round_id, player_id(guest, round_id)))
  }
}

fn names_in(host: TestClient, round_id: Str) -> List<Text> {
  host.send(Server.rounds.show(round_id)).players
    .filter(it => not it.has_left)
    .map(it => copy it.name)
}

test "any series adds up as a plain model says, for each of its players" (weeks: Weeks) {
  set_time_limit(5m)
  play(() => {
    (ann, bo, cy) = (joined("Ann"), joined("Bo"), joined("Cy"))
    everyone = [("Ann", copy ann), ("Bo", copy bo), ("Cy", copy cy)]
    var series = List<Played>()
    for i, week in weeks {
      title = "Week {i + 1}"
      id = match series.last() {
        some(previous) => played_again(ann, previous.id, title, kind: week.kind)
        none => started_by(ann, title, kind: week.kind)
      }

      allowance: Int? = if week.kind is :challenge { 1 } else { none }
      _ = posted_by(ann, id, steps: corners_in_3, allowance: allowance)
      var was_in = names_in(ann, id)
      for (name, guest, part) in [("Bo", copy bo, week.bo), ("Cy", copy cy, week.cy)] {
        if part is :sits_out { continue }
        take_part(guest, part, ann, id, allowance)
        was_in.push(name)
      }

      series.push(Played { id, title, was_in, stayed: names_in(ann, id), points: [] })
      for (name, player) in everyone {
        if series[i].stayed.has(name) {
          expect sent(player, id) == expected_score(series, name, true)
        }
      }

      close(ann, id)
      series[i].points = ann.send(Server.results.final_standings(id))
    }

    for i, round in series {
      for (name, player) in everyone {
        if round.stayed.has(name) {
          expect sent(player, round.id) == expected_score(series[..=i], name, false)
        } else {
          expect sent(player, round.id) fails e and e.kind is :not_found
        }
      }
    }
  })
}
