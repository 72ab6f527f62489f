import test_tabs { BrowserTab, css }
import server/scenarios { TestClient, becomes_true, kill, main_host, start, wait }
import ../share/round_kind { RoundKind }
import ./main { play }
import ./people
import ./players
import ./puzzles
import ./results
import ./rounds
import ./scenes/accounts { joined, joined_as, signed_in }
import ./scenes/moves {
  Party, close, final_points, hand_in, join_round, played_again, player_id, posted_by, started_by,
}
import ./scenes/samples { corners_in_3, flat_corners, miss }
import ./scenes/tabs { kind_button, shown_score }

with scenarios

// Leaves "Week 1" open, with Ann on course for 3, Bo for 2 and Cy for 0.
fn week_1() -> Party {
  (ann, bo, cy) = (joined("Ann"), joined("Bo"), joined("Cy"))
  round_id = started_by(ann, "Week 1")
  join_round(bo, ann, round_id)
  join_round(cy, ann, round_id)
  id = posted_by(ann, round_id, steps: corners_in_3)
  hand_in(bo, id, flat_corners)
  hand_in(cy, id, miss)
  Party { ann, bo, cy, round_id }
}

// The host gets 3 for a puzzle that nobody tries, and plays again.
fn won_and_played_again(host: TestClient, round_id: Str, title: state.NewTitle) -> Text {
  _ = posted_by(host, round_id)
  close(host, round_id)
  played_again(host, round_id, title)
}

fn sent(player: TestClient, round_id: Str) -> Text {
  score = player.send(Server.series.running_score(round_id)) else return "none"
  lines = score.standings.map(it => "{it.name} {it.points}")
  "{score.round_count} since {score.since}: {lines.join(", ")}"
}

test "a newcomer's score starts with their own first round, and a stranger gets none" {
  play(() => {
    Party { ann, cy, round_id: first, .. } = week_1()
    close(ann, first)
    (second, di) = (played_again(ann, first, "Week 2"), joined("Di"))
    expect sent(di, second) fails e and e.kind is :not_found
    cy.send(Server.players.leave(second))
    expect sent(cy, second) fails e and e.kind is :not_found

    join_round(di, ann, second)
    expect sent(di, second) == "none"
    third = won_and_played_again(ann, second, "Week 3")
    expect sent(di, second) == "none"
    expect sent(di, third) == "1 since Week 2: Ann 3, Bo 0, Di 0"
    expect sent(ann, third) == "2 since Week 1: Ann 6, Bo 2, Cy 0, Di 0"
  })
}

test "someone who left a round or was removed gets nothing from it, not even their own points" {
  play(() => {
    Party { ann, cy, round_id: first, .. } = week_1()
    close(ann, first)
    second = played_again(ann, first, "Week 2")
    _ = posted_by(cy, second)
    if each(true, false) {
      cy.send(Server.players.leave(second))
    } else {
      ann.send(Server.players.remove(second, player_id(cy, second)))
    }

    third = won_and_played_again(ann, second, "Week 3")
    join_round(cy, ann, third)
    expect sent(cy, third) == "1 since Week 1: Ann 3, Bo 2, Cy 0"
    close(ann, third)
    expect sent(cy, third) == "2 since Week 1: Ann 3, Bo 2, Cy 0"
    expect sent(ann, third) == "3 since Week 1: Ann 6, Cy 3, Bo 2"
  })
}

test "someone who wasn't carried over can't tell that a round was played without them" {
  play(() => {
    Party { ann, bo, cy, round_id: first } = week_1()
    close(ann, first)
    third = won_and_played_again(ann, played_again(ann, first, "Week 2"), "Week 3")
    join_round(bo, ann, third)
    expect sent(bo, third) == "2 since Week 1: Ann 6, Bo 2, Cy 0"
    bo.send(Server.players.leave(third))

    // Both sat out Week 2, and only Bo has had a seat in Week 3.
    fourth = won_and_played_again(ann, third, "Week 4")
    join_round(bo, ann, fourth)
    join_round(cy, ann, fourth)
    expect sent(bo, fourth) == "2 since Week 1: Ann 6, Bo 2, Cy 0"
    expect sent(cy, fourth) == "none"
    fifth = won_and_played_again(ann, fourth, "Week 5")
    expect sent(cy, fifth) == "1 since Week 4: Ann 3, Bo 0, Cy 0"
  })
}

// ## Any series, against a plain model

// What a guest does in one round. All but those who sit it out join it, if they weren't carried
// over.
type Part = sits_out | matches | sets_and_misses | matches_and_leaves | leaves | is_removed

data Week { kind: RoundKind, bo: Part, cy: Part }

type Weeks = List<Week> where it.size <= 5

// `was_in` is for anyone who was a player at some time, and `stayed` for those who were at the end.
data Played {
  id: Text,
  title: Text,
  was_in: List<Text>,
  stayed: List<Text>,
  points: List<Standing>,
}

// The score that `name` should be sent for the last of these rounds.
fn expected_score(series: [Played], name: Str, is_last_open: Bool) -> Text {
  var own = List<Played>()
  for i, round in series {
    if round.stayed.has(name) { own.push(round) }
    if i > 0 and series[i - 1].stayed.has(name) and not round.was_in.has(name) { own.clear() }
  }

  if own.size < 2 { return "none" }
  if is_last_open { _ = own.pop() }
  var totals = Map<Text, Int>()
  for round in own {
    for line in round.points { totals.get_or_insert(line.name, 0) += line.points }
  }

  lines = totals.map((who, total) => (-total, copy who)).sorted().map(it => "{it.1} {-it.0}")
  "{own.size} since {own[0].title}: {lines.join(", ")}"
}

fn take_part(guest: TestClient, part: Part, host: TestClient, round_id: Str, allowance: Int?) {
  join_round(guest, host, round_id)
  guest.send(Server.players.set_done(round_id, true))
  hosts_puzzle = copy guest.send(Server.puzzles.list(round_id))[0].id
  if part is :sets_and_misses {
    _ = posted_by(guest, round_id, steps: corners_in_3, allowance: allowance)
  }

  if part is not :leaves {
    hand_in(guest, hosts_puzzle, if part is :sets_and_misses { miss } else { corners_in_3 })
  }

  if part is :leaves | :matches_and_leaves { guest.send(Server.players.leave(round_id)) }
  if part is :is_removed {
    host.send(Server.players.remove(round_id, player_id(guest, round_id)))
  }
}

fn names_in(host: TestClient, round_id: Str) -> List<Text> {
  host.send(Server.rounds.show(round_id)).players
    .filter(it => not it.has_left)
    .map(it => copy it.name)
}

test "any series adds up as a plain model says, for each of its players" (weeks: Weeks) {
  set_time_limit(5m)
  play(() => {
    (ann, bo, cy) = (joined("Ann"), joined("Bo"), joined("Cy"))
    everyone = [("Ann", copy ann), ("Bo", copy bo), ("Cy", copy cy)]
    var series = List<Played>()
    for i, week in weeks {
      title = "Week {i + 1}"
      id = match series.last() {
        some(previous) => played_again(ann, previous.id, title, kind: week.kind)
        none => started_by(ann, title, kind: week.kind)
      }

      allowance: Int? = if week.kind is :challenge { 1 } else { none }
      _ = posted_by(ann, id, steps: corners_in_3, allowance: allowance)
      var was_in = names_in(ann, id)
      for (name, guest, part) in [("Bo", copy bo, week.bo), ("Cy", copy cy, week.cy)] {
        if part is :sits_out { continue }
        take_part(guest, part, ann, id, allowance)
        was_in.push(name)
      }

      series.push(Played { id, title, was_in, stayed: names_in(ann, id), points: [] })
      for (name, player) in everyone {
        if series[i].stayed.has(name) {
          expect sent(player, id) == expected_score(series, name, true)
        }
      }

      close(ann, id)
      series[i].points = ann.send(Server.results.final_standings(id))
    }

    for i, round in series {
      for (name, player) in everyone {
        if round.stayed.has(name) {
          expect sent(player, round.id) == expected_score(series[..=i], name, false)
        } else {
          expect sent(player, round.id) fails e and e.kind is :not_found
        }
      }
    }
  })
}

// ## The round's screen

fn shown_at(tab: BrowserTab, round_id: Str) -> List<Text> {
  tab.visit("/rounds/{round_id}")
  shown_score(tab)
}

test "the score runs on through four weeks, and a later round changes no earlier table"
    with test_tabs {
  set_time_limit(2m)
  play(() => {
    Party { ann, bo, cy, round_id: first } = week_1()
    tab = ann.open_tab("/rounds/{first}")
    expect not tab.is_visible("Running score")
    close(ann, first)
    expect becomes_true(5s, () => tab.is_visible("Ann wins the round"))
    expect final_points(ann, first) == ["Ann 3", "Bo 2", "Cy 0"]
      and not tab.is_visible("Running score")
    wait(1s)
    tab.click("Play again")
    tab.type("Round's name", "Week 2")
    tab.click(kind_button(:challenge))
    tab.click("Start the round")
    expect shown_score(tab) == ["After 1 round, since Week 1", "1 Ann 3", "2 Bo 2", "3 Cy 0"]

    // An open round's points go in when it closes, on everyone's screen.
    second = ann.send(Server.rounds.show(first)).next_id else panic("she has played again")
    bos = posted_by(bo, second, steps: corners_in_3, allowance: 1)
    hand_in(cy, bos, corners_in_3)
    hand_in(ann, bos, miss)
    cys_tab = cy.open_tab("/rounds/{second}")
    wait(1s)
    expect shown_score(cys_tab) == ["After 1 round, since Week 1", "1 Ann 3", "2 Bo 2", "3 Cy 0"]
    tab.click("Close the round")
    tab.click("Close and reveal")
    after_2: List<Text> = ["After 2 rounds, since Week 1", "1 Bo 5", "2 Ann 3", "2 Cy 3"]
    expect final_points(ann, second) == ["Bo 3", "Cy 3", "Ann 0"] and shown_score(tab) == after_2
    expect tab.texts(css(".ranking h2")) == ["Bo and Cy share the win", "Running score"]
    expect becomes_true(5s, () => shown_score(cys_tab) == after_2)
    cys_tab.close()

    // Cy drops out, and keeps his line.
    third = played_again(ann, second, "Week 3", kind: :challenge)
    cy.send(Server.players.leave(third))
    hand_in(bo, posted_by(ann, third, steps: corners_in_3, allowance: 1), miss)
    close(ann, third)
    rows: List<Text> = ["1 Bo 5", "2 Ann 4", "3 Cy 3"]
    expect final_points(ann, third) == ["Ann 1", "Bo 0"]
    expect shown_at(tab, third) == ["After 3 rounds, since Week 1"] + rows
    expect shown_at(tab, second) == after_2 and shown_at(tab, first).is_empty()

    // A round of its own is no part of the series.
    extra = started_by(ann, "Extra")
    join_round(bo, ann, extra)
    _ = posted_by(ann, extra, steps: corners_in_3)
    close(ann, extra)
    expect final_points(ann, extra) == ["Ann 3", "Bo 0"] and shown_at(tab, extra).is_empty()
    expect shown_at(tab, third) == ["After 3 rounds, since Week 1"] + rows

    // A round with no puzzles still counts.
    fourth = played_again(ann, third, "Week 4")
    close(ann, fourth)
    expect shown_at(tab, fourth) == ["After 4 rounds, since Week 1"] + rows
    kill()
    start([])
    tab.reload()
    expect shown_score(tab) == ["After 4 rounds, since Week 1"] + rows
  })
}

test "two accounts with one name have a line each" with test_tabs {
  play(() => {
    ann = joined("Ann")
    first = started_by(ann)
    id = posted_by(ann, first, steps: corners_in_3)
    for (address, steps) in [("bo1", corners_in_3), ("bo2", flat_corners)] {
      bo = joined_as("Bo", address)
      join_round(bo, ann, first)
      hand_in(bo, id, steps)
    }

    close(ann, first)
    tab = ann.open_tab("/rounds/{played_again(ann, first, "Rematch")}")
    expect shown_score(tab) == ["After 1 round, since Friday folds", "1 Ann 3", "1 Bo 3", "3 Bo 2"]
  })
}

test "the table follows a link to the next round, and a closing that came while it was offline"
    with test_tabs {
  play(() => {
    Party { ann, bo, round_id: first, .. } = week_1()
    close(ann, first)
    second = played_again(ann, first, "Week 2")
    bo.send(Server.players.set_done(second, true))
    third = won_and_played_again(ann, second, "Week 3")
    tab = bo.open_tab("/rounds/{second}")
    tab.click("Go to the next round")
    expect shown_score(tab) == ["After 2 rounds, since Week 1", "1 Ann 6", "2 Bo 2", "3 Cy 0"]
    tab.set_network(:offline)
    close(ann, third)
    wait(1m)
    tab.set_network(:ok)
    expect becomes_true(1m, () => shown_score(tab).first() == "After 3 rounds, since Week 1")
    tab.back()
    expect shown_score(tab)[0] == "After 2 rounds, since Week 1"
  })
}

// ## Outages

// Ann has won "Week 1", and has posted in "Week 2", which is open. Bo plays in both.
fn week_2() -> (TestClient, TestClient, Text) {
  (ann, bo) = (joined("Ann"), joined("Bo"))
  first = started_by(ann, "Week 1")
  join_round(bo, ann, first)
  second = won_and_played_again(ann, first, "Week 2")
  _ = posted_by(ann, second, steps: corners_in_3)
  (ann, bo, second)
}

fn has_complaint(tab: BrowserTab) -> Bool {
  tab.has_text(css("body"), "can't be reached") or tab.is_visible("Dismiss")
}

test "the table comes back by itself for someone who pressed Back while offline" with test_tabs {
  set_time_limit(2m)
  play(() => {
    (_, bo, second) = week_2()
    tab = bo.open_tab("/rounds/{second}")
    tab.click("Corners")
    tab.set_network(:offline)
    wait(1s)
    tab.back()
    wait(each(5s, 10m))
    tab.set_network(:ok)
    table: List<Text> = ["After 1 round, since Week 1", "1 Ann 3", "2 Bo 0"]
    expect becomes_true(1m, () => shown_score(tab) == table and not has_complaint(tab))
  })
}

test "and for someone whose requests for it were lost as the round closed" with test_tabs {
  play(() => {
    (ann, bo, second) = week_2()
    tab = bo.open_tab("/rounds/{second}")
    tab.set_network(:lost_request(1000), only: "running_score")
    close(ann, second)
    wait(5s)
    tab.set_network(:ok)
    table: List<Text> = ["After 2 rounds, since Week 1", "1 Ann 6", "2 Bo 0"]
    expect becomes_true(1m, () => shown_score(tab) == table and not has_complaint(tab))
  })
}

type Outage = offline | score_is_lost | server_is_down | server_is_frozen
type Seconds = Int where 1 <= it <= 200

// What has the round's screen ask for its score while the outage lasts.
type Occasion = back | closing | closing_and_back

// Once an outage is over, Bo's screen has to be just what a reload would show him.
fn expect_recovery(outage: Outage, length: Duration, occasion: Occasion) {
  (ann, bo, second) = week_2()
  tab = bo.open_tab("/rounds/{second}")
  if occasion is not :closing { tab.click("Corners") }
  if outage is :offline { tab.set_network(:offline) }
  if outage is :score_is_lost { tab.set_network(:lost_request(1000), only: "running_score") }
  if occasion is not :back { close(ann, second) }
  if outage is :server_is_down { kill() }
  if outage is :server_is_frozen { main_host().pause(length) }
  if occasion is not :closing { tab.back() }
  wait(length)
  if outage is :server_is_down { start([]) }
  tab.set_network(:ok)
  wait(1m)
  recovered = tab.screen()
  tab.reload()
  expect tab.is_visible("Running score") and recovered == tab.screen()
}

test "a minute after any outage, a round's screen is as a reload would leave it" (
  outage: Outage,
  length: Seconds,
  occasion: Occasion,
) with test_tabs {
  set_time_limit(5m)
  play(() => expect_recovery(outage, 1s * length, occasion))
}

test "so it is after each kind of outage, short or long" with test_tabs {
  set_time_limit(5m)
  outage =
    each(Outage.offline, Outage.score_is_lost, Outage.server_is_down, Outage.server_is_frozen)
  play(() => expect_recovery(outage, each(10s, 2m), :back))
}

test "the table comes back for someone whose session ended meanwhile, once they sign in"
    with test_tabs {
  play(() => {
    (_, bo, second) = week_2()
    (admin, id, tab) = (signed_in("admin"), player_id(bo, second), bo.open_tab("/rounds/{second}"))
    tab.click("Corners")
    tab.set_network(:offline)
    tab.back()
    for is_disabled in [true, false] { admin.send(Server.people.set_disabled(id, is_disabled)) }
    wait(10s)
    tab.set_network(:ok)
    expect becomes_true(1m, () => tab.is_visible("Your session has ended."))
    wait(1m)
    tab.type("Email", "bo@example.com")
    tab.type("Password", "a-password")
    tab.click("Sign in")
    expect becomes_true(1m, () => tab.is_visible("Running score") and not has_complaint(tab))
  })
}

test "while the connection holds, the score is only sent on opening and on closing" with test_tabs {
  play(() => {
    (ann, bo, second) = week_2()
    tab = bo.open_tab("/rounds/{second}")
    _ = posted_by(ann, second)
    wait(2m)
    close(ann, second)
    wait(2m)
    expect tab.received_text().split_text(`"round_count":`).list().size - 1 == 2
  })
}
