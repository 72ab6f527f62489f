// The running score, on a round's screen.
import test_tabs { BrowserTab, css }
import server/scenarios { becomes_true, kill, start, wait }
import ./main { play }
import ./players
import ./rounds
import ./scenes/accounts { joined, joined_as }
import ./scenes/moves {
  Party, close, final_points, hand_in, join_round, played_again, posted_by, started_by,
}
import ./scenes/samples { corners_in_3, flat_corners, miss }
import ./scenes/tabs { kind_button, shown_score }
import ./scenes/weeks { week_1, week_2, won_and_played_again }

with scenarios, test_tabs

fn shown_at(tab: BrowserTab, round_id: Str) -> List<Text> {
  tab.visit("/rounds/{round_id}")
  shown_score(tab)
}

test "the running score goes on through four weeks, and a later round changes no earlier table" {
  set_time_limit(2m)
  play(() => {
    Party { ann, bo, cy, round_id: first } = week_1()
    tab = ann.open_tab("/rounds/{first}")
    expect not tab.is_visible("Running score")
    close(ann, first)
    expect becomes_true(5s, () => tab.is_visible("Ann wins the round"))
    expect final_points(ann, first) == ["Ann 3", "Bo 2", "Cy 0"]
      and not tab.is_visible("Running score")
    wait(1s)
    tab.click("Play again")
    tab.type("Round's name", "Week 2")
    tab.click(kind_button(:challenge))
    tab.click("Start the round")
    expect shown_score(tab) == ["After 1 round, since Week 1", "1 Ann 3", "2 Bo 2", "3 Cy 0"]

    // An open round's points go in when it closes, on everyone's screen.
    second = ann.send(Server.rounds.show(first)).next_id else panic("she has played again")
    bos = posted_by(bo, second, steps: corners_in_3, allowance: 1)
    hand_in(cy, bos, corners_in_3)
    hand_in(ann, bos, miss)
    cys_tab = cy.open_tab("/rounds/{second}")
    wait(1s)
    expect shown_score(cys_tab) == ["After 1 round, since Week 1", "1 Ann 3", "2 Bo 2", "3 Cy 0"]
    tab.click("Close the round")
    tab.click("Close and reveal")
    after_2: List<Text> = ["After 2 rounds, since Week 1", "1 Bo 5", "2 Ann 3", "2 Cy 3"]
    expect final_points(ann, second) == ["Bo 3", "Cy 3", "Ann 0"] and shown_score(tab) == after_2
    expect tab.texts(css(".ranking h2")) == ["Bo and Cy share the win", "Running score"]
    expect becomes_true(5s, () => shown_score(cys_tab) == after_2)
    cys_tab.close()

    // Cy drops out, and keeps his line.
    third = played_again(ann, second, "Week 3", kind: :challenge)
    cy.send(Server.players.leave(third))
    hand_in(bo, posted_by(ann, third, steps: corners_in_3, allowance: 1), miss)
    close(ann, third)
    rows: List<Text> = ["1 Bo 5", "2 Ann 4", "3 Cy 3"]
    expect final_points(ann, third) == ["Ann 1", "Bo 0"]
    expect shown_at(tab, third) == ["After 3 rounds, since Week 1"] + rows
    expect shown_at(tab, second) == after_2 and shown_at(tab, first).is_empty()

    // A round of its own is no part of the series.
    extra = started_by(ann, "Extra")
    join_round(bo, ann, extra)
    _ = posted_by(ann, extra, steps: corners_in_3)
    close(ann, extra)
    expect final_points(ann, extra) == ["Ann 3", "Bo 0"] and shown_at(tab, extra).is_empty()
    expect shown_at(tab, third) == ["After 3 rounds, since Week 1"] + rows

    // A round with no puzzles still counts.
    fourth = played_again(ann, third, "Week 4")
    close(ann, fourth)
    expect shown_at(tab, fourth) == ["After 4 rounds, since Week 1"] + rows
    kill()
    start([])
    tab.reload()
    expect shown_score(tab) == ["After 4 rounds, since Week 1"] + rows
  })
}

test "two accounts with one name have a line each in the running score" {
  play(() => {
    ann = joined("Ann")
    first = started_by(ann)
    id = posted_by(ann, first, steps: corners_in_3)
    for (address, steps) in [("bo1", corners_in_3), ("bo2", flat_corners)] {
      bo = joined_as("Bo", address)
      join_round(bo, ann, first)
      hand_in(bo, id, steps)
    }

    close(ann, first)
    tab = ann.open_tab("/rounds/{played_again(ann, first, "Rematch")}")
    expect shown_score(tab) == ["After 1 round, since Friday folds", "1 Ann 3", "1 Bo 3", "3 Bo 2"]
  })
}

test "the running score follows a link to the next round, and a closing that came while it was offline" {
  play(() => {
    Party { ann, bo, round_id: first, .. } = week_1()
    close(ann, first)
    second = played_again(ann, first, "Week 2")
    bo.send(Server.players.set_done(second, true))
    third = won_and_played_again(ann, second, "Week 3")
    tab = bo.open_tab("/rounds/{second}")
    tab.click("Go to the next round")
    expect shown_score(tab) == ["After 2 rounds, since Week 1", "1 Ann 6", "2 Bo 2", "3 Cy 0"]
    tab.set_network(:offline)
    close(ann, third)
    wait(1m)
    tab.set_network(:ok)
    expect becomes_true(1m, () => shown_score(tab).first() == "After 3 rounds, since Week 1")
    tab.back()
    expect shown_score(tab)[0] == "After 2 rounds, since Week 1"
  })
}

// ## When it's asked for, and where it goes

test "while the connection holds, the running score is only sent on opening and on closing" {
  play(() => {
    (ann, bo, second) = week_2()
    tab = bo.open_tab("/rounds/{second}")
    _ = posted_by(ann, second)
    wait(2m)
    close(ann, second)
    wait(2m)
    expect tab.received_text().split_text(`"round_count":`).list().size - 1 == 2
  })
}

// Ann has posted in "Week 1". Bo and Cy have matched her puzzle, and Di has missed it.
fn week_1_of_four() -> Party {
  (ann, bo, cy, di) = (joined("Ann"), joined("Bo"), joined("Cy"), joined("Di"))
  round_id = started_by(ann, "Week 1")
  for guest in [copy bo, copy cy, copy di] { join_round(guest, ann, round_id) }
  id = posted_by(ann, round_id, steps: corners_in_3)
  hand_in(bo, id, corners_in_3)
  hand_in(cy, id, corners_in_3)
  hand_in(di, id, miss)
  Party { ann, bo, cy, round_id }
}

test "a first round has no running score, and its screen asks only on opening and on closing" {
  play(() => {
    Party { ann, bo, cy, round_id } = week_1_of_four()
    tab = bo.open_tab("/rounds/{round_id}")
    wait(30s)
    cy.send(Server.players.set_done(round_id, true))
    wait(30s)
    expect empty_scores_sent(tab) == 1
    close(ann, round_id)
    wait(1m)
    expect empty_scores_sent(tab) == 2 and not tab.is_visible("Running score")
    expect tab.is_visible("3 players share the win")
    expect tab.texts(css(".place")) == ["1", "1", "1", "4"]
  })
}

// Of all that a round's screen asks for, only a running score can get the reply `null`.
fn empty_scores_sent(tab: BrowserTab) -> Int {
  tab.received_text().lines().count(it => it == "null")
}

test "closing moves the running score from below the tiles to above them, and updates both" {
  play(() => {
    Party { ann, bo, round_id: first, .. } = week_1_of_four()
    close(ann, first)
    second = played_again(ann, first, "Week 2")
    anns = List.filled_by(3, _ => posted_by(ann, second, steps: corners_in_3))
    _ = posted_by(bo, second, steps: corners_in_3)
    hand_in(bo, anns[0], corners_in_3)
    hand_in(bo, anns[1], miss)

    tab = bo.open_tab("/rounds/{second}")
    badges = css(".tile .badge")
    expect tab.texts(badges) == ["Solved in 3 steps", "2 attempts left", "New", "Yours"]
    expect tab.count(css(".puzzle-cards ~ .running-score")) == 1

    close(ann, second)
    wait(5s)
    expect tab.texts(badges) == ["Solved in 3 steps", "Not solved", "Not tried", "Yours"]
    expect tab.count(css(".standings + .running-score ~ .puzzle-cards")) == 1
    expect shown_score(tab)
      == ["After 2 rounds, since Week 1", "1 Ann 12", "2 Bo 9", "3 Cy 3", "4 Di 0"]
  })
}
