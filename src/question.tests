// What may happen around the host's question about closing, against a plain model.
import test_tabs { BrowserTab, css }
import server/scenarios { TestClient, wait }
import ./main { play }
import ./players
import ./rounds
import ./scenes/accounts { joined }
import ./scenes/moves { code_of, join_round, posted_by, started_by }
import ./scenes/samples { corners_in_3 }

with scenarios, test_tabs

type Guest = bo | cy
type Deed = joins | leaves | posts | finishes | resumes
type Deeds = List<(Guest, Deed)> where it.size <= 5

data Seat { is_in: Bool = false, is_done: Bool = false, puzzle_count: Int = 0 }
data Table { round_id: Text, code: Text, clients: List<TestClient>, seats: List<Seat> }

// A deed that isn't possible is skipped. Returns whether the puzzles or the players changed.
fn Table.act(edit self, guest: Guest, deed: Deed) -> Bool {
  client = copy @clients[Int(guest)]
  edit seat = @seats[Int(guest)]
  if seat.is_in == (deed is :joins) or (deed is :posts and seat.puzzle_count == 3) { return false }
  match deed {
    :joins => _ = client.send(Server.players.join(@code))
    :leaves => client.send(Server.players.leave(@round_id))
    :posts => _ = posted_by(client, @round_id, steps: corners_in_3)
    :finishes | :resumes => client.send(Server.players.set_done(@round_id, deed is :finishes))
  }

  seat.is_in = deed is not :leaves
  if deed is :posts { seat.puzzle_count += 1 } else { seat.is_done = deed is :finishes }
  wait(2s)
  deed is :joins | :leaves | :posts
}

// Ann stays on her round's screen while Bo joins and `watched` happens. Then she presses "Close the
// round", and confirms after `meanwhile`. If that's refused, her second try has to work.
fn closes_at_first_try(watched: Deeds, meanwhile: Deeds) -> Bool {
  ann = joined("Ann")
  round_id = started_by(ann)
  tab = ann.open_tab("/rounds/{round_id}")
  var table = Table {
    round_id,
    code: code_of(ann, round_id),
    clients: [joined("Bo"), joined("Cy")],
    seats: [Seat {}, Seat {}],
  }

  _ = table.act(:bo, :joins)
  for (guest, deed) in watched { _ = table.act(guest, deed) }
  tab.click("Close the round")
  shown = copy table.seats
  var is_news = false
  for (guest, deed) in meanwhile {
    if table.act(guest, deed) { is_news = true }
  }

  for i, seat in shown {
    if seat.is_done and not table.seats[i].is_done { is_news = true }
  }

  wait(3s)
  tab.click("Close and reveal")
  expect ann.send(Server.rounds.show(round_id)).is_open == is_news
  if is_news { try_again(tab) }
  not is_news
}

fn try_again(tab: BrowserTab) {
  expect tab.has_text(css("body"), "since you")
  wait(1s)
  tab.click("Close the round")
  tab.click("Close and reveal")
  expect tab.is_visible("Closed") and not tab.has_text(css("body"), "since you")
}

test "closing is refused for just what happened after the press" (
  watched: Deeds,
  meanwhile: Deeds,
) {
  set_time_limit(5m)
  play(() => { _ = closes_at_first_try(watched, meanwhile) })
}

test "a change while the question is open refuses the closing once, even if it's undone" {
  meanwhile = each<Deeds>(
    [(:bo, :posts)],
    [(:cy, :joins)],
    [(:cy, :joins), (:cy, :leaves)],
    [(:bo, :resumes)],
    [(:bo, :leaves), (:bo, :joins), (:bo, :finishes)],
  )
  play(() => {
    expect not closes_at_first_try([(:bo, :finishes)], meanwhile)
  })
}

test "someone who finishes while the question is open doesn't" {
  play(() => { expect closes_at_first_try([], [(:bo, :finishes)]) })
}

test "a round isn't closed over a puzzle that its host's screen has yet to get" {
  play(() => {
    (ann, bo) = (joined("Ann"), joined("Bo"))
    round_id = started_by(ann)
    join_round(bo, ann, round_id)
    tab = ann.open_tab("/rounds/{round_id}")
    tab.hide()
    wait(1m)
    _ = posted_by(bo, round_id)
    bo.send(Server.players.set_done(round_id, true))
    tab.set_network(:lost_request(1000), only: "puzzles/list")
    tab.show()
    expect tab.is_visible("Done") and tab.is_visible("Nobody has set one yet.")
    tab.click("Close the round")
    tab.click("Close and reveal")
    expect ann.send(Server.rounds.show(round_id)).is_open
    tab.set_network(:ok)
    wait(30s)
    expect tab.is_visible("From Bo")
    try_again(tab)
  })
}
