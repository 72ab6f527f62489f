// Closing a round, and when its host has to look again first.
import calls { Seen }
import tasks
import test_tabs { BrowserTab, css }
import server/scenarios { TestClient, becomes_true, wait }
import ./attempts
import ./main { play }
import ./players
import ./puzzles
import ./results
import ./rounds
import ./scenes/accounts { joined }
import ./scenes/moves {
  Party, close, close_as_shown, code_of, final_points, hand_in, join_round, new_party, player_id,
  posted_by, started_by,
}
import ./scenes/samples { corners_in_3 }
import ./scenes/tabs { listed_players, take_steps }

with scenarios

test "the host is told who is still playing, and closes the round" with test_tabs {
  play(() => {
    Party { ann, bo, round_id, .. } = new_party()
    bo.send(Server.players.set_done(round_id, true))
    tab = ann.open_tab("/rounds/{round_id}")
    tab.click("Close the round")
    expect tab.has_text(css("dialog"), "Still playing: cy.")
    tab.click("Close and reveal")
    expect tab.is_visible("Closed")
    for label in ["Close the round", "Set a puzzle", "Copy the link", "Remove bo"] {
      expect not tab.is_visible(label)
    }
  })
}

test "only the host can close a round" with test_tabs {
  play(() => {
    Party { bo, round_id, .. } = new_party()
    expect not bo.open_tab("/rounds/{round_id}").is_visible("Close the round")
    expect close(bo, round_id) fails e and e.message == "Only the host can do that."
  })
}

test "a closed round refuses every change, and says why" {
  play(() => {
    Party { ann, bo, round_id, .. } = new_party()
    (id, code) = (posted_by(ann, round_id), code_of(ann, round_id))
    close(ann, round_id)
    why = "This round has been closed."
    expect hand_in(bo, id, corners_in_3) fails e and e.message == why
    expect posted_by(bo, round_id) fails e and e.message == why
    expect joined("di").send(Server.players.join(code)) fails e and e.message == why
    expect bo.send(Server.players.leave(round_id)) fails e and e.message == why
    expect bo.send(Server.players.set_done(round_id, true)) fails e and e.message == why
    expect ann.send(Server.players.remove(round_id, player_id(bo, round_id))) fails e
      and e.message == why
    expect close(ann, round_id) fails e and e.message == why
  })
}

test "an attempt that's still on its way when the round closes is refused" with test_tabs {
  play(() => {
    Party { ann, bo, round_id, .. } = new_party()
    id = posted_by(ann, round_id)
    tab = bo.open_tab("/puzzles/{id}")
    tab.click("Punch column 1, row 1")
    tab.set_network(:late_request(1s))
    tab.click("Unfold it")
    close(ann, round_id)
    wait(5s)
    expect tab.has_text(css("body"), "This round has been closed.")
    expect bo.send(Server.puzzles.desk(id)).own_methods.is_empty()
  })
}

test "attempts that race the closing are revealed just if they were accepted" {
  set_time_limit(2m)
  play(() => {
    Party { ann, bo, cy, round_id } = new_party()
    id = posted_by(ann, round_id)
    shown = ann.send(Server.rounds.show(round_id))
    closing = Server.rounds.close(Seen.of(shown.lineup), shown.done_ids)
    attempting = Server.attempts.make(id, corners_in_3)
    replies = simulate(only: [], () => tasks.map_index(3, i => match i {
      0 => bo.post_call(attempting)
      1 => ann.post_call(closing)
      else => cy.post_call(attempting)
    }))

    authors = ann.send(Server.results.methods(id)).map(it => it.author)
    expect authors.has("ann")
    expect replies[0].status() == if authors.has("bo") { 200 } else { 403 }
    expect replies[2].status() == if authors.has("cy") { 200 } else { 403 }
  })
}

// ## What the host has seen

test "a host who watched everything happen closes the round at the first try" with test_tabs {
  play(() => {
    (ann, bo, cy) = (joined("Ann"), joined("Bo"), joined("Cy"))
    round_id = started_by(ann)
    tab = ann.open_tab("/rounds/{round_id}")
    join_round(bo, ann, round_id)
    _ = posted_by(bo, round_id, steps: corners_in_3)
    bo.send(Server.players.set_done(round_id, true))
    join_round(cy, ann, round_id)
    cy.send(Server.players.leave(round_id))
    wait(each(3s, 1m))
    expect tab.texts(css(".players .badge")) == ["Host", "Done", "Left"]
    tab.click("Close the round")
    expect tab.has_text(css("dialog"), "Nobody else is still playing.")
    tab.click("Close and reveal")
    expect tab.is_visible("Closed")
    expect final_points(ann, round_id) == ["Bo 3", "Ann 0"]
  })
}

test "a round isn't closed over a puzzle or a player that the host hasn't seen" {
  play(() => {
    Party { ann, bo, round_id, .. } = new_party()
    shown = ann.send(Server.rounds.show(round_id))
    if each(true, false) {
      _ = posted_by(bo, round_id)
    } else {
      join_round(joined("di"), ann, round_id)
    }

    expect close_as_shown(ann, shown) fails e and e.code == "changed_elsewhere"
    close(ann, round_id)
  })
}

test "a round isn't closed over a newcomer who has replaced a player, even one who is done" {
  play(() => {
    Party { ann, bo, round_id, .. } = new_party()
    (di, shown) = (joined("di"), ann.send(Server.rounds.show(round_id)))
    bo.send(Server.players.leave(round_id))
    join_round(di, ann, round_id)
    di.send(Server.players.set_done(round_id, each(false, true)))
    expect close_as_shown(ann, shown) fails e and e.code == "changed_elsewhere"
  })
}

test "closing is refused once if a newcomer has come and gone since the host looked"
    with test_tabs {
  play(() => {
    (ann, di) = (joined("ann"), joined("di"))
    round_id = started_by(ann)
    tab = ann.open_tab("/rounds/{round_id}")
    tab.click("Close the round")
    join_round(di, ann, round_id)
    di.send(Server.players.leave(round_id))
    wait(each(0s, 5s))
    tab.click("Close and reveal")
    expect ann.send(Server.rounds.show(round_id)).is_open
    expect becomes_true(5s, () => listed_players(tab) == ["ann", "Host", "di", "Left"])

    tab.click("Close the round")
    tab.click("Close and reveal")
    expect tab.is_visible("Closed")
  })
}

test "a round isn't closed over a player who is no longer done, until the host has been told"
    with test_tabs {
  play(() => {
    Party { ann, bo, cy, round_id } = new_party()
    bo.send(Server.players.set_done(round_id, true))
    cy.send(Server.players.set_done(round_id, true))
    tab = ann.open_tab("/rounds/{round_id}")
    tab.click("Close the round")
    expect tab.has_text(css("dialog"), "Nobody else is still playing.")
    bo.send(Server.players.set_done(round_id, false))
    wait(5s)
    tab.click("Close and reveal")
    expect bo.send(Server.rounds.show(round_id)).is_open

    tab.click("Close the round")
    expect tab.has_text(css("dialog"), "Still playing: bo.")

    // Someone who finishes meanwhile is no reason to ask again.
    bo.send(Server.players.set_done(round_id, true))
    wait(5s)
    tab.click("Close and reveal")
    expect tab.is_visible("Closed")
  })
}

test "a round isn't closed over a puzzle that its host's screen has yet to get" with test_tabs {
  play(() => {
    (ann, bo) = (joined("Ann"), joined("Bo"))
    round_id = started_by(ann)
    join_round(bo, ann, round_id)
    tab = ann.open_tab("/rounds/{round_id}")
    tab.hide()
    wait(1m)
    _ = posted_by(bo, round_id)
    bo.send(Server.players.set_done(round_id, true))
    tab.set_network(:lost_request(1000), only: "puzzles/list")
    tab.show()
    expect tab.is_visible("Done") and tab.is_visible("Nobody has set one yet.")
    tab.click("Close the round")
    tab.click("Close and reveal")
    expect ann.send(Server.rounds.show(round_id)).is_open
    tab.set_network(:ok)
    wait(30s)
    expect tab.is_visible("From Bo")
    try_again(tab)
  })
}

test "a host who cancels the question isn't told of a change, and closes at the next try"
    with test_tabs {
  play(() => {
    (ann, bo) = (joined("Ann"), joined("Bo"))
    round_id = started_by(ann)
    join_round(bo, ann, round_id)
    tab = ann.open_tab("/rounds/{round_id}")
    tab.click("Close the round")
    _ = posted_by(bo, round_id, steps: corners_in_3)
    wait(3s)
    tab.click("Cancel")
    expect ann.send(Server.rounds.show(round_id)).is_open
    expect not tab.has_text(css("body"), "changed")

    take_steps(tab, ["Close the round", "Close and reveal"])
    expect tab.is_visible("Closed") and final_points(ann, round_id) == ["Bo 3", "Ann 0"]
  })
}

test "a player who was shown as still playing can't hold up the closing by their switch"
    with test_tabs {
  play(() => {
    (ann, bo) = (joined("Ann"), joined("Bo"))
    round_id = started_by(ann)
    join_round(bo, ann, round_id)
    tab = ann.open_tab("/rounds/{round_id}")
    tab.click("Close the round")
    expect tab.has_text(css("dialog"), "Still playing: Bo.")
    for is_done in [true, false] {
      bo.send(Server.players.set_done(round_id, is_done))
      wait(3s)
    }

    tab.click("Close and reveal")
    expect tab.is_visible("Closed")
  })
}

fn try_again(tab: BrowserTab) {
  expect tab.has_text(css("body"), "since you")
  wait(1s)
  tab.click("Close the round")
  tab.click("Close and reveal")
  expect tab.is_visible("Closed") and not tab.has_text(css("body"), "since you")
}

// ## Whatever happens around the question, against a plain model

type Guest = bo | cy
type Deed = joins | leaves | posts | finishes | resumes
type Deeds = List<(Guest, Deed)> where it.size <= 5

data Seat { is_in: Bool = false, is_done: Bool = false, puzzle_count: Int = 0 }
data Table { round_id: Text, code: Text, clients: List<TestClient>, seats: List<Seat> }

// A deed that isn't possible is skipped. Returns whether the puzzles or the players changed.
fn Table.act(edit self, guest: Guest, deed: Deed) -> Bool {
  client = copy @clients[Int(guest)]
  edit seat = @seats[Int(guest)]
  if seat.is_in == (deed is :joins) or (deed is :posts and seat.puzzle_count == 3) { return false }
  match deed {
    :joins => _ = client.send(Server.players.join(@code))
    :leaves => client.send(Server.players.leave(@round_id))
    :posts => _ = posted_by(client, @round_id, steps: corners_in_3)
    :finishes | :resumes => client.send(Server.players.set_done(@round_id, deed is :finishes))
  }

  seat.is_in = deed is not :leaves
  if deed is :posts { seat.puzzle_count += 1 } else { seat.is_done = deed is :finishes }
  wait(2s)
  deed is :joins | :leaves | :posts
}

// Ann stays on her round's screen while Bo joins and `watched` happens. Then she presses "Close the
// round", and confirms after `meanwhile`. If that's refused, her second try has to work.
fn closes_at_first_try(watched: Deeds, meanwhile: Deeds) -> Bool {
  ann = joined("Ann")
  round_id = started_by(ann)
  tab = ann.open_tab("/rounds/{round_id}")
  var table = Table {
    round_id,
    code: code_of(ann, round_id),
    clients: [joined("Bo"), joined("Cy")],
    seats: [Seat {}, Seat {}],
  }

  _ = table.act(:bo, :joins)
  for (guest, deed) in watched { _ = table.act(guest, deed) }
  tab.click("Close the round")
  shown = copy table.seats
  var is_news = false
  for (guest, deed) in meanwhile {
    if table.act(guest, deed) { is_news = true }
  }

  for i, seat in shown {
    if seat.is_done and not table.seats[i].is_done { is_news = true }
  }

  wait(3s)
  tab.click("Close and reveal")
  expect ann.send(Server.rounds.show(round_id)).is_open == is_news
  if is_news { try_again(tab) }
  not is_news
}

test "closing is refused for just what happened after the press" (watched: Deeds, meanwhile: Deeds)
    with test_tabs {
  set_time_limit(5m)
  play(() => { _ = closes_at_first_try(watched, meanwhile) })
}

test "a change while the question is open refuses the closing once, even if it's undone"
    with test_tabs {
  meanwhile = each<Deeds>(
    [(:bo, :posts)],
    [(:cy, :joins)],
    [(:cy, :joins), (:cy, :leaves)],
    [(:bo, :resumes)],
    [(:bo, :leaves), (:bo, :joins), (:bo, :finishes)],
  )
  play(() => {
    expect not closes_at_first_try([(:bo, :finishes)], meanwhile)
  })
}

test "someone who finishes while the question is open doesn't refuse the closing" with test_tabs {
  play(() => { expect closes_at_first_try([], [(:bo, :finishes)]) })
}
