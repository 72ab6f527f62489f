import calls { Seen }
import tasks
import test_tabs { css }
import server/scenarios { wait }
import ../share/round_kind { RoundKind }
import ./attempts
import ./home
import ./main { play }
import ./players
import ./puzzles
import ./results
import ./rounds { Settings }
import ./scenes/accounts { joined }
import ./scenes/moves {
  Party, close, close_as_shown, code_of, final_points, hand_in, join_round, new_party, played_again,
  player_id, posted_by, started_by,
}
import ./scenes/samples { corners_in_3 }
import ./scenes/tabs { kind_button }

with scenarios

test "the host is told who is still playing, and closes the round" with test_tabs {
  play(() => {
    Party { ann, bo, round_id, .. } = new_party()
    bo.send(Server.players.set_done(round_id, true))
    tab = ann.open_tab("/rounds/{round_id}")
    tab.click("Close the round")
    expect tab.has_text(css("dialog"), "Still playing: cy.")
    tab.click("Close and reveal")
    expect tab.is_visible("Closed")
    for label in ["Close the round", "Set a puzzle", "Copy the link", "Remove bo"] {
      expect not tab.is_visible(label)
    }
  })
}

test "a host who watched everything happen closes the round at the first try" with test_tabs {
  play(() => {
    (ann, bo, cy) = (joined("Ann"), joined("Bo"), joined("Cy"))
    round_id = started_by(ann)
    tab = ann.open_tab("/rounds/{round_id}")
    join_round(bo, ann, round_id)
    _ = posted_by(bo, round_id, steps: corners_in_3)
    bo.send(Server.players.set_done(round_id, true))
    join_round(cy, ann, round_id)
    cy.send(Server.players.leave(round_id))
    wait(each(3s, 1m))
    expect tab.texts(css(".players .badge")) == ["Host", "Done", "Left"]
    tab.click("Close the round")
    expect tab.has_text(css("dialog"), "Nobody else is still playing.")
    tab.click("Close and reveal")
    expect tab.is_visible("Closed")
    expect final_points(ann, round_id) == ["Bo 3", "Ann 0"]
  })
}

test "only the host can close a round" with test_tabs {
  play(() => {
    Party { bo, round_id, .. } = new_party()
    expect not bo.open_tab("/rounds/{round_id}").is_visible("Close the round")
    expect close(bo, round_id) fails e and e.message == "Only the host can do that."
  })
}

test "a round isn't closed over a puzzle or a player that the host hasn't seen" {
  play(() => {
    Party { ann, bo, round_id, .. } = new_party()
    shown = ann.send(Server.rounds.show(round_id))
    if each(true, false) {
      _ = posted_by(bo, round_id)
    } else {
      join_round(joined("di"), ann, round_id)
    }

    expect close_as_shown(ann, shown) fails e and e.code == "changed_elsewhere"
    close(ann, round_id)
  })
}

test "nor over a newcomer who has taken another's seat, even if they say that they're done" {
  play(() => {
    Party { ann, bo, round_id, .. } = new_party()
    (di, shown) = (joined("di"), ann.send(Server.rounds.show(round_id)))
    bo.send(Server.players.leave(round_id))
    join_round(di, ann, round_id)
    di.send(Server.players.set_done(round_id, each(false, true)))
    expect close_as_shown(ann, shown) fails e and e.code == "changed_elsewhere"
  })
}

test "nor over a player who is no longer done, until the host has been told" with test_tabs {
  play(() => {
    Party { ann, bo, cy, round_id } = new_party()
    bo.send(Server.players.set_done(round_id, true))
    cy.send(Server.players.set_done(round_id, true))
    tab = ann.open_tab("/rounds/{round_id}")
    tab.click("Close the round")
    expect tab.has_text(css("dialog"), "Nobody else is still playing.")
    bo.send(Server.players.set_done(round_id, false))
    wait(5s)
    tab.click("Close and reveal")
    expect bo.send(Server.rounds.show(round_id)).is_open

    tab.click("Close the round")
    expect tab.has_text(css("dialog"), "Still playing: bo.")

    // Someone who finishes meanwhile is no reason to ask again.
    bo.send(Server.players.set_done(round_id, true))
    wait(5s)
    tab.click("Close and reveal")
    expect tab.is_visible("Closed")
  })
}

test "a closed round refuses every change, and says why" {
  play(() => {
    Party { ann, bo, round_id, .. } = new_party()
    (id, code) = (posted_by(ann, round_id), code_of(ann, round_id))
    close(ann, round_id)
    why = "This round has been closed."
    expect hand_in(bo, id, corners_in_3) fails e and e.message == why
    expect posted_by(bo, round_id) fails e and e.message == why
    expect joined("di").send(Server.players.join(code)) fails e and e.message == why
    expect bo.send(Server.players.leave(round_id)) fails e and e.message == why
    expect bo.send(Server.players.set_done(round_id, true)) fails e and e.message == why
    expect ann.send(Server.players.remove(round_id, player_id(bo, round_id))) fails e
      and e.message == why
    expect close(ann, round_id) fails e and e.message == why
  })
}

test "an attempt that's still on its way when the round closes is refused" with test_tabs {
  play(() => {
    Party { ann, bo, round_id, .. } = new_party()
    id = posted_by(ann, round_id)
    tab = bo.open_tab("/puzzles/{id}")
    tab.click("Punch column 1, row 1")
    tab.set_network(:late_request(1s))
    tab.click("Unfold it")
    close(ann, round_id)
    wait(5s)
    expect tab.has_text(css("body"), "This round has been closed.")
    expect bo.send(Server.puzzles.desk(id)).own_methods.is_empty()
  })
}

test "attempts that race the closing are revealed just if they were accepted" {
  set_time_limit(2m)
  play(() => {
    Party { ann, bo, cy, round_id } = new_party()
    id = posted_by(ann, round_id)
    shown = ann.send(Server.rounds.show(round_id))
    closing = Server.rounds.close(Seen.of(shown.lineup), shown.done_ids)
    attempting = Server.attempts.make(id, corners_in_3)
    replies = simulate(only: [], () => tasks.map_index(3, i => match i {
      0 => bo.post_call(attempting)
      1 => ann.post_call(closing)
      else => cy.post_call(attempting)
    }))

    authors = ann.send(Server.results.methods(id)).map(it => it.author)
    expect authors.has("ann")
    expect replies[0].status() == if authors.has("bo") { 200 } else { 403 }
    expect replies[2].status() == if authors.has("cy") { 200 } else { 403 }
  })
}

test "the host plays again with the same players and no puzzles" with test_tabs {
  play(() => {
    Party { ann, bo, round_id, .. } = new_party()
    _ = posted_by(ann, round_id)
    bo.send(Server.players.set_done(round_id, true))
    close(ann, round_id)
    hosts = ann.open_tab("/rounds/{round_id}")
    hosts.click("Play again")
    hosts.type("Round's name", "Rematch")
    hosts.click("Start the round")

    tab = bo.open_tab("/rounds/{round_id}")
    tab.click("Go to the next round")
    expect tab.texts(css("h1")) == ["Rematch"] and tab.address() == hosts.address()
    expect tab.texts(css(".players .name")) == ["ann", "bo", "cy"]
    expect tab.is_visible("Nobody has set one yet.") and not tab.is_visible("Done")
  })
}

test "playing again starts on the closed round's kind, and can change it for the next round alone"
    with test_tabs {
  play(() => {
    (first, next) =
      (each(RoundKind.classic, RoundKind.challenge), each(RoundKind.classic, RoundKind.challenge))
    Party { ann, bo, round_id, .. } = new_party(kind: first)
    close(ann, round_id)
    tab = ann.open_tab("/rounds/{round_id}")
    tab.click("Play again")
    expect tab.is_checked(kind_button(first))
    if next != first { tab.click(kind_button(next)) }
    tab.type("Round's name", "Rematch")
    tab.click("Start the round")
    expect tab.texts(css(".kind")) == ["{next.label} round"]
    expect bo.send(Server.home.my_rounds()).map(it => it.kind) == [next, first]
  })
}

test "only the host starts a next round, after closing, and just once" {
  play(() => {
    Party { ann, bo, round_id, .. } = new_party()
    again = Server.rounds.start_next(round_id, Settings { title: "Rematch", attempt_limit: 2 })
    expect ann.send(again) fails e and e.message == "Close this round first."
    close(ann, round_id)
    expect not bo.send(Server.rounds.show(round_id)).may_start_next
    expect bo.send(again) fails e and e.message == "Only the host can do that."
    bo.send(Server.players.leave(ann.send(again)))
    expect ann.send(again) fails e and e.message == "The next round has already been started."
    expect bo.send(Server.rounds.show(round_id)).next_id is none
  })
}

test "a host can't pile up rounds on someone who joined just one" {
  play(() => {
    Party { ann, bo, round_id, .. } = new_party()
    var latest = round_id
    for _ in 0..5 {
      close(ann, latest)
      latest = played_again(ann, latest)
    }

    expect bo.send(Server.home.my_rounds()).size == 2
    expect ann.send(Server.home.my_rounds()).size == 6
  })
}

test "opening a round's link again doesn't keep one's seat in the next, nor does a done that's undone" {
  play(() => {
    Party { ann, bo, cy, round_id: first } = new_party()
    close(ann, first)
    second = played_again(ann, first)
    join_round(cy, ann, second)
    for is_done in [true, false] { bo.send(Server.players.set_done(second, is_done)) }
    close(ann, second)
    third = played_again(ann, second)
    expect ann.send(Server.rounds.show(third)).players.map(it => it.name) == ["ann"]
  })
}

type Deed = attempt | post | say_done | join_again

test "doing anything in a round keeps one's seat in the next, and sitting it out doesn't" {
  play(() => {
    Party { ann, bo, round_id: first, .. } = new_party()
    close(ann, first)
    second = played_again(ann, first)
    match each(Deed.attempt, Deed.post, Deed.say_done, Deed.join_again) {
      :attempt => hand_in(bo, posted_by(ann, second), corners_in_3)
      :post => _ = posted_by(bo, second)
      :say_done => bo.send(Server.players.set_done(second, true))
      :join_again => {
        bo.send(Server.players.leave(second))
        join_round(bo, ann, second)
      }
    }

    close(ann, second)
    third = played_again(ann, second)
    expect ann.send(Server.rounds.show(third)).players.map(it => it.name) == ["ann", "bo"]
  })
}
