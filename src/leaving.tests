// Leaving a round, and being removed from one.
import tasks
import test_tabs { css }
import server/scenarios { becomes_true, wait }
import ./main { play }
import ./players
import ./puzzles
import ./results
import ./rounds
import ./scenes/accounts { joined }
import ./scenes/moves {
  Party, close, code_of, hand_in, join_round, new_party, player_id, posted_by, started_by,
}
import ./scenes/samples { corners_in_3, miss }
import ./scenes/tabs { listed_players }

with scenarios

test "a player leaves, and goes back to their rounds" with test_tabs {
  play(() => {
    Party { bo, round_id, .. } = new_party()
    tab = bo.open_tab("/rounds/{round_id}")
    tab.click("Leave this round")
    tab.click("Leave")
    expect tab.address() == "/" and tab.is_visible("No round is open")
  })
}

test "those who leave stay on the list, and are otherwise outside the round" with test_tabs {
  play(() => {
    (ann, bo, cy) = (joined("ann"), joined("bo"), joined("cy"))
    round_id = started_by(ann)
    puzzle_id = posted_by(ann, round_id, steps: corners_in_3)
    join_round(bo, ann, round_id)
    hand_in(bo, puzzle_id, corners_in_3)
    bo.send(Server.players.set_done(round_id, true))
    bo.send(Server.players.leave(round_id))
    join_round(cy, ann, round_id)
    cy.send(Server.players.leave(round_id))

    tab = ann.open_tab("/")
    expect tab.is_visible("Hosted by ann · 1 player")
    tab.click("Friday folds")
    expect listed_players(tab) == ["ann", "Host", "bo", "Left", "cy", "Left"]
    [_, bos, cys] = ann.send(Server.rounds.show(round_id)).players else panic("three are listed")
    expect cys == rounds.ShownPlayer { ..bos, id: cys.id, name: "cy" }

    (real, made_up) =
      (bo.post_call(Server.rounds.show(round_id)), bo.post_call(Server.rounds.show("made-up")))
    expect real.status() == 404 and real.text_at("message") == made_up.text_at("message")

    tab.click("Close the round")
    expect tab.has_text(css("dialog"), "Nobody else is still playing.")
    tab.click("Close and reveal")
    expect listed_players(tab) == ["ann", "Host", "bo", "Left", "cy", "Left"]
    standings = ann.send(Server.results.final_standings(round_id))
    expect standings.map(it => "{it.place}. {it.name} {it.points}") == ["1. ann 3", "1. bo 3"]

    tab.click("Play again")
    tab.type("Round's name", "Rematch")
    tab.click("Start the round")
    expect tab.texts(css("h1")) == ["Rematch"] and listed_players(tab) == ["ann", "Host"]
  })
}

test "someone who leaves a full round keeps their seat, until the host removes them"
    with test_tabs {
  set_time_limit(2m)
  play(() => {
    Party { ann, bo, round_id, .. } = new_party()
    (ed, old_link) = (joined("ed"), Server.players.join(code_of(ann, round_id)))
    for i in 3..30 { _ = joined("p{i}").send(old_link) }
    puzzle_id = posted_by(ann, round_id)
    hand_in(bo, puzzle_id, miss)
    bo.send(Server.players.leave(round_id))
    expect ed.send(old_link) fails e and e.message == "This round is full."

    _ = bo.send(old_link)
    expect bo.send(Server.puzzles.desk(puzzle_id)).puzzle.progress == :missed(2)
    tab = ann.open_tab("/rounds/{round_id}")
    expect listed_players(tab)[..4] == ["ann", "Host", "bo", "cy"] and not tab.is_visible("Left")

    bo.send(Server.players.leave(round_id))
    expect becomes_true(5s, () => tab.is_visible("Left"))
    tab.click("Remove bo")
    tab.click("Remove")
    expect listed_players(tab)[..3] == ["ann", "Host", "cy"] and tab.count(css(".players li")) == 29
    expect bo.send(old_link) fails e and e.kind is :not_found
    expect ed.send(old_link) fails e and e.kind is :not_found
    expect ed.send(Server.players.join(code_of(ann, round_id))) == round_id
  })
}

test "newcomers who race a leaver's return can't take that seat, or share the last one" {
  set_time_limit(2m)
  play(() => {
    Party { ann, bo, round_id, .. } = new_party()
    joining = Server.players.join(code_of(ann, round_id))
    for i in 3..29 { _ = joined("p{i}").send(joining) }
    bo.send(Server.players.leave(round_id))
    racers = [joined("di"), joined("ed"), bo]
    statuses =
      simulate(only: [], () => tasks.map_index(3, i => racers[i].post_call(joining).status()))
    expect statuses == [200, 409, 200] or statuses == [409, 200, 200]
  })
}

// ## Removal

test "a player who is removed loses the round, and their link stops working" with test_tabs {
  play(() => {
    Party { ann, bo, round_id, .. } = new_party()
    (tab, old_code) = (ann.open_tab("/rounds/{round_id}"), code_of(ann, round_id))
    tab.click("Remove bo")
    tab.click("Remove")
    expect tab.texts(css(".players .name")) == ["ann", "cy"]
    expect bo.send(Server.rounds.show(round_id)) fails e and e.kind is :not_found
    expect bo.send(Server.players.set_done(round_id, true)) fails e and e.kind is :not_found
    expect bo.send(Server.players.join(old_code)) fails e and e.message.contains("Ask the host")
  })
}

test "a player can't dodge their removal by leaving first" with test_tabs {
  play(() => {
    Party { ann, bo, round_id, .. } = new_party()
    (tab, old_code) = (ann.open_tab("/rounds/{round_id}"), code_of(ann, round_id))
    tab.click("Remove bo")
    bo.send(Server.players.leave(round_id))
    wait(each(0s, 5s))
    tab.click("Remove")
    expect tab.count(css("dialog")) == 0
    expect bo.send(Server.players.join(old_code)) fails e and e.kind is :not_found
  })
}

test "the host can shut out someone who comes and goes, without removing them" with test_tabs {
  play(() => {
    Party { ann, round_id, .. } = new_party()
    (mal, old_code) = (joined("mal"), code_of(ann, round_id))
    mal.send(Server.players.leave(mal.send(Server.players.join(old_code))))
    tab = ann.open_tab("/rounds/{round_id}")
    tab.click("Replace the link")
    tab.click("Replace")
    expect mal.send(Server.players.join(old_code)) fails e and e.kind is :not_found
    expect tab.value("Invitation link").ends_with("/join/{code_of(ann, round_id)}")
    expect tab.texts(css(".players .name")) == ["ann", "bo", "cy", "mal"]
  })
}

test "only the host removes a player, and the host has to stay" {
  play(() => {
    Party { ann, bo, cy, round_id } = new_party()
    expect bo.send(Server.players.remove(round_id, player_id(cy, round_id))) fails e
      and e.message == "Only the host can do that."
    expect ann.send(Server.players.remove(round_id, player_id(ann, round_id))) fails e
      and e.kind is :forbidden
    expect ann.send(Server.players.leave(round_id)) fails e and e.kind is :forbidden
  })
}

test "a host can neither leave nor be removed, and each refusal says why" {
  play(() => {
    Party { ann, bo, round_id, .. } = new_party()
    leaving = Server.players.leave(round_id)
    removing = Server.players.remove(round_id, player_id(ann, round_id))
    code = code_of(ann, round_id)
    expect ann.send(leaving) fails e and e.message == "A host can't leave their own round."
    expect ann.send(removing) fails e and e.message == "A host can't leave their own round."
    expect bo.send(removing) fails e and e.message == "Only the host can do that."
    expect code_of(ann, round_id) == code

    close(ann, round_id)
    expect ann.send(leaving) fails e and e.message == "This round has been closed."
    expect ann.send(removing) fails e and e.message == "This round has been closed."
    expect bo.send(removing) fails e and e.message == "Only the host can do that."
  })
}

test "a player who races their own removal with the old link ends up outside" {
  set_time_limit(2m)
  play(() => {
    Party { ann, bo, round_id, .. } = new_party()
    joining = Server.players.join(code_of(ann, round_id))
    removing = Server.players.remove(round_id, player_id(bo, round_id))
    replies = simulate(only: [], () => {
      tasks.map_index(3, i => if i == 1 { ann.post_call(removing) } else { bo.post_call(joining) })
    })

    expect replies[1].status() == 200 and replies.all(reply => reply.status() is 200 | 404)
    expect bo.send(Server.rounds.show(round_id)) fails e and e.kind is :not_found
  })
}
