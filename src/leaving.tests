import tasks
import test_tabs { css }
import server/scenarios { becomes_true, wait }
import ./main { play }
import ./players
import ./puzzles
import ./results
import ./rounds
import ./scenes/accounts { joined }
import ./scenes/moves { Party, code_of, hand_in, join_round, new_party, posted_by, started_by }
import ./scenes/samples { corners_in_3, miss }
import ./scenes/tabs { listed_players }

with scenarios, test_tabs

test "those who leave stay on the list, and are otherwise outside the round" {
  play(() => {
    (ann, bo, cy) = (joined("ann"), joined("bo"), joined("cy"))
    round_id = started_by(ann)
    puzzle_id = posted_by(ann, round_id, steps: corners_in_3)
    join_round(bo, ann, round_id)
    hand_in(bo, puzzle_id, corners_in_3)
    bo.send(Server.players.set_done(round_id, true))
    bo.send(Server.players.leave(round_id))
    join_round(cy, ann, round_id)
    cy.send(Server.players.leave(round_id))

    tab = ann.open_tab("/")
    expect tab.is_visible("Hosted by ann · 1 player")
    tab.click("Friday folds")
    expect listed_players(tab) == ["ann", "Host", "bo", "Left", "cy", "Left"]
    [_, bos, cys] = ann.send(Server.rounds.show(round_id)).players else panic("three are listed")
    expect cys == rounds.ShownPlayer { ..bos, id: cys.id, name: "cy" }

    (real, made_up) =
      (bo.post_call(Server.rounds.show(round_id)), bo.post_call(Server.rounds.show("made-up")))
    expect real.status() == 404 and real.text_at("message") == made_up.text_at("message")

    tab.click("Close the round")
    expect tab.has_text(css("dialog"), "Nobody else is still playing.")
    tab.click("Close and reveal")
    expect listed_players(tab) == ["ann", "Host", "bo", "Left", "cy", "Left"]
    standings = ann.send(Server.results.final_standings(round_id))
    expect standings.map(it => "{it.place}. {it.name} {it.points}") == ["1. ann 3", "1. bo 3"]

    tab.click("Play again")
    tab.type("Round's name", "Rematch")
    tab.click("Start the round")
    expect tab.texts(css("h1")) == ["Rematch"] and listed_players(tab) == ["ann", "Host"]
  })
}

test "closing is refused once if a newcomer has come and gone since the host looked" {
  play(() => {
    (ann, di) = (joined("ann"), joined("di"))
    round_id = started_by(ann)
    tab = ann.open_tab("/rounds/{round_id}")
    tab.click("Close the round")
    join_round(di, ann, round_id)
    di.send(Server.players.leave(round_id))
    wait(each(0s, 5s))
    tab.click("Close and reveal")
    expect ann.send(Server.rounds.show(round_id)).is_open
    expect becomes_true(5s, () => listed_players(tab) == ["ann", "Host", "di", "Left"])

    tab.click("Close the round")
    tab.click("Close and reveal")
    expect tab.is_visible("Closed")
  })
}

test "someone who leaves a full round keeps their seat, until the host removes them" {
  set_time_limit(2m)
  play(() => {
    Party { ann, bo, round_id, .. } = new_party()
    (ed, old_link) = (joined("ed"), Server.players.join(code_of(ann, round_id)))
    for i in 3..30 { _ = joined("p{i}").send(old_link) }
    puzzle_id = posted_by(ann, round_id)
    hand_in(bo, puzzle_id, miss)
    bo.send(Server.players.leave(round_id))
    expect ed.send(old_link) fails e and e.message == "This round is full."

    _ = bo.send(old_link)
    expect bo.send(Server.puzzles.desk(puzzle_id)).puzzle.progress == :missed(2)
    tab = ann.open_tab("/rounds/{round_id}")
    expect listed_players(tab)[..4] == ["ann", "Host", "bo", "cy"] and not tab.is_visible("Left")

    bo.send(Server.players.leave(round_id))
    expect becomes_true(5s, () => tab.is_visible("Left"))
    tab.click("Remove bo")
    tab.click("Remove")
    expect listed_players(tab)[..3] == ["ann", "Host", "cy"] and tab.count(css(".players li")) == 29
    expect bo.send(old_link) fails e and e.kind is :not_found
    expect ed.send(old_link) fails e and e.kind is :not_found
    expect ed.send(Server.players.join(code_of(ann, round_id))) == round_id
  })
}

test "newcomers who race a leaver's return can't take that seat, or share the last one" {
  set_time_limit(2m)
  play(() => {
    Party { ann, bo, round_id, .. } = new_party()
    joining = Server.players.join(code_of(ann, round_id))
    for i in 3..29 { _ = joined("p{i}").send(joining) }
    bo.send(Server.players.leave(round_id))
    racers = [joined("di"), joined("ed"), bo]
    statuses =
      simulate(only: [], () => tasks.map_index(3, i => racers[i].post_call(joining).status()))
    expect statuses == [200, 409, 200] or statuses == [409, 200, 200]
  })
}
