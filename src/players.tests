// Joining a round, and saying that one is done.
import tasks
import test_tabs { css, open_tab }
import server/scenarios { becomes_true, wait }
import ./main { play }
import ./rounds
import ./scenes/accounts { join_by_form, joined }
import ./scenes/moves { Party, close, code_of, join_round, new_party, started_by }

with scenarios

test "a newcomer follows the host's link, makes an account and joins" with test_tabs {
  play(() => {
    zoe = joined("zoe")
    round_id = started_by(zoe)
    (hosts, code) = (zoe.open_tab("/rounds/{round_id}"), code_of(zoe, round_id))
    hosts.click("Copy the link")
    link = hosts.value("Invitation link")
    expect link.starts_with("http") and link.ends_with("/join/{code}") and hosts.copied() == link

    tab = open_tab("/join/{code}", browser: "bo's")
    join_by_form(tab, "bo")
    expect tab.is_visible("zoe invites you to")
    tab.click("Join the round")
    expect tab.texts(css(".players .name")) == ["zoe", "bo"]
    expect not tab.is_visible("Copy the link") and not tab.is_visible("Remove bo")
    expect becomes_true(5s, () => hosts.is_visible("Remove bo"))
  })
}

test "a wrong code finds nothing, and joining twice changes nothing" {
  play(() => {
    Party { ann, bo, round_id, .. } = new_party()
    expect joined("mal").send(Server.players.join(round_id)) fails e and e.kind is :not_found
    bo.send(Server.players.set_done(round_id, true))
    before = bo.send(Server.rounds.show(round_id))
    expect bo.send(Server.players.join(code_of(ann, round_id))) == round_id
    expect bo.send(Server.rounds.show(round_id)) == before and before.invitation is none
  })
}

test "a closed round's link leads its players to it, and lets nobody else in" with test_tabs {
  play(() => {
    (ann, bo, di) = (joined("Ann"), joined("Bo"), joined("Di"))
    round_id = started_by(ann)
    code = code_of(ann, round_id)
    join_round(bo, ann, round_id)
    close(ann, round_id)

    bos = bo.open_tab("/join/{code}")
    expect bos.is_visible("You're in this round.")
    bos.click("Go to the round")
    expect bos.address() == "/rounds/{round_id}" and bo.send(Server.players.join(code)) == round_id

    dis = di.open_tab("/join/{code}")
    expect dis.is_visible("This round has been closed. Ask Ann for the next one's link.")
    expect not dis.is_visible("Join the round")
  })
}

test "the host sees who says that they're done" with test_tabs {
  play(() => {
    Party { ann, bo, round_id, .. } = new_party()
    (hosts, tab) = (ann.open_tab("/rounds/{round_id}"), bo.open_tab("/rounds/{round_id}"))
    done = css(".players li:has(.success) .name")
    tab.click("I'm done with this round")
    expect becomes_true(5s, () => hosts.texts(done) == ["bo"])
    wait(1s)
    tab.click("I'm done with this round")
    expect becomes_true(5s, () => hosts.count(done) == 0)
  })
}
