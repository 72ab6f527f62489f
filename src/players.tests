// Joining a round, and saying that one is done.
import tasks
import test_tabs { css, open_tab }
import server/scenarios { becomes_true, wait }
import ./main { play }
import ./rounds
import ./scenes/accounts { join_by_form, joined }
import ./scenes/moves { Party, code_of, new_party, started_by }

with scenarios

test "a newcomer follows the host's link, makes an account and joins" with test_tabs {
  play(() => {
    zoe = joined("zoe")
    round_id = started_by(zoe)
    (hosts, code) = (zoe.open_tab("/rounds/{round_id}"), code_of(zoe, round_id))
    hosts.click("Copy the link")
    link = hosts.value("Invitation link")
    expect link.starts_with("http") and link.ends_with("/join/{code}") and hosts.copied() == link

    tab = open_tab("/join/{code}", browser: "bo's")
    join_by_form(tab, "bo")
    expect tab.is_visible("zoe invites you to")
    tab.click("Join the round")
    expect tab.texts(css(".players .name")) == ["zoe", "bo"]
    expect not tab.is_visible("Copy the link") and not tab.is_visible("Remove bo")
    expect becomes_true(5s, () => hosts.is_visible("Remove bo"))
  })
}

test "a wrong code finds nothing, and joining twice changes nothing" {
  play(() => {
    Party { ann, bo, round_id, .. } = new_party()
    expect joined("mal").send(Server.players.join(round_id)) fails e and e.kind is :not_found
    bo.send(Server.players.set_done(round_id, true))
    before = bo.send(Server.rounds.show(round_id))
    expect bo.send(Server.players.join(code_of(ann, round_id))) == round_id
    expect bo.send(Server.rounds.show(round_id)) == before and before.invitation is none
  })
}

test "the host sees who says that they're done" with test_tabs {
  play(() => {
    Party { ann, bo, round_id, .. } = new_party()
    (hosts, tab) = (ann.open_tab("/rounds/{round_id}"), bo.open_tab("/rounds/{round_id}"))
    done = css(".players li:has(.success) .name")
    tab.click("I'm done with this round")
    expect becomes_true(5s, () => hosts.texts(done) == ["bo"])
    wait(1s)
    tab.click("I'm done with this round")
    expect becomes_true(5s, () => hosts.count(done) == 0)
  })
}
