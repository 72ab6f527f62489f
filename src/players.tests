import tasks
import test_tabs { css, open_tab }
import server/scenarios { becomes_true, wait }
import ./main { play }
import ./rounds
import ./scenes/accounts { join_by_form, joined }
import ./scenes/moves { Party, code_of, new_party, player_id, started_by }

with scenarios

test "a newcomer follows the host's link, makes an account and joins" with test_tabs {
  play(() => {
    zoe = joined("zoe")
    round_id = started_by(zoe)
    (hosts, code) = (zoe.open_tab("/rounds/{round_id}"), code_of(zoe, round_id))
    hosts.click("Copy the link")
    link = hosts.value("Invitation link")
    expect link.starts_with("http") and link.ends_with("/join/{code}") and hosts.copied() == link

    tab = open_tab("/join/{code}", browser: "bo's")
    join_by_form(tab, "bo")
    expect tab.is_visible("zoe invites you to")
    tab.click("Join the round")
    expect tab.texts(css(".players .name")) == ["zoe", "bo"]
    expect not tab.is_visible("Copy the link") and not tab.is_visible("Remove bo")
    expect becomes_true(5s, () => hosts.is_visible("Remove bo"))
  })
}

test "a wrong code finds nothing, and joining twice changes nothing" {
  play(() => {
    Party { ann, bo, round_id, .. } = new_party()
    expect joined("mal").send(Server.players.join(round_id)) fails e and e.kind is :not_found
    bo.send(Server.players.set_done(round_id, true))
    before = bo.send(Server.rounds.show(round_id))
    expect bo.send(Server.players.join(code_of(ann, round_id))) == round_id
    expect bo.send(Server.rounds.show(round_id)) == before and before.invitation is none
  })
}

test "the host sees who says that they're done" with test_tabs {
  play(() => {
    Party { ann, bo, round_id, .. } = new_party()
    (hosts, tab) = (ann.open_tab("/rounds/{round_id}"), bo.open_tab("/rounds/{round_id}"))
    done = css(".players li:has(.success) .name")
    tab.click("I'm done with this round")
    expect becomes_true(5s, () => hosts.texts(done) == ["bo"])
    wait(1s)
    tab.click("I'm done with this round")
    expect becomes_true(5s, () => hosts.count(done) == 0)
  })
}

test "a player who is removed loses the round, and their link stops working" with test_tabs {
  play(() => {
    Party { ann, bo, round_id, .. } = new_party()
    (tab, old_code) = (ann.open_tab("/rounds/{round_id}"), code_of(ann, round_id))
    tab.click("Remove bo")
    tab.click("Remove")
    expect tab.texts(css(".players .name")) == ["ann", "cy"]
    expect bo.send(Server.rounds.show(round_id)) fails e and e.kind is :not_found
    expect bo.send(Server.players.set_done(round_id, true)) fails e and e.kind is :not_found
    expect bo.send(Server.players.join(old_code)) fails e and e.message.contains("Ask the host")
  })
}

test "a player can't dodge their removal by leaving first" with test_tabs {
  play(() => {
    Party { ann, bo, round_id, .. } = new_party()
    (tab, old_code) = (ann.open_tab("/rounds/{round_id}"), code_of(ann, round_id))
    tab.click("Remove bo")
    bo.send(Server.players.leave(round_id))
    wait(each(0s, 5s))
    tab.click("Remove")
    expect tab.count(css("dialog")) == 0
    expect bo.send(Server.players.join(old_code)) fails e and e.kind is :not_found
  })
}

test "the host can shut out someone who comes and goes, without removing them" with test_tabs {
  play(() => {
    Party { ann, round_id, .. } = new_party()
    (mal, old_code) = (joined("mal"), code_of(ann, round_id))
    mal.send(Server.players.leave(mal.send(Server.players.join(old_code))))
    tab = ann.open_tab("/rounds/{round_id}")
    tab.click("Replace the link")
    tab.click("Replace")
    expect mal.send(Server.players.join(old_code)) fails e and e.kind is :not_found
    expect tab.value("Invitation link").ends_with("/join/{code_of(ann, round_id)}")
    expect tab.texts(css(".players .name")) == ["ann", "bo", "cy", "mal"]
  })
}

test "a player leaves, and goes back to their rounds" with test_tabs {
  play(() => {
    Party { bo, round_id, .. } = new_party()
    tab = bo.open_tab("/rounds/{round_id}")
    tab.click("Leave this round")
    tab.click("Leave")
    expect tab.address() == "/" and tab.is_visible("No round is open")
  })
}

test "only the host removes a player, and the host has to stay" {
  play(() => {
    Party { ann, bo, cy, round_id } = new_party()
    expect bo.send(Server.players.remove(round_id, player_id(cy, round_id))) fails e
      and e.message == "Only the host can do that."
    expect ann.send(Server.players.remove(round_id, player_id(ann, round_id))) fails e
      and e.kind is :forbidden
    expect ann.send(Server.players.leave(round_id)) fails e and e.kind is :forbidden
  })
}

test "a player who races their own removal with the old link ends up outside" {
  set_time_limit(2m)
  play(() => {
    Party { ann, bo, round_id, .. } = new_party()
    joining = Server.players.join(code_of(ann, round_id))
    removing = Server.players.remove(round_id, player_id(bo, round_id))
    replies = simulate(only: [], () => {
      tasks.map_index(3, i => if i == 1 { ann.post_call(removing) } else { bo.post_call(joining) })
    })

    expect replies[1].status() == 200 and replies.all(reply => reply.status() is 200 | 404)
    expect bo.send(Server.rounds.show(round_id)) fails e and e.kind is :not_found
  })
}
