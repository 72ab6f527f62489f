import test_tabs { css }
import server/scenarios { anonymous, kill }
import ./main { play }
import ./scenes/accounts { joined, signed_in }
import ./scenes/moves { started_by }

with scenarios

test "a round's card and screen name its kind, even after a restart" with test_tabs {
  play(() => {
    ann = joined("ann")
    _ = (started_by(ann, "Old way"), started_by(ann, "New way", kind: :challenge))
    kill()
    scenarios.start([])
    tab = ann.open_tab("/")
    expect tab.texts(css(".tile .kind")) == ["Challenge round", "Classic round"]
    (title, kind) = each(("Old way", "Classic round"), ("New way", "Challenge round"))
    tab.click(title)
    expect tab.texts(css(".kind")) == [kind]
  })
}

test "nobody outside a round can look at it, even an admin" {
  play(() => {
    looking = Server.rounds.show(started_by(joined("ann")))
    expect joined("mal").send(looking) fails e and e.kind is :not_found
    expect signed_in("admin").send(looking) fails e and e.kind is :not_found
    expect anonymous().send(looking) fails e and e.kind is :signed_out
  })
}
