import test_tabs { css }
import server/scenarios { anonymous, kill }
import ./main { play }
import ./scenes/accounts { joined, signed_in }
import ./scenes/moves { started_by }
import ./scenes/tabs { kind_button }

with scenarios

test "a host starts a round, once its settings make sense" with test_tabs {
  play(() => {
    tab = joined("ann").open_tab("/")
    expect tab.is_visible("No round is open")
    tab.click("Host a round")
    tab.type("Round's name", "Friday folds")
    tab.type("Attempts at each puzzle", "11")
    tab.click("Start the round")
    expect tab.is_visible("Allow from 1 to 10 attempts.")
    tab.type("Attempts at each puzzle", "5")
    tab.click("Start the round")
    expect tab.texts(css("h1")) == ["Friday folds"]
    expect tab.is_visible("Hosted by ann · 5 attempts at each puzzle")
    expect tab.texts(css(".players .name")) == ["ann"]
  })
}

test "the form explains both kinds, and starts on Challenge each time" with test_tabs {
  play(() => {
    tab = joined("ann").open_tab("/")
    tab.click("Host a round")
    expect tab.texts(css("dialog label:has([name=kind]) small")).size == 2
    tab.click(kind_button(:classic))
    tab.click("Cancel")

    tab.click("Host a round")
    expect tab.is_checked(kind_button(:challenge))
    kind = each(RoundKind.classic, RoundKind.challenge)
    if kind is :classic { tab.click(kind_button(kind)) }
    tab.type("Round's name", "Friday folds")
    tab.click("Start the round")
    expect tab.texts(css(".kind")) == ["{kind.label} round"]
  })
}

test "the first screen lists only one's own rounds, newest first" with test_tabs {
  play(() => {
    (ann, bo) = (joined("ann"), joined("bo"))
    _ = (started_by(ann, "First"), started_by(bo, "Bo's"), started_by(ann, "Second"))
    expect ann.open_tab("/").texts(css(".tile h3")) == ["Second", "First"]
  })
}

test "a round's card and screen name its kind, even after a restart" with test_tabs {
  play(() => {
    ann = joined("ann")
    _ = (started_by(ann, "Old way"), started_by(ann, "New way", kind: :challenge))
    kill()
    scenarios.start([])
    tab = ann.open_tab("/")
    expect tab.texts(css(".tile .kind")) == ["Challenge round", "Classic round"]
    (title, kind) = each(("Old way", "Classic round"), ("New way", "Challenge round"))
    tab.click(title)
    expect tab.texts(css(".kind")) == [kind]
  })
}

test "nobody outside a round can look at it, even an admin" {
  play(() => {
    looking = Server.rounds.show(started_by(joined("ann")))
    expect joined("mal").send(looking) fails e and e.kind is :not_found
    expect signed_in("admin").send(looking) fails e and e.kind is :not_found
    expect anonymous().send(looking) fails e and e.kind is :signed_out
  })
}
