// How a round's screen gets its running score back after an outage.
import test_tabs { BrowserTab, css }
import server/scenarios { becomes_true, kill, main_host, start, wait }
import ./main { play }
import ./people
import ./scenes/accounts { signed_in }
import ./scenes/moves { close, player_id }
import ./scenes/tabs { shown_score }
import ./scenes/weeks { week_2 }

with scenarios, test_tabs

fn has_complaint(tab: BrowserTab) -> Bool {
  tab.has_text(css("body"), "can't be reached") or tab.is_visible("Dismiss")
}

test "the running score comes back by itself for someone who pressed Back while offline" {
  set_time_limit(2m)
  play(() => {
    (_, bo, second) = week_2()
    tab = bo.open_tab("/rounds/{second}")
    tab.click("Corners")
    tab.set_network(:offline)
    wait(1s)
    tab.back()
    wait(each(5s, 10m))
    tab.set_network(:ok)
    table: List<Text> = ["After 1 round, since Week 1", "1 Ann 3", "2 Bo 0"]
    expect becomes_true(1m, () => shown_score(tab) == table and not has_complaint(tab))
  })
}

test "the running score comes back for someone whose requests for it were lost as the round closed" {
  play(() => {
    (ann, bo, second) = week_2()
    tab = bo.open_tab("/rounds/{second}")
    tab.set_network(:lost_request(1000), only: "running_score")
    close(ann, second)
    wait(5s)
    tab.set_network(:ok)
    table: List<Text> = ["After 2 rounds, since Week 1", "1 Ann 6", "2 Bo 0"]
    expect becomes_true(1m, () => shown_score(tab) == table and not has_complaint(tab))
  })
}

type Outage = offline | score_is_lost | server_is_down | server_is_frozen
type Seconds = Int where 1 <= it <= 200

// What has the round's screen ask for its score while the outage lasts.
type Occasion = back | closing | closing_and_back

// Once an outage is over, Bo's screen has to be just what a reload would show him.
fn expect_recovery(outage: Outage, length: Duration, occasion: Occasion) {
  (ann, bo, second) = week_2()
  tab = bo.open_tab("/rounds/{second}")
  if occasion is not :closing { tab.click("Corners") }
  if outage is :offline { tab.set_network(:offline) }
  if outage is :score_is_lost { tab.set_network(:lost_request(1000), only: "running_score") }
  if occasion is not :back { close(ann, second) }
  if outage is :server_is_down { kill() }
  if outage is :server_is_frozen { main_host().pause(length) }
  if occasion is not :closing { tab.back() }
  wait(length)
  if outage is :server_is_down { start([]) }
  tab.set_network(:ok)
  wait(1m)
  recovered = tab.screen()
  tab.reload()
  expect tab.is_visible("Running score") and recovered == tab.screen()
}

test "a minute after any outage, a round's screen is as a reload would leave it" (
  outage: Outage,
  length: Seconds,
  occasion: Occasion,
) {
  set_time_limit(5m)
  play(() => expect_recovery(outage, 1s * length, occasion))
}

test "a round's screen recovers from each kind of outage, short or long" {
  set_time_limit(5m)
  outage =
    each(Outage.offline, Outage.score_is_lost, Outage.server_is_down, Outage.server_is_frozen)
  play(() => expect_recovery(outage, each(10s, 2m), :back))
}

test "the running score comes back for someone whose session ended meanwhile, once they sign in" {
  play(() => {
    (_, bo, second) = week_2()
    (admin, id, tab) = (signed_in("admin"), player_id(bo, second), bo.open_tab("/rounds/{second}"))
    tab.click("Corners")
    tab.set_network(:offline)
    tab.back()
    for is_disabled in [true, false] { admin.send(Server.people.set_disabled(id, is_disabled)) }
    wait(10s)
    tab.set_network(:ok)
    expect becomes_true(1m, () => tab.is_visible("Your session has ended."))
    wait(1m)
    tab.type("Email", "bo@example.com")
    tab.type("Password", "a-password")
    tab.click("Sign in")
    expect becomes_true(1m, () => tab.is_visible("Running score") and not has_complaint(tab))
  })
}
