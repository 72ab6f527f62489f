import json
import test_tabs { BrowserTab, css, open_tab }
import server/scenarios { Reply, anonymous }
import ./main { play }
import ./scenes/accounts { joined, joined_as, signed_in }
import ./scenes/moves { close, code_of, hand_in, join_round, posted_by, started_by }
import ./scenes/samples { corners_in_3 }

with scenarios

const unreadable = "Enter a name with at least one visible character."
const has_control = "A name can't have a line break, a tab or another control character."

// Gives `name` to each export that takes one, and returns the replies, each with the name's field.
// These are sent as JSON, since a typed call couldn't carry a bad name.
fn replies_to(name: Str) -> List<(Reply, Text)> {
  ann = joined("ann")
  (closed_id, open_id) = (started_by(ann), started_by(ann))
  close(ann, closed_id)
  settings = json.fill_raw(`{"title": ?, "attempt_limit": 3}`, name)
  design = json.fill_raw(`{"size": 4, "color": "sky", "steps": [{"punch": [0, ?]}]}`, 0)
  starting = json.fill(`{"settings": ?}`, settings)
  playing_again = json.fill(`{"previous_id": ?, "settings": ?}`, closed_id, settings)
  posting = json.fill(`{"round_id": ?, "design": ?, "title": ?}`, open_id, design, name)
  joining = json.fill(`{"name": ?, "email": "bo@example.com", "password": "a-password"}`, name)
  inviting = json.fill(`{"name": ?, "email": "cy@example.com", "role": "member"}`, name)
  [
    (ann.post("/_calls/rounds/start", starting), "settings.title"),
    (ann.post("/_calls/rounds/start_next", playing_again), "settings.title"),
    (ann.post("/_calls/puzzles/post", posting), "title"),
    (anonymous().post("/_calls/account/join", joining), "name"),
    (signed_in("admin").post("/_calls/people/invite", inviting), "name"),
  ]
}

fn expect_refused(name: Str, why: Str) {
  for (reply, field) in replies_to(name) {
    expect reply.status() == 400 and reply.text_at("field") == field and reply.contains(why)
  }
}

test "a name that shows as nothing is refused" {
  name = each("\u{3164}", "\u{ffa0}", "\u{2800}", "\u{115f}\u{1160}", "\u{200d}\u{fe0f}")
  play(() => expect_refused(name, unreadable))
}

test "a name with a control character is refused" {
  name = each("a\nb", "a\u{0}b")
  play(() => expect_refused(name, has_control))
}

test "a name in any script, or of emoji, is accepted" {
  name = each("Zoë", "눈송이", "\u{2744}\u{fe0f}", "\u{1f469}\u{200d}\u{1f469}\u{200d}\u{1f467}")
  play(() => {
    for (reply, _) in replies_to(name) { expect reply.status() == 200 }
  })
}

test "each form says what's wrong beside the name" with test_tabs {
  (name, why) = each(("\u{3164}", unreadable), ("a\tb", has_control))
  play(() => {
    ann = joined("ann")
    hosting = ann.open_tab("/")
    hosting.click("Host a round")
    hosting.type("Round's name", name)
    hosting.click("Start the round")

    setting = ann.open_tab("/rounds/{started_by(ann)}/set")
    setting.click("Punch column 1, row 1")
    setting.type("Puzzle's name", name)
    setting.click("Send to the round")

    joining = open_tab("/", browser: "bo's")
    joining.click("Create an account")
    joining.type("Email", "bo@example.com")
    joining.type("Name", name)
    joining.type("Password", "a-password")
    joining.click("Join")

    inviting = signed_in("admin").open_tab("/people")
    inviting.type("Their name", name)
    inviting.type("Their email", "cy@example.com")
    inviting.click("Invite")

    beside_name = css("label:has([name=title], [name=name]) + .field-error")
    for tab in [hosting, setting, joining, inviting] { expect tab.texts(beside_name) == [why] }
  })
}

fn expect_fit_on_phone(tab: BrowserTab, box: Str, words: Str) {
  tab.resize(390, 800)
  expect tab.has_text(css(box), words)
  expect not tab.overflows_horizontally(css("html")) and not tab.overflows_horizontally(css(box))
}

test "the longest names wrap on a phone, in a revealed puzzle and a closed round's invitation"
    with test_tabs {
  play(() => {
    (name, title) = ("W".repeat(100), "W".repeat(60))
    (host, bo) = (joined_as(name, "host"), joined("Bo"))
    round_id = started_by(host, title, kind: :challenge)
    id = posted_by(host, round_id, steps: corners_in_3, title: title, allowance: 1)
    code = code_of(host, round_id)
    join_round(bo, host, round_id)
    hand_in(bo, id, corners_in_3)
    close(host, round_id)
    expect_fit_on_phone(
      bo.open_tab("/puzzles/{id}"),
      ".turnout",
      "1 tried · 1 matched · {name} got",
    )
    expect_fit_on_phone(joined("Cy").open_tab("/join/{code}"), ".invitation", "Ask {name} for")
  })
}
