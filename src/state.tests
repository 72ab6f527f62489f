// These tests break each rule in rules.stet on purpose. The mutations never do, so nothing else
// would notice if a rule were weakened or removed. Each names the rule that has to refuse its
// edits, or else one rule could cover for another.
import ../share/method { Step }

fn round_by(host_id: Str, invitation: Str) -> Round {
  Round { title: "Friday", host_id, attempt_limit: 2, invitation, started_at: Moment.epoch() }
}

// Ann hosts the rounds "open" and "closed", Bo and Cy play in both, and Lu has left both. Each
// round has a puzzle of Ann's, under the round's own id, at which Bo has had one of two attempts.
fn sample_state() -> State {
  var db = State {}
  for round_id in ["open", "closed"] {
    db.rounds.insert(round_id, round_by("ann", round_id))
    for user_id in ["ann", "bo", "cy"] { join(edit db, round_id, user_id, round_id) }
    db.leavers.insert((round_id, "lu"), Leaver {})
    db.puzzles.insert(round_id, puzzle_by("ann", round_id))
    hand_in(edit db, round_id, "ann", [0])
    hand_in(edit db, round_id, "bo", [1])
  }

  close(edit db, "closed")
  db
}

fn punch_at(x: Int) -> Method {
  Method(4, [:punch(x, 0)]) catch _ { panic("that's off the sheet") }
}

fn puzzle_by(setter_id: Str, round_id: Str) -> Puzzle {
  Puzzle { round_id, setter_id, title: "Corner", color: :sky, pattern: punch_at(0).pattern }
}

// Saves a method of one punch for each of these columns, in place of any that were there.
fn hand_in(edit db: State, puzzle_id: Str, user_id: Str, columns: [Int]) {
  db.methods.put((puzzle_id, user_id), Private(user_id, columns.map(punch_at)))
}

fn post(edit db: State, id: Str, setter_id: Str, round_id: Str, column: Int = 0) {
  db.puzzles.put(id, puzzle_by(setter_id, round_id))
  hand_in(edit db, id, setter_id, [column])
}

fn close(edit db: State, id: Str) {
  _ = db.rounds.update(id, round => { round.closed_at = Moment.epoch() })
}

fn start(edit db: State, host_id: Str, player_ids: [Str], previous_id: Text? = none) {
  db.rounds.put("new", Round { ..round_by(host_id, "new"), previous_id })
  for id in player_ids { db.players.put(("new", id), Player {}) }
}

fn join(edit db: State, round_id: Str, user_id: Str, code: Text?) {
  db.players.put((round_id, user_id), Player { joined_by: code })
}

fn leave(edit db: State, user_id: Str) {
  db.players.remove(("open", user_id))
  db.leavers.put(("open", user_id), Leaver {})
}

fn come_back(edit db: State, user_id: Str) {
  db.leavers.remove(("open", user_id))
  join(edit db, "open", user_id, "open")
}

fn throw_out(edit db: State, user_id: Str) {
  db.players.remove(("open", user_id))
  db.leavers.remove(("open", user_id))
  _ = db.rounds.update("open", round => { round.invitation = "fresh" })
}

// Returns the rule that `user_id` would break by making this edit to the sample, if there's one.
fn broken_by(user_id: Str, role: Int = 0, make_edit: fn(edit State)) -> Text? {
  broken_in(sample_state(), user_id, role, make_edit)
}

fn broken_in(before: State, user_id: Str, role: Int, make_edit: fn(edit State)) -> Text? {
  var after = copy before, tx = saved_state.fake_tx(user_id, Moment.epoch(), role)
  make_edit(edit after)
  saved_state.run_rules(before, after, edit tx)
  tx.broken_rule.map(rule => "{rule.text()}")
}

fn is_allowed(user_id: Str, role: Int = 0, make_edit: fn(edit State)) -> Bool {
  broken_by(user_id, role, make_edit) is none
}

test "only staff can set someone else's name" {
  rule = "only staff can set someone else's name"
  expect is_allowed("ann", db => db.names.put("ann", "Ann"))
  expect broken_by("bo", db => db.names.put("ann", "Ann")) == rule
  expect is_allowed("bo", Role.staff.rank(), db => db.names.put("ann", "Ann"))
}

test "a new name can be read, and an old one may stay as it is" {
  (rule, name) = ("a new name can be read", each(Title("\u{3164}"), Title("a\nb")))
  renamed = Round { ..round_by("ann", "open"), title: name }
  expect broken_by("ann", db => db.names.put("ann", name)) == rule
  expect broken_by("ann", db => db.rounds.put("open", renamed)) == rule
  expect broken_by("bo", db => db.puzzles.put("new", Puzzle {
    ..puzzle_by("bo", "open"),
    title: name,
  })) == rule

  var before = sample_state()
  before.rounds.put("open", renamed)
  expect broken_in(before, "ann", 0, db => close(edit db, "open")) is none
}

test "only its host starts, changes or closes a round" {
  rule = "only its host starts, changes or closes a round"
  expect is_allowed("bo", db => start(edit db, "bo", ["bo"]))
  expect broken_by("bo", db => db.rounds.put("new", round_by("ann", "new"))) == rule
  expect broken_by("bo", db => db.rounds.put("open", round_by("bo", "open"))) == rule
  expect is_allowed("ann", db => close(edit db, "open"))
  expect broken_by("bo", each(0, Role.admin.rank()), db => close(edit db, "open")) == rule
}

test "a closed round and its players never change" {
  rule = "a closed round and its players never change"
  expect broken_by("ann", db => db.rounds.put("closed", round_by("ann", "closed"))) == rule
  expect is_allowed("di", db => join(edit db, "open", "di", "open"))
  expect broken_by("di", db => join(edit db, "closed", "di", "closed")) == rule
  expect broken_by("ann", db => db.players.remove(("closed", "bo"))) == rule
  expect broken_by("ann", db => db.leavers.remove(("closed", "lu"))) == rule
}

test "a round keeps its limit on attempts" {
  rule = "a round keeps its limit on attempts"
  more = Round { ..round_by("ann", "open"), attempt_limit: 3 }
  expect broken_by("ann", db => db.rounds.put("open", more)) == rule
  expect broken_by("ann", db => db.rounds.remove("open")) == rule
}

test "a round keeps its kind" {
  changed = Round { ..round_by("ann", "open"), kind: :challenge }
  expect broken_by("ann", db => db.rounds.put("open", changed)) == "a round keeps its kind"
}

test "a round is dated when it starts, for good" {
  rule = "a round is dated when it starts, for good"
  started_at: Moment? = each(none, some(Moment.epoch() - 24h))
  id = each("open", "new")
  expect broken_by("ann", db => db.rounds.put(id, Round { ..round_by("ann", id), started_at }))
    == rule
}

// Ann already has the sample's two rounds.
fn broken_by_one_more(earlier: Int, host_id: Str, started_at: Moment?) -> Text? {
  var before = sample_state()
  for i in 0..earlier {
    before.rounds.put("{i}", Round { ..round_by(host_id, "{i}"), started_at })
  }

  broken_in(before, "ann", 0, db => start(edit db, "ann", ["ann"]))
}

test "nobody starts more than 20 rounds in 24 hours" {
  (rule, now) = ("nobody starts too many rounds in 24 hours", Moment.epoch())
  expect broken_by_one_more(17, "ann", now) is none
  expect broken_by_one_more(18, "ann", each(now - 24h + 1ms, now, now + 48h)) == rule
  expect broken_by_one_more(30, "ann", now - 24h) is none
  expect broken_by_one_more(30, "ann", none) is none
  expect broken_by_one_more(30, "bo", now) is none
}

test "only the host adds or removes someone else, and nobody says that another is done" {
  rule = "only the host adds or removes someone else, and nobody says that another is done"
  expect is_allowed("bo", db => leave(edit db, "bo"))
  expect is_allowed("ann", db => throw_out(edit db, "bo"))
  expect broken_by("cy", db => db.players.remove(("open", "bo"))) == rule
  expect broken_by("cy", db => db.players.put(("open", "di"), Player {})) == rule
  expect is_allowed("bo", db => db.players.put(("open", "bo"), Player { is_done: true }))
  expect broken_by("ann", db => db.players.put(("open", "bo"), Player { is_done: true })) == rule
}

test "only the host frees a seat" {
  rule = "only the host frees a seat"
  expect is_allowed("ann", db => throw_out(edit db, "lu"))
  expect broken_by("bo", db => db.players.remove(("open", "bo"))) == rule
  expect broken_by(each("lu", "bo"), db => db.leavers.remove(("open", "lu"))) == rule
}

test "someone is marked as having left only from when they leave until they come back" {
  rule = "someone is marked as having left only from when they leave until they come back"
  expect broken_by("ann", db => leave(edit db, "bo")) == rule
  expect broken_by("di", db => leave(edit db, "di")) == rule
  expect broken_by("bo", db => db.leavers.put(("open", "bo"), Leaver {})) == rule
  expect is_allowed("lu", db => come_back(edit db, "lu"))
  expect broken_by("lu", db => join(edit db, "open", "lu", "open")) == rule
}

test "a player joins by the invitation, unless the round began with them" {
  rule = "a player joins by the invitation, unless the round began with them"
  expect broken_by("di", each(0, Role.admin.rank()), db => join(edit db, "open", "di", none))
    == rule
  expect broken_by("di", db => join(edit db, "open", "di", "closed")) == rule
  expect broken_by("di", db => join(edit db, "nowhere", "di", none)) == rule
  expect broken_by("ann", db => join(edit db, "open", "di", "open")) == rule
  expect broken_by("ann", db => start(edit db, "ann", ["ann", "bo"])) == rule
  expect is_allowed("ann", db => start(edit db, "ann", ["ann", "bo", "cy"], "closed"))
  expect broken_by("ann", db => start(edit db, "ann", ["ann", "di"], "closed")) == rule
}

test "a host only carries over someone who chose to play, and can't choose for them" {
  rule = "a host only carries over someone who chose to play, and can't choose for them"

  // Neither came by the link, but Bo has made an attempt.
  var before = sample_state()
  for user_id in ["bo", "cy"] { join(edit before, "closed", user_id, none) }
  expect broken_in(before, "ann", 0, db => start(edit db, "ann", ["ann", "bo"], "closed")) is none
  expect broken_in(before, "ann", 0, db => start(edit db, "ann", ["ann", "cy"], "closed")) == rule

  broken = broken_by("ann", db => {
    start(edit db, "ann", ["ann"], "closed")
    join(edit db, "new", "bo", "new")
  })

  expect broken == rule
}

test "a next round follows a closed one that had the same host" {
  rule = "a next round follows a closed one that had the same host"
  expect broken_by("bo", db => start(edit db, "bo", ["ann", "bo"], "closed")) == rule
  expect broken_by("ann", db => start(edit db, "ann", ["ann", "bo"], "open")) == rule
  relinked = Round { ..round_by("ann", "open"), previous_id: "closed" }
  expect broken_by("ann", db => db.rounds.put("open", relinked)) == rule
}

test "a host always plays in their round" {
  rule = "a host always plays in their round"
  expect broken_by("ann", db => db.players.remove(("open", "ann"))) == rule
  expect broken_by("ann", db => start(edit db, "ann", [])) == rule
  expect broken_by("ann", db => start(edit db, "ann", ["bo", "cy"], "closed")) == rule
}

test "removing a player replaces the invitation" {
  rule = "removing a player replaces the invitation"
  expect broken_by("ann", db => db.players.remove(("open", "bo"))) == rule
  expect broken_by("ann", db => db.leavers.remove(("open", "lu"))) == rule
}

test "a round has room for 30 players, counting those who have left" {
  players = each(29, 30)
  var before = sample_state()
  for i in 4..players { join(edit before, "open", "{i}", "open") }
  expect broken_in(before, "lu", 0, db => come_back(edit db, "lu")) is none
  if each(false, true) { come_back(edit before, "lu") }
  broken = broken_in(before, "di", 0, db => join(edit db, "open", "di", "open"))
  expect broken == if players == 30 { "This round is full." } else { none }
}

test "a puzzle is posted for good, by a player in an open round" {
  rule = "a puzzle is posted for good, by a player in an open round"
  expect is_allowed("bo", db => post(edit db, "new", "bo", "open"))
  expect broken_by("bo", db => post(edit db, "new", "cy", "open")) == rule
  expect broken_by("bo", db => post(edit db, "new", "bo", "closed")) == rule
  expect broken_by("di", db => post(edit db, "new", "di", "open")) == rule
  expect broken_by("ann", db => db.puzzles.remove("open")) == rule
  renamed = Puzzle { ..puzzle_by("ann", "open"), title: "Edge" }
  expect broken_by("ann", db => db.puzzles.put("open", renamed)) == rule
}

test "a puzzle has the holes that its setter's method makes" {
  rule = "a puzzle has the holes that its setter's method makes"
  expect broken_by("bo", db => post(edit db, "new", "bo", "open", column: 1)) == rule
  expect broken_by("bo", db => db.puzzles.put("new", puzzle_by("bo", "open"))) == rule
}

// This makes four holes with two punches.
fn two_pairs() -> Method {
  Method(4, [:fold(:left, 2), :punch(0, 0), :punch(0, 1)]) catch _ { panic("that's off the sheet") }
}

fn post_two_pairs(edit db: State, allowance: Allowance?) {
  db.puzzles.put("new", Puzzle {
    ..puzzle_by("ann", "open"),
    pattern: two_pairs().pattern,
    allowance,
  })

  db.methods.put(("new", "ann"), Private("ann", [two_pairs()]))
}

fn sample_challenge() -> State {
  var db = sample_state()
  _ = db.rounds.update("open", round => { round.kind = :challenge })
  db
}

test "a Challenge puzzle has an allowance that fits, and a Classic one has none" {
  rule = "a Challenge puzzle has an allowance that fits, and a Classic one has none"
  before = sample_challenge()
  for fit in 2..=3 {
    expect broken_in(before, "ann", 0, db => post_two_pairs(edit db, fit)) is none
  }

  for unfit in [1, 4] {
    expect broken_in(before, "ann", 0, db => post_two_pairs(edit db, unfit)) == rule
  }

  expect broken_in(before, "ann", 0, db => post_two_pairs(edit db, none)) == rule
  expect broken_by("ann", db => post_two_pairs(edit db, 2)) == rule
}

test "an allowance never changes" {
  var before = sample_challenge()
  post_two_pairs(edit before, 2)
  expect broken_in(before, "ann", 0, db => post_two_pairs(edit db, 3))
    == "a puzzle is posted for good, by a player in an open round"
}

test "nobody sets more than three puzzles in a round" {
  more = each(2, 3)
  broken = broken_by("ann", db => {
    for i in 0..more { post(edit db, "{i}", "ann", "open") }
  })

  expect broken == if more == 3 { "nobody sets more than their share of puzzles" } else { none }
}

test "a method is handed in by its own player, in an open round" {
  rule = "a method is handed in by its own player, in an open round"
  expect is_allowed("cy", db => hand_in(edit db, "open", "cy", [2]))
  expect broken_by("ann", db => hand_in(edit db, "open", "cy", [2])) == rule
  expect broken_by("di", db => hand_in(edit db, "open", "di", [2])) == rule
  expect broken_by("cy", db => hand_in(edit db, "closed", "cy", [2])) == rule
  expect broken_by("cy", db => db.methods.put(("open", "cy"), Private("bo", [punch_at(2)]))) == rule
}

test "a method is never changed or taken back" {
  rule = "a method is never changed or taken back"
  expect broken_by("bo", db => hand_in(edit db, "open", "bo", [0])) == rule
  expect broken_by("bo", db => hand_in(edit db, "open", "bo", [])) == rule

  // A row that's gone has no owner, which an earlier rule notices first.
  expect broken_by("bo", db => db.methods.remove(("open", "bo")))
    == "a method is handed in by its own player, in an open round"
}

test "nobody attempts their own puzzle, or has too many attempts" {
  rule = "nobody attempts their own puzzle, or has too many attempts"
  expect is_allowed("bo", db => hand_in(edit db, "open", "bo", [1, 2]))
  expect broken_by("bo", db => hand_in(edit db, "open", "bo", [1, 2, 3])) == rule
  expect broken_by("ann", db => hand_in(edit db, "open", "ann", [0, 1])) == rule
}

test "no method has more punches than its puzzle allows" {
  var before = sample_challenge()
  post_two_pairs(edit before, 2)
  punches = each(2, 3)
  attempt = Method(4, List.filled_by(punches, x => Step.punch(x, 0)))
  broken = broken_in(before, "bo", 0, db => db.methods.put(("new", "bo"), Private("bo", [attempt])))
  expect broken
    == if punches == 3 { "no method has more punches than its puzzle allows" } else { none }
}
