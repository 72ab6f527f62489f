// These tests break each rule in rules.stet on purpose. The mutations never do, so nothing else
// would notice if a rule were weakened or removed.

fn round_by(host_id: Str, invitation: Str) -> Round {
  Round { title: "Friday", host_id, attempt_limit: 2, invitation }
}

// Ann hosts the rounds "open" and "closed", and Bo and Cy play in both. Each round has a puzzle of
// Ann's, under the round's own id, at which Bo has had one of two attempts.
fn sample_state() -> State {
  var db = State {}
  for round_id in ["open", "closed"] {
    db.rounds.insert(round_id, round_by("ann", round_id))
    for user_id in ["ann", "bo", "cy"] { db.players.insert((round_id, user_id), Player {}) }
    db.puzzles.insert(round_id, puzzle_by("ann", round_id))
    hand_in(edit db, round_id, "ann", [0])
    hand_in(edit db, round_id, "bo", [1])
  }

  close(edit db, "closed")
  db
}

fn punch_at(x: Int) -> Method {
  Method(4, [:punch(x, 0)]) catch _ { panic("that's off the sheet") }
}

fn puzzle_by(setter_id: Str, round_id: Str) -> Puzzle {
  Puzzle { round_id, setter_id, title: "Corner", color: :sky, pattern: punch_at(0).pattern }
}

// Saves a method of one punch for each of these columns, in place of any that were there.
fn hand_in(edit db: State, puzzle_id: Str, user_id: Str, columns: [Int]) {
  db.methods.put((puzzle_id, user_id), Private(user_id, columns.map(punch_at)))
}

fn post(edit db: State, id: Str, setter_id: Str, round_id: Str, column: Int = 0) {
  db.puzzles.put(id, puzzle_by(setter_id, round_id))
  hand_in(edit db, id, setter_id, [column])
}

fn close(edit db: State, id: Str) {
  _ = db.rounds.update(id, round => { round.closed_at = Moment.epoch() })
}

// Returns whether the rules let `user_id` make this edit to the sample.
fn is_allowed(user_id: Str, role: Int = 0, make_edit: fn(edit State)) -> Bool {
  before = sample_state()
  var after = copy before, tx = saved_state.fake_tx(user_id, Moment.epoch(), role)
  make_edit(edit after)
  saved_state.run_rules(before, after, edit tx)
  tx.broken_rule is none
}

test "only staff can set someone else's name" {
  expect is_allowed("ann", db => db.names.put("ann", "Ann"))
  expect not is_allowed("bo", db => db.names.put("ann", "Ann"))
  expect is_allowed("bo", Role.staff.rank(), db => db.names.put("ann", "Ann"))
}

test "only its host starts, changes or closes a round" {
  expect is_allowed("bo", db => db.rounds.put("new", round_by("bo", "new")))
  expect not is_allowed("bo", db => db.rounds.put("new", round_by("ann", "new")))
  expect not is_allowed("bo", db => db.rounds.put("open", round_by("bo", "open")))
  expect is_allowed("ann", db => close(edit db, "open"))
  expect not is_allowed("bo", each(0, Role.admin.rank()), db => close(edit db, "open"))
}

test "a closed round and its players never change" {
  expect not is_allowed("ann", db => db.rounds.put("closed", round_by("ann", "closed")))
  expect is_allowed("di", db => db.players.put(("open", "di"), Player {}))
  expect not is_allowed("di", db => db.players.put(("closed", "di"), Player {}))
  expect not is_allowed("ann", db => db.players.remove(("closed", "bo")))
}

test "a round keeps its limit on attempts" {
  more = Round { ..round_by("ann", "open"), attempt_limit: 3 }
  expect not is_allowed("ann", db => db.rounds.put("open", more))
  expect not is_allowed("ann", db => db.rounds.remove("open"))
}

test "only the host adds or removes someone else, and nobody says that another is done" {
  expect is_allowed(each("ann", "bo"), db => db.players.remove(("open", "bo")))
  expect not is_allowed("cy", db => db.players.remove(("open", "bo")))
  expect not is_allowed("cy", db => db.players.put(("open", "di"), Player {}))
  expect is_allowed("bo", db => db.players.put(("open", "bo"), Player { is_done: true }))
  expect not is_allowed("ann", db => db.players.put(("open", "bo"), Player { is_done: true }))
}

test "a round has room for 30 players" {
  newcomers = each(27, 28)
  is_let_in = is_allowed("ann", db => {
    for i in 0..newcomers { db.players.put(("open", "{i}"), Player {}) }
  })

  expect is_let_in == (newcomers == 27)
}

test "a puzzle is posted for good, by a player in an open round" {
  expect is_allowed("bo", db => post(edit db, "new", "bo", "open"))
  expect not is_allowed("bo", db => post(edit db, "new", "cy", "open"))
  expect not is_allowed("bo", db => post(edit db, "new", "bo", "closed"))
  expect not is_allowed("di", db => post(edit db, "new", "di", "open"))
  expect not is_allowed("ann", db => db.puzzles.remove("open"))
  renamed = Puzzle { ..puzzle_by("ann", "open"), title: "Edge" }
  expect not is_allowed("ann", db => db.puzzles.put("open", renamed))
}

test "a puzzle has the holes that its setter's method makes" {
  expect not is_allowed("bo", db => post(edit db, "new", "bo", "open", column: 1))
  expect not is_allowed("bo", db => db.puzzles.put("new", puzzle_by("bo", "open")))
}

test "nobody sets more than three puzzles in a round" {
  more = each(2, 3)
  are_posted = is_allowed("ann", db => {
    for i in 0..more { post(edit db, "{i}", "ann", "open") }
  })

  expect are_posted == (more == 2)
}

test "a method is handed in by its own player, in an open round" {
  expect is_allowed("cy", db => hand_in(edit db, "open", "cy", [2]))
  expect not is_allowed("ann", db => hand_in(edit db, "open", "cy", [2]))
  expect not is_allowed("di", db => hand_in(edit db, "open", "di", [2]))
  expect not is_allowed("cy", db => hand_in(edit db, "closed", "cy", [2]))
  expect not is_allowed("cy", db => db.methods.put(("open", "cy"), Private("bo", [punch_at(2)])))
}

test "a method is never changed or taken back" {
  expect not is_allowed("bo", db => hand_in(edit db, "open", "bo", [0]))
  expect not is_allowed("bo", db => hand_in(edit db, "open", "bo", []))
  expect not is_allowed("bo", db => db.methods.remove(("open", "bo")))
}

test "nobody attempts their own puzzle, or has too many attempts" {
  expect is_allowed("bo", db => hand_in(edit db, "open", "bo", [1, 2]))
  expect not is_allowed("bo", db => hand_in(edit db, "open", "bo", [1, 2, 3]))
  expect not is_allowed("ann", db => hand_in(edit db, "open", "ann", [0, 1]))
}
