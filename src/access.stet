// Who may see and do what. Queries and mutations get their rows from these functions, and don't
// test the user themselves.
import calls
import server/backend { User }
import server/private_rows
import ../share/limits { max_daily_rounds, max_puzzles_each }
import ../share/method { Method }
import ./game_spec { author_ids, handed_in, is_revealed_to, plays_in }
import ./series_spec { lost_touch, own_part, reach }
import ./state { Puzzle, Round, State }

pub type Action = look | join | play | leave | host | start_next

// Says why one of a round's players may not do something, or why someone who has its link may not
// join. The first row that matches wins.
table refusal(action: Action, is_host: Bool, is_open: Bool) -> Str? {
  :look                | _     | _     => none
  :host or :start_next | false | _     => "Only the host can do that."
  :start_next          | true  | true  => "Close this round first."
  :start_next          | true  | false => none
  _                    | _     | false => "This round has been closed."
  :leave               | true  | true  => "A host can't leave their own round."
  _                    | _     | true  => none
}

// The page asks this too, so that it offers a player only what the server would allow.
pub fn may(user: User, round: Round, action: Action) -> Bool {
  refusal(action, round.host_id == user.id, round.is_open()) is none
}

pub fn is_player(db: State, user: User, round_id: Str) -> Bool {
  db.players.has((round_id, user.id))
}

// Returns the round if `user` may do `action` in it. A stranger can't tell that it exists.
pub fn round(db: State, user: User, id: Str, action: Action) -> Round {
  if not is_player(db, user, id) { fail not_yours() }
  saved = db.rounds.get(id) else fail not_yours()
  check_may(user.id, saved, action)
  saved
}

fn check_may(user_id: Str, saved: Round, action: Action) {
  if refusal(action, saved.host_id == user_id, saved.is_open()) is some(reason) {
    fail calls.forbidden(reason)
  }
}

fn not_yours() -> calls.CallError { calls.not_found("That isn't in any of your rounds.") }

// This is for someone who has the round's link, and isn't in it.
pub fn check_may_join(user: User, invited_to: Round) { check_may(user.id, invited_to, :join) }

// A host may remove anyone who could leave.
pub fn check_may_remove(db: State, user: User, player_id: Str, round_id: Str) {
  check_may(player_id, round(db, user, round_id, :host), :leave)
}

pub fn check_may_start(db: State, user: User, now: Moment) {
  if db.recent_round_count(user.id, now) >= max_daily_rounds {
    fail calls.forbidden(
      "You've started {max_daily_rounds} rounds in the last 24 hours. Try again later."
    )
  }
}

// The rounds that someone plays in, newest first, each with its id.
pub fn own_rounds(db: State, user: User) -> List<(Text, Round)> {
  claim every (id, saved) in result { plays_in(db, user.id, id) and db.rounds.row(id) == saved }
  claim every id: Text {
    if plays_in(db, user.id, id) {
      any it in result { it.0 == id }
    }
  }

  keys = db.players.all_with_key(it => it.user, user.id).reversed().keys()
  keys.map(((id, _)) => (copy id, db.rounds.get(id) else panic("a round is never removed")))
}

// The rounds of a series that someone plays in, from this one back to the first. Reaching past a
// round would tell them that it exists, so this stops at one that they may never have been in.
pub fn own_series(db: State, user: User, round_id: Str) -> List<Text> {
  claim state.series_ids(db.rounds, round_id) returns _
  claim result == own_part(db, user.id, state.series_ids(db.rounds, round_id))
  claim every id in result { plays_in(db, user.id, id) }

  ids = state.series_ids(db.rounds, round_id)
  var end = 0
  while end < ids.size {
    invariant 0 <= end <= ids.size and every i in 0..end { not lost_touch(db, user.id, ids, i) }

    // Whoever chose to play was carried over, even if they've since been removed.
    sat_out = is_player(db, user, ids[end]) and not db.chose_to_play(user.id, ids[end])
    if end > 0 and sat_out and not db.has_seat(user.id, ids[end - 1]) { break }
    end += 1
  }

  prove end == ids.size or lost_touch(db, user.id, ids, end)
  prove end == reach(db, user.id, ids)
  prove every id in ids { is_player(db, user, id) == plays_in(db, user.id, id) }
  proof filter_same(ids[..end], id => is_player(db, user, id), id => plays_in(db, user.id, id))
  ids[..end].filter(id => is_player(db, user, id))
}

// Whoever has an invitation's code may find its round, and that round's id.
pub fn invited_round(db: State, code: Str) -> (Text, Round) {
  db.round_with_invitation(code)
    else fail calls.not_found("This invitation doesn't work. Ask the host for a new link.")
}

// ## Puzzles and methods

// Returns the puzzle and its round, if `user` may do `action` there.
pub fn puzzle(db: State, user: User, id: Str, action: Action) -> (Puzzle, Round) {
  saved = db.puzzles.get(id) else fail not_yours()
  its_round = round(db, user, saved.round_id, action)
  (saved, its_round)
}

pub fn puzzle_to_attempt(db: State, user: User, id: Str) -> (Puzzle, Round) {
  (saved, its_round) = puzzle(db, user, id, :play)
  if saved.setter_id == user.id { fail calls.forbidden("You can't attempt your own puzzle.") }
  (saved, its_round)
}

pub fn puzzles_left(db: State, user: User, round_id: Str) -> Int {
  max_puzzles_each - db.puzzles.count_by(it => it.round_and_setter, (round_id, user.id))
}

// The user's attempts at a puzzle, or their method if they set it.
pub fn own_methods(db: State, user: User, puzzle_id: Str) -> List<Method> {
  claim result.is_empty() or db.methods.row((puzzle_id, user.id))?.owner == user.id

  sealed = db.methods.get((puzzle_id, user.id)) else return []
  sealed.read(private_rows.read_as(user.id)) else panic("a row is saved under its owner's id")
}

// Everyone's methods for a puzzle, each with their user id. Until its round has closed, or if the
// user doesn't play in that, there are none.
pub fn revealed_methods(db: State, user: User, puzzle_id: Str) -> List<(Text, List<Method>)> {
  claim result.is_empty()
    or (db.puzzles.row(puzzle_id) is some(asked)
      and db.players.row((asked.round_id, user.id)) is not none
      and db.rounds.row(asked.round_id) is some(its_round)
      and its_round.closed_at is not none)
  claim if is_revealed_to(db, user.id, puzzle_id) {
    result == author_ids(db, puzzle_id).map(id => (id, handed_in(db, puzzle_id, id)))
  }

  saved = db.puzzles.get(puzzle_id) else return []
  if not (is_player(db, user, saved.round_id) and db.is_closed(saved.round_id)) { return [] }
  authors(db, puzzle_id).map(author_id => {
    sealed = db.methods.get((puzzle_id, author_id)) else panic("it has just been listed")
    methods: List<Method> = sealed.read(private_rows.read_as(sealed.owner)) else []
    (copy author_id, methods)
  })
}

fn authors(db: State, puzzle_id: Str) -> List<Text> {
  claim result == author_ids(db, puzzle_id)

  keys = db.methods.keys_in(:under(puzzle_id))
  ids = keys.map(key => key.1)
  prove every key in keys { key.0 == puzzle_id }
  prove every i in 1..ids.size { ids[i - 1] < ids[i] }
  prove every id in ids { author_ids(db, puzzle_id).has(id) }
  prove every id in author_ids(db, puzzle_id) { ids.has(id) }
  proof same_members_sorted(ids, author_ids(db, puzzle_id), (a, b) => a < b)
  ids
}
