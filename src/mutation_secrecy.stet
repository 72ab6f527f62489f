// Proves that no mutation gives a method away, by its reply, its refusal or what it saves.
// secrecy.stet then shows that the queries don't. Nothing calls these functions.
import calls { Seen }
import server/backend { Tx, User }
import ../share/closing_rule { Lineup }
import ../share/method { Step }
import ./attempts
import ./game_spec { chose_to_play }
import ./players
import ./puzzles { Design }
import ./rounds { Settings }
import ./secrecy { differ_only_in_methods, look_alike, outcome }
import ./state { State, NewTitle }

// All that a mutation can read or change.
pub data World { db: State, tx: Tx }

// A player learns nothing by an attempt, even if its steps are the setter's or another player's.
pub fn kept_by_attempt(
  edit one: State,
  edit other: State,
  user: User,
  id: Text,
  steps: List<Step>,
) -> ProofOnly<Bool> fails nothing {
  proved require look_alike(one, other, user.id)
  claim result
  claim look_alike(one, other, user.id)

  first = outcome(() => attempts.make(user, edit one, id, steps))
  second = outcome(() => attempts.make(user, edit other, id, steps))
  proof_only(identical(first, second))
}

// Nobody else can tell that an attempt was made.
pub fn attempt_is_unseen(
  edit db: State,
  user: User,
  id: Text,
  steps: List<Step>,
  onlooker_id: Text,
) {
  claim onlooker_id == user.id or look_alike(old db, db, onlooker_id)

  attempts.make(user, edit db, id, steps)
}

// Nobody else can tell which of two methods a puzzle was posted with, if they make the same holes.
pub fn setters_steps_are_unseen(
  edit one: World,
  edit other: World,
  user: User,
  round_id: Text,
  design: Design,
  other_steps: List<Step>,
  title: NewTitle,
  onlooker_id: Text,
) {
  proved require identical(one, other)
  claim if succeeds and onlooker_id != user.id { look_alike(one.db, other.db, onlooker_id) }

  if method.unfold(design.size, design.steps) != method.unfold(design.size, other_steps) { return }
  _ = puzzles.post(user, edit one.db, edit one.tx, round_id, design, title)
  _ = puzzles.post(
    user,
    edit other.db,
    edit other.tx,
    round_id,
    Design { ..design, steps: other_steps },
    title,
  )
}

// A next round depends on who played in the closed one, but on no method that's still secret.
pub fn kept_by_start_next(
  edit one: World,
  edit other: World,
  user: User,
  id: Text,
  settings: Settings,
) -> ProofOnly<Bool> fails nothing {
  proved require agree_if_closed(one.db, other.db, id)
  claim result

  proof same_carried_over(one.db, other.db, user.id, id)
  ignores_methods(
    edit one,
    edit other,
    (db, tx) => rounds.start_next(user, edit db, edit tx, id, settings),
  )
}

spec fn agree_if_closed(one: State, other: State, round_id: Str) -> Bool {
  every key: (Text, Text) {
    if one.is_closed(round_id) and one.puzzles.row(key.0)?.round_id == round_id {
      identical(one.methods.row(key), other.methods.row(key))
    }
  }
}

proof fn same_carried_over(one: State, other: State, host_id: Text, id: Text) {
  require agree_if_closed(one, other, id)
  claim if differ_only_in_methods(one, other) and one.is_closed(id) {
    rounds.carried_over(one, host_id, id) == rounds.carried_over(other, host_id, id)
  }

  if differ_only_in_methods(one, other) and one.is_closed(id) {
    prove every who: Text { chose_to_play(one, who, id) == chose_to_play(other, who, id) }
  }
}

// ## The other mutations
// None of these depends on anyone's methods, even the caller's, so none can copy a secret either.
// Add one along with any new mutation about the game.

fn ignores_methods<T: Owned, E: Owned>(
  edit one: World,
  edit other: World,
  call: fn(edit State, edit Tx) -> T fails E,
) -> ProofOnly<Bool> {
  first = outcome(() => call(edit one.db, edit one.tx))
  second = outcome(() => call(edit other.db, edit other.tx))
  proof_only(
    if are_twins(old one, old other) {
      identical(first, second) and are_twins(one, other) and every key: (Text, Text) {
        if identical((old one).db.methods.row(key), (old other).db.methods.row(key)) {
          identical(one.db.methods.row(key), other.db.methods.row(key))
        }
      }
    }
  )
}

spec fn are_twins(one: World, other: World) -> Bool {
  differ_only_in_methods(one.db, other.db) and identical(one.tx, other.tx)
}

pub fn kept_by_start(
  edit one: World,
  edit other: World,
  user: User,
  settings: Settings,
) -> ProofOnly<Bool> fails nothing {
  claim result

  ignores_methods(edit one, edit other, (db, tx) => rounds.start(user, edit db, edit tx, settings))
}

pub fn kept_by_close(
  edit one: World,
  edit other: World,
  user: User,
  seen: Seen<Lineup>,
  done_ids: List<Text>,
) -> ProofOnly<Bool> fails nothing {
  claim result

  ignores_methods(
    edit one,
    edit other,
    (db, tx) => rounds.close(user, edit db, edit tx, seen, done_ids),
  )
}

pub fn kept_by_join(edit one: World, edit other: World, user: User, code: Text) -> ProofOnly<Bool>
    fails nothing {
  claim result

  ignores_methods(edit one, edit other, (db, _) => players.join(user, edit db, code))
}

pub fn kept_by_leave(edit one: World, edit other: World, user: User, id: Text) -> ProofOnly<Bool>
    fails nothing {
  claim result

  ignores_methods(edit one, edit other, (db, _) => players.leave(user, edit db, id))
}

pub fn kept_by_remove(
  edit one: World,
  edit other: World,
  user: User,
  id: Text,
  player_id: Text,
) -> ProofOnly<Bool> fails nothing {
  claim result

  ignores_methods(
    edit one,
    edit other,
    (db, tx) => players.remove(user, edit db, edit tx, id, player_id),
  )
}

pub fn kept_by_replace_link(
  edit one: World,
  edit other: World,
  user: User,
  id: Text,
) -> ProofOnly<Bool> fails nothing {
  claim result

  ignores_methods(
    edit one,
    edit other,
    (db, tx) => players.replace_link(user, edit db, edit tx, id),
  )
}

pub fn kept_by_set_done(
  edit one: World,
  edit other: World,
  user: User,
  id: Text,
  is_done: Bool,
) -> ProofOnly<Bool> fails nothing {
  claim result

  ignores_methods(edit one, edit other, (db, _) => players.set_done(user, edit db, id, is_done))
}

pub fn kept_by_post(
  edit one: World,
  edit other: World,
  user: User,
  id: Text,
  design: Design,
  title: NewTitle,
) -> ProofOnly<Bool> fails nothing {
  claim result

  ignores_methods(
    edit one,
    edit other,
    (db, tx) => puzzles.post(user, edit db, edit tx, id, design, title),
  )
}
