// Proves that methods stay secret until their round closes. Nothing calls these functions, but
// `stet prove` shows that each returns true for every State and every argument.
//
// Each makes the same call in two States that differ only in what the user may not know, and
// compares the replies or refusals. Add one along with any new query about the game.
import server/backend { User }
import ./access { own_series }
import ./game_spec { author_ids, chose_to_play, is_revealed_to, methods_by_author, plays_in }
import ./home
import ./players
import ./puzzles
import ./results
import ./results_spec { saved_entries }
import ./rounds
import ./series { all_lines, lines_in }
import ./series_spec { lost_touch, own_part }
import ./state { AttemptLimit, Puzzle, State }

// A table that's added later counts as public.
pub spec fn differ_only_in_methods(one: State, other: State) -> Bool {
  identical(other, State { ..one, methods: other.methods })
}

// Anyone else may have any methods at all, or none, unless they've been revealed to this user.
pub spec fn look_alike(one: State, other: State, user_id: Str) -> Bool {
  differ_only_in_methods(one, other) and every key: (Text, Text) {
    if key.1 == user_id or is_revealed_to(one, user_id, key.0) {
      identical(one.methods.row(key), other.methods.row(key))
    }
  }
}

pub type Outcome<T, E> = replied(T) | refused(E)

pub fn outcome<T: Owned, E: Owned>(call: fn() -> T fails E) -> Outcome<T, E> {
  :replied(call() catch failure { return :refused(failure) })
}

fn is_kept<T: Owned, E: Owned>(
  one: State,
  other: State,
  user: User,
  query: fn(State) -> T fails E,
) -> ProofOnly<Bool> {
  (first, second) = (outcome(() => query(one)), outcome(() => query(other)))
  proof_only(if look_alike(one, other, user.id) { identical(first, second) })
}

pub fn kept_by_home(one: State, other: State, user: User) -> ProofOnly<Bool> fails nothing {
  claim result

  proof same_puzzles(one, other, user.id)
  is_kept(one, other, user, db => home.my_rounds(user, db))
}

pub fn kept_by_invitation(one: State, other: State, user: User, id: Text) -> ProofOnly<Bool>
    fails nothing {
  claim result

  is_kept(one, other, user, db => players.invitation(user, db, id))
}

pub fn kept_by_round(one: State, other: State, user: User, id: Text) -> ProofOnly<Bool>
    fails nothing {
  claim result

  is_kept(one, other, user, db => rounds.show(user, db, id))
}

pub fn kept_by_puzzles(one: State, other: State, user: User, id: Text) -> ProofOnly<Bool>
    fails nothing {
  claim result

  is_kept(one, other, user, db => puzzles.list(user, db, id))
}

pub fn kept_by_desk(one: State, other: State, user: User, id: Text) -> ProofOnly<Bool>
    fails nothing {
  claim result

  is_kept(one, other, user, db => puzzles.desk(user, db, id))
}

pub fn kept_by_methods(one: State, other: State, user: User, id: Text) -> ProofOnly<Bool>
    fails nothing {
  claim result

  proof same_revealed(one, other, user.id)
  is_kept(one, other, user, db => results.methods(user, db, id))
}

pub fn kept_by_turnout(one: State, other: State, user: User, id: Text) -> ProofOnly<Bool>
    fails nothing {
  claim result

  proof same_revealed(one, other, user.id)
  is_kept(one, other, user, db => results.final_turnout(user, db, id))
}

pub fn kept_by_standings(one: State, other: State, user: User, id: Text) -> ProofOnly<Bool>
    fails nothing {
  claim result

  proof same_revealed(one, other, user.id)
  is_kept(one, other, user, db => results.final_standings(user, db, id))
}

pub fn kept_by_running_score(one: State, other: State, user: User, id: Text) -> ProofOnly<Bool>
    fails nothing {
  claim result

  proof same_series(one, other, user, id)
  is_kept(one, other, user, db => series.running_score(user, db, id))
}

// ## Lemmas

proof fn same_puzzles(one: State, other: State, user_id: Text) {
  claim every posted: List<(Text, Puzzle)> {
    every limit: AttemptLimit {
      if look_alike(one, other, user_id) {
        puzzles.as_shown(one, user_id, posted, limit)
          == puzzles.as_shown(other, user_id, posted, limit)
      }
    }
  }
}

proof fn same_series(one: State, other: State, user: User, round_id: Text) {
  claim if look_alike(one, other, user.id)
      and own_series(one, user, round_id) returns own
      and own_series(other, user, round_id) returns others {
    own == others
  }

  claim if look_alike(one, other, user.id)
      and own_series(one, user, round_id) returns own
      and all_lines(one, user, own) returns first
      and all_lines(other, user, own) returns second {
    first == second
  }

  if look_alike(one, other, user.id) and own_series(one, user, round_id) returns own {
    ids = state.series_ids(one.rounds, round_id)
    prove every id: Text {
      chose_to_play(one, user.id, id) == chose_to_play(other, user.id, id)
    }

    prove every i: Int {
      lost_touch(one, user.id, ids, i) == lost_touch(other, user.id, ids, i)
    }

    prove own_part(one, user.id, ids) == own_part(other, user.id, ids)
    same_lines(one, other, user, own)
  }
}

proof fn same_lines(one: State, other: State, user: User, ids: List<Text>) {
  require look_alike(one, other, user.id)
  require every id in ids { plays_in(one, user.id, id) }
  claim if all_lines(one, user, ids) returns first and all_lines(other, user, ids) returns second {
    first == second
  }

  if all_lines(one, user, ids) returns _ and all_lines(other, user, ids) returns _ {
    prove every id in ids { lines_in(one, user, id) == lines_in(other, user, id) } by {
      same_standings(one, other, user, id)
    }
  }
}

proof fn same_standings(one: State, other: State, user: User, round_id: Text) {
  require look_alike(one, other, user.id) and plays_in(one, user.id, round_id)
  claim lines_in(one, user, round_id) == lines_in(other, user, round_id)

  same_revealed(one, other, user.id)
}

proof fn same_revealed(one: State, other: State, user_id: Text) {
  claim every id: Text {
    if look_alike(one, other, user_id) and is_revealed_to(one, user_id, id) {
      saved_entries(one, id) == saved_entries(other, id)
        and methods_by_author(one, id) == methods_by_author(other, id)
    }
  } by {
    same_entries(one, other, id)
  }
}

proof fn same_entries(one: State, other: State, id: Text) {
  require differ_only_in_methods(one, other)
  require every author: Text {
    identical(one.methods.row((id, author)), other.methods.row((id, author)))
  }

  claim saved_entries(one, id) == saved_entries(other, id)
  claim methods_by_author(one, id) == methods_by_author(other, id)

  prove every author in author_ids(one, id) { author_ids(other, id).has(author) }
  prove every author in author_ids(other, id) { author_ids(one, id).has(author) }

  same_members_sorted(author_ids(one, id), author_ids(other, id), (a, b) => a < b)
  prove author_ids(one, id) == author_ids(other, id)
  prove every author: Text {
    game_spec.handed_in(one, id, author) == game_spec.handed_in(other, id, author)
  }
}
