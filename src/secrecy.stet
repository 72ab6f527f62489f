// Proves that methods stay secret until their round closes. Nothing calls these functions, but
// `stet prove` shows that each returns true for every State and every argument.
//
// Each makes the same call in two States that differ only in what the user may not know, and
// compares the replies or refusals. Add one along with any new query about the game.
import server/backend { User }
import ./game_spec { author_ids, is_revealed_to, methods_by_author }
import ./home
import ./players
import ./puzzles
import ./results
import ./results_spec { saved_entries }
import ./rounds
import ./series
import ./series_lemmas { have_same_history, have_same_standings, same_score }
import ./state { AttemptLimit, Puzzle, State }

// A table that's added later counts as public.
pub spec fn differ_only_in_methods(one: State, other: State) -> Bool {
  identical(other, State { ..one, methods: other.methods })
}

// Anyone else may have any methods at all, or none, unless they've been revealed to this user.
pub spec fn look_alike(one: State, other: State, user_id: Str) -> Bool {
  differ_only_in_methods(one, other) and every key: (Text, Text) {
    if key.1 == user_id or is_revealed_to(one, user_id, key.0) {
      identical(one.methods.row(key), other.methods.row(key))
    }
  }
}

pub type Outcome<T, E> = replied(T) | refused(E)

pub fn outcome<T: Owned, E: Owned>(call: fn() -> T fails E) -> Outcome<T, E> {
  :replied(call() catch failure { return :refused(failure) })
}

fn is_kept<T: Owned, E: Owned>(
  one: State,
  other: State,
  user: User,
  query: fn(State) -> T fails E,
) -> ProofOnly<Bool> {
  (first, second) = (outcome(() => query(one)), outcome(() => query(other)))
  proof_only(if look_alike(one, other, user.id) { identical(first, second) })
}

pub fn kept_by_home(one: State, other: State, user: User) -> ProofOnly<Bool> fails nothing {
  claim result

  proof same_puzzles(one, other, user.id)
  is_kept(one, other, user, db => home.my_rounds(user, db))
}

pub fn kept_by_invitation(one: State, other: State, user: User, id: Text) -> ProofOnly<Bool>
    fails nothing {
  claim result

  is_kept(one, other, user, db => players.invitation(user, db, id))
}

pub fn kept_by_round(one: State, other: State, user: User, id: Text) -> ProofOnly<Bool>
    fails nothing {
  claim result

  is_kept(one, other, user, db => rounds.show(user, db, id))
}

pub fn kept_by_puzzles(one: State, other: State, user: User, id: Text) -> ProofOnly<Bool>
    fails nothing {
  claim result

  is_kept(one, other, user, db => puzzles.list(user, db, id))
}

pub fn kept_by_desk(one: State, other: State, user: User, id: Text) -> ProofOnly<Bool>
    fails nothing {
  claim result

  is_kept(one, other, user, db => puzzles.desk(user, db, id))
}

pub fn kept_by_methods(one: State, other: State, user: User, id: Text) -> ProofOnly<Bool>
    fails nothing {
  claim result

  proof same_revealed(one, other, user.id)
  is_kept(one, other, user, db => results.methods(user, db, id))
}

pub fn kept_by_turnout(one: State, other: State, user: User, id: Text) -> ProofOnly<Bool>
    fails nothing {
  claim result

  proof same_revealed(one, other, user.id)
  is_kept(one, other, user, db => results.final_turnout(user, db, id))
}

pub fn kept_by_standings(one: State, other: State, user: User, id: Text) -> ProofOnly<Bool>
    fails nothing {
  claim result

  proof same_revealed(one, other, user.id)
  is_kept(one, other, user, db => results.final_standings(user, db, id))
}

pub fn kept_by_running_score(one: State, other: State, user: User, id: Text) -> ProofOnly<Bool>
    fails nothing {
  claim result

  proof if look_alike(one, other, user.id) {
    methods_leave_series_alone(one, other, user)
    same_score(one, other, user, id)
  }

  is_kept(one, other, user, db => series.running_score(user, db, id))
}

// ## Lemmas

proof fn same_puzzles(one: State, other: State, user_id: Text) {
  claim every posted: List<(Text, Puzzle)> {
    every limit: AttemptLimit {
      if look_alike(one, other, user_id) {
        puzzles.as_shown(one, user_id, posted, limit)
          == puzzles.as_shown(other, user_id, posted, limit)
      }
    }
  }
}

proof fn methods_leave_series_alone(one: State, other: State, user: User) {
  require look_alike(one, other, user.id)
  claim have_same_history(one, other, user.id)
  claim have_same_standings(one, other, user)

  same_revealed(one, other, user.id)
}

proof fn same_revealed(one: State, other: State, user_id: Text) {
  claim every id: Text {
    if look_alike(one, other, user_id) and is_revealed_to(one, user_id, id) {
      saved_entries(one, id) == saved_entries(other, id)
        and methods_by_author(one, id) == methods_by_author(other, id)
    }
  } by {
    same_entries(one, other, id)
  }
}

proof fn same_entries(one: State, other: State, id: Text) {
  require differ_only_in_methods(one, other)
  require every author: Text {
    identical(one.methods.row((id, author)), other.methods.row((id, author)))
  }

  claim saved_entries(one, id) == saved_entries(other, id)
  claim methods_by_author(one, id) == methods_by_author(other, id)

  prove every author in author_ids(one, id) { author_ids(other, id).has(author) }
  prove every author in author_ids(other, id) { author_ids(one, id).has(author) }

  same_members_sorted(author_ids(one, id), author_ids(other, id), (a, b) => a < b)
  prove author_ids(one, id) == author_ids(other, id)
  prove every author: Text {
    game_spec.handed_in(one, id, author) == game_spec.handed_in(other, id, author)
  }
}
