// Proves that only a round's host is sent its invitation, in any field of any reply. Nothing calls
// these functions.
import server/backend { User }
import ./home
import ./puzzles
import ./results
import ./rounds
import ./secrecy { outcome }
import ./series
import ./series_lemmas { have_same_history, have_same_standings, same_score }
import ./state { Round, State }

pub data OtherCode { round_id: Text, round: Round }

// Gives someone else's round any other code, which must make no difference to what `query` sends.
fn is_kept<T: Owned, E: Owned>(
  edit db: State,
  user: User,
  other: OtherCode,
  query: fn(State) -> T fails E,
) -> ProofOnly<Bool> {
  round = db.rounds.get(other.round_id) else return proof_only(true)
  if round.host_id == user.id { return proof_only(true) }

  before = outcome(() => query(db))
  db.rounds.put(other.round_id, other.round)
  after = outcome(() => query(db))
  proof_only(if round.differs_only_in_code(other.round) { identical(before, after) })
}

pub fn kept_by_home(edit db: State, user: User, other: OtherCode) -> ProofOnly<Bool> fails nothing {
  claim result

  is_kept(edit db, user, other, it => home.my_rounds(user, it))
}

pub fn kept_by_round(edit db: State, user: User, other: OtherCode, id: Text) -> ProofOnly<Bool>
    fails nothing {
  claim result

  is_kept(edit db, user, other, it => rounds.show(user, it, id))
}

pub fn kept_by_puzzles(edit db: State, user: User, other: OtherCode, id: Text) -> ProofOnly<Bool>
    fails nothing {
  claim result

  is_kept(edit db, user, other, it => puzzles.list(user, it, id))
}

pub fn kept_by_desk(edit db: State, user: User, other: OtherCode, id: Text) -> ProofOnly<Bool>
    fails nothing {
  claim result

  is_kept(edit db, user, other, it => puzzles.desk(user, it, id))
}

pub fn kept_by_methods(edit db: State, user: User, other: OtherCode, id: Text) -> ProofOnly<Bool>
    fails nothing {
  claim result

  is_kept(edit db, user, other, it => results.methods(user, it, id))
}

pub fn kept_by_turnout(edit db: State, user: User, other: OtherCode, id: Text) -> ProofOnly<Bool>
    fails nothing {
  claim result

  is_kept(edit db, user, other, it => results.final_turnout(user, it, id))
}

pub fn kept_by_standings(edit db: State, user: User, other: OtherCode, id: Text) -> ProofOnly<Bool>
    fails nothing {
  claim result

  is_kept(edit db, user, other, it => results.final_standings(user, it, id))
}

pub fn kept_by_running_score(
  edit db: State,
  user: User,
  other: OtherCode,
  id: Text,
) -> ProofOnly<Bool> fails nothing {
  claim result

  spec before = db
  kept = is_kept(edit db, user, other, it => series.running_score(user, it, id))
  prove differ_only_in_codes(before, db) or kept
  proof if differ_only_in_codes(before, db) {
    codes_leave_series_alone(before, db, user)
    same_score(before, db, user, id)
  }

  kept
}

// ## Lemmas

spec fn differ_only_in_codes(one: State, other: State) -> Bool {
  identical(other, State { ..one, rounds: other.rounds }) and every id: Text {
    if one.rounds.row(id) is some(was) {
      other.rounds.row(id) is some(now) and was.differs_only_in_code(now)
    } else {
      other.rounds.row(id) is none
    }
  }
}

proof fn codes_leave_series_alone(one: State, other: State, user: User) {
  require differ_only_in_codes(one, other)
  claim have_same_history(one, other, user.id)
  claim have_same_standings(one, other, user)
}
