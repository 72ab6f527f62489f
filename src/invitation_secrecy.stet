// Proves that only a round's host is sent its invitation, in any field of any reply. Nothing calls
// these functions.
import server/backend { User }
import ./home
import ./puzzles
import ./results
import ./rounds
import ./secrecy { outcome }
import ./state { State }

pub data OtherCode { round_id: Text, code: Text }

// Gives someone else's round any other code, which must make no difference to what `query` sends.
fn is_kept<T: Owned, E: Owned>(
  edit db: State,
  user: User,
  other: OtherCode,
  query: fn(State) -> T fails E,
) -> ProofOnly<Bool> {
  var round = db.rounds.get(other.round_id) else return proof_only(true)
  if round.host_id == user.id { return proof_only(true) }

  before = outcome(() => query(db))
  round.invitation = other.code
  db.rounds.put(other.round_id, round)
  after = outcome(() => query(db))
  proof_only(identical(before, after))
}

pub fn kept_by_home(edit db: State, user: User, other: OtherCode) -> ProofOnly<Bool> fails nothing {
  claim result

  is_kept(edit db, user, other, it => home.my_rounds(user, it))
}

pub fn kept_by_round(edit db: State, user: User, other: OtherCode, id: Text) -> ProofOnly<Bool>
    fails nothing {
  claim result

  is_kept(edit db, user, other, it => rounds.show(user, it, id))
}

pub fn kept_by_puzzles(edit db: State, user: User, other: OtherCode, id: Text) -> ProofOnly<Bool>
    fails nothing {
  claim result

  is_kept(edit db, user, other, it => puzzles.list(user, it, id))
}

pub fn kept_by_desk(edit db: State, user: User, other: OtherCode, id: Text) -> ProofOnly<Bool>
    fails nothing {
  claim result

  is_kept(edit db, user, other, it => puzzles.desk(user, it, id))
}

pub fn kept_by_methods(edit db: State, user: User, other: OtherCode, id: Text) -> ProofOnly<Bool>
    fails nothing {
  claim result

  is_kept(edit db, user, other, it => results.methods(user, it, id))
}

pub fn kept_by_standings(edit db: State, user: User, other: OtherCode, id: Text) -> ProofOnly<Bool>
    fails nothing {
  claim result

  is_kept(edit db, user, other, it => results.final_standings(user, it, id))
}
