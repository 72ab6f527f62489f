// Proves that only a round's host is sent its invitation, in any field of any reply. Nothing calls
// these functions.
import server/backend { User }
import ./access { own_series }
import ./game_spec { plays_in }
import ./home
import ./puzzles
import ./results
import ./rounds
import ./secrecy { outcome }
import ./series { all_lines, lines_in }
import ./series_spec { is_series, lost_touch, own_part, reach }
import ./state { Round, State }

pub data OtherCode { round_id: Text, round: Round }

// Gives someone else's round any other code, which must make no difference to what `query` sends.
fn is_kept<T: Owned, E: Owned>(
  edit db: State,
  user: User,
  other: OtherCode,
  query: fn(State) -> T fails E,
) -> ProofOnly<Bool> {
  round = db.rounds.get(other.round_id) else return proof_only(true)
  if round.host_id == user.id { return proof_only(true) }

  before = outcome(() => query(db))
  db.rounds.put(other.round_id, other.round)
  after = outcome(() => query(db))
  proof_only(if round.differs_only_in_code(other.round) { identical(before, after) })
}

pub fn kept_by_home(edit db: State, user: User, other: OtherCode) -> ProofOnly<Bool> fails nothing {
  claim result

  is_kept(edit db, user, other, it => home.my_rounds(user, it))
}

pub fn kept_by_round(edit db: State, user: User, other: OtherCode, id: Text) -> ProofOnly<Bool>
    fails nothing {
  claim result

  is_kept(edit db, user, other, it => rounds.show(user, it, id))
}

pub fn kept_by_puzzles(edit db: State, user: User, other: OtherCode, id: Text) -> ProofOnly<Bool>
    fails nothing {
  claim result

  is_kept(edit db, user, other, it => puzzles.list(user, it, id))
}

pub fn kept_by_desk(edit db: State, user: User, other: OtherCode, id: Text) -> ProofOnly<Bool>
    fails nothing {
  claim result

  is_kept(edit db, user, other, it => puzzles.desk(user, it, id))
}

pub fn kept_by_methods(edit db: State, user: User, other: OtherCode, id: Text) -> ProofOnly<Bool>
    fails nothing {
  claim result

  is_kept(edit db, user, other, it => results.methods(user, it, id))
}

pub fn kept_by_turnout(edit db: State, user: User, other: OtherCode, id: Text) -> ProofOnly<Bool>
    fails nothing {
  claim result

  is_kept(edit db, user, other, it => results.final_turnout(user, it, id))
}

pub fn kept_by_standings(edit db: State, user: User, other: OtherCode, id: Text) -> ProofOnly<Bool>
    fails nothing {
  claim result

  is_kept(edit db, user, other, it => results.final_standings(user, it, id))
}

pub fn kept_by_running_score(
  edit db: State,
  user: User,
  other: OtherCode,
  id: Text,
) -> ProofOnly<Bool> fails nothing {
  claim result

  spec before = db
  kept = is_kept(edit db, user, other, it => series.running_score(user, it, id))
  proof same_rounds(before, db, user, id)
  proof same_series(before, db, user, id)
  kept
}

// ## Lemmas

spec fn differ_only_in_codes(one: State, other: State) -> Bool {
  identical(other, State { ..one, rounds: other.rounds }) and every id: Text {
    if one.rounds.row(id) is some(was) {
      other.rounds.row(id) is some(now) and was.differs_only_in_code(now)
    } else {
      other.rounds.row(id) is none
    }
  }
}

proof fn same_rounds(one: State, other: State, user: User, round_id: Text) {
  claim if differ_only_in_codes(one, other)
      and own_series(one, user, round_id) returns own
      and own_series(other, user, round_id) returns others {
    own == others
  }

  if differ_only_in_codes(one, other)
      and state.series_ids(one.rounds, round_id) returns ids
      and state.series_ids(other.rounds, round_id) returns other_ids {
    same_own_part(one, other, user.id, round_id, ids, other_ids)
  }
}

proof fn same_series(one: State, other: State, user: User, round_id: Text) {
  claim if differ_only_in_codes(one, other)
      and own_series(one, user, round_id) returns own
      and all_lines(one, user, own) returns first
      and all_lines(other, user, own) returns second {
    first == second
  }

  if differ_only_in_codes(one, other) and own_series(one, user, round_id) returns own {
    same_lines(one, other, user, own)
  }
}

proof fn same_own_part(
  one: State,
  other: State,
  user_id: Text,
  round_id: Text,
  ids: List<Text>,
  other_ids: List<Text>,
) {
  require differ_only_in_codes(one, other)
  require is_series(one.rounds, round_id, ids) and is_series(other.rounds, round_id, other_ids)
  claim own_part(one, user_id, ids) == own_part(other, user_id, other_ids)

  prove every i in 0..=ids.size { ids.get(i) == other_ids.get(i) }
  prove ids == other_ids
  prove every id: Text { plays_in(one, user_id, id) == plays_in(other, user_id, id) }
  prove every i: Int {
    lost_touch(one, user_id, ids, i) == lost_touch(other, user_id, ids, i)
  }

  end = reach(one, user_id, ids)
  prove end == reach(other, user_id, other_ids)
  filter_same(ids[..end], id => plays_in(one, user_id, id), id => plays_in(other, user_id, id))
}

proof fn same_lines(one: State, other: State, user: User, ids: List<Text>) {
  require differ_only_in_codes(one, other)
  require every id in ids { plays_in(one, user.id, id) }
  claim if all_lines(one, user, ids) returns first and all_lines(other, user, ids) returns second {
    first == second
  }

  if all_lines(one, user, ids) returns _ and all_lines(other, user, ids) returns _ {
    prove every id in ids { lines_in(one, user, id) == lines_in(other, user, id) } by {
      same_standings(one, other, user, id)
    }
  }
}

proof fn same_standings(one: State, other: State, user: User, round_id: Text) {
  require differ_only_in_codes(one, other) and plays_in(one, user.id, round_id)
  claim lines_in(one, user, round_id) == lines_in(other, user, round_id)
}
