// Shows what a running score depends on. The proofs about methods and about invitations both use
// this, and so each only has to show that its secret makes no difference to those things.
import server/backend { User }
import ./access { own_series }
import ./game_spec { chose_to_play, has_seat, plays_in }
import ./series { all_lines, lines_in }
import ./series_spec { is_series, lost_touch, own_part, reach }
import ./state { State }

// Whether the same rounds follow one another, and the user had the same part in each.
pub spec fn have_same_history(one: State, other: State, user_id: Str) -> Bool {
  every id: Text {
    one.rounds.row(id)?.previous_id == other.rounds.row(id)?.previous_id
      and plays_in(one, user_id, id) == plays_in(other, user_id, id)
      and has_seat(one, user_id, id) == has_seat(other, user_id, id)
      and chose_to_play(one, user_id, id) == chose_to_play(other, user_id, id)
  }
}

// Whether each of the user's rounds has the same standings.
pub spec fn have_same_standings(one: State, other: State, user: User) -> Bool {
  every id: Text {
    if plays_in(one, user.id, id)
        and plays_in(other, user.id, id)
        and lines_in(one, user, id) returns first
        and lines_in(other, user, id) returns second {
      first == second
    }
  }
}

// The score covers the same rounds, and adds up the same lines.
pub proof fn same_score(one: State, other: State, user: User, round_id: Text) {
  require have_same_history(one, other, user.id) and have_same_standings(one, other, user)
  claim if own_series(one, user, round_id) returns own
      and own_series(other, user, round_id) returns others {
    own == others
  }

  claim if own_series(one, user, round_id) returns own
      and all_lines(one, user, own) returns first
      and all_lines(other, user, own) returns second {
    first == second
  }

  if state.series_ids(one.rounds, round_id) returns ids
      and state.series_ids(other.rounds, round_id) returns other_ids {
    same_own_part(one, other, user.id, round_id, ids, other_ids)
  }

  if own_series(one, user, round_id) returns own { same_lines(one, other, user, own) }
}

proof fn same_own_part(
  one: State,
  other: State,
  user_id: Text,
  round_id: Text,
  ids: List<Text>,
  other_ids: List<Text>,
) {
  require have_same_history(one, other, user_id)
  require is_series(one.rounds, round_id, ids) and is_series(other.rounds, round_id, other_ids)
  claim own_part(one, user_id, ids) == own_part(other, user_id, other_ids)

  prove every i in 0..=ids.size { ids.get(i) == other_ids.get(i) }
  prove ids == other_ids
  prove every i: Int {
    lost_touch(one, user_id, ids, i) == lost_touch(other, user_id, ids, i)
  }

  end = reach(one, user_id, ids)
  prove end == reach(other, user_id, other_ids)
  filter_same(ids[..end], id => plays_in(one, user_id, id), id => plays_in(other, user_id, id))
}

proof fn same_lines(one: State, other: State, user: User, ids: List<Text>) {
  require have_same_standings(one, other, user)
  require every id in ids { plays_in(one, user.id, id) and plays_in(other, user.id, id) }
  claim if all_lines(one, user, ids) returns first and all_lines(other, user, ids) returns second {
    first == second
  }

  if all_lines(one, user, ids) returns _ and all_lines(other, user, ids) returns _ {
    prove every id in ids { lines_in(one, user, id) == lines_in(other, user, id) }
    prove ids.flat_map(id => lines_in(one, user, id))
      == ids.flat_map(id => lines_in(other, user, id))
  }
}
