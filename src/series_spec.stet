// What a running score has to be, given the saved rows. None of this runs.
import ./game_spec { chose_to_play, has_seat, is_open, plays_in }
import ./results_spec { earned, took_part }
import ./state { Rounds, State }

// Whether `ids` has a round, then the one that it followed, and so on back to the very first.
pub spec fn is_series(rounds: Rounds, round_id: Str, ids: [Text]) -> Bool {
  ids.first() == round_id and every i, id in ids {
    rounds.row(id) is some(round) and round.previous_id == ids.get(i + 1)
  }
}

// Whether someone played in the round at `i`, and there's no sign that they were ever in the next.
pub spec fn lost_touch(db: State, user_id: Str, series: [Text], i: Int) -> Bool {
  0 < i < series.size
    and plays_in(db, user_id, series[i])
    and not chose_to_play(db, user_id, series[i])
    and not has_seat(db, user_id, series[i - 1])
}

// How many of a series' rounds have been played since someone last lost touch with it.
pub spec fn reach(db: State, user_id: Str, series: [Text]) -> Int {
  claim 0 <= result <= series.size
  claim result == series.size or lost_touch(db, user_id, series, result)
  claim every i in 0..result { not lost_touch(db, user_id, series, i) }

  range_list(0, series.size).find_where(i => lost_touch(db, user_id, series, i)) else series.size
}

// Those of them that they played in.
pub spec fn own_part(db: State, user_id: Str, series: [Text]) -> List<Text> {
  series[..reach(db, user_id, series)].filter(id => plays_in(db, user_id, id))
}

pub spec fn is_in_standings(db: State, user_id: Str, round_id: Str) -> Bool {
  not is_open(db, round_id) and took_part(db, user_id, round_id)
}

// What a round's standings give someone, or 0 if they aren't in them.
pub spec fn points_in(db: State, user_id: Str, round_id: Str) -> Int {
  if not is_in_standings(db, user_id, round_id) { return 0 }
  awards = db.puzzles_in(round_id).map(((id, _)) => earned(db, id, user_id))
  2 * awards.count(it => it.is_match)
    + awards.count(it => it.is_shortest)
    + awards.sum(it => it.for_setting)
}
