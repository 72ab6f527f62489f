// The running score of the rounds that follow one another by "Play again".
import server/backend { User }
import ./access
import ./game_spec { is_open, plays_in }
import ./results
import ./series_spec { is_in_standings, own_part, points_in }
import ./standings { Standing, points_of }
import ./state { State }

// `since` is the title of the oldest round that's covered.
pub data RunningScore { round_count: Int, since: Text, standings: List<Standing> }

// This is none in the user's first round of a series, whether or not others played before it.
export query running_score(user: User, db: State, round_id: Text) -> RunningScore? {
  spec own = own_part(db, user.id, state.series_ids(db.rounds, round_id))
  claim succeeds == plays_in(db, user.id, round_id)
  claim if succeeds { (result is none) == (own.size < 2) }
  claim if succeeds and result is some(score) {
    score.round_count == own.count(id => not is_open(db, id))
      and db.rounds.row(own[own.size - 1])?.title == score.since
  }

  // Everyone in those rounds' standings has one line, with the sum of their points there.
  claim every who: Text {
    if succeeds and result is some(score) {
      (any it in score.standings { it.player_id == who })
        == any id in own { is_in_standings(db, who, id) }
    }
  }

  claim if succeeds and result is some(score) {
    score.standings.all_distinct(it => it.player_id) and standings.are_placed(score.standings)
  }

  claim if succeeds and result is some(score) {
    every it in score.standings {
      it.name == (db.names.row(it.player_id) else "")
        and it.points == own.sum(id => points_in(db, it.player_id, id))
    }
  }

  // Nobody is named whom the user couldn't already find in the standings of a round of their own.
  claim if succeeds and result is some(score) {
    every it in score.standings {
      any id: Text {
        plays_in(db, user.id, id) and is_in_standings(db, it.player_id, id)
      }
    }
  }

  _ = access.round(db, user, round_id, :look)
  ids = access.own_series(db, user, round_id)
  if ids.size < 2 { return none }
  RunningScore {
    round_count: ids.count(id => db.is_closed(id)),
    since: access.round(db, user, ids[ids.size - 1], :look).title,
    standings: standings.combined(all_lines(db, user, ids)),
  }
}

pub fn all_lines(db: State, user: User, round_ids: [Text]) -> List<Standing> {
  proved require every id in round_ids { plays_in(db, user.id, id) }
  claim every who: Text {
    (any it in result { it.player_id == who })
      == any id in round_ids { is_in_standings(db, who, id) }
  }

  claim every who: Text {
    points_of(who, result) == round_ids.sum(id => points_in(db, who, id))
  }

  claim every it in result { it.name == (db.names.row(it.player_id) else "") }

  // This tells the proofs about secrets that nothing but each round's standings goes in.
  claim every id in round_ids { lines_in(db, user, id) returns _ }
  claim result == round_ids.flat_map(id => lines_in(db, user, id))

  round_ids.flat_map(id => lines_in(db, user, id))
}

pub fn lines_in(db: State, user: User, round_id: Text) -> List<Standing> {
  proved require plays_in(db, user.id, round_id)
  claim every who: Text {
    (any it in result { it.player_id == who }) == is_in_standings(db, who, round_id)
  }

  claim every who: Text { points_of(who, result) == points_in(db, who, round_id) }
  claim every it in result { it.name == (db.names.row(it.player_id) else "") }

  results.final_standings(user, db, round_id) catch _ { never }
}
