// The running score of the rounds that follow one another by "Play again".
import server/backend { User }
import ./access
import ./results
import ./standings { Standing }
import ./state { State }

// `since` is the title of the oldest round that's covered.
pub data RunningScore { round_count: Int, since: Text, standings: List<Standing> }

// This is none in the user's first round of a series, whether or not others played before it.
export query running_score(user: User, db: State, round_id: Text) -> RunningScore? {
  _ = access.round(db, user, round_id, :look)
  ids = access.own_series(db, user, round_id)
  if ids.size < 2 { return none }
  RunningScore {
    round_count: ids.count(id => db.is_closed(id)),
    since: access.round(db, user, ids[ids.size - 1], :look).title,
    standings: standings.combined(ids.flat_map(id => results.final_standings(user, db, id))),
  }
}
