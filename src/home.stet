// What the first screen shows of each round that someone plays in.
import server/backend { User }
import ./access
import ./account
import ./puzzles { ShownPuzzle }
import ./state { State }

const max_previews = 3

pub data RoundCard {
  key id: Text,
  title: Text,
  host: Text,
  player_count: Int,
  closed_at: Moment?,
  newest_puzzles: List<ShownPuzzle>,
  puzzles_to_solve: Int,
}

export query my_rounds(user: User, db: State) -> List<RoundCard> {
  access.round_ids(db, user).map(id => card(db, user, id))
}

fn card(db: State, user: User, id: Str) -> RoundCard {
  round = access.round(db, user, id, :look)
  posted = puzzles.list(user, db, id).reversed()
  RoundCard {
    id,
    title: round.title,
    host: account.name_of(db, round.host_id),
    player_count: db.players.count_under(id),
    closed_at: round.closed_at,
    newest_puzzles: posted[..min(posted.size, max_previews)],
    puzzles_to_solve: posted.count(puzzle => puzzle.progress.is_still_solvable()),
  }
}
