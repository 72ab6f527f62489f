// What the first screen shows of each round that someone plays in.
import server/backend { User }
import ../share/round_kind { RoundKind }
import ./access
import ./account
import ./game_spec { plays_in }
import ./puzzles { ShownPuzzle }
import ./state { Round, State }

const max_previews = 3

pub data RoundCard {
  key id: Text,
  title: Text,
  host: Text,
  kind: RoundKind,
  player_count: Int,
  closed_at: Moment?,
  newest_puzzles: List<ShownPuzzle>,
  puzzles_to_solve: Int,
}

export query my_rounds(user: User, db: State) -> List<RoundCard> {
  claim succeeds and every id: Text {
    (any it in result { it.id == id }) == plays_in(db, user.id, id)
  }

  claim succeeds and every it in result {
    every puzzle in it.newest_puzzles { db.puzzles.row(puzzle.id)?.round_id == it.id }
  }

  own = access.own_rounds(db, user)
  own.map(((id, round)) => card(db, id, round, puzzles.all_shown(db, user, id, round)))
}

fn card(db: State, id: Str, round: Round, shown: [ShownPuzzle]) -> RoundCard {
  claim result.id == id
  claim every puzzle in result.newest_puzzles { shown.has(puzzle) }

  posted = shown.reversed()
  RoundCard {
    id,
    title: round.title,
    host: account.name_of(db, round.host_id),
    kind: round.kind,
    player_count: db.players.count_under(id),
    closed_at: round.closed_at,
    newest_puzzles: posted[..min(posted.size, max_previews)],
    puzzles_to_solve: posted.count(puzzle => puzzle.progress.is_still_solvable()),
  }
}
