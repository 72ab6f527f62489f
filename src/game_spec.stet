// The words in which the server's claims are written. None of this runs.
//
// These read the rows directly, and call nothing in access.stet, or a slip there would change a
// claim along with the code.
import server/private_rows
import ../share/method { Method }
import ./state { State }

pub spec fn plays_in(db: State, user_id: Str, round_id: Str) -> Bool {
  db.rounds.row(round_id) is not none and db.players.row((round_id, user_id)) is not none
}

pub spec fn hosts(db: State, user_id: Str, round_id: Str) -> Bool {
  plays_in(db, user_id, round_id) and db.rounds.row(round_id)?.host_id == user_id
}

pub spec fn is_still_playing(db: State, user_id: Str, round_id: Str) -> Bool {
  db.players.row((round_id, user_id))?.is_done == false
}

pub spec fn is_open(db: State, round_id: Str) -> Bool {
  db.rounds.row(round_id) is some(round) and round.closed_at is none
}

// Whether a round's player has done something there that only they could do.
pub spec fn is_willing(db: State, user_id: Str, round_id: Str) -> Bool {
  player = db.players.row((round_id, user_id)) else return false
  player.came_by_link() or player.is_done or any puzzle_id: Text {
    db.puzzles.row(puzzle_id)?.round_id == round_id
      and db.methods.row((puzzle_id, user_id)) is not none
  }
}

pub spec fn sees_puzzle(db: State, user_id: Str, puzzle_id: Str) -> Bool {
  db.puzzles.row(puzzle_id) is some(puzzle) and plays_in(db, user_id, puzzle.round_id)
}

pub spec fn is_revealed_to(db: State, user_id: Str, puzzle_id: Str) -> Bool {
  db.puzzles.row(puzzle_id) is some(puzzle)
    and plays_in(db, user_id, puzzle.round_id)
    and not is_open(db, puzzle.round_id)
}

// Everyone who has handed in a method for a puzzle, each once.
pub spec fn author_ids(db: State, puzzle_id: Str) -> List<Text> {
  claim every id: Text {
    result.has(id) == (db.methods.row((puzzle_id, id)) is not none)
  }

  claim every i in 1..result.size { result[i - 1] < result[i] }

  db.methods.entries().filter(row => row.0.0 == puzzle_id).map(row => row.0.1)
}

// What someone has handed in for a puzzle, in order.
pub spec fn handed_in(db: State, puzzle_id: Str, user_id: Str) -> List<Method> {
  sealed = db.methods.row((puzzle_id, user_id)) else return []
  sealed.read(private_rows.read_as(sealed.owner)) else []
}
