// The words in which the server's claims are written. None of this runs.
//
// These read the rows directly, and call nothing in access.stet, or a slip there would change a
// claim along with the code. Where State has a method of the same name, it's the code for the same
// idea, and claims to give the same answer.
//
// Here and in the code, a function that asks about a person in a round takes the person first.
// Only a table's key has the round first, so that a round's rows are together.
import server/private_rows
import ../share/method { Method }
import ./state { Round, State }

pub spec fn plays_in(db: State, user_id: Str, round_id: Str) -> Bool {
  db.rounds.row(round_id) is not none and db.players.row((round_id, user_id)) is not none
}

// Whether someone has one of a round's seats, and so belongs in its list of players.
pub spec fn has_seat(db: State, user_id: Str, round_id: Str) -> Bool {
  db.players.row((round_id, user_id)) is not none or db.leavers.row((round_id, user_id)) is not none
}

pub spec fn hosts(db: State, user_id: Str, round_id: Str) -> Bool {
  plays_in(db, user_id, round_id) and db.rounds.row(round_id)?.host_id == user_id
}

// Whether someone is a round's player, and doesn't have "done" on.
pub spec fn is_still_playing(db: State, user_id: Str, round_id: Str) -> Bool {
  db.players.row((round_id, user_id))?.is_done == false
}

pub spec fn is_open(db: State, round_id: Str) -> Bool {
  db.rounds.row(round_id) is some(round) and round.closed_at is none
}

// If the clock has been set back, this counts the rounds that now seem to be in the future too.
pub spec fn started_in_last_day(db: State, user_id: Str, now: Moment) -> Int {
  db.rounds.entries().count(row => is_recent(row.1, user_id, now))
}

pub spec fn is_recent(round: Round, user_id: Str, now: Moment) -> Bool {
  round.host_id == user_id and round.started_at is some(moment) and moment > now - 24h
}

// Whether a round's player has done something there that only they could do.
pub spec fn chose_to_play(db: State, user_id: Str, round_id: Str) -> Bool {
  player = db.players.row((round_id, user_id)) else return false
  player.came_by_link() or player.is_done or any puzzle_id: Text {
    db.puzzles.row(puzzle_id)?.round_id == round_id
      and db.methods.row((puzzle_id, user_id)) is not none
  }
}

pub spec fn sees_puzzle(db: State, user_id: Str, puzzle_id: Str) -> Bool {
  db.puzzles.row(puzzle_id) is some(puzzle) and plays_in(db, user_id, puzzle.round_id)
}

pub spec fn is_revealed_to(db: State, user_id: Str, puzzle_id: Str) -> Bool {
  db.puzzles.row(puzzle_id) is some(puzzle)
    and plays_in(db, user_id, puzzle.round_id)
    and not is_open(db, puzzle.round_id)
}

// Everyone who has handed in a method for a puzzle, each once.
pub spec fn author_ids(db: State, puzzle_id: Str) -> List<Text> {
  claim every id: Text {
    result.has(id) == (db.methods.row((puzzle_id, id)) is not none)
  }

  claim every i in 1..result.size { result[i - 1] < result[i] }

  db.methods.entries().filter(row => row.0.0 == puzzle_id).map(row => row.0.1)
}

// What someone has handed in for a puzzle, in order.
pub spec fn handed_in(db: State, puzzle_id: Str, user_id: Str) -> List<Method> {
  sealed = db.methods.row((puzzle_id, user_id)) else return []
  sealed.read(private_rows.read_as(sealed.owner)) else []
}

pub spec fn methods_by_author(db: State, puzzle_id: Str) -> List<(Text, List<Method>)> {
  author_ids(db, puzzle_id).map(id => (id, handed_in(db, puzzle_id, id)))
}

// ## What a mutation leaves alone
// The rules let a host close their round or remove its players in any change at all. So each
// mutation has to claim for itself that it does no more than it was asked to.

pub spec fn only_seat_changed(before: State, after: State, user_id: Str, round_id: Str) -> Bool {
  identical(after, State { ..before, players: after.players, leavers: after.leavers })
    and after.players.differs_only_at(before.players, (round_id, user_id))
    and after.leavers.differs_only_at(before.leavers, (round_id, user_id))
}

pub spec fn only_link_changed(before: State, after: State, round_id: Str) -> Bool {
  after.rounds.differs_only_at(before.rounds, round_id)
    and before.rounds.row(round_id) is some(was)
    and after.rounds.row(round_id) is some(now)
    and was.differs_only_in_code(now)
}

pub spec fn other_rounds_stay(before: State, after: State, round_id: Str) -> Bool {
  identical(after, State { ..before, rounds: after.rounds, players: after.players })
    and after.rounds.differs_only_at(before.rounds, round_id)
    and every key: (Text, Text) {
      key.0 == round_id or after.players.row(key) == before.players.row(key)
    }
}
