// What a round's players see once it has closed.
import server/backend { User }
import ../share/method { Method }
import ./access
import ./account
import ./ranking { Entry, Ranked }
import ./standings { Standing }
import ./state { Puzzle, State }

// `attempt_number` is none for the setter's method, and `place` is none for a miss.
pub data RevealedMethod { author: Text, attempt_number: Int?, place: Int?, method: Method }

// Gives every method for a puzzle, best first, or none of them while its round is open.
export query methods(user: User, db: State, puzzle_id: Text) -> List<RevealedMethod> {
  claim if succeeds and not result.is_empty() {
    db.puzzles.row(puzzle_id) is some(asked) and db.is_closed(asked.round_id)
  }

  (puzzle, round) = access.puzzle(db, user, puzzle_id, :look)
  if round.is_open() { return [] }
  ranked_methods(db, user, puzzle_id, puzzle).map(ranked => RevealedMethod {
    author: account.name_of(db, ranked.entry.author_id),
    attempt_number: ranked.entry.attempt_number,
    place: ranked.place,
    method: ranked.entry.method,
  })
}

// There are none while the round is open.
export query final_standings(user: User, db: State, round_id: Text) -> List<Standing> {
  claim if succeeds and not result.is_empty() { db.is_closed(round_id) }

  if access.round(db, user, round_id, :look).is_open() { return [] }
  rankings = db.puzzles_in(round_id).map(((id, puzzle)) => ranked_methods(db, user, id, puzzle))

  // Someone who has left may still have methods here.
  var everyone = Set.of(db.player_ids(round_id))
  for ranked in rankings {
    for it in ranked { everyone.add(it.entry.author_id) }
  }

  var all = List<Standing>()
  for id in everyone {
    all.push(Standing(id, account.name_of(db, id), rankings.map(it => ranking.award(it, id))))
  }

  standings.placed(all)
}

fn ranked_methods(db: State, user: User, puzzle_id: Str, puzzle: Puzzle) -> List<Ranked> {
  ranking.rank(puzzle.pattern, entries(puzzle, access.revealed_methods(db, user, puzzle_id)))
}

fn entries(puzzle: Puzzle, by_author: [(Text, List<Method>)]) -> List<Entry> {
  var all = List<Entry>()
  for (author_id, their_methods) in by_author {
    for i, method in their_methods {
      attempt_number: Int? = if author_id == puzzle.setter_id { none } else { i + 1 }
      all.push(Entry { author_id, attempt_number, method })
    }
  }

  all
}
