// What a round's players see once it has closed.
import server/backend { User }
import ../share/method { Method }
import ./access
import ./account
import ./game_spec { author_ids, handed_in, is_revealed_to, sees_puzzle }
import ./ranking { Entry, Ranked }
import ./results_spec { numbered, place_of, saved_entries }
import ./standings { Standing }
import ./state { Puzzle, State }

// `attempt_number` is none for the setter's method, and `place` is none for a miss.
pub data RevealedMethod { author: Text, attempt_number: Int?, place: Int?, method: Method }

// Gives every method for a puzzle, best first, or none of them while its round is open.
export query methods(user: User, db: State, puzzle_id: Text) -> List<RevealedMethod> {
  claim if succeeds and not result.is_empty() {
    db.puzzles.row(puzzle_id) is some(asked) and db.is_closed(asked.round_id)
  }

  claim succeeds == sees_puzzle(db, user.id, puzzle_id)

  // Once the round has closed, each method is there just once, under its author's name.
  claim if succeeds and is_revealed_to(db, user.id, puzzle_id) {
    is_permutation(
      result.map(it => (it.author, it.attempt_number, it.method)),
      saved_entries(db, puzzle_id)
        .map(it => (db.names.row(it.author_id) else "", it.attempt_number, it.method)),
    )
  }

  claim if succeeds {
    every it in result { it.place == place_of(db, puzzle_id, it.method) }
  }

  claim if succeeds {
    every i in 1..result.size {
      if result[i].place is not none {
        result[i - 1].place is not none
          and result[i - 1].method.steps.size <= result[i].method.steps.size
      }
    }
  }

  (puzzle, round) = access.puzzle(db, user, puzzle_id, :look)
  if round.is_open() { return [] }
  in_order = ranked_methods(db, user, puzzle_id, puzzle)
  proof permutation_map(
    in_order.map(it => it.entry),
    saved_entries(db, puzzle_id),
    it => (db.names.row(it.author_id) else "", it.attempt_number, it.method),
  )
  in_order.map(ranked => RevealedMethod {
    author: account.name_of(db, ranked.entry.author_id),
    attempt_number: ranked.entry.attempt_number,
    place: ranked.place,
    method: ranked.entry.method,
  })
}

// There are none while the round is open.
export query final_standings(user: User, db: State, round_id: Text) -> List<Standing> {
  claim if succeeds and not result.is_empty() { db.is_closed(round_id) }

  if access.round(db, user, round_id, :look).is_open() { return [] }
  rankings = db.puzzles_in(round_id).map(((id, puzzle)) => ranked_methods(db, user, id, puzzle))

  // Someone who has left may still have methods here.
  var everyone = Set.of(db.player_ids(round_id))
  for ranked in rankings {
    for it in ranked { everyone.add(it.entry.author_id) }
  }

  var all = List<Standing>()
  for id in everyone {
    all.push(Standing(id, account.name_of(db, id), rankings.map(it => ranking.award(it, id))))
  }

  standings.placed(all)
}

fn ranked_methods(db: State, user: User, puzzle_id: Str, puzzle: Puzzle) -> List<Ranked> {
  proved require db.puzzles.row(puzzle_id) == puzzle and is_revealed_to(db, user.id, puzzle_id)
  claim is_permutation(result.map(it => it.entry), saved_entries(db, puzzle_id))
  claim every it in result { it.place == place_of(db, puzzle_id, it.entry.method) }
  claim ranking.is_best_first(result)

  by_author = access.revealed_methods(db, user, puzzle_id)
  all = entries(puzzle, by_author)
  proof flat_map_same(
    by_author,
    ((id, own)) => numbered(puzzle, id, own),
    author_ids(db, puzzle_id),
    id => numbered(puzzle, id, handed_in(db, puzzle_id, id)),
  )
  prove all == saved_entries(db, puzzle_id)
  ranking.rank(puzzle.pattern, all)
}

fn entries(puzzle: Puzzle, by_author: [(Text, List<Method>)]) -> List<Entry> {
  claim result == by_author.flat_map(((id, own)) => numbered(puzzle, id, own))

  var all = List<Entry>()
  for (author_id, their_methods) in by_author {
    for i, method in their_methods {
      attempt_number: Int? = if author_id == puzzle.setter_id { none } else { i + 1 }
      all.push(Entry { author_id, attempt_number, method })
    }
  }

  all
}
