// What a round's players see once it has closed.
part results_lemmas

import server/backend { User }
import ../share/method { Method }
import ./access
import ./account
import ./game_spec { author_ids, handed_in, is_open, is_revealed_to, plays_in, sees_puzzle }
import ./ranking { Entry, Ranked }
import ./results_spec { adds_up, earned, numbered, place_of, saved_entries, took_part }
import ./standings { Standing }
import ./state { Puzzle, State }

// `attempt_number` is none for the setter's method, and `place` is none for a miss.
pub data RevealedMethod { author: Text, attempt_number: Int?, place: Int?, method: Method }

// Gives every method for a puzzle, best first, or none of them while its round is open.
export query methods(user: User, db: State, puzzle_id: Text) -> List<RevealedMethod> {
  claim if succeeds and not result.is_empty() {
    db.puzzles.row(puzzle_id) is some(asked) and db.is_closed(asked.round_id)
  }

  claim succeeds == sees_puzzle(db, user.id, puzzle_id)

  // Once the round has closed, each method is there just once, under its author's name.
  claim if succeeds and is_revealed_to(db, user.id, puzzle_id) {
    is_permutation(
      result.map(it => (it.author, it.attempt_number, it.method)),
      saved_entries(db, puzzle_id)
        .map(it => (db.names.row(it.author_id) else "", it.attempt_number, it.method)),
    )
  }

  claim if succeeds {
    every it in result { it.place == place_of(db, puzzle_id, it.method) }
  }

  claim if succeeds {
    every i in 1..result.size {
      if result[i].place is not none {
        result[i - 1].place is not none
          and result[i - 1].method.steps.size <= result[i].method.steps.size
      }
    }
  }

  (puzzle, round) = access.puzzle(db, user, puzzle_id, :look)
  if round.is_open() { return [] }
  in_order = ranked_methods(db, user, puzzle_id, puzzle)
  proof permutation_map(
    in_order.map(it => it.entry),
    saved_entries(db, puzzle_id),
    it => (db.names.row(it.author_id) else "", it.attempt_number, it.method),
  )
  in_order.map(ranked => RevealedMethod {
    author: account.name_of(db, ranked.entry.author_id),
    attempt_number: ranked.entry.attempt_number,
    place: ranked.place,
    method: ranked.entry.method,
  })
}

// There are none while the round is open.
export query final_standings(user: User, db: State, round_id: Text) -> List<Standing> {
  claim if succeeds and not result.is_empty() { db.is_closed(round_id) }
  claim succeeds == plays_in(db, user.id, round_id)

  // Once the round has closed, everyone who took part is listed once, and nobody else is.
  claim every id: Text {
    if succeeds and not is_open(db, round_id) {
      (any it in result { it.player_id == id }) == took_part(db, id, round_id)
    }
  }

  claim if succeeds { result.all_distinct(it => it.player_id) }
  claim if succeeds {
    every it in result { adds_up(db, db.puzzles_in(round_id), it) }
  }

  claim if succeeds { standings.are_placed(result) }
  claim if succeeds and not is_open(db, round_id) { result.first()?.place == 1 }

  if access.round(db, user, round_id, :look).is_open() { return [] }
  puzzles = db.puzzles_in(round_id)
  rankings = rank_each(db, user, puzzles)
  standings.placed(totals(db, round_id, puzzles, rankings))
}

fn rank_each(db: State, user: User, puzzles: [(Text, Puzzle)]) -> List<List<Ranked>> {
  proved require every (id, puzzle) in puzzles {
    db.puzzles.row(id) == puzzle and is_revealed_to(db, user.id, id)
  }

  claim result.size == puzzles.size
  claim every i, ranked in result {
    ranked == ranking.rank(puzzles[i].1.pattern, saved_entries(db, puzzles[i].0))
  }

  claim every i, ranked in result { credits_authors(db, puzzles[i].0, ranked) }

  puzzles.map(((id, puzzle)) => ranked_methods(db, user, id, puzzle))
}

// `rankings` has one for each of the round's puzzles, which only the proofs look at.
fn totals(
  db: State,
  round_id: Str,
  _puzzles: [(Text, Puzzle)],
  rankings: [List<Ranked>],
) -> List<Standing> {
  proved require every id: Text {
    (any it in _puzzles { it.0 == id }) == (db.puzzles.row(id)?.round_id == round_id)
  }

  proved require db.rounds.row(round_id) is not none and rankings.size == _puzzles.size
  proved require every i, ranked in rankings { credits_authors(db, _puzzles[i].0, ranked) }
  claim every id: Text {
    (any it in result { it.player_id == id }) == took_part(db, id, round_id)
  }

  claim result.all_distinct(it => it.player_id)
  claim every it in result { adds_up(db, _puzzles, it) }

  ids = everyone(state.player_ids(db.players, round_id), rankings)
  prove every id: Text { ids.has(id) == took_part(db, id, round_id) }
  prove every id: Text {
    rankings.map(it => ranking.award(it, id))
      == _puzzles.map(((puzzle_id, _)) => earned(db, puzzle_id, id))
  }

  ids.map(id => Standing(id, account.name_of(db, id), rankings.map(it => ranking.award(it, id))))
}

// Someone who has left may still have methods here.
fn everyone(player_ids: [Text], rankings: [List<Ranked>]) -> List<Text> {
  claim result.all_distinct(id => id)
  claim every id: Text {
    result.has(id) == (player_ids.has(id) or any ranked in rankings { has_author(ranked, id) })
  }

  var ids = Set.of(player_ids)
  for done, ranked in rankings {
    invariant every id: Text {
      ids.has(id) == (player_ids.has(id) or any i in 0..done { has_author(rankings[i], id) })
    }

    ids.extend(ranked.map(it => copy it.entry.author_id))
  }

  ids.into_list()
}

fn ranked_methods(db: State, user: User, puzzle_id: Str, puzzle: Puzzle) -> List<Ranked> {
  proved require db.puzzles.row(puzzle_id) == puzzle and is_revealed_to(db, user.id, puzzle_id)
  claim is_permutation(result.map(it => it.entry), saved_entries(db, puzzle_id))
  claim every it in result { it.place == place_of(db, puzzle_id, it.entry.method) }
  claim ranking.is_best_first(result)
  claim result == ranking.rank(puzzle.pattern, saved_entries(db, puzzle_id))
  claim credits_authors(db, puzzle_id, result)

  by_author = access.revealed_methods(db, user, puzzle_id)
  all = entries(puzzle, by_author)
  proof flat_map_same(
    by_author,
    ((id, own)) => numbered(puzzle, id, own),
    author_ids(db, puzzle_id),
    id => numbered(puzzle, id, handed_in(db, puzzle_id, id)),
  )
  prove all == saved_entries(db, puzzle_id)
  ranked = ranking.rank(puzzle.pattern, all)
  proof ranking_credits_authors(db, puzzle_id, ranked)
  ranked
}

fn entries(puzzle: Puzzle, by_author: [(Text, List<Method>)]) -> List<Entry> {
  claim result == by_author.flat_map(((id, own)) => numbered(puzzle, id, own))

  var all = List<Entry>()
  for (author_id, their_methods) in by_author {
    for i, method in their_methods {
      attempt_number: Int? = if author_id == puzzle.setter_id { none } else { i + 1 }
      all.push(Entry { author_id, attempt_number, method })
    }
  }

  all
}
