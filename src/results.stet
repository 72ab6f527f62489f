// What a round's players see once it has closed.
part results_lemmas

import server/backend { User }
import ../share/method { Method }
import ../share/round_kind { RoundKind }
import ./access
import ./account
import ./game_spec {
  author_ids, handed_in, is_open, is_revealed_to, methods_by_author, plays_in, sees_puzzle,
}
import ./ranking { Award, Entry, Ranked }
import ./results_spec {
  adds_up, earned, has_matched, has_tried, is_challenge, is_turnout, numbered, place_of,
  saved_entries, took_part,
}
import ./standings { Standing }
import ./state { Puzzle, State }
import ./turnout { Turnout }

// `attempt_number` is none for the setter's method, and `place` is none for a miss.
pub data RevealedMethod { author: Text, attempt_number: Int?, place: Int?, method: Method }

// Gives every method for a puzzle, best first, or none of them while its round is open.
export query methods(user: User, db: State, puzzle_id: Text) -> List<RevealedMethod> {
  claim if succeeds and not result.is_empty() {
    db.puzzles.row(puzzle_id) is some(asked) and db.is_closed(asked.round_id)
  }

  claim succeeds == sees_puzzle(db, user.id, puzzle_id)

  // Once the round has closed, each method is there just once, under its author's name.
  claim if succeeds and is_revealed_to(db, user.id, puzzle_id) {
    is_permutation(
      result.map(it => (it.author, it.attempt_number, it.method)),
      saved_entries(db, puzzle_id)
        .map(it => (db.names.row(it.author_id) else "", it.attempt_number, it.method)),
    )
  }

  claim if succeeds {
    every it in result { it.place == place_of(db, puzzle_id, it.method) }
  }

  claim if succeeds {
    every i in 1..result.size {
      if result[i].place is not none {
        result[i - 1].place is not none
          and result[i - 1].method.steps.size <= result[i].method.steps.size
      }
    }
  }

  (puzzle, round) = access.puzzle(db, user, puzzle_id, :look)
  if round.is_open() { return [] }
  in_order = outcome_of(db, user, puzzle_id, puzzle, round.kind).ranked
  proof permutation_map(
    in_order.map(it => it.entry),
    saved_entries(db, puzzle_id),
    it => (db.names.row(it.author_id) else "", it.attempt_number, it.method),
  )
  in_order.map(ranked => RevealedMethod {
    author: account.name_of(db, ranked.entry.author_id),
    attempt_number: ranked.entry.attempt_number,
    place: ranked.place,
    method: ranked.entry.method,
  })
}

// This is none while the puzzle's round is open, and in a Classic round.
export query final_turnout(user: User, db: State, puzzle_id: Text) -> Turnout? {
  claim succeeds == sees_puzzle(db, user.id, puzzle_id)
  claim if succeeds {
    if is_revealed_to(db, user.id, puzzle_id) {
      is_turnout(db, puzzle_id, result)
    } else {
      result is none
    }
  }

  (puzzle, round) = access.puzzle(db, user, puzzle_id, :look)
  if round.is_open() { return none }
  outcome_of(db, user, puzzle_id, puzzle, round.kind).turnout
}

// There are none while the round is open.
export query final_standings(user: User, db: State, round_id: Text) -> List<Standing> {
  claim if succeeds and not result.is_empty() { db.is_closed(round_id) }
  claim succeeds == plays_in(db, user.id, round_id)

  // Once the round has closed, everyone who took part is listed once, and nobody else is.
  claim every id: Text {
    if succeeds and not is_open(db, round_id) {
      (any it in result { it.player_id == id }) == took_part(db, id, round_id)
    }
  }

  claim if succeeds { result.all_distinct(it => it.player_id) }
  claim if succeeds {
    every it in result { adds_up(db, db.puzzles_in(round_id), it) }
  }

  claim if succeeds { standings.are_placed(result) }
  claim if succeeds and not is_open(db, round_id) { result.first()?.place == 1 }

  round = access.round(db, user, round_id, :look)
  if round.is_open() { return [] }
  puzzles = db.puzzles_in(round_id)
  outcomes = each_outcome(db, user, puzzles, round.kind)
  standings.placed(totals(db, round_id, puzzles, outcomes))
}

// What became of one puzzle. `turnout` is none in a Classic round.
data Outcome { setter_id: Text, ranked: List<Ranked>, turnout: Turnout? }

fn Outcome.award(self, user_id: Str) -> Award {
  by_place = ranking.award(@ranked, user_id)
  if user_id == @setter_id and @turnout is some(counted) {
    return Award { ..by_place, is_match: false, for_setting: counted.setting_points }
  }

  by_place
}

fn each_outcome(
  db: State,
  user: User,
  puzzles: [(Text, Puzzle)],
  kind: RoundKind,
) -> List<Outcome> {
  proved require every (id, puzzle) in puzzles {
    db.puzzles.row(id) == puzzle
      and is_revealed_to(db, user.id, id)
      and db.rounds.row(puzzle.round_id)?.kind == kind
  }

  claim result.size == puzzles.size
  claim every i, outcome in result {
    outcome == outcome_by_rows(db, puzzles[i].0, puzzles[i].1, kind)
  }

  claim every i, outcome in result { credits_authors(db, puzzles[i].0, outcome) }

  puzzles.map(((id, puzzle)) => outcome_of(db, user, id, puzzle, kind))
}

// `outcomes` has one for each of the round's puzzles, which only the proofs look at.
fn totals(
  db: State,
  round_id: Str,
  _puzzles: [(Text, Puzzle)],
  outcomes: [Outcome],
) -> List<Standing> {
  proved require every id: Text {
    (any it in _puzzles { it.0 == id }) == (db.puzzles.row(id)?.round_id == round_id)
  }

  proved require db.rounds.row(round_id) is not none and outcomes.size == _puzzles.size
  proved require every i, outcome in outcomes { credits_authors(db, _puzzles[i].0, outcome) }
  claim every id: Text {
    (any it in result { it.player_id == id }) == took_part(db, id, round_id)
  }

  claim result.all_distinct(it => it.player_id)
  claim every it in result { adds_up(db, _puzzles, it) }

  ids = everyone(state.player_ids(db.players, round_id), outcomes)
  prove every id: Text { ids.has(id) == took_part(db, id, round_id) }
  prove every id: Text {
    outcomes.map(it => it.award(id)) == _puzzles.map(((puzzle_id, _)) => earned(db, puzzle_id, id))
  }

  ids.map(id => Standing(id, account.name_of(db, id), outcomes.map(it => it.award(id))))
}

// Someone who has left may still have methods here.
fn everyone(player_ids: [Text], outcomes: [Outcome]) -> List<Text> {
  claim result.all_distinct(id => id)
  claim every id: Text {
    result.has(id) == (player_ids.has(id) or any it in outcomes { has_author(it.ranked, id) })
  }

  var ids = Set.of(player_ids)
  for done, outcome in outcomes {
    invariant every id: Text {
      ids.has(id) == (player_ids.has(id) or any i in 0..done { has_author(outcomes[i].ranked, id) })
    }

    ids.extend(outcome.ranked.map(it => copy it.entry.author_id))
  }

  ids.into_list()
}

fn outcome_of(db: State, user: User, puzzle_id: Str, puzzle: Puzzle, kind: RoundKind) -> Outcome {
  proved require db.puzzles.row(puzzle_id) == puzzle and is_revealed_to(db, user.id, puzzle_id)
  proved require db.rounds.row(puzzle.round_id)?.kind == kind
  claim is_permutation(result.ranked.map(it => it.entry), saved_entries(db, puzzle_id))
  claim every it in result.ranked { it.place == place_of(db, puzzle_id, it.entry.method) }
  claim ranking.is_best_first(result.ranked)
  claim result == outcome_by_rows(db, puzzle_id, puzzle, kind)
  claim is_turnout(db, puzzle_id, result.turnout)
  claim credits_authors(db, puzzle_id, result)

  by_author = access.revealed_methods(db, user, puzzle_id)
  all = entries(puzzle, by_author)
  proof flat_map_same(
    by_author,
    ((id, own)) => numbered(puzzle, id, own),
    author_ids(db, puzzle_id),
    id => numbered(puzzle, id, handed_in(db, puzzle_id, id)),
  )

  // So what's ranked is just what was saved.
  prove all == saved_entries(db, puzzle_id)
  outcome = Outcome {
    setter_id: puzzle.setter_id,
    ranked: ranking.rank(puzzle.pattern, all),
    turnout: if kind is :challenge { Turnout(puzzle, by_author) } else { none },
  }

  proof turnout_is_counted(db, puzzle_id, puzzle, by_author)
  proof outcome_credits_authors(db, puzzle_id, outcome)
  outcome
}

fn entries(puzzle: Puzzle, by_author: [(Text, List<Method>)]) -> List<Entry> {
  claim result == by_author.flat_map(((id, own)) => numbered(puzzle, id, own))

  var all = List<Entry>()
  for (author_id, their_methods) in by_author {
    for i, method in their_methods {
      attempt_number: Int? = if author_id == puzzle.setter_id { none } else { i + 1 }
      all.push(Entry { author_id, attempt_number, method })
    }
  }

  all
}
