// Steps in the proof that the standings add up.
part of results

spec fn has_author(ranked: [Ranked], id: Str) -> Bool {
  any it in ranked { it.entry.author_id == id }
}

// This tells the proofs about secrets that an outcome depends on no other puzzle's methods.
spec fn outcome_by_rows(db: State, puzzle_id: Str, puzzle: Puzzle, kind: RoundKind) -> Outcome {
  Outcome {
    setter_id: puzzle.setter_id,
    ranked: ranking.rank(puzzle.pattern, saved_entries(db, puzzle_id)),
    turnout: if kind is :challenge {
      Turnout(puzzle, methods_by_author(db, puzzle_id))
    } else {
      none
    },
  }
}

// Whether an outcome has just the people who handed something in, and gives each their due.
spec fn credits_authors(db: State, puzzle_id: Str, outcome: Outcome) -> Bool {
  every id: Text {
    has_author(outcome.ranked, id) == not handed_in(db, puzzle_id, id).is_empty()
      and outcome.award(id) == earned(db, puzzle_id, id)
  }
}

proof fn outcome_credits_authors(db: State, puzzle_id: Str, outcome: Outcome) {
  spec ranked = outcome.ranked

  require db.puzzles.row(puzzle_id)?.setter_id == outcome.setter_id
  require is_turnout(db, puzzle_id, outcome.turnout)
  require is_permutation(ranked.map(it => it.entry), saved_entries(db, puzzle_id))
  require every it in ranked { it.place == place_of(db, puzzle_id, it.entry.method) }

  claim credits_authors(db, puzzle_id, outcome)

  prove every it in ranked {
    handed_in(db, puzzle_id, it.entry.author_id).has(it.entry.method)
  }

  prove every id: Text {
    if handed_in(db, puzzle_id, id).first() is some(own) {
      any it in ranked { it.entry.author_id == id and it.entry.method == own }
    }
  }

  prove every id: Text {
    ranking.award(ranked, id).is_shortest
      == any own in handed_in(db, puzzle_id, id) { place_of(db, puzzle_id, own) == 1 }
  }
}

proof fn turnout_is_counted(
  db: State,
  puzzle_id: Str,
  puzzle: Puzzle,
  by_author: [(Text, List<Method>)],
) {
  require db.puzzles.row(puzzle_id) == puzzle
  require by_author == methods_by_author(db, puzzle_id)
  claim if is_challenge(db, puzzle_id) { is_turnout(db, puzzle_id, Turnout(puzzle, by_author)) }

  ids = author_ids(db, puzzle_id)
  counted = Turnout(puzzle, by_author)
  prove counted.tried == ids.count(id => has_tried(db, puzzle_id, id))
  prove counted.matched == ids.count(id => has_matched(db, puzzle_id, id))
  prove every id: Text {
    if has_tried(db, puzzle_id, id) { ids.has(id) }
  }

  prove (counted.matched > 0) == any id: Text { has_matched(db, puzzle_id, id) }
  prove (counted.matched < counted.tried) == any id in ids {
    has_tried(db, puzzle_id, id) and not has_matched(db, puzzle_id, id)
  }
}
