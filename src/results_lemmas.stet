// Steps in the proof that the standings add up.
part of results

spec fn has_author(ranked: [Ranked], id: Str) -> Bool {
  any it in ranked { it.entry.author_id == id }
}

// Whether an outcome has just the people who handed something in, and gives each their due.
spec fn credits_authors(db: State, puzzle_id: Str, outcome: Outcome) -> Bool {
  every id: Text {
    has_author(outcome.ranked, id) == not handed_in(db, puzzle_id, id).is_empty()
      and outcome.award(id) == earned(db, puzzle_id, id)
  }
}

proof fn outcome_credits_authors(db: State, puzzle_id: Str, outcome: Outcome) {
  spec ranked = outcome.ranked

  require db.puzzles.row(puzzle_id)?.setter_id == outcome.setter_id
  require is_turnout(db, puzzle_id, outcome.turnout)
  require is_permutation(ranked.map(it => it.entry), saved_entries(db, puzzle_id))
  require every it in ranked { it.place == place_of(db, puzzle_id, it.entry.method) }

  claim credits_authors(db, puzzle_id, outcome)

  permutation_has_same_items(ranked.map(it => it.entry), saved_entries(db, puzzle_id))
  prove every saved in saved_entries(db, puzzle_id) {
    any it in ranked { it.entry == saved }
  }

  prove every id: Text {
    every own in handed_in(db, puzzle_id, id) {
      any it in ranked { it.entry.author_id == id and it.entry.method == own }
    }
  }

  prove every it in ranked {
    handed_in(db, puzzle_id, it.entry.author_id).has(it.entry.method)
  }

  prove every id: Text {
    if handed_in(db, puzzle_id, id).first() is some(own) {
      any it in ranked { it.entry.author_id == id and it.entry.method == own }
    }
  }
}
