// What a closed round's results have to be, given the saved rows. None of this runs, and it calls
// none of the code that gathers, ranks or scores methods.
import ../share/method { Method }
import ./game_spec { author_ids, handed_in, plays_in }
import ./ranking { Award, Entry }
import ./standings { Standing }
import ./state { Puzzle, State }
import ./turnout { Turnout }

// Every method that's saved for a puzzle. Attempts are numbered, and the setter's method isn't.
pub spec fn saved_entries(db: State, puzzle_id: Str) -> List<Entry> {
  // Nobody's attempt goes missing, and nobody is given one that they didn't make.
  claim every id: Text {
    if db.puzzles.row(puzzle_id) is not none {
      every own in handed_in(db, puzzle_id, id) {
        any it in result { it.author_id == id and it.method == own }
      }
    }
  }

  claim every it in result { handed_in(db, puzzle_id, it.author_id).has(it.method) }

  puzzle = db.puzzles.row(puzzle_id) else return []
  author_ids(db, puzzle_id).flat_map(id => numbered(puzzle, id, handed_in(db, puzzle_id, id)))
}

pub spec fn numbered(puzzle: Puzzle, author_id: Str, own: [Method]) -> List<Entry> {
  claim result.size == own.size
  claim every i in 0..own.size {
    result[i].author_id == author_id and result[i].method == own[i]
  }

  range_list(0, own.size).map(i => Entry {
    author_id,
    attempt_number: if author_id == puzzle.setter_id { none } else { i + 1 },
    method: own[i],
  })
}

// A match comes one place behind all the shorter matches, and a miss has no place.
pub spec fn place_of(db: State, puzzle_id: Str, own: Method) -> Int? {
  puzzle = try db.puzzles.row(puzzle_id)
  if own.pattern.holes != puzzle.pattern.holes { return none }
  1 + saved_entries(db, puzzle_id).count(other => {
    other.method.pattern.holes == puzzle.pattern.holes and other.method.steps.size < own.steps.size
  })
}

pub spec fn is_challenge(db: State, puzzle_id: Str) -> Bool {
  db.puzzles.row(puzzle_id) is some(puzzle) and db.rounds.row(puzzle.round_id)?.kind == :challenge
}

// Anyone with a saved attempt has tried, whether or not they're still in the round.
pub spec fn has_tried(db: State, puzzle_id: Str, user_id: Str) -> Bool {
  db.puzzles.row(puzzle_id)?.setter_id != user_id
    and not handed_in(db, puzzle_id, user_id).is_empty()
}

pub spec fn has_matched(db: State, puzzle_id: Str, user_id: Str) -> Bool {
  has_tried(db, puzzle_id, user_id) and any it in handed_in(db, puzzle_id, user_id) {
    db.puzzles.row(puzzle_id)?.pattern.holes == it.pattern.holes
  }
}

pub spec fn points_for_setting(db: State, puzzle_id: Str) -> Int {
  if not any id: Text { has_matched(db, puzzle_id, id) } { return 0 }
  if every id: Text {
    if has_tried(db, puzzle_id, id) { has_matched(db, puzzle_id, id) }
  } {
    1
  } else {
    2
  }
}

pub spec fn is_turnout(db: State, puzzle_id: Str, turnout: Turnout?) -> Bool {
  counted = turnout else return not is_challenge(db, puzzle_id)
  is_challenge(db, puzzle_id)
    and counted.tried == author_ids(db, puzzle_id).count(id => has_tried(db, puzzle_id, id))
    and counted.matched == author_ids(db, puzzle_id).count(id => has_matched(db, puzzle_id, id))
    and counted.setting_points == points_for_setting(db, puzzle_id)
}

// A puzzle counts once for each person, by the best of their methods.
pub spec fn earned(db: State, puzzle_id: Str, user_id: Str) -> Award {
  own = handed_in(db, puzzle_id, user_id)
  is_shortest = any it in own { place_of(db, puzzle_id, it) == 1 }
  if is_challenge(db, puzzle_id) and db.puzzles.row(puzzle_id)?.setter_id == user_id {
    return Award { is_shortest, for_setting: points_for_setting(db, puzzle_id) }
  }

  Award { is_shortest, is_match: any it in own { place_of(db, puzzle_id, it) is not none } }
}

// Someone who has left still counts, if they handed anything in.
pub spec fn took_part(db: State, user_id: Str, round_id: Str) -> Bool {
  plays_in(db, user_id, round_id) or any puzzle_id: Text {
    db.puzzles.row(puzzle_id)?.round_id == round_id
      and not handed_in(db, puzzle_id, user_id).is_empty()
  }
}

pub spec fn adds_up(db: State, puzzles: [(Text, Puzzle)], row: Standing) -> Bool {
  awards = puzzles.map(((id, _)) => earned(db, id, row.player_id))
  row.name == (db.names.row(row.player_id) else "")
    and row.matched == awards.count(it => it.is_match)
    and row.shortest == awards.count(it => it.is_shortest)
    and row.for_setting == awards.sum(it => it.for_setting)
    and row.points == 2 * row.matched + row.shortest + row.for_setting
}
