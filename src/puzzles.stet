// Posting a puzzle, and what each player sees of a round's puzzles.
import calls
import server/backend { Tx, User }
import server/private_rows { Private }
import ../share/allowance { Allowance }
import ../share/method { Method, Step, max_punches, punch_count }
import ../share/paper_color { PaperColor }
import ../share/paper_spec { holes_made, is_legal, makes_holes, punches_in }
import ../share/pattern { Pattern, SheetSize }
import ../share/round_kind { RoundKind }
import ./access
import ./account
import ./game_spec { handed_in, is_open, plays_in, sees_puzzle }
import ./state { Puzzle, Round, State }

// The server works out the holes itself, so a caller only sends the steps.
pub data Design { size: SheetSize, color: PaperColor, steps: List<Step>, allowance: Int? = none }

spec fn has_fit_allowance(db: State, round_id: Str, design: Design) -> Bool {
  if db.rounds.row(round_id)?.kind == :classic { return design.allowance is none }
  design.allowance is some(allowed)
    and punches_in(design.steps) <= allowed <= 6
    and allowed < holes_made(design.size, design.steps)
}

// Returns the new puzzle's id.
export mutation post(
  user: User,
  edit db: State,
  edit tx: Tx,
  round_id: Text,
  design: Design,
  title: state.NewTitle,
) -> Text {
  claim succeeds
    == (plays_in(old db, user.id, round_id)
      and is_open(old db, round_id)
      and (old db).puzzles.rows_with(it => it.round_and_setter, (round_id, user.id)).size() < 3
      and is_legal(design.size, design.steps)
      and has_fit_allowance(old db, round_id, design))
  claim identical(db, State { ..old db, puzzles: db.puzzles, methods: db.methods })
  claim if succeeds {
    db.puzzles.differs_only_at((old db).puzzles, result)
      and db.methods.differs_only_at((old db).methods, (result, user.id))
  }

  claim if succeeds {
    db.puzzles.row(result) is some(posted)
      and (posted.round_id, posted.title, posted.color) == (round_id, title, design.color)
      and posted.allowance == design.allowance
      and makes_holes(design.size, design.steps, posted.pattern.holes)
      and handed_in(db, result, user.id) is [only]
      and only.steps == design.steps
  }

  round = access.round(db, user, round_id, :play)
  if access.puzzles_left(db, user, round_id) <= 0 {
    fail calls.forbidden("You've set all the puzzles that you can in this round.")
  }

  solution = legal_method(design.size, design.steps)
  allowed = fit_allowance(round.kind, solution, design.allowance)
  id = tx.new_id()
  db.puzzles.insert(id, Puzzle {
    round_id,
    setter_id: user.id,
    title,
    color: design.color,
    pattern: solution.pattern,
    allowance: allowed,
  })

  db.methods.insert((id, user.id), Private(user.id, [solution]))
  id
}

// Refuses the call if the steps aren't legal, and says why.
pub fn legal_method(size: SheetSize, steps: [Step]) -> Method {
  Method(size, steps) catch illegal { fail calls.invalid(illegal.reason) }
}

// Refuses the call if the allowance doesn't suit the round and the setter's method, and says why.
fn fit_allowance(kind: RoundKind, solution: Method, chosen: Int?) -> Allowance? {
  claim succeeds
    == if kind is :classic {
      chosen is none
    } else {
      chosen is some(n)
        and punches_in(solution.steps) <= n <= 6
        and n < solution.pattern.holes.count_of(true)
    }

  claim if succeeds { chosen == result }

  if kind is :classic {
    if chosen is not none {
      fail calls.invalid("A puzzle in a Classic round has no allowance.")
    }

    return none
  }

  (punches, holes) = (punch_count(solution.steps), solution.pattern.hole_count())
  if holes <= punches { fail calls.invalid(allowance.needs_fold) }
  allowed = chosen else fail calls.invalid("Choose how many punches to allow.")
  if allowed < punches {
    fail calls.invalid(
      "Allow at least {punches.with_noun("punch", "punches")}, as your own method needs."
    )
  }

  if allowed >= holes and holes <= max_punches {
    fail calls.invalid(
      "Allow fewer than {holes} punches, or the holes could be made without a fold."
    )
  }

  Allowance.of(allowed) else fail calls.invalid("Allow at most {max_punches} punches.")
}

// How far the user has got with a puzzle. `steps` is the length of their shortest match.
pub type Progress = mine | untried | missed(attempts_left: Int) | solved(steps: Int)

pub fn Progress.is_still_solvable(self) -> Bool {
  self is :untried or (self is :missed(left) and left > 0)
}

pub data ShownPuzzle {
  key id: Text,
  title: Text,
  setter: Text,
  color: PaperColor,
  pattern: Pattern,
  allowance: Allowance?,
  progress: Progress,
}

// Gives them in the order that they were posted.
export query list(user: User, db: State, round_id: Text) -> List<ShownPuzzle> {
  claim succeeds == plays_in(db, user.id, round_id)

  // This goes by the rows, and the next by the code's list of a round's puzzles.
  claim if succeeds {
    every id: Text {
      (any it in result { it.id == id }) == (db.puzzles.row(id)?.round_id == round_id)
    }
  }

  claim if succeeds and db.rounds.row(round_id) is some(round) {
    result == as_shown(db, user.id, db.puzzles_in(round_id), round.attempt_limit)
  }

  all_shown(db, user, round_id, access.round(db, user, round_id, :look))
}

pub fn all_shown(db: State, user: User, round_id: Str, round: Round) -> List<ShownPuzzle> {
  claim result == as_shown(db, user.id, db.puzzles_in(round_id), round.attempt_limit)

  db.puzzles_in(round_id).map(((id, puzzle)) => shown(db, user, id, puzzle, round.attempt_limit))
}

// A puzzle, with the user's own work on it.
pub data Desk {
  puzzle: ShownPuzzle,
  round_id: Text,
  round_title: Text,
  attempt_limit: Int,
  own_methods: List<Method>,
}

export query desk(user: User, db: State, id: Text) -> Desk {
  claim succeeds == sees_puzzle(db, user.id, id)
  claim if succeeds {
    db.puzzles.row(id) is some(saved)
      and db.rounds.row(saved.round_id)?.attempt_limit == result.attempt_limit
      and [result.puzzle] == as_shown(db, user.id, [(id, saved)], result.attempt_limit)
  }

  claim if succeeds { result.own_methods == handed_in(db, id, user.id) }

  (puzzle, round) = access.puzzle(db, user, id, :look)
  Desk {
    puzzle: shown(db, user, id, puzzle, round.attempt_limit),
    round_id: puzzle.round_id,
    round_title: round.title,
    attempt_limit: round.attempt_limit,
    own_methods: access.own_methods(db, user, id),
  }
}

fn shown(db: State, user: User, id: Str, puzzle: Puzzle, attempt_limit: Int) -> ShownPuzzle {
  ShownPuzzle {
    id,
    title: puzzle.title,
    setter: account.name_of(db, puzzle.setter_id),
    color: puzzle.color,
    pattern: puzzle.pattern,
    allowance: puzzle.allowance,
    progress: if puzzle.setter_id == user.id {
      :mine
    } else {
      progress(puzzle.pattern, access.own_methods(db, user, id), attempt_limit)
    },
  }
}

fn progress(wanted: Pattern, attempts: [Method], attempt_limit: Int) -> Progress {
  claim result == progress_by(wanted, attempts, attempt_limit)

  if attempts.is_empty() { return :untried }
  match method.fewest_steps(attempts, wanted) {
    some(steps) => :solved(steps)
    none => :missed(attempt_limit - attempts.size)
  }
}

// ## What the claims expect

pub spec fn as_shown(
  db: State,
  user_id: Str,
  posted: [(Text, Puzzle)],
  attempt_limit: Int,
) -> List<ShownPuzzle> {
  posted.map(((id, puzzle)) => ShownPuzzle {
    id,
    title: puzzle.title,
    setter: db.names.row(puzzle.setter_id) else "",
    color: puzzle.color,
    pattern: puzzle.pattern,
    allowance: puzzle.allowance,
    progress: if puzzle.setter_id == user_id {
      :mine
    } else {
      progress_by(puzzle.pattern, handed_in(db, id, user_id), attempt_limit)
    },
  })
}

spec fn progress_by(wanted: Pattern, attempts: [Method], attempt_limit: Int) -> Progress {
  matches = attempts.filter(it => it.pattern.holes == wanted.holes)
  if matches.map(it => Int(it.steps.size)).min() is some(fewest) { return :solved(fewest) }
  if attempts.is_empty() { :untried } else { :missed(attempt_limit - attempts.size) }
}
