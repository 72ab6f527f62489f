// Trying someone else's puzzle.
import calls
import server/backend { User }
import server/private_rows { Private }
import ../share/method { Step, punch_count }
import ../share/paper_spec { is_legal, punches_in }
import ./access
import ./game_spec { handed_in, is_open, plays_in }
import ./puzzles
import ./state { State }

spec fn is_fair(db: State, user_id: Str, puzzle_id: Str, steps: [Step]) -> Bool {
  puzzle = db.puzzles.row(puzzle_id) else return false
  round = db.rounds.row(puzzle.round_id) else return false
  earlier = handed_in(db, puzzle_id, user_id)
  plays_in(db, user_id, puzzle.round_id)
    and is_open(db, puzzle.round_id)
    and puzzle.setter_id != user_id
    and earlier.size < round.attempt_limit
    and is_legal(puzzle.pattern.size, steps)
    and (if puzzle.allowance is some(allowed) { punches_in(steps) <= allowed })
    and every attempt in earlier { attempt.steps != steps }
}

// This changes only the user's own private row, so that nobody else can tell that it happened.
export mutation make(user: User, edit db: State, puzzle_id: Text, steps: List<Step>) {
  spec earlier = handed_in(old db, puzzle_id, user.id)
  claim succeeds == is_fair(old db, user.id, puzzle_id, steps)
  claim identical(db, State { ..old db, methods: db.methods })
  claim db.methods.differs_only_at((old db).methods, (puzzle_id, user.id))
  claim if succeeds {
    handed_in(db, puzzle_id, user.id).last() is some(saved)
      and handed_in(db, puzzle_id, user.id) == earlier + [saved]
      and saved.steps == steps
      and saved.pattern.size == db.puzzles.row(puzzle_id)?.pattern.size
  }

  // That one panics if a row isn't under its owner's id, which the store's rules never let happen.
  claim never panics except [access.own_methods]

  (puzzle, round) = access.puzzle_to_attempt(db, user, puzzle_id)
  var attempts = access.own_methods(db, user, puzzle_id)
  if attempts.size >= round.attempt_limit {
    fail calls.forbidden("You've used all your attempts at this puzzle.")
  }

  if attempts.any(attempt => attempt.steps == steps) {
    fail calls.invalid("You've already tried those steps, so they weren't counted again.")
  }

  if puzzle.allowance is some(allowed) and punch_count(steps) > allowed {
    fail calls.invalid("This puzzle allows only {allowed.with_noun("punch", "punches")}.")
  }

  attempts.push(puzzles.legal_method(puzzle.pattern.size, steps))
  db.methods.put((puzzle_id, user.id), Private(user.id, attempts))
}
