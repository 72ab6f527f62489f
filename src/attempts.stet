// Trying someone else's puzzle.
import calls
import server/backend { User }
import server/private_rows { Private }
import ../share/method { Step }
import ./access
import ./puzzles
import ./state { State }

// This changes only the user's own private row, so that nobody else can tell that it happened.
export mutation make(user: User, edit db: State, puzzle_id: Text, steps: List<Step>) {
  (puzzle, round) = access.puzzle_to_attempt(db, user, puzzle_id)
  var attempts = access.own_methods(db, user, puzzle_id)
  if attempts.size >= round.attempt_limit {
    fail calls.forbidden("You've used all your attempts at this puzzle.")
  }

  if attempts.any(attempt => attempt.steps == steps) {
    fail calls.invalid("You've already tried those steps, so they weren't counted again.")
  }

  attempts.push(puzzles.legal_method(puzzle.pattern.size, steps))
  db.methods.put((puzzle_id, user.id), Private(user.id, attempts))
}
