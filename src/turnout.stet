// How a Challenge puzzle's solvers got on, and what that earns its setter.
import ../share/method { Method }
import ../share/scoring { points_if_all_match, points_if_some_match }
import ./state { Puzzle }

// These count people and not attempts, and leave out the setter.
pub data Turnout { tried: Int, matched: Int, setting_points: Int }

// `by_author` has each person's methods, with their user id.
pub fn Turnout.new(puzzle: Puzzle, by_author: [(Text, List<Method>)]) -> Turnout {
  claim 0 <= result.matched <= result.tried

  // Setting never pays more than solving does, or pays for a puzzle that nobody else could make.
  claim 0 <= result.setting_points <= 2
  claim (result.setting_points > 0) == any (id, own) in by_author {
    id != puzzle.setter_id and any it in own { it.pattern.holes == puzzle.pattern.holes }
  }

  tried = by_author.count(((id, own)) => id != puzzle.setter_id and not own.is_empty())
  matched = by_author.count(
    ((id, own)) => id != puzzle.setter_id and own.any(it => it.solves(puzzle.pattern))
  )
  Turnout { tried, matched, setting_points: setting_points(matched > 0, matched < tried) }
}

table setting_points(somebody_matched: Bool, somebody_never_did: Bool) -> Int {
  false | _     => 0
  true  | false => points_if_all_match
  true  | true  => points_if_some_match
}
