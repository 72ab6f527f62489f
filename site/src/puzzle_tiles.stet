// A round's puzzles, each with how far this player has got.
import icons { Icon }
import ../../share/allowance
import ../../src/puzzles { Progress, ShownPuzzle }
import ../../src/rounds { ShownRound }
import ./name_text { contained }
import ./open_sheet { OpenSheet }

pub view PuzzleTiles(round: ShownRound, posted: List<ShownPuzzle>) {
  <ul class="cards puzzle-cards">
    for puzzle in posted {
      <li>
        <a class="card tile" href="/puzzles/{puzzle.id}" aria-label={puzzle.title}>
          <OpenSheet made={puzzle.pattern} color={puzzle.color}/>
          <h3>{contained(puzzle.title)}</h3>
          if puzzle.allowance is some(allowed) {
            <strong class="allowance">{allowance.in_words(allowed)}</strong>
          }
          <p class="muted">"From {contained(puzzle.setter)}"</p>
          <ProgressBadge progress={puzzle.progress} is_open={round.is_open}/>
        </a>
      </li>
    }
    if round.puzzles_left > 0 {
      <li>
        <a class="tile new-puzzle" href="/rounds/{round.id}/set" aria-label="Set a puzzle">
          <Icon name={icons.plus}/>
          <strong>"Set a puzzle"</strong>
          <span class="muted">
            if posted.is_empty() {
              "Nobody has set one yet."
            } else {
              "You can set {round.puzzles_left} more."
            }
          </span>
        </a>
      </li>
    }
  </ul>
}

view ProgressBadge(progress: Progress, is_open: Bool) {
  match progress {
    :mine => <span class="badge">"Yours"</span>
    :solved(steps) => <span class="badge success">
      "Solved in {steps.with_noun("step", "steps")}"
    </span>
    :untried if is_open => <span class="badge primary">"New"</span>
    :missed(left) if is_open and left > 0 => <span class="badge warning">
      "{left.with_noun("attempt", "attempts")} left"
    </span>
    :untried => <span class="badge">"Not tried"</span>
    :missed(_) => <span class="badge">"Not solved"</span>
  }
}
