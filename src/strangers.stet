// Proves that someone outside a round can't tell that it exists. Whatever they ask of it or its
// puzzles, they get the very refusal that a made-up id would. Nothing calls these functions.
import calls { CallError, Seen }
import error
import server/backend { Tx, User }
import ../share/closing_rule { Lineup }
import ../share/method { Step }
import ./attempts
import ./game_spec { plays_in, sees_puzzle }
import ./players
import ./puzzles { Design }
import ./results
import ./rounds { Settings }
import ./series
import ./state { State, NewTitle }

// Every export that takes a round's id, with its other arguments. Add a case for each new one.
pub type RoundCall =
  | show
  | list_puzzles
  | final_standings
  | running_score
  | post(Design, NewTitle)
  | leave
  | remove(player_id: Text)
  | replace_link
  | set_done(Bool)
  | start_next(Settings)

pub type PuzzleCall = desk | methods | final_turnout | attempt(List<Step>)

fn is_not_found<T>(call: fn() -> T fails CallError | error.Error) -> Bool {
  _ = call() catch failure {
    return failure is CallError(refusal)
      and refusal == calls.not_found("That isn't in any of your rounds.")
  }

  false
}

pub fn round_is_hidden(user: User, edit db: State, edit tx: Tx, id: Text, call: RoundCall) -> Bool {
  claim plays_in(old db, user.id, id) or result

  match call {
    :show => is_not_found(() => rounds.show(user, db, id))
    :list_puzzles => is_not_found(() => puzzles.list(user, db, id))
    :final_standings => is_not_found(() => results.final_standings(user, db, id))
    :running_score => is_not_found(() => series.running_score(user, db, id))
    :post(design, title) =>
      is_not_found(() => puzzles.post(user, edit db, edit tx, id, design, title))
    :leave => is_not_found(() => players.leave(user, edit db, id))
    :remove(player_id) => is_not_found(() => players.remove(user, edit db, edit tx, id, player_id))
    :replace_link => is_not_found(() => players.replace_link(user, edit db, edit tx, id))
    :set_done(is_done) => is_not_found(() => players.set_done(user, edit db, id, is_done))
    :start_next(settings) =>
      is_not_found(() => rounds.start_next(user, edit db, edit tx, id, settings))
  }
}

pub fn round_is_hidden_from_closing(
  user: User,
  edit db: State,
  edit tx: Tx,
  seen: Seen<Lineup>,
  done_ids: List<Text>,
) -> Bool {
  claim plays_in(old db, user.id, seen.value.round_id) or result

  is_not_found(() => rounds.close(user, edit db, edit tx, seen, done_ids))
}

pub fn puzzle_is_hidden(user: User, edit db: State, id: Text, call: PuzzleCall) -> Bool {
  claim sees_puzzle(old db, user.id, id) or result

  match call {
    :desk => is_not_found(() => puzzles.desk(user, db, id))
    :methods => is_not_found(() => results.methods(user, db, id))
    :final_turnout => is_not_found(() => results.final_turnout(user, db, id))
    :attempt(steps) => is_not_found(() => attempts.make(user, edit db, id, steps))
  }
}
