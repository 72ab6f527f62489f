// Helpers that play the game by calling the server, as a page would.
import calls { Seen }
import server/scenarios { TestClient }
import ../../share/method { Step }
import ../../share/round_kind { RoundKind }
import ../attempts
import ../players
import ../puzzles { Design }
import ../results
import ../rounds { Settings, ShownRound }
import ../state { AttemptLimit, NewTitle }
import ./accounts { joined }
import ./samples { corners_in_4 }

// ## Starting and joining

// Returns the new round's id.
pub fn started_by(
  host: TestClient,
  title: NewTitle = "Friday folds",
  kind: RoundKind = :classic,
  attempt_limit: AttemptLimit = 3,
) -> Text {
  host.send(Server.rounds.start(Settings { title, attempt_limit, kind }))
}

// Starts the round that follows a closed one, and returns its id.
pub fn played_again(
  host: TestClient,
  closed_id: Str,
  title: NewTitle = "Rematch",
  kind: RoundKind = :classic,
  attempt_limit: AttemptLimit = 3,
) -> Text {
  host.send(Server.rounds.start_next(closed_id, Settings { title, attempt_limit, kind }))
}

pub fn code_of(host: TestClient, round_id: Str) -> Text {
  host.send(Server.rounds.show(round_id)).invitation else panic("only a host has the code")
}

// The host sends the player the round's current link, and they join by it.
pub fn join_round(player: TestClient, host: TestClient, round_id: Str) {
  _ = player.send(Server.players.join(code_of(host, round_id)))
}

// Ann hosts a round that allows three attempts, and Bo and Cy have joined it.
pub data Party { ann: TestClient, bo: TestClient, cy: TestClient, round_id: Text }

pub fn new_party(kind: RoundKind = :classic) -> Party {
  (ann, bo, cy) = (joined("ann"), joined("bo"), joined("cy"))
  round_id = started_by(ann, kind: kind)
  joining = Server.players.join(code_of(ann, round_id))
  _ = (cy.send(joining), bo.send(joining))
  Party { ann, bo, cy, round_id }
}

pub fn player_id(player: TestClient, round_id: Str) -> Text {
  everyone = player.send(Server.rounds.show(round_id)).players
  everyone.first_where(it => it.is_me)?.id else panic("they aren't listed")
}

// ## Playing

// Returns the id of a new puzzle of 4 by 4.
pub fn posted_by(
  setter: TestClient,
  round_id: Str,
  steps: List<Step> = corners_in_4,
  title: NewTitle = "Corners",
  allowance: Int? = none,
) -> Text {
  setter.send(
    Server.puzzles.post(round_id, Design { size: 4, color: :sky, steps, allowance }, title)
  )
}

pub fn hand_in(player: TestClient, puzzle_id: Str, steps: List<Step>) {
  player.send(Server.attempts.make(puzzle_id, steps))
}

// ## Closing

pub fn close(host: TestClient, round_id: Str) {
  close_as_shown(host, host.send(Server.rounds.show(round_id)))
}

// `shown` is the round as the host last saw it.
pub fn close_as_shown(host: TestClient, shown: ShownRound) {
  host.send(Server.rounds.close(Seen.of(shown.lineup), shown.done_ids))
}

// Each line of a closed round's standings, as in "Ann 3".
pub fn final_points(player: TestClient, round_id: Str) -> List<Text> {
  player.send(Server.results.final_standings(round_id)).map(it => "{it.name} {it.points}")
}
