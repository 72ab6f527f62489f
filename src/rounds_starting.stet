// Starting a round, afresh or by "Play again".
part of rounds

// A page from before there were kinds names none, and only knows how to play Classic.
pub data Settings {
  title: state.NewTitle,
  attempt_limit: state.AttemptLimit,
  kind: RoundKind = :classic,
}

spec fn has_started(db: State, host_id: Str, id: Str, settings: Settings) -> Bool {
  hosts(db, host_id, id)
    and is_open(db, id)
    and db.rounds.row(id)?.title == settings.title
    and db.rounds.row(id)?.attempt_limit == settings.attempt_limit
    and db.rounds.row(id)?.kind == settings.kind
}

// Returns the new round's id.
export mutation start(user: User, edit db: State, edit tx: Tx, settings: Settings) -> Text {
  claim succeeds == (started_in_last_day(old db, user.id, tx.now) < 20)
  claim if succeeds { has_started(db, user.id, result, settings) } else { identical(db, old db) }
  claim if succeeds { other_rounds_stay(old db, db, result) }

  add_round(edit db, edit tx, user, settings, [user.id], none)
}

// Starts a round with those who chose to play in a closed one, and returns its id. That's only
// allowed once, so someone who leaves the new round can't be brought back again and again.
export mutation start_next(
  user: User,
  edit db: State,
  edit tx: Tx,
  previous_id: Text,
  settings: Settings,
) -> Text {
  claim succeeds
    == (hosts(old db, user.id, previous_id)
      and not is_open(old db, previous_id)
      and started_in_last_day(old db, user.id, tx.now) < 20
      and every id: Text { (old db).rounds.row(id)?.previous_id != previous_id })
  claim if succeeds { has_started(db, user.id, result, settings) } else { identical(db, old db) }
  claim if succeeds { other_rounds_stay(old db, db, result) }
  claim if succeeds {
    every id: Text {
      if chose_to_play(old db, id, previous_id) { plays_in(db, id, result) }
    }
  }

  _ = access.round(db, user, previous_id, :start_next)
  if db.next_round_id(previous_id) is not none {
    fail calls.forbidden("The next round has already been started.")
  }

  player_ids = carried_over(db, user.id, previous_id)
  add_round(edit db, edit tx, user, settings, player_ids, previous_id)
}

pub fn carried_over(db: State, host_id: Str, round_id: Str) -> List<Text> {
  claim result == state.player_ids(db.players, round_id)
    .filter(id => id == host_id or chose_to_play(db, id, round_id))

  state.player_ids(db.players, round_id)
    .filter(id => id == host_id or db.chose_to_play(id, round_id))
}

fn add_round(
  edit db: State,
  edit tx: Tx,
  host: User,
  settings: Settings,
  player_ids: [Text],
  previous_id: Text?,
) -> Text {
  access.check_may_start(db, host, tx.now)
  Settings { title, attempt_limit, kind } = settings
  id = tx.new_id()
  db.rounds.insert(id, Round(edit tx, host, title, attempt_limit, kind, previous_id))
  add_players(edit db.players, id, player_ids)
  id
}

// This takes just the one table, so that a proof can tell that its loop reads no secret.
fn add_players(edit players: Players, round_id: Str, player_ids: [Text]) {
  for done, player_id in player_ids {
    invariant every i in 0..done { players.row((round_id, player_ids[i])) is not none }
    invariant every key: (Text, Text) {
      key.0 == round_id or players.row(key) == (old players).row(key)
    }

    players.insert((round_id, player_id), Player())
  }
}
