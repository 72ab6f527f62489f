// Closing a round.
part of rounds

// What a host goes by when they close a round.
pub data Lineup {
  round_id: Text,
  player_ids: List<Text>,
  leaver_ids: List<Text>,
  puzzle_count: Int,
}

fn lineup(db: State, round_id: Str) -> Lineup {
  Lineup {
    round_id,
    player_ids: state.player_ids(db.players, round_id),
    leaver_ids: state.leaver_ids(db.leavers, round_id),
    puzzle_count: db.puzzles.count_by(it => it.round, round_id),
  }
}

fn finished(players: Players, round_id: Str) -> List<Text> {
  claim every id: Text {
    result.has(id) == (players.row((round_id, id))?.is_done == true)
  }

  state.player_ids(players, round_id).filter(id => players.get((round_id, id))?.is_done == true)
}

fn is_playing_on(db: State, player_id: Str, round_id: Str) -> Bool {
  db.players.get((round_id, player_id)) is some(player) and not player.is_done
}

// `done_ids` is who the host was told had finished. It isn't part of the lineup, since someone who
// finishes meanwhile is no reason to refuse.
export mutation close(
  user: User,
  edit db: State,
  edit tx: Tx,
  seen: Seen<Lineup>,
  done_ids: List<Text>,
) {
  spec round_id = seen.value.round_id
  claim succeeds
    == (hosts(old db, user.id, round_id)
      and is_open(old db, round_id)
      and seen.value.player_ids == state.player_ids((old db).players, round_id)
      and seen.value.leaver_ids == state.leaver_ids((old db).leavers, round_id)
      and seen.value.puzzle_count == (old db).puzzles.count_by(it => it.round, round_id)
      and every id in done_ids { not is_still_playing(old db, id, round_id) })

  claim if succeeds { not is_open(db, round_id) }
  claim db.rounds.differs_only_at((old db).rounds, round_id)
  claim identical(db, State { ..old db, rounds: db.rounds })

  id = seen.value.round_id
  var round = access.round(db, user, id, :host)
  seen.check_unchanged(
    lineup(db, id),
    message: "The puzzles or players have changed since you looked.",
  )
  if done_ids.any(it => is_playing_on(db, it, id)) {
    fail calls.invalid("Someone has gone back to playing since you looked.")
  }

  round.closed_at = tx.now
  db.rounds.put(id, round)
}
