// Closing a round. share/closing_rule.stet says when its host has to look again first.
part of rounds

// `seen` and `done_ids` are what the host's screen showed them, out of what `show` sent it.
export mutation close(
  user: User,
  edit db: State,
  edit tx: Tx,
  seen: Seen<Lineup>,
  done_ids: List<Text>,
) {
  spec round_id = seen.value.round_id
  claim succeeds
    == (hosts(old db, user.id, round_id)
      and is_open(old db, round_id)
      and seen.value.player_ids == state.player_ids((old db).players, round_id)
      and seen.value.leaver_ids == state.leaver_ids((old db).leavers, round_id)
      and seen.value.puzzle_count == (old db).puzzles.count_by(it => it.round, round_id)
      and every id in done_ids { not is_still_playing(old db, id, round_id) })

  claim if succeeds { not is_open(db, round_id) }
  claim db.rounds.differs_only_at((old db).rounds, round_id)
  claim identical(db, State { ..old db, rounds: db.rounds })

  id = seen.value.round_id
  var round = access.round(db, user, id, :host)
  closing_rule.check_on_server(seen, done_ids, lineup(db, id), done_players(db.players, id))
  round.closed_at = tx.now
  db.rounds.put(id, round)
}

fn lineup(db: State, round_id: Str) -> Lineup {
  Lineup {
    round_id,
    player_ids: state.player_ids(db.players, round_id),
    leaver_ids: state.leaver_ids(db.leavers, round_id),
    puzzle_count: db.puzzles.count_by(it => it.round, round_id),
  }
}

fn done_players(players: Players, round_id: Str) -> List<Text> {
  claim every id: Text {
    result.has(id) == (players.row((round_id, id))?.is_done == true)
  }

  state.player_ids(players, round_id).filter(id => players.get((round_id, id))?.is_done == true)
}
