// Joining a round by its invitation link, and leaving it.
import server/backend { Tx, User }
import ./access
import ./account
import ./game_spec { has_seat, hosts, is_open, only_link_changed, only_seat_changed, plays_in }
import ./state { Leaver, Player, State }

// `round_id` is only given to someone who is already in the round.
pub data Invitation { title: Text, host: Text, is_open: Bool, round_id: Text? }

export query invitation(user: User, db: State, code: Text) -> Invitation {
  claim succeeds == any id: Text { db.rounds.row(id)?.code() == code }
  claim if succeeds {
    any id: Text {
      db.rounds.row(id) is some(it) and it.code() == code and it.title == result.title
    }
  }

  claim if succeeds and result.round_id is some(id) { plays_in(db, user.id, id) }

  (id, round) = access.invited_round(db, code)
  Invitation {
    title: round.title,
    host: account.name_of(db, round.host_id),
    is_open: round.is_open(),
    round_id: if access.is_player(db, user, id) { id } else { none },
  }
}

// Returns the round's id. A rule refuses this if the round is full, unless they still have a seat.
export mutation join(user: User, edit db: State, code: Text) -> Text {
  claim if succeeds {
    db.rounds.row(result)?.code() == code and plays_in(db, user.id, result)
  }

  claim if succeeds { only_seat_changed(old db, db, user.id, result) }
  claim every id: Text {
    if (old db).rounds.row(id)?.code() == code and is_open(old db, id) { succeeds }
  }

  (id, round) = access.invited_round(db, code)
  if access.is_player(db, user, id) { return id }
  access.check_may_join(user, round)
  db.leavers.remove((id, user.id))
  db.players.insert((id, user.id), Player.invited(code))
  id
}

export mutation leave(user: User, edit db: State, round_id: Text) {
  claim succeeds
    == (plays_in(old db, user.id, round_id)
      and is_open(old db, round_id)
      and not hosts(old db, user.id, round_id))
  claim if succeeds {
    not plays_in(db, user.id, round_id) and has_seat(db, user.id, round_id)
  }

  claim only_seat_changed(old db, db, user.id, round_id)

  _ = access.round(db, user, round_id, :leave)
  db.players.remove((round_id, user.id))
  db.leavers.put((round_id, user.id), Leaver {})
}

// The player knows the invitation link, so that's replaced, even if they've left.
export mutation remove(user: User, edit db: State, edit tx: Tx, round_id: Text, player_id: Text) {
  // Nothing that anyone but the host does can get this refused.
  claim succeeds
    == (hosts(old db, user.id, round_id) and is_open(old db, round_id) and player_id != user.id)
  claim if succeeds {
    not has_seat(db, player_id, round_id) and only_link_changed(old db, db, round_id)
  }

  claim db.rounds.differs_only_at((old db).rounds, round_id)
  claim only_seat_changed(State { ..old db, rounds: db.rounds }, db, player_id, round_id)

  access.check_may_remove(db, user, player_id, round_id)
  db.players.remove((round_id, player_id))
  db.leavers.remove((round_id, player_id))
  replace_link(user, edit db, edit tx, round_id)
}

// This shuts out whoever has the link and isn't in the round just now.
export mutation replace_link(user: User, edit db: State, edit tx: Tx, round_id: Text) {
  claim succeeds == (hosts(old db, user.id, round_id) and is_open(old db, round_id))
  claim if succeeds { only_link_changed(old db, db, round_id) }
  claim identical(db, State { ..old db, rounds: db.rounds })

  var round = access.round(db, user, round_id, :host)
  round.replace_invitation(edit tx)
  db.rounds.put(round_id, round)
}

export mutation set_done(user: User, edit db: State, round_id: Text, is_done: Bool) {
  claim succeeds == (plays_in(old db, user.id, round_id) and is_open(old db, round_id))
  claim if succeeds { db.players.row((round_id, user.id))?.is_done == is_done }
  claim only_seat_changed(old db, db, user.id, round_id)

  _ = access.round(db, user, round_id, :play)
  _ = db.players.update((round_id, user.id), player => { player.is_done = is_done })
}
