// Looking at a round. Starting one and closing it are parts of this module, since a call's address
// has its module's name.
part rounds_starting, rounds_closing

import calls { Seen }
import unicode
import server/backend { Tx, User }
import ../share/closing_rule { Lineup }
import ../share/round_kind { RoundKind }
import ./access
import ./account
import ./game_spec {
  chose_to_play, has_seat, hosts, is_open, is_still_playing, other_rounds_stay, plays_in,
  started_in_last_day,
}
import ./state { Player, Players, Round, State }

pub data ShownPlayer {
  key id: Text,
  name: Text,
  is_host: Bool,
  is_me: Bool,
  is_done: Bool,
  has_left: Bool,
}

pub data ShownRound {
  key id: Text,
  title: Text,
  host: Text,
  attempt_limit: Int,
  kind: RoundKind,
  is_open: Bool,
  lineup: Lineup,
  players: List<ShownPlayer>,
  done_ids: List<Text>,
  puzzles_left: Int,  // for this player to set
  may_host: Bool,
  may_leave: Bool,
  may_start_next: Bool,
  invitation: Text?,
  next_id: Text?,
}

export query show(user: User, db: State, id: Text) -> ShownRound {
  claim succeeds == plays_in(db, user.id, id)
  claim if succeeds { result.is_open == is_open(db, id) }
  claim if succeeds { db.rounds.row(id)?.attempt_limit == result.attempt_limit }
  claim if succeeds { db.rounds.row(id)?.kind == result.kind }
  claim if succeeds {
    result.invitation
      == if hosts(db, user.id, id) and is_open(db, id) { db.rounds.row(id)?.code() } else { none }
  }

  claim if succeeds and result.next_id is some(next) { plays_in(db, user.id, next) }

  // The list has everyone who has a seat, under their own name, and marks just those who have left.
  claim every who: Text {
    if succeeds {
      (any it in result.players { it.id == who }) == has_seat(db, who, id)
    }
  }

  claim if succeeds {
    every it in result.players {
      it.name == (db.names.row(it.id) else "") and it.has_left == not plays_in(db, it.id, id)
    }
  }

  round = access.round(db, user, id, :look)
  may_host = access.may(user, round, :host)
  next_id = db.next_round_id(id)
  done_ids = done_players(db.players, id)
  ShownRound {
    id,
    title: round.title,
    host: account.name_of(db, round.host_id),
    attempt_limit: round.attempt_limit,
    kind: round.kind,
    is_open: round.is_open(),
    lineup: lineup(db, id),
    players: shown_players(db, user, id, round, done_ids),
    done_ids,
    puzzles_left: if round.is_open() { access.puzzles_left(db, user, id) } else { 0 },
    may_host,
    may_leave: access.may(user, round, :leave),
    may_start_next: access.may(user, round, :start_next) and next_id is none,
    invitation: if may_host { round.invitation_for(user) } else { none },
    next_id: if next_id is some(next) and access.is_player(db, user, next) { next } else { none },
  }
}

// The host comes first, and then the others by name.
fn shown_players(
  db: State,
  user: User,
  round_id: Str,
  round: Round,
  done_ids: [Text],
) -> List<ShownPlayer> {
  ids = state.player_ids(db.players, round_id) + state.leaver_ids(db.leavers, round_id)
  players = ids.map(id => ShownPlayer {
    id,
    name: account.name_of(db, id),
    is_host: id == round.host_id,
    is_me: id == user.id,
    is_done: done_ids.has(id),
    has_left: not db.players.has((round_id, id)),
  })

  players.sorted_by(player => (not player.is_host, unicode.lower(player.name)))
}
