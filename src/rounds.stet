// Starting a round, closing it, and looking at one.
import calls { Seen }
import unicode
import server/backend { Tx, User }
import ../share/round_kind { RoundKind }
import ./access
import ./account
import ./game_spec {
  has_seat, hosts, is_open, is_still_playing, is_willing, other_rounds_stay, plays_in,
  started_in_last_day,
}
import ./state { Player, Players, Round, State }

// A page from before there were kinds names none, and only knows how to play Classic.
pub data Settings {
  title: state.NewTitle,
  attempt_limit: state.AttemptLimit,
  kind: RoundKind = :classic,
}

spec fn has_started(db: State, host_id: Str, id: Str, settings: Settings) -> Bool {
  hosts(db, host_id, id)
    and is_open(db, id)
    and db.rounds.row(id)?.title == settings.title
    and db.rounds.row(id)?.attempt_limit == settings.attempt_limit
    and db.rounds.row(id)?.kind == settings.kind
}

// Returns the new round's id.
export mutation start(user: User, edit db: State, edit tx: Tx, settings: Settings) -> Text {
  claim succeeds == (started_in_last_day(old db, user.id, tx.now) < 20)
  claim if succeeds { has_started(db, user.id, result, settings) } else { identical(db, old db) }
  claim if succeeds { other_rounds_stay(old db, db, result) }

  add_round(edit db, edit tx, user, settings, [user.id], none)
}

// Starts a round with those who chose to play in a closed one, and returns its id. That's only
// allowed once, so someone who leaves the new round can't be brought back again and again.
export mutation start_next(
  user: User,
  edit db: State,
  edit tx: Tx,
  previous_id: Text,
  settings: Settings,
) -> Text {
  claim succeeds
    == (hosts(old db, user.id, previous_id)
      and not is_open(old db, previous_id)
      and started_in_last_day(old db, user.id, tx.now) < 20
      and every id: Text { (old db).rounds.row(id)?.previous_id != previous_id })
  claim if succeeds { has_started(db, user.id, result, settings) } else { identical(db, old db) }
  claim if succeeds { other_rounds_stay(old db, db, result) }
  claim if succeeds {
    every id: Text {
      if is_willing(old db, id, previous_id) { plays_in(db, id, result) }
    }
  }

  _ = access.round(db, user, previous_id, :start_next)
  if db.next_round_id(previous_id) is not none {
    fail calls.forbidden("The next round has already been started.")
  }

  player_ids = carried_over(db, user.id, previous_id)
  add_round(edit db, edit tx, user, settings, player_ids, previous_id)
}

pub fn carried_over(db: State, host_id: Str, round_id: Str) -> List<Text> {
  claim result == state.player_ids(db.players, round_id)
    .filter(id => id == host_id or is_willing(db, id, round_id))

  state.player_ids(db.players, round_id)
    .filter(id => id == host_id or db.chose_to_play(round_id, id))
}

fn add_round(
  edit db: State,
  edit tx: Tx,
  host: User,
  settings: Settings,
  player_ids: [Text],
  previous_id: Text?,
) -> Text {
  access.check_may_start(db, host, tx.now)
  Settings { title, attempt_limit, kind } = settings
  id = tx.new_id()
  db.rounds.insert(id, Round(edit tx, host, title, attempt_limit, kind, previous_id))
  add_players(edit db.players, id, player_ids)
  id
}

// This takes just the one table, so that a proof can tell that its loop reads no secret.
fn add_players(edit players: Players, round_id: Str, player_ids: [Text]) {
  for done, player_id in player_ids {
    invariant every i in 0..done { players.row((round_id, player_ids[i])) is not none }
    invariant every key: (Text, Text) {
      key.0 == round_id or players.row(key) == (old players).row(key)
    }

    players.insert((round_id, player_id), Player())
  }
}

// What a host goes by when they close a round.
pub data Lineup {
  round_id: Text,
  player_ids: List<Text>,
  leaver_ids: List<Text>,
  puzzle_count: Int,
}

fn lineup(db: State, round_id: Str) -> Lineup {
  Lineup {
    round_id,
    player_ids: state.player_ids(db.players, round_id),
    leaver_ids: state.leaver_ids(db.leavers, round_id),
    puzzle_count: db.puzzles.count_by(it => it.round, round_id),
  }
}

fn finished(players: Players, round_id: Str) -> List<Text> {
  claim every id: Text {
    result.has(id) == (players.row((round_id, id))?.is_done == true)
  }

  state.player_ids(players, round_id).filter(id => players.get((round_id, id))?.is_done == true)
}

fn is_playing_on(db: State, player_id: Str, round_id: Str) -> Bool {
  db.players.get((round_id, player_id)) is some(player) and not player.is_done
}

// `done_ids` is who the host was told had finished. It isn't part of the lineup, since someone who
// finishes meanwhile is no reason to refuse.
export mutation close(
  user: User,
  edit db: State,
  edit tx: Tx,
  seen: Seen<Lineup>,
  done_ids: List<Text>,
) {
  spec round_id = seen.value.round_id
  claim succeeds
    == (hosts(old db, user.id, round_id)
      and is_open(old db, round_id)
      and seen.value.player_ids == state.player_ids((old db).players, round_id)
      and seen.value.leaver_ids == state.leaver_ids((old db).leavers, round_id)
      and seen.value.puzzle_count == (old db).puzzles.count_by(it => it.round, round_id)
      and every id in done_ids { not is_still_playing(old db, id, round_id) })

  claim if succeeds { not is_open(db, round_id) }
  claim db.rounds.differs_only_at((old db).rounds, round_id)
  claim identical(db, State { ..old db, rounds: db.rounds })

  id = seen.value.round_id
  var round = access.round(db, user, id, :host)
  seen.check_unchanged(
    lineup(db, id),
    message: "The puzzles or players have changed since you looked.",
  )
  if done_ids.any(it => is_playing_on(db, it, id)) {
    fail calls.invalid("Someone has gone back to playing since you looked.")
  }

  round.closed_at = tx.now
  db.rounds.put(id, round)
}

// The host looks at the round as it was `earlier`, and anything at all may happen before they close
// it. Nothing calls this.
pub fn closing_is_informed(user: User, earlier: State, edit db: State, edit tx: Tx, id: Text) {
  // Nothing is revealed to a player whom the host hasn't seen.
  claim every who: Text {
    if succeeds and plays_in(old db, who, id) { plays_in(earlier, who, id) }
  }

  // Nobody has had a seat, even for a moment, whom the host wasn't shown.
  claim every who: Text {
    if succeeds and has_seat(old db, who, id) { has_seat(earlier, who, id) }
  }

  // Nobody is cut short whom the host took to be done.
  claim every who: Text {
    if succeeds and is_still_playing(old db, who, id) { is_still_playing(earlier, who, id) }
  }

  shown = show(user, earlier, id)
  close(user, edit db, edit tx, Seen.of(shown.lineup), shown.done_ids)
}

pub data ShownPlayer {
  key id: Text,
  name: Text,
  is_host: Bool,
  is_me: Bool,
  is_done: Bool,
  has_left: Bool,
}

pub data ShownRound {
  key id: Text,
  title: Text,
  host: Text,
  attempt_limit: Int,
  kind: RoundKind,
  is_open: Bool,
  lineup: Lineup,
  players: List<ShownPlayer>,
  done_ids: List<Text>,
  puzzles_left: Int,  // for this player to set
  may_host: Bool,
  may_leave: Bool,
  may_start_next: Bool,
  invitation: Text?,
  next_id: Text?,
}

export query show(user: User, db: State, id: Text) -> ShownRound {
  claim succeeds == plays_in(db, user.id, id)
  claim if succeeds { result.is_open == is_open(db, id) }
  claim if succeeds { db.rounds.row(id)?.attempt_limit == result.attempt_limit }
  claim if succeeds { db.rounds.row(id)?.kind == result.kind }
  claim if succeeds {
    result.invitation
      == if hosts(db, user.id, id) and is_open(db, id) { db.rounds.row(id)?.code() } else { none }
  }

  claim if succeeds and result.next_id is some(next) { plays_in(db, user.id, next) }

  // The list has everyone who has a seat, under their own name, and marks just those who have left.
  claim every who: Text {
    if succeeds {
      (any it in result.players { it.id == who }) == has_seat(db, who, id)
    }
  }

  claim if succeeds {
    every it in result.players {
      it.name == (db.names.row(it.id) else "") and it.has_left == not plays_in(db, it.id, id)
    }
  }

  round = access.round(db, user, id, :look)
  may_host = access.may(user, round, :host)
  next_id = db.next_round_id(id)
  ShownRound {
    id,
    title: round.title,
    host: account.name_of(db, round.host_id),
    attempt_limit: round.attempt_limit,
    kind: round.kind,
    is_open: round.is_open(),
    lineup: lineup(db, id),
    players: shown_players(db, user, id, round),
    done_ids: finished(db.players, id),
    puzzles_left: if round.is_open() { access.puzzles_left(db, user, id) } else { 0 },
    may_host,
    may_leave: access.may(user, round, :leave),
    may_start_next: access.may(user, round, :start_next) and next_id is none,
    invitation: if may_host { round.invitation_for(user) } else { none },
    next_id: if next_id is some(next) and access.is_player(db, user, next) { next } else { none },
  }
}

// The host comes first, and then the others by name.
fn shown_players(db: State, user: User, round_id: Str, round: Round) -> List<ShownPlayer> {
  ids = state.player_ids(db.players, round_id) + state.leaver_ids(db.leavers, round_id)
  players = ids.map(id => ShownPlayer {
    id,
    name: account.name_of(db, id),
    is_host: id == round.host_id,
    is_me: id == user.id,
    is_done: db.players.get((round_id, id))?.is_done == true,
    has_left: not db.players.has((round_id, id)),
  })

  players.sorted_by(player => (not player.is_host, unicode.lower(player.name)))
}
