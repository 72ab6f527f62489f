// The rules that every change has to follow, whichever mutation, job or sign-up makes it. If one is
// broken, nothing is saved. A `proved require` also has `stet prove` show that none ever breaks it.
part of state

pub State is saved_state.Stored {
  keeps_members = true
  keeps_jobs = true
  staff_role = Role.staff.rank()  // The lowest rank for an export that takes `Staff`.

  fn rules(before: State, after: State, edit tx: saved_state.Tx) {
    // A new table won't compile until it's listed here.
    State { names, rounds: _, players: _, leavers: _, puzzles: _, methods: _ } = after

    only_own_name = names.all_changes(before.names, (member_id, _, _) => member_id == tx.user_id)
    tx.guard_rule(
      "only staff can set someone else's name",
      only_own_name or tx.role >= Role.staff.rank(),
    )

    kept_readable = tx.keeps_rule("a new name can be read", new_names_are_readable(before, after))
    proved require kept_readable

    kept_only_host = tx.keeps_rule(
      "only its host starts, changes or closes a round",
      only_host_changes_round(before, after, tx.user_id),
    )
    proved require kept_only_host

    kept_closed = tx.keeps_rule(
      "a closed round and its players never change",
      closed_round_stays(before, after),
    )
    proved require kept_closed

    kept_limit =
      tx.keeps_rule("a round keeps its limit on attempts", attempt_limit_stays(before, after))
    proved require kept_limit

    kept_kind = tx.keeps_rule("a round keeps its kind", kind_stays(before, after))
    proved require kept_kind

    kept_dates = tx.keeps_rule(
      "a round is dated when it starts, for good",
      start_is_dated(before, after, tx.now),
    )
    proved require kept_dates

    kept_quota = tx.keeps_rule(
      "nobody starts too many rounds in 24 hours",
      starts_are_within_limit(before, after, tx.now),
    )
    proved require kept_quota

    kept_players = tx.keeps_rule(
      "only the host adds or removes someone else, and nobody says that another is done",
      players_are_own_or_hosts(before, after, tx.user_id),
    )
    proved require kept_players

    kept_seats =
      tx.keeps_rule("only the host frees a seat", seats_stay_taken(before, after, tx.user_id))
    proved require kept_seats

    kept_leavers = tx.keeps_rule(
      "someone is marked as having left only from when they leave until they come back",
      leavers_have_left(before, after, tx.user_id),
    )
    proved require kept_leavers

    kept_invited = tx.keeps_rule(
      "a player joins by the invitation, unless the round began with them",
      newcomers_are_invited(before, after, tx.user_id),
    )
    proved require kept_invited

    kept_choice = tx.keeps_rule(
      "a host only carries over someone who chose to play, and can't choose for them",
      carried_players_chose_to_play(before, after, tx.user_id),
    )
    proved require kept_choice

    kept_sequel = tx.keeps_rule(
      "a next round follows a closed one that had the same host",
      next_round_follows_own(before, after),
    )
    proved require kept_sequel

    kept_host = tx.keeps_rule("a host always plays in their round", host_stays(before, after))
    proved require kept_host

    // A proof can't know that a random code differs from the last one.
    tx.guard_rule(
      "removing a player replaces the invitation",
      removal_replaces_invitation(before, after),
    )

    tx.guard_rule(
      "a round isn't overfilled",
      round_has_room(before, after),
      message: "This round is full.",
    )

    kept_posting = tx.keeps_rule(
      "a puzzle is posted for good, by a player in an open round",
      puzzle_is_by_player(before, after, tx.user_id),
    )
    proved require kept_posting

    kept_solvable = tx.keeps_rule(
      "a puzzle has the holes that its setter's method makes",
      puzzle_is_solvable(before, after),
    )
    proved require kept_solvable

    kept_allowance = tx.keeps_rule(
      "a Challenge puzzle has an allowance that fits, and a Classic one has none",
      allowance_fits(before, after),
    )
    proved require kept_allowance

    kept_share = tx.keeps_rule(
      "nobody sets more than their share of puzzles",
      puzzles_are_within_share(before, after),
    )
    proved require kept_share

    kept_authors = tx.keeps_rule(
      "a method is handed in by its own player, in an open round",
      method_is_by_player(before, after, tx.user_id),
    )
    proved require kept_authors

    kept_history =
      tx.keeps_rule("a method is never changed or taken back", methods_only_grow(before, after))
    proved require kept_history

    kept_attempts = tx.keeps_rule(
      "nobody attempts their own puzzle, or has too many attempts",
      attempts_are_within_limit(before, after),
    )
    proved require kept_attempts

    kept_punches = tx.keeps_rule(
      "no method has more punches than its puzzle allows",
      punches_are_within_allowance(before, after),
    )
    proved require kept_punches
  }
}

// A name that's already saved isn't tested, even if the rest of its row changes.
fn new_names_are_readable(before: State, after: State) -> Bool {
  after.names.all_new_values(before.names, name => name, name => is_readable(name))
    and after.rounds.all_new_values(before.rounds, it => it.title, title => is_readable(title))
    and after.puzzles.all_new_values(before.puzzles, it => it.title, title => is_readable(title))
}

// ## Rounds and players

fn only_host_changes_round(before: State, after: State, caller_id: Str) -> Bool {
  after.rounds.all_old_rows(before.rounds, round => round.host_id == caller_id)
    and after.rounds.all_new_values(before.rounds, round => round.host_id, id => id == caller_id)
}

fn closed_round_stays(before: State, after: State) -> Bool {
  after.rounds.all_old_rows(before.rounds, round => round.closed_at is none)
    and all_changed_seats(before, after, (round_id, _) => not before.is_closed(round_id))
}

fn attempt_limit_stays(before: State, after: State) -> Bool {
  after.rounds.all_changes(before.rounds, (_, old_round, new_round) => {
    old_round is none or old_round?.attempt_limit == new_round?.attempt_limit
  })
}

fn kind_stays(before: State, after: State) -> Bool {
  after.rounds.all_changes(before.rounds, (_, old_round, new_round) => {
    old_round is none or old_round?.kind == new_round?.kind
  })
}

fn start_is_dated(before: State, after: State, now: Moment) -> Bool {
  after.rounds.all_changes(before.rounds, (_, old_round, new_round) => {
    new_round?.started_at == if old_round is some(earlier) { earlier.started_at } else { now }
  })
}

fn starts_are_within_limit(before: State, after: State, now: Moment) -> Bool {
  after.rounds.all_changes(before.rounds, (_, old_round, new_round) => {
    round = new_round else return true
    old_round is not none or after.recent_round_count(round.host_id, now) <= max_daily_rounds
  })
}

fn players_are_own_or_hosts(before: State, after: State, caller_id: Str) -> Bool {
  after.players.all_changes(before.players, (key, _, player) => {
    (round_id, user_id) = key
    is_host = after.rounds.get(round_id)?.host_id == caller_id
    user_id == caller_id or (is_host and player?.is_done != true)
  })
}

// Whether `rule` holds for the round id and the user id of each seat that has changed.
fn all_changed_seats(before: State, after: State, rule: fn(Text, Text) -> Bool) -> Bool {
  after.players.all_changes(before.players, (key, _, _) => rule(key.0, key.1))
    and after.leavers.all_changes(before.leavers, (key, _, _) => rule(key.0, key.1))
}

// Otherwise someone could come, use their attempts and go, and the host would never know.
fn seats_stay_taken(before: State, after: State, caller_id: Str) -> Bool {
  all_changed_seats(before, after, (round_id, user_id) => {
    after.has_seat(user_id, round_id) or after.rounds.get(round_id)?.host_id == caller_id
  })
}

fn leavers_have_left(before: State, after: State, caller_id: Str) -> Bool {
  have_just_left = after.leavers.all_changes(before.leavers, (key, _, leaver) => {
    leaver is none
      or (key.1 == caller_id and before.players.has(key) and not after.players.has(key))
  })

  // Nobody has left a round that's only now being started.
  have_just_left and after.players.all_changes(before.players, (key, old_player, _) => {
    old_player is not none or not before.rounds.has(key.0) or not after.leavers.has(key)
  })
}

fn newcomers_are_invited(before: State, after: State, caller_id: Str) -> Bool {
  after.players.all_changes(before.players, (key, old_player, player) => {
    if old_player is not none { return true }
    (round_id, user_id) = key
    if before.rounds.get(round_id) is some(joined) {
      return user_id == caller_id and player?.joined_by == joined.invitation
    }

    started = after.rounds.get(round_id) else return false
    user_id == started.host_id
      or (started.previous_id is some(id) and before.players.has((id, user_id)))
  })
}

// Otherwise a host could put any number of rounds on someone's first screen, and close each before
// they could leave it.
fn carried_players_chose_to_play(before: State, after: State, caller_id: Str) -> Bool {
  after.players.all_changes(before.players, (key, _, new_player) => {
    (round_id, user_id) = key
    player = new_player else return true
    if user_id == caller_id { return true }
    previous_id = after.rounds.get(round_id)?.previous_id else return false
    player.joined_by is none and before.chose_to_play(user_id, previous_id)
  })
}

// Otherwise a host could bring in the players of any round at all. The index `previous` sees to it
// that a round is only followed once.
fn next_round_follows_own(before: State, after: State) -> Bool {
  after.rounds.all_changes(before.rounds, (_, old_round, new_round) => {
    round = new_round else return true
    if old_round is some(earlier) { return round.previous_id == earlier.previous_id }
    id = round.previous_id else return true
    before.is_closed(id) and before.rounds.get(id)?.host_id == round.host_id
  })
}

fn host_stays(before: State, after: State) -> Bool {
  begins_in_it = after.rounds.all_changes(before.rounds, (id, old_round, new_round) => {
    round = new_round else return true
    old_round?.host_id == round.host_id or after.players.has((id, round.host_id))
  })

  begins_in_it and after.players.all_changes(before.players, (key, _, player) => {
    player is not none or after.rounds.get(key.0)?.host_id != key.1
  })
}

fn removal_replaces_invitation(before: State, after: State) -> Bool {
  all_changed_seats(before, after, (round_id, user_id) => {
    after.has_seat(user_id, round_id)
      or after.rounds.get(round_id)?.invitation != before.rounds.get(round_id)?.invitation
  })
}

fn round_has_room(before: State, after: State) -> Bool {
  after.players.all_changes(before.players, (key, old_player, _) => {
    old_player is not none
      or after.players.count_under(key.0) + after.leavers.count_under(key.0) <= max_players
  })
}

// ## Puzzles and methods

fn State.plays_in_open_round(self, user_id: Str, round_id: Str) -> Bool {
  @players.has((round_id, user_id))
    and @rounds.get(round_id) is some(round)
    and round.closed_at is none
}

// A claim in main.stet keeps everything but the rules from calling this.
fn unsealed(row: Private<List<Method>>?) -> List<Method> {
  sealed = row else return []
  sealed.read(private_rows.read_as(sealed.owner)) else []
}

fn puzzle_is_by_player(before: State, after: State, caller_id: Str) -> Bool {
  after.puzzles.all_changes(before.puzzles, (_, old_puzzle, new_puzzle) => {
    old_puzzle is none
      and new_puzzle is some(puzzle)
      and puzzle.setter_id == caller_id
      and before.plays_in_open_round(caller_id, puzzle.round_id)
  })
}

fn puzzle_is_solvable(before: State, after: State) -> Bool {
  after.puzzles.all_changes(before.puzzles, (id, _, new_puzzle) => {
    puzzle = new_puzzle else return true
    methods = unsealed(after.methods.get((id, puzzle.setter_id)))
    methods.size == 1 and methods[0].pattern == puzzle.pattern
  })
}

// The setter's method shows that the puzzle can be solved, and a flat sheet would take too many
// punches.
fn allowance_fits(before: State, after: State) -> Bool {
  after.puzzles.all_changes(before.puzzles, (id, _, new_puzzle) => {
    puzzle = new_puzzle else return true
    kind = after.rounds.get(puzzle.round_id)?.kind
    allowed = puzzle.allowance else return kind == :classic
    kind == :challenge
      and allowed < puzzle.pattern.hole_count()
      and unsealed(after.methods.get((id, puzzle.setter_id)))
        .all(it => punch_count(it.steps) <= allowed)
  })
}

fn puzzles_are_within_share(before: State, after: State) -> Bool {
  after.puzzles.all_new_values(
    before.puzzles,
    puzzle => (puzzle.round_id, puzzle.setter_id),
    key => after.puzzles.count_by(it => it.round_and_setter, key) <= max_puzzles_each,
  )
}

fn method_is_by_player(before: State, after: State, caller_id: Str) -> Bool {
  after.methods.all_changes(before.methods, (key, _, row) => {
    (puzzle_id, user_id) = key
    user_id == caller_id
      and row?.owner == user_id
      and after.puzzles.get(puzzle_id) is some(puzzle)
      and before.plays_in_open_round(user_id, puzzle.round_id)
  })
}

fn methods_only_grow(before: State, after: State) -> Bool {
  after.methods.all_changes(before.methods, (_, old_row, new_row) => {
    (earlier, now) = (unsealed(old_row), unsealed(new_row))
    earlier.size <= now.size and now[..earlier.size] == earlier
  })
}

fn attempts_are_within_limit(before: State, after: State) -> Bool {
  after.methods.all_changes(before.methods, (key, _, row) => {
    puzzle = after.puzzles.get(key.0) else return false
    round = after.rounds.get(puzzle.round_id) else return false
    unsealed(row).size <= if key.1 == puzzle.setter_id { 1 } else { round.attempt_limit }
  })
}

// A row's earlier methods were tested when they were handed in.
fn punches_are_within_allowance(before: State, after: State) -> Bool {
  after.methods.all_changes(before.methods, (key, old_row, new_row) => {
    allowed = after.puzzles.get(key.0)?.allowance else return true
    earlier = unsealed(old_row)
    unsealed(new_row).all(it => punch_count(it.steps) <= allowed or earlier.has(it))
  })
}
