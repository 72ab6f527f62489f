// What the server saves. rules.stet says how it may change, and access.stet who may see it.
part rules

import server/backend { User }
import server/members
import server/private_rows { Private }
import server/saved_state
import server/store
import ../share/allowance { Allowance }
import ../share/limits { max_daily_rounds, max_players, max_puzzles_each }
import ../share/method { Method, punch_count }
import ../share/names { has_control_character, has_visible_character, is_readable }
import ../share/paper_color { PaperColor }
import ../share/pattern { Pattern }
import ../share/round_kind { RoundKind }
import ./game_spec
import ./roles { Role }
import ./series_spec

// A form shows the message that follows each `where`.
pub type UserName = Text
  where not it.is_blank() and it.char_count() <= 100, "Enter a name of up to 100 characters."

pub type Title = Text
  where not it.is_blank() and it.char_count() <= 60, "Enter a name of up to 60 characters."

// Exports take these two. The saved types stay wider, so that older names can still be read back.
pub type NewUserName = UserName
  where has_visible_character(it), "Enter a name with at least one visible character.",
    not has_control_character(it),
    "A name can't have a line break, a tab or another control character."

pub type NewTitle = Title
  where has_visible_character(it), "Enter a name with at least one visible character.",
    not has_control_character(it),
    "A name can't have a line break, a tab or another control character."

pub type AttemptLimit = Int where 1 <= it <= 10, "Allow from 1 to 10 attempts."

pub type Round {
  pub title: Title,
  pub readonly host_id: Text,       // or code could put anyone here, and ask for the invitation
  pub attempt_limit: AttemptLimit,  // for each player at each puzzle

  // The code in the link by which people join. It's private, and is made and looked up only in this
  // module, so that other code can only get it from `invitation_for`.
  invitation: Text,
  pub previous_id: Text? = none,   // the round whose players it began with
  pub started_at: Moment? = none,  // none for a round that's older than the limit on starting them
  pub closed_at: Moment? = none,
  pub kind: RoundKind = :classic,  // as is every round that's older than Challenge rounds
}

pub Round is store.Row

pub fn Round.new(
  edit tx: saved_state.Tx,
  host: User,
  title: Title,
  attempt_limit: AttemptLimit,
  kind: RoundKind,
  previous_id: Text?,
) -> Round {
  invitation = tx.new_id()
  Round {
    title,
    host_id: host.id,
    attempt_limit,
    invitation,
    previous_id,
    started_at: tx.now,
    kind,
  }
}

pub fn Round.is_open(self) -> Bool { @closed_at is none }

// Only the server's library can make a User, so this is whoever is calling.
pub fn Round.invitation_for(self, user: User) -> Text? {
  claim result == if user.id == @host_id { some(@invitation) } else { none }

  if user.id == @host_id { @invitation } else { none }
}

pub fn Round.replace_invitation(edit self, edit tx: saved_state.Tx) { @invitation = tx.new_id() }

// Claims can use these two, and code can't.
pub spec fn Round.code(self) -> Text { @invitation }

pub spec fn Round.differs_only_in_code(self, other: Round) -> Bool {
  identical(other, Round { ..self, invitation: other.invitation })
}

// These are private too, since a walk of the first would give its codes away.
pub type RoundIndexes {
  invitation: store.Index<Text>,
  previous: store.Index<Text>,
  dated_host: store.Index<Text>,
}

pub RoundIndexes is store.Indexes<Text, Round> {
  fn add_keys(edit self, _id: Text, round: Round) {
    @invitation.add_unique(round.invitation)
    if round.previous_id is some(id) { @previous.add_unique(id) }
    if round.started_at is not none { @dated_host.add(round.host_id) }
  }
}

pub type Rounds = store.Table<Text, Round, store.InMemory, RoundIndexes>

pub type Player {
  // This is the player's own word to the host. It says nothing about their attempts.
  pub is_done: Bool = false,

  // The invitation's code that they gave. It's private, so the rules can check it and no query can
  // send it.
  joined_by: Text? = none,
}

pub Player is store.Row

pub fn Player.new() -> Player { Player {} }

// A claim in main.stet keeps everything but `players.join` from calling this.
pub fn Player.invited(code: Text) -> Player { Player { joined_by: code } }

pub fn Player.came_by_link(self) -> Bool { @joined_by is not none }

pub data PlayerIndexes { user: store.Index<Text> }

pub PlayerIndexes is store.Indexes<(Text, Text), Player> {
  fn add_keys(edit self, key: (Text, Text), _player: Player) { @user.add(key.1) }
}

pub type Players = store.Table<(Text, Text), Player, store.InMemory, PlayerIndexes>

// Someone who has left a round, and still has their seat. Every player is shown them, so this holds
// nothing about what they did there.
pub data Leaver {}

pub type Leavers = store.Table<(Text, Text), Leaver>

// This is all that the other players may know of a puzzle while its round is open.
pub data Puzzle {
  round_id: Text,
  setter_id: Text,
  title: Title,
  color: PaperColor,
  pattern: Pattern,
  allowance: Allowance? = none,  // none in a Classic round
}

pub data PuzzleIndexes { round: store.Index<Text>, round_and_setter: store.Index<(Text, Text)> }

pub PuzzleIndexes is store.Indexes<Text, Puzzle> {
  fn add_keys(edit self, _id: Text, puzzle: Puzzle) {
    @round.add(puzzle.round_id)
    @round_and_setter.add((puzzle.round_id, puzzle.setter_id))
  }
}

pub type State {
  // By user id. Show these to others, and not email addresses.
  pub names: store.Table<Text, UserName> = store.Table(),
  pub rounds: store.Table<Text, Round, store.InMemory, RoundIndexes> = store.Table(),

  // Both are by round id and user id, and each row takes one of the round's seats.
  pub players: store.Table<(Text, Text), Player, store.InMemory, PlayerIndexes> = store.Table(),
  pub leavers: store.Table<(Text, Text), Leaver> = store.Table(),

  pub puzzles: store.Table<Text, Puzzle, store.InMemory, PuzzleIndexes> = store.Table(),

  // The game's secrets, by puzzle id and user id. A setter's row has the method that made the
  // puzzle, and anyone else's has their attempts in order.
  pub methods: store.Table<(Text, Text), Private<List<Method>>> = store.Table(),
}

pub State is store.Tables

pub fn State.is_closed(self, round_id: Str) -> Bool {
  claim result == (@rounds.row(round_id) is some(saved) and saved.closed_at is not none)

  @rounds.get(round_id) is some(round) and not round.is_open()
}

pub fn State.has_seat(self, user_id: Str, round_id: Str) -> Bool {
  claim result == game_spec.has_seat(self, user_id, round_id)

  @players.has((round_id, user_id)) or @leavers.has((round_id, user_id))
}

pub fn State.round_with_invitation(self, code: Str) -> (Text, Round)? {
  @rounds.find(it => it.invitation, code)
}

pub fn State.next_round_id(self, round_id: Str) -> Text? {
  (id, _) = try @rounds.find(it => it.previous, round_id)
  id
}

// How many rounds someone has started in the 24 hours up to `now`.
pub fn State.recent_round_count(self, host_id: Str, now: Moment) -> Int {
  claim result == game_spec.started_in_last_day(self, host_id, now)

  hosted = @rounds.all_with_key(it => it.dated_host, host_id).to_list()
  recent = hosted.filter(((_, round)) => round.started_at is some(moment) and moment > now - 24h)

  // The index finds the same rows that a look at every round would, so there are as many.
  spec rows = @rounds.entries().filter(row => game_spec.is_recent(row.1, host_id, now))
  prove every row in recent { rows.has(row) }
  prove every row in rows { recent.has(row) }
  proof pigeonhole(rows, row => row.0, recent.map(row => row.0))
  proof pigeonhole(recent, row => row.0, rows.map(row => row.0))
  recent.size
}

// This takes just the one table, so that a proof can tell that it reads no secret.
pub fn player_ids(players: Players, round_id: Str) -> List<Text> {
  claim every id: Text { result.has(id) == (players.row((round_id, id)) is not none) }

  players.all().under(round_id).keys().map(key => key.1)
}

pub fn leaver_ids(leavers: Leavers, round_id: Str) -> List<Text> {
  claim every id: Text { result.has(id) == (leavers.row((round_id, id)) is not none) }

  leavers.all().under(round_id).keys().map(key => key.1)
}

// A round, and then each one that led to it by "Play again". The rules let a round follow only an
// older one, so this comes to an end.
pub fn series_ids(rounds: Rounds, round_id: Str) -> List<Text> {
  claim series_spec.is_series(rounds, round_id, result)

  var ids = List<Text>(), next: Text? = round_id
  while next is some(id) {
    invariant if ids.is_empty() { next == round_id } else { ids[0] == round_id }
    invariant every i, it in ids {
      rounds.row(it) is some(saved)
        and saved.previous_id == if i + 1 < ids.size { some(ids[i + 1]) } else { next }
    }

    round = rounds.get(id) else panic("a round is never removed")
    ids.push(id)
    next = round.previous_id
  }

  ids
}

pub fn State.puzzles_in(self, round_id: Str) -> List<(Text, Puzzle)> {
  claim every (id, puzzle) in result { @puzzles.row(id) == puzzle and puzzle.round_id == round_id }
  claim every id: Text {
    if @puzzles.row(id)?.round_id == round_id {
      any it in result { it.0 == id }
    }
  }

  claim result.all_distinct(it => it.0)

  @puzzles.all_with_key(it => it.round, round_id).to_list()
}

// This tells who has made an attempt, so it's a secret while the round is open.
pub fn State.chose_to_play(self, user_id: Str, round_id: Str) -> Bool {
  claim result == game_spec.chose_to_play(self, user_id, round_id)

  player = @players.get((round_id, user_id)) else return false
  player.came_by_link()
    or player.is_done
    or @puzzles_in(round_id).any(((id, _)) => @methods.has((id, user_id)))
}

pub const database = saved_state.Database<State>.new()

// Users sign in with an email address that they've shown is theirs. Their session is in a cookie.
pub const store_options: saved_state.Options = saved_state.Options {
  members: members.Options {
    token_transport: :cookie,
    names: :confirmed_emails,
    // So that an admin who leaves can be removed by another. Any admin can then demote or disable
    // the rest.
    top_role: Role.admin.rank(),
  },
}
