// Plays generated games on the real server, and compares every answer with a plain model's. The
// proofs say nothing of a call that panics, of the rules that are only guarded, or of a restart.
import server/scenarios { TestClient, kill, start }
import ../share/method { Step }
import ../share/round_kind { RoundKind }
import ./attempts
import ./home
import ./main { play }
import ./players
import ./puzzles { Design }
import ./results
import ./rounds
import ./turnout { Turnout }
import ./scenes/moves { close, code_of, new_party, player_id, posted_by }
import ./scenes/samples { corners_in_4, mirrored_corners_in_3, one_punch }

with scenarios

// Ann is the host.
type Who = ann | bo | cy

// The first two make the same holes. With so few, attempts often match, repeat and run out.
table Way | holes: Str      | hole_count: Int | punches: Int {
  short   | "corners"       | 4               | 1
  long    | "corners"       | 4               | 3
  first   | "first square"  | 1               | 1
  second  | "second square" | 1               | 1
  illegal | ""              | 0               | 1
}

fn Way.steps(self) -> List<Step> {
  match self {
    :short => mirrored_corners_in_3
    :long => corners_in_4
    :first => one_punch(0)
    :second => one_punch(1)
    :illegal => one_punch(4)
  }
}

type Ways = List<Way> where it.size <= 5

type Allowed = Int where 0 <= it <= 4

type Move =
  | post(Way)
  | post_with_allowance(Way, Allowed)
  | attempt(puzzle: u8, ways: Ways)
  | leave
  | remove(Who)
  | replace_link
  | join
  | join_by_first_link
  | crash

type Moves = List<(Who, Move)> where it.size <= 12

// ## The model

data Work { puzzle: Int, author: Who, way: Way, allowance: Int? = none }

type Model {
  kind: RoundKind,
  players: List<Who> = [:ann, :bo, :cy],
  leavers: List<Who> = [],
  puzzles: List<Work>,
  attempts: List<Work> = [],
  is_open: Bool = true,
  has_first_link: Bool = true,
}

fn Model.may_play(self, who: Who) -> Bool { @is_open and @players.has(who) }

// Each of these returns whether the server should accept the call.
fn Model.post(edit self, who: Who, way: Way, allowance: Int?) -> Bool {
  if not @may_play(who) or way is :illegal or @puzzles.count(it => it.author == who) == 3 {
    return false
  }

  if (allowance is none) != (@kind is :classic) { return false }
  if allowance is some(most) and (most < way.punches or most >= way.hole_count) { return false }
  @puzzles.push(Work { puzzle: @puzzles.size, author: who, way, allowance })
  true
}

fn Model.attempt(edit self, work: Work) -> Bool {
  made = @attempts.count(it => it.puzzle == work.puzzle and it.author == work.author)
  if not @may_play(work.author) or @puzzles[work.puzzle].author == work.author { return false }
  if work.way is :illegal or @attempts.has(work) or made == 3 { return false }
  if @puzzles[work.puzzle].allowance is some(most) and work.way.punches > most { return false }
  @attempts.push(work)
  true
}

fn Model.leave(edit self, who: Who) -> Bool {
  if not @may_play(who) or who is :ann { return false }
  @players.retain(it => it != who)
  @leavers.push(who)
  true
}

// Wherever they are by now, they end up outside, with a link that doesn't work.
fn Model.remove(edit self, who: Who) -> Bool {
  if not @is_open or who is :ann { return false }
  @players.retain(it => it != who)
  @leavers.retain(it => it != who)
  @has_first_link = false
  true
}

fn Model.replace_link(edit self) -> Bool {
  if @is_open { @has_first_link = false }
  @is_open
}

fn Model.join(edit self, who: Who) -> Bool {
  if @is_open and not @players.has(who) {
    @players.push(who)
    @leavers.retain(it => it != who)
  }

  @players.has(who)
}

fn Model.place(self, work: Work) -> Int? {
  wanted = @puzzles[work.puzzle].way.holes
  if work.way.holes != wanted { return none }
  1 + @revealed(work.puzzle)
    .count(it => it.way.holes == wanted and it.way.steps().size < work.way.steps().size)
}

fn Model.revealed(self, puzzle: Int) -> List<Work> {
  (@puzzles + @attempts).filter(it => it.puzzle == puzzle and not @is_open)
}

fn Model.turnout(self, puzzle: Int) -> Turnout? {
  if @is_open or @kind is :classic { return none }
  made = @attempts.filter(it => it.puzzle == puzzle)
  tried = Who.all.filter(who => made.any(it => it.author == who))
  matched = tried.filter(who => made.any(it => it.author == who and @place(it) is not none))
  setting_points = if matched.is_empty() { 0 } else if matched == tried { 1 } else { 2 }
  Turnout { tried: tried.size, matched: matched.size, setting_points }
}

fn Model.points(self, who: Who) -> Int {
  @puzzles.sum(posted => {
    best =
      @revealed(posted.puzzle).filter(it => it.author == who).filter_map(it => @place(it)).min()
    if posted.author == who and @turnout(posted.puzzle) is some(turnout) {
      return turnout.setting_points + if best == 1 { 1 } else { 0 }
    }

    if best is none { 0 } else if best == 1 { 3 } else { 2 }
  })
}

fn Model.standings(self) -> List<(Text, Int)> {
  if @is_open { return [] }
  took_part =
    Who.all.filter(who => @players.has(who) or (@puzzles + @attempts).any(it => it.author == who))
  took_part.map(who => ("{who.name}", @points(who)))
}

// ## The server

type Game {
  clients: List<TestClient>,
  user_ids: List<Text>,
  round_id: Text,
  first_code: Text,
  latest_code: Text,
  puzzle_ids: List<Text>,
  model: Model,
}

fn Game.new(kind: RoundKind) -> Game {
  party = new_party(kind: kind)
  allowance: Int? = if kind is :challenge { 3 } else { none }
  clients: List<TestClient> = [party.ann, party.bo, party.cy]
  Game {
    user_ids: clients.map(client => player_id(client, party.round_id)),
    clients,
    round_id: party.round_id,
    first_code: code_of(party.ann, party.round_id),
    latest_code: code_of(party.ann, party.round_id),
    puzzle_ids: [posted_by(party.ann, party.round_id, allowance: allowance)],
    model: Model { kind, puzzles: [Work { puzzle: 0, author: :ann, way: :long, allowance }] },
  }
}

fn expect_answer(status: Int, is_fair: Bool) {
  expect if is_fair { status == 200 } else { status is 400 | 403 | 404 }
}

fn Game.post(edit self, who: Who, way: Way, allowance: Int?) {
  design = Design { size: 4, color: :sky, steps: way.steps(), allowance }
  reply = @clients[Int(who)].post_call(Server.puzzles.post(@round_id, design, "Lace"))
  expect_answer(reply.status(), @model.post(who, way, allowance))
  @puzzle_ids = @clients[0].send(Server.puzzles.list(@round_id)).map(it => copy it.id)
}

fn Game.make(edit self, who: Who, move: Move) {
  (client, host, round_id) = (copy @clients[Int(who)], copy @clients[0], copy @round_id)
  match move {
    :post(way) => @post(who, way, none)
    :post_with_allowance(way, allowed) => @post(who, way, allowed)
    :attempt(number, ways) => for way in ways {
      puzzle = Int(number) % @puzzle_ids.size
      reply = client.post_call(Server.attempts.make(@puzzle_ids[puzzle], way.steps()))
      expect_answer(reply.status(), @model.attempt(Work { puzzle, author: who, way }))
    }
    :leave =>
      expect_answer(client.post_call(Server.players.leave(round_id)).status(), @model.leave(who))
    :remove(other) => {
      reply = client.post_call(Server.players.remove(round_id, @user_ids[Int(other)]))
      is_removed = who is :ann and @model.remove(other)
      expect_answer(reply.status(), is_removed)
      if is_removed { @latest_code = code_of(host, round_id) }
    }
    :replace_link => {
      is_replaced = who is :ann and @model.replace_link()
      expect_answer(client.post_call(Server.players.replace_link(round_id)).status(), is_replaced)
      if is_replaced { @latest_code = code_of(host, round_id) }
    }
    :join => {
      reply = client.post_call(Server.players.join(@latest_code))
      expect_answer(reply.status(), @model.join(who))
    }
    :join_by_first_link => {
      reply = client.post_call(Server.players.join(@first_code))
      expect_answer(reply.status(), @model.has_first_link and @model.join(who))
    }
    :crash => {
      kill()
      start([])
    }
  }
}

fn Game.expect_same_view(self, who: Who) {
  client = @clients[Int(who)]
  cards = client.send(Server.home.my_rounds())
  if not @model.players.has(who) {
    expect cards.is_empty()
    expect client.send(Server.results.methods(@puzzle_ids[0])) fails e and e.kind is :not_found
    return
  }

  expect cards.map(it => it.player_count) == [@model.players.size]
  listed = Who.all.filter(it => @model.players.has(it) or @model.leavers.has(it))
  expect client.send(Server.rounds.show(@round_id)).players.map(it => (copy it.name, it.has_left))
    == listed.map(it => ("{it.name}", @model.leavers.has(it)))
  for puzzle, id in @puzzle_ids {
    own = (@model.puzzles + @model.attempts).filter(it => it.puzzle == puzzle and it.author == who)
    expect client.send(Server.puzzles.desk(id)).own_methods.map(it => copy it.steps)
      == own.map(it => it.way.steps())
    shown = client.send(Server.results.methods(id))
      .map(it => (copy it.author, copy it.method.steps, it.place))
    expected =
      @model.revealed(puzzle).map(it => ("{it.author.name}", it.way.steps(), @model.place(it)))
    expect shown.size == expected.size and expected.all(it => shown.has(it))
    expect client.send(Server.results.final_turnout(id)) == @model.turnout(puzzle)
  }

  standings = client.send(Server.results.final_standings(@round_id))
  expect standings.map(it => (copy it.name, it.points)).sorted() == @model.standings()
}

fn play_game(kind: RoundKind, moves: [(Who, Move)], late_moves: [(Who, Move)]) {
  play(() => {
    var game = Game(kind)
    for (who, move) in moves { game.make(who, move) }
    for who in Who.all { game.expect_same_view(who) }
    close(game.clients[0], game.round_id)
    game.model.is_open = false
    for (who, move) in late_moves { game.make(who, move) }
    for who in Who.all { game.expect_same_view(who) }
  })
}

test "any Classic game goes as a plain model says" (moves: Moves, late_moves: Moves) {
  set_time_limit(5m)
  play_game(:classic, moves, late_moves)
}

test "any Challenge game goes as a plain model says" (moves: Moves, late_moves: Moves) {
  set_time_limit(5m)
  play_game(:challenge, moves, late_moves)
}

test "a game that reaches each limit goes as a plain model says" {
  play_game(
    :classic,
    List.filled(4, (Who.cy, Move.post(:first))) + [
      (:bo, :attempt(0, [:first, :first, :illegal, :long])),
      (:ann, :remove(:bo)),
      (:bo, :join_by_first_link),
      (:bo, :crash),
      (:bo, :join),
      (:bo, :attempt(0, [:short, :second])),
      (:ann, :attempt(1, [:first])),
      (:cy, :leave),
    ],
    [(:cy, :join), (:bo, :join), (:bo, :attempt(1, [:first]))],
  )
}

test "a Challenge game in which setters get 0, 1 and 2 goes as a plain model says" {
  play_game(
    :challenge,
    [
      (:bo, :post(:short)),
      (:bo, :post_with_allowance(:long, 2)),
      (:bo, :post_with_allowance(:short, 1)),
      (:cy, :post_with_allowance(:short, 3)),
      (:ann, :attempt(1, [:long, :first, :short])),
      (:bo, :attempt(0, [:long, :short])),
      (:cy, :attempt(0, [:first, :second])),
      (:cy, :attempt(1, [:long])),
      (:bo, :attempt(2, [:first])),
      (:cy, :leave),
      (:bo, :crash),
    ],
    [(:bo, :attempt(2, [:short]))],
  )
}
