// Proves that methods stay secret until their round closes. Nothing calls these functions, but
// `stet prove` shows that each returns true for every State and every argument.
//
// There's one for each query about the game, so add one along with any new query. The two in
// results.stet claim instead that they give nothing for a round that's open.
import server/backend { User }
import server/private_rows { Private }
import ../share/method { Method }
import ./home
import ./players
import ./puzzles
import ./results
import ./rounds
import ./state { Round, State }

pub data Hidden { puzzle_id: Text, author_id: Text, methods: List<Method> }

type Outcome<T, E> = replied(T) | refused(E)

fn outcome<T: Owned, E: Owned>(db: State, query: fn(State) -> T fails E) -> Outcome<T, E> {
  :replied(query(db) catch failure { return :refused(failure) })
}

// Gives someone else any methods at all, for a puzzle in an open round. That must make no
// difference to what `query` sends the user, or to how it refuses them.
fn is_kept<T: Owned, E: Owned>(
  edit db: State,
  user: User,
  secret: Hidden,
  query: fn(State) -> T fails E,
) -> ProofOnly<Bool> {
  Hidden { puzzle_id, author_id, methods } = secret
  puzzle = db.puzzles.get(puzzle_id) else return proof_only(true)
  round = db.rounds.get(puzzle.round_id) else return proof_only(true)
  if round.closed_at is not none or author_id == user.id { return proof_only(true) }

  before = outcome(db, query)
  db.methods.put((puzzle_id, author_id), Private(author_id, methods))
  after = outcome(db, query)
  proof_only(identical(before, after))
}

// `home.my_rounds` is a list of these cards. The proof is of a card, and the list is only tested.
pub fn kept_by_card(
  edit db: State,
  user: User,
  secret: Hidden,
  id: Text,
  round: Round,
) -> ProofOnly<Bool> fails nothing {
  claim result

  is_kept(edit db, user, secret, it => home.card(it, user, id, round))
}

pub fn kept_by_invitation(edit db: State, user: User, secret: Hidden, id: Text) -> ProofOnly<Bool>
    fails nothing {
  claim result

  is_kept(edit db, user, secret, it => players.invitation(user, it, id))
}

pub fn kept_by_round(edit db: State, user: User, secret: Hidden, id: Text) -> ProofOnly<Bool>
    fails nothing {
  claim result

  is_kept(edit db, user, secret, it => rounds.show(user, it, id))
}

pub fn kept_by_puzzles(edit db: State, user: User, secret: Hidden, id: Text) -> ProofOnly<Bool>
    fails nothing {
  claim result

  is_kept(edit db, user, secret, it => puzzles.list(user, it, id))
}

pub fn kept_by_desk(edit db: State, user: User, secret: Hidden, id: Text) -> ProofOnly<Bool>
    fails nothing {
  claim result

  is_kept(edit db, user, secret, it => puzzles.desk(user, it, id))
}
