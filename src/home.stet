// What the first screen shows of each round that someone plays in.
import server/backend { User }
import ./access
import ./account
import ./state { State }

pub data RoundCard { key id: Text, title: Text, host: Text, player_count: Int, closed_at: Moment? }

export query my_rounds(user: User, db: State) -> List<RoundCard> {
  access.round_ids(db, user).map(id => card(db, user, id))
}

fn card(db: State, user: User, id: Str) -> RoundCard {
  round = access.round(db, user, id, :look)
  RoundCard {
    id,
    title: round.title,
    host: account.name_of(db, round.host_id),
    player_count: db.players.count_under(id),
    closed_at: round.closed_at,
  }
}
