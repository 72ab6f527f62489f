// Starting a round, and looking at one.
import server/backend { User }
import ./access
import ./state { State }

export query mine(user: User, db: State) -> List<Text> {
  access.own_rounds(db, user).map(round => Text(round.title))
}
