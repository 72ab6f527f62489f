// Who may see and do what. Queries and mutations get their rows from these functions, and don't
// test the user themselves.
import server/backend { User }
import ./state { Round, State }

pub fn own_rounds(db: State, user: User) -> List<Round> {
  db.rounds.all().values().filter(round => round.host_id == user.id)
}
