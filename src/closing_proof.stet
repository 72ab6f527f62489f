// Proves that a round never closes over something that its host wasn't sent. Nothing calls this.
import calls { Seen }
import server/backend { Tx, User }
import ./game_spec { has_seat, is_still_playing, plays_in }
import ./rounds
import ./state { State }

// The host looks at the round as it was `earlier`, and anything at all may happen before they close
// it.
pub fn closing_is_informed(user: User, earlier: State, edit db: State, edit tx: Tx, id: Text) {
  // Nothing is revealed to a player whom the host hasn't seen.
  claim every who: Text {
    if succeeds and plays_in(old db, who, id) { plays_in(earlier, who, id) }
  }

  // Nobody has had a seat, even for a moment, whom the host wasn't shown.
  claim every who: Text {
    if succeeds and has_seat(old db, who, id) { has_seat(earlier, who, id) }
  }

  // Nobody is cut short whom the host took to be done.
  claim every who: Text {
    if succeeds and is_still_playing(old db, who, id) { is_still_playing(earlier, who, id) }
  }

  shown = rounds.show(user, earlier, id)
  rounds.close(user, edit db, edit tx, Seen.of(shown.lineup), shown.done_ids)
}
