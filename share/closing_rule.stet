// When a host has to look again before they close their round. The page and the server each keep
// part of this rule, and both parts are here.
//
// A host goes by what their screen showed when they pressed "Close the round". The closing is
// refused if the lineup has changed since, or if a player who was done has gone back to playing.
// Someone who finishes meanwhile is no reason to refuse, so who is done isn't part of the lineup.
import calls { Seen }

pub data Lineup {
  round_id: Text,
  player_ids: List<Text>,
  leaver_ids: List<Text>,
  puzzle_count: Int,
}

const lineup_has_changed = "The puzzles or players have changed since you looked."

// ## On the page

// What the host's screen showed at the press.
pub type Look {
  pub readonly lineup: Lineup,
  pub readonly done_ids: List<Text>,
  is_outdated: Bool = false,
}

// A screen's puzzles come from a query of their own, which may lag behind the one that sends the
// lineup. So it's those that are drawn that count.
pub fn Look.new(sent: Lineup, done_ids: [Text], puzzles_drawn: Int) -> Look {
  Look { lineup: Lineup { ..sent, puzzle_count: puzzles_drawn }, done_ids }
}

// The server can't tell that a player has left and come back, but the page may have seen it.
pub fn Look.note_new_lineup(edit self) { @is_outdated = true }

pub fn Look.check_on_page(self) {
  if @is_outdated { fail calls.invalid(lineup_has_changed) }
}

// ## On the server

// The first two come from the host's Look, and the others are the round as it is now.
pub fn check_on_server(seen: Seen<Lineup>, seen_done_ids: [Text], now: Lineup, done_ids: [Text]) {
  seen.check_unchanged(now, message: lineup_has_changed)
  if seen_done_ids.any(id => now.player_ids.has(id) and not done_ids.has(id)) {
    fail calls.invalid("Someone has gone back to playing since you looked.")
  }
}
