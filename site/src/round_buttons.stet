// The host's buttons at the top of a round.
import calls { Seen }
import icons { Icon }
import router
import widgets/dialog
import ../../src/rounds { Lineup, ShownRound }
import ./name_text { contained }
import ./round_form { RoundForm }

// The host has looked at whatever their screen shows when they press this. Its puzzles come from a
// query of their own, which may lag behind the round's, so `puzzle_count` is how many it shows.
pub view CloseButton(round: ShownRound, puzzle_count: Int) {
  live lineup = Lineup { ..round.lineup, puzzle_count }
  var has_changed = false

  // The server can't tell that a player has left and come back, but the page may have seen it.
  task note_changes {
    restart on round.lineup

    @has_changed = true
  }

  <button
    on.click={
      // The round may change while the dialog is open, but its words don't.
      // allow(unchecked-edit): A host watches their round fill up, and needn't be told that it has.
      (seen, done_ids) = (Seen.of(@lineup), copy round.done_ids)
      @has_changed = false
      if await dialog.confirm(
        "Close this round?",
        detail: warning(round),
        accept: "Close and reveal",
      ) {
        if @has_changed {
          fail calls.invalid("The puzzles or players have changed since you looked.")
        }

        await Server.rounds.close(seen, done_ids)
      }
    }
  >
    <Icon name={icons.eye}/>"Close the round"
  </button>
}

fn warning(round: ShownRound) -> Text {
  busy = round.players
    .filter(it => not (it.is_done or it.has_left or it.is_me))
    .map(it => contained(it.name))
  who: Text = if busy.is_empty() {
    "Nobody else is still playing."
  } else {
    "Still playing: {busy.join(", ")}."
  }

  "{who} Closing ends all attempts and reveals every method. It can't be undone."
}

pub view NextRoundButton(round: ShownRound) {
  var is_starting = false

  if round.next_id is some(id) {
    <a class="button primary" href="/rounds/{id}">"Go to the next round"</a>
  }
  if round.may_start_next {
    <button class="primary" on.click={@is_starting = true}>
      <Icon name={icons.repeat}/>"Play again"
    </button>
  }
  if @is_starting {
    <RoundForm
      heading="Play again"
      note="Everyone who joined this round or played in it will be in the next one. Anyone else will need its link."
      first_kind={round.kind}
      on.start={
        id = await Server.rounds.start_next(round.id, value)
        router.push("/rounds/{id}")
      }
      on.close={@is_starting = false}
    />
  }
}
