// The host's buttons at the top of a round.
import calls
import icons { Icon }
import router
import widgets/dialog
import ../../src/rounds { ShownRound }
import ./round_form { RoundForm }

pub view CloseButton(round: ShownRound) {
  live decision = calls.deciding_on(round.lineup)

  <button
    on.click={
      // The round may change while the dialog is open, but its words don't.
      done_ids = copy round.done_ids
      if await dialog.confirm(
        "Close this round?",
        detail: warning(round),
        accept: "Close and reveal",
      ) {
        await Server.rounds.close(@decision.seen, done_ids)
      }
    }
  >
    <Icon name={icons.eye}/>"Close the round"
  </button>
}

fn warning(round: ShownRound) -> Text {
  busy = round.players.filter(it => not (it.is_done or it.has_left or it.is_me)).map(it => it.name)
  who: Text = if busy.is_empty() {
    "Nobody else is still playing."
  } else {
    "Still playing: {busy.join(", ")}."
  }

  "{who} Closing ends all attempts and reveals every method. It can't be undone."
}

pub view NextRoundButton(round: ShownRound) {
  var is_starting = false

  if round.next_id is some(id) {
    <a class="button primary" href="/rounds/{id}">"Go to the next round"</a>
  }
  if round.may_start_next {
    <button class="primary" on.click={@is_starting = true}>
      <Icon name={icons.repeat}/>"Play again"
    </button>
  }
  if @is_starting {
    <RoundForm
      heading="Play again"
      note="Everyone who joined this round or played in it will be in the next one. Anyone else will need its link."
      first_kind={round.kind}
      on.start={
        id = await Server.rounds.start_next(round.id, value)
        router.push("/rounds/{id}")
      }
      on.close={@is_starting = false}
    />
  }
}
