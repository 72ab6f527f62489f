// The host's buttons at the top of a round.
import calls
import icons { Icon }
import widgets/dialog
import ../../src/rounds { ShownRound }

pub view CloseButton(round: ShownRound) {
  live decision = calls.deciding_on(round.lineup)

  <button
    class="primary"
    on.click={
      if await dialog.confirm(
        "Close this round?",
        detail: warning(round),
        accept: "Close and reveal",
      ) {
        await Server.rounds.close(@decision.seen)
      }
    }
  >
    <Icon name={icons.eye}/>"Close the round"
  </button>
}

fn warning(round: ShownRound) -> Text {
  busy = round.players.filter(it => not it.is_done and not it.is_me).map(it => it.name)
  who: Text = if busy.is_empty() {
    "Nobody else is still playing."
  } else {
    "Still playing: {busy.join(", ")}."
  }

  "{who} Closing ends all attempts and reveals every method. It can't be undone."
}
