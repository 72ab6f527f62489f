// The host's buttons at the top of a round.
import calls { Seen }
import icons { Icon }
import router
import widgets/dialog
import ../../share/closing_rule { Look }
import ../../src/rounds { ShownRound }
import ./name_text { contained }
import ./round_form { RoundForm }

// share/closing_rule.stet says what a Look is for.
pub view CloseButton(round: ShownRound, puzzles_drawn: Int) {
  var look: Look? = none  // as of the latest press

  task watch_lineup {
    restart on round.lineup

    if edit @look is some(look) { look.note_new_lineup() }
  }

  fn ask_and_close() {
    @look = Look(round.lineup, round.done_ids, puzzles_drawn)
    is_sure =
      await dialog.confirm("Close this round?", detail: warning(round), accept: "Close and reveal")
    if is_sure and @look is some(look) {
      look.check_on_page()

      // allow(unchecked-edit): A host watches their round fill up, and needn't be told that it has.
      await Server.rounds.close(Seen.of(look.lineup), look.done_ids)
    }
  }

  <button on.click={await ask_and_close()}><Icon name={icons.eye}/>"Close the round"</button>
}

fn warning(round: ShownRound) -> Text {
  busy = round.players
    .filter(it => not (it.is_done or it.has_left or it.is_me))
    .map(it => contained(it.name))
  who: Text = if busy.is_empty() {
    "Nobody else is still playing."
  } else {
    "Still playing: {busy.join(", ")}."
  }

  "{who} Closing ends all attempts and reveals every method. It can't be undone."
}

pub view NextRoundButton(round: ShownRound) {
  var is_starting = false

  if round.next_id is some(id) {
    <a class="button primary" href="/rounds/{id}">"Go to the next round"</a>
  }
  if round.may_start_next {
    <button class="primary" on.click={@is_starting = true}>
      <Icon name={icons.repeat}/>"Play again"
    </button>
  }
  if @is_starting {
    <RoundForm
      heading="Play again"
      note="Everyone who joined this round or played in it will be in the next one. Anyone else will need its link."
      first_kind={round.kind}
      on.start={
        id = await Server.rounds.start_next(round.id, value)
        router.push("/rounds/{id}")
      }
      on.close={@is_starting = false}
    />
  }
}
