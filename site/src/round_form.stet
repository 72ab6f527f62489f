// The dialog in which a host starts a round.
import widgets/dialog
import ../../src/rounds { Settings }
import ./layout { Field }

pub view RoundForm(heading: Str, note: Str, on.start: Settings, on.close) {
  <dialog.Dialog aria-label={heading} on.close={on.close()}>
    <form on.submit={await on.start(form)}>
      <hgroup><h2>{heading}</h2><p>{note}</p></hgroup>
      <Field
        label="Round's name"
        name="title"
        placeholder="Sunday snowflakes"
        autocomplete="off"
        required
        autofocus
      />
      <Field label="Attempts at each puzzle" name="attempt_limit" type="number" value="4" required/>
      <footer>
        <button type="button" on.click={on.close()}>"Cancel"</button>
        <button class="primary">"Start the round"</button>
      </footer>
    </form>
  </dialog.Dialog>
}
