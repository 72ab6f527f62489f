// The dialog in which a host starts a round.
import widgets/dialog
import ../../share/round_kind { RoundKind }
import ../../src/rounds { Settings }
import ./layout { Field }

table explanation(kind: RoundKind) -> Str {
  :classic   => "Any method that makes the holes counts, even with no fold."
  :challenge => "Each puzzle limits the punches so that it takes a fold, and setters score most when only some solve it."
}

// `first_kind` is the one that's chosen to begin with.
pub view RoundForm(heading: Str, note: Str, first_kind: RoundKind, on.start: Settings, on.close) {
  <dialog.Dialog aria-label={heading} on.close={on.close()}>
    // allow(unchecked-edit): The form adds a round, and only suggests the last one's kind.
    <form on.submit={await on.start(form)}>
      <hgroup><h2>{heading}</h2><p>{note}</p></hgroup>
      <Field
        label="Round's name"
        name="title"
        placeholder="Sunday snowflakes"
        autocomplete="off"
        required
        autofocus
      />
      <fieldset name="kind">
        <legend>"Kind of round"</legend>
        for kind in RoundKind.all {
          <label>
            <input type="radio" name="kind" value={kind.name} checked={kind == first_kind}/>
            <span>{kind.label}</span>
            <small>{explanation(kind)}</small>
          </label>
        }
      </fieldset>
      <Field label="Attempts at each puzzle" name="attempt_limit" type="number" value="4" required/>
      <footer>
        <button type="button" on.click={on.close()}>"Cancel"</button>
        <button class="primary">"Start the round"</button>
      </footer>
    </form>
  </dialog.Dialog>
}
