// An attempt, unfolded and marked against its puzzle.
import widgets/dialog
import ../../share/method { Method }
import ../../share/paper_color { PaperColor }
import ../../share/pattern { Pattern }
import ./open_sheet { Legend, OpenSheet }

pub fn verdict(attempt: Method, wanted: Pattern) -> Text {
  if attempt.solves(wanted) { return "Exact match" }
  marks = pattern.compare(wanted, attempt.pattern)
  "{marks.count(mark => mark is :missing)} missing, {marks.count(mark => mark is :extra)} extra"
}

pub view AttemptTile(number: Int, attempt: Method, wanted: Pattern, color: PaperColor, ...button) {
  <button
    class="plain attempt"
    aria-label="Attempt {number}"
    aria-description={verdict(attempt, wanted)}
    ...
  >
    <OpenSheet made={attempt.pattern} color={color} wanted={copy wanted}/>
    <strong class.success={attempt.solves(wanted)}>{verdict(attempt, wanted)}</strong>
    <span class="muted">"Attempt {number} · {attempt.steps.size.with_noun("step", "steps")}"</span>
  </button>
}

// `children` are any buttons besides the one that closes it.
pub view AttemptDialog(
  attempt: Method,
  wanted: Pattern,
  color: PaperColor,
  may_try: Bool,
  children: view(),
  on.close,
) {
  <dialog.Dialog aria-label="Your attempt, unfolded" on.close={on.close()}>
    <div class="stack unfolded">
      <hgroup>
        <h2 class.success={attempt.solves(wanted)}>{verdict(attempt, wanted)}</h2>
        <p>
          "That took {attempt.steps.size.with_noun("step", "steps")}."
          if attempt.solves(wanted) and may_try and attempt.steps.size > 1 {
            " Could it be done in fewer?"
          }
        </p>
      </hgroup>
      <OpenSheet made={attempt.pattern} color={color} wanted={copy wanted} is_unfolding={true}/>
      if not attempt.solves(wanted) { <Legend/> }
      <div class="row">
        children()
        <button class="primary end" autofocus on.click={on.close()}>"Back to the puzzle"</button>
      </div>
    </div>
  </dialog.Dialog>
}
