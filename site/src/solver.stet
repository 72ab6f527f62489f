// Working on a puzzle: its holes, a workbench, and the attempts so far.
import icons { Icon }
import ../../share/allowance { Allowance }
import ../../share/method { Method, Step, max_punches, punch_count }
import ../../share/paper_color { PaperColor }
import ../../share/pattern { Pattern }
import ./attempt_views { AttemptDialog, AttemptTile }
import ./draft { Draft }
import ./open_sheet { OpenSheet }
import ./workbench { Workbench }

// `attempts_left` is none if there's no limit.
pub view Solver(
  wanted: Pattern,
  color: PaperColor,
  attempts: List<Method>,
  attempts_left: Int?,
  allowance: Allowance? = none,
  on.attempt: List<Step>,
) {
  var work = Draft()
  live steps = @work.steps

  // An attempt is known by its steps, since one from another device may have taken its number.
  var opened: List<Step>? = none
  live may_try = attempts_left != 0

  fn unfold() {
    handed_in = copy @steps
    await on.attempt(handed_in)
    @opened = handed_in
  }

  <div class="desk">
    <div class="card stack preview">
      <hgroup>
        <h2>"Make these holes"</h2>
        <p>{wanted.hole_count().with_noun("hole", "holes")}", and no others"</p>
      </hgroup>
      <OpenSheet made={wanted} color={color}/>
      if method.fewest_steps(attempts, wanted) is some(best) {
        <p class="alert success">"You've solved this in {best.with_noun("step", "steps")}."</p>
      }
    </div>
    if @may_try {
      <Workbench
        size={wanted.size}
        color={color}
        work={edit @work}
        punch_limit={allowance else max_punches}
        is_handed_in={attempts.any(it => it.steps == @steps)}
      >
        <form on.submit={await unfold()}>
          <button class="primary" disabled={punch_count(@steps) == 0}>
            <Icon name={icons.book_open}/>"Unfold it"
          </button>
          if attempts_left is some(left) {
            <small class="muted">"You have {left.with_noun("attempt", "attempts")} left."</small>
          }
        </form>
      </Workbench>
    } else {
      <div class="empty">
        <Icon name={icons.hourglass}/>
        <h2>"You've used all your attempts"</h2>
        <p>"Everyone's methods will be here when the host closes the round."</p>
      </div>
    }
  </div>
  if not attempts.is_empty() {
    <section>
      <h2>"Your attempts"</h2>
      <ol class="cards attempt-cards">
        for i, attempt in attempts key i {
          <li>
            <AttemptTile
              number={i + 1}
              attempt={attempt}
              wanted={wanted}
              color={color}
              on.click={@opened = attempt.steps}
            />
          </li>
        }
      </ol>
    </section>
  }
  if attempts.first_where(attempt => attempt.steps == @opened) is some(attempt) {
    <AttemptDialog
      attempt={attempt}
      wanted={wanted}
      color={color}
      may_try={@may_try}
      on.close={@opened = none}
    >
      if @may_try and attempt.steps != @steps {
        <button
          on.click={
            @work.set(attempt.steps)
            @opened = none
          }
        >
          "Start from these steps"
        </button>
      }
    </AttemptDialog>
  }
}
