// What a visitor sees in place of any screen that needs an account.
import router
import ./open_sheet { OpenSheet }
import ./sign_in { SignInForm }
import ./warm_ups { WarmUp }

pub view Welcome() {
  <div class="welcome">
    <div class="stack">
      <SampleSheets/>
      <h1>"Here are the holes. Where were the folds?"</h1>
      <HowToPlay/>
    </div>
    <div class="stack">
      if router.segments().first() == "join" {
        <p class="alert primary">
          "You've been invited to a round. Sign in or create an account to join it."
        </p>
      }
      <SignInForm/>
    </div>
  </div>
}

pub view SampleSheets() {
  <div class="fan" aria-hidden="true">
    for warm_up in [WarmUp.ticket, WarmUp.snowflake, WarmUp.comet] {
      <div><OpenSheet made={warm_up.solution().pattern} color={warm_up.color}/></div>
    }
  </div>
}

pub view HowToPlay() {
  <ol class="how-to-play">
    <li><strong>"Fold"</strong>" a square of paper along its grid lines."</li>
    <li><strong>"Punch"</strong>" a few holes. Each goes through every layer beneath it."</li>
    <li>
      <strong>"Send"</strong>
      " the opened sheet. Your friends get a few attempts to make the same holes."
    </li>
  </ol>
  <p>
    "When the host closes the round, every method is revealed, and the fewest steps win. "
    <a href="/practice">"Try a practice puzzle"</a>"."
  </p>
}
