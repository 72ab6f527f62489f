// The first screen lists the rounds that someone plays in.
import icons { Icon }
import locale
import router
import ../../src/home { RoundCard }
import ../../src/rounds
import ./layout { Layout }
import ./name_text { contained }
import ./open_sheet { OpenSheet }
import ./round_form { RoundForm }
import ./welcome { HowToPlay, SampleSheets }

view HomeScreen() at "/" in Layout {
  live my_rounds = await Server.home.my_rounds()
  live open_rounds = @my_rounds.filter(round => round.closed_at is none)
  live closed_rounds = @my_rounds.filter(round => round.closed_at is not none)
  var is_starting = false

  <header>
    <h1>"Your rounds"</h1>
    <button class="primary" on.click={@is_starting = true}>
      <Icon name={icons.plus}/>"Host a round"
    </button>
  </header>
  if @open_rounds.is_empty() {
    <div class="empty">
      <h2>"No round is open"</h2>
      <p>"Host one and send its link to your friends, or ask a friend for theirs."</p>
    </div>
  } else {
    <RoundTiles cards={@open_rounds}/>
  }
  if not @closed_rounds.is_empty() {
    <section><h2>"Finished rounds"</h2><RoundTiles cards={@closed_rounds}/></section>
  }
  if @my_rounds.is_empty() {
    <div class="card columns">
      <SampleSheets/>
      <div class="stack"><h2>"How to play"</h2><HowToPlay/></div>
    </div>
  }
  if @is_starting {
    <RoundForm
      heading="Host a round"
      note="You'll get a link to send to your friends. Everyone in a round can set puzzles."
      first_kind={:challenge}
      on.start={
        id = await Server.rounds.start(value)
        router.push("/rounds/{id}")
      }
      on.close={@is_starting = false}
    />
  }
}

view RoundTiles(cards: List<RoundCard>) {
  <ul class="cards round-cards">
    for round in cards {
      <li>
        <a class="card tile" href="/rounds/{round.id}" aria-label={round.title}>
          <div class="previews">
            for puzzle in round.newest_puzzles {
              <div><OpenSheet made={puzzle.pattern} color={puzzle.color}/></div>
            }
            if round.newest_puzzles.is_empty() { "No puzzles" }
          </div>
          <small class="kind">"{round.kind.label} round"</small>
          <h3>{contained(round.title)}</h3>
          <p class="muted">
            "Hosted by {contained(round.host)} · {round.player_count.with_noun("player", "players")}"
          </p>
          <RoundBadge round={round}/>
        </a>
      </li>
    }
  </ul>
}

view RoundBadge(round: RoundCard) {
  if round.closed_at is some(moment) {
    day = locale.local_date(moment) else return
    <span class="badge">"Closed on {locale.date(day)}"</span>
  } else if round.puzzles_to_solve > 0 {
    <span class="badge primary">
      "{round.puzzles_to_solve.with_noun("puzzle", "puzzles")} to solve"
    </span>
  } else {
    <span class="badge">"Nothing to solve for now"</span>
  }
}
