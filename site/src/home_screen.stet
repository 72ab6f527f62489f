// The first screen lists the rounds that someone plays in.
import icons { Icon }
import router
import ../../src/home { RoundCard }
import ../../src/rounds
import ./layout { PlayerLayout }
import ./round_form { RoundForm }

view HomeScreen() at "/" in PlayerLayout {
  live my_rounds = await Server.home.my_rounds()
  live open_rounds = @my_rounds.filter(round => round.closed_at is none)
  var is_starting = false

  <header>
    <h1>"Your rounds"</h1>
    <button class="primary" on.click={@is_starting = true}>
      <Icon name={icons.plus}/>"Host a round"
    </button>
  </header>
  if @open_rounds.is_empty() {
    <div class="empty">
      <h2>"No round is open"</h2>
      <p>"Host one and send its link to your friends, or ask a friend for theirs."</p>
    </div>
  } else {
    <ul class="cards round-cards">
      for round in @open_rounds { <li><OpenRound round={round}/></li> }
    </ul>
  }
  if @is_starting {
    <RoundForm
      heading="Host a round"
      note="You'll get a link to send to your friends. Everyone in a round can set puzzles."
      on.start={
        id = await Server.rounds.start(value)
        router.push("/rounds/{id}")
      }
      on.close={@is_starting = false}
    />
  }
}

view OpenRound(round: RoundCard) {
  <a class="card tile" href="/rounds/{round.id}" aria-label={round.title}>
    <h3>{round.title}</h3>
    <p class="muted">{byline(round)}</p>
  </a>
}

fn byline(round: RoundCard) -> Text {
  "Hosted by {round.host} · {round.player_count.with_noun("player", "players")}"
}
