// Who's ahead over the rounds of a series.
import extra/data_table
import ../../src/account
import ../../src/series { RunningScore }
import ./name_text { contained }
import ./revealed { Place }

// A live query would add up the whole series again after each save on the server. The score only
// changes when the round closes, and RoundScreen draws this in another place then.
pub view RunningScoreCard(round_id: Text) {
  var score: RunningScore? = none

  task fetch {
    run while @score is none and not Server.session_ended

    @score = await patiently_fetched(round_id)
  }

  if @score is some(score) { <ScoreTable score={score}/> }
}

// A request that's lost fails within a few seconds, and one that gets no answer only after 30.
const longest_loss = 15s
const pause = 5s

// Outlasts any outage. But a score that was refused or left unanswered while a cheap call worked
// may be too much for the server. An outage that has just ended looks the same, so it gets one more
// try.
fn patiently_fetched(round_id: Text) -> RunningScore? {
  var is_last_try = false
  loop {
    asked_at = Clock.monotonic()
    return await Server.series.running_score(round_id) catch error {
      if error.kind is not :unreachable { fail error }
      was_lost = error.status is none and Clock.monotonic() - asked_at < longest_loss
      seems_too_much = not was_lost and await is_reachable()
      if seems_too_much and is_last_try { fail error }
      is_last_try = seems_too_much
      await sleep(pause)
      continue
    }
  }
}

fn is_reachable() -> Bool {
  _ = await Server.account.name_if_signed_in() catch _ { return false }
  true
}

view ScoreTable(score: RunningScore) {
  live columns = [
    data_table.column("place", "Place", sortable: false, width: 56),
    data_table.column("name", "Player", sortable: false, cell_class: "wrap"),
    data_table.column("points", "Total", sortable: false, width: 60),
  ]
  live table = data_table.table(score.standings, it => it.player_id, @columns, is_paged: false)

  <div class="card stack ranking running-score">
    <hgroup>
      <h2>"Running score"</h2>
      <p>
        "After {score.round_count.with_noun("round", "rounds")}, since {contained(score.since)}"
      </p>
    </hgroup>
    <data_table.Table table={@table} label="Running score" cards={false}>
      view cell(standing, field) {
        match field {
          "place" => <Place place={standing.place}/>
          "name" => <span class="entrant">{contained(standing.name)}</span>
          else => <strong>"{standing.points}"</strong>
        }
      }
    </data_table.Table>
  </div>
}
