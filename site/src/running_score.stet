// Who's ahead over the rounds of a series.
import extra/data_table
import ../../src/series { RunningScore }
import ./revealed { Place }

// A live query would add up the whole series again after each save on the server. The score only
// changes when the round closes, and the round's screen draws this anew then.
pub view RunningScoreCard(round_id: Text) {
  var score: RunningScore? = none

  task fetch { @score = await Server.series.running_score(round_id) }

  if @score is some(score) { <ScoreTable score={score}/> }
}

view ScoreTable(score: RunningScore) {
  live columns = [
    data_table.column("place", "Place", sortable: false, width: 56),
    data_table.column("name", "Player", sortable: false, cell_class: "wrap"),
    data_table.column("points", "Total", sortable: false, width: 60),
  ]
  live table = data_table.table(score.standings, it => it.player_id, @columns, is_paged: false)

  <div class="card stack ranking running-score">
    <hgroup>
      <h2>"Running score"</h2>
      <p>"After {score.round_count.with_noun("round", "rounds")}, since {score.since}"</p>
    </hgroup>
    <data_table.Table table={@table} label="Running score" cards={false}>
      view cell(standing, field) {
        match field {
          "place" => <Place place={standing.place}/>
          "name" => <span class="entrant">{standing.name}</span>
          else => <strong>"{standing.points}"</strong>
        }
      }
    </data_table.Table>
  </div>
}
