// Who won a closed round.
import icons { Icon }
import extra/data_table
import ../../share/scoring { points_for_match, points_for_shortest }
import ../../src/standings { Standing }
import ./revealed { Place }

pub view StandingsTable(standings: List<Standing>) {
  live columns = [
    data_table.column("place", "Place", sortable: false),
    data_table.column("name", "Player", sortable: false),
    data_table.column("matched", "Matched", sortable: false, numeric: true),
    data_table.column("shortest", "Shortest", sortable: false, numeric: true),
    data_table.column("points", "Points", sortable: false, numeric: true),
  ]
  live table = data_table.table(standings, it => it.player_id, @columns, is_paged: false)

  <div class="card stack standings">
    <h2><Icon name={icons.trophy}/>{headline(standings)}</h2>
    <data_table.Table table={@table} label="Standings" cards={false}>
      view cell(standing, field) {
        match field {
          "place" => <Place place={standing.place}/>
          "points" => <strong>"{standing.points}"</strong>
          else => "{@table.cell_text(standing, field)}"
        }
      }
    </data_table.Table>
    <small class="muted">
      "Each puzzle gives {points_for_match} points for a matching method, and {points_for_shortest} more for the shortest. The setter's method counts too."
    </small>
  </div>
}

fn headline(standings: [Standing]) -> Text {
  winners = standings.filter(it => it.place == 1).map(it => it.name)
  match winners {
    [only] => "{only} wins the round"
    [one, other] => "{one} and {other} share the win"
    else => "{winners.size} players share the win"
  }
}
