// Who won a closed round.
import icons { Icon }
import extra/data_table
import ../../share/round_kind { RoundKind }
import ../../share/scoring {
  points_for_match, points_for_shortest, points_if_all_match, points_if_some_match,
}
import ../../src/standings { Standing }
import ./name_text { contained }
import ./revealed { Place }

pub view StandingsTable(standings: List<Standing>, kind: RoundKind) {
  live columns = [
    data_table.column("place", "Place", sortable: false, width: 56),
    data_table.column("name", "Player", sortable: false, cell_class: "wrap"),
    data_table.column("points", "Points", sortable: false, width: 60),
  ]
  live table = data_table.table(standings, it => it.player_id, @columns, is_paged: false)

  <div class="card stack ranking standings">
    <h2><Icon name={icons.trophy}/>{headline(standings)}</h2>
    <data_table.Table table={@table} label="Standings" cards={false}>
      view cell(standing, field) {
        match field {
          "place" => <Place place={standing.place}/>
          "name" => {
            <div class="entrant">
              <strong>{contained(standing.name)}</strong>" "
              <small>
                "{standing.matched} matched · {standing.shortest} shortest"
                if kind is :challenge { " · {standing.for_setting} for setting" }
              </small>
            </div>
          }
          else => <strong>"{standing.points}"</strong>
        }
      }
    </data_table.Table>
    <small class="muted"><PointsNote kind={kind}/></small>
  </div>
}

view PointsNote(kind: RoundKind) {
  match kind {
    :classic => "Each puzzle gives {points_for_match} points for a matching method, and {points_for_shortest} more for the shortest. The setter's method counts too."
    :challenge => {
      "Matching someone else's puzzle gives {points_for_match} points, and a shortest method gives {points_for_shortest}, to the setter too. "
      "For setting a puzzle, you get 0 if nobody else matched it, {points_if_all_match} if everyone who tried matched it, "
      "or {points_if_some_match} if somebody matched it and somebody else tried and never did."
    }
  }
}

fn headline(standings: [Standing]) -> Text {
  winners = standings.filter(it => it.place == 1).map(it => contained(it.name))
  match winners {
    [only] => "{only} wins the round"
    [one, other] => "{one} and {other} share the win"
    else => "{winners.size} players share the win"
  }
}
