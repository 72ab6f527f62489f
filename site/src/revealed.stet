// Every method for a puzzle, ranked, with a replay of the one that's chosen.
import fields
import extra/data_table
import ../../share/paper_color { PaperColor }
import ../../share/pattern { Pattern }
import ../../src/results { RevealedMethod }
import ./attempt_views { verdict }
import ./name_text { contained }
import ./open_sheet { Legend, OpenSheet }
import ./replay { Replay }

data Row { index: Int, place: Int?, author: Text, note: Text, steps: Int }

Row is fields.Fields

pub view Revealed(methods: List<RevealedMethod>, wanted: Pattern, color: PaperColor) {
  var chosen = 0
  live rows = List.filled_by(methods.size, i => row(i, methods[i], wanted))
  live columns = [
    data_table.column("place", "Place", sortable: false, width: 56),
    data_table.column("author", "Method", sortable: false),
    data_table.column("steps", "Steps", sortable: false, width: 56),
  ]
  live table = data_table.table(@rows, it => "{it.index}", @columns, is_paged: false)

  <div class="desk revealed">
    <div class="card ranking">
      <data_table.Table
        table={@table}
        label="Methods, by fewest steps"
        cards={false}
        style.max-height="34rem"
      >
        view cell(record, field) {
          match field {
            "place" => <Place place={record.place}/>
            "author" => {
              <button
                class="plain row-link entrant"
                aria-current={if record.index == @chosen { "true" }}
                on.click={@chosen = record.index}
              >
                <strong>{contained(record.author)}</strong>" "<small>{record.note}</small>
              </button>
            }
            else => "{record.steps}"
          }
        }
      </data_table.Table>
    </div>
    if methods.get(@chosen) is some(it) {
      <Replay
        key={@chosen}
        heading="{contained(it.author)}'s steps"
        shown={it.method}
        color={color}
      >
        <OpenSheet made={it.method.pattern} color={color} wanted={copy wanted}/>
        if it.place is none { <Legend/> }
      </Replay>
    }
  </div>
}

fn row(index: Int, revealed: RevealedMethod, wanted: Pattern) -> Row {
  note: Text = match revealed.attempt_number {
    some(number) => "Attempt {number} · {verdict(revealed.method, wanted)}"
    none => "Set the puzzle"
  }

  Row {
    index,
    place: revealed.place,
    author: revealed.author,
    note,
    steps: revealed.method.steps.size,
  }
}

pub view Place(place: Int?) {
  if place is some(number) {
    <span class="place" class.first={number == 1}>"{number}"</span>
  } else {
    <span class="place unplaced" role="img" aria-label="No place">"–"</span>
  }
}
