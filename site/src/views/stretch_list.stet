// This lists the stretches of each changeover, which are needed to program the controller.
import fields { Fields }
import extra/data_table { column }
import ../rules/changeovers { next }
import ../rules/draft { Draft }
import ../rules/movement { Movement }
import ../rules/seconds { Seconds }
import ./tag { Tag }

data Row { position: Size, title: Text }
Row is Fields

const columns = [
  column("title", "Changeover", sortable: false, width: 104),
  column("later", "Ends later by", cell_class: "wrap", has_data: false),
  column("earlier", "Starts earlier by", cell_class: "wrap", has_data: false),
]

pub view StretchList(draft: Draft) {
  live movements = draft.junction.listed()
  live table = data_table.table(rows(draft), it => it.title, columns, is_paged: false)

  <data_table.Table table={@table} label="Stretched greens" class="compact stretches" cards={false}>
    view cell(row, field) {
      match field {
        "later" => <Stretched
          movements={@movements}
          seconds={draft.stretches.later}
          position={row.position}
        />
        "earlier" => <Stretched
          movements={@movements}
          seconds={draft.stretches.earlier}
          position={row.position}
        />
        else => <span>{row.title}</span>
      }
    }
  </data_table.Table>
}

fn rows(draft: Draft) -> List<Row> {
  stages = draft.junction.stages
  List.filled_by(stages.size, position => Row {
    position,
    title: "{stages[position].letter()} to {stages[next(position, stages.size)].letter()}",
  })
}

view Stretched(movements: List<Movement>, seconds: Seconds, position: Size) {
  stretched = movements.filter(it => seconds.at(position, it.id) > 0)

  <ul class="stretched">
    for movement in stretched {
      <li><Tag movement={movement}/>" {seconds.at(position, movement.id)} s"</li>
    }
    if stretched.is_empty() { <li class="muted">"none"</li> }
  </ul>
}
