// This lists each changeover's head starts and stretches, which are needed to program the
// controller.
import fields { Fields }
import extra/data_table { column }
import ../rules/changeovers { next }
import ../rules/draft { Draft }
import ../rules/movement { Movement }
import ./tag { Tag }

data Row { position: Size, title: Text }
Row is Fields

const columns = [
  column("title", "Changeover", sortable: false, width: 104),
  column("later", "Ends later by", cell_class: "wrap", has_data: false),
  column("earlier", "Starts earlier by", cell_class: "wrap", has_data: false),
]

pub view ExtraGreenList(draft: Draft) {
  live movements = draft.junction.listed()
  live table = data_table.table(rows(draft), it => it.title, columns, is_paged: false)

  <data_table.Table table={@table} label="Stretched greens" class="compact stretches" cards={false}>
    view cell(row, field) {
      match field {
        "later" => <Gains
          gains={@movements.map(it => (it, draft.extra.late_end(row.position, it.id)))}
        />
        "earlier" => <Gains
          gains={@movements.map(it => (it, draft.extra.early_start(row.position, it.id)))}
        />
        else => <span>{row.title}</span>
      }
    }
  </data_table.Table>
}

fn rows(draft: Draft) -> List<Row> {
  stages = draft.junction.stages
  List.filled_by(stages.size, position => Row {
    position,
    title: "{stages[position].letter()} to {stages[next(position, stages.size)].letter()}",
  })
}

// Names the movements that gain any seconds.
view Gains(gains: List<(Movement, Int)>) {
  shown = gains.filter(((_, seconds)) => seconds > 0)

  <ul class="stretched">
    for (movement, seconds) in shown key movement.id {
      <li><Tag movement={movement}/>" {seconds} s"</li>
    }
    if shown.is_empty() { <li class="muted">"none"</li> }
  </ul>
}
