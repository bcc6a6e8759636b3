import extra/data_table { column }
import ../rules/capacity { Reserve, comfortable_load, highest_load, reserve }
import ../rules/draft { Draft }
import ./load_curve { LoadCurve }
import ./tag { Tag }

const columns = [
  column("movement.label", "Movement", width: 104),
  column("green", "Green, s", width: 104),
  column("movement.demand", "Demand/h", width: 104),
  column("capacity", "Capacity/h", width: 104),
  column("spare", "Spare/h", width: 104),
  column("load", "Load", width: 190),
]

pub view Capacity(draft: Draft) {
  live reserves = draft.junction.listed().map(it => reserve(draft, it))
  live table = data_table.table(@reserves, it => "{it.movement.id}", columns, is_paged: false)

  <section class="panel" aria-label="Spare capacity">
    <hgroup>
      <h2>"Spare capacity"</h2>
      <p class="verdict" class.danger={@reserves.any(it => it.spare < 0)}>
        {verdict(@reserves, highest_load(draft))}
      </p>
    </hgroup>
    <div class="with-aside">
      <data_table.Table table={@table} label="Capacity" class="compact reserves">
        view cell(row, field) {
          match field {
            "movement.label" => <Tag movement={row.movement}/>
            "load" => <LoadBar percent={row.load}/>
            else => <span class.danger={field == "spare" and row.spare < 0}>
              {@table.cell_text(row, field)}
            </span>
          }
        }
      </data_table.Table>
      <LoadCurve junction={draft.junction}/>
    </div>
  </section>
}

fn verdict(reserves: [Reserve], highest: Int) -> Text {
  short = reserves.filter(it => it.spare < 0).map(it => it.movement.label)
  if not short.is_empty() {
    return "Demand is more than capacity for {short.join(", ")}."
  }

  busiest = reserves.filter(it => it.load == highest).map(it => it.movement.label)
  "All demand is met. The highest load is {highest}%, on {busiest.join(", ")}."
}

view LoadBar(percent: Int?) {
  if percent is some(share) {
    <span class="load" class.tight={share > comfortable_load} class.over={share > 100}>
      <span class="bar"><i style.width="{min(share, 100)}%"></i></span>
      <b>"{share}%"</b>
    </span>
  } else {
    <span class="danger">"unserved"</span>
  }
}
