import extra/data_table { column }
import ../rules/capacity { Reserve, comfortable_load, highest_load, reserve }
import ../rules/draft { Draft }
import ./load_curve { LoadCurve }
import ./tag { Tag }

const columns = [
  column("movement.label", "Movement", width: 104),
  column("green", "Green, s", width: 104),
  column("movement.demand", "Demand/h", width: 104),
  column("capacity", "Capacity/h", width: 104),
  column("spare", "Spare/h", width: 104),
  column("load", "Load", width: 190),
]

pub view Capacity(draft: Draft) {
  live reserves = draft.junction.listed().map(it => reserve(draft, it))
  live table = data_table.table(@reserves, it => "{it.movement.id}", columns, is_paged: false)

  <section class="panel" aria-label="Spare capacity">
    <hgroup>
      <h2>"Spare capacity"</h2>
      <p class="verdict" class.danger={@reserves.any(it => it.spare < 0 or it.green == 0)}>
        {verdict(@reserves, highest_load(draft))}
      </p>
    </hgroup>
    <div class="with-aside">
      <data_table.Table table={@table} label="Capacity" class="compact reserves" cards={false}>
        view cell(row, field) {
          match field {
            "movement.label" => <Tag movement={row.movement}/>
            "load" => <LoadBar percent={row.load}/>
            else => <span class.danger={field == "spare" and row.spare < 0}>
              {@table.cell_text(row, field)}
            </span>
          }
        }
      </data_table.Table>
      <LoadCurve junction={draft.junction}/>
    </div>
  </section>
}

fn verdict(reserves: [Reserve], highest: Int) -> Text {
  unserved = reserves.filter(it => it.green == 0)
  short = reserves.filter(it => it.green > 0 and it.spare < 0)
  loads = if short.is_empty() {
    "The highest load is {highest}%, on {labels(reserves.filter(it => it.load == highest))}."
  } else {
    "Demand is more than capacity for {labels(short)}."
  }

  if not unserved.is_empty() {
    return "{labels(unserved)} {if unserved.size == 1 { "is" } else { "are" }} unserved. {loads}"
  }

  if short.is_empty() { "All demand is met. {loads}" } else { loads }
}

fn labels(reserves: [Reserve]) -> Text { reserves.map(it => it.movement.label).join(", ") }

view LoadBar(percent: Int?) {
  if percent is some(share) {
    <span class="load" class.tight={share > comfortable_load} class.over={share > 100}>
      <span class="bar"><i style.width="{min(share, 100)}%"></i></span>
      <b>"{share}%"</b>
    </span>
  } else {
    <span class="danger">"unserved"</span>
  }
}
