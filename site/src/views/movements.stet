import icons { Icon }
import extra/data_table { column }
import widgets/toasts
import ../rules/movement { Movement, MovementId, max_movements }
import ../workspace
import ./map { JunctionMap, Paint }
import ./movement_form { MovementForm }
import ./tag { Tag }

const columns = [
  column("label", "Movement", width: 104),
  column("arm", "Route", cell_class: "wrap"),
  column("demand", "Demand/h", width: 104),
  column("flow", "Flow/h of green", width: 136),
  column("minimum_green", "Min. green, s", width: 120),
  column("head_start", "Head start, s", width: 120),
  data_table.actions_column("Actions", width: 88),
]

pub view Movements() {
  var is_adding = false
  var editing: MovementId? = none

  live table = data_table.table(workspace.movements, it => "{it.id}", columns, is_paged: false)
  live paints = Map.of(workspace.movements, it => (it.id, Paint.own_color))
  live is_full = workspace.junction.free_movement_id() is none

  // If another tab removes the movement that's open, its id may go to a different one.
  task close_when_gone {
    run while @editing is some(id) and not workspace.junction.movements.has(id)

    @editing = none
  }

  <section class="panel">
    <header>
      <hgroup>
        <h2>"Movements"</h2>
        <p>
          "A movement is a stream of traffic with its own signal. A junction can have up to {max_movements}."
        </p>
      </hgroup>
      <button class="primary" disabled={@is_full} on.click={@is_adding = true}>
        <Icon name={icons.plus}/>"Add a movement"
      </button>
    </header>
    <div class="with-aside">
      <data_table.Table
        table={@table}
        label="List of movements"
        class="compact movements"
        empty="There are no movements yet. Add the junction's cars, trams, bicycles and crossings."
      >
        view cell(movement, field) {
          match field {
            "label" => <Tag movement={movement}/>
            "arm" => <span>{movement.route()}</span>
            "head_start" if movement.mode != :walking => <span class="muted">"–"</span>
            "actions" => <RowButtons movement={movement} on.edit={@editing = movement.id}/>
            else => <span>{@table.cell_text(movement, field)}</span>
          }
        }
      </data_table.Table>
      <aside>
        <JunctionMap movements={workspace.movements} paints={@paints} label="Map of all movements"/>
      </aside>
    </div>
    if @is_adding {
      <MovementForm key="new" existing={none} on.close={@is_adding = false}/>
    }
    if @editing is some(id) and workspace.junction.movements.get(id) is some(movement) {
      <MovementForm key={id} existing={movement} on.close={@editing = none}/>
    }
  </section>
}

view RowButtons(movement: Movement, on.edit) {
  fn remove() {
    toasts.show("Removed {movement.label} and its clearing times. Undo brings them back.")
    workspace.change(it => it.remove_movement(movement.id))
  }

  // On a card, the table pulls in the margins of a cell's own buttons, so that two would overlap.
  <div class="row-buttons">
    <button
      class="ghost icon small"
      aria-label="Edit {movement.label}"
      data-tip="Edit"
      on.click={on.edit()}
    >
      <Icon name={icons.pencil}/>
    </button>
    <button
      class="ghost icon small"
      aria-label="Remove {movement.label}"
      data-tip="Remove"
      on.click={remove()}
    >
      <Icon name={icons.trash_2}/>
    </button>
  </div>
}
