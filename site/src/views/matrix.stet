// This is the matrix of clearing times, which is worked like a spreadsheet.
import browser
import extra/data_table { column }
import extra/data_table/cells { Cell }
import ../rules/movement { Movement }
import ../rules/pasting { with_pasted }
import ../rules/paths { paths_meet }
import ../rules/typing
import ../workspace
import ./entering
import ./tag { Tag }

pub view Matrix(on.pick: Cell) {
  live columns =
    [column("label", "Ends ↓", sortable: false, width: 88)] + workspace.movements.map(column_for)
  live table = data_table.table(workspace.movements, it => "{it.id}", @columns, is_paged: false)

  <data_table.Table
    table={@table}
    label="Clearing time matrix"
    cards={false}
    class="compact matrix pin-first"
    style.max-width="{@columns.sum(it => Int(it.width else 0)) + 24}px"
  >
    view cell(ending, field) {
      line = workspace.movements.find_where(it => it.id == ending.id) else return
      if workspace.movements.find_where(it => field_of(it) == field) is some(across) {
        here = Cell { line, column: across }
        <TimeField
          ending={ending}
          starting={workspace.movements[across]}
          cell={here}
          on.pick={on.pick(here)}
        />
      } else {
        <Tag movement={ending}/>
      }
    }
  </data_table.Table>
}

fn field_of(starting: Movement) -> Text { "to-{starting.id}" }

fn column_for(starting: Movement) -> data_table.Column {
  width = if starting.label.char_count() > 3 { 76 } else { 48 }
  column(field_of(starting), starting.label, width: width, has_data: false)
}

view TimeField(ending: Movement, starting: Movement, cell: Cell, on.pick) {
  live label = cell_name(ending, starting)
  live seconds = workspace.junction.clearing(ending.id, starting.id)
  live text = @seconds.map(it => "{it}") else ""
  live is_conflict = workspace.junction.conflict(ending.id, starting.id)
  live is_missing = @is_conflict and @seconds is none
  live is_diagonal = ending.id == starting.id
  live is_doubtful = not @is_diagonal and not @is_conflict and paths_meet(ending, starting)

  fn enter(typed: Str) {
    time = typing.clearing_time(typed) catch refused {
      return entering.refuse(time_refusal(refused.entry, ending, starting))
    }

    workspace.change(it => it.set_clearing(ending.id, starting.id, time))
  }

  // A cell on the diagonal takes the focus too, so that a whole matrix can be pasted at its corner.
  <input
    readonly={@is_diagonal}
    class.diagonal={@is_diagonal}
    id="time-{cell.line}-{cell.column}"
    aria-label={@label}
    inputmode="numeric"
    autocomplete="off"
    class.entered={@seconds is not none}
    class.missing={@is_missing}
    class.doubtful={@is_doubtful}
    placeholder={if @is_missing { "?" } else if @is_doubtful { "!" } else { "" }}
    value={@text}
    data-in-force={@text}
    on.change={enter(value)}
    on.focus={
      if document.active_element?.as<HTMLInputElement>() is some(field) { field.select() }
      on.pick()
    }
    on.keydown={move_on(cell, event)}
    on.paste={paste(cell, event)}
  />
}

fn cell_name(ending: Movement, starting: Movement) -> Text { "{ending.label} to {starting.label}" }

fn time_refusal(entry: Str, ending: Movement, starting: Movement) -> Text {
  entering.refusal(entry, cell_name(ending, starting), "a clearing time is 0 to 60 whole seconds")
}

fn move_on(from: Cell, press: KeyEvent) {
  key = if press.key == "Enter" { "ArrowDown" } else { press.key }

  // Ctrl doesn't make a key jump to the matrix's edge, and the page always reads from the left.
  move = cells.move_for(key, is_jump: false, is_right_to_left: false) else return
  count = workspace.movements.size
  last = Cell { line: count - 1, column: count - 1 }
  to = from.after(move, last, count)
  if press.key != "Enter" { press.prevent_default() }

  // At the matrix's edge the focus stays where it is, which wouldn't end the entry.
  if to == from { entering.finish() } else { Window.focus("time-{to.line}-{to.column}") }
}

fn paste(corner: Cell, pasted: TextEvent) {
  // A lone value is left to the field, as if it had been typed.
  if not pasted.text.has('\t') and not pasted.text.has('\n') { return }
  pasted.prevent_default()
  filled = with_pasted(workspace.junction, corner, pasted.text) catch refusal {
    entering.finish()
    return entering.refuse(match refusal {
      :too_large => "Nothing was pasted, because the block runs past the edge of the matrix."
      :not_a_time(entry, ending, starting) =>
        "{time_refusal(entry, ending, starting)} Nothing was pasted."
    })
  }

  // The block covers the cell that's being typed in, so that entry is dropped and not ended.
  _ = entering.call_off()
  workspace.replace_with(filled)
  entering.finish()
}
