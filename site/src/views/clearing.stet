// This screen has the matrix of clearing times, and a map of the pair that was last picked in it.
import extra/data_table/cells { Cell }
import ../rules/movement { Movement }
import ../workspace
import ./findings { FindingList }
import ./map { JunctionMap, Paint }
import ./matrix { Matrix }
import ./tag { Tag }

pub view ClearingTimes() {
  var picked = Cell { line: 0, column: 0 }

  <section class="panel">
    <hgroup>
      <h2>"Clearing times"</h2>
      <p>
        "Enter the seconds from the end of the row's green to the start of the column's. Leave both directions blank if two movements may go together."
      </p>
    </hgroup>
    if workspace.movements.size < 2 {
      <p class="empty">"Clearing times are between two movements, so add those first."</p>
    } else {
      <div class="with-aside">
        <Matrix on.pick={@picked = value}/>
        <aside>
          <Pair
            ending={workspace.movements.get(@picked.line)}
            starting={workspace.movements.get(@picked.column)}
          />
        </aside>
      </div>
    }
    <FindingList findings={workspace.findings.filter(it => it.is_about_times)}/>
  </section>
}

view Pair(ending: read Movement?, starting: read Movement?) {
  live shown = workspace.movements.filter(it => it.id == ending?.id or it.id == starting?.id)

  <JunctionMap
    movements={workspace.movements}
    paints={Map.of(@shown, it => (it.id, Paint.own_color))}
    label="Map of the chosen pair"
  />
  if ending is some(one) and starting is some(other) and one.id != other.id {
    <Direction ending={one} starting={other}/>
    <Direction ending={other} starting={one}/>
  } else {
    <p class="muted">
      "Pick a cell to see its two paths, and type to fill it. You can paste a block from a spreadsheet too."
    </p>
  }
}

view Direction(ending: Movement, starting: Movement) {
  <p class="direction">
    <span><Tag movement={ending}/>" ends, "<Tag movement={starting}/>" starts "</span>
    <b>
      if workspace.junction.clearing(ending.id, starting.id) is some(seconds) {
        "{seconds} s"
      } else {
        "not set"
      }
    </b>
  </p>
}
