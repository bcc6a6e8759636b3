// This is the board on which movements are placed in stages, and stages are put in order.
import icons { Icon }
import extra/sortable { Sortable }
import widgets/menus
import ../navigation
import ../rules/changeovers { deciding_clearing, next }
import ../rules/faults
import ../rules/junction { Stage, StageId, max_stages }
import ../rules/movement { Movement, MovementId }
import ../rules/warnings
import ../workspace
import ./findings { FindingList }
import ./map { JunctionMap, Paint }
import ./order { OrderAdvice }
import ./tag { Tag }

// A movement has a chip in each of its stages, and one with no stage that stays in the tray.
data Chip { stage: StageId?, movement: Movement }
type ChipId = (StageId?, MovementId)

// The board's first list is the tray, and the stages' lists follow it in order.
const tray_list = 0
const first_stage_list = 1

live chip_lists = [chips_in(none)] + workspace.junction.stages.map(stage => chips_in(stage))

live board = sortable.board(
  @chip_lists,
  chip => (chip.stage, chip.movement.id),
  chip => chip.movement.label,
  flow: :across,
  on.move: drop_chip(value),
)

fn chips_in(stage: read Stage?) -> List<Chip> {
  workspace.movements
    .filter(it => stage?.members.has(it.id) else true)
    .map(movement => Chip { stage: stage?.id, movement })
}

fn drop_chip(move: sortable.Move<ChipId>) {
  (from, movement) = move.id

  // The tray comes before the first stage, so a chip that's dropped there gets none.
  to = workspace.junction.stages.get(Int(move.to.list) - first_stage_list)?.id
  workspace.change(it => {
    if from is some(stage) { it.take_out(movement, stage) }
    if to is some(stage) { it.place(movement, stage) }
  })
}

pub view Stages() {
  live stages = workspace.junction.stages
  live unserved = warnings.unserved(workspace.junction)

  <section class="panel" aria-label="Stages">
    <header>
      <hgroup>
        <h2>"Stages"</h2>
        <p class="screen-only">
          "Drag movements into one or more stages, or back out. Drag stages to reorder them."
        </p>
      </hgroup>
      <button
        disabled={@stages.size >= max_stages}
        on.click={workspace.change(it => it.add_stage())}
      >
        <Icon name={icons.plus}/>"Add a stage"
      </button>
    </header>
    if workspace.movements.is_empty() {
      <div class="empty">
        <p>"There's nothing to place yet."</p>
        <button on.click={navigation.go_to(:movements)}>"Enter the movements"</button>
      </div>
    }
    <sortable.Column
      board={@board}
      index={tray_list}
      label="All movements"
      class="chips tray screen-only"
    >
      view row(chip) {
        <span class.unserved={@unserved.has(chip.movement)}><Tag movement={chip.movement}/></span>
      }
    </sortable.Column>
    <Sortable
      items={@stages}
      id={stage => stage.id}
      name={stage => "stage {stage.letter()}"}
      label="Stage order"
      flow={:across}
      by_handle_only
      class="stage-list"
      style.max-width="{@stages.size * 20}rem"
      on.move={workspace.change(it => it.move_stage(value.id, value.to.index))}
    >
      view row(stage) {
        position = @stages.find_where(it => it.id == stage.id) else return
        <StageCard stage={stage} position={position}/>
        <Changeover
          from={stage}
          to={@stages[next(position, @stages.size)]}
          is_last={position + 1 == @stages.size}
        />
      }
    </Sortable>
    <footer>
      <FindingList
        findings={workspace.findings}
        all_clear="No clashes, and every movement has a stage."
      />
      if workspace.outcome is not :faulty { <OrderAdvice/> }
    </footer>
  </section>
}

view StageCard(stage: Stage, position: Size) {
  live clashing = faults.clashes(workspace.junction, stage).flat_map(it => [it.one, it.other])
  live members = workspace.movements.filter(it => stage.members.has(it.id))
  live paints = Map.of(
    @members,
    it => (it.id, if @clashing.has(it.id) { Paint.clashing } else { Paint.own_color }),
  )

  <article class="stage" class.has-clash={not @clashing.is_empty()}>
    <header>
      <h3>"Stage {stage.letter()}"</h3>
      if not @clashing.is_empty() { <span class="badge danger">"Clash"</span> }
      <MemberMenu stage={stage}/>
      <button
        class="ghost icon small"
        aria-label="Remove stage {stage.letter()}"
        data-tip="Remove this stage"
        on.click={workspace.change(it => it.remove_stage(stage.id))}
      >
        <Icon name={icons.x}/>
      </button>
    </header>
    <JunctionMap
      movements={workspace.movements}
      paints={@paints}
      label="Map of stage {stage.letter()}"
    />
    <sortable.Column
      board={@board}
      index={first_stage_list + position}
      label="Movements in stage {stage.letter()}"
      class="chips"
    >
      view row(chip) {
        <span class.clashing={@clashing.has(chip.movement.id)}>
          <Tag movement={chip.movement}/>
        </span>
      }
    </sortable.Column>
  </article>
}

view MemberMenu(stage: Stage) {
  fn toggle(id: MovementId) {
    is_member = stage.members.has(id)
    workspace.change(it => if is_member {
      it.take_out(id, stage.id)
    } else {
      it.place(id, stage.id)
    })
  }

  <menus.Menu
    class="ghost icon small"
    aria-label="Choose movements for stage {stage.letter()}"
    data-tip="Choose its movements"
    popup_class="member-menu"
  >
    view label() { <Icon name={icons.list_checks}/> }
    for movement in workspace.movements {
      rivals = workspace.movements.filter(
        it => stage.members.has(it.id) and workspace.junction.conflict(it.id, movement.id)
      )
      <menus.CheckboxItem checked={stage.members.has(movement.id)} on.click={toggle(movement.id)}>
        <Tag movement={movement}/>
        if rivals.is_empty() {
          <small class="muted">{movement.route()}</small>
        } else {
          <small class="danger">"Conflicts with {rivals.map(it => it.label).join(", ")}"</small>
        }
      </menus.CheckboxItem>
    }
  </menus.Menu>
}

view Changeover(from: Stage, to: Stage, is_last: Bool) {
  live deciding = deciding_clearing(workspace.junction, from, to)
  live is_unknown = faults.missing_times(workspace.junction)
    .any(pair => from.members.has(pair.0) and to.members.has(pair.1))

  <p class="changeover">
    <Icon name={if is_last { icons.rotate_ccw } else { icons.arrow_right }}/>
    <small>
      if is_last { "back to {to.letter()}" } else { "to {to.letter()}" }
    </small>
    if @is_unknown {
      <strong>"? s"</strong>
    } else if @deciding is some(clearing) {
      <strong>"{clearing.seconds} s"</strong>
      <small>
        "{workspace.junction.label(clearing.ending)} → {workspace.junction.label(clearing.starting)}"
      </small>
    } else {
      <strong>"0 s"</strong>
    }
  </p>
}
