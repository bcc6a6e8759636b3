// This dialog adds a movement or changes one. Nothing is kept until its form is sent.
import unicode
import widgets/dialog
import ../rules/movement {
  Arm, Demand, Flow, HeadStart, Heading, Label, MinimumGreen, Mode, Movement, MovementId, Span,
}
import ../workspace
import ./map { JunctionMap, Paint }

pub view MovementForm(existing: Movement?, on.close) {
  // `existing` follows the junction, and this stays as the fields were filled from it.
  var opened = existing
  var mode = existing?.mode else Mode.car
  var label: Text = existing?.label else workspace.junction.next_label(:car)
  var arm = existing?.arm else Arm.north
  var heading = existing?.heading else Heading.ahead
  var span = existing?.span else Span.whole
  var demand: Demand? = existing?.demand
  var flow: Flow? = existing?.flow else Mode.car.usual_flow
  var minimum_green: MinimumGreen? = existing?.minimum_green else Mode.car.usual_green
  var head_start: HeadStart? = existing?.head_start else 0
  var problems = List<Text>()

  live title = if @opened is some(movement) { "Edit {movement.label}" } else { "New movement" }

  // Fields that still hold the old mode's usual values take the new mode's.
  fn choose_mode(chosen: Mode) {
    if @label == workspace.junction.next_label(@mode) {
      @label = workspace.junction.next_label(chosen)
    }

    if @flow == @mode.usual_flow { @flow = chosen.usual_flow }
    if @minimum_green == @mode.usual_green { @minimum_green = chosen.usual_green }
    @mode = chosen
  }

  fn entered(id: MovementId) -> Movement? {
    Movement {
      id,
      label: try Label.of(unicode.trim(@label)),
      mode: @mode,
      arm: @arm,
      heading: @heading,
      span: @span,
      demand: try @demand,
      flow: try @flow,
      minimum_green: try @minimum_green,
      head_start: if @mode == :walking { try @head_start } else { 0 },
    }
  }

  // A number's var is none unless its field has a whole number that's in range.
  fn check_numbers() {
    @problems.clear()
    if @demand is none {
      @problems.push("A demand is a whole number from 0 to 20000.")
    }

    if @flow is none { @problems.push("A flow is a whole number from 1 to 20000.") }
    if @minimum_green is none { @problems.push("A minimum green is 5 to 60 whole seconds.") }
    if @mode == :walking and @head_start is none {
      @problems.push("A head start is 0 to 10 whole seconds.")
    }
  }

  // The browser stops the form for most bad numbers, but not for a field that has only spaces.
  fn send() {
    check_numbers()
    if not @problems.is_empty() { return }
    if save() is some(reason) { @problems.push(reason) } else { on.close() }
  }

  // Returns the reason if the movement can't be saved. Its numbers have been checked.
  fn save() -> Text? {
    id = existing?.id
      else workspace.junction.free_movement_id()
      else return "The junction has no room for another movement."
    if workspace.junction.movements.get(id) != @opened {
      return "Another tab has changed this movement. Cancel, and open it again."
    }

    movement = entered(id) else return "Give it a label of 1 to 6 characters."
    if workspace.junction.labeled(movement.label) is some(other) and other != id {
      return "There's already a movement called {workspace.junction.label(other)}."
    }

    workspace.change(it => it.put_movement(movement))
    none
  }

  <dialog.AlertDialog aria-label={@title} class="movement-form" on.close={on.close()}>
    <form on.submit={send()} on.input={@problems.clear()}>
      <h2>{@title}</h2>
      <div class="route">
        <label>
          "Mode"
          <select value={@mode} on.change={choose_mode(value)}>
            for choice in Mode.all { <option value={choice.name}>{choice.title}</option> }
          </select>
        </label>
        <label>"Label" <input maxlength="6" value={edit @label}/></label>
        <label>
          if @mode == :walking { "Arm crossed" } else { "Comes from" }
          <select value={edit @arm}>
            for choice in Arm.all { <option value={choice.name}>{choice.title}</option> }
          </select>
        </label>
        if @mode == :walking {
          <label>
            "Part crossed"
            <select value={edit @span}>
              for choice in Span.all { <option value={choice.name}>{choice.title}</option> }
            </select>
          </label>
        } else {
          <label>
            "Goes"
            <select value={edit @heading}>
              for choice in Heading.all { <option value={choice.name}>{choice.title}</option> }
            </select>
          </label>
        }
        <div class="preview">
          <Preview mode={@mode} arm={@arm} heading={@heading} span={@span}/>
        </div>
      </div>
      <div class="numbers">
        <label>
          "Demand per hour"
          <input required inputmode="numeric" value={edit @demand} on.invalid={check_numbers()}/>
        </label>
        <label>
          "Flow per hour of green"
          <input required inputmode="numeric" value={edit @flow} on.invalid={check_numbers()}/>
        </label>
        <label>
          "Minimum green, s"
          <input
            required
            inputmode="numeric"
            value={edit @minimum_green}
            on.invalid={check_numbers()}
          />
        </label>
        if @mode == :walking {
          <label>
            "Head start, s"
            <input
              required
              inputmode="numeric"
              value={edit @head_start}
              on.invalid={check_numbers()}
            />
          </label>
        }
      </div>
      <small class="muted">
        "Flow is what could pass if the signal stayed green, such as 1800 cars for each lane."
      </small>
      for problem in @problems { <p class="danger" role="alert">{problem}</p> }
      <footer>
        <button type="button" on.click={on.close()}>"Cancel"</button>
        <button class="primary">"Save"</button>
      </footer>
    </form>
  </dialog.AlertDialog>
}

view Preview(mode: Mode, arm: Arm, heading: Heading, span: Span) {
  sample = Movement {
    id: 1,
    label: mode.prefix,
    mode,
    arm,
    heading,
    span,
    demand: 0,
    flow: mode.usual_flow,
    minimum_green: mode.usual_green,
  }

  <JunctionMap
    movements={[sample]}
    paints={Map.of([sample], it => (it.id, Paint.own_color))}
    label={sample.route()}
  />
}
