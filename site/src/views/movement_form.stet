// This dialog adds a movement or changes one. Nothing is kept until its form is sent.
import unicode
import widgets/dialog
import ../rules/movement {
  Arm, Demand, Flow, HeadStart, Heading, Label, MinimumGreen, Mode, Movement, Span,
  longest_minimum_green, max_demand, max_flow, max_head_start, min_demand, min_flow, min_head_start,
  shortest_green,
}
import ../workspace
import ./map { JunctionMap, Paint }

data Numbers { demand: Demand, flow: Flow, minimum_green: MinimumGreen, head_start: HeadStart }

pub view MovementForm(existing: Movement?, on.close) {
  // `existing` follows the junction, and this stays as the fields were filled from it.
  var opened = existing
  var mode = existing?.mode else Mode.car
  var label: Text = existing?.label else workspace.junction.next_label(:car)
  var arm = existing?.arm else Arm.north
  var heading = existing?.heading else Heading.ahead
  var span = existing?.span else Span.whole
  var demand: Demand? = existing?.demand
  var flow: Flow? = existing?.flow else Mode.car.usual_flow
  var minimum_green: MinimumGreen? = existing?.minimum_green else Mode.car.usual_green
  var head_start: HeadStart? = existing?.head_start else 0
  var problems = List<Text>()

  live title = if @opened is some(movement) { "Edit {movement.label}" } else { "New movement" }

  // Fields that still hold the old mode's usual values take the new mode's.
  fn choose_mode(chosen: Mode) {
    if @label == workspace.junction.next_label(@mode) {
      @label = workspace.junction.next_label(chosen)
    }

    if @flow == @mode.usual_flow { @flow = chosen.usual_flow }
    if @minimum_green == @mode.usual_green { @minimum_green = chosen.usual_green }
    @mode = chosen
  }

  // A number's var is none unless its field has a whole number that's in range.
  fn entered_numbers() -> Numbers? {
    Numbers {
      demand: try @demand,
      flow: try @flow,
      minimum_green: try @minimum_green,
      head_start: if @mode == :walking { try @head_start } else { 0 },
    }
  }

  fn name_bad_numbers() {
    @problems.clear()
    if @demand is none {
      @problems.push("A demand is a whole number from {min_demand} to {max_demand}.")
    }

    if @flow is none {
      @problems.push("A flow is a whole number from {min_flow} to {max_flow}.")
    }

    if @minimum_green is none {
      @problems.push(
        "A minimum green is {shortest_green} to {longest_minimum_green} whole seconds."
      )
    }

    if @mode == :walking and @head_start is none {
      @problems.push("A head start is {min_head_start} to {max_head_start} whole seconds.")
    }
  }

  // The browser stops the form for most bad numbers, but not for a field that has only spaces.
  fn send() {
    numbers = entered_numbers() else return name_bad_numbers()
    if save(numbers) is some(reason) { @problems = [reason] } else { on.close() }
  }

  // Returns the reason if the movement can't be saved.
  fn save(numbers: Numbers) -> Text? {
    id = existing?.id
      else workspace.junction.free_movement_id()
      else return "The junction has no room for another movement."
    if workspace.junction.movements.get(id) != @opened {
      return "Another tab has changed this movement. Cancel, and open it again."
    }

    trimmed = Label.of(unicode.trim(@label)) else return "Give it a label of 1 to 6 characters."
    if workspace.junction.labeled(trimmed) is some(other) and other != id {
      return "There's already a movement called {workspace.junction.label(other)}."
    }

    movement = Movement {
      id,
      label: trimmed,
      mode: @mode,
      arm: @arm,
      heading: @heading,
      span: @span,
      demand: numbers.demand,
      flow: numbers.flow,
      minimum_green: numbers.minimum_green,
      head_start: numbers.head_start,
    }

    workspace.change(it => it.put_movement(movement))
    none
  }

  <dialog.AlertDialog aria-label={@title} class="movement-form" on.close={on.close()}>
    <form on.submit={send()} on.input={@problems.clear()}>
      <h2>{@title}</h2>
      <div class="route">
        <label>
          "Mode"
          <select value={@mode} on.change={choose_mode(value)}>
            for choice in Mode.all { <option value={choice.name}>{choice.title}</option> }
          </select>
        </label>
        <label>"Label" <input maxlength="6" value={edit @label}/></label>
        <label>
          if @mode == :walking { "Arm crossed" } else { "Comes from" }
          <select value={edit @arm}>
            for choice in Arm.all { <option value={choice.name}>{choice.title}</option> }
          </select>
        </label>
        if @mode == :walking {
          <label>
            "Part crossed"
            <select value={edit @span}>
              for choice in Span.all { <option value={choice.name}>{choice.title}</option> }
            </select>
          </label>
        } else {
          <label>
            "Goes"
            <select value={edit @heading}>
              for choice in Heading.all { <option value={choice.name}>{choice.title}</option> }
            </select>
          </label>
        }
        <div class="preview">
          <Preview mode={@mode} arm={@arm} heading={@heading} span={@span}/>
        </div>
      </div>
      <div class="numbers">
        <NumberInput label="Demand per hour" value={edit @demand} on.invalid={name_bad_numbers()}/>
        <NumberInput
          label="Flow per hour of green"
          value={edit @flow}
          on.invalid={name_bad_numbers()}
        />
        <NumberInput
          label="Minimum green, s"
          value={edit @minimum_green}
          on.invalid={name_bad_numbers()}
        />
        if @mode == :walking {
          <NumberInput
            label="Head start, s"
            value={edit @head_start}
            on.invalid={name_bad_numbers()}
          />
        }
      </div>
      <small class="muted">
        "Flow is what could pass if the signal stayed green, such as 1800 cars for each lane."
      </small>
      for problem in @problems { <p class="danger" role="alert">{problem}</p> }
      <footer>
        <button type="button" on.click={on.close()}>"Cancel"</button>
        <button class="primary">"Save"</button>
      </footer>
    </form>
  </dialog.AlertDialog>
}

view NumberInput(label: Str, ...input) {
  <label>{label} <input required inputmode="numeric" .../></label>
}

view Preview(mode: Mode, arm: Arm, heading: Heading, span: Span) {
  sample = Movement {
    id: 1,
    label: mode.prefix,
    mode,
    arm,
    heading,
    span,
    demand: 0,
    flow: mode.usual_flow,
    minimum_green: mode.usual_green,
  }

  <JunctionMap
    movements={[sample]}
    paints={Map.of([sample], it => (it.id, Paint.own_color))}
    label={sample.route()}
  />
}
