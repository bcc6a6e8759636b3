// This panel has the cycle's length, and either its chart or the reason why there's none.
import icons { Icon }
import ../rules/junction { CycleTime, max_cycle, min_cycle }
import ../rules/typing
import ../workspace
import ./entering
import ./extra_green_list { ExtraGreenList }
import ./player { ChartWithPlayer }

pub view Cycle() {
  <section class="panel" aria-label="Draft cycle">
    <header>
      <hgroup>
        <h2>"Draft cycle"</h2>
        if workspace.outcome is :ready(draft) {
          timeline = draft.timeline
          <p class="sum">
            "{timeline.green_seconds()} s of stages + {timeline.lost_seconds()} s of changeovers = {timeline.length} s"
          </p>
        } else {
          <p>"There's no timing chart yet."</p>
        }
      </hgroup>
      <CycleControls/>
    </header>
    <StretchSwitch/>
    match workspace.outcome {
      :faulty => <div class="empty">
        <Icon name={icons.octagon_x}/>
        <p>"The chart is held back until everything that's flagged in red above is mended."</p>
      </div>
      :too_short(needed) => <TooShort needed={needed}/>
      :ready(draft) => {
        <ChartWithPlayer draft={draft}/>
        if draft.junction.is_stretched
            or draft.junction.movements.any((_, it) => it.head_start > 0) {
          <ExtraGreenList draft={draft}/>
        }
      }
    }
  </section>
}

view CycleControls() {
  <div class="controls screen-only">
    <label for="cycle">"Cycle length"</label>
    <input
      type="range"
      aria-label="Cycle slider"
      min={min_cycle}
      max={max_cycle}
      value={workspace.junction.cycle}
      on.input={workspace.slide_cycle(value)}
      on.pointerdown={workspace.end_slide()}
      on.blur={workspace.end_slide()}
    />
    <div class="input">
      <input
        id="cycle"
        inputmode="numeric"
        value="{workspace.junction.cycle}"
        data-in-force="{workspace.junction.cycle}"
        on.change={enter_cycle(value)}
        on.keydown.enter={entering.finish()}
      />
      <span>"s"</span>
    </div>
  </div>
}

view StretchSwitch() {
  <label class="stretch-switch screen-only">
    <input
      type="checkbox"
      role="switch"
      checked={workspace.junction.is_stretched}
      on.change={workspace.change(it => it.is_stretched = checked)}
    />
    "Stretch greens into changeovers"
  </label>
}

fn enter_cycle(typed: Str) {
  cycle = typing.cycle_time(typed) catch refused {
    rule = "a cycle is {min_cycle} to {max_cycle} whole seconds"
    return entering.refuse(entering.refusal(refused.entry, "the cycle length", rule))
  }

  workspace.set_cycle(cycle)
}

view TooShort(needed: Int) {
  <div class="empty">
    <Icon name={icons.timer_off}/>
    <p>
      "The clearing times and minimum greens take {needed} s, which doesn't fit a cycle of {workspace.junction.cycle} s."
    </p>
    if CycleTime.of(needed) is some(cycle) {
      <button on.click={workspace.set_cycle(cycle)}>"Lengthen the cycle to {cycle} s"</button>
    } else {
      <p>"The longest cycle is {max_cycle} s, so try fewer stages or another order."</p>
    }
  </div>
}
