import icons { Icon }
import ../rules/capacity { highest_load }
import ../rules/junction { Junction }
import ../rules/ordering { better_order, lost_seconds }
import ../rules/search/planning { plan }
import ../workspace

// Says how much time the stages' order loses, and offers a better one if there is one.
pub view OrderAdvice() {
  live better = better_order(workspace.junction)

  <div class="row muted order-advice">
    if @better is some(reordered) {
      letters = reordered.stages.map(it => it.letter()).join(" → ")
      <span>
        "This order loses {lost_seconds(workspace.junction)} s in changeovers. {letters} would lose {lost_seconds(reordered)} s."
      </span>
      <Outlook reordered={reordered}/>
      <button class="small screen-only" on.click={workspace.replace_with(reordered)}>
        "Use that order"
      </button>
    } else {
      <span>
        "This order loses {lost_seconds(workspace.junction)} s in changeovers, and no other loses less."
      </span>
    }
  </div>
}

// An order that loses less can still cut a green in two, so this says what its draft would be.
view Outlook(reordered: Junction) {
  live outcome = plan(reordered)
  live present = if workspace.outcome is :ready(draft) { some(highest_load(draft)) } else { none }

  match @outcome {
    :faulty => {}
    :too_short(needed) => <Note
      text="That order needs {needed} s, so it doesn't fit a cycle of {reordered.cycle} s."
      is_warning={@present is not none}
    />
    :ready(draft) => {
      load = highest_load(draft)
      if @present is some(lower) and lower < load {
        <Note text="That order would raise the highest load to {load}%, from {lower}%." is_warning/>
      } else {
        <Note text="With that order, the highest load would be {load}%."/>
      }
    }
  }
}

view Note(text: Str, is_warning: Bool = false) {
  <p class="outlook" class.warning={is_warning}>
    if is_warning { <Icon name={icons.triangle_alert}/> }
    {text}
  </p>
}
