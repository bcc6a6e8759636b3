import ../rules/ordering { better_order, lost_seconds }
import ../workspace

// Says how much time the stages' order loses, and offers a better one if there is one.
pub view OrderAdvice() {
  live better = better_order(workspace.junction)

  <p class="row muted order-advice">
    if @better is some(reordered) {
      letters = reordered.stages.map(it => it.letter()).join(" → ")
      <span>
        "This order loses {lost_seconds(workspace.junction)} s in changeovers. {letters} would lose {lost_seconds(reordered)} s."
      </span>
      <button class="small screen-only" on.click={workspace.replace_with(reordered)}>
        "Use that order"
      </button>
    } else {
      <span>
        "This order loses {lost_seconds(workspace.junction)} s in changeovers, and no other loses less."
      </span>
    }
  </p>
}
