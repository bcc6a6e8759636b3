// This plots the highest load against the cycle's length, to show what a longer cycle would buy.
import ../rules/capacity { Peak, comfortable_load }
import ../rules/junction { Junction, max_cycle, min_cycle }
import ../rules/search/planning
import ../workspace

const left = 36.0
const right = 306.0
const top = 12.0
const bottom = 190.0

pub view LoadCurve(junction: Junction) {
  // The plot is the same whichever cycle is in use, so sliding the cycle needn't work it out again.
  live plotted = with_longest_cycle(junction)
  live peaks = planning.peaks(@plotted)
  live highest = max(100, @peaks.map(it => it.load).max() else 0)
  live step = @highest.ceil_div(250) * 50
  live ceiling = @highest.ceil_div(@step) * @step

  <aside class="curve">
    <h3>"Highest load by cycle length"</h3>
    <svg viewBox="0 0 324 212" role="img" aria-label="Plot of the highest load by cycle length">
      <rect
        class="comfort"
        x={left}
        y={y(comfortable_load, @ceiling)}
        width={right - left}
        height={bottom - y(comfortable_load, @ceiling)}
      />
      for rule in 0..=@ceiling / @step {
        level = rule * @step
        <path class="rule" d="M{left},{y(level, @ceiling)} H{right}"/>
        <text class="level" x={left - 5.0} y={y(level, @ceiling)}>"{level}%"</text>
      }
      for cycle in min_cycle..=max_cycle by 40 {
        <text x={x(cycle)} y={bottom + 12.0}>"{cycle} s"</text>
      }
      <polyline points={@peaks.map(it => "{x(it.cycle)},{y(it.load, @ceiling)}").join(" ")}/>
      if @peaks.first_where(it => it.cycle == junction.cycle) is some(now) {
        <circle cx={x(now.cycle)} cy={y(now.load, @ceiling)} r="5"/>
      }
    </svg>
    if capacity.suggested(@peaks) is some(peak) {
      <Suggestion peak={peak} is_in_use={peak.cycle == junction.cycle}/>
    }
  </aside>
}

view Suggestion(peak: Peak, is_in_use: Bool) {
  <p class="muted">
    if peak.load <= comfortable_load {
      "The shortest draft that keeps loads within {comfortable_load}% has a cycle of {peak.cycle} s."
    } else {
      "No draft keeps loads within {comfortable_load}%. The best reaches {peak.load}%, with a cycle of {peak.cycle} s."
    }
  </p>
  <button class="screen-only" disabled={is_in_use} on.click={workspace.set_cycle(peak.cycle)}>
    "Use {peak.cycle} s"
  </button>
}

fn with_longest_cycle(take junction: Junction) -> Junction {
  junction.cycle = max_cycle
  junction
}

fn x(cycle: Int) -> F64 {
  left + (right - left) * F64(cycle - min_cycle) / F64(max_cycle - min_cycle)
}

fn y(load: Int, ceiling: Int) -> F64 { bottom - (bottom - top) * F64(load) / F64(ceiling) }
