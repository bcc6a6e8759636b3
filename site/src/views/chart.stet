// This is the timing chart, with a row for the stages and one for each movement.
import ../rules/aspects { Aspect, Gap }
import ../rules/draft { Draft }
import ../rules/movement { Movement, MovementId }
import ./tag { Tag }

pub view Chart(draft: Draft, second: Int, on.seek: Int) {
  var checked_id: MovementId? = none

  live checked = draft.junction.listed().first_where(it => it.id == @checked_id)

  <figure class="chart" aria-label="Timing chart">
    <div class="rows">
      <Axis cycle={draft.timeline.length}/>
      <StageRow draft={draft}/>
      for movement in draft.junction.listed() {
        <SignalRow
          draft={draft}
          movement={movement}
          checked={@checked}
          on.seek={on.seek(value)}
          on.check={@checked_id = if @checked_id == movement.id { none } else { movement.id }}
        />
      }
      <div class="playhead screen-only">
        <i style.left="{percent(second, draft.timeline.length)}%"></i>
      </div>
    </div>
    <figcaption>
      for aspect in Aspect.all {
        <span><i class="band {aspect.name}"></i>{aspect.title}</span>
      }
      if @checked is some(ending) {
        <span>
          <i class="band needed"></i>"clearing after {ending.label}: seconds needed ≤ seconds given"
        </span>
      } else {
        <span class="screen-only">"Pick a label to check its clearing times."</span>
      }
    </figcaption>
  </figure>
}

view Axis(cycle: Int) {
  <div class="line axis" aria-hidden="true">
    <small>"Second"</small>
    <div class="track">
      for second in 0..=cycle by 10 {
        <small style.left="{percent(second, cycle)}%">"{second}"</small>
      }
    </div>
  </div>
}

view StageRow(draft: Draft) {
  cycle = draft.timeline.length

  <div class="line">
    <small>"Stage"</small>
    <div class="track slots">
      for at, slot in draft.timeline.slots key at {
        letter = draft.junction.stages[at].letter()
        <b style.width="{percent(slot.green, cycle)}%" data-tip="Stage {letter}, {slot.green} s">
          "{letter} {slot.green}"
        </b>
        if slot.changeover > 0 {
          <span
            style.width="{percent(slot.changeover, cycle)}%"
            data-tip="Changeover, {slot.changeover} s"
          >
            "{slot.changeover}"
          </span>
        }
      }
    </div>
    <small class="times">"Green from–to"</small>
  </div>
}

view SignalRow(draft: Draft, movement: Movement, checked: read Movement?, on.seek: Int, on.check) {
  fn seek(press: PointerEvent) {
    cycle = draft.timeline.length
    on.seek((press.x / press.width * F64(cycle)).to_int_clamped(0, cycle - 1))
  }

  <div class="line signal" role="group" aria-label="Signal {movement.label}">
    <button
      class="plain"
      aria-label="Check the clearing times after {movement.label}"
      aria-pressed={checked?.id == movement.id}
      on.click={on.check()}
    >
      <Tag movement={movement}/>
    </button>
    <div class="track" on.pointerdown={seek(event)}>
      for band in aspects.bands(draft, movement) {
        <i
          class="band {band.aspect.name}"
          style.width="{percent(band.end - band.start, draft.timeline.length)}%"
          data-tip="{band.start}–{band.end} s: {band.aspect.title}"
        ></i>
      }
      if checked is some(ending) {
        for gap in aspects.gaps(draft, ending, movement) {
          <GapMark gap={gap} cycle={draft.timeline.length}/>
        }
      }
    </div>
    <small class="times">{green_times(draft, movement)}</small>
    <b class="total">"{draft.green_seconds(movement.id)} s"</b>
  </div>
}

// A clearing time that passes the cycle's end is drawn in two parts.
view GapMark(gap: Gap, cycle: Int) {
  overrun = max(0, gap.start + gap.needed - cycle)

  <span
    class="gap needed"
    style.left="{percent(gap.start, cycle)}%"
    style.width="{percent(gap.needed - overrun, cycle)}%"
  >
    <b>"{gap.needed} ≤ {gap.given}"</b>
  </span>
  if overrun > 0 {
    <span class="gap needed" style.width="{percent(overrun, cycle)}%"></span>
  }
}

fn green_times(draft: Draft, movement: Movement) -> Text {
  greens = aspects.greens(draft, movement)
  if greens.is_empty() {
    return if draft.is_green(movement.id, 0) { "always" } else { "never" }
  }

  greens.map(it => "{it.start}–{it.end}").join(", ")
}

fn percent(seconds: Int, cycle: Int) -> F64 { F64(seconds) * 100.0 / F64(cycle) }
