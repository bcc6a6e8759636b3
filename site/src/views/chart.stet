// This is the timing chart, with a row for the stages and one for each movement.
import ../rules/aspects { Aspect }
import ../rules/draft { Draft }
import ../rules/movement { Movement }
import ./tag { Tag }

pub view Chart(draft: Draft, second: Int, on.seek: Int) {
  <figure class="chart" aria-label="Timing chart">
    <div class="rows">
      <Axis cycle={draft.timeline.length}/>
      <StageRow draft={draft}/>
      for movement in draft.junction.listed() {
        <SignalRow draft={draft} movement={movement} on.seek={on.seek(value)}/>
      }
      <div class="playhead screen-only">
        <i style.left="{percent(second, draft.timeline.length)}%"></i>
      </div>
    </div>
    <figcaption>
      for aspect in Aspect.all {
        <span><i class="band {aspect.name}"></i>{aspect.title}</span>
      }
    </figcaption>
  </figure>
}

view Axis(cycle: Int) {
  <div class="line axis" aria-hidden="true">
    <small>"Second"</small>
    <div class="track">
      for second in 0..=cycle by 10 {
        <small style.left="{percent(second, cycle)}%">"{second}"</small>
      }
    </div>
  </div>
}

view StageRow(draft: Draft) {
  cycle = draft.timeline.length

  <div class="line">
    <small>"Stage"</small>
    <div class="track slots">
      for at, slot in draft.timeline.slots key at {
        letter = draft.junction.stages[at].letter()
        <b style.width="{percent(slot.green, cycle)}%" data-tip="Stage {letter}, {slot.green} s">
          "{letter} {slot.green}"
        </b>
        if slot.changeover > 0 {
          <span
            style.width="{percent(slot.changeover, cycle)}%"
            data-tip="Changeover, {slot.changeover} s"
          >
            "{slot.changeover}"
          </span>
        }
      }
    </div>
    <small class="times">"Green from–to"</small>
  </div>
}

view SignalRow(draft: Draft, movement: Movement, on.seek: Int) {
  fn seek(press: PointerEvent) {
    cycle = draft.timeline.length
    on.seek((press.x / press.width * F64(cycle)).to_int_clamped(0, cycle - 1))
  }

  <div class="line signal" role="group" aria-label="Signal {movement.label}">
    <div><Tag movement={movement}/></div>
    <div class="track" on.pointerdown={seek(event)}>
      for band in aspects.bands(draft, movement) {
        <i
          class="band {band.aspect.name}"
          style.width="{percent(band.end - band.start, draft.timeline.length)}%"
          data-tip="{band.start}–{band.end} s: {band.aspect.title}"
        ></i>
      }
    </div>
    <small class="times">{green_times(draft, movement)}</small>
    <b class="total">"{draft.green_seconds(movement.id)} s"</b>
  </div>
}

pub fn green_times(draft: Draft, movement: Movement) -> Text {
  greens = aspects.greens(draft, movement)
  if greens.is_empty() {
    return if draft.is_green(movement.id, 0) { "always" } else { "never" }
  }

  greens.map(it => "{it.start}–{it.end}").join(", ")
}

fn percent(seconds: Int, cycle: Int) -> F64 { F64(seconds) * 100.0 / F64(cycle) }
