// This shows the signals on the map at one second of the cycle, and can play the cycle through.
import icons { Icon }
import ../rules/aspects { aspect_at }
import ../rules/changeovers { next }
import ../rules/draft { Draft }
import ./chart { Chart }
import ./map { JunctionMap, Paint }

const speed = 4

pub view ChartWithPlayer(draft: Draft) {
  var position = 0
  var is_playing = false

  // The cycle may have been shortened since the position was set.
  live second = min(@position, draft.timeline.length - 1)
  live movements = draft.junction.listed()
  live paints = Map.of(@movements, it => (it.id, Paint.showing(aspect_at(draft, it, @second))))

  task play {
    run while @is_playing

    loop {
      await sleep(1s / speed)
      @position = (@second + 1) % draft.timeline.length
    }
  }

  <div class="with-aside">
    <Chart draft={draft} second={@second} on.seek={@position = value}/>
    <aside class="player screen-only" class.playing={@is_playing}>
      <p class="now">
        <b>{happening(draft, @second)}</b>" "<span class="muted">"at {@second} s"</span>
      </p>
      <JunctionMap movements={@movements} paints={@paints} label="Map of the signals"/>
      <div class="transport">
        <button class="primary" on.click={@is_playing = not @is_playing}>
          if @is_playing {
            <Icon name={icons.pause}/>"Pause"
          } else {
            <Icon name={icons.play}/>"Play at {speed}×"
          }
        </button>
        <input
          type="range"
          aria-label="Second of the cycle"
          min="0"
          max={draft.timeline.length - 1}
          value={@second}
          on.input={@position = value}
        />
      </div>
    </aside>
  </div>
}

fn happening(draft: Draft, second: Int) -> Text {
  stages = draft.junction.stages
  at = draft.timeline.slots.find_where(slot => second < slot.end())
    else panic("the slots fill the cycle")
  if second < draft.timeline.slots[at].green_end() { return "Stage {stages[at].letter()}" }
  "Changeover {stages[at].letter()} → {stages[next(at, stages.size)].letter()}"
}
