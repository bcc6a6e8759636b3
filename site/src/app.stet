import ./rules/example { example }
import ./views/map { JunctionMap, Paint }

view Page() {
  live junction = example()

  <main class="flow">
    <h1>{@junction.name}</h1>
    <div class="columns">
      for stage in @junction.stages {
        paints = Map.of(
          @junction.listed().filter(it => stage.members.has(it.id)),
          it => (it.id, Paint.own_color),
        )
        <JunctionMap movements={@junction.listed()} paints={paints} label="Stage {stage.letter()}"/>
      }
    </div>
  </main>
}
