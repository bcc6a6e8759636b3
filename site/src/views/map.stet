import ../rules/aspects { Aspect }
import ../rules/geometry { crossing_line, half_road }
import ../rules/movement { Arm, Movement, MovementId }

pub type Paint = own_color | clashing | showing(Aspect)

// Draws the roads, and an arrow for each movement that has a paint.
pub view JunctionMap(movements: [Movement], paints: Map<MovementId, Paint>, label: Str) {
  // Arrows at red are drawn first, so that they lie under the others.
  live arrows =
    geometry.arrows(movements).sorted_by(it => paints.get(it.movement.id) != Paint.showing(:red))

  <svg class="map" viewBox="-120 -120 240 240" role="img" aria-label={label}>
    for arm in geometry.arms(movements) {
      <Road arm={arm} has_crossing={movements.any(it => it.arm == arm and it.mode == :walking)}/>
    }
    <text class="north" x="-102" y="-103">"N↑"</text>
    for arrow in @arrows key arrow.movement.id {
      paint = paints.get(arrow.movement.id) else continue
      <g class="arrow mode-{arrow.movement.mode.name} {paint_class(paint)}">
        <path class="line" d={arrow.lines}/>
        <path d={arrow.heads}/>
        <text
          class="on-{arrow.movement.arm.name}"
          class.along-lane={
            arrow.movement.mode != :walking and arrow.movement.label.char_count() > 2
          }
          x={arrow.label_at.x}
          y={arrow.label_at.y}
        >
          {arrow.movement.label}
        </text>
      </g>
    }
  </svg>
}

fn paint_class(paint: Paint) -> HtmlName {
  match paint {
    :own_color => "paint-own"
    :clashing => "paint-clashing"
    :showing(aspect) => "shows-{aspect.name}"
  }
}

view Road(arm: Arm, has_crossing: Bool) {
  <g transform="rotate({Int(arm) * 90 + 180})">
    <rect class="road" x={-half_road} y={-half_road} width={2 * half_road} height="180"/>
    <path class="center-line" d="M0,82 V120"/>
    if has_crossing { <path class="zebra" d="M-52,{crossing_line} H56"/> }
  </g>
}
