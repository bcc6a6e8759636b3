import icons { Icon }
import ../rules/movement { Movement }

// A movement's label, with the color and the icon of its mode.
pub view Tag(movement: Movement) {
  <span class="tag mode-{movement.mode.name}" data-tip="{movement.mode.title}. {movement.route()}.">
    match movement.mode {
      :car => <Icon name={icons.car}/>
      :tram => <Icon name={icons.tram_front}/>
      :bicycle => <Icon name={icons.bike}/>
      :walking => <Icon name={icons.footprints}/>
    }
    {movement.label}
  </span>
}
