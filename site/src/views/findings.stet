import icons { Icon }
import ../rules/findings { findings }
import ../workspace

pub view Findings() {
  live found = findings(workspace.junction)

  <ul class="findings" aria-label="Findings" aria-live="polite">
    for finding in @found {
      <li class="is-{finding.severity.name}">
        <Icon
          name={if finding.severity == :fault { icons.octagon_x } else { icons.triangle_alert }}
        />
        <span>{finding.text}</span>
      </li>
    }
    if @found.is_empty() {
      <li>
        <Icon name={icons.circle_check}/><span>"No clashes, and every movement has a stage."</span>
      </li>
    }
  </ul>
}
