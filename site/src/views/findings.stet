import icons { Icon }
import ../navigation
import ../rules/findings { Finding }

// `all_clear` is what to say when there are no findings.
pub view FindingList(findings: [Finding], all_clear: Str? = none) {
  <ul class="findings" aria-label="Findings" aria-live="polite">
    for finding in findings {
      <li class="is-{finding.severity.name}">
        <Icon
          name={if finding.severity == :fault { icons.octagon_x } else { icons.triangle_alert }}
        />
        <span>{finding.text}</span>
        if finding.is_about_times and navigation.screen != :clearing {
          <button class="link screen-only" on.click={navigation.go_to(:clearing)}>
            "Edit times"
          </button>
        }
      </li>
    }
    if findings.is_empty() and all_clear is some(text) {
      <li><Icon name={icons.circle_check}/><span>{text}</span></li>
    }
  </ul>
}
