// This puts a junction's faults and warnings into words.
import ./faults
import ./junction { Junction }
import ./movement { amber_seconds }
import ./warnings

pub type Severity = fault | warning

// A finding is mended either among the stages or among the clearing times.
pub data Finding { severity: Severity, key text: Text, is_about_times: Bool = false }

pub fn review(junction: Junction) -> List<Finding> {
  stage_faults(junction).map(text => Finding { severity: :fault, text })
    + time_faults(junction).map(text => Finding { severity: :fault, text, is_about_times: true })
    + stage_warnings(junction).map(text => Finding { severity: :warning, text })
    + time_warnings(junction)
      .map(text => Finding { severity: :warning, text, is_about_times: true })
}

fn stage_faults(junction: Junction) -> List<Text> {
  if junction.stages.is_empty() { return ["There are no stages yet."] }
  junction.stages.flat_map(stage => {
    pairs = faults.clashes(junction, stage)
      .map(it => "{junction.label(it.one)} with {junction.label(it.other)}")
    var found = listing("Clash in stage {stage.letter()}", pairs)
    if stage.members.is_empty() {
      found.push("Stage {stage.letter()} is empty. Give it a movement, or remove it.")
    }

    found
  })
}

fn time_faults(junction: Junction) -> List<Text> {
  pairs =
    faults.missing_times(junction).map(it => "{junction.label(it.0)} → {junction.label(it.1)}")
  listing("A conflict needs a clearing time each way. Missing", pairs)
}

fn stage_warnings(junction: Junction) -> List<Text> {
  unserved = warnings.unserved(junction)
  crossings = unserved.filter(it => it.mode == :walking).map(it => "{it.label} ({it.arm.name} arm)")
  others = unserved.filter(it => it.mode != :walking).map(it => "{it.label}")
  listing("Unserved crossing, where people never get green", crossings)
    + listing("In no stage, so never green", others)
}

fn time_warnings(junction: Junction) -> List<Text> {
  undeclared = warnings.undeclared_conflicts(junction).map(it => "{it.0.label} with {it.1.label}")
  short = warnings.shorter_than_amber(junction).map(it => "{it.0.label} → {it.1.label}")
  listing("Paths meet on the map, but no clearing time keeps them apart", undeclared)
    + listing("Clearing time shorter than the {amber_seconds} s of amber", short)
}

// Returns one sentence that lists the items, or no sentence if there are none.
fn listing(lead: Str, items: [Text]) -> List<Text> {
  if items.is_empty() { [] } else { ["{lead}: {items.join(", ")}."] }
}
