// This puts a junction's faults and warnings into words.
import ./changeovers { next }
import ./faults
import ./junction { Junction, Stage }
import ./movement { amber_seconds }
import ./warnings

pub type Severity = fault | warning

// A finding is mended either among the stages or among the clearing times.
pub data Finding { severity: Severity, key text: Text, is_about_times: Bool = false }

pub fn review(junction: Junction) -> List<Finding> {
  // A chart is held back just when something is flagged in red.
  claim result.any(it => it.severity == :fault) == not faults.is_faultless(junction)
  claim every id, _ in junction.movements {
    junction.stages.any(stage => stage.members.has(id))
      or result.any(it => it.severity == :warning and not it.is_about_times)
  }

  stage_faults(junction).map(text => Finding { severity: :fault, text })
    + time_faults(junction).map(text => Finding { severity: :fault, text, is_about_times: true })
    + stage_warnings(junction).map(text => Finding { severity: :warning, text })
    + time_warnings(junction)
      .map(text => Finding { severity: :warning, text, is_about_times: true })
}

fn stage_faults(junction: Junction) -> List<Text> {
  claim result.is_empty()
    == (junction.stages.size > 0 and every stage in junction.stages { is_sound(junction, stage) })

  if junction.stages.is_empty() { return ["There are no stages yet."] }
  var found = List<Text>()
  for stage in junction.stages {
    pairs = faults.clashes(junction, stage)
      .map(it => "{junction.label(it.one)} with {junction.label(it.other)}")
    found += listing("Clash in stage {stage.letter()}", pairs)
    if stage.members.is_empty() {
      found.push("Stage {stage.letter()} is empty. Give it a movement, or remove it.")
    }
  }

  found
}

spec fn is_sound(junction: Junction, stage: Stage) -> Bool {
  stage.members.size > 0 and every pair, _ in junction.clearing_times {
    not (stage.members.has(pair.0) and stage.members.has(pair.1))
  }
}

fn time_faults(junction: Junction) -> List<Text> {
  claim result.is_empty()
    == every pair, _ in junction.clearing_times { junction.clearing_times.has((pair.1, pair.0)) }

  pairs =
    faults.missing_times(junction).map(it => "{junction.label(it.0)} → {junction.label(it.1)}")
  listing("A conflict needs a clearing time each way. Missing", pairs)
}

fn stage_warnings(junction: Junction) -> List<Text> {
  claim every id, _ in junction.movements {
    junction.stages.any(stage => stage.members.has(id)) or result.size > 0
  }

  unserved = warnings.unserved(junction)
  crossings = unserved.filter(it => it.mode == :walking).map(it => "{it.label} ({it.arm.name} arm)")
  others = unserved.filter(it => it.mode != :walking).map(it => "{it.label}")
  cuts = warnings.cut_head_starts(junction).map(cut => {
    stage = junction.stages[next(cut.position, junction.stages.size)].letter()
    "{cut.crossing.label} gets {cut.seconds} of its {cut.crossing.head_start} s before stage {stage}"
  })

  listing("Unserved crossing, where people never get green", crossings)
    + listing("In no stage, so never green", others)
    + listing("Head start cut short, since the changeover has no room for it", cuts)
}

fn time_warnings(junction: Junction) -> List<Text> {
  undeclared = warnings.undeclared_conflicts(junction).map(it => "{it.0.label} with {it.1.label}")
  short = warnings.shorter_than_amber(junction).map(it => "{it.0.label} → {it.1.label}")
  listing("Paths meet on the map, but no clearing time keeps them apart", undeclared)
    + listing("Clearing time shorter than the {amber_seconds} s of amber", short)
}

// Returns one sentence that lists the items, or no sentence if there are none.
fn listing(lead: Str, items: [Text]) -> List<Text> {
  if items.is_empty() { [] } else { ["{lead}: {items.join(", ")}."] }
}
