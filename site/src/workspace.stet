// This file has the junction that's open. Every change to it is saved at once, and can be undone.
import storage
import extra/undo { History }
import ./rules/example { example }
import ./rules/findings { review }
import ./rules/junction { CycleTime, Junction }
import ./rules/search/planning { plan }

// What's in the area :unsent outlasts a crash of the browser.
live saved = storage.slot("junction", example(), area: :unsent, on.outside_change: forget_history())
live has_saved = @saved.found is not none or @saved.is_unreadable

// Earlier versions of the page saved here. It's only read, and only until the first change.
live saved_earlier = storage.slot("junction", example(), area: :local)

var history = History<Junction>.new(max_steps: 200)
var is_sliding = false

pub live junction = if @has_saved { @saved.value } else { @saved_earlier.value }
pub live movements = @junction.listed()
pub live findings = review(@junction)
pub live outcome = plan(@junction)

pub live is_unreadable = if @has_saved {
  @saved.is_unreadable
} else {
  @saved_earlier.is_unreadable
}

pub live can_undo = @history.can_undo()
pub live can_redo = @history.can_redo()

pub fn change(make_change: fn(edit Junction)) {
  var changed = copy @junction
  @history.change(edit changed, make_change)
  save(changed)
}

pub fn replace_with(other: Junction) { change(it => it = copy other) }

pub fn undo() {
  var changed = copy @junction
  if @history.undo(edit changed) { save(changed) }
}

pub fn redo() {
  var changed = copy @junction
  if @history.redo(edit changed) { save(changed) }
}

pub fn set_cycle(cycle: CycleTime) { change(it => it.cycle = cycle) }

// A slider sends many values, which are one step to undo until the slide is ended.
pub fn slide_cycle(cycle: CycleTime) {
  if cycle == @junction.cycle { return }
  if not @is_sliding { @history.record(@junction) }
  var changed = copy @junction
  changed.cycle = cycle
  save(changed)
  @is_sliding = true
}

pub fn end_slide() { @is_sliding = false }

fn save(changed: Junction) {
  @saved.set(changed)
  @is_sliding = false
}

// Another tab has changed the junction, and an Undo here would erase its work.
fn forget_history() {
  @history.clear()
  @is_sliding = false
}
