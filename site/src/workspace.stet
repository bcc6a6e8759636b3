// This file has the junction that's open. Every change to it is saved at once, and can be undone.
import storage
import extra/undo { History }
import ./rules/draft
import ./rules/example { example }
import ./rules/junction { Junction }

live saved = storage.slot("junction", example(), on.outside_change: @history.clear())
var history = History<Junction>.new(max_steps: 200)

pub live junction = @saved.value
pub live movements = @junction.listed()
pub live outcome = draft.plan(@junction)
pub live can_undo = @history.can_undo()
pub live can_redo = @history.can_redo()

pub fn change(make_change: fn(edit Junction)) {
  var changed = copy @junction
  @history.change(edit changed, make_change)
  @saved.set(changed)
}

pub fn undo() {
  var changed = copy @junction
  if @history.undo(edit changed) { @saved.set(changed) }
}

pub fn redo() {
  var changed = copy @junction
  if @history.redo(edit changed) { @saved.set(changed) }
}
