import browser
import widgets/dialog
import widgets/shortcuts { Command }
import widgets/tabs
import widgets/toasts
import widgets/tooltips
import ./navigation { Screen }
import ./views/movements { Movements }
import ./views/capacity { Capacity }
import ./views/clearing { ClearingTimes }
import ./views/cycle { Cycle }
import ./views/entering
import ./views/stages { Stages }
import ./views/top_bar { TopBar }
import ./workspace

type Shortcut = undo | redo

const commands = [
  Command { id: Shortcut.undo, label: "Undo", keys: "mod+z" },
  Command { id: Shortcut.redo, label: "Redo", keys: "mod+shift+z" },
]

view Page() {
  var listener = shortcuts.Listener()

  // The keys work in a field too. The browser's own Undo knows only of typing, and would go back to
  // whichever field was typed in last, and change that.
  fn press(key: KeyEvent) {
    run(@listener.press(KeyEvent { ..key, in_text_field: false }, commands) else return)
  }

  <div class="page" on.keydown={press(event)} on.beforeinput={take_over_browser_undo(event)}>
    <TopBar/>
    if workspace.is_unreadable {
      <p class="alert warning">
        "The junction that this browser had saved can't be read, so this is the example."
      </p>
    }
    <tabs.Tabs
      id="screens"
      class="screen-only"
      aria-label="Steps"
      items={Screen.all}
      selected={navigation.screen}
      on.select={navigation.go_to(value)}
    >
      view label(screen) { {screen.title} }
    </tabs.Tabs>
    <main>
      <tabs.Panel id="screens" class="panels">
        match navigation.screen {
          :movements => <Movements/>
          :clearing => <ClearingTimes/>
          :stages => <Proposal/>
        }
      </tabs.Panel>
    </main>
    <tooltips.Tooltips/>
    <toasts.ToastList id="toasts"/>
    <dialog.ConfirmDialog/>
  </div>
}

fn run(shortcut: Shortcut) {
  match shortcut {
    :undo => if not entering.call_off() { workspace.undo() }
    :redo => workspace.redo()
  }

  entering.finish()
}

// The browser's menus have its Undo too. A dialog keeps it, since nothing there is in force yet.
fn take_over_browser_undo(input: TextEvent) {
  if input.input_type != "historyUndo" or document.query_selector("dialog[open]") is not none {
    return
  }

  input.prevent_default()
  run(:undo)
}

view Proposal() {
  <Stages/>
  <Cycle/>
  if workspace.outcome is :ready(draft) { <Capacity draft={draft}/> }
  <small class="muted">
    "This is a first proposal. It keeps the clearing times that were entered, and hasn't been "
    "checked against the RVS guidelines. Capacity is flow × green ÷ cycle."
  </small>
}
