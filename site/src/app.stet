import widgets/shortcuts { Command }
import widgets/tooltips
import ./views/cycle { Cycle }
import ./views/stages { Stages }
import ./views/top_bar { TopBar }
import ./workspace

type Shortcut = undo | redo

const commands = [
  Command { id: Shortcut.undo, label: "Undo", keys: "mod+z" },
  Command { id: Shortcut.redo, label: "Redo", keys: "mod+shift+z" },
]

view Page() {
  var listener = shortcuts.Listener()

  fn press(key: KeyEvent) {
    match @listener.press(key, commands) else return {
      :undo => workspace.undo()
      :redo => workspace.redo()
    }
  }

  <div class="page" on.keydown={press(event)}>
    <TopBar/>
    <main class="panels"><Stages/><Cycle/></main>
    <tooltips.Tooltips/>
  </div>
}
