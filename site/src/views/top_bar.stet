import icons { Icon }
import ../workspace
import ./file_buttons { FileButtons }

pub view TopBar() {
  <header class="top-bar">
    <span class="signal-head" aria-hidden="true"><i></i><i></i><i></i></span>
    <div class="titles">
      <h1>"Junction Signal Stages"</h1>
      <input
        class="screen-only"
        aria-label="Junction name"
        placeholder="Name this junction"
        maxlength="80"
        value={workspace.junction.name}
        data-in-force={workspace.junction.name}
        on.change={workspace.change(it => it.name = value.trim())}
      />
      // A field can't wrap, so it would cut a long name short on paper.
      <p class="printed-name">{workspace.junction.name}</p>
    </div>
    <div class="tools screen-only">
      <button
        class="ghost icon"
        aria-label="Undo"
        data-tip="Undo"
        disabled={not workspace.can_undo}
        on.click={workspace.undo()}
      >
        <Icon name={icons.undo_2}/>
      </button>
      <button
        class="ghost icon"
        aria-label="Redo"
        data-tip="Redo"
        disabled={not workspace.can_redo}
        on.click={workspace.redo()}
      >
        <Icon name={icons.redo_2}/>
      </button>
      <FileButtons/>
    </div>
  </header>
}
