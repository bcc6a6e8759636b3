// These buttons start, open, download and print a junction.
import browser
import icons { Icon }
import json
import uploads
import widgets/dialog
import widgets/menus
import widgets/toasts
import ../navigation
import ../rules/example { example }
import ../rules/junction { Junction }
import ../workspace

pub view FileButtons() {
  <menus.Menu class="ghost" aria-label="New">
    view label() {
      <Icon name={icons.file_plus}/><span class="wide-only">"New"</span>
    }
    <menus.MenuItem on.click={switch_to(Junction("New junction"))}>"Empty junction"</menus.MenuItem>
    <menus.MenuItem on.click={switch_to(example())}>"Example junction"</menus.MenuItem>
  </menus.Menu>
  <uploads.FileButton
    class="ghost"
    aria-label="Open"
    accept=".json"
    multiple={false}
    on.files={for file in value { open_file(file) }}
  >
    <Icon name={icons.folder_open}/><span class="wide-only">"Open"</span>
  </uploads.FileButton>
  <button class="ghost" aria-label="Download" on.click={download()}>
    <Icon name={icons.download}/><span class="wide-only">"Download"</span>
  </button>
  <button class="ghost" aria-label="Print" on.click={Window.print()}>
    <Icon name={icons.printer}/><span class="wide-only">"Print"</span>
  </button>
}

// The page keeps one junction, and Undo doesn't outlast a reload, so this asks before losing work.
action switch_to(other: Junction) {
  queue if running

  has_work = workspace.movements.size > 0 and workspace.junction != example()
  if has_work {
    detail = "This page keeps one junction at a time. To keep this one, download it first."
    if not await dialog.confirm("Replace this junction?", detail: detail, accept: "Replace") {
      return
    }
  }

  workspace.replace_with(other)
  navigation.go_to(if other.movements.size == 0 { :movements } else { :stages })
}

action open_file(file: File) {
  queue if running

  text = await Files.read_text(file) else return toasts.show("That file isn't text.", kind: :error)
  opened = json.decode<Junction>(text) catch error {
    return toasts.show("That file isn't a junction from this page ({error}).", kind: :error)
  }

  if opened.repeated_label() is some(label) {
    reason = "it has two movements called {label}"
    return toasts.show("That file wasn't opened, because {reason}.", kind: :error)
  }

  switch_to(opened)
}

fn download() {
  words = workspace.junction.name.replace("/", " ").words().list()
  name = if words.is_empty() { "junction" } else { words.join("-") }
  Files.download(File([json.encode(workspace.junction)], "{name}.json"))
}
