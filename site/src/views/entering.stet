// This is shared by the fields that have no form around them. Give such a field its value as text,
// both in `value` and in `data-in-force`. If it's given a number, a bad entry runs no handler, and
// may go on showing.
import browser
import widgets/toasts

// Ends the entry that's being typed, if there is one. The field keeps the focus, and further typing
// replaces its text. The entry is taken or refused only after the caller's handler has run, so it
// overwrites whatever that sets for the same field, unless it's called off first.
pub action finish() {
  restart if running

  field = document.active_element?.as<HTMLInputElement>() else return

  // The browser reports a change as the focus leaves, and only if something was typed.
  field.blur()
  field.focus()
  await next_draw()
  if field.matches(":focus") { field.select() }
}

// Drops the entry that's being typed, and returns false if there's none.
pub fn call_off() -> Bool {
  field = document.active_element?.as<HTMLInputElement>() else return false
  in_force = field.get_attribute("data-in-force") else return false
  if field.value == in_force { return false }
  field.value = in_force
  true
}

pub fn refusal(entry: Str, field: Str, rule: Str) -> Text {
  "“{entry}” wasn't taken for {field}, because {rule}."
}

// The message stays until it's dismissed, since someone who's copying times may not look up soon.
pub fn refuse(message: Str) {
  toasts.show(message, kind: :error, duration: 0s)
  Window.scroll("toasts", 0, 0)  // The newest is on top.
}

// The browser's own Print leaves the focus where it is, and wouldn't end the entry.
task finish_before_printing {
  window.on_beforeprint(_ => {
    if document.active_element?.matches("[data-in-force]") == true { finish() }
  })
}
