import test_tabs { css, open_tab }
import ../pages { enter, messages, open_file, open_with, reopen_with, saved, small, store }
import ../rules/movement { Label, Movement }

with test_tabs

test "work is replaced only after a yes, and can still be undone" {
  tab = open_with(small())
  for (answer, name) in [("Cancel", "Test"), ("Replace", "Lindengürtel / Mühlgasse")] {
    tab.click("New")
    tab.click("Example junction")
    tab.click(answer)
    expect tab.value("Junction name") == name
  }

  tab.click("Undo")
  expect tab.value("Junction name") == "Test"
}

test "a download has the whole junction" {
  tab = open_tab("/")
  tab.click("Download")
  file = tab.downloads()[0]
  expect file.name == "Lindengürtel-Mühlgasse.json"
  expect json.decode<Junction>(file.body) == example()
}

test "a name is trimmed, and its words name the download" {
  (typed, name, file) =
    each(("  Ring / Süd ", "Ring / Süd", "Ring-Süd.json"), (" ", "", "junction.json"))
  tab = open_tab("/")
  enter(tab, "Junction name", typed)
  expect tab.value("Junction name") == name and saved(tab)?.name == name
  tab.click("Download")
  expect tab.downloads()[0].name == file
}

test "a junction's file opens, but a damaged one changes nothing" {
  tab = open_tab("/")
  text = json.encode(small())
  open_file(tab, text.replace("[[1,2],6]", "[[1,2],-6]"))
  expect tab.has_text(css(".toast"), "That file isn't a junction") and tab.is_disabled("Undo")
  open_file(tab, text)
  expect tab.texts(css(".slots b")) == ["A 20", "B 10", "C 10"]
}

test "a file that isn't text changes nothing" {
  tab = open_tab("/")
  shown = tab.texts(css("main"))
  open_file(tab, [0xff, 0xfe, 0x7b, 0x00])
  expect messages(tab) == ["That file isn't text."]
  expect tab.texts(css("main")) == shown and saved(tab) is none and tab.is_disabled("Undo")
}

test "the page says so if what was saved can't be read" {
  expect reopen_with("[1").has_text(css(".alert"), "can't be read")
}

test "a file with two movements of one label is refused, and leaves the junction and Undo alone" {
  tab = open_tab("/")
  tab.click("Download")
  text = tab.downloads()[0].body.utf8_lossy().replace(`"K2"`, `"K1"`)
  tab.click("Remove stage B")
  before = saved(tab)
  open_file(tab, text)
  expect messages(tab) == ["That file wasn't opened, because it has two movements called K1."]
  expect saved(tab) == before and tab.count(css("dialog")) == 0
  tab.click("Undo")
  expect saved(tab) == example() and tab.is_disabled("Undo")
}

test "a junction with two movements of one label still comes back if the browser has saved it" {
  tab = reopen_with(json.encode(small()).replace(`"K2"`, `"K1"`))
  expect tab.texts(css(".tray .tag")) == ["K1", "K1", "F3"] and tab.count(css(".chart")) == 1
}

test "a file is refused for just the labels that the form refuses" {
  set_time_limit(240s)
  var junction = small(), refused = List<Label>()
  junction.put_movement(Movement { ..junction.movements[1], label: "Süd" })
  labels: List<Label> = ["Süd", "SÜD", " süd ", "Su\u{308}d", "Sud", "Süd2", "k2", "K 2", "f3"]
  tab = open_with(junction)
  for label in labels {
    store(tab, junction)
    tab.click("1 · Movements")
    tab.click("Edit F3")
    tab.type("Label", label)
    tab.click("Save")
    if tab.count(css("dialog")) > 0 {
      refused.push(label)
      tab.click("Cancel")
    }

    var edited = copy junction
    edited.put_movement(Movement { ..junction.movements[3], label })
    store(tab, example())
    open_file(tab, json.encode(edited))
    expect saved(tab) == (if refused.has(label) { example() } else { edited })
    expect messages(tab).size == (if refused.has(label) { 1 } else { 0 })
    if refused.has(label) { tab.click("Dismiss") }
  }

  expect refused == ["Süd", "SÜD", " süd ", "Su\u{308}d", "k2"]
}
