import random
import test_tabs { BrowserTab, css, open_blank_tab, open_tab }
import ../pages { flagged, messages, saved, small, store }
import ../rules/example { example }
import ../rules/helpers { car }
import ../rules/junction { Junction }
import ./movements { open_movements, rows }

with test_tabs

const label_rule = "Give it a label of 1 to 6 characters."

table NumberField | label: Str               | least: Int | most: Int | rule: Str {
  demand          | "Demand per hour"        | 0          | 20_000    | "A demand is a whole number from 0 to 20000."
  flow            | "Flow per hour of green" | 1          | 20_000    | "A flow is a whole number from 1 to 20000."
  green           | "Minimum green, s"       | 5          | 60        | "A minimum green is 5 to 60 whole seconds."
  head_start      | "Head start, s"          | 0          | 10        | "A head start is 0 to 10 whole seconds."
}

fn fields_of(label: Str) -> List<NumberField> {
  NumberField.all.filter(it => it != :head_start or label.starts_with("F"))
}

fn problems(tab: BrowserTab) -> List<Text> { tab.texts(css("dialog [role=alert]")) }

// Opens the form of one of the example's movements, with nothing saved yet.
fn edit_in_example(label: Str) -> BrowserTab {
  tab = open_tab("/")
  tab.click("1 · Movements")
  tab.click("Edit {label}")
  tab
}

// Adding and editing

test "a new crossing gets the usual values for walking, and is unserved at first" {
  tab = open_movements()
  tab.click("Add a movement")
  tab.type("Mode", "Walking")
  tab.type("Arm crossed", "West")
  tab.type("Demand per hour", "75")
  tab.click("Save")
  expect rows(tab) == [
    "K1 | From the north, ahead | 480 | 1800 | 5 | –",
    "K2 | From the east, right | 240 | 1800 | 5 | –",
    "F1 | Across the west arm | 75 | 4000 | 10 | 0",
    "F3 | Across the north arm | 60 | 1800 | 10 | 0",
  ]
  tab.click("3 · Stages and cycle")
  expect flagged(tab) == ["Unserved crossing, where people never get green: F1 (west arm)."]
}

test "a new movement starts with its mode's first free label and usual values" {
  tab = open_tab("/")
  tab.click("1 · Movements")
  tab.click("Remove K3")
  tab.click("Add a movement")
  shown: List<Text> = ["Label", "Demand per hour", "Flow per hour of green", "Minimum green, s"]
  expect shown.map(it => tab.value(it)) == ["K3", "", "1800", "8"]
  tab.type("Mode", "Tram")
  expect shown.map(it => tab.value(it)) == ["T3", "", "240", "6"]
  tab.type("Mode", "Bicycle")
  expect shown.map(it => tab.value(it)) == ["R2", "", "2000", "6"]
  tab.type("Mode", "Walking")
  expect shown.map(it => tab.value(it)) == ["F5", "", "4000", "10"]
  expect tab.value("Head start, s") == "0"
}

test "a change of mode keeps what was typed" {
  tab = open_movements()
  tab.click("Add a movement")
  tab.type("Label", "Bim")
  tab.type("Flow per hour of green", "120")
  tab.type("Mode", "Tram")
  expect tab.value("Label") == "Bim" and tab.value("Flow per hour of green") == "120"
}

test "an edited movement keeps its stage and its clearing times" {
  tab = open_movements()
  tab.click("Edit K2")
  tab.type("Label", "Ost")
  tab.type("Demand per hour", "480")
  tab.click("Save")
  tab.click("3 · Stages and cycle")
  expect tab.texts(css(".slots > *")) == ["A 15", "6", "B 15", "5", "C 10", "9"]
  expect tab.is_visible("K1 → Ost")
}

test "a crossing can stop at an island" {
  tab = open_movements()
  tab.click("Edit F3")
  tab.type("Part crossed", "the way out")
  tab.click("Save")
  expect rows(tab)[2] == "F3 | Across the north exit | 60 | 1800 | 10 | 0"
  tab.click("Edit F3")
  tab.click("Save")
  expect rows(tab)[2] == "F3 | Across the north exit | 60 | 1800 | 10 | 0"
}

test "saving an untouched form changes nothing" {
  tab = open_movements()
  for label in ["K2", "F3"] {
    tab.click("Edit {label}")
    tab.click("Save")
  }

  expect tab.is_disabled("Undo")
}

test "an English browser takes a demand with a comma between its thousands" {
  tab = open_blank_tab()
  tab.set_language("en")
  tab.visit("/")
  tab.click("1 · Movements")
  tab.click("Edit K1")
  tab.type("Demand per hour", "1,200")
  tab.click("Save")
  expect tab.count(css("dialog")) == 0 and messages(tab).is_empty()
  expect rows(tab)[0] == "K1 | From the north, ahead and right | 1200 | 1800 | 8 | –"
}

test "a head start of 0 or 10 s is taken" {
  tab = edit_in_example("F4")
  expect tab.value("Head start, s") == "0"
  tab.type("Head start, s", "10")
  tab.click("Save")
  expect rows(tab)[13] == "F4 | Across the west arm | 150 | 4000 | 10 | 10"
  tab.click("Edit F4")
  expect tab.value("Head start, s") == "10"
  tab.type("Head start, s", "0")
  tab.click("Save")
  expect saved(tab) == example()
}

test "only a crossing has a head start, and it loses that if it's saved as another mode" {
  set_time_limit(120s)
  tab = edit_in_example("K1")
  expect not tab.has_text(css("dialog"), "Head start, s")
  tab.click("Cancel")
  tab.click("Edit F4")
  tab.type("Head start, s", "3")
  tab.click("Save")
  tab.click("Edit F4")

  // What's left in the hidden field doesn't hold back the form.
  tab.type("Head start, s", each("3", "11"))
  tab.type("Mode", "Bicycle")
  tab.click("Save")
  expect rows(tab).has("F4 | From the west, ahead | 150 | 2000 | 6 | –")
  tab.click("Edit F4")
  tab.type("Mode", "Walking")
  expect tab.value("Head start, s") == "0"
  tab.click("Save")
  expect saved(tab) == example()
}

// Bad labels and numbers

test "a label that's taken or blank isn't saved, and Cancel drops all that was typed" {
  set_time_limit(120s)
  tab = open_movements()
  tab.click("Edit K2")
  tab.type("Label", " k1")
  tab.click("Save")
  expect problems(tab) == ["There's already a movement called K1."]
  tab.type("Label", " ")
  tab.click("Save")
  expect problems(tab) == [label_rule] and saved(tab) == small()
  tab.type("Label", "K9")
  tab.type("Minimum green, s", each("4", "", "ten"))
  tab.click("Save")
  tab.click("Cancel")
  expect tab.is_disabled("Undo")
  tab.click("Edit K2")
  expect tab.value("Label") == "K2" and tab.value("Minimum green, s") == "5"
}

test "a bad field gets its own message until it's typed in again, and nothing is saved" {
  set_time_limit(240s)
  label = each("K1", "F4")
  is_by_key = each(false, true)
  tab = edit_in_example(label)
  var cases: List<(Text, Text, List<Text>)> = [("Label", label_rule, [" "])]
  for field in fields_of(label) {
    past_limits: List<Text> = ["{field.least - 1}", "{field.most + 1}"]
    cases.push((field.label, field.rule, past_limits + ["7,5", "2,5", "2.5", "1.200", "", " "]))
  }

  for (field, rule, texts) in cases {
    good = tab.value(field)
    for text in texts {
      tab.type(field, text)
      expect problems(tab).is_empty()
      if is_by_key { tab.press("enter") } else { tab.click("Save") }
      expect problems(tab) == [rule] and saved(tab) is none
    }

    tab.type(field, good)
  }

  tab.click("Cancel")
  expect tab.is_disabled("Undo")
}

test "the form names each number that it refuses, and no other" {
  set_time_limit(240s)
  (label, kind) = (each("K1", "F3"), each(0..5))
  fields = fields_of(label)
  tab = open_movements()
  tab.click("Edit {label}")
  for mix in 1..2.pow(fields.size) {
    bad = fields.filter(it => (mix & (1 << Int(it))) != 0)
    for field in fields {
      wrong: List<Text> = ["{field.least - 1}", "{field.most + 1}", "7.500", "ten", ""]
      good = if kind % 2 == 0 { field.least } else { field.most }
      tab.type(field.label, if bad.has(field) { wrong[kind] } else { "{good}" })
    }

    for _ in 0..2 { tab.press("enter") }
    expect problems(tab) == bad.map(it => Text(it.rule))
  }

  expect saved(tab) == small()
}

// The browser stops some of these before the form is sent, and lets others through.
const not_numbers: List<Text> = [
  " ",
  "   ",
  "\u{a0}",
  "\u{3000}",
  "\u{200b}",
  "\u{200e} ",
  "",
  "ten",
  "-1",
]

test "whatever mix of fields is bad, the form names just those numbers, or else the label" {
  set_time_limit(240s)
  tab = open_movements()
  tab.click("Edit F3")
  var chance = random.new(5)
  for _ in 0..40 {
    var rules = List<Text>()
    for field in NumberField.all {
      is_bad = chance.below(3) == 0
      tab.type(
        field.label,
        if is_bad { not_numbers[chance.below(not_numbers.size)] } else { " 7 " },
      )
      if is_bad { rules.push(field.rule) }
    }

    tab.type("Label", if rules.is_empty() or chance.below(4) == 0 { " " } else { "F3" })
    if rules.is_empty() { rules.push(label_rule) }
    tab.press("enter")
    expect problems(tab) == rules
  }

  expect saved(tab) == small()
}

// Changes from another tab

test "the form closes for good if another tab removes its movement" {
  tab = open_movements()
  tab.click("Edit K2")
  expect tab.count(css("dialog")) == 1
  other = open_tab("/")
  other.click("1 · Movements")
  other.click("Remove K2")
  other.click("Undo")
  expect tab.count(css("dialog")) == 0
}

test "a form that was left open doesn't put back a minimum green that another tab has raised" {
  tab = open_movements()
  tab.click("Edit K2")
  other = open_tab("/")
  other.click("1 · Movements")
  other.click("Edit K2")
  other.type("Minimum green, s", "20")
  other.click("Save")
  tab.type("Demand per hour", "600")
  tab.click("Save")
  expect rows(other)[1] == "K2 | From the east, right | 240 | 1800 | 20 | –"
}

fn small_with(movement: Movement) -> Junction {
  var junction = small()
  junction.put_movement(movement)
  junction
}

test "a form is saved just if its movement is as it was opened, whatever another tab has done" {
  set_time_limit(240s)
  opened = small().movements[2]
  theirs = each(
    small_with(Movement { ..opened, label: "Ost" }),
    small_with(Movement { ..opened, mode: :tram }),
    small_with(Movement { ..opened, arm: :west }),
    small_with(Movement { ..opened, heading: :left }),
    small_with(Movement { ..opened, span: :exit }),
    small_with(Movement { ..opened, demand: 1 }),
    small_with(Movement { ..opened, flow: 900 }),
    small_with(Movement { ..opened, minimum_green: 20 }),
    small_with(car(1, minimum_green: 20)),
    small_with(car(4)),
    example(),
  )
  tab = open_movements()
  tab.click("Edit K2")
  tab.type("Demand per hour", "600")
  store(tab, theirs)
  tab.click("Save")
  var expected = copy theirs
  is_as_opened = theirs.movements[2] == opened
  if is_as_opened { expected.put_movement(Movement { ..opened, demand: 600 }) }
  expect saved(tab) == expected
  expect tab.has_text(css("body"), "Another tab has changed this movement") == not is_as_opened
  if not is_as_opened { expect tab.value("Demand per hour") == "600" }
}
