// These tests type generated entries into the page, and compare it with a plain model. Whatever is
// typed and however it's ended, the fields show what's in force, and each refusal has its message.
import random
import test_tabs { BrowserTab, css, wait }
import ./navigation { Screen }
import ./pages { cycle_refusal, messages, open_with, saved, small, time_refusal }
import ./rules/junction { ClearingTime, Junction }

with test_tabs

const sessions = 5

// Each of the small junction's cells is at the matrix's edge for some key.
table Cell | label: Str | ending: Int | starting: Int {
  k1_k2    | "K1 to K2" | 1           | 2
  k1_f3    | "K1 to F3" | 1           | 3
  k2_k1    | "K2 to K1" | 2           | 1
  k2_f3    | "K2 to F3" | 2           | 3
  f3_k1    | "F3 to K1" | 3           | 1
  f3_k2    | "F3 to K2" | 3           | 2
}

type Spelling = plain | padded | with_comma | with_point | with_unit | blank
type Ending = enter | up | down | left | right | home | end | tab | click | screen | print
data Entry { seconds: Int, spelling: Spelling, ending: Ending }

fn Entry.text(self) -> Text {
  match @spelling {
    :plain => "{@seconds}"
    :padded => " {@seconds.zero_pad(4)} "
    :with_comma => "{@seconds},5"
    :with_point => "{@seconds}.0"
    :with_unit => "{@seconds} s"
    :blank => ""
  }
}

fn Entry.is_whole(self, from: Int, to: Int) -> Bool {
  @spelling is :plain | :padded and from <= @seconds <= to
}

// Pairs every ending with every spelling, and with the numbers on both sides of each limit. Those
// are shuffled and cut into a few long sessions, since it takes seconds to open a tab in Chromium.
fn each_session(edit chance: random.Rng, from: Int, to: Int) -> List<Entry> {
  var entries = List<Entry>()
  for ending in Ending.all {
    for spelling in Spelling.all {
      entries.push(Entry { seconds: from + chance.below(to - from), spelling, ending })
    }

    for seconds in [from - 1, from, to, to + 1] {
      entries.push(Entry { seconds, spelling: :plain, ending })
    }
  }

  chance.shuffle(edit entries)
  session = each(0..sessions)
  entries[entries.size * session / sessions..entries.size * (session + 1) / sessions]
}

fn Entry.type_into(self, tab: BrowserTab, screen: Screen, field: Str) {
  tab.type(field, @text())
  match @ending {
    :tab => tab.press("tab")
    :click => tab.click(css("h1"))
    :screen => {
      tab.click(Screen.movements.title)
      tab.click(screen.title)
    }
    :print => {
      tab.set_printing(true)
      tab.set_printing(false)
    }
    // Outside the matrix, the other keys only move the caret.
    key => tab.press(if screen == :clearing { key.name } else { "enter" })
  }
}

fn text_of(time: Int?) -> Text { time.map(it => "{it}") else "" }

fn expect_matrix(tab: BrowserTab, junction: Junction) {
  expect saved(tab) == junction
  for cell in Cell.all {
    expect tab.value(cell.label) == text_of(junction.clearing(cell.ending, cell.starting))
  }
}

test "every clearing time is taken or refused with a message" {
  set_time_limit(240s)
  tab = open_with(small())
  tab.click(Screen.clearing.title)
  var junction = small(), history = List<Junction>(), refusals = List<Text>()
  var chance = random.new(1)
  for entry in each_session(edit chance, 0, 60) {
    cell = Cell.all[chance.below(Cell.all.size)]
    entry.type_into(tab, :clearing, cell.label)
    before = copy junction
    if entry.spelling == :blank {
      junction.set_clearing(cell.ending, cell.starting, none)
    } else if entry.is_whole(0, 60) {
      junction.set_clearing(cell.ending, cell.starting, entry.seconds)
    } else {
      refusals.push(time_refusal(cell.label, entry.text().trim()))
    }

    if junction != before { history.push(before) }
    expect_matrix(tab, junction)
    expect messages(tab) == refusals
  }

  for earlier in reverse history {
    tab.click("Undo")
    expect_matrix(tab, earlier)
  }

  expect tab.is_disabled("Undo")
}

test "every cycle length is taken or refused with a message" {
  set_time_limit(240s)
  tab = open_with(small())
  var junction = small(), has_changed = false, refusals = List<Text>()
  var chance = random.new(2)
  for entry in each_session(edit chance, 20, 180) {
    entry.type_into(tab, :stages, "Cycle length")
    if entry.is_whole(20, 180) {
      has_changed = has_changed or entry.seconds != junction.cycle
      junction.cycle = entry.seconds
    } else {
      refusals.push(cycle_refusal(entry.text().trim()))
    }

    expect saved(tab) == junction and tab.value("Cycle length") == "{junction.cycle}"
    expect messages(tab) == refusals and tab.is_enabled("Undo") == has_changed
  }
}

const labels: List<Text> = ["K1", "K2", "F3"]

// Returns what's wrong with the first entry of a block that can't go in, reading row by row.
fn block_refusal(block: [List<Text>], top: Int, left: Int) -> Text? {
  for down, row in block {
    for across, entry in row {
      (line, column) = (top + down, left + across)
      if max(line, column) >= labels.size {
        return "Nothing was pasted, because the block runs past the edge of the matrix."
      }

      if line != column and entry is not ("" | "8") {
        return "{time_refusal("{labels[line]} to {labels[column]}", entry)} Nothing was pasted."
      }
    }
  }

  none
}

test "every refused block has a message that says where, and stays until it's dismissed" {
  set_time_limit(240s)
  tab = open_with(small())
  tab.click(Screen.clearing.title)
  entries: List<Text> = ["", "8", "8", "4,5", "61", "ask the tram company about this one"]
  var chance = random.new(3), refusals = List<Text>()
  while refusals.size < 25 {
    (top, left, width) = (chance.below(3), chance.below(2), 2 + chance.below(2))
    block = List.filled_by(
      1 + chance.below(3),
      _ => List.filled_by(width, _ => entries[chance.below(entries.size)]),
    )
    refusals.push(block_refusal(block, top, left) else continue)
    tab.paste("{labels[top]} to {labels[left]}", block.map(row => row.join("\t") + "\n").join(""))
    wait(10s)
    expect messages(tab) == refusals
    expect_matrix(tab, small())
  }

  expect tab.is_disabled("Undo")
}

// What a cell holds as a block is pasted at it, and what the block has for that cell.
type Unfinished = untouched | deleted | other_time | bad_time
type Pasted = time_in_force | new_time | blank

test "a block that's taken is all that changes, and is one step, whatever was being typed" {
  set_time_limit(240s)
  unfinished = each(Unfinished.all)
  tab = open_with(small())
  tab.click(Screen.clearing.title)
  var junction = small(), history = List<Junction>()
  var chance = random.new(4)

  // Each cell keeps a time, loses it, stays blank and gets another.
  for corner in Cell.all {
    for pasted in [Pasted.time_in_force, :blank, :time_in_force, :new_time] {
      match unfinished {
        :untouched => tab.click(corner.label)
        :deleted => tab.type(corner.label, "")
        :other_time => tab.type(corner.label, "{31 + chance.below(30)}")
        :bad_time => tab.type(corner.label, "4,5")
      }

      before = copy junction
      last_line = corner.ending + chance.below(4 - corner.ending)
      last_column = corner.starting + chance.below(4 - corner.starting)
      var text = ""
      for ending in corner.ending..=last_line {
        for starting in corner.starting..=last_column {
          is_corner = (ending, starting) == (corner.ending, corner.starting)
          time: ClearingTime? = match if is_corner { pasted } else { Pasted.all[chance.below(3)] } {
            :time_in_force => before.clearing(ending, starting)
            :new_time => chance.below(31)
            :blank => none
          }

          if ending != starting { junction.set_clearing(ending, starting, time) }
          text.add(text_of(time) + if starting == last_column { "\r\n" } else { "\t" })
        }
      }

      tab.paste(corner.label, text)
      expect_matrix(tab, junction)
      tab.press("tab")
      expect_matrix(tab, junction)
      if junction != before { history.push(before) }
    }
  }

  expect messages(tab).is_empty()
  for earlier in reverse history {
    tab.click("Undo")
    expect_matrix(tab, earlier)
  }

  expect tab.is_disabled("Undo")
}

test "a block that's refused still ends the entry that was being typed" {
  tab = open_with(small())
  tab.click(Screen.clearing.title)
  var junction = small()
  junction.set_clearing(1, 2, 7)
  for typed in ["7", "7,5"] {
    tab.type("K1 to K2", typed)
    tab.paste("K1 to K2", "8\tx\n")
    expect_matrix(tab, junction)
  }

  refused = "{time_refusal("K1 to F3", "x")} Nothing was pasted."
  expect messages(tab) == [refused, refused, time_refusal("K1 to K2", "7,5")]
}
