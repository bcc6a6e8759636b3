// These paste blocks into the matrix. ../rules/pasting.tests has how a block's text is read.
import random
import test_tabs { css, wait }
import ../pages { enter, flagged, green_times, messages, open_with, small, time_refusal }
import ../rules/helpers { car }
import ../rules/junction { ClearingTime, Junction }
import ../rules/movement { Movement }
import ./matrix_typing {
  Cell, at_first, expect_matrix, labels, open_example, open_matrix, rows, text_of,
}

with test_tabs

// Blocks that are taken

test "a whole matrix is pasted from a spreadsheet as one step" {
  tab = open_matrix()
  tab.paste("K1 to K1", "X\t\t11\n\tX\t0\n13\t14\tX\n")
  expect rows(tab) == ["x,,11", ",x,0", "13,14,x"]
  tab.click("Undo")
  expect rows(tab) == at_first
}

test "a cell keeps its direction where the labels aren't in the order they were entered" {
  var junction = small()
  junction.put_movement(Movement { ..car(1), label: "K9" })
  tab = open_with(junction)
  tab.click("2 · Clearing times")
  tab.paste("K2 to K9", "\u{a0}11\t12\r\nX\t１３\r\n")
  enter(tab, "F3 to K2", "14")
  expect ["K2 to K9", "K2 to F3", "K9 to K2", "K9 to F3", "F3 to K2", "F3 to K9"].map(
    cell => tab.value(cell)
  ) == ["11", "12", "6", "13", "14", "9"]
  tab.click("3 · Stages and cycle")
  expect tab.texts(css(".changeover strong")) == ["6 s", "12 s", "9 s"]
}

test "a lone value is pasted as if it were typed, and a copied cell at once" {
  tab = open_matrix()
  tab.paste("K1 to K2", "14,5")
  tab.press("enter")
  expect messages(tab) == [time_refusal("K1 to K2", "14,5")] and rows(tab) == at_first
  tab.paste("K1 to K2", "15\r\n")
  expect rows(tab) == ["x,15,4", "3,x,5", "9,7,x"] and tab.is_enabled("Undo")
}

const at_k1_k5: List<Text> = ["K1 to K5", "K1 to K6", "K2 to K5", "K2 to K6"]

test "empty lines after a block with tabs clear nothing, and needn't fit" {
  tab = open_example()
  tab.paste("K1 to K5", "7\t7\n\n")
  expect at_k1_k5.map(cell => tab.value(cell)) == ["7", "7", "6", "4"]
  tab.paste("F4 to K4", "7\t7\r\n\r\n\r\n")
  expect tab.value("F4 to K4") == "7" and tab.value("F4 to K5") == "7" and messages(tab).is_empty()
}

test "a line of just tabs clears its times, and so does an empty line in a single column" {
  tab = open_example()
  tab.paste("K1 to K5", "7\t7\n\t\n")
  expect at_k1_k5.map(cell => tab.value(cell)) == ["7", "7", "", ""]
  for cell in at_k1_k5[2..] { expect tab.attribute(cell, "placeholder") == "?" }
  expect tab.count(css(".missing")) == 2
  tab.click("Undo")
  tab.paste("K1 to K5", "7\n\n")
  expect at_k1_k5.map(cell => tab.value(cell)) == ["7", "6", "", "4"]
}

// Blocks that are refused

test "a block that's too large or has a bad entry changes nothing" {
  tab = open_matrix()
  tab.paste("K1 to K2", "1\t2\t3")
  expect tab.is_visible("Nothing was pasted, because the block runs past the edge of the matrix.")
  tab.paste("K1 to K2", "1\t4,5")
  expect tab.is_visible("{time_refusal("K1 to F3", "4,5")} Nothing was pasted.")
  expect rows(tab) == at_first
}

test "a refused block's message names the bad entry's cell, and stays" {
  tab = open_example()
  tab.paste("F1 to K1", "13\t10\n\t\n4,5\t12\n")
  wait(10s)
  expect messages(tab) == ["{time_refusal("F3 to K1", "4,5")} Nothing was pasted."]
  expect tab.value("F1 to K1") == "12" and tab.is_disabled("Undo")
}

// Returns what's wrong with the first entry of a block that can't go in, reading row by row.
fn block_refusal(block: [List<Text>], top: Int, left: Int) -> Text? {
  for down, row in block {
    for across, entry in row {
      (line, column) = (top + down, left + across)
      if max(line, column) >= labels.size {
        return "Nothing was pasted, because the block runs past the edge of the matrix."
      }

      if line != column and entry is not ("" | "8") {
        return "{time_refusal("{labels[line]} to {labels[column]}", entry)} Nothing was pasted."
      }
    }
  }

  none
}

test "every refused block has a message that says where, and stays until it's dismissed" {
  set_time_limit(240s)
  tab = open_matrix()
  entries: List<Text> = ["", "8", "8", "4,5", "61", "ask the tram company about this one"]
  var chance = random.new(3), refusals = List<Text>()
  while refusals.size < 25 {
    (top, left, width) = (chance.below(3), chance.below(2), 2 + chance.below(2))
    block = List.filled_by(
      1 + chance.below(3),
      _ => List.filled_by(width, _ => entries[chance.below(entries.size)]),
    )
    refusals.push(block_refusal(block, top, left) else continue)
    tab.paste("{labels[top]} to {labels[left]}", block.map(row => row.join("\t") + "\n").join(""))
    wait(10s)
    expect messages(tab) == refusals
    expect_matrix(tab, small())
  }

  expect tab.is_disabled("Undo")
}

// Pasting partway through an entry

test "a block that's pasted over a half-typed time replaces it" {
  tab = open_matrix()
  tab.type("K1 to K2", "7")
  tab.paste("K1 to K2", "20\t21")
  expect rows(tab)[0] == "x,20,21"
  tab.press("enter")
  expect rows(tab)[0] == "x,20,21"
}

test "a block puts back the time that was half typed over or deleted" {
  set_time_limit(240s)
  (key, block) = each(("1", "12\t9\t12\r\n"), ("1", "12\r\n"), ("delete", "12\t9\t12\r\n"))
  tab = open_example()
  tab.click("F1 to K1")
  tab.press(key)
  tab.paste("F1 to K1", block)
  expect tab.value("F1 to K1") == "12"
  tab.press("tab")
  expect tab.value("F1 to K1") == "12"
  tab.reload()
  tab.click("2 · Clearing times")
  expect tab.value("F1 to K1") == "12"
  tab.click("3 · Stages and cycle")
  expect green_times(tab, "F1") == "61–78"
  expect green_times(tab, "K1") == "0–27"
}

test "a pasted blank replaces a half-typed time, and Undo doesn't bring such a time back" {
  tab = open_example()
  tab.type("K1 to K2", "5")
  tab.paste("K1 to K2", "\t\r\n")
  expect tab.value("K1 to K2") == "" and flagged(tab).is_empty()
  tab.type("F1 to K1", "1")
  tab.paste("F1 to K1", "13\t9\t12\r\n")
  expect tab.value("F1 to K1") == "13"
  tab.click("Undo")
  expect tab.value("F1 to K1") == "12" and tab.is_disabled("Undo")
}

// What a cell holds as a block is pasted at it, and what the block has for that cell.
type Unfinished = untouched | deleted | other_time | bad_time
type Pasted = time_in_force | new_time | blank

test "a block that's taken is all that changes, and is one step, whatever was being typed" {
  set_time_limit(240s)
  unfinished = each(Unfinished.all)
  tab = open_matrix()
  var junction = small(), history = List<Junction>()
  var chance = random.new(4)

  // Each cell keeps a time, loses it, stays blank and gets another.
  for corner in Cell.all {
    for pasted in [Pasted.time_in_force, :blank, :time_in_force, :new_time] {
      match unfinished {
        :untouched => tab.click(corner.label)
        :deleted => tab.type(corner.label, "")
        :other_time => tab.type(corner.label, "{31 + chance.below(30)}")
        :bad_time => tab.type(corner.label, "4,5")
      }

      before = copy junction
      last_line = corner.ending + chance.below(4 - corner.ending)
      last_column = corner.starting + chance.below(4 - corner.starting)
      var text = ""
      for ending in corner.ending..=last_line {
        for starting in corner.starting..=last_column {
          is_corner = (ending, starting) == (corner.ending, corner.starting)
          time: ClearingTime? = match if is_corner { pasted } else { Pasted.all[chance.below(3)] } {
            :time_in_force => before.clearing(ending, starting)
            :new_time => chance.below(31)
            :blank => none
          }

          if ending != starting { junction.set_clearing(ending, starting, time) }
          text.add(text_of(time) + if starting == last_column { "\r\n" } else { "\t" })
        }
      }

      tab.paste(corner.label, text)
      expect_matrix(tab, junction)
      tab.press("tab")
      expect_matrix(tab, junction)
      if junction != before { history.push(before) }
    }
  }

  expect messages(tab).is_empty()
  for earlier in reverse history {
    tab.click("Undo")
    expect_matrix(tab, earlier)
  }

  expect tab.is_disabled("Undo")
}

test "a block that's refused still ends the entry that was being typed" {
  tab = open_matrix()
  var junction = small()
  junction.set_clearing(1, 2, 7)
  for typed in ["7", "7,5"] {
    tab.type("K1 to K2", typed)
    tab.paste("K1 to K2", "8\tx\n")
    expect_matrix(tab, junction)
  }

  refused = "{time_refusal("K1 to F3", "x")} Nothing was pasted."
  expect messages(tab) == [refused, refused, time_refusal("K1 to K2", "7,5")]
}
