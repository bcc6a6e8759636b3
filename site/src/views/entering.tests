// These make up entries, which matrix_typing.tests and cycle.tests type and hold against a plain
// model. Whatever is typed and however it's ended, the fields show what's in force, and each
// refusal has its message.
import random
import test_tabs { BrowserTab, css }
import ../navigation { Screen }

const sessions = 5

pub type Spelling = plain | padded | with_comma | with_point | with_unit | blank
pub type Ending = enter | up | down | left | right | home | end | tab | click | screen | print
pub data Entry { seconds: Int, spelling: Spelling, ending: Ending }

pub fn Entry.text(self) -> Text {
  match @spelling {
    :plain => "{@seconds}"
    :padded => " {@seconds.zero_pad(4)} "
    :with_comma => "{@seconds},5"
    :with_point => "{@seconds}.0"
    :with_unit => "{@seconds} s"
    :blank => ""
  }
}

pub fn Entry.is_whole(self, from: Int, to: Int) -> Bool {
  @spelling is :plain | :padded and from <= @seconds <= to
}

// Pairs every ending with every spelling, and with the numbers on both sides of each limit. Those
// are shuffled and cut into a few long sessions, since it takes seconds to open a tab in Chromium.
pub fn each_session(edit chance: random.Rng, from: Int, to: Int) -> List<Entry> {
  var entries = List<Entry>()
  for ending in Ending.all {
    for spelling in Spelling.all {
      entries.push(Entry { seconds: from + chance.below(to - from), spelling, ending })
    }

    for seconds in [from - 1, from, to, to + 1] {
      entries.push(Entry { seconds, spelling: :plain, ending })
    }
  }

  chance.shuffle(edit entries)
  session = each(0..sessions)
  entries[entries.size * session / sessions..entries.size * (session + 1) / sessions]
}

pub fn Entry.type_into(self, tab: BrowserTab, screen: Screen, field: Str) {
  tab.type(field, @text())
  match @ending {
    :tab => tab.press("tab")
    :click => tab.click(css("h1"))
    :screen => {
      tab.click(Screen.movements.title)
      tab.click(screen.title)
    }
    :print => {
      tab.set_printing(true)
      tab.set_printing(false)
    }
    // Outside the matrix, the other keys only move the caret.
    key => tab.press(if screen == :clearing { key.name } else { "enter" })
  }
}
