// Paper can't be scrolled or hovered over, so whatever a printout cuts off is lost to its reader.
import test_tabs { BrowserTab, css }
import ./navigation { Screen }
import ./pages { largest, largest_stretched, open_with, small }
import ./rules/movement { Movement }

with test_tabs

const long_name = "Wien 22, Wagramer Straße / Erzherzog-Karl-Straße / Kagraner Platz, Variante B"

const parts: List<Text> = [
  ".titles > *", ".data-table", "th", "td", "td input", ".tag", ".stage", ".slots > *", ".times",
]

// This is the room between the margins of an upright A4 sheet, in pixels.
fn print(tab: BrowserTab) {
  tab.resize(718, 1047)
  tab.set_printing(true)
}

test "a printout has the junction's whole name" {
  var junction = small()
  junction.name = long_name
  tab = open_with(junction)
  print(tab)
  expect not tab.overflows_horizontally(css(".titles > *"))
  expect tab.has_text(css(".titles"), long_name)
}

test "a name that's still being typed is taken and printed" {
  tab = open_with(small())
  tab.type("Junction name", "Hauptplatz")
  print(tab)
  expect tab.has_text(css(".titles"), "Hauptplatz")
}

test "no label or figure is cut off or printed over another, with everything at its limit" {
  set_time_limit(240s)
  var junction = each(largest(), largest_stretched())
  junction.name = "W".repeat(80)
  for movement in junction.listed() {
    // One movement takes all the spare green, which leaves the other stages at their narrowest.
    demand = if movement.id == 1 { 20_000 } else { 0 }
    junction.put_movement(Movement { ..movement, label: "KFZW{movement.id}", demand })
  }

  tab = open_with(junction)
  var too_wide = List<Text>()
  for screen in Screen.all {
    tab.click(screen.title)
    print(tab)
    for part in parts {
      if tab.count(css(part)) > 0 and tab.overflows_horizontally(css(part)) {
        too_wide.push("{screen.name}: {part}")
      }
    }

    tab.set_printing(false)
  }

  expect too_wide == []
}
