// Paper can't be scrolled or hovered over, so whatever a printout cuts off is lost to its reader.
import test_tabs { BrowserTab, css }
import ./pages { open_with, small }
import ./rules/junction { Junction }

with test_tabs

const long_name = "Wien 22, Wagramer Straße / Erzherzog-Karl-Straße / Kagraner Platz, Variante B"

// This is the room between the margins of an upright A4 sheet, in pixels.
fn print(tab: BrowserTab) {
  tab.resize(718, 1047)
  tab.set_printing(true)
}

test "a printout has the junction's whole name" {
  var junction = small()
  junction.name = long_name
  tab = open_with(junction)
  print(tab)
  expect not tab.overflows_horizontally(css(".titles > *"))
  expect tab.has_text(css(".titles"), long_name)
}
