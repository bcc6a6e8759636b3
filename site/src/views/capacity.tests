import test_tabs { BrowserTab, css, open_tab }
import ../pages { open_with, small, store, toggle }
import ../rules/example { example }
import ../rules/helpers { car, with_wide_crossings }
import ../rules/movement { Movement }

with test_tabs

pub fn rows(tab: BrowserTab) -> List<Text> {
  tab.texts(css(".reserves td:has(span)")).chunks(6).map(cells => cells.join(" "))
}

test "the table has the figures that were worked out by hand" {
  tab = open_with(small())
  expect rows(tab) == ["K1 20 480 600 120 80%", "K2 10 240 300 60 80%", "F3 10 60 300 240 20%"]
  expect tab.texts(css(".verdict")) == ["All demand is met. The highest load is 80%, on K1, K2."]
  toggle(tab, "F3", "A")
  expect rows(tab).is_empty()
}

test "an overload and an unserved crossing are both short of capacity" {
  tab = open_with(small())
  tab.type("Cycle slider", "45")
  expect rows(tab)[0] == "K1 10 480 400 -80 120%"
  expect tab.texts(css(".verdict")) == ["Demand is more than capacity for K1, K2."]
  tab.click("Remove stage C")
  expect rows(tab)[2] == "F3 0 60 0 -60 unserved"
  expect tab.texts(css(".verdict")) == ["F3 is unserved. The highest load is 50%, on K1, K2."]
}

test "demand that just fills the capacity is met, and one vehicle more is marked in red" {
  var junction = small()
  junction.put_movement(car(1, demand: 600))
  junction.put_movement(car(2, demand: 300))
  tab = open_with(junction)
  expect tab.texts(css(".verdict")) == ["All demand is met. The highest load is 100%, on K1, K2."]
  expect tab.count(css(".verdict.danger, .reserves .danger")) == 0
  junction.put_movement(car(1, demand: 601))
  expect open_with(junction).texts(css(".verdict.danger, .reserves .danger"))
    == ["Demand is more than capacity for K1.", "-1"]
}

// At 56 seconds K1 has 17, which is a load of 88%. At 57 it has 18, and K2 has 9.
test "the plot marks this cycle, and offers the shortest comfortable one" {
  tab = open_with(small())
  expect tab.attribute(css(".curve circle"), "cx")
    == tab.attribute(css(".curve text", text: "60 s"), "x")

  // A 40-second cycle has a load of 214%, so the plot goes up to 250%, and 80% is 57 of its 178.
  expect tab.attribute(css(".curve circle"), "cy")?.to_float()?.to_fixed(1) == "133.0"
  tab.click("Use 57 s")
  expect tab.texts(css(".load")) == ["85%", "85%", "19%"] and tab.is_disabled("Use 57 s")
}

// K1 and K2 share 144 of 174 seconds as 124 and 20, or 150 of 180 as 129 and 21. Both reach 117%.
test "a junction that no cycle can relieve says so" {
  var junction = small()
  junction.put_movement(car(1, demand: 1500))
  expect open_with(junction)
    .has_text(css(".curve p"), "No draft keeps loads within 85%. The best reaches 117%")
}

test "the curve runs from the shortest cycle to the longest, through this one's mark" {
  tab = open_with(small())
  points = tab.attribute(css("polyline"), "points") else ""
  mark = ["cx", "cy"].map(name => tab.attribute(css(".curve circle"), name) else "").join(",")
  expect points.words().list().size == 141 and points.words().list()[20] == mark
}

test "a load is marked as tight above 85%, and as over above 100%" {
  tab = open_with(small())
  for (cycle, tight, over) in [("57", 0, 0), ("48", 2, 2), ("52", 2, 0)] {
    tab.type("Cycle slider", cycle)
    expect tab.count(css(".load.tight")) == tight and tab.count(css(".load.over")) == over
  }
}

// Stage B's seconds serve both crossings' minimums, but the cars need them in A and C.
test "no overload is reported if another split of the cycle serves everyone" {
  tab = open_with(with_wide_crossings([[1, 5], [5, 6], [6, 2]], 660))
  expect tab.texts(css(".slots b")) == ["A 35", "B 5", "C 35"]
  expect tab.texts(css(".verdict")) == ["All demand is met. The highest load is 95%, on K1, K2."]
}

test "the example keeps its greens" {
  tab = open_tab("/")
  expect tab.texts(css(".slots b")) == ["A 27", "B 5", "C 8", "D 17"]
  expect tab.has_text(css(".verdict"), "All demand is met. The highest load is 77%")
}

test "a crossing with no demand and no stage is named as unserved" {
  var junction = example()
  id = junction.labeled("F1") else panic("the example has it")
  junction.put_movement(Movement { ..junction.movements[id], demand: 0 })
  tab = open_with(junction)
  toggle(tab, "F1", "D")
  expect tab.count(css(".chart")) == 1
  expect tab.texts(css(".verdict")) == ["F1 is unserved. The highest load is 76%, on K2."]
}

fn expect_verdict(tab: BrowserTab, unserved: [Text]) {
  loads = rows(tab).filter_map(row => {
    cells = row.words().list()
    (Text(cells[0]), try cells[5].replace("%", "").to_int())
  })

  highest = loads.map(it => it.1).max() else 0
  named = loads.filter(it => it.1 >= min(highest, 101)).map(it => it.0).join(", ")
  opening = match unserved {
    [] => if highest > 100 { "" } else { "All demand is met. " }
    [one] => "{one} is unserved. "
    else => "{unserved.join(", ")} are unserved. "
  }

  ending = if highest > 100 {
    "Demand is more than capacity for {named}."
  } else {
    "The highest load is {highest}%, on {named}."
  }

  expect tab.texts(css(".verdict")) == [opening + ending]
  expect (tab.count(css(".verdict.danger")) == 1) == (highest > 100 or unserved.size > 0)
}

test "the verdict names whatever has no stage, and agrees with the table about the rest" {
  set_time_limit(240s)
  tab = open_with(small())
  for demands in 0..27 {
    for removed in 0..4 {
      var junction = small(), unserved = List<Text>()
      for at, movement in small().listed() {
        demand: Int = [0, 200, 5000][demands / 3.pow(at) % 3]
        junction.put_movement(Movement { ..movement, demand })
        if at == 0 or (removed & at) == 0 { continue }
        junction.remove_stage(at)
        unserved.push(movement.label)
      }

      store(tab, junction)
      expect_verdict(tab, unserved)
    }
  }
}

test "a phone has one line for each movement, with all of its figures in view" {
  tab = open_tab("/")
  wide = rows(tab)
  tab.resize(each(360, 390, 700), 800)
  for _ in 0..2 {
    expect rows(tab).sorted() == wide.sorted() and tab.bounding_box(css(".reserves")).height < 550.0
    for part in [".reserves", ".reserves td"] { expect not tab.overflows_horizontally(css(part)) }
    tab.click(css(".reserves th button", text: "Load"))
  }
}
