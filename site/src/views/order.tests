import random
import test_tabs { BrowserTab, css }
import ../pages { flagged, green_times, open_with, small, store, toggle }
import ../rules/helpers { car, crossing, junction_of, with_shared_crossing }
import ../rules/movement { Movement }
import ../rules/random_junctions { random_with_shared_crossing }

with test_tabs

fn warnings(tab: BrowserTab) -> List<Text> { tab.texts(css(".order-advice .warning")) }

test "a better order is offered, but not while there's a clash" {
  tab = open_with(small())
  advice = css(".order-advice span")
  expect tab.texts(advice) == ["This order loses 20 s in changeovers. A → C → B would lose 14 s."]
  tab.click("Use that order")
  expect tab.texts(css(".slots > *")) == ["A 24", "4", "C 10", "7", "B 12", "3"]
  expect tab.texts(advice) == ["This order loses 14 s in changeovers, and no other loses less."]
  toggle(tab, "K2", "A")
  expect tab.texts(advice).is_empty()
}

test "an order that would lose the chart is offered with a warning" {
  tab = open_with(with_shared_crossing(70))
  expect tab.count(css(".chart")) == 1
  expect tab.is_visible("This order loses 22 s in changeovers. A → C → B → D would lose 20 s.")
  expect warnings(tab) == ["That order needs 86 s, so it doesn't fit a cycle of 70 s."]
  tab.click("Use that order")
  expect tab.count(css(".chart")) == 0 and tab.is_visible("Lengthen the cycle to 86 s")
}

test "an order that would raise the highest load is offered with a warning" {
  tab = open_with(with_shared_crossing(90))
  expect tab.has_text(css(".verdict"), "The highest load is 59%")
  expect warnings(tab) == ["That order would raise the highest load to 100%, from 59%."]
  tab.click("Use that order")
  expect tab.texts(css(".verdict")) == ["All demand is met. The highest load is 100%, on K3, K4."]
}

test "what's said of an order follows the cycle, and using it keeps that cycle" {
  tab = open_with(with_shared_crossing(70))
  tab.type("Cycle slider", "86")
  expect warnings(tab) == ["That order would raise the highest load to 120%, from 60%."]
  tab.click("Use that order")
  expect tab.texts(css(".slots b")) == ["A 25", "C 8", "B 25", "D 8"]
}

test "an order that would cut a head start short is offered with no warning of that" {
  var junction = junction_of([[1, 4], [2], [3]], [])
  for (one, other, there, back) in [
    (1, 2, 8, 6), (1, 3, 6, 8), (4, 2, 4, 7), (4, 3, 5, 4), (2, 3, 4, 4),
  ] {
    junction.set_clearing(one, other, there)
    junction.set_clearing(other, one, back)
  }

  junction.put_movement(Movement { ..car(1, 200, 8), heading: :ahead_right })
  junction.put_movement(Movement { ..car(2, 200, 8), arm: :west })
  junction.put_movement(Movement { ..car(3, 200, 8), arm: :south })
  junction.put_movement(Movement { ..crossing(4, :west), head_start: 3 })
  junction.cycle = 60
  tab = open_with(junction)
  expect green_times(tab, "F1") == "57–14"
  expect tab.is_visible("This order loses 20 s in changeovers. A → C → B would lose 17 s.")
  expect tab.texts(css(".outlook")) == ["With that order, the highest load would be 48%."]
  expect warnings(tab).is_empty()
    and flagged(tab) == ["No clashes, and every movement has a stage."]
  tab.click("Use that order")
  expect green_times(tab, "F1") == "0–15"
  expect flagged(tab) == [
    "Head start cut short, since the changeover has no room for it: F1 gets 0 of its 3 s before stage A.",
  ]
}

// This is what the page shows: a chart and its highest load, or else the cycle length it needs.
type Shown = load(Int) | needs(Int)

fn shown(tab: BrowserTab) -> Shown {
  loads = tab.texts(css(".load b")).filter_map(it => it.replace("%", "").to_int())
  if loads.max() is some(highest) { return :load(highest) }
  reason = tab.texts(css(".empty p"))[0]
  :needs(reason.words().list().filter_map(it => it.to_int())[0])
}

test "what's said beside an offer is what using it gives, and is a warning just if that's worse" {
  set_time_limit(240s)
  tab = open_with(with_shared_crossing(90))
  var chance = random.new(1), kinds = Set<Text>()
  for _ in 0..40 {
    junction = random_with_shared_crossing(edit chance)
    store(tab, junction)
    if not tab.is_visible("Use that order") { continue }
    (before, said, warned) = (shown(tab), tab.texts(css(".outlook")), warnings(tab))
    tab.click("Use that order")
    (kind, is_worse) = match (before, shown(tab)) {
      (:load(was), :load(now)) if now > was => ("higher", true)
      (:load(was), :load(now)) => (if now < was { "lower" } else { "level" }, false)
      (:load(_), :needs(_)) => ("lost", true)
      (:needs(_), :load(_)) => ("gained", false)
      (:needs(_), :needs(_)) => ("still none", false)
    }

    expected = match (before, shown(tab)) {
      (_, :needs(seconds)) =>
        "That order needs {seconds} s, so it doesn't fit a cycle of {junction.cycle} s."
      (:load(was), :load(now)) if is_worse =>
        "That order would raise the highest load to {now}%, from {was}%."
      (_, :load(now)) => "With that order, the highest load would be {now}%."
    }

    expect said == [expected] and warned.size == (if is_worse { 1 } else { 0 })
    kinds.add(kind)
  }

  expect kinds == Set.of<Text>(["higher", "lower", "level", "lost", "gained", "still none"])
}
