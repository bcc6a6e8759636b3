part of aspects

proof fn seconds_are_listed(greens: [Green], draft: Draft, id: MovementId, second: Int) {
  require 0 <= second < draft.timeline.length
  require every green in greens { is_drawn(green, draft, id) }
  require lists_every_start(greens, draft, id, draft.timeline.length)
  claim draft.is_green(id, second)
    == if greens.is_empty() { draft.is_green(id, 0) } else { greens.any(it => it.has(second)) }

  if greens.is_empty() {
    if draft.is_green(id, second) and not draft.is_green(id, 0) {
      green_is_listed(greens, draft, id, second, 0)
    }

    if draft.is_green(id, 0) and not draft.is_green(id, second) {
      green_is_listed(greens, draft, id, 0, second)
    }
  } else if draft.is_green(id, second) {
    green_is_listed(
      greens,
      draft,
      id,
      second,
      if greens[0].end == draft.timeline.length { 0 } else { greens[0].end },
    )
  }
}

// Going back from a green second toward one that isn't leads to the start of its green.
proof fn green_is_listed(greens: [Green], draft: Draft, id: MovementId, second: Int, unlit: Int) {
  require 0 <= second < draft.timeline.length and draft.is_green(id, second)
  require 0 <= unlit < draft.timeline.length and not draft.is_green(id, unlit)
  require every green in greens { is_drawn(green, draft, id) }
  require lists_every_start(greens, draft, id, draft.timeline.length)
  decreases second - unlit + (if unlit < second { 0 } else { draft.timeline.length })
  claim greens.any(it => it.has(second))

  if not draft.turns_green(id, second) {
    green_is_listed(
      greens,
      draft,
      id,
      if second == 0 { draft.timeline.length - 1 } else { second - 1 },
      unlit,
    )
  }
}

proof fn lasts_its_minimum(green: Green, draft: Draft, id: MovementId) {
  require is_drawn(green, draft, id)

  spec seconds = green.seconds(draft.timeline.length)
  claim if draft.junction.movements.get(id) is some(entered) { seconds >= entered.minimum_green }

  if draft.junction.movements.get(id) is some(entered) and seconds < entered.minimum_green {
    no_green_is_cut_short(draft, id, green.start, seconds)
  }
}

proof fn gap_is_measured(
  draft: Draft,
  ending: MovementId,
  starting: MovementId,
  ended: Green,
  begun: [Green],
  given: Int,
) {
  spec cycle = Int(draft.timeline.length)

  require draft.junction.clearing(ending, starting) is not none and is_drawn(ended, draft, ending)
  require (every green in begun { is_drawn(green, draft, starting) })
    and lists_every_start(begun, draft, starting, cycle)
  require any green in begun { (green.start - ended.end).floor_mod(cycle) == given }
  require every green in begun { (green.start - ended.end).floor_mod(cycle) >= given }

  claim draft.junction.clearing(ending, starting) is some(needed)
    and needed <= given
    and is_measured(Gap { start: ended.end % cycle, needed, given }, draft, ending, starting)

  if begun.first_where(it => (it.start - ended.end).floor_mod(cycle) == given) is some(first) {
    prove given == first.start - ended.end + (if first.start < ended.end { cycle } else { 0 })
    prove ended.end % cycle == if ended.end == cycle { 0 } else { ended.end }
    prove (ended.end % cycle + given) % cycle == first.start
    prove ended.has(ended.end - 1)
    nobody_is_sent_into_traffic(draft, ending, starting, ended.end - 1, first.start)
  }
}
