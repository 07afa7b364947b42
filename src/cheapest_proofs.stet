// Why the table in cheapest.stet finds a set that no other beats.
part of cheapest

// The best set that spans a width either has the last plank, or is the best without it.
spec fn best(top: Top, planks: [Plank], width: Int) -> List<Plank>? {
  claim if result is some(set) {
    matching.span(top, set) >= width and every plank in set { planks.has(plank) }
  }

  plank = planks.last() else return if width <= 0 { some([]) } else { none }
  earlier = planks[..planks.size - 1]
  without = best(top, earlier, width)
  others = best(top, earlier, max(width - matching.kept_width(top, plank), 0)) else return without
  if without is some(set) and is_leaner(set, [plank] + others) { return without }
  some([plank] + others)
}

spec fn is_row(top: Top, planks: [Plank], row: Row) -> Bool {
  row.size == top.size.width.sixteenths + 1
    and every width in 0..row.size { is_cost_of(row[width], best(top, planks, width)) }
}

spec fn is_cost_of(entry: Cost?, found: List<Plank>?) -> Bool {
  set = found else return entry is none
  entry is some(cost)
    and cost.cents == tally.cents(set)
    and cost.wood == tally.wood_in(set)
    and cost.count == set.size
}

// They're all usable, and their numbers go down.
spec fn are_lined_up(top: Top, planks: [Plank]) -> Bool {
  (every plank in planks { matching.is_usable(top, plank) }) and every later in 0..planks.size {
    every earlier in 0..later { planks[earlier].number > planks[later].number }
  }
}

proof fn best_is_a_choice(top: Top, planks: [Plank], width: Int) {
  require are_lined_up(top, planks)
  claim if best(top, planks, width) is some(set) {
    set.all_distinct(plank => plank.number)
      and matching.span(top, set) <= matching.span(top, planks)
  }

  if planks.last() is some(plank) {
    earlier = planks[..planks.size - 1]
    best_is_a_choice(top, earlier, width)
    best_is_a_choice(top, earlier, max(width - matching.kept_width(top, plank), 0))
  }
}

proof fn best_is_unbeaten(top: Top, planks: [Plank], width: Int, other: [Plank]) {
  require are_lined_up(top, planks)
  require other.all_distinct(plank => plank.number) and every plank in other { planks.has(plank) }
  require matching.span(top, other) >= width
  claim best(top, planks, width) is some(set) and not beats(other, set)

  if planks.last() is some(plank) {
    earlier = planks[..planks.size - 1]
    if other.find(plank) is some(at) {
      left = max(width - matching.kept_width(top, plank), 0)
      best_is_unbeaten(top, earlier, left, other.without(at))
      if best(top, earlier, left) is some(others) { shared_plank_is_ignored(other, at, others) }
    } else {
      best_is_unbeaten(top, earlier, width, other)
    }
  }
}

proof fn shared_plank_is_ignored(set: [Plank], at: Int, other: [Plank]) {
  require 0 <= at < set.size
  require not other.has(set[at])
  claim if beats(set, [set[at]] + other) { beats(set.without(at), other) }

  prove tally.cents(set.without(at)) + tally.cents([set[at]]) == tally.cents(set)
  prove tally.wood_in(set.without(at)) + tally.wood_in([set[at]]) == tally.wood_in(set)
  prove every plank in set { plank == set[at] or set.without(at).has(plank) }
}

proof fn best_is_cheapest(top: Top, offered: [Plank], planks: [Plank]) {
  require every plank in planks { offered.has(plank) }
  require every plank in offered {
    if matching.is_usable(top, plank) { planks.has(plank) }
  }

  spec width = top.size.width.sixteenths
  claim if are_lined_up(top, planks) {
    (best(top, planks, width) is none) == (matching.span(top, planks) < width)
  }

  claim if are_lined_up(top, planks) and best(top, planks, width) is some(set) {
    is_cheapest(top, offered, set)
  }

  if are_lined_up(top, planks) {
    best_is_a_choice(top, planks, width)
    if matching.span(top, planks) >= width { best_is_unbeaten(top, planks, width, planks) }
    prove every other: List<Plank> {
      if is_choice(top, offered, other) {
        best(top, planks, width) is some(set) and not beats(other, set)
      }
    } by {
      best_is_unbeaten(top, planks, width, other)
    }
  }
}

proof fn order_is_ignored(top: Top, offered: [Plank], set: [Plank], listed: [Plank]) {
  require is_permutation(listed, set)
  claim if is_cheapest(top, offered, set) { is_cheapest(top, offered, listed) }

  prove tally.cents(listed) == tally.cents(set) and tally.wood_in(listed) == tally.wood_in(set)
  prove every other: List<Plank> {
    if beats(other, listed) { beats(other, set) }
  }
}

pub proof fn choice_is_within_reach(top: Top, offered: [Plank], set: [Plank]) {
  require every plank in set { offered.has(plank) and matching.is_usable(top, plank) }
  require set.all_distinct(plank => plank.number)
  claim matching.span(top, set) <= matching.reach(top, offered)

  if offered.last() is some(plank) {
    earlier = offered[..offered.size - 1]
    if set.find(plank) is some(at) {
      choice_is_within_reach(top, earlier, set.without(at))
    } else {
      choice_is_within_reach(top, earlier, set)
    }
  }
}
