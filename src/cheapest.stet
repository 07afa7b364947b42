// Finding the cheapest of all the sets that one log could make for a top. Widths are whole
// sixteenths, and a top has at most 1,536 of them, so a table of every width gives the exact
// answer.
part cheapest_proofs

import ../share/lumber { Plank, Top }
import ../share/matching
import ../share/tally

// What some planks come to. The fields are compared in this order, and the least wood is the least
// waste.
data Cost { cents: Int, wood: Int, count: Int }

fn Cost.plus(self, other: Cost) -> Cost {
  Cost { cents: @cents + other.cents, wood: @wood + other.wood, count: @count + other.count }
}

fn Cost.is_below(self, other: Cost) -> Bool {
  (@cents, @wood, @count) < (other.cents, other.wood, other.count)
}

// For each width up to the top's, the least that it costs to span it with some group of planks, or
// none if they can't.
type Row = List<Cost?>

// A plank's trimmed width, and its cost.
data Piece { width: Int, cost: Cost }

fn piece_of(top: Top, plank: Plank) -> Piece {
  cost = Cost { cents: plank.price.units, wood: tally.volume_of(plank.size), count: 1 }
  Piece { width: matching.trimmed_width(top, plank.size), cost }
}

// The cost of spanning a width with this piece and the row's planks. It's none if that can't be
// done, or if the row's planks do better by themselves.
fn cost_if_taken(row: Row, piece: Piece, width: Int) -> Cost? {
  cost = (try row[max(width - piece.width, 0)]).plus(piece.cost)
  if row[width] is some(without) and without.is_below(cost) { return none }
  cost
}

// `rows[n]` is for the first n planks.
fn rows_for(top: Top, planks: [Plank]) -> List<Row> {
  claim result.size == planks.size + 1
  claim every n in 0..=planks.size { is_row(top, planks[..n], result[n]) }

  (free, widths) = (Cost { cents: 0, wood: 0, count: 0 }, top.size.width.sixteenths + 1)
  var rows: List<Row> = [
    List.filled_by(widths, width => if width == 0 { some(free) } else { none }),
  ]
  for at, plank in planks {
    invariant rows.size == at + 1 and every n in 0..=at { is_row(top, planks[..n], rows[n]) }

    piece = piece_of(top, plank)
    row = List.filled_by(
      widths,
      width => cost_if_taken(rows[at], piece, width) else rows[at][width],
    )
    prove is_row(top, planks[..at + 1], row)
    rows.push(row)
  }

  rows
}

// Goes back through the table, and takes each plank that its row's best set has.
fn best_set(top: Top, planks: [Plank]) -> List<Plank>? {
  claim result == best(top, planks, top.size.width.sixteenths)

  rows = rows_for(top, planks)
  var set = List<Plank>(), needed: Int = top.size.width.sixteenths
  if rows[planks.size][needed] is none { return none }

  for at, plank in reverse planks {
    invariant 0 <= needed <= top.size.width.sixteenths
    invariant best(top, planks[..at], needed) is some(rest)
      and best(top, planks, top.size.width.sixteenths) == some(set + rest)

    piece = piece_of(top, plank)
    if cost_if_taken(rows[at], piece, needed) is not none {
      set.push(plank)
      needed = max(needed - piece.width, 0)
    }
  }

  set
}

// Returns the set widest first, or none if no choice of these planks makes the top.
pub fn find(top: Top, offered: [Plank]) -> List<Plank>? {
  spec are_numbered = offered.all_distinct(plank => plank.number)
  claim if are_numbered {
    (result is none) == (matching.reach(top, offered) < top.size.width.sixteenths)
  }

  claim if are_numbered and result is some(set) {
    is_cheapest(top, offered, set) and matching.is_widest_first(set)
  }

  // A plank wins a tie with those that were added before it, so the lowest number comes last.
  planks = offered
    .filter(plank => matching.misfit(top, plank.size) is none)
    .sorted_by(plank => -plank.number)

  prove if are_numbered { are_lined_up(top, planks) }
  prove matching.span(top, planks) == matching.reach(top, offered)
  proof best_is_cheapest(top, offered, planks)

  set = try best_set(top, planks)
  listed = matching.widest_first(set)
  proof order_is_ignored(top, offered, set, listed)
  listed
}

pub spec fn is_cheapest(top: Top, offered: [Plank], set: [Plank]) -> Bool {
  is_choice(top, offered, set) and every other: List<Plank> {
    if is_choice(top, offered, other) { not beats(other, set) }
  }
}

// Some of the usable planks on offer, each once, which reach the top's width after trimming.
pub spec fn is_choice(top: Top, offered: [Plank], set: [Plank]) -> Bool {
  (every plank in set { offered.has(plank) and matching.is_usable(top, plank) })
    and set.all_distinct(plank => plank.number)
    and matching.span(top, set) >= top.size.width.sixteenths
}

// The lowest price wins, then the least waste, then the fewest planks, and then the set with the
// lowest number that the other lacks.
pub spec fn beats(set: [Plank], other: [Plank]) -> Bool {
  is_leaner(set, other) or (not is_leaner(other, set) and has_lower_number(set, other))
}

spec fn is_leaner(set: [Plank], other: [Plank]) -> Bool {
  if tally.cents(set) != tally.cents(other) { return tally.cents(set) < tally.cents(other) }
  if tally.wood_in(set) != tally.wood_in(other) { return tally.wood_in(set) < tally.wood_in(other) }
  set.size < other.size
}

spec fn has_lower_number(set: [Plank], other: [Plank]) -> Bool {
  any plank in set {
    not other.has(plank) and every rival in other { set.has(rival) or plank.number < rival.number }
  }
}
