// Finding the cheapest of all the sets that one log could make for a top. Widths are whole
// sixteenths, and a top has at most 1,536 of them, so a table of every width gives the exact
// answer.
import ../share/lumber { Plank, Top }
import ../share/matching
import ../share/tally

// What some planks come to. The fields are compared in this order, and the least wood is the least
// waste.
data Cost { cents: Int, wood: Int, count: Int }

fn Cost.plus(self, other: Cost) -> Cost {
  Cost { cents: @cents + other.cents, wood: @wood + other.wood, count: @count + other.count }
}

fn Cost.is_below(self, other: Cost) -> Bool {
  (@cents, @wood, @count) < (other.cents, other.wood, other.count)
}

// For each width up to the top's, the least that it costs to span it with some group of planks, or
// none if they can't.
type Row = List<Cost?>

// A plank's trimmed width, and its cost.
data Piece { width: Int, cost: Cost }

fn piece_of(top: Top, plank: Plank) -> Piece {
  cost = Cost { cents: plank.price.units, wood: tally.volume_of(plank.size), count: 1 }
  Piece { width: matching.trimmed_width(top, plank.size), cost }
}

// The cost of spanning a width with this piece and the row's planks. It's none if that can't be
// done, or if the row's planks do better by themselves.
fn cost_if_taken(row: Row, piece: Piece, width: Int) -> Cost? {
  cost = (try row[max(width - piece.width, 0)]).plus(piece.cost)
  if row[width] is some(without) and without.is_below(cost) { return none }
  cost
}

fn with_piece(row: Row, piece: Piece) -> Row {
  List.filled_by(row.size, width => cost_if_taken(row, piece, width) else row[width])
}

// Returns the set widest first, or none if no choice of these planks makes the top.
pub fn choose_set(top: Top, offered: [Plank]) -> List<Plank>? {
  // A plank wins a tie with those that were added before it, so the lowest number comes last.
  planks = offered
    .filter(plank => matching.misfit(top, plank.size) is none)
    .sorted_by(plank => -plank.number)

  // `rows[n]` is for the first n planks.
  var needed: Int = top.size.width.sixteenths
  free = Cost { cents: 0, wood: 0, count: 0 }
  var rows: List<Row> = [
    List.filled_by(needed + 1, width => if width == 0 { some(free) } else { none }),
  ]
  for at, plank in planks { rows.push(with_piece(rows[at], piece_of(top, plank))) }
  if rows[planks.size][needed] is none { return none }

  var set = List<Plank>()
  for at, plank in reverse planks {
    piece = piece_of(top, plank)
    if cost_if_taken(rows[at], piece, needed) is not none {
      set.push(plank)
      needed = max(needed - piece.width, 0)
    }
  }

  matching.widest_first(set)
}
