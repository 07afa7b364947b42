import ../share/inches { Inches }
import ../share/lumber { Dimensions, Usd }
import ./helpers/samples { dining_table, numbers_of, plank, sized, w20_planks }

fn chosen(top: Top, offered: [Plank]) -> List<Int> { numbers_of(find(top, offered) else []) }

fn up_to(last: Size) -> List<Int> { List.filled_by(last, at => at + 1) }

test "the cheapest set may reach the width exactly, but not a sixteenth short of it" {
  var offered = w20_planks()
  expect chosen(dining_table(), offered) == [1, 4, 6]
  offered[5] = plank(6, "96", "7 7/16", "2", 60)
  expect chosen(dining_table(), offered) == [2, 4, 5]
}

test "there's no cheapest set if the usable planks fall short" {
  expect find(dining_table(), []) is none
  expect find(dining_table(), w20_planks()[3..]) is none
}

test "a tie goes to the least waste, then the fewest planks, then the lowest number" {
  var offered: List<Plank> = [plank(1, "96", "40", "2", 400), plank(2, "120", "19", "2", 150)]
  for number in [5, 3, 4] { offered.push(plank(number, "96", "19", "2", 150)) }
  expect chosen(dining_table(), offered) == [3, 4]
  offered.push(plank(6, "96", "38", "2", 300))
  expect chosen(dining_table(), offered) == [6]
}

test "the lowest number that the other lacks settles a tie, and not the lowest sum of numbers" {
  offered = [
    plank(1, "96", "12", "2", 120),
    plank(2, "96", "19", "2", 190),
    plank(3, "96", "18", "2", 180),
    plank(99, "96", "25", "2", 250),
  ]
  expect chosen(dining_table(), offered) == [99, 1]
}

test "the cheapest set of 99 planks is exact" {
  offered = up_to(99).map(n => Plank {
    number: n,
    size: Dimensions { ..sized("96", "4", "2"), width: Inches(64 + 2 * n) },
    price: Usd.units(100 * (30 + n)),
  })

  top = Top { ..dining_table(), size: sized("72", "96", "1 1/2") }
  widest = matching.take_widest_first(top, offered) else []
  expect numbers_of(widest) == [99, 98, 97, 96, 95, 94, 93] and tally.price(widest) == 882
  expect chosen(top, offered) == [99, 98, 97, 96, 95, 86, 1]
  expect tally.price(find(top, offered) else []) == 782
}

test "the largest sizes and prices add up" {
  offered = up_to(99).map(n => plank(n, "288", "1 1/2", "8", 50_000))
  top = Top { ..dining_table(), size: sized("288", "96", "8") }
  expect chosen(top, offered) == up_to(96)
}

// ## Against trying every choice

// Of two sets, this says whether the first wins, by the rule in NOTES.md.
fn beats(set: [Plank], other: [Plank]) -> Bool {
  if score(set) != score(other) { return score(set) < score(other) }
  lowest = (set.filter(it => not other.has(it)) + other.filter(it => not set.has(it))).min_by(
    it => it.number
  ) else return false
  set.has(lowest)
}

fn score(set: [Plank]) -> (Int, Int, Int) {
  wood = set.sum(it => {
    it.size.length.sixteenths * it.size.width.sixteenths * it.size.thickness.sixteenths
  })

  (set.sum(it => it.price.units), wood, set.size)
}

// Tries every choice of the planks, and uses none of the code that it checks.
pub fn slow_cheapest(top: Top, offered: [Plank]) -> List<Plank>? {
  var choices: List<List<Plank>> = [[]]
  for it in offered {
    is_usable = it.size.length.sixteenths >= top.size.length.sixteenths
      and it.size.thickness.sixteenths >= top.size.thickness.sixteenths
      and it.size.width.sixteenths > 2 * top.trim.sixteenths
    if is_usable { choices += choices.map(choice => choice + [it]) }
  }

  var best: List<Plank>? = none
  for choice in choices {
    width = choice.sum(it => it.size.width.sixteenths - 2 * top.trim.sixteenths)
    if width < top.size.width.sixteenths { continue }
    if best is some(so_far) and not beats(choice, so_far) { continue }
    best = choice
  }

  (try best)
    .sorted_by(it => it.number)
    .sorted_by(it => it.price.units)
    .sorted_by(it => -it.size.width.sixteenths)
}

// Prices go by width, give or take a little, so that sets often tie at each step.
type Small = Int where 0 <= it < 6
data Sawn { width: Small, length: Small, markup: Small }
type SawnLog = List<Sawn> where it.size <= 10
type TopInches = Int where 1 <= it <= 24

test "the cheapest set is the best of all the choices" (
  log: SawnLog,
  inches: TopInches,
  is_trim_wide: Bool,
) {
  size = Dimensions { ..sized("72", "1", "2"), width: Inches(16 * inches) }
  top = Top { ..dining_table(), size, trim: Inches(if is_trim_wide { 16 } else { 4 }) }

  // The numbers are all different, and out of order.
  offered = List.filled_by(log.size, at => {
    Sawn { width, length, markup } = log[at]
    price = Usd.units(100 * (width + 1 + markup / 4))
    length_text = ["71", "72", "72", "72", "72", "96"][length]
    plank(1 + at * 37 % 99, length_text, "{2 * (width + 1)}", "2", price)
  })

  expect find(top, offered) == slow_cheapest(top, offered)
}
