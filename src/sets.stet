// What each log can do for a top: make it, or fall short.
part sets_proofs

import server/backend { User }
import ../share/lumber { Plank, PlankSet, Top }
import ../share/matching { Misfit }
import ../share/reliance { Reliance }
import ../share/stock { ListedLog, ListedPlank }
import ../share/tally
import ./access
import ./cheapest
import ./logs
import ./state { State }

pub type SetKind = widest_first | cheapest
pub data Suggestion { kind: SetKind, set: PlankSet }

// A log of the right wood whose planks don't span the top. `short_by` is in sixteenths of an inch,
// and `misfits` has the reason for each plank that was left out.
pub data Shortfall {
  key log_id: Text,
  sawyer: Text,
  mark: Text,
  short_by: Int,
  misfits: List<Misfit>,
}

// The brief's rule, said of the saved rows. The planks are all on offer from one log of the top's
// wood, and none is there twice. Each is long and thick enough, and trimmed they span the top.
pub spec fn is_sound(db: State, top: Top, set: PlankSet) -> Bool {
  db.logs.row(set.log_id)?.details == set.log
    and set.log.wood == top.wood
    and (every plank in set.planks {
      access.has_plank(db, set.log_id, ListedPlank(plank, :on_offer))
        and matching.is_usable(top, plank)
    })
    and set.planks.all_distinct(plank => plank.number)
    and matching.span(top, set.planks) >= top.size.width.sixteenths
}

pub spec fn can_make(top: Top, log: ListedLog) -> Bool {
  log.details.wood == top.wood and matching.reach(top, log.on_offer) >= top.size.width.sixteenths
}

pub fn widest_first_set(top: Top, log: ListedLog) -> PlankSet? {
  claim (result is not none) == can_make(top, log)
  claim if result is some(set) {
    set.log_id == log.id
      and set.log == log.details
      and set.sawyer == log.sawyer
      and log.details.wood == top.wood
      and every plank in set.planks { log.on_offer.has(plank) }
  }

  claim if log.details.wood == top.wood {
    result?.planks == matching.take_widest_first(top, log.on_offer)
  }

  if log.details.wood != top.wood { return none }
  planks = try matching.take_widest_first(top, log.on_offer)
  PlankSet { log_id: log.id, sawyer: log.sawyer, log: log.details, planks }
}

// Gives each log's widest-first set. The lowest price comes first, and then the least waste.
pub fn widest_first_sets(top: Top, offered: [ListedLog]) -> List<PlankSet> {
  claim is_permutation(result, offered.filter_map(log => widest_first_set(top, log)))
  claim every later in 0..result.size {
    every earlier in 0..later { not is_better_buy(result[later], result[earlier]) }
  }

  offered.filter_map(log => widest_first_set(top, log)).sorted_by(rank)
}

// Gives both kinds of set, in that same order.
pub fn suggest(top: Top, offered: [ListedLog]) -> List<Suggestion> {
  claim is_permutation(result, offered.flat_map(log => suggestions_from(top, log)))
  claim every later in 0..result.size {
    every earlier in 0..later { not is_better_buy(result[later].set, result[earlier].set) }
  }

  offered.flat_map(log => suggestions_from(top, log)).sorted_by(it => rank(it.set))
}

// A log's cheapest set is only worth showing if it costs less than its widest-first one.
fn suggestions_from(top: Top, log: ListedLog) -> List<Suggestion> {
  claim if log.on_offer.all_distinct(plank => plank.number) { are_its_sets(top, log, result) }

  set = widest_first_set(top, log) else return []
  widest = Suggestion { kind: :widest_first, set }
  planks = cheapest.find(top, log.on_offer) else panic("a log with a set has a cheapest")
  if tally.price(planks) >= tally.price(set.planks) { return [widest] }
  [Suggestion { kind: :cheapest, set: PlankSet { ..set, planks } }, widest]
}

// A log that can make the top has its widest-first set. Before that comes its cheapest, just when
// some choice of its planks costs less.
spec fn are_its_sets(top: Top, log: ListedLog, found: [Suggestion]) -> Bool {
  widest = widest_first_set(top, log) else return found.is_empty()
  found.last() == Suggestion { kind: :widest_first, set: widest } and match found {
    [_] => every other: List<Plank> {
      if cheapest.is_choice(top, log.on_offer, other) {
        tally.cents(other) >= tally.cents(widest.planks)
      }
    }
    [first, _] => first.kind is :cheapest
      and first.set == PlankSet { ..widest, planks: first.set.planks }
      and cheapest.is_cheapest(top, log.on_offer, first.set.planks)
      and matching.is_widest_first(first.set.planks)
      and tally.cents(first.set.planks) < tally.cents(widest.planks)
    else => false
  }
}

fn rank(set: PlankSet) -> (Int, Int) { (tally.price(set.planks).units, tally.volume(set.planks)) }

spec fn is_better_buy(set: PlankSet, other: PlankSet) -> Bool {
  if tally.cents(set.planks) != tally.cents(other.planks) {
    return tally.cents(set.planks) < tally.cents(other.planks)
  }

  tally.wood_in(set.planks) < tally.wood_in(other.planks)
}

// Gives the nearest first.
pub fn shortfalls(top: Top, offered: [ListedLog]) -> List<Shortfall> {
  // A log of the top's wood that has planks on offer gets a set or a shortfall, and never both.
  claim is_permutation(
    result,
    offered.filter(log => falls_short(top, log)).map(log => shortfall_of(top, log)),
  )
  claim every shortfall in result { shortfall.short_by > 0 }
  claim every at in 1..result.size { result[at - 1].short_by <= result[at].short_by }

  var found = List<Shortfall>()
  for at, log in offered {
    invariant found
      == offered[..at].filter(it => falls_short(top, it)).map(it => shortfall_of(top, it))

    if log.details.wood != top.wood or log.on_offer.is_empty() { continue }
    shortfall = shortfall_of(top, log)
    if shortfall.short_by > 0 { found.push(shortfall) }
  }

  found.sort_by(shortfall => shortfall.short_by)
  found
}

spec fn falls_short(top: Top, log: ListedLog) -> Bool {
  log.details.wood == top.wood and log.on_offer.size > 0 and not can_make(top, log)
}

pub fn shortfall_of(top: Top, log: ListedLog) -> Shortfall {
  claim result.log_id == log.id
  claim result.short_by + matching.reach(top, log.on_offer) == top.size.width.sixteenths
  claim result.misfits.size == log.on_offer.count(plank => not matching.is_usable(top, plank))

  fitting = log.on_offer.filter(plank => matching.misfit(top, plank.size) is none)
  Shortfall {
    log_id: log.id,
    sawyer: log.sawyer,
    mark: log.details.mark,
    short_by: top.size.width.sixteenths - tally.trimmed_width(top, fitting),
    misfits: log.on_offer.filter_map(plank => matching.misfit(top, plank.size)),
  }
}

// Returns none unless just one log can make the top.
pub fn reliance_of(top: Top, offered: [ListedLog]) -> Reliance? {
  claim if result is some(found) { found.top == top }

  // Whichever planks are chosen, no warning is a false alarm, and none is missed.
  claim if logs_differ(offered) {
    every set: PlankSet {
      strands(set, top, offered)
        == (result is some(found) and found.is_broken_by(set.log_id, set.planks))
    }
  }

  [only_log] = offered.filter(log => widest_first_set(top, log) is not none) else return none
  Reliance { top, log_id: only_log.id, on_offer: only_log.on_offer }
}

// Some log can make the top now, and none could once this set's planks were gone.
pub spec fn strands(set: PlankSet, top: Top, offered: [ListedLog]) -> Bool {
  (any log in offered { can_make(top, log) })
    and every log in offered { not can_make_without(set, top, log) }
}

spec fn can_make_without(set: PlankSet, top: Top, log: ListedLog) -> Bool {
  if log.id != set.log_id { return can_make(top, log) }
  left = log.on_offer.filter(plank => not set.planks.has(plank))
  log.details.wood == top.wood and matching.reach(top, left) >= top.size.width.sixteenths
}

pub spec fn logs_differ(offered: [ListedLog]) -> Bool { offered.all_distinct(log => log.id) }
