// What each log can do for a top: make it, or fall short.
import ../share/lumber { LogDetails, Plank, Top }
import ../share/matching { Misfit }
import ../share/tally
import ./logs { ListedLog }

// Planks from one log that make a top, widest first.
pub data PlankSet { key log_id: Text, sawyer: Text, log: LogDetails, planks: List<Plank> }

// A log of the right wood whose planks don't span the top. `short_by` is in sixteenths of an inch,
// and `misfits` has the reason for each plank that was left out.
pub data Shortfall {
  key log_id: Text,
  sawyer: Text,
  mark: Text,
  short_by: Int,
  misfits: List<Misfit>,
}

pub fn set_from(top: Top, log: ListedLog) -> PlankSet? {
  claim if result is some(set) {
    set.log_id == log.id
      and log.details.wood == top.wood
      and every plank in set.planks { log.on_offer.has(plank) }
  }

  claim if log.details.wood == top.wood { result?.planks == matching.choose_set(top, log.on_offer) }

  if log.details.wood != top.wood { return none }
  planks = try matching.choose_set(top, log.on_offer)
  PlankSet { log_id: log.id, sawyer: log.sawyer, log: log.details, planks }
}

// Gives the cheapest first, and settles a tie by the least waste.
pub fn suggest(top: Top, offered: [ListedLog]) -> List<PlankSet> {
  claim is_permutation(result, offered.filter_map(log => set_from(top, log)))
  claim every later in 0..result.size {
    every earlier in 0..later { not is_better_buy(result[later], result[earlier]) }
  }

  offered
    .filter_map(log => set_from(top, log))
    .sorted_by(set => (tally.price(set.planks).units, tally.volume(set.planks)))
}

spec fn is_better_buy(set: PlankSet, other: PlankSet) -> Bool {
  if tally.cents(set.planks) != tally.cents(other.planks) {
    return tally.cents(set.planks) < tally.cents(other.planks)
  }

  tally.wood_in(set.planks) < tally.wood_in(other.planks)
}

// Gives the nearest first.
pub fn shortfalls(top: Top, offered: [ListedLog]) -> List<Shortfall> {
  offered
    .filter(log => log.details.wood == top.wood and not log.on_offer.is_empty())
    .map(log => shortfall_of(top, log))
    .filter(shortfall => shortfall.short_by > 0)
    .sorted_by(shortfall => shortfall.short_by)
}

pub fn shortfall_of(top: Top, log: ListedLog) -> Shortfall {
  fitting = log.on_offer.filter(plank => matching.misfit(top, plank.size) is none)
  Shortfall {
    log_id: log.id,
    sawyer: log.sawyer,
    mark: log.details.mark,
    short_by: top.size.width.sixteenths - tally.trimmed_width(top, fitting),
    misfits: log.on_offer.filter_map(plank => matching.misfit(top, plank.size)),
  }
}

// Accepting the set from this log would leave the top with this title without any.
pub data Conflict { log_id: Text, title: Text }

// Taking the widest planks for a small top can spoil the only log that could make a large one.
pub fn conflict_with(other_top: Top, suggested: [PlankSet], offered: [ListedLog]) -> Conflict? {
  [only_log] = offered.filter(log => set_from(other_top, log) is not none) else return none
  set = try suggested.first_where(it => it.log_id == only_log.id)
  left = only_log.on_offer.filter(plank => not set.planks.has(plank))
  if matching.choose_set(other_top, left) is not none { return none }
  Conflict { log_id: set.log_id, title: other_top.title }
}
