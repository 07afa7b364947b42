// Pricing a whole log by the board foot.
import calls { Seen }
import server/backend { User }
import ../share/lumber { Plank, Price, Rate }
import ../share/stock { ListedPlank }
import ../share/tally
import ./access
import ./planks { Terms }
import ./state { only_unsold_prices_change, State }

pub data PriceChange { was: ListedPlank, new_price: Price }

// What a sawyer is asked to confirm. It has all of the log's planks, in the order of their numbers.
pub data Repricing { log_id: Text, rate: Rate, changes: List<PriceChange> }

// This has every plank of the log as it's saved, and the right new price for each.
spec fn is_right(db: State, shown: Repricing) -> Bool {
  access.are_all_planks(db, shown.log_id, shown.changes.map(it => it.was))
    and (any change in shown.changes { change.was.sold_for is none })
    and every change in shown.changes { is_new_price(shown.rate, change.was, change.new_price) }
}

spec fn is_new_price(rate: Rate, was: ListedPlank, price: Price) -> Bool {
  if was.sold_for is none {
    tally.is_price_in(rate, was.plank.size, price.units, price.units)
  } else {
    price == was.plank.price
  }
}

// The log has unsold planks, and each would cost from $0.01 to $50,000.
spec fn can_be_priced(db: State, log_id: Text, rate: Rate) -> Bool {
  (any number: Int {
    db.planks.row((log_id, number)) is some(saved) and saved.sold_for is none
  })
    and every number: Int {
      if db.planks.row((log_id, number)) is some(saved) and saved.sold_for is none {
        tally.is_price_in(rate, saved.size, 1, 5_000_000)
      }
    }
}

export query preview(user: User, db: State, log_id: Text, rate: Rate) -> Repricing {
  claim succeeds == (access.is_own_log(db, user, log_id) and can_be_priced(db, log_id, rate))
  claim if succeeds {
    result.log_id == log_id and result.rate == rate and is_right(db, result)
  }

  _ = access.log_to_change(db, user, log_id)
  Repricing { log_id, rate, changes: changes_at(rate, access.planks_of(db, user, log_id)) }
}

export mutation confirm(user: User, edit db: State, seen: Seen<Repricing>) {
  spec shown = seen.value
  claim succeeds == (access.is_own_log(old db, user, shown.log_id) and is_right(old db, shown))

  // Each plank ends up with the price that was shown, and is otherwise as it was.
  claim if succeeds {
    every change in shown.changes { is_repriced(db, shown.log_id, change) }
  }

  claim if succeeds { only_unsold_prices_change(old db, db, shown.log_id) }

  Repricing { log_id, rate, changes } = seen.value
  _ = access.log_to_change(db, user, log_id)
  listed = access.planks_of(db, user, log_id)
  proof access.listings_are_equal(db, log_id, changes.map(it => it.was), listed)
  Seen.of(changes.map(it => it.was)).check_unchanged(
    listed,
    message: "This log's planks have changed, so nothing was saved. Look at the prices again.",
  )

  // The page sends a preview back as it came, so it never fails here.
  if changes != changes_at(rate, listed) {
    fail calls.invalid("Those aren't the prices at that rate, so nothing was saved.")
  }

  save_prices(edit db, user, log_id, changes)
}

fn save_prices(edit db: State, user: User, log_id: Text, changes: [PriceChange]) {
  proved require access.are_all_planks(db, log_id, changes.map(it => it.was))
  proved require every it in changes {
    it.was.sold_for is none or it.new_price == it.was.plank.price
  }

  claim every change in changes { is_repriced(db, log_id, change) }
  claim only_unsold_prices_change(old db, db, log_id)

  for change in changes {
    invariant only_unsold_prices_change(old db, db, log_id)

    if change.was.sold_for is not none { continue }
    Plank { number, size, .. } = change.was.plank
    planks.save(edit db, user, (log_id, number), Terms { size, price: change.new_price })
  }
}

spec fn is_repriced(db: State, log_id: Text, change: PriceChange) -> Bool {
  plank = Plank { ..change.was.plank, price: change.new_price }
  access.has_plank(db, log_id, ListedPlank { ..change.was, plank })
}

fn changes_at(rate: Rate, listed: [ListedPlank]) -> List<PriceChange> {
  claim succeeds
    == ((any was in listed { was.sold_for is none })
      and every was in listed { has_price(rate, was) })
  claim if succeeds {
    result.map(it => it.was) == listed
      and every change in result { is_new_price(rate, change.was, change.new_price) }
  }

  if listed.all(it => it.sold_for is not none) {
    fail calls.invalid("This log has no unsold planks, so there's nothing to price.")
  }

  listed.map(was => PriceChange { was, new_price: new_price(rate, was) })
}

spec fn has_price(rate: Rate, was: ListedPlank) -> Bool {
  was.sold_for is not none or tally.is_price_in(rate, was.plank.size, 1, 5_000_000)
}

fn new_price(rate: Rate, was: ListedPlank) -> Price {
  claim succeeds == has_price(rate, was)
  claim if succeeds { is_new_price(rate, was, result) }

  if was.sold_for is not none { return was.plank.price }  // An order's prices are fixed.

  amount = tally.price_at(rate, was.plank.size)
  Price.of(amount) else {
    limit = if amount < 0.01 { "under $0.01" } else { "over $50,000" }
    fail calls.invalid(
      "At that rate, plank {was.plank.number} would cost {limit}, so nothing was saved.",
      field: "rate",
    )
  }
}
