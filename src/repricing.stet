// Pricing a whole log by the board foot.
import calls { Seen }
import server/backend { User }
import ../share/lumber { Price, Rate }
import ../share/tally
import ./access { ListedPlank }
import ./planks { Terms }
import ./state { State }

pub data PriceChange { was: ListedPlank, new_price: Price }

// What a sawyer is asked to confirm. It has all of the log's planks, in the order of their numbers.
pub data Repricing { log_id: Text, rate: Rate, changes: List<PriceChange> }

export query preview(user: User, db: State, log_id: Text, rate: Rate) -> Repricing {
  Repricing { log_id, rate, changes: changes_at(rate, access.planks_to_reprice(db, user, log_id)) }
}

export mutation confirm(user: User, edit db: State, seen: Seen<Repricing>) {
  Repricing { log_id, rate, changes } = seen.value
  listed = access.planks_to_reprice(db, user, log_id)
  Seen.of(changes.map(it => it.was)).check_unchanged(
    listed,
    message: "This log's planks have changed, so nothing was saved. Look at the prices again.",
  )

  // The page sends a preview back as it came, so it never fails here.
  if changes != changes_at(rate, listed) {
    fail calls.invalid("Those aren't the prices at that rate, so nothing was saved.")
  }

  for change in changes {
    if change.was.sold_for is not none { continue }
    plank = change.was.plank
    planks.save(edit db, user, (log_id, plank.number), Terms {
      size: plank.size,
      price: change.new_price,
    })
  }
}

fn changes_at(rate: Rate, listed: [ListedPlank]) -> List<PriceChange> {
  if listed.all(it => it.sold_for is not none) {
    fail calls.invalid("This log has no unsold planks, so there's nothing to price.")
  }

  listed.map(was => PriceChange { was, new_price: new_price(rate, was) })
}

fn new_price(rate: Rate, was: ListedPlank) -> Price {
  if was.sold_for is not none { return was.plank.price }  // An order's prices are fixed.

  amount = tally.price_at(rate, was.plank.size)
  Price.of(amount) else {
    limit = if amount < 0.01 { "under $0.01" } else { "over $50,000" }
    fail calls.invalid(
      "At that rate, plank {was.plank.number} would cost {limit}, so nothing was saved.",
      field: "rate",
    )
  }
}
