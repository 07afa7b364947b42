// Orders. A top gets one when the buyer accepts a set for it. This file lists them, and its parts
// change them. They're one module, so every call's address begins with "orders".
part accepting
part canceling
part receiving
part reassigning

import calls { Seen }
import server/backend { Tx, User }
import ../share/listed_order { ListedOrder }
import ../share/lumber { LogDetails, Plank, PlankSet, Top }
import ../share/matching
import ../share/stock { ListedPlank, Status }
import ../share/tally
import ./access
import ./account { Contact }
import ./logs
import ./order_mail
import ./roles
import ./sets
import ./state {
  only_order_and_its_planks_change, only_order_changes, Order, PlankKey, Planks, SavedPlank, State,
}

// The top has an order for just this set's planks, and each is sold for it at that size and price.
spec fn is_ordered(db: State, top_id: Text, top: Top, set: PlankSet) -> Bool {
  db.tops.row(top_id)?.top == top
    and db.orders.row(top_id) is some(order)
    and order.log_id == set.log_id
    and order.log == set.log
    and order.numbers == set.planks.map(plank => Int(plank.number))
    and every plank in set.planks {
      access.has_plank(db, set.log_id, ListedPlank(plank, :sold(top_id)))
    }
}

spec fn shows_saved_order(db: State, shown: ListedOrder) -> Bool {
  is_ordered(db, shown.top_id, shown.top, shown.set)
    and db.orders.row(shown.top_id) is some(order)
    and shown.accepted_at == order.accepted_at
    and shown.received_at == order.received_at
    and has_right_correction(db, shown)
}

// Whoever is waiting for an order has its log as it's saved, and no false alarm. A received order
// has just what was accepted.
spec fn has_right_correction(db: State, shown: ListedOrder) -> Bool {
  if shown.received_at is not none { return shown.correction is none }
  db.logs.row(shown.set.log_id)?.details == (shown.correction else shown.set.log)
    and shown.correction != shown.set.log
}

fn sawyer_of(db: State, user: User, order: Order) -> Text {
  access.log(db, user, order.log_id).sawyer_id
}

// A letter has an order's prices, so only the sawyer of its log may be sent one.
spec fn fills(db: State, sawyer_id: Text, order: ListedOrder) -> Bool {
  db.logs.row(order.set.log_id)?.sawyer_id == sawyer_id
}

pub fn listed(db: State, user: User, top_id: Str, order: Order) -> ListedOrder {
  claim if succeeds { result.top_id == top_id }
  claim if db.is_valid()
      and db.orders.row(top_id) == order
      and access.is_shown_order(db, user, top_id) {
    succeeds and shows_saved_order(db, result)
  }

  log = access.log(db, user, order.log_id)
  sawyer = account.name_of(db, log.sawyer_id)
  planks = access.planks_in(db, user, order)
  ListedOrder {
    top_id,
    top: access.posting(db, user, top_id).top,
    set: PlankSet { log_id: order.log_id, sawyer, log: order.log, planks },
    accepted_at: order.accepted_at,
    received_at: order.received_at,
    correction: correction_of(order, log.details),
  }
}

fn correction_of(order: Order, log_now: LogDetails) -> LogDetails? {
  if order.received_at is none and log_now != order.log { log_now } else { none }
}

export query list(user: User, db: State) -> List<ListedOrder> {
  claim if db.is_valid() {
    succeeds and every shown in result { shows_saved_order(db, shown) }
  }

  // The shop is shown every order, and a sawyer just those that they fill.
  claim if succeeds {
    every top_id: Text {
      (any shown in result { shown.top_id == top_id }) == access.is_shown_order(db, user, top_id)
    }
  }

  access.orders(db, user).map(((top_id, order)) => listed(db, user, top_id, order))
}

export query one(user: User, db: State, top_id: Text) -> ListedOrder {
  claim if db.is_valid() { succeeds == access.is_shown_order(db, user, top_id) }
  claim if succeeds and db.is_valid() { result.top_id == top_id and shows_saved_order(db, result) }

  listed(db, user, top_id, access.order(db, user, top_id))
}

pub data Parties { sawyer: Contact, buyer: Contact }

spec fn is_contact_of(db: State, user_id: Text, contact: Contact) -> Bool {
  db.names.row(user_id) == contact.name and (db.saved_phone(user_id) else "") == contact.phone
}

export query parties(user: User, db: State, top_id: Text) -> Parties {
  claim if succeeds {
    access.is_shown_order(db, user, top_id)
      and db.orders.row(top_id) is some(placed)
      and db.logs.row(placed.log_id) is some(log)
      and is_contact_of(db, log.sawyer_id, result.sawyer)
      and is_contact_of(db, placed.buyer_id, result.buyer)
  }

  order = access.order(db, user, top_id)
  Parties {
    sawyer: account.contact_of(db, sawyer_of(db, user, order)),
    buyer: account.contact_of(db, order.buyer_id),
  }
}

// Lists an order that's to be received or canceled, and fails unless it's as the buyer saw it.
fn listed_as_seen(db: State, user: User, order: Order, seen: Seen<ListedOrder>) -> ListedOrder {
  current = listed(db, user, seen.value.top_id, order)
  Seen.of(seen.value.terms()).check_unchanged(current.terms())
  current
}
