// Orders. A top gets one when the buyer accepts a set for it.
import calls { Seen }
import server/backend { Tx, User }
import ../share/lumber { LogDetails, Plank, Top }
import ../share/matching
import ../share/stock { ListedPlank, Status }
import ../share/tally
import ./access
import ./account { Contact }
import ./logs
import ./order_mail
import ./sets { PlankSet }
import ./state {
  only_order_and_its_planks_change, only_order_changes, Order, PlankKey, Planks, SavedPlank, State,
}

pub data ListedOrder {
  key top_id: Text,
  top: Top,
  set: PlankSet,
  accepted_at: Moment,
  received_at: Moment?,

  // What the log says now, if the order is awaited and that isn't what was accepted.
  correction: LogDetails? = none,
}

// The top has an order for just this set's planks, and each is sold for it at that size and price.
spec fn is_ordered(db: State, top_id: Text, top: Top, set: PlankSet) -> Bool {
  db.tops.row(top_id)?.top == top
    and db.orders.row(top_id) is some(order)
    and order.log_id == set.log_id
    and order.log == set.log
    and order.numbers == set.planks.map(plank => Int(plank.number))
    and every plank in set.planks {
      access.has_plank(db, set.log_id, ListedPlank(plank, :sold(top_id)))
    }
}

spec fn is_as_saved(db: State, shown: ListedOrder) -> Bool {
  is_ordered(db, shown.top_id, shown.top, shown.set)
    and db.orders.row(shown.top_id) is some(order)
    and shown.accepted_at == order.accepted_at
    and shown.received_at == order.received_at
    and tells_of_changes(db, shown)
}

// Whoever is waiting for an order has its log as it's saved, and no false alarm. A received order
// has just what was accepted.
spec fn tells_of_changes(db: State, shown: ListedOrder) -> Bool {
  if shown.received_at is not none { return shown.correction is none }
  db.logs.row(shown.set.log_id)?.details == (shown.correction else shown.set.log)
    and shown.correction != shown.set.log
}

// A letter has an order's prices, so only the sawyer of its log may be sent one.
spec fn fills(db: State, sawyer_id: Text, order: ListedOrder) -> Bool {
  db.logs.row(order.set.log_id)?.sawyer_id == sawyer_id
}

// `accept` claims that what the buyer saw is ordered, and the queries claim it of what they show.
// This says that those have to be the same.
pub proof fn order_shows_the_deal(db: State, deal: Deal, shown: ListedOrder) {
  require is_ordered(db, deal.top_id, deal.top, deal.set)
  require is_ordered(db, deal.top_id, shown.top, shown.set)
  claim shown.top == deal.top and shown.set.log == deal.set.log
  claim shown.set.planks == deal.set.planks
}

fn sawyer_of(db: State, user: User, order: Order) -> Text {
  access.log(db, user, order.log_id).sawyer_id
}

pub fn listed(db: State, user: User, top_id: Str, order: Order) -> ListedOrder {
  claim if succeeds { result.top_id == top_id }
  claim if db.is_valid()
      and db.orders.row(top_id) == order
      and access.is_shown_order(db, user, top_id) {
    succeeds and is_as_saved(db, result)
  }

  log = access.log(db, user, order.log_id)
  sawyer = account.name_of(db, log.sawyer_id)
  is_corrected = order.received_at is none and log.details != order.log
  planks = access.planks_in(db, user, order)
  ListedOrder {
    top_id,
    top: access.posting(db, user, top_id).top,
    set: PlankSet { log_id: order.log_id, sawyer, log: order.log, planks },
    accepted_at: order.accepted_at,
    received_at: order.received_at,
    correction: if is_corrected { log.details } else { none },
  }
}

export query list(user: User, db: State) -> List<ListedOrder> {
  claim if db.is_valid() {
    succeeds and every shown in result { is_as_saved(db, shown) }
  }

  // The shop is shown every order, and a sawyer just those that they fill.
  claim if succeeds {
    every top_id: Text {
      (any shown in result { shown.top_id == top_id }) == access.is_shown_order(db, user, top_id)
    }
  }

  access.orders(db, user).map(((top_id, order)) => listed(db, user, top_id, order))
}

export query one(user: User, db: State, top_id: Text) -> ListedOrder {
  claim if db.is_valid() { succeeds == access.is_shown_order(db, user, top_id) }
  claim if succeeds and db.is_valid() { result.top_id == top_id and is_as_saved(db, result) }

  listed(db, user, top_id, access.order(db, user, top_id))
}

pub data Parties { sawyer: Contact, buyer: Contact }

spec fn is_contact_of(db: State, user_id: Text, contact: Contact) -> Bool {
  db.names.row(user_id) == contact.name and (db.saved_phone(user_id) else "") == contact.phone
}

export query parties(user: User, db: State, top_id: Text) -> Parties {
  claim if succeeds {
    access.is_shown_order(db, user, top_id)
      and db.orders.row(top_id) is some(placed)
      and db.logs.row(placed.log_id) is some(log)
      and is_contact_of(db, log.sawyer_id, result.sawyer)
      and is_contact_of(db, placed.buyer_id, result.buyer)
  }

  order = access.order(db, user, top_id)
  Parties {
    sawyer: account.contact_of(db, sawyer_of(db, user, order)),
    buyer: account.contact_of(db, order.buyer_id),
  }
}

// All that the buyer was shown when they chose to accept.
pub data Deal { top_id: Text, top: Top, set: PlankSet }

// The set may be any choice of one log's planks, in any order. Its sawyer's name is ignored.
export mutation accept(user: User, edit db: State, edit tx: Tx, seen: Seen<Deal>) {
  spec deal = seen.value

  // A buyer is refused just when the top or the log isn't as they saw it, or the planks aren't each
  // on offer as they saw them, or don't make the top.
  claim succeeds
    == (user.role > 0
      and (old db).tops.row(deal.top_id)?.top == deal.top
      and (old db).orders.row(deal.top_id) is none
      and access.is_shown_offers(old db, user, deal.set.log_id)
      and sets.is_sound(old db, deal.top, deal.set))

  // The buyer gets just what they saw, listed widest first.
  claim if succeeds { is_ordered(db, deal.top_id, deal.top, in_order(deal.set)) }
  claim if succeeds { only_order_and_its_planks_change(old db, db, deal.top_id) }

  // The order is awaited, and in this buyer's name, so it's their phone that the sawyer is shown.
  claim if succeeds and db.orders.row(deal.top_id) is some(placed) {
    placed.buyer_id == user.id and placed.received_at is none
  }

  claim before order_mail.tell_accepted(_, to, told) { fills(old db, to, told) }

  (top_id, set) = (seen.value.top_id, seen.value.set)
  top = access.posting_to_change(db, user, top_id).top
  log = logs.find(db, user, set.log_id)
  Seen.of(seen.value.top).check_unchanged(top, message: has_changed("This top"))
  Seen.of(set.log).check_unchanged(log.details, message: has_changed("That log"))
  proof sets.sound_sets_are_choices(db, user, top, log, set)
  check_on_offer(set.planks, log.on_offer)
  check_makes_top(top, set)

  numbers = in_order(set).planks.map(plank => Int(plank.number))
  prove every number in numbers { numbers.count(it => it == number) == 1 }
  order = Order { log_id: log.id, log: set.log, numbers, buyer_id: user.id, accepted_at: tx.now }
  reassign(edit db.planks, order, from: none, to: top_id)
  db.orders.insert(top_id, order)
  order_mail.tell_accepted(edit tx, sawyer_of(db, user, order), listed(db, user, top_id, order))
}

fn in_order(set: PlankSet) -> PlankSet {
  claim result.log_id == set.log_id and result.log == set.log
  claim is_permutation(result.planks, set.planks) and matching.is_widest_first(result.planks)

  PlankSet { ..set, planks: matching.widest_first(set.planks) }
}

fn has_changed(thing: Str) -> Text {
  "{thing} has changed since you saw it, so nothing was ordered. Look it over again."
}

fn check_on_offer(planks: [Plank], on_offer: [Plank]) {
  claim succeeds == every plank in planks { on_offer.has(plank) }

  missing = planks.first_where(plank => not on_offer.has(plank)) else return
  message: Text = if on_offer.any(plank => plank.number == missing.number) {
    has_changed("Plank {missing.number}")
  } else {
    "Plank {missing.number} is no longer on offer, so nothing was ordered."
  }

  fail calls.invalid(message).with_code("changed_elsewhere")
}

// The page never sends a set that fails here.
fn check_makes_top(top: Top, set: PlankSet) {
  claim succeeds
    == (set.log.wood == top.wood
      and (every plank in set.planks { matching.is_usable(top, plank) })
      and set.planks.all_distinct(plank => plank.number)
      and matching.span(top, set.planks) >= top.size.width.sixteenths)

  if set.log.wood != top.wood {
    fail calls.invalid("That log is the wrong wood, so nothing was ordered.")
  }

  for at, plank in set.planks {
    invariant set.planks[..at].all_distinct(it => it.number)
    invariant every it in set.planks[..at] { matching.is_usable(top, it) }

    if set.planks[..at].any(it => it.number == plank.number) {
      fail calls.invalid("Plank {plank.number} is listed twice, so nothing was ordered.")
    }

    if matching.misfit(top, plank.size) is some(reason) {
      fail calls.invalid("Plank {plank.number} is {reason.label}, so nothing was ordered.")
    }
  }

  if tally.trimmed_width(top, set.planks) < top.size.width.sixteenths {
    fail calls.invalid("Those planks don't span the top, so nothing was ordered.")
  }
}

// A correction to the log isn't a change to the order, so it doesn't stop the buyer.
fn check_same_order(seen: Seen<ListedOrder>, current: ListedOrder) {
  seen.check_unchanged(ListedOrder { ..current, correction: seen.value.correction })
}

// Returns the correction that the order had, since it won't be shown again and may be news.
export mutation receive(
  user: User,
  edit db: State,
  edit tx: Tx,
  seen: Seen<ListedOrder>,
) -> LogDetails? {
  claim if succeeds { db.orders.row(seen.value.top_id)?.received_at == tx.now }
  claim if succeeds { only_order_changes(old db, db, seen.value.top_id) }
  claim if succeeds and (old db).is_valid() {
    tells_of_changes(old db, ListedOrder { ..seen.value, correction: result })
  }

  top_id = seen.value.top_id
  order = access.order_to_change(db, user, top_id)
  awaited = listed(db, user, top_id, order)
  check_same_order(seen, awaited)
  db.orders.put(top_id, Order { ..order, received_at: tx.now })
  awaited.correction
}

// The top goes back on the board, and its planks go back on offer, apart from those in `gone`.
export mutation cancel(
  user: User,
  edit db: State,
  edit tx: Tx,
  seen: Seen<ListedOrder>,
  gone: List<Int> = [],
) {
  spec set = seen.value.set
  claim if succeeds {
    db.orders.row(seen.value.top_id) is none and every plank in set.planks {
      status: Status = if gone.has(plank.number) { :gone } else { :on_offer }
      access.has_plank(db, set.log_id, ListedPlank(plank, status))
    }
  }

  claim if succeeds {
    every number in gone {
      any plank in set.planks { plank.number == number }
    }
  }

  claim if succeeds {
    only_order_and_its_planks_change(old db, db, seen.value.top_id)
  }

  claim before order_mail.tell_canceled(_, to, told, told_gone) {
    fills(old db, to, told) and told_gone == gone
  }

  top_id = seen.value.top_id
  order = access.order_to_change(db, user, top_id)
  check_same_order(seen, listed(db, user, top_id, order))
  if not gone.all(number => order.numbers.has(number)) {
    fail calls.invalid("Only this order's planks can be reported gone, so nothing was canceled.")
  }

  order_mail.tell_canceled(
    edit tx,
    sawyer_of(db, user, order),
    listed(db, user, top_id, order),
    gone,
  )
  reassign(edit db.planks, order, from: top_id, to: none, gone: gone)
  db.orders.remove(top_id)
}

// Changes which top each of an order's planks is sold for, and marks those in `gone`. A mutation is
// one transaction, so either all of these changes are saved or none is.
fn reassign(
  edit planks: Planks,
  order: Order,
  from: Text? = none,
  to: Text? = none,
  gone: [Int] = [],
) {
  claim are_reassigned(old planks, planks, order.log_id, order.numbers, from, to, gone)

  for done, number in order.numbers {
    invariant are_reassigned(
      old planks,
      planks,
      order.log_id,
      order.numbers[..done],
      from,
      to,
      gone,
    )

    key = (order.log_id, number)
    plank = planks.get(key) else panic("an order lists only saved planks")
    if plank.sold_for != from { panic("an order never lists another order's plank") }
    if plank.is_gone { panic("an order never lists a plank that's gone") }
    planks.put(key, SavedPlank { ..plank, sold_for: to, is_gone: gone.has(number) })
  }
}

spec fn are_reassigned(
  before: Planks,
  after: Planks,
  log_id: Text,
  numbers: [Int],
  from: Text?,
  to: Text?,
  gone: [Int],
) -> Bool {
  every key: PlankKey {
    if key.0 == log_id and numbers.has(key.1) {
      before.row(key) is some(was)
        and was.sold_for == from
        and not was.is_gone
        and after.row(key) is some(now)
        and now.size == was.size
        and now.sold_for == to
        and now.is_gone == gone.has(key.1)
    } else {
      after.row(key) == before.row(key)
    }
  }
}
