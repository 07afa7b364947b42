// Accepting a set, which places its order.
part of orders

// All that the buyer was shown when they chose to accept.
pub data Deal { top_id: Text, top: Top, set: PlankSet }

// The set may be any choice of one log's planks, in any order. Its sawyer's name is ignored.
export mutation accept(user: User, edit db: State, edit tx: Tx, seen: Seen<Deal>) {
  spec deal = seen.value

  // A buyer is refused just when the top or the log isn't as they saw it, or the planks aren't each
  // on offer as they saw them, or don't make the top.
  claim succeeds
    == (roles.is_in_shop(user.role)
      and (old db).tops.row(deal.top_id)?.top == deal.top
      and (old db).orders.row(deal.top_id) is none
      and access.is_shown_offers(old db, user, deal.set.log_id)
      and sets.is_sound(old db, deal.top, deal.set))

  // The buyer gets just what they saw, listed widest first.
  claim if succeeds { is_ordered(db, deal.top_id, deal.top, in_order(deal.set)) }
  claim if succeeds { only_order_and_its_planks_change(old db, db, deal.top_id) }

  // The order is awaited, and in this buyer's name, so it's their phone that the sawyer is shown.
  claim if succeeds and db.orders.row(deal.top_id) is some(placed) {
    placed.buyer_id == user.id and placed.received_at is none
  }

  claim before order_mail.tell_accepted(_, to, told) { fills(old db, to, told) }

  (top_id, set) = (seen.value.top_id, seen.value.set)
  top = access.posting_to_change(db, user, top_id).top
  log = logs.find(db, user, set.log_id)
  Seen.of(seen.value.top).check_unchanged(top, message: has_changed("This top"))
  Seen.of(set.log).check_unchanged(log.details, message: has_changed("That log"))
  proof sets.sound_sets_are_choices(db, user, top, log, set)
  check_on_offer(set.planks, log.on_offer)
  check_makes_top(top, set)

  numbers = in_order(set).planks.map(plank => Int(plank.number))
  prove every number in numbers { numbers.count(it => it == number) == 1 }
  order = Order { log_id: log.id, log: set.log, numbers, buyer_id: user.id, accepted_at: tx.now }
  reassign(edit db.planks, order, from: none, to: top_id)
  db.orders.insert(top_id, order)
  order_mail.tell_accepted(edit tx, sawyer_of(db, user, order), listed(db, user, top_id, order))
}

// `accept` claims that what the buyer saw is ordered, and the queries claim it of what they show.
// This says that those have to be the same.
pub proof fn order_shows_the_deal(db: State, deal: Deal, shown: ListedOrder) {
  require is_ordered(db, deal.top_id, deal.top, deal.set)
  require is_ordered(db, deal.top_id, shown.top, shown.set)
  claim shown.top == deal.top and shown.set.log == deal.set.log
  claim shown.set.planks == deal.set.planks
}

fn in_order(set: PlankSet) -> PlankSet {
  claim result.log_id == set.log_id and result.log == set.log
  claim is_permutation(result.planks, set.planks) and matching.is_widest_first(result.planks)

  PlankSet { ..set, planks: matching.widest_first(set.planks) }
}

fn has_changed(thing: Str) -> Text {
  "{thing} has changed since you saw it, so nothing was ordered. Look it over again."
}

fn check_on_offer(planks: [Plank], on_offer: [Plank]) {
  claim succeeds == every plank in planks { on_offer.has(plank) }

  missing = planks.first_where(plank => not on_offer.has(plank)) else return
  message: Text = if on_offer.any(plank => plank.number == missing.number) {
    has_changed("Plank {missing.number}")
  } else {
    "Plank {missing.number} is no longer on offer, so nothing was ordered."
  }

  fail calls.invalid(message).with_code("changed_elsewhere")
}

// The page never sends a set that fails here.
fn check_makes_top(top: Top, set: PlankSet) {
  claim succeeds
    == (set.log.wood == top.wood
      and (every plank in set.planks { matching.is_usable(top, plank) })
      and set.planks.all_distinct(plank => plank.number)
      and matching.span(top, set.planks) >= top.size.width.sixteenths)

  if set.log.wood != top.wood {
    fail calls.invalid("That log is the wrong wood, so nothing was ordered.")
  }

  for at, plank in set.planks {
    invariant set.planks[..at].all_distinct(it => it.number)
    invariant every it in set.planks[..at] { matching.is_usable(top, it) }

    if set.planks[..at].any(it => it.number == plank.number) {
      fail calls.invalid("Plank {plank.number} is listed twice, so nothing was ordered.")
    }

    if matching.misfit(top, plank.size) is some(reason) {
      fail calls.invalid("Plank {plank.number} is {reason.label}, so nothing was ordered.")
    }
  }

  if tally.trimmed_width(top, set.planks) < top.size.width.sixteenths {
    fail calls.invalid("Those planks don't span the top, so nothing was ordered.")
  }
}
