// Canceling an order that's awaited.
part of orders

// The top goes back on the board, and its planks go back on offer, apart from those in `gone`.
export mutation cancel(
  user: User,
  edit db: State,
  edit tx: Tx,
  seen: Seen<ListedOrder>,
  gone: List<Int> = [],
) {
  spec set = seen.value.set
  claim if succeeds {
    db.orders.row(seen.value.top_id) is none and every plank in set.planks {
      status: Status = if gone.has(plank.number) { :gone } else { :on_offer }
      access.has_plank(db, set.log_id, ListedPlank(plank, status))
    }
  }

  claim if succeeds {
    every number in gone {
      any plank in set.planks { plank.number == number }
    }
  }

  claim if succeeds {
    only_order_and_its_planks_change(old db, db, seen.value.top_id)
  }

  claim before order_mail.tell_canceled(_, to, told, told_gone) {
    fills(old db, to, told) and told_gone == gone
  }

  top_id = seen.value.top_id
  order = access.order_to_change(db, user, top_id)
  awaited = listed_as_seen(db, user, order, seen)
  if not gone.all(number => order.numbers.has(number)) {
    fail calls.invalid("Only this order's planks can be reported gone, so nothing was canceled.")
  }

  order_mail.tell_canceled(edit tx, sawyer_of(db, user, order), awaited, gone)
  reassign(edit db.planks, order, from: top_id, to: none, gone: gone)
  db.orders.remove(top_id)
}
