// Marking an order as received, after which it never changes.
part of orders

// Returns the correction that the order had, since it won't be shown again and may be news.
export mutation receive(
  user: User,
  edit db: State,
  edit tx: Tx,
  seen: Seen<ListedOrder>,
) -> LogDetails? {
  claim if succeeds { db.orders.row(seen.value.top_id)?.received_at == tx.now }
  claim if succeeds { only_order_changes(old db, db, seen.value.top_id) }
  claim if succeeds and (old db).is_valid() {
    has_right_correction(old db, ListedOrder { ..seen.value, correction: result })
  }

  top_id = seen.value.top_id
  order = access.order_to_change(db, user, top_id)
  awaited = listed_as_seen(db, user, order, seen)
  db.orders.put(top_id, Order { ..order, received_at: tx.now })
  awaited.correction
}
