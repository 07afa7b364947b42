// The tests behind the rules about orders, which state.stet names and applies to every change.
part of state

// Every plank that an order lists is sold for that order's top.
spec fn State.orders_hold_their_planks(self) -> Bool {
  every top_id: Text {
    if @orders.row(top_id) is some(order) {
      every number in order.numbers { @planks.row((order.log_id, number))?.sold_for == top_id }
    }
  }
}

spec fn State.orders_are_whole(self) -> Bool {
  every top_id: Text {
    if @orders.row(top_id) is some(order) {
      @tops.row(top_id) is not none and order.numbers.size > 0
    }
  }
}

pub proof fn no_plank_serves_two_tables(db: State, key: PlankKey, top_id: Text, other_id: Text) {
  claim if db.is_valid() and db.order_lists(top_id, key) and db.order_lists(other_id, key) {
    top_id == other_id
  }
}

// Whether every plank that this order lists is sold for its top.
fn State.holds_planks(self, top_id: Text, order: Order) -> Bool {
  order.numbers.all(number => @planks.get((order.log_id, number))?.sold_for == top_id)
}

fn State.order_lists(self, top_id: Text, key: PlankKey) -> Bool {
  @orders.get(top_id) is some(order) and order.log_id == key.0 and order.numbers.has(key.1)
}

fn orders_have_their_planks(before: State, after: State) -> Bool {
  claim if result and is_start(before, after) { after.orders_hold_their_planks() }

  after.orders.all_changes(before.orders, (top_id, old_order, new_order) => {
    (none, some(placed)) = (old_order, new_order) else return true
    after.holds_planks(top_id, placed)
  })
}

// `terms_stay_fixed` then keeps the top and the planks for as long as the order stands.
fn new_orders_are_whole(before: State, after: State) -> Bool {
  claim if result and is_start(before, after) { after.orders_are_whole() }

  after.orders.all_changes(before.orders, (top_id, old_order, new_order) => {
    (none, some(placed)) = (old_order, new_order) else return true
    after.tops.has(top_id) and not placed.numbers.is_empty()
  })
}

fn new_orders_list_planks_once(before: State, after: State) -> Bool {
  after.orders.all_changes(before.orders, (_, old_order, new_order) => {
    (none, some(placed)) = (old_order, new_order) else return true
    placed.numbers.all(number => placed.numbers.count(it => it == number) == 1)
  })
}

fn sold_planks_are_ordered(before: State, after: State) -> Bool {
  after.planks.all_changes(before.planks, (key, _, plank) => {
    after.order_lists(plank?.sold_for else return true, key)
  })
    and after.orders.all_changes(before.orders, (top_id, old_order, new_order) => {
      (some(canceled), none) = (old_order, new_order) else return true
      canceled.numbers.all(
        number => after.planks.get((canceled.log_id, number))?.sold_for != top_id
      )
    })
}

fn sold_planks_stay_put(before: State, after: State) -> Bool {
  after.planks.all_old_rows(before.planks, plank => {
    not after.orders.has(plank.sold_for else return true)
  })
}

fn terms_stay_fixed(before: State, after: State) -> Bool {
  after.tops.all_changes(before.tops, (id, was, _) => was is none or not after.orders.has(id))
    and after.prices.all_changes(
      before.prices,
      (key, _, _) => after.planks.get(key)?.sold_for is none,
    )
    and after.orders.all_changes(before.orders, (_, old_order, new_order) => {
      (some(was), some(now)) = (old_order, new_order) else return true
      now == Order { ..was, received_at: now.received_at }
    })
}

fn sold_logs_stay_put(before: State, after: State) -> Bool {
  after.logs.all_changes(before.logs, (id, old_log, new_log) => {
    was = old_log?.details else return true
    not before.has_sold_planks(id)
      or (new_log?.details is some(now) and now.mark == was.mark and now.wood == was.wood)
  })
}

// This measures the saved planks afresh, and doesn't rely on the code that chose them.
fn State.sold_planks_make_top(self, top_id: Text, log_id: Text) -> Bool {
  top = @tops.get(top_id)?.top else return false
  sold = @planks.all().under(log_id).values().filter(plank => plank.sold_for == top_id)
  sawn_width = sold.sum(plank => Int(plank.size.width.sixteenths))

  @logs.get(log_id)?.details.wood == top.wood
    and sold.all(plank => plank.size.length.sixteenths >= top.size.length.sixteenths)
    and sold.all(plank => plank.size.thickness.sixteenths >= top.size.thickness.sixteenths)
    and sawn_width - 2 * sold.size * top.trim.sixteenths >= top.size.width.sixteenths
}

fn orders_make_their_tops(before: State, after: State) -> Bool {
  after.orders.all_changes(before.orders, (top_id, _, order) => {
    after.sold_planks_make_top(top_id, order?.log_id else return true)
  })
}
