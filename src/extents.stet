// How far a change reaches. Each mutation of a top, a log, a plank or an order claims one of these.
// The rules only say who may change a row, so they'd let it change any of its caller's.
part of state

pub spec fn only_top_changes(before: State, after: State, id: Text) -> Bool {
  identical(after, State { ..before, tops: after.tops })
    and after.tops.differs_only_at(before.tops, id)
}

pub spec fn only_log_changes(before: State, after: State, id: Text) -> Bool {
  identical(after, State { ..before, logs: after.logs })
    and after.logs.differs_only_at(before.logs, id)
}

pub spec fn only_plank_changes(before: State, after: State, key: PlankKey) -> Bool {
  identical(after, State { ..before, planks: after.planks, prices: after.prices })
    and every other: PlankKey { other == key or is_same_plank(before, after, other) }
}

pub spec fn only_log_and_its_planks_change(before: State, after: State, id: Text) -> Bool {
  identical(after, State { ..before, logs: after.logs, planks: after.planks, prices: after.prices })
    and after.logs.differs_only_at(before.logs, id)
    and every key: PlankKey { key.0 == id or is_same_plank(before, after, key) }
}

pub spec fn only_unsold_prices_change(before: State, after: State, log_id: Text) -> Bool {
  identical(after, State { ..before, planks: after.planks, prices: after.prices })
    and every key: PlankKey {
      if key.0 == log_id and before.planks.row(key) is some(plank) and plank.sold_for is none {
        after.planks.row(key) == plank
      } else {
        is_same_plank(before, after, key)
      }
    }
}

pub spec fn only_order_changes(before: State, after: State, top_id: Text) -> Bool {
  identical(after, State { ..before, orders: after.orders })
    and after.orders.differs_only_at(before.orders, top_id)
}

// Its planks are those that it lists, before the change or after it.
pub spec fn only_order_and_its_planks_change(before: State, after: State, top_id: Text) -> Bool {
  identical(after, State { ..before, orders: after.orders, planks: after.planks })
    and after.orders.differs_only_at(before.orders, top_id)
    and every key: PlankKey {
      before.order_lists(top_id, key)
        or after.order_lists(top_id, key)
        or is_same_plank(before, after, key)
    }
}

spec fn is_same_plank(before: State, after: State, key: PlankKey) -> Bool {
  after.planks.row(key) == before.planks.row(key)
    and identical(after.prices.row(key), before.prices.row(key))
}
