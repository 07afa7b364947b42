// Taking an order's planks when it's placed, and letting them go when it's canceled.
part of orders

// Changes which top each of an order's planks is sold for, and marks those in `gone`. A mutation is
// one transaction, so either all of these changes are saved or none is.
fn reassign(
  edit planks: Planks,
  order: Order,
  from: Text? = none,
  to: Text? = none,
  gone: [Int] = [],
) {
  claim are_reassigned(old planks, planks, order.log_id, order.numbers, from, to, gone)

  for done, number in order.numbers {
    invariant are_reassigned(
      old planks,
      planks,
      order.log_id,
      order.numbers[..done],
      from,
      to,
      gone,
    )

    key = (order.log_id, number)
    plank = planks.get(key) else panic("an order lists only saved planks")
    if plank.sold_for != from { panic("an order never lists another order's plank") }
    if plank.is_gone { panic("an order never lists a plank that's gone") }
    planks.put(key, SavedPlank { ..plank, sold_for: to, is_gone: gone.has(number) })
  }
}

spec fn are_reassigned(
  before: Planks,
  after: Planks,
  log_id: Text,
  numbers: [Int],
  from: Text?,
  to: Text?,
  gone: [Int],
) -> Bool {
  every key: PlankKey {
    if key.0 == log_id and numbers.has(key.1) {
      before.row(key) is some(was)
        and was.sold_for == from
        and not was.is_gone
        and after.row(key) is some(now)
        and now.size == was.size
        and now.sold_for == to
        and now.is_gone == gone.has(key.1)
    } else {
      after.row(key) == before.row(key)
    }
  }
}
