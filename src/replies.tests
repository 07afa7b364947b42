// What the server replies as a whole. A tab that's still on an earlier release relies on it.
import server/scenarios { kill, start }
import ../share/lumber { LogDetails }
import ./helpers/requests { accepting, seen_order }
import ./helpers/samples { dining_table, walnut }
import ./helpers/yard { Yard, open_yard }
import ./logs
import ./main { play }
import ./orders
import ./people
import ./repricing
import ./tops

with scenarios

// W20 has planks on offer, sold and gone. Its order is awaited, and it has since been made green.
// Amos's order has been received.
fn busy_yard() -> Yard {
  yard = open_yard()
  other_id = yard.buyer.send(Server.tops.post(dining_table()))
  yard.buyer.send(accepting(yard.buyer, other_id))
  _ = yard.buyer.send(Server.orders.receive(seen_order(yard.buyer, other_id)))
  yard.order([1, 4, 6])
  yard.cancel([6])
  yard.order([2, 4, 5])
  yard.edit_log(LogDetails { ..walnut("W20"), drying: :green })
  _ = yard.buyer.send(Server.tops.post(dining_table()))
  yard
}

fn all_replies(yard: Yard) -> List<Text> {
  [yard.buyer, yard.eli, yard.amos].flat_map(it => [
    it.post_call(Server.tops.list()).body,
    it.post_call(Server.logs.list()).body,
    it.post_call(Server.orders.list()).body,
    it.post_call(Server.people.list()).body,
  ])
}

test "after a restart, everyone gets the same replies about tops, logs, orders and people" {
  play(() => {
    yard = busy_yard()
    before = all_replies(yard)
    kill()
    start([])
    expect all_replies(yard) == before
  })
}

test "replies say in the same words which planks are sold or gone, and what's been corrected" {
  play(() => {
    yard = busy_yard()
    log = yard.eli.post_call(Server.logs.one(yard.log_id))
    expect ["on_offer.2.number", "sold.2.plank.number", "gone.0.number"].map(it => log.int_at(it))
      == [7, 5, 6]
    expect log.text_at("sold.0.top_id") == yard.top_id

    preview = yard.eli.post_call(Server.repricing.preview(yard.log_id, 7.25))
    expect preview.text_at("changes.1.was.sold_for") == yard.top_id
    expect preview.bool_at("changes.5.was.is_gone")

    order = yard.eli.post_call(Server.orders.one(yard.top_id))
    expect order.text_at("set.log.drying") == "kiln_dried"
    expect order.text_at("correction.drying") == "green"
  })
}
