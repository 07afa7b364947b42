import tasks
import test_tabs { css }
import server/scenarios { anonymous, kill, start, wait }
import ./helpers/requests {
  accepting, removing, seen_order, widest_first_deal, widest_first_sets, winner_of,
}
import ./helpers/samples { dining_table, offer_a7, offer_e1, plank, sized, walnut }
import ./helpers/users { invited, signed_in }
import ./helpers/yard { open_yard_with }
import ./main { play }
import ./people
import ./tops

with scenarios

test "accepting takes the set's planks, and the top leaves the board" {
  play(() => {
    yard = open_yard_with(offer_e1)
    yard.buyer.send(accepting(yard.buyer, yard.top_id))
    kill()
    start([])
    expect yard.on_offer() == [4, 5, 6]
    expect yard.eli.send(Server.tops.list()).is_empty()
    expect yard.amos.send(Server.tops.compare(yard.top_id)) fails e and e.kind is :not_found
  })
}

test "only a buyer can accept, and only planks that make the top, at their saved prices" {
  play(() => {
    yard = open_yard_with(offer_e1)
    expect yard.eli.send(accepting(yard.buyer, yard.top_id)) fails e and e.kind is :forbidden
    expect anonymous().send(accepting(yard.buyer, yard.top_id)) fails e and e.kind is :signed_out

    var forged = widest_first_deal(yard.buyer, yard.top_id)
    is_short = each(true, false)
    if is_short { forged.set.planks.truncate(2) } else { forged.set.planks[0].price = 1 }
    expect yard.buyer.send(Server.orders.accept(Seen.of(forged))) fails e
      and if is_short { e.message.contains("don't span") } else { e.code == "changed_elsewhere" }
    expect yard.on_offer().size == 6
  })
}

test "nothing is taken if a price has gone up, or a plank has been withdrawn" {
  play(() => {
    yard = open_yard_with(offer_e1)
    as_seen = accepting(yard.buyer, yard.top_id)
    yard.change(plank(1, "96", "12", "2", 900))
    expect yard.buyer.send(as_seen) fails e and e.message.contains("has changed since you saw it")

    yard.withdraw(2)
    expect yard.buyer.send(as_seen) fails e and e.message.contains("Plank 2 is no longer on offer")
    expect yard.on_offer() == [1, 3, 4, 5, 6]
  })
}

test "three tables race for the same planks, and one gets them" {
  play(() => {
    yard = open_yard_with(offer_e1)
    attempts =
      [1, 2, 3].map(_ => accepting(yard.buyer, yard.buyer.send(Server.tops.post(dining_table()))))
    simulate(only: [], () => {
      replies = tasks.map_index(3, i => yard.buyer.post_call(attempts[i]))
      expect replies.count(reply => reply.status() == 200) == 1
      expect replies.count(reply => reply.contains("Plank 2 is no longer on offer")) == 2
    })

    expect yard.on_offer() == [4, 5, 6] and yard.buyer.send(Server.tops.list()).size == 3
  })
}

test "two sets race for the same table, and it gets one" {
  play(() => {
    yard = open_yard_with(offer_e1)
    other_log_id = offer_a7(yard.amos)
    deals = widest_first_sets(yard.buyer, yard.top_id)
      .map(set => Deal { top_id: yard.top_id, top: dining_table(), set })
    simulate(only: [], () => {
      replies =
        tasks.map_index(2, i => yard.buyer.post_call(Server.orders.accept(Seen.of(deals[i]))))
      expect replies.count(reply => reply.contains("already been accepted")) == 1
    })

    left = (yard.on_offer().size, yard.buyer.send(Server.logs.one(other_log_id)).on_offer.size)
    expect left == (3, 4) or left == (6, 0)
  })
}

test "a sale races a new price, a withdrawal or an edit of its top, and just one goes through" {
  play(() => {
    yard = open_yard_with(offer_e1)
    deal = widest_first_deal(yard.buyer, yard.top_id)
    wider = Top { ..deal.top, size: sized("72", "38", "1 1/2") }
    rivals = [
      yard.buyer.new_call(Server.orders.accept(Seen.of(deal))),
      each(
        yard.eli.new_call(yard.changing(plank(1, "96", "12", "2", 900))),
        yard.eli.new_call(yard.withdrawing(1)),
        yard.eli.new_call(removing(yard.eli, yard.log_id)),
        yard.buyer.new_call(yard.editing_top(wider)),
      ),
    ]

    is_sold = winner_of(rivals) == 0
    ordered = yard.buyer.send(Server.orders.list())
      .map(it => Deal { top_id: yard.top_id, top: it.top, set: it.set })
    expect if is_sold { ordered == [deal] } else { ordered.is_empty() }
    expect yard.buyer.send(Server.logs.list()).sum(log => log.sold.size)
      == if is_sold { 3 } else { 0 }
  })
}

test "one buyer receives an order while another cancels it, and just one goes through" {
  play(() => {
    (yard, (ruth, _)) = (open_yard_with(offer_e1), invited("ruth", :buyer))
    yard.order([2, 3, 1])
    seen = seen_order(yard.buyer, yard.top_id)
    rivals = [
      yard.buyer.new_call(Server.orders.receive(seen)),
      ruth.new_call(Server.orders.cancel(seen)),
    ]
    if winner_of(rivals) == 0 {
      expect yard.eli.send(Server.orders.one(yard.top_id)).received_at is not none
      expect yard.on_offer() == [4, 5, 6]
    } else {
      expect yard.eli.send(Server.orders.list()).is_empty() and yard.on_offer().size == 6
    }
  })
}

test "a crash or a failing disk leaves all of a set taken or none, and it's safe to try again" {
  play(() => {
    yard = open_yard_with(offer_e1)
    (call, same_request) =
      (accepting(yard.buyer, yard.top_id), yard.buyer.with_header("idempotency-key", "k1"))
    _ = simulate(() => same_request.post_call(call))
    left = yard.on_offer()
    expect left == [4, 5, 6] or left == [1, 2, 3, 4, 5, 6]
    same_request.send(call)
    expect yard.on_offer() == [4, 5, 6]
  })
}

test "what was bought can't be changed afterward, by the sawyer or the buyer" {
  play(() => {
    yard = open_yard_with(offer_e1)
    yard.order([2, 3, 1])

    dearer = plank(1, "96", "12", "2", 900)
    expect yard.eli.send(yard.changing(dearer)) fails e and e.message.contains("already bought")
    expect yard.eli.send(yard.withdrawing(1)) fails e and e.message.contains("already bought")
    expect yard.eli.send(yard.offering(plank(1, "96", "12", "2", 100))) fails e
      and e.message.contains("already has")

    expect yard.eli.send(removing(yard.eli, yard.log_id)) fails e
      and e.message.contains("can't be removed")
    to_pine = yard.editing_log(LogDetails { mark: "E-1", wood: :pine })
    expect yard.eli.send(to_pine) fails e and e.message.contains("have to stay")
    expect yard.buyer.send(Server.tops.remove(yard.top_id, Seen.of(dining_table()))) fails e
      and e.message.contains("already been accepted")
  })
}

test "a log's drying can change after a sale, but the order keeps what was accepted" {
  play(() => {
    yard = open_yard_with(offer_e1)
    yard.order([2, 3, 1])
    green = LogDetails { ..walnut("E-1"), drying: :green }
    expect yard.eli.send(yard.editing_log(green)) == green
    expect yard.buyer.send(Server.orders.one(yard.top_id)).set.log == walnut("E-1")
  })
}

test "a late cancellation doesn't undo a newer order for the same top" {
  play(() => {
    yard = open_yard_with(offer_e1)
    yard.order([2, 3, 1])
    first = seen_order(yard.buyer, yard.top_id)
    yard.buyer.send(Server.orders.cancel(first))
    yard.order([2, 3, 1])
    expect yard.buyer.send(Server.orders.cancel(first)) fails e and e.code == "changed_elsewhere"
    expect yard.buyer.send(Server.orders.receive(first)) fails e and e.code == "changed_elsewhere"
    expect yard.on_offer() == [4, 5, 6]
  })
}

test "a sawyer's planks leave the board while they're disabled, or are a buyer" {
  play(() => {
    (buyer, (eli, eli_id)) = (signed_in("admin"), invited("eli"))
    (top_id, _) = (buyer.send(Server.tops.post(dining_table())), offer_e1(eli))
    as_seen = accepting(buyer, top_id)
    buyer.send(
      each(Server.people.set_disabled(eli_id, true), Server.people.set_role(eli_id, :buyer))
    )
    expect buyer.send(Server.tops.compare(top_id)).sets.is_empty()
    expect buyer.send(Server.logs.list()).is_empty()
    expect buyer.send(as_seen) fails e and e.message.contains("Plank 2 is no longer on offer")

    buyer.send(Server.people.set_disabled(eli_id, false))
    buyer.send(Server.people.set_role(eli_id, :sawyer))
    buyer.send(as_seen)
  })
}

test "the buyer accepts the dearer set, and only its sawyer sees the order" with test_tabs {
  play(() => {
    yard = open_yard_with(offer_e1)
    _ = offer_a7(yard.amos)
    expect not yard.eli.open_tab("/tops/{yard.top_id}").has_text(css("main"), "Accept")

    tab = yard.buyer.open_tab("/tops/{yard.top_id}")
    tab.click("Log A-7")
    tab.click("Accept for $380.00")
    expect tab.is_visible("Buy 4 planks for $380.00?")
    tab.click("Accept")
    expect tab.address() == "/orders/{yard.top_id}" and tab.is_visible("Log A-7 from amos")
    expect tab.count(css(".set-details li")) == 4 and tab.is_visible("$380.00")

    expect yard.amos.open_tab("/orders").texts(css("tbody td"))
      == ["Dining", "A-7", "1, 2, 3, 4", "Mar 1, 2027", "Awaited", "$380.00"]
    expect yard.eli.open_tab("/orders").has_text(css(".empty"), "When the shop accepts")
    expect yard.eli.send(Server.orders.one(yard.top_id)) fails e and e.kind is :not_found
  })
}

test "canceling an order frees its planks and its top" with test_tabs {
  play(() => {
    yard = open_yard_with(offer_e1)
    yard.order([2, 3, 1])
    tab = yard.buyer.open_tab("/orders/{yard.top_id}")
    tab.click("Cancel order")
    tab.click("Cancel it")
    expect tab.is_visible("Accept for $300.50")
    expect yard.on_offer().size == 6 and yard.eli.send(Server.orders.list()).is_empty()
  })
}

test "only the buyer can receive or cancel an order, and a received one stays" with test_tabs {
  play(() => {
    yard = open_yard_with(offer_e1)
    yard.order([2, 3, 1])
    awaited = seen_order(yard.eli, yard.top_id)
    expect yard.eli.send(Server.orders.receive(awaited)) fails e and e.kind is :forbidden
    expect yard.eli.send(Server.orders.cancel(awaited)) fails e and e.kind is :forbidden

    wait(24h)
    expect yard.eli.open_tab("/orders/{yard.top_id}").count(css(".set-details button")) == 0
    tab = yard.buyer.open_tab("/orders/{yard.top_id}")
    tab.click("Mark as received")
    tab.click("Yes, all of them")
    expect tab.is_visible("Accepted Mar 1, 2027") and tab.is_visible("Received Mar 2, 2027")
    expect not tab.is_visible("Cancel order")
    expect yard.buyer.send(yard.canceling([])) fails e
      and e.message.contains("already been received")

    tab.click("Orders")
    expect tab.texts(css("tbody td"))
      == ["Dining", "eli", "E-1", "1, 2, 3", "Mar 1, 2027", "Received", "$330.50"]
  })
}

test "an order shows how its sawyer and its buyer can reach each other" with test_tabs {
  play(() => {
    yard = open_yard_with(offer_e1)
    yard.order([2, 3, 1])
    tab = yard.eli.open_tab("/account")
    tab.type("Name", "Eli Yoder")
    tab.type("Phone", "330-555-0142")
    tab.click("Save")

    expect yard.buyer.open_tab("/orders/{yard.top_id}").texts(css(".parties div > *")) == [
      "Sawyer", "Eli Yoder", "eli@example.com", "330-555-0142",
      "Buyer for the shop", "Admin", "No phone given",
    ]
    expect yard.amos.send(Server.orders.parties(yard.top_id)) fails e and e.kind is :not_found
  })
}
