// Canceling an order, and ticking its gone planks. gone.tests has what becomes of those.
import test_tabs { css }
import server/scenarios { checkpoint, wait }
import ./helpers/requests { seen_order, widest_first_deal, winner_of }
import ./helpers/samples { numbers_of, offer_e1, offer_w14 }
import ./helpers/yard { open_yard_with }
import ./main { play }

with scenarios

test "canceling an order frees its planks and its top" with test_tabs {
  play(() => {
    yard = open_yard_with(offer_e1)
    yard.order([2, 3, 1])
    tab = yard.buyer.open_tab("/orders/{yard.top_id}")
    tab.click("Cancel order")
    tab.click("Cancel it")
    expect tab.is_visible("Accept for $300.50")
    expect yard.on_offer().size == 6 and yard.eli.send(Server.orders.list()).is_empty()
  })
}

test "a late cancellation doesn't undo a newer order for the same top" {
  play(() => {
    yard = open_yard_with(offer_e1)
    yard.order([2, 3, 1])
    first = seen_order(yard.buyer, yard.top_id)
    yard.buyer.send(Server.orders.cancel(first))
    yard.order([2, 3, 1])
    expect yard.buyer.send(Server.orders.cancel(first)) fails e and e.code == "changed_elsewhere"
    expect yard.buyer.send(Server.orders.receive(first)) fails e and e.code == "changed_elsewhere"
    expect yard.on_offer() == [4, 5, 6]
  })
}

test "a cancellation that reports a plank outside its order is refused, and changes nothing" {
  play(() => {
    yard = open_yard_with(offer_w14)
    yard.order([1, 2, 3])
    wait(1m)
    before = (yard.eli.send(Server.orders.list()), yard.eli.send(Server.logs.list()))
    since = checkpoint()
    for gone in [[4], [0], [100]] {
      expect yard.buyer.send(yard.canceling(each([], [2]) + gone)) fails e and e.kind is :invalid
    }

    wait(1m)
    expect (yard.eli.send(Server.orders.list()), yard.eli.send(Server.logs.list())) == before
    expect since.outgoing_calls("MAIL eli@example.com").is_empty()
  })
}

test "two cancellations race with different ticks, and just one's planks are gone" {
  play(() => {
    yard = open_yard_with(offer_w14)
    yard.order([1, 2, 3])
    rivals = [1, 2].map(number => yard.buyer.new_call(yard.canceling([number])))
    winner = winner_of(rivals)
    expect numbers_of(widest_first_deal(yard.buyer, yard.top_id).set.planks)
      == if winner == 0 { [2, 3, 4] } else { [1, 3, 4] }
  })
}

test "a crash or a failing disk never leaves an order canceled with its gone plank on offer" {
  play(() => {
    yard = open_yard_with(offer_w14)
    yard.order([1, 2, 3])
    call = yard.canceling([2])
    _ = simulate(() => yard.buyer.post_call(call))
    log = yard.eli.send(Server.logs.one(yard.log_id))
    counts = (log.sold.size, log.gone.size, log.on_offer.size)
    expect counts
      == if yard.eli.send(Server.orders.list()).is_empty() { (0, 1, 3) } else { (3, 0, 1) }
  })
}

test "the ticks are saved, whatever the network does" with test_tabs {
  play(() => {
    yard = open_yard_with(offer_w14)
    yard.order([1, 2, 3])
    tab = yard.buyer.open_tab("/orders/{yard.top_id}")
    tab.click("Cancel order")
    for number in [1, 2] { tab.click("No. {number}: 96” × 13” × 2”") }
    tab.set_network(each(:lost_request(1), :lost_reply(1), :repeat(5s)))
    tab.click("Cancel it")
    wait(45s)
    expect tab.address() == "/tops/{yard.top_id}" and tab.is_visible("12” short of the width")
  })
}

test "no plank is ticked at first, whatever was ticked before" with test_tabs {
  play(() => {
    yard = open_yard_with(offer_w14)
    yard.order([1, 2, 3])
    tab = yard.buyer.open_tab("/orders/{yard.top_id}")
    tab.click("Cancel order")
    tab.click("No. 2: 96” × 13” × 2”")
    expect tab.count(css("dialog :checked")) == 1
    if each(true, false) { tab.click("Keep it") } else { tab.reload() }
    tab.click("Cancel order")
    expect tab.count(css("dialog :checked")) == 0
  })
}

test "ticks that were meant for one order don't go to the next for that top" with test_tabs {
  play(() => {
    yard = open_yard_with(offer_w14)
    yard.order([1, 2, 3])
    tab = yard.buyer.open_tab("/orders/{yard.top_id}")
    tab.click("Cancel order")
    tab.click("No. 2: 96” × 13” × 2”")

    tab.hide()
    yard.cancel([])
    yard.order([1, 2, 3])
    tab.show()
    wait(15s)
    expect tab.count(css("dialog :checked")) == 0
    tab.click("Cancel it")
    expect tab.has_text(css("body"), "changed") and yard.buyer.send(Server.orders.list()).size == 1
  })
}
