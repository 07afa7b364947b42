// Marking an order as received.
import test_tabs { css }
import server/scenarios { wait }
import ./helpers/requests { seen_order, winner_of }
import ./helpers/samples { offer_e1 }
import ./helpers/users { invited }
import ./helpers/yard { open_yard_with }
import ./main { play }

with scenarios

test "only the buyer can receive or cancel an order, and a received one stays" with test_tabs {
  play(() => {
    yard = open_yard_with(offer_e1)
    yard.order([2, 3, 1])
    awaited = seen_order(yard.eli, yard.top_id)
    expect yard.eli.send(Server.orders.receive(awaited)) fails e and e.kind is :forbidden
    expect yard.eli.send(Server.orders.cancel(awaited)) fails e and e.kind is :forbidden

    wait(24h)
    expect yard.eli.open_tab("/orders/{yard.top_id}").count(css(".set-details button")) == 0
    tab = yard.buyer.open_tab("/orders/{yard.top_id}")
    tab.click("Mark as received")
    tab.click("Yes, all of them")
    expect tab.is_visible("Accepted Mar 1, 2027") and tab.is_visible("Received Mar 2, 2027")
    expect not tab.is_visible("Cancel order")
    expect yard.buyer.send(yard.canceling([])) fails e
      and e.message.contains("already been received")

    tab.click("Orders")
    expect tab.texts(css("tbody td"))
      == ["Dining", "eli", "E-1", "1, 2, 3", "Mar 1, 2027", "Received", "$330.50"]
  })
}

test "one buyer receives an order while another cancels it, and just one goes through" {
  play(() => {
    (yard, (ruth, _)) = (open_yard_with(offer_e1), invited("ruth", :buyer))
    yard.order([2, 3, 1])
    seen = seen_order(yard.buyer, yard.top_id)
    rivals = [
      yard.buyer.new_call(Server.orders.receive(seen)),
      ruth.new_call(Server.orders.cancel(seen)),
    ]
    if winner_of(rivals) == 0 {
      expect yard.eli.send(Server.orders.one(yard.top_id)).received_at is not none
      expect yard.on_offer() == [4, 5, 6]
    } else {
      expect yard.eli.send(Server.orders.list()).is_empty() and yard.on_offer().size == 6
    }
  })
}
