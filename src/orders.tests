// An order that stands: who sees it, and that it can't be changed.
import test_tabs { css }
import server/scenarios
import ./helpers/requests { removing }
import ./helpers/samples { dining_table, offer_a7, offer_e1, plank }
import ./helpers/yard { open_yard_with }
import ./main { play }
import ./tops

with scenarios

test "what was bought can't be changed afterward, by the sawyer or the buyer" {
  play(() => {
    yard = open_yard_with(offer_e1)
    yard.order([2, 3, 1])

    dearer = plank(1, "96", "12", "2", 900)
    expect yard.eli.send(yard.changing(dearer)) fails e and e.message.contains("already bought")
    expect yard.eli.send(yard.withdrawing(1)) fails e and e.message.contains("already bought")
    expect yard.eli.send(yard.offering(plank(1, "96", "12", "2", 100))) fails e
      and e.message.contains("already has")

    expect yard.eli.send(removing(yard.eli, yard.log_id)) fails e
      and e.message.contains("can't be removed")
    to_pine = yard.editing_log(LogDetails { mark: "E-1", wood: :pine })
    expect yard.eli.send(to_pine) fails e and e.message.contains("have to stay")
    expect yard.buyer.send(Server.tops.remove(yard.top_id, Seen.of(dining_table()))) fails e
      and e.message.contains("already been accepted")
  })
}

test "the buyer accepts the dearer set, and only its sawyer sees the order" with test_tabs {
  play(() => {
    yard = open_yard_with(offer_e1)
    _ = offer_a7(yard.amos)
    expect not yard.eli.open_tab("/tops/{yard.top_id}").has_text(css("main"), "Accept")

    tab = yard.buyer.open_tab("/tops/{yard.top_id}")
    tab.click("Log A-7")
    tab.click("Accept for $380.00")
    expect tab.is_visible("Buy 4 planks for $380.00?")
    tab.click("Accept")
    expect tab.address() == "/orders/{yard.top_id}" and tab.is_visible("Log A-7 from amos")
    expect tab.count(css(".set-details li")) == 4 and tab.is_visible("$380.00")

    expect yard.amos.open_tab("/orders").texts(css("tbody td"))
      == ["Dining", "A-7", "1, 2, 3, 4", "Mar 1, 2027", "Awaited", "$380.00"]
    expect yard.eli.open_tab("/orders").has_text(css(".empty"), "When the shop accepts")
    expect yard.eli.send(Server.orders.one(yard.top_id)) fails e and e.kind is :not_found
  })
}

test "an order shows how its sawyer and its buyer can reach each other" with test_tabs {
  play(() => {
    yard = open_yard_with(offer_e1)
    yard.order([2, 3, 1])
    tab = yard.eli.open_tab("/account")
    tab.type("Name", "Eli Yoder")
    tab.type("Phone", "330-555-0142")
    tab.click("Save")

    expect yard.buyer.open_tab("/orders/{yard.top_id}").texts(css(".parties div > *")) == [
      "Sawyer", "Eli Yoder", "eli@example.com", "330-555-0142",
      "Buyer for the shop", "Admin", "No phone given",
    ]
    expect yard.amos.send(Server.orders.parties(yard.top_id)) fails e and e.kind is :not_found
  })
}
