// What's ordered, if anything, when things happen between the question and the buyer's answer.
import test_tabs { css }
import server/scenarios { becomes_true, wait }
import ./helpers/requests { accepting }
import ./helpers/samples { dining_table, offer_e1, offer_log, plank, walnut }
import ./helpers/users { invited }
import ./helpers/yard { open_yard, open_yard_with }
import ./main { play }
import ./orders
import ./tops

with scenarios, test_tabs

test "a set is accepted once, whatever the network does" {
  play(() => {
    yard = open_yard_with(offer_e1)
    tab = yard.buyer.open_tab("/tops/{yard.top_id}?log={yard.log_id}")
    tab.click("Accept for $330.50")
    tab.set_network(each(:lost_request(1), :lost_reply(1), :repeat(5s)))
    tab.click("Accept")
    wait(45s)
    expect yard.buyer.send(Server.orders.list()).size == 1
      and tab.address() == "/orders/{yard.top_id}"
  })
}

test "a cheaper set that arrives while the buyer confirms isn't bought unseen" {
  play(() => {
    yard = open_yard_with(offer_e1)
    tab = yard.buyer.open_tab("/tops/{yard.top_id}")
    tab.click("Accept for $300.50")
    _ = offer_log(yard.eli, walnut("Cracked"), [plank(1, "72", "40", "2", 300)])
    expect becomes_true(15s, () => tab.has_text(css("main"), "Log Cracked"))
    tab.click("Accept")
    expect tab.address() == "/orders/{yard.top_id}" and tab.is_visible("Log E-1 from eli")
    expect tab.is_visible("$300.50")
  })
}

test "the set that's being confirmed is ordered, though a wider plank has changed the suggestion" {
  play(() => {
    yard = open_yard_with(offer_e1)
    tab = yard.buyer.open_tab("/tops/{yard.top_id}?log={yard.log_id}")
    tab.click("Accept for $330.50")
    expect tab.texts(css("dialog p"))
      == ["This orders planks 2, 3 and 1 from eli@example.com (eli), out of log E-1."]
    yard.offer(plank(7, "96", "40", "2", 200))
    expect becomes_true(15s, () => tab.has_text(css("main"), "Accept for $200.00"))
    tab.click("Accept")
    expect tab.address() == "/orders/{yard.top_id}" and yard.on_offer() == [4, 5, 6, 7]
  })
}

test "the buyer is told if the planks go to another table while they confirm" {
  play(() => {
    yard = open_yard_with(offer_e1)
    tab = yard.buyer.open_tab("/tops/{yard.top_id}?log={yard.log_id}")
    tab.click("Accept for $330.50")
    yard.buyer.send(accepting(yard.buyer, yard.buyer.send(Server.tops.post(dining_table()))))
    has_page_heard = each(false, true)
    if has_page_heard {
      wait(15s)
      expect tab.has_text(css("#notices"), "This page changed before you could answer")
      expect tab.is_visible("27 1/2” short of the width")
    } else {
      tab.click("Accept")
      expect tab.has_text(css("#notices"), "Plank 2 is no longer on offer, so nothing was ordered.")
    }

    expect yard.buyer.send(Server.orders.one(yard.top_id)) fails e and e.kind is :not_found
  })
}

test "a cheapest set that's being confirmed is ordered, though it's no longer suggested" {
  play(() => {
    yard = open_yard()
    tab = yard.buyer.open_tab("/tops/{yard.top_id}?log={yard.log_id}&set=cheapest")
    tab.click("Accept for $350.00")
    yard.offer(plank(8, "96", "40", "2", 100))
    wait(15s)
    expect tab.count(css(".sets tbody tr")) == 2
    tab.click("Accept")
    expect yard.ordered() == [[1, 4, 6]]
  })
}

test "a choice that's being confirmed is ordered, whatever happens to the log's other planks" {
  play(() => {
    yard = open_yard()
    tab = yard.choose([1, 4])
    tab.click("Accept for $410.00")
    yard.offer(plank(8, "96", "24", "2", 200))
    yard.change(plank(1, "96", "18", "2", 100))
    wait(each(0s, 15s))
    tab.click("Accept")
    expect yard.ordered() == [[2, 3, 4]] and tab.is_visible("$410.00")
  })
}

test "nothing is ordered if a ticked plank is repriced or withdrawn while the buyer confirms" {
  play(() => {
    (yard, is_repriced) = (open_yard(), each(true, false))
    tab = yard.choose([1, 4])
    tab.click("Accept for $410.00")
    if is_repriced { yard.change(plank(3, "96", "14", "2", 139)) } else { yard.withdraw(3) }
    wait(each(0s, 15s))
    tab.click("Accept")
    reason = if is_repriced { "Plank 3 has changed" } else { "Plank 3 is no longer on offer" }
    expect tab.has_text(css("#notices"), reason) and yard.ordered().is_empty()
    expect becomes_true(
      15s,
      () => tab.is_visible(if is_repriced { "Accept for $409.00" } else { "Accept for $270.00" }),
    )
  })
}

test "a buyer who is confirming the old prices is stopped, and another's ticks follow the new" {
  play(() => {
    (yard, (clerk, _)) = (open_yard(), invited("clerk", :buyer))
    chooser = clerk.open_tab("/tops/{yard.top_id}/choose/{yard.log_id}?ticks=2-3-4")
    tab = yard.buyer.open_tab("/tops/{yard.top_id}")
    tab.click("Accept for $350.00")
    yard.eli.send(yard.repricing(7.25))
    wait(each(0s, 15s))
    tab.click("Accept")
    expect tab.has_text(css("#notices"), "Plank 1 has changed") and yard.ordered().is_empty()

    expect becomes_true(15s, () => chooser.is_visible("Accept for $406.00"))
    expect chooser.texts(css(".offers label:has(:checked) .number"))
      == ["$154.67", "$135.33", "$116.00"]
  })
}
