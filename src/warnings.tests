// The warning that accepting a set would leave another top without any.
import calls { Edit, Seen }
import test_tabs { css }
import time
import server/scenarios { becomes_true, wait }
import ../share/lumber { Top }
import ./helpers/requests { removing, widest_first_sets }
import ./helpers/samples { dining_table, harvest_table, offer_a7, offer_e1, plank, sized }
import ./helpers/screens { listed_numbers, set_names, ticked, toggle }
import ./helpers/users { joined, signed_in }
import ./helpers/yard { open_yard, open_yard_with }
import ./main { play }
import ./orders { Deal }
import ./tops

with scenarios, test_tabs

test "the buyer is warned if a set would leave another top without any" {
  play(() => {
    buyer = signed_in("admin")
    _ = (offer_e1(joined("eli")), offer_a7(joined("amos")))

    // Only Eli's log is long enough for the first two, but his plank 4 would be left for the shelf.
    for (title, length, width) in [
      ("Long table", "96", "30"), ("Shelf", "96", "8"), ("Desk", "60", "30"),
    ] {
      _ = buyer.send(Server.tops.post(Top {
        title,
        wood: :walnut,
        size: sized(length, width, "1 1/2"),
      }))
    }

    tab = buyer.open_tab("/tops/{buyer.send(Server.tops.post(dining_table()))}")
    expect tab.texts(css(".alert"))
      == ["Accepting this set would leave no log that can make “Long table”."]
    tab.click("Log A-7")
    expect tab.count(css(".alert")) == 0
  })
}

test "one of a log's sets may strand a top while the other doesn't" {
  play(() => {
    yard = open_yard()
    harvest_id = yard.buyer.send(Server.tops.post(harvest_table()))
    tab = yard.buyer.open_tab("/tops/{yard.top_id}")
    tab.click("Log W20 · Widest first")
    expect tab.texts(css(".alert"))
      == ["Accepting this set would leave no log that can make “Harvest”."]
    for name in ["Log A-7", "Log W20 · Cheapest"] {
      tab.click(name)
      expect tab.count(css(".alert")) == 0
    }

    tab.click("Accept for $350.00")
    tab.click("Accept")
    tab.visit("/tops/{harvest_id}")
    expect set_names(tab) == ["Log W20"] and listed_numbers(tab) == [2, 3, 5]
    expect tab.is_visible("Accept for $385.00")
  })
}

test "one warning names every top that a set would strand, soonest first" {
  play(() => {
    yard = open_yard()
    trestle = Top { ..harvest_table(), title: "Trestle", needed_by: time.Date.parse("2027-04-01") }
    for top in [harvest_table(), trestle] { _ = yard.buyer.send(Server.tops.post(top)) }
    tab = yard.buyer.open_tab("/tops/{yard.top_id}")
    tab.click("Log W20 · Widest first")
    expect tab.texts(css(".alert"))
      == ["Accepting this set would leave no log that can make “Trestle” or “Harvest”."]
  })
}

test "the warning about another top follows the ticks" {
  play(() => {
    yard = open_yard()
    _ = yard.buyer.send(Server.tops.post(harvest_table()))
    tab = yard.choose([1, 4])
    expect tab.texts(css(".alert"))
      == ["Accepting this set would leave no log that can make “Harvest”."]
    for number in [2, 3, 1, 6] { toggle(tab, number) }
    expect ticked(tab) == [1, 4, 6] and tab.count(css(".alert")) == 0
  })
}

// ## While the buyer confirms

test "a warning that arrives while the buyer confirms isn't passed over" {
  play(() => {
    yard = open_yard_with(offer_e1)
    tab = yard.buyer.open_tab("/tops/{yard.top_id}?log={yard.log_id}")
    tab.click("Accept for $330.50")
    _ = yard.buyer.send(Server.tops.post(dining_table()))
    expect becomes_true(15s, () => tab.has_text(css("main"), "would leave no log"))
    tab.click("Accept")
    expect yard.buyer.send(Server.orders.list()).is_empty()
  })
}

test "a warning that arrives is about the planks being confirmed, and not those now suggested" {
  play(() => {
    yard = open_yard_with(offer_e1)
    tab = yard.buyer.open_tab("/tops/{yard.top_id}?log={yard.log_id}")
    tab.click("Accept for $330.50")

    // The new plank is now the dining table's set. It's too short for the one top, and the only
    // plank that's thick enough for the other.
    yard.offer(plank(7, "72", "40", "3", 200))
    is_long = each(true, false)
    size = if is_long { sized("96", "36", "2") } else { sized("72", "36", "3") }
    _ = yard.buyer.send(Server.tops.post(Top { title: "Other", wood: :walnut, size }))
    wait(15s)
    expect tab.has_text(css("main"), "would leave no log") != is_long
    tab.click("Accept")
    expect tab.count(css("#notices"), showing: "“Other”") == if is_long { 1 } else { 0 }
    expect yard.buyer.send(Server.orders.list()).is_empty() == is_long
  })
}

type Squeeze = rival_withdraws | rival_is_bought | other_top_grows

test "however a set comes to strand a top, the buyer is told, and may then go on" {
  play(() => {
    yard = open_yard_with(offer_e1)
    desk = Top { ..dining_table(), title: "Desk" }
    (rival_id, desk_id) = (offer_a7(yard.amos), yard.buyer.send(Server.tops.post(desk)))
    tab = yard.buyer.open_tab("/tops/{yard.top_id}?log={yard.log_id}")
    tab.click("Accept for $330.50")

    match each(Squeeze.all) {
      :rival_withdraws => yard.amos.send(removing(yard.amos, rival_id))
      :rival_is_bought => {
        id = yard.buyer.send(Server.tops.post(desk))
        deal = Deal { top_id: id, top: desk, set: widest_first_sets(yard.buyer, id)[1] }
        yard.buyer.send(Server.orders.accept(Seen.of(deal)))
      }
      :other_top_grows => {
        longer = Top { ..desk, size: sized("96", "36", "1 1/2") }
        _ = yard.buyer.send(Server.tops.update(desk_id, Edit.of(desk, longer)))
      }
    }

    expect becomes_true(15s, () => tab.has_text(css("main"), "no log that can make “Desk”."))
    tab.click("Accept")
    expect tab.address() == "/tops/{yard.top_id}?log={yard.log_id}"
      and tab.has_text(css("#notices"), "“Desk”")

    tab.click("Accept for $330.50")
    tab.click("Accept")
    expect tab.address() == "/orders/{yard.top_id}"
  })
}

test "a warning that arrives while a choice is being confirmed means accepting again" {
  play(() => {
    (yard, has_namesake) = (open_yard(), each(false, true))
    if has_namesake { _ = yard.buyer.send(Server.tops.post(harvest_table())) }
    tab = yard.choose([1, 4])
    tab.click("Accept for $410.00")
    _ = yard.buyer.send(Server.tops.post(harvest_table()))
    wait(15s)
    tab.click("Accept")
    expect tab.has_text(css("#notices"), "“Harvest”") and yard.ordered().is_empty()
    tab.click("Accept for $410.00")
    tab.click("Accept")
    expect yard.ordered() == [[2, 3, 4]]
  })
}
