// Planks that the buyer reports gone when they cancel an order.
import test_tabs { css }
import server/scenarios
import ./account { joined, signed_in }
import ./fixtures { dining_table, offer_w14 }
import ./main { play }
import ./orders { Board }
import ./tops

with scenarios

fn set_up() -> Board {
  (buyer, eli) = (signed_in("admin"), joined("eli"))
  Board { top_id: buyer.send(Server.tops.post(dining_table())), log_id: offer_w14(eli), buyer, eli }
}

test "a plank that the buyer ticks as gone isn't suggested again" with test_tabs {
  play(() => {
    Board { buyer, top_id, .. } = set_up()
    tab = buyer.open_tab("/tops/{top_id}")
    for is_ticking in [false, true] {
      tab.click("Accept for $300.00")
      tab.click("Accept")
      tab.click("Cancel order")
      expect tab.count(css("dialog :checked")) == 0
      if is_ticking { tab.click("No. 2: 96” × 13” × 2”") }
      tab.click("Cancel it")
    }

    expect tab.texts(css(".set-details li")).map(line => Text(line.cut(':').0))
      == ["No. 1", "No. 3", "No. 4"]
    expect tab.is_visible("Accept for $280.00")
  })
}
