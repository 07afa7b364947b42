// What becomes of a plank once the buyer has reported it gone.
import calls { Seen }
import test_tabs { css }
import server/scenarios { kill, start }
import ../share/tally
import ./helpers/requests { accepting, widest_first_deal }
import ./helpers/samples { numbers_of, offer_w14, plank }
import ./helpers/screens { listed_numbers }
import ./helpers/users { id_of }
import ./helpers/yard { Yard, open_yard, open_yard_with }
import ./logs
import ./main { play }
import ./orders
import ./people
import ./planks

with scenarios

test "a plank that the buyer ticks as gone isn't suggested again" with test_tabs {
  play(() => {
    yard = open_yard_with(offer_w14)
    tab = yard.buyer.open_tab("/tops/{yard.top_id}")
    for is_ticking in [false, true] {
      tab.click("Log W14 · Widest first")
      tab.click("Accept for $300.00")
      tab.click("Accept")
      tab.click("Cancel order")
      expect tab.count(css("dialog :checked")) == 0
      if is_ticking { tab.click("No. 2: 96” × 13” × 2”") }
      tab.click("Cancel it")
    }

    expect listed_numbers(tab) == [1, 3, 4]
    expect tab.is_visible("Accept for $280.00")
  })
}

fn Yard.order_and_cancel(self, gone: List<Int>) {
  @buyer.send(accepting(@buyer, @top_id))
  @cancel(gone)
}

fn Yard.suggested(self) -> List<Int> { numbers_of(widest_first_deal(@buyer, @top_id).set.planks) }

// This is in sixteenths of an inch.
fn Yard.shortfalls(self) -> List<Int> { @comparison().shortfalls.map(it => it.short_by) }

test "a page that still shows a set with a gone plank can't order it" {
  play(() => {
    yard = open_yard_with(offer_w14)
    as_seen = accepting(yard.buyer, yard.top_id)
    yard.order_and_cancel([2])
    expect yard.buyer.send(as_seen) fails e and e.code == "changed_elsewhere"
    expect yard.buyer.send(Server.orders.list()).is_empty() and yard.suggested() == [1, 3, 4]
  })
}

test "gone planks don't count toward a log's width, after a restart or an edit" {
  play(() => {
    yard = open_yard_with(offer_w14)
    yard.order_and_cancel([2])
    yard.order_and_cancel([4])
    expect yard.shortfalls() == [11 * 16]
    kill()
    start([])
    expect yard.shortfalls() == [11 * 16]
    yard.change(plank(2, "96", "13", "2", 90))
    expect yard.shortfalls() == [11 * 16]
  })
}

test "only its sawyer can put a gone plank back, which then has the price that they last gave it" {
  play(() => {
    yard = open_yard_with(offer_w14)
    yard.order_and_cancel([2])
    yard.order_and_cancel([4])
    yard.change(plank(2, "96", "13", "2", 90))

    putting_back = Server.planks.put_back(yard.log_id, Seen.of(plank(2, "96", "13", "2", 90)))
    expect yard.buyer.send(putting_back) fails e and e.kind is :forbidden
    expect yard.amos.send(putting_back) fails e and e.kind is :not_found
    at_old_price = Server.planks.put_back(yard.log_id, Seen.of(plank(2, "96", "13", "2", 100)))
    expect yard.eli.send(at_old_price) fails e and e.code == "changed_elsewhere"
    expect yard.shortfalls() == [11 * 16]

    yard.eli.send(putting_back)
    expect yard.suggested() == [2, 1, 3]
    expect tally.price(widest_first_deal(yard.buyer, yard.top_id).set.planks) == 290
  })
}

test "a log's screen shows its gone planks, which its sawyer can edit, put back or withdraw"
    with test_tabs {
  play(() => {
    yard = open_yard_with(offer_w14)
    yard.order_and_cancel([2])
    yard.order_and_cancel([4])
    statuses = css("tbody td:nth-child(2)")
    office = yard.buyer.open_tab("/logs/{yard.log_id}")
    expect office.texts(css("tbody tr:nth-child(2) td"))
      == ["No. 2", "Reported gone", "96”", "13”", "2”", "17.3", "$100.00", "$5.77"]
    expect office.texts(css(".prospects .badge")) == ["11” short of the width"]
    expect not office.is_visible("Put back plank 2")

    tab = yard.eli.open_tab("/logs/{yard.log_id}")
    expect tab.value("Plank no.") == "5" and not tab.is_visible("Put back plank 1")
    tab.click("Edit plank 2")
    tab.type(css("dialog [inputmode=decimal]"), "90")
    tab.click("Save")
    expect tab.texts(statuses) == ["On offer", "Reported gone", "On offer", "Reported gone"]

    tab.click("Put back plank 2")
    tab.click("Withdraw plank 4")
    tab.click(css("dialog .danger"))
    expect tab.texts(statuses) == ["On offer", "On offer", "On offer"]
    expect tab.texts(css(".prospects .badge")) == ["This log makes it, for $290.00 widest first"]
  })
}

test "a plank stays gone while its sawyer is disabled, and once they're back" with test_tabs {
  play(() => {
    yard = open_yard_with(offer_w14)
    eli_id = id_of(yard.buyer, "eli")
    yard.order([1, 2, 3])
    yard.buyer.send(Server.people.set_disabled(eli_id, true))
    yard.cancel([2])
    expect yard.buyer.open_tab("/logs/{yard.log_id}").texts(css("tbody td:nth-child(2)"))
      == ["Reported gone"]

    yard.buyer.send(Server.people.set_disabled(eli_id, false))
    expect yard.suggested() == [1, 3, 4]
  })
}

test "a log can be removed once its order is canceled, though a plank is gone" with test_tabs {
  play(() => {
    yard = open_yard()
    yard.order([1, 4, 6])
    yard.cancel([6])
    tab = yard.eli.open_tab("/logs/{yard.log_id}")
    tab.click("Remove log")
    tab.click("Remove")
    expect yard.buyer.send(Server.logs.list()).map(log => Text(log.details.mark)) == ["A-7"]
  })
}
