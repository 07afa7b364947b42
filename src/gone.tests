// Planks that the buyer reports gone when they cancel an order.
import calls { Seen }
import test_tabs { css }
import server/scenarios { checkpoint, kill, last_as_reply, start, wait }
import ../share/tally
import ./helpers/requests { accepting, widest_first_deal, winner_of }
import ./helpers/samples { numbers_of, offer_w14, plank }
import ./helpers/screens { listed_numbers, plank_numbers_in }
import ./helpers/users { id_of }
import ./helpers/yard { Yard, open_yard, open_yard_with }
import ./logs
import ./main { play }
import ./orders
import ./people
import ./planks

with scenarios

test "a plank that the buyer ticks as gone isn't suggested again" with test_tabs {
  play(() => {
    yard = open_yard_with(offer_w14)
    tab = yard.buyer.open_tab("/tops/{yard.top_id}")
    for is_ticking in [false, true] {
      tab.click("Log W14 · Widest first")
      tab.click("Accept for $300.00")
      tab.click("Accept")
      tab.click("Cancel order")
      expect tab.count(css("dialog :checked")) == 0
      if is_ticking { tab.click("No. 2: 96” × 13” × 2”") }
      tab.click("Cancel it")
    }

    expect listed_numbers(tab) == [1, 3, 4]
    expect tab.is_visible("Accept for $280.00")
  })
}

fn Yard.order_and_cancel(self, gone: List<Int>) {
  @buyer.send(accepting(@buyer, @top_id))
  @cancel(gone)
}

fn Yard.suggested(self) -> List<Int> { numbers_of(widest_first_deal(@buyer, @top_id).set.planks) }

// This is in sixteenths of an inch.
fn Yard.shortfalls(self) -> List<Int> { @comparison().shortfalls.map(it => it.short_by) }

test "a page that still shows a set with a gone plank can't order it" {
  play(() => {
    yard = open_yard_with(offer_w14)
    as_seen = accepting(yard.buyer, yard.top_id)
    yard.order_and_cancel([2])
    expect yard.buyer.send(as_seen) fails e and e.code == "changed_elsewhere"
    expect yard.buyer.send(Server.orders.list()).is_empty() and yard.suggested() == [1, 3, 4]
  })
}

test "gone planks don't count toward a log's width, after a restart or an edit" {
  play(() => {
    yard = open_yard_with(offer_w14)
    yard.order_and_cancel([2])
    yard.order_and_cancel([4])
    expect yard.shortfalls() == [11 * 16]
    kill()
    start([])
    expect yard.shortfalls() == [11 * 16]
    yard.change(plank(2, "96", "13", "2", 90))
    expect yard.shortfalls() == [11 * 16]
  })
}

test "a cancellation that reports a plank outside its order is refused, and changes nothing" {
  play(() => {
    yard = open_yard_with(offer_w14)
    yard.order([1, 2, 3])
    wait(1m)
    before = (yard.eli.send(Server.orders.list()), yard.eli.send(Server.logs.list()))
    since = checkpoint()
    for gone in [[4], [0], [100]] {
      expect yard.buyer.send(yard.canceling(each([], [2]) + gone)) fails e and e.kind is :invalid
    }

    wait(1m)
    expect (yard.eli.send(Server.orders.list()), yard.eli.send(Server.logs.list())) == before
    expect since.outgoing_calls("MAIL eli@example.com").is_empty()
  })
}

test "two cancellations race with different ticks, and just one's planks are gone" {
  play(() => {
    yard = open_yard_with(offer_w14)
    yard.order([1, 2, 3])
    rivals = [1, 2].map(number => yard.buyer.new_call(yard.canceling([number])))
    winner = winner_of(rivals)
    expect yard.suggested() == if winner == 0 { [2, 3, 4] } else { [1, 3, 4] }
  })
}

test "a crash or a failing disk never leaves an order canceled with its gone plank on offer" {
  play(() => {
    yard = open_yard_with(offer_w14)
    yard.order([1, 2, 3])
    call = yard.canceling([2])
    _ = simulate(() => yard.buyer.post_call(call))
    log = yard.eli.send(Server.logs.one(yard.log_id))
    counts = (log.sold.size, log.gone.size, log.on_offer.size)
    expect counts
      == if yard.eli.send(Server.orders.list()).is_empty() { (0, 1, 3) } else { (3, 0, 1) }
  })
}

test "the ticks are saved, whatever the network does" with test_tabs {
  play(() => {
    yard = open_yard_with(offer_w14)
    yard.order([1, 2, 3])
    tab = yard.buyer.open_tab("/orders/{yard.top_id}")
    tab.click("Cancel order")
    for number in [1, 2] { tab.click("No. {number}: 96” × 13” × 2”") }
    tab.set_network(each(:lost_request(1), :lost_reply(1), :repeat(5s)))
    tab.click("Cancel it")
    wait(45s)
    expect tab.address() == "/tops/{yard.top_id}" and tab.is_visible("12” short of the width")
  })
}

test "no plank is ticked at first, whatever was ticked before" with test_tabs {
  play(() => {
    yard = open_yard_with(offer_w14)
    yard.order([1, 2, 3])
    tab = yard.buyer.open_tab("/orders/{yard.top_id}")
    tab.click("Cancel order")
    tab.click("No. 2: 96” × 13” × 2”")
    expect tab.count(css("dialog :checked")) == 1
    if each(true, false) { tab.click("Keep it") } else { tab.reload() }
    tab.click("Cancel order")
    expect tab.count(css("dialog :checked")) == 0
  })
}

test "ticks that were meant for one order don't go to the next for that top" with test_tabs {
  play(() => {
    yard = open_yard_with(offer_w14)
    yard.order([1, 2, 3])
    tab = yard.buyer.open_tab("/orders/{yard.top_id}")
    tab.click("Cancel order")
    tab.click("No. 2: 96” × 13” × 2”")

    tab.hide()
    yard.cancel([])
    yard.order([1, 2, 3])
    tab.show()
    wait(15s)
    expect tab.count(css("dialog :checked")) == 0
    tab.click("Cancel it")
    expect tab.has_text(css("body"), "changed") and yard.buyer.send(Server.orders.list()).size == 1
  })
}

test "only its sawyer can put a gone plank back, which then has the price that they last gave it" {
  play(() => {
    yard = open_yard_with(offer_w14)
    yard.order_and_cancel([2])
    yard.order_and_cancel([4])
    yard.change(plank(2, "96", "13", "2", 90))

    putting_back = Server.planks.put_back(yard.log_id, Seen.of(plank(2, "96", "13", "2", 90)))
    expect yard.buyer.send(putting_back) fails e and e.kind is :forbidden
    expect yard.amos.send(putting_back) fails e and e.kind is :not_found
    at_old_price = Server.planks.put_back(yard.log_id, Seen.of(plank(2, "96", "13", "2", 100)))
    expect yard.eli.send(at_old_price) fails e and e.code == "changed_elsewhere"
    expect yard.shortfalls() == [11 * 16]

    yard.eli.send(putting_back)
    expect yard.suggested() == [2, 1, 3]
    expect tally.price(widest_first_deal(yard.buyer, yard.top_id).set.planks) == 290
  })
}

test "a log's screen shows its gone planks, which its sawyer can edit, put back or withdraw"
    with test_tabs {
  play(() => {
    yard = open_yard_with(offer_w14)
    yard.order_and_cancel([2])
    yard.order_and_cancel([4])
    statuses = css("tbody td:nth-child(2)")
    office = yard.buyer.open_tab("/logs/{yard.log_id}")
    expect office.texts(css("tbody tr:nth-child(2) td"))
      == ["No. 2", "Reported gone", "96”", "13”", "2”", "17.3", "$100.00", "$5.77"]
    expect office.texts(css(".prospects .badge")) == ["11” short of the width"]
    expect not office.is_visible("Put back plank 2")

    tab = yard.eli.open_tab("/logs/{yard.log_id}")
    expect tab.value("Plank no.") == "5" and not tab.is_visible("Put back plank 1")
    tab.click("Edit plank 2")
    tab.type(css("dialog [inputmode=decimal]"), "90")
    tab.click("Save")
    expect tab.texts(statuses) == ["On offer", "Reported gone", "On offer", "Reported gone"]

    tab.click("Put back plank 2")
    tab.click("Withdraw plank 4")
    tab.click(css("dialog .danger"))
    expect tab.texts(statuses) == ["On offer", "On offer", "On offer"]
    expect tab.texts(css(".prospects .badge")) == ["This log makes it, for $290.00 widest first"]
  })
}

test "a plank stays gone while its sawyer is disabled, and once they're back" with test_tabs {
  play(() => {
    yard = open_yard_with(offer_w14)
    eli_id = id_of(yard.buyer, "eli")
    yard.order([1, 2, 3])
    yard.buyer.send(Server.people.set_disabled(eli_id, true))
    yard.cancel([2])
    expect yard.buyer.open_tab("/logs/{yard.log_id}").texts(css("tbody td:nth-child(2)"))
      == ["Reported gone"]

    yard.buyer.send(Server.people.set_disabled(eli_id, false))
    expect yard.suggested() == [1, 3, 4]
  })
}

// Returns the lines of the letter about a cancellation, without the link at its end.
fn letter_about(gone: List<Int>) -> List<Text> {
  (yard, since) = (open_yard_with(offer_w14), checkpoint())
  yard.order([1, 2, 3])
  wait(20s)
  yard.cancel(gone)
  wait(20s)
  lines =
    last_as_reply(since.outgoing_calls("MAIL eli@example.com")).body.lines().map(line => Text(line))
  lines[..lines.size - 2]
}

test "the sawyer is told which planks are back on offer, and which were reported gone" {
  play(() => {
    expect letter_about([2]) == [
      "The order is canceled, and these planks are back on offer.",
      "",
      "From log W14, for Dining:",
      "No. 1: 96” × 13” × 2”, $100.00",
      "No. 3: 96” × 13” × 2”, $100.00",
      "Total: $200.00",
      "",
      "The shop reported these planks gone. If you still have one, put it back on offer under My logs.",
      "",
      "From log W14, for Dining:",
      "No. 2: 96” × 13” × 2”, $100.00",
      "Total: $100.00",
    ]
  })
}

test "a letter names each plank once, under the right heading, whichever are gone" {
  play(() => {
    gone = [1, 2, 3].filter(_ => each(false, true))
    lines = letter_about(gone)
    expect lines[0].starts_with("The order is canceled")
    expect lines[0].contains("these planks are back") == (gone.size < 3)

    heading = lines.find_where(line => line.contains("reported these planks gone"))
    expect (heading is none) == gone.is_empty()
    at = heading else lines.size
    expect plank_numbers_in(lines[..at]) == [1, 2, 3].filter(number => not gone.has(number))
    expect plank_numbers_in(lines[at..]) == gone
  })
}

test "a log can be removed once its order is canceled, though a plank is gone" with test_tabs {
  play(() => {
    yard = open_yard()
    yard.order([1, 4, 6])
    yard.cancel([6])
    tab = yard.eli.open_tab("/logs/{yard.log_id}")
    tab.click("Remove log")
    tab.click("Remove")
    expect yard.buyer.send(Server.logs.list()).map(log => Text(log.details.mark)) == ["A-7"]
  })
}
