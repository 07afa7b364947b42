// A sawyer may correct a log's drying or note while its planks are on order.
import test_tabs { BrowserTab, css }
import server/scenarios { checkpoint, wait }
import ../share/lumber { LogDetails }
import ./helpers/samples { offer_e1, walnut }
import ./helpers/yard { Yard, open_yard, open_yard_with }
import ./main { play }
import ./orders

with scenarios, test_tabs

fn infested() -> LogDetails {
  LogDetails { ..walnut("W20"), drying: :green, note: "Powderpost beetle" }
}

test "a log's drying can change after a sale, but the order keeps what was accepted" {
  play(() => {
    yard = open_yard_with(offer_e1)
    yard.order([2, 3, 1])
    green = LogDetails { ..walnut("E-1"), drying: :green }
    expect yard.eli.send(yard.editing_log(green)) == green
    expect yard.buyer.send(Server.orders.one(yard.top_id)).set.log == walnut("E-1")
  })
}

test "an awaited order and its printout say that its log is now green, and has beetles" {
  set_time_limit(2m)
  play(() => {
    yard = open_yard()
    yard.order([1, 4, 6])
    tabs = [yard.buyer, yard.eli].map(it => it.open_tab("/orders/{yard.top_id}"))
    yard.edit_log(infested())
    wait(15s)
    for tab in tabs {
      tab.set_printing(true)
      expect tab.texts(css(".correction p")) == [
        "This log has changed since the order was accepted.",
        "It was accepted as kiln-dried, with no note.",
        "It's now green, with this note:",
        "Powderpost beetle",
      ]
      expect tab.is_visible("Powderpost beetle") and tab.is_visible("$350.00")
      expect tab.texts(css(".set-details .badge")) == ["Kiln-dried"]
    }
  })
}

fn badges(tab: BrowserTab) -> List<Text> { tab.texts(css("tbody .badge")) }

test "Orders marks the order until its log is put back, and nobody else hears of it" {
  play(() => {
    yard = open_yard()
    yard.order([1, 4, 6])
    wait(1m)  // so that the news of the order has been mailed
    (since, tabs) = (checkpoint(), [yard.buyer, yard.eli].map(it => it.open_tab("/orders")))
    rivals_tab = yard.amos.open_tab("/orders")
    yard.edit_log(infested())
    wait(1m)
    for tab in tabs {
      expect badges(tab) == ["Awaited", "Log changed"] and tab.is_visible("$350.00")
    }

    rivals_tab.visit("/orders/{yard.top_id}")
    expect not rivals_tab.received_text().contains("Powderpost")
    expect since.outgoing_calls("MAIL").is_empty()

    yard.edit_log(walnut("W20"))
    wait(15s)
    for tab in tabs {
      expect badges(tab) == ["Awaited"]
      tab.click("Dining")
      expect tab.count(css(".correction")) == 0
    }
  })
}

test "a note that's taken off a log is a change too" {
  play(() => {
    yard = open_yard()
    yard.edit_log(infested())
    yard.order([1, 4, 6])
    yard.edit_log(LogDetails { ..infested(), note: "" })
    expect yard.buyer.open_tab("/orders/{yard.top_id}").texts(css(".correction p"))[1..] == [
      "It was accepted as green, with this note:",
      "Powderpost beetle",
      "It's now green, with no note.",
    ]
  })
}

// When the log is corrected, if the buyer has its order open and is about to decide.
type Timing = before_asking | behind_the_question | just_before_answering

// Presses `asking`, and then `answer`.
fn decide(yard: Yard, timing: Timing, asking: Str, answer: Str) -> BrowserTab {
  yard.order([1, 4, 6])
  tab = yard.buyer.open_tab("/orders/{yard.top_id}")
  if timing is not :before_asking { tab.click(asking) }
  yard.edit_log(infested())
  if timing is not :just_before_answering { wait(15s) }
  if timing is :before_asking { tab.click(asking) }
  tab.click(answer)
  tab
}

test "a corrected order is received at once, with its accepted details, and the buyer has been told" {
  play(() => {
    (yard, timing) = (open_yard(), each(Timing.all))
    tab = decide(yard, timing, "Mark as received", "Yes, all of them")
    expect tab.is_visible("Received Mar 1, 2027")
    expect tab.texts(css(".set-details .badge")) == ["Kiln-dried"]
    expect not tab.has_text(css("main"), "Powderpost") and tab.count(css(".correction")) == 0

    wait(1m)
    news = "Log W20 has just changed. It's now green, with this note: Powderpost beetle"
    expect tab.is_visible(news) == (timing != :before_asking)
    tab.click("Orders")
    expect badges(tab) == ["Received"]
  })
}

test "a corrected order is canceled at once" {
  play(() => {
    yard = open_yard()
    tab = decide(yard, each(Timing.all), "Cancel order", "Cancel it")
    expect tab.address() == "/tops/{yard.top_id}" and yard.ordered().is_empty()
  })
}
