// Choosing a set's planks by hand.
import calls { Seen }
import test_tabs { BrowserTab, css }
import server/scenarios { becomes_true, checkpoint, consistently, last_as_reply, wait }
import ../share/helpers { inches }
import ../share/lumber { LogDetails, Top }
import ./helpers/requests { removing }
import ./helpers/samples { dining_table, plank, sized, walnut }
import ./helpers/screens { listed_numbers, ticked, toggle }
import ./helpers/users { id_of }
import ./helpers/yard { Yard, open_yard }
import ./logs
import ./main { play }
import ./orders { Deal }
import ./people
import ./tops

with scenarios, test_tabs

fn summary(tab: BrowserTab) -> List<Text> { tab.texts(css(".choice-summary > *")) }

const spare_6 = "There's a plank to spare: the top is spanned without plank 6."

test "the figures follow the ticks, and the order, its printout and its email have those planks" {
  play(() => {
    (yard, since) = (open_yard(), checkpoint())
    tab = yard.choose([])
    expect tab.texts(css(".offers label")) == [
      "No. 1: 96” × 18” × 2” $180.00",
      "No. 2: 96” × 16” × 2” $160.00",
      "No. 3: 96” × 14” × 2” $140.00",
      "No. 4: 96” × 12” × 2” $110.00",
      "No. 5: 96” × 9 1/2” × 2” $85.00",
      "No. 6: 96” × 7 1/2” × 2” $60.00",
      "No. 7: 60” × 20” × 2” It's too short. $50.00",
    ]
    expect ticked(tab) == [1, 2, 3]
    expect tab.texts(css(".offers label:has(:disabled) small")) == ["It's too short."]

    toggle(tab, 1)
    expect summary(tab) == ["7” short of the width"] and tab.is_disabled("Accept for $300.00")
    expect tab.texts(css(".stats dd")) == ["29”", "7” short", "–", "$300.00", "for 2 planks"]
    toggle(tab, 6)
    expect summary(tab) == ["36” wide, 23.0 bd ft of waste"]
      and tab.is_enabled("Accept for $360.00")
    toggle(tab, 4)
    expect summary(tab) == ["47 1/2” wide, 39.0 bd ft of waste", spare_6]
    expect tab.texts(css(".stats dd")) == [
      "47 1/2”",
      "11 1/2” to spare",
      "59%",
      "39.0 of 66.0 board feet",
      "$470.00",
      "for 4 planks",
    ]
    expect tab.texts(css(".sawn")) == ["No. 2", "No. 3", "No. 4", "No. 6"]

    tab.click("Accept for $470.00")
    expect tab.texts(css("dialog p"))
      == ["{spare_6} This orders planks 2, 3, 4 and 6 from eli@example.com (eli), out of log W20."]
    tab.click("Accept")
    expect tab.address() == "/orders/{yard.top_id}" and yard.on_offer() == [1, 5, 7]
    tab.set_printing(true)
    expect listed_numbers(tab) == [2, 3, 4, 6] and tab.is_visible("$470.00")

    wait(20s)
    expect last_as_reply(since.outgoing_calls("MAIL eli@example.com")).body.lines()[3..8] == [
      "No. 2: 96” × 16” × 2”, $160.00",
      "No. 3: 96” × 14” × 2”, $140.00",
      "No. 4: 96” × 12” × 2”, $110.00",
      "No. 6: 96” × 7 1/2” × 2”, $60.00",
      "Total: $470.00",
    ]
  })
}

test "choosing starts from whichever set is open, lasts through a reload, and may have no planks" {
  play(() => {
    yard = open_yard()
    tab = yard.buyer.open_tab("/tops/{yard.top_id}")
    tab.click("Choose planks")
    expect ticked(tab) == [1, 4, 6]

    toggle(tab, 5)
    tab.reload()
    expect listed_numbers(tab) == [1, 4, 5, 6] and summary(tab)[1] == spare_6
    for number in [1, 4, 5, 6] { toggle(tab, number) }
    expect summary(tab) == ["36” short of the width"] and tab.is_disabled("Accept for $0.00")

    tab.click("Back to the sets")
    tab.click("Choose planks")
    expect ticked(tab) == [1, 4, 6]
  })
}

test "there's a plank to spare if the others are exactly wide enough, but not a sixteenth less" {
  play(() => {
    (yard, is_exact) = (open_yard(), each(true, false))
    yard.offer(plank(8, "96", "2", "2", 5))
    if not is_exact { yard.change(plank(6, "96", "7 7/16", "2", 60)) }
    expect yard.choose([1, 6, 8]).has_text(css("main"), "spanned without plank 8") == is_exact
  })
}

test "a plank that's too thin or narrow can't be ticked, even by a link, and a gone one isn't there" {
  play(() => {
    yard = open_yard()
    yard.order([1, 4, 6])
    yard.cancel([6])
    yard.change(plank(3, "96", "14", "1", 140))
    yard.change(plank(5, "96", "1", "2", 85))
    yard.edit_top(Top { ..dining_table(), trim: inches("1/2") })

    tab = yard.buyer.open_tab("/tops/{yard.top_id}/choose/{yard.log_id}?ticks=2-2-3-3-5-6-7-x")
    expect tab.texts(css(".offers label:has(:disabled) small"))
      == ["It's too thin.", "It's too narrow to trim.", "It's too short."]
    expect not tab.has_text(css(".offers"), "No. 6") and listed_numbers(tab) == [2]
  })
}

test "ticks reserve nothing, no sawyer learns of them, and a sawyer can't choose" {
  play(() => {
    yard = open_yard()
    before = (yard.eli.send(Server.logs.list()), yard.eli.send(Server.tops.compare(yard.top_id)))
    _ = yard.choose([1, 4])
    wait(15s)
    expect (yard.eli.send(Server.logs.list()), yard.eli.send(Server.tops.compare(yard.top_id)))
      == before

    for sawyer in [yard.eli, yard.amos] {
      tab = sawyer.open_tab("/tops/{yard.top_id}")
      expect not tab.is_visible("Choose planks")
      tab.visit("/tops/{yard.top_id}/choose/{yard.log_id}?ticks=1")
      expect tab.is_visible("Only the shop's buyer can do that.")
    }
  })
}

test "a ticked plank that leaves the offer is named and unticked, and nothing takes its place" {
  play(() => {
    yard = open_yard()
    tab = yard.choose([1, 4])
    yard.withdraw(3)
    wait(15s)
    expect tab.texts(css(".alert")) == ["Unticked plank 3, which left the offer."]
    expect ticked(tab) == [2, 4] and summary(tab) == ["9” short of the width"]

    yard.offer(plank(3, "96", "14", "2", 140))
    wait(15s)
    if each(true, false) { tab.reload() }
    expect ticked(tab) == [2, 4]
    toggle(tab, 3)
    expect tab.count(css(".alert")) == 0
    tab.click("Accept for $410.00")
    tab.click("Accept")
    expect yard.ordered() == [[2, 3, 4]]
  })
}

type Loss = shortened | top_thickened | sold | wood_changed | sawyer_disabled | log_removed

test "however ticked planks are lost, each is named, and the other ticks stay" {
  play(() => {
    (yard, loss) = (open_yard(), each(Loss.all))
    Yard { buyer, eli, log_id, .. } = copy yard
    yard.change(plank(2, "96", "16", "3", 160))
    tab = yard.choose([1, 4])
    match loss {
      :shortened => yard.change(plank(3, "71", "14", "2", 140))
      :top_thickened => yard.edit_top(Top { ..dining_table(), size: sized("72", "36", "3") })
      :sold => {
        other_id = buyer.send(Server.tops.post(dining_table()))
        buyer.send(Server.orders.accept(Seen.of(Deal { ..yard.deal([1, 4, 6]), top_id: other_id })))
      }
      :wood_changed => yard.edit_log(LogDetails { ..walnut("W20"), wood: :cherry })
      :sawyer_disabled => buyer.send(Server.people.set_disabled(id_of(buyer, "eli"), true))
      :log_removed => eli.send(removing(eli, log_id))
    }

    (kept, named): (List<Int>, Str) = match loss {
      :shortened => ([2, 4], "plank 3, which became too short")
      :top_thickened => ([2], "planks 3 and 4, which became too thin")
      :sold => ([2, 3], "plank 4, which left the offer")
      :wood_changed => ([], "planks 2, 3 and 4, which became the wrong wood")
      :sawyer_disabled | :log_removed => ([], "planks 2, 3 and 4, which left the offer")
    }

    wait(15s)
    expect tab.texts(css(".alert")) == ["Unticked {named}."] and ticked(tab) == kept
  })
}

test "the buyer who is choosing is told if the top gets another's order" {
  play(() => {
    yard = open_yard()
    tab = yard.choose([1, 4])
    yard.order([1, 4, 6])
    expect becomes_true(15s, () => tab.is_visible("See the order"))
    expect not tab.has_text(css("main"), "Accept for")
  })
}

test "planks that another buyer orders for this top are named, and stay unticked if that's canceled" {
  play(() => {
    yard = open_yard()
    (ordered, named, kept): (List<Int>, Str, List<Int>) =
      each(([1, 4, 6], "planks 1, 4 and 6", []), ([1, 2, 3], "plank 1", [4, 6]))
    tab = yard.choose([2, 3, 4, 6])
    yard.order(ordered)
    expect becomes_true(15s, () => tab.is_visible("See the order"))
    yard.cancel([])
    wait(15s)
    expect ticked(tab) == kept
    expect tab.texts(css(".alert")) == ["Unticked {named}, which left the offer."]
    expect tab.is_disabled(css("button", showing: "Accept for"))
  })
}

test "a buyer is never told that the planks of their own order have left the offer" {
  play(() => {
    yard = open_yard()
    tab = yard.choose([1, 4])
    tab.click("Accept for $410.00")
    tab.set_network(:late_request(2s), only: "/_calls/orders/one")
    tab.click("Accept")
    expect consistently(10s, () => not tab.screen().contains("Unticked"))
    expect tab.address() == "/orders/{yard.top_id}"
  })
}

test "on a phone, a tick doesn't move the list, and the totals and Accept stay in view" {
  play(() => {
    yard = open_yard()
    for number in 8..=30 { yard.offer(plank(number, "80", "9 7/16", "1 3/4", 1000)) }

    tab = yard.choose([])
    tab.resize(360, 700)
    rows = tab.bounding_boxes(css(".offers label"))
    expect rows.all(row => row.height >= 44 and row.x + row.width <= 360)

    toggle(tab, 1)
    expect tab.bounding_boxes(css(".offers label")) == rows
    (bar, nav) = (tab.bounding_boxes(css(".choice-bar"))[0], tab.bounding_boxes(css("nav"))[0])
    expect (bar.y + bar.height - nav.y).abs() <= 1 and bar.height < 100
  })
}
