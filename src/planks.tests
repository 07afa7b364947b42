import test_tabs { css, role }
import server/scenarios { becomes_true, consistently, wait }
import ./helpers/samples { offer_e1, offer_log, plank, sized, walnut }
import ./helpers/users { joined, signed_in }
import ./helpers/yard { open_yard_with }
import ./logs
import ./main { play }

test "a sawyer lists planks, typing only a width and a price after the first"
    with scenarios, test_tabs {
  play(() => {
    eli = joined("eli")
    tab = eli.open_tab("/logs/{offer_log(eli, walnut("W-1"), [])}")
    tab.type(role(:field, "Length"), "8'")
    tab.type(role(:field, "Width"), "12")
    tab.type(role(:field, "Thickness"), "8/4")
    tab.type("Price ($)", "100")
    tab.click("Offer plank")
    expect tab.value("Plank no.") == "2" and tab.is_focused(css("#next-width"))

    tab.type(role(:field, "Width"), "9 1/2")
    tab.type("Price ($)", "85.50")
    tab.click("Offer plank")
    expect tab.texts(css("tbody td")) == [
      "No. 1", "On offer", "96”", "12”", "2”", "16.0", "$100.00", "$6.25", "",
      "No. 2", "On offer", "96”", "9 1/2”", "2”", "12.7", "$85.50", "$6.75", "",
    ]

    tab.click("My logs")
    expect tab.texts(css("tbody td")) == ["W-1", "Walnut", "Kiln-dried", "2", "28.7", "$185.50"]
  })
}

test "a sawyer changes a plank's price, and withdraws it" with scenarios, test_tabs {
  play(() => {
    eli = joined("eli")
    tab = eli.open_tab("/logs/{offer_e1(eli)}")
    tab.click("Edit plank 4")
    tab.type(css("dialog [inputmode=decimal]"), "0")
    tab.click("Save")
    expect tab.is_visible("Enter a price from $0.01 to $50,000.")
    tab.type(css("dialog [inputmode=decimal]"), "66")
    tab.click("Save")
    expect tab.is_visible("$66.00") and tab.is_visible("$5.50")

    tab.click("Withdraw plank 4")
    tab.click(css("dialog .danger"))
    expect tab.texts(css("tbody td:first-child")) == ["No. 1", "No. 2", "No. 3", "No. 5", "No. 6"]
  })
}

test "a plank is offered once, whatever the network does" with scenarios, test_tabs {
  play(() => {
    eli = joined("eli")
    id = offer_e1(eli)
    tab = eli.open_tab("/logs/{id}")
    tab.type(role(:field, "Width"), "10")
    tab.type("Price ($)", "80")
    tab.set_network(each(:lost_request(1), :lost_reply(1)))
    tab.click("Offer plank")
    wait(45s)
    expect eli.send(Server.logs.one(id)).on_offer.size == 7 and tab.value("Plank no.") == "8"
  })
}

test "a log can't have two planks with one number" with scenarios {
  play(() => {
    eli = joined("eli")
    again = Server.planks.offer(offer_e1(eli), plank(2, "96", "10", "2", 80))
    expect eli.send(again) fails e and e.message == "This log already has a plank 2."
  })
}

test "nobody else can offer, change or withdraw a sawyer's planks" with scenarios, test_tabs {
  play(() => {
    id = offer_e1(joined("eli"))
    terms = Terms { size: sized("96", "12", "2"), price: 100 }
    for (other, kind) in [
      (signed_in("admin"), calls.CallErrorKind.forbidden),
      (joined("amos"), calls.CallErrorKind.not_found),
    ] {
      cheaper = Edit.of(terms, Terms { ..terms, price: 1 })
      expect other.send(Server.planks.update(id, 1, cheaper)) fails e and e.kind == kind
      expect other.send(Server.planks.offer(id, plank(7, "96", "9", "2", 5))) fails e
        and e.kind == kind
      first = Seen.of(plank(1, "96", "12", "2", 100))
      expect other.send(Server.planks.withdraw(id, first)) fails e and e.kind == kind
    }

    tab = signed_in("admin").open_tab("/logs/{id}")
    expect tab.is_visible("$120.50")
    expect not tab.is_visible("Offer plank") and not tab.is_visible("Edit plank 1")
  })
}

test "a plank's editor stays shut once the plank has been sold, even if the order is canceled"
    with scenarios, test_tabs {
  play(() => {
    yard = open_yard_with(offer_e1)
    tab = yard.eli.open_tab("/logs/{yard.log_id}")
    tab.click("Edit plank 2")
    yard.order([2, 3, 1])
    expect becomes_true(15s, () => tab.count(css("dialog")) == 0)

    yard.cancel([])
    expect consistently(15s, () => tab.count(css("dialog")) == 0)
  })
}

test "a dialog about a plank that has gone doesn't come back for the next with its number"
    with scenarios, test_tabs {
  play(() => {
    yard = open_yard_with(offer_e1)
    tab = yard.eli.open_tab("/logs/{yard.log_id}")
    tab.click(each("Edit plank 2", "Withdraw plank 2"))
    if each(true, false) {
      yard.withdraw(2)
      wait(15s)
      yard.offer(plank(2, "72", "6", "1", 10))
    } else {
      yard.order([2, 3, 1])
      wait(15s)
      yard.cancel([])
    }

    wait(15s)
    expect tab.count(css("dialog")) == 0
    tab.click("Edit plank 2")
    expect tab.is_visible("Plank 2")
  })
}

test "the form follows the highest-numbered plank, and has no number after 99"
    with scenarios, test_tabs {
  play(() => {
    eli = joined("eli")
    sawn = [plank(99, "84", "12", "1 1/2", 100), plank(5, "96", "12", "2", 100)]
    tab = eli.open_tab("/logs/{offer_log(eli, walnut("W-1"), sawn)}")
    fields = ["Plank no.", "Length", "Width", "Thickness"]
    expect fields.map(label => tab.value(role(:field, label))) == ["", "84", "", "1 1/2"]
  })
}
