// Two sawyers may have the same name, and logs that are alike.
import test_tabs { BrowserTab, css }
import server/scenarios { becomes_true, wait }
import ./helpers/requests { accepting }
import ./helpers/samples { dining_table, offer_w14 }
import ./helpers/users { id_of, joined_as_eli_yoder, set_contact, signed_in }
import ./main { play }
import ./people
import ./tops

with scenarios, test_tabs

test "the buyer can tell a stranger's set from that of a sawyer with the same name" {
  play(() => {
    buyer = signed_in("admin")
    _ = offer_w14(joined_as_eli_yoder("eli", "330-555-0142"))
    _ = offer_w14(joined_as_eli_yoder("stranger", "330-555-0199"))
    tab = buyer.open_tab("/tops/{buyer.send(Server.tops.post(dining_table()))}")

    // Of two sets that tie, the newer log's comes first.
    expect tab.has_text(css(".set-details"), "stranger@example.com")
    tab.click(css(".sets tbody tr:nth-child(2) button"))
    expect tab.has_text(css(".set-details"), "eli@example.com")
    tab.click("Accept for $280.00")
    expect tab.has_text(css("dialog"), "eli@example.com")
    tab.click("Accept")
    expect tab.has_text(css(".parties"), "eli@example.com")
  })
}

const twins: [Str] = ["eli", "stranger"]
const phones: [Str] = ["330-555-0142", "330-555-0199"]

fn addresses_in(tab: BrowserTab, part: Str) -> List<Text> {
  twins.map(name => Text("{name}@example.com")).filter(address => tab.has_text(css(part), address))
}

test "wherever the shop deals with a log, it's shown that log's sawyer's address, and no other" {
  play(() => {
    (buyer, chosen) = (signed_in("admin"), each(0, 1))
    sawyers = [0, 1].map(i => joined_as_eli_yoder(twins[i], phones[i]))
    (log_ids, top_id) = (sawyers.map(offer_w14), buyer.send(Server.tops.post(dining_table())))
    (log_id, address) = (log_ids[chosen], [Text("{twins[chosen]}@example.com")])

    tab = buyer.open_tab("/logs/{log_id}")
    expect addresses_in(tab, "hgroup") == address
    tab.visit("/tops/{top_id}?log={log_id}")
    expect addresses_in(tab, ".set-details") == address
    tab.click("Accept for $300.00")
    expect addresses_in(tab, "dialog") == address
    tab.click("Accept")
    expect addresses_in(tab, ".set-details") == address and addresses_in(tab, ".parties") == address

    // An order stands whatever becomes of its sawyer's name or account.
    set_contact(sawyers[chosen], name: "Amos")
    buyer.send(Server.people.set_disabled(id_of(buyer, twins[chosen]), true))
    for path in ["/orders/{top_id}", Text("/logs/{log_id}")] {
      tab.visit(path)
      expect addresses_in(tab, "main") == address
    }
  })
}

test "a set never has another's address, and can't be accepted before its own has come" {
  play(() => {
    buyer = signed_in("admin")
    for i in 0..2 { _ = offer_w14(joined_as_eli_yoder(twins[i], phones[i])) }
    tab = buyer.open_tab("/tops/{buyer.send(Server.tops.post(dining_table()))}")
    tab.set_network(:offline)
    tab.click(css(".sets tbody tr:nth-child(2) button"))
    expect addresses_in(tab, "main").is_empty() and tab.is_disabled("Accept for $280.00")

    wait(each(1s, 2m))
    tab.set_network(:ok)
    expect becomes_true(1m, () => addresses_in(tab, "main") == ["eli@example.com"])
    expect tab.is_enabled("Accept for $280.00")
  })
}

test "no screen sends a sawyer anyone else's address, or their twin's phone" {
  play(() => {
    (buyer, own) = (signed_in("admin"), each(0, 1))
    sawyers = [0, 1].map(i => joined_as_eli_yoder(twins[i], phones[i]))
    log_ids = sawyers.map(offer_w14)
    top_ids = [0, 1, 2].map(_ => buyer.send(Server.tops.post(dining_table())))
    for i in 0..2 { buyer.send(accepting(buyer, top_ids[i])) }

    tab = sawyers[own].open_tab("/")
    for path in ["/logs", "/orders", "/people", "/account"] { tab.visit(path) }
    for id in log_ids { tab.visit("/logs/{id}") }
    for id in top_ids {
      tab.visit("/tops/{id}")
      tab.visit("/orders/{id}")
    }

    received = tab.received_text()
    expect received.contains(phones[own]) and not received.contains(phones[1 - own])
    expect not received.contains("{twins[1 - own]}@") and not received.contains("admin@")
  })
}

test "an order's printout has its sawyer's address" {
  play(() => {
    buyer = signed_in("admin")
    _ = offer_w14(joined_as_eli_yoder("eli", phones[0]))
    top_id = buyer.send(Server.tops.post(dining_table()))
    buyer.send(accepting(buyer, top_id))
    tab = buyer.open_tab("/orders/{top_id}")
    tab.set_printing(true)
    expect not tab.is_visible("Cancel order") and tab.is_visible(css(".parties .sawyer-email"))
    expect addresses_in(tab, ".parties") == ["eli@example.com"]
  })
}
