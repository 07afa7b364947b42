// Two sawyers may have the same name, and logs that are alike.
import test_tabs { css }
import server/scenarios
import ./account { signed_in }
import ./fixtures { dining_table, joined_as_eli_yoder, offer_w14 }
import ./main { play }
import ./tops

with scenarios, test_tabs

test "the buyer can tell a stranger's set from that of a sawyer with the same name" {
  play(() => {
    buyer = signed_in("admin")
    _ = offer_w14(joined_as_eli_yoder("eli", "330-555-0142"))
    _ = offer_w14(joined_as_eli_yoder("stranger", "330-555-0199"))
    tab = buyer.open_tab("/tops/{buyer.send(Server.tops.post(dining_table()))}")

    // Of two sets that tie, the newer log's comes first.
    expect tab.has_text(css(".set-details"), "stranger@example.com")
    tab.click(css(".sets tbody tr:nth-child(2) button"))
    expect tab.has_text(css(".set-details"), "eli@example.com")
    tab.click("Accept for $300.00")
    expect tab.has_text(css("dialog"), "eli@example.com")
    tab.click("Accept")
    expect tab.has_text(css(".parties"), "eli@example.com")
  })
}
