// Sizes as people type them, on the page or straight to the server.
import test_tabs { css, role }
import server/scenarios
import ./account { joined, signed_in }
import ./fixtures { dining_table, offer_w1 }
import ./main { play }
import ./tops

with scenarios, test_tabs

test "a width with a missed space is refused, and counts once it's written with the space" {
  play(() => {
    eli = joined("eli")
    _ = signed_in("admin").send(Server.tops.post(dining_table()))
    tab = eli.open_tab("/logs/{offer_w1(eli, [1, 2])}")
    tab.type(role(:field, "Width"), "71/2")
    tab.type("Price ($)", "60")
    tab.click("Offer plank")
    expect tab.texts(css(".prospects .badge")) == ["11” short of the width"]
    expect tab.has_text(css(".field-error"), "1 3/4, with a space before the fraction")

    tab.type(role(:field, "Width"), "7 1/2")
    tab.click("Offer plank")
    expect tab.texts(css(".prospects .badge")) == ["4” short of the width"]
  })
}
