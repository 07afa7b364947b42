import calls { Seen }
import test_tabs { BrowserTab, css }
import server/scenarios { becomes_true }
import ./account { joined, signed_in }
import ./fixtures { farm_table, offer_amoss_log, offer_elis_log, offer_log, plank, sized, walnut }
import ./main { play }
import ./planks
import ./tops

test "the buyer compares each log's set by price and waste" with scenarios, test_tabs {
  play(() => {
    buyer = signed_in("admin")
    _ = buyer.send(Server.tops.post(farm_table()))
    _ = (offer_elis_log(joined("eli")), offer_amoss_log(joined("amos")))
    tab = buyer.open_tab("/")
    expect tab.is_visible("2 sets, from $330.50")

    // The top has 27 board feet, Eli's set has 54, and Amos's has 30.8.
    tab.click("Farm table")
    expect tab.texts(css(".sets tbody td")) == [
      "Log E-1", "eli", "Kiln-dried", "3", "50% (27.0 bd ft)", "Lowest price $330.50",
      "Log A-7", "amos", "Kiln-dried", "4", "Least waste 12% (3.8 bd ft)", "$380.00",
    ]
    expect tab.texts(css(".set-details li")) == [
      "No. 2: 96” × 15” × 2” 14 1/2” wide once trimmed $120.50",
      "No. 3: 96” × 13 1/2” × 2” 13” wide once trimmed $110.00",
      "No. 1: 96” × 12” × 2” 11 1/2” wide once trimmed $100.00",
    ]
    expect tab.texts(css(".stats dd"))
      == ["39”", "3” to spare", "50%", "27.0 of 54.0 board feet", "$330.50", "for 3 planks"]

    tab.click("Waste")
    expect tab.texts(css(".sets td:first-child")) == ["Log A-7", "Log E-1"]
    tab.click("Log A-7")
    expect tab.texts(css(".stats dd"))
      == ["38”", "2” to spare", "12%", "3.8 of 30.8 board feet", "$380.00", "for 4 planks"]
  })
}

test "a set is drawn with each plank's size, and the part that goes into the top"
    with scenarios, test_tabs {
  play(() => {
    buyer = signed_in("admin")
    _ = (buyer.send(Server.tops.post(farm_table())), offer_elis_log(joined("eli")))
    tab = buyer.open_tab("/")

    // The last plank only has to give 8 1/2” of its 11 1/2”.
    in_top: List<Text> = ["72.0 × 14.5", "72.0 × 13.0", "72.0 × 8.5"]
    expect drawn_sizes(tab, ".top > *") == in_top
    tab.click("Farm table")
    expect drawn_sizes(tab, ".kept") == in_top
    expect drawn_sizes(tab, ".sawn") == ["96.0 × 15.0", "96.0 × 13.5", "96.0 × 12.0"]
  })
}

// Measures parts of a drawing in inches, going by the top's length of 72”.
fn drawn_sizes(tab: BrowserTab, parts: Str) -> List<Text> {
  inch = tab.bounding_boxes(css(".top, .kept"))[0].width / 72
  tab.bounding_boxes(css(parts))
    .map(box => Text("{(box.width / inch).to_fixed(1)} × {(box.height / inch).to_fixed(1)}"))
}

test "planks from two logs, or of another wood, never make a set" with scenarios, test_tabs {
  play(() => {
    (buyer, eli) = (signed_in("admin"), joined("eli"))
    top_id = buyer.send(Server.tops.post(farm_table()))
    first = offer_log(eli, walnut("E-1"), [plank(1, "72", "33", "2", 200)])
    _ = offer_log(eli, LogDetails { mark: "C-1", wood: :cherry }, [plank(1, "72", "40", "2", 200)])
    _ = offer_log(eli, walnut("No planks"), [])
    _ = offer_log(eli, walnut("E-2"), [
      plank(1, "72", "20", "2", 100),
      plank(2, "60", "20", "2", 100),
      plank(3, "60", "20", "2", 100),
      plank(4, "72", "20", "1", 100),
    ])

    tab = buyer.open_tab("/tops/{top_id}")
    expect tab.has_text(css(".empty"), "No single log can make this top yet.")
    expect tab.texts(css(".shortfalls a")) == ["Log E-1", "Log E-2"]
    expect tab.texts(css(".shortfalls small"))
      == ["eli", "eli · 2 planks too short · 1 plank too thin"]
    expect tab.texts(css(".shortfalls span"))
      == ["3 1/2” short of the width", "16 1/2” short of the width"]

    eli.send(Server.planks.offer(first, plank(2, "72", "4", "2", 20)))
    expect becomes_true(15s, () => tab.is_visible("0” to spare"))
    expect tab.texts(css(".shortfalls a")) == ["Log E-2"]
  })
}

test "a sawyer sees only their own sets, with no ranking" with scenarios, test_tabs {
  play(() => {
    amos = joined("amos")
    _ = signed_in("admin").send(Server.tops.post(farm_table()))
    _ = offer_elis_log(joined("eli"))
    tab = amos.open_tab("/")
    expect tab.is_visible("No set from you yet")

    _ = (offer_amoss_log(amos), offer_log(amos, walnut("A-8"), [plank(1, "72", "40", "2", 500)]))
    expect becomes_true(15s, () => tab.is_visible("2 of your logs can make it"))
    tab.click("Farm table")
    expect tab.texts(css(".sets td:last-child")) == ["$380.00", "$500.00"]
  })
}

test "the buyer is warned if a set would leave another top without any" with scenarios, test_tabs {
  play(() => {
    buyer = signed_in("admin")
    _ = (offer_elis_log(joined("eli")), offer_amoss_log(joined("amos")))

    // Only Eli's log is long enough for the first two, but his plank 4 would be left for the shelf.
    for (title, length, width) in [
      ("Long table", "96", "30"), ("Shelf", "96", "8"), ("Desk", "60", "30"),
    ] {
      _ = buyer.send(Server.tops.post(Top {
        title,
        wood: :walnut,
        size: sized(length, width, "1 1/2"),
      }))
    }

    tab = buyer.open_tab("/tops/{buyer.send(Server.tops.post(farm_table()))}")
    expect tab.texts(css(".alert"))
      == ["Accepting this set would leave no log that can make “Long table”."]
    tab.click("Log A-7")
    expect tab.count(css(".alert")) == 0
  })
}

test "if the set that the buyer has open goes, no other takes its place" with scenarios, test_tabs {
  play(() => {
    (buyer, amos) = (signed_in("admin"), joined("amos"))
    (_, log_id) = (offer_elis_log(joined("eli")), offer_amoss_log(amos))
    tab = buyer.open_tab("/tops/{buyer.send(Server.tops.post(farm_table()))}")
    tab.click("Log A-7")
    amos.send(Server.planks.withdraw(log_id, Seen.of(plank(4, "74", "10", "1 1/2", 95))))
    expect becomes_true(15s, () => tab.has_text(css("main"), "is no longer on offer"))
    expect not tab.has_text(css("main"), "Accept for")

    tab.click("Log E-1")
    expect tab.is_visible("Accept for $330.50")
  })
}
