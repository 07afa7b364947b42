import calls { Seen }
import test_tabs { BrowserTab, css }
import server/scenarios { becomes_true }
import ../share/lumber { LogDetails }
import ./helpers/samples { dining_table, offer_a7, offer_e1, offer_log, plank, walnut }
import ./helpers/screens { listed_numbers, set_names }
import ./helpers/users { joined, signed_in }
import ./helpers/yard { open_yard }
import ./main { play }
import ./planks
import ./tops

test "the buyer compares each log's set by price and waste" with scenarios, test_tabs {
  play(() => {
    buyer = signed_in("admin")
    _ = buyer.send(Server.tops.post(dining_table()))
    _ = (offer_e1(joined("eli")), offer_a7(joined("amos")))
    tab = buyer.open_tab("/")
    expect tab.is_visible("2 logs, $330.50 widest first")

    // The top has 27 board feet, Eli's set has 54, and Amos's has 30.8.
    tab.click("Dining")
    expect tab.texts(css(".sets tbody td")) == [
      "Log E-1 · Cheapest", "eli", "Kiln-dried", "3", "46% (23.0 bd ft)",
      "Lowest price $300.50 Saves $30.00",
      "Log E-1 · Widest first", "eli", "Kiln-dried", "3", "50% (27.0 bd ft)", "$330.50",
      "Log A-7", "amos", "Kiln-dried", "4", "Least waste 12% (3.8 bd ft)", "$380.00",
    ]
    tab.click("Log E-1 · Widest first")
    expect tab.texts(css(".set-details li")) == [
      "No. 2: 96” × 15” × 2” 14 1/2” wide once trimmed $120.50",
      "No. 3: 96” × 13 1/2” × 2” 13” wide once trimmed $110.00",
      "No. 1: 96” × 12” × 2” 11 1/2” wide once trimmed $100.00",
    ]
    expect tab.texts(css(".stats dd"))
      == ["39”", "3” to spare", "50%", "27.0 of 54.0 board feet", "$330.50", "for 3 planks"]

    tab.click("Waste")
    expect tab.texts(css(".sets td:first-child"))
      == ["Log A-7", "Log E-1 · Cheapest", "Log E-1 · Widest first"]
    tab.click("Log A-7")
    expect tab.texts(css(".stats dd"))
      == ["38”", "2” to spare", "12%", "3.8 of 30.8 board feet", "$380.00", "for 4 planks"]
  })
}

test "a set is drawn with each plank's size, and the part that goes into the top"
    with scenarios, test_tabs {
  play(() => {
    buyer = signed_in("admin")
    _ = (buyer.send(Server.tops.post(dining_table())), offer_e1(joined("eli")))
    tab = buyer.open_tab("/")

    // The last plank only has to give 8 1/2” of its 11 1/2”.
    in_top: List<Text> = ["72.0 × 14.5", "72.0 × 13.0", "72.0 × 8.5"]
    expect drawn_sizes(tab, ".top > *") == in_top
    tab.click("Dining")
    tab.click("Log E-1 · Widest first")
    expect drawn_sizes(tab, ".kept") == in_top
    expect drawn_sizes(tab, ".sawn") == ["96.0 × 15.0", "96.0 × 13.5", "96.0 × 12.0"]
  })
}

// Measures parts of a drawing in inches, going by the top's length of 72”.
fn drawn_sizes(tab: BrowserTab, parts: Str) -> List<Text> {
  inch = tab.bounding_boxes(css(".top, .kept"))[0].width / 72
  tab.bounding_boxes(css(parts))
    .map(box => Text("{(box.width / inch).to_fixed(1)} × {(box.height / inch).to_fixed(1)}"))
}

test "planks from two logs, or of another wood, never make a set" with scenarios, test_tabs {
  play(() => {
    (buyer, eli) = (signed_in("admin"), joined("eli"))
    top_id = buyer.send(Server.tops.post(dining_table()))
    first = offer_log(eli, walnut("E-1"), [plank(1, "72", "33", "2", 200)])
    _ = offer_log(eli, LogDetails { mark: "C-1", wood: :cherry }, [plank(1, "72", "40", "2", 200)])
    _ = offer_log(eli, walnut("No planks"), [])
    _ = offer_log(eli, walnut("E-2"), [
      plank(1, "72", "20", "2", 100),
      plank(2, "60", "20", "2", 100),
      plank(3, "60", "20", "2", 100),
      plank(4, "72", "20", "1", 100),
    ])

    tab = buyer.open_tab("/tops/{top_id}")
    expect tab.has_text(css(".empty"), "No single log can make this top yet.")
    expect tab.texts(css(".shortfalls a")) == ["Log E-1", "Log E-2"]
    expect tab.texts(css(".shortfalls small"))
      == ["eli", "eli · 2 planks too short · 1 plank too thin"]
    expect tab.texts(css(".shortfalls span"))
      == ["3 1/2” short of the width", "16 1/2” short of the width"]

    eli.send(Server.planks.offer(first, plank(2, "72", "4", "2", 20)))
    expect becomes_true(15s, () => tab.is_visible("0” to spare"))
    expect tab.texts(css(".shortfalls a")) == ["Log E-2"]
  })
}

test "a sawyer sees only their own sets, with no ranking" with scenarios, test_tabs {
  play(() => {
    amos = joined("amos")
    _ = signed_in("admin").send(Server.tops.post(dining_table()))
    _ = offer_e1(joined("eli"))
    tab = amos.open_tab("/")
    expect tab.is_visible("No set from you yet")

    _ = (offer_a7(amos), offer_log(amos, walnut("A-8"), [plank(1, "72", "40", "2", 500)]))
    expect becomes_true(15s, () => tab.is_visible("2 of your logs can make it"))
    tab.click("Dining")
    expect tab.texts(css(".sets td:last-child")) == ["$380.00", "$500.00"]
  })
}

test "if the set that the buyer has open goes, no other takes its place" with scenarios, test_tabs {
  play(() => {
    (buyer, amos) = (signed_in("admin"), joined("amos"))
    (_, log_id) = (offer_e1(joined("eli")), offer_a7(amos))
    tab = buyer.open_tab("/tops/{buyer.send(Server.tops.post(dining_table()))}")
    tab.click("Log A-7")
    amos.send(Server.planks.withdraw(log_id, Seen.of(plank(4, "74", "10", "1 1/2", 95))))
    expect becomes_true(15s, () => tab.has_text(css("main"), "is no longer on offer"))
    expect not tab.has_text(css("main"), "Accept for")

    tab.click("Log E-1 · Widest first")
    expect tab.is_visible("Accept for $330.50")
  })
}

// ## Each log's cheapest set

test "a log's cheapest set is listed beside its widest-first one, and says what it saves"
    with scenarios, test_tabs {
  play(() => {
    yard = open_yard()
    tab = yard.buyer.open_tab("/tops/{yard.top_id}")
    expect tab.texts(css(".sets tbody td")) == [
      "Log W20 · Cheapest", "eli", "Kiln-dried", "3", "46% (23.0 bd ft)",
      "Lowest price $350.00 Saves $130.00",
      "Log A-7", "amos", "Kiln-dried", "4", "Least waste 12% (3.8 bd ft)", "$380.00",
      "Log W20 · Widest first", "eli", "Kiln-dried", "3", "58% (37.0 bd ft)", "$480.00",
    ]
    expect listed_numbers(tab) == [1, 4, 6]
    expect tab.is_visible(
      "This is the log's cheapest set. It saves $130.00 on its widest-first set."
    )
    expect tab.texts(css(".stats dd"))
      == ["36”", "0” to spare", "46%", "23.0 of 50.0 board feet", "$350.00", "for 3 planks"]

    elis = yard.eli.open_tab("/tops/{yard.top_id}")
    expect set_names(elis) == ["Log W20 · Cheapest", "Log W20 · Widest first"]
    expect elis.texts(css(".sets td:last-child")) == ["$350.00 Saves $130.00", "$480.00"]
    expect set_names(yard.amos.open_tab("/tops/{yard.top_id}")) == ["Log A-7"]

    yard.change(plank(6, "96", "7 7/16", "2", 60))
    expect becomes_true(15s, () => tab.is_visible("Accept for $355.00"))
    expect listed_numbers(tab) == [2, 4, 5]
  })
}

test "the board and a log's screen quote widest-first sets, and say that there may be cheaper"
    with scenarios, test_tabs {
  play(() => {
    yard = open_yard()
    tab = yard.buyer.open_tab("/")
    expect tab.texts(css(".cards .badge")) == ["2 logs, $380.00 widest first"]
    expect tab.has_text(css("hgroup"), "may include cheaper ones")

    tab.visit("/logs/{yard.log_id}")
    expect tab.texts(css(".prospects .badge")) == ["This log makes it, for $480.00 widest first"]
    expect tab.has_text(css("main"), "Open a top to see if this log has a cheaper one.")
  })
}

test "either kind of set can be opened, linked to and accepted" with scenarios, test_tabs {
  play(() => {
    yard = open_yard()
    (kind, numbers, price) =
      each(("Cheapest", [1, 4, 6], "$350.00"), ("Widest first", [1, 2, 3], "$480.00"))
    first = yard.buyer.open_tab("/tops/{yard.top_id}")
    first.click("Log W20 · {kind}")

    tab = yard.buyer.open_tab(first.address())
    expect tab.texts(css(".sets [aria-current]")) == ["Log W20 · {kind}"]
    expect listed_numbers(tab) == numbers
    tab.click("Accept for {price}")
    tab.click("Accept")
    expect listed_numbers(tab) == numbers and yard.ordered() == [numbers]
  })
}

test "a log has two sets only while one costs less, and either link opens its only one"
    with scenarios, test_tabs {
  play(() => {
    (buyer, eli) = (signed_in("admin"), joined("eli"))
    slab = plank(1, "96", "40", "2", 400)
    alike = [3, 4, 5].map(number => plank(number, "96", "19", "2", 150))
    log_id = offer_log(eli, walnut("T"), [slab, plank(2, "120", "19", "2", 150)] + alike)
    tab = buyer.open_tab("/tops/{buyer.send(Server.tops.post(dining_table()))}")
    tab.click("Log T · Widest first")
    expect listed_numbers(tab) == [1]
    tab.click("Log T · Cheapest")
    expect listed_numbers(tab) == [3, 4] and tab.is_visible("Accept for $300.00")

    eli.send(Server.planks.offer(log_id, plank(6, "96", "38", "2", 300)))
    expect becomes_true(15s, () => listed_numbers(tab) == [6])
    eli.send(Server.planks.withdraw(log_id, Seen.of(slab)))
    expect becomes_true(15s, () => set_names(tab) == ["Log T"])
    expect listed_numbers(tab) == [6] and not tab.has_text(css("main"), "aves")

    // Plank 6 now has less waste than the widest first, but costs the same.
    eli.send(Server.planks.offer(log_id, plank(7, "96", "39", "2", 300)))
    expect becomes_true(15s, () => listed_numbers(tab) == [7])
    expect set_names(tab) == ["Log T"]
  })
}

test "of ten logs that fall short, a top's screen lists the nearest eight"
    with scenarios, test_tabs {
  play(() => {
    (buyer, eli) = (signed_in("admin"), joined("eli"))
    for n in 1..=10 {
      _ = offer_log(eli, walnut("S{n}"), [plank(1, "96", "{10 + n}", "2", 100)])
    }

    tab = buyer.open_tab("/tops/{buyer.send(Server.tops.post(dining_table()))}")
    expect tab.texts(css(".shortfalls a")) == List.filled_by(8, at => Text("Log S{10 - at}"))
    expect tab.texts(css(".shortfalls span"))
      == List.filled_by(8, at => Text("{16 + at} 1/2” short of the width"))
    expect tab.is_visible("These are the nearest 8 of 10.")
  })
}
