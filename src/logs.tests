import test_tabs { css }
import time
import server/scenarios { becomes_true }
import ../share/lumber { Top }
import ./helpers/requests { accepting, canceling, removing }
import ./helpers/samples { dining_table, offer_a7, offer_e1, offer_log, plank, sized, walnut }
import ./helpers/users { id_of, invited, joined, signed_in }
import ./helpers/yard { open_yard }
import ./main { play }
import ./people
import ./roles { Role }
import ./tops

test "a sawyer adds a log, edits it and removes it" with scenarios, test_tabs {
  play(() => {
    tab = joined("eli").open_tab("/logs")
    tab.click("Add a log")
    tab.type("Mark", "C-3")
    tab.type("Wood", "Cherry")
    tab.click("Next: its planks")
    expect tab.is_visible("Log C-3") and tab.is_visible("Cherry · Kiln-dried · eli")

    tab.click("Edit log")
    tab.type("Drying", "Air-dried")
    tab.click("Save")
    expect tab.is_visible("Cherry · Air-dried · eli")

    tab.click("Remove log")
    tab.click("Remove")
    expect tab.address() == "/logs" and tab.has_text(css(".empty"), "Add a log")
  })
}

test "removing a log takes its planks off the board, and leaves the other logs'" with scenarios {
  play(() => {
    (buyer, eli) = (signed_in("admin"), joined("eli"))
    (id, other_id) = (offer_e1(eli), offer_a7(eli))
    eli.send(removing(eli, id))
    expect buyer.send(Server.logs.list()).map(log => (log.id, log.on_offer.size)) == [(other_id, 4)]
  })
}

test "one sawyer can't use a mark twice, but two sawyers can share one" with scenarios, test_tabs {
  play(() => {
    (eli, amos) = (joined("eli"), joined("amos"))
    _ = eli.send(Server.logs.add(walnut("W-1")))
    _ = amos.send(Server.logs.add(walnut("W-1")))
    expect eli.send(Server.logs.add(walnut(" w-1"))) fails e and e.field == "mark"

    second = eli.send(Server.logs.add(walnut("W-2")))
    renaming = Server.logs.update(second, Edit.of(walnut("W-2"), walnut("W-1")))
    expect eli.send(renaming) fails e and e.field == "mark"

    tab = eli.open_tab("/logs/{second}")
    tab.click("Edit log")
    tab.type("Mark", "W-1")
    tab.click("Save")
    expect tab.texts(css("dialog .field-error")) == ["You already have a log with that mark."]
  })
}

test "marks that read the same are the same, however they're typed" with scenarios {
  play(() => {
    eli = joined("eli")
    _ = eli.send(Server.logs.add(walnut("W 14")))
    other_id = eli.send(Server.logs.add(walnut("W 1 4")))
    for gap in [" ", "  ", "   ", "\t", "\n", "\u{a0}", " \u{200b} "] {
      for unseen in ["", "\u{200b}", "\u{ad}", "\u{200e}", "\u{feff}"] {
        twin = walnut("{unseen}w{gap}1{unseen}4{gap}")
        expect eli.send(Server.logs.add(twin)) fails e and e.field == "mark"
        renaming = Server.logs.update(other_id, Edit.of(walnut("W 1 4"), twin))
        expect eli.send(renaming) fails e and e.field == "mark"
      }
    }
  })
}

test "the buyer can only look at a log, and another sawyer can't even do that" with scenarios {
  play(() => {
    (buyer, eli, amos) = (signed_in("admin"), joined("eli"), joined("amos"))
    id = eli.send(Server.logs.add(walnut("W-1")))
    removal = removing(buyer, id)
    renaming = Server.logs.update(id, Edit.of(walnut("W-1"), walnut("Mine")))

    expect buyer.send(Server.logs.add(walnut("W-2"))) fails e and e.kind is :forbidden
    expect buyer.send(removal) fails e and e.kind is :forbidden
    expect buyer.send(renaming) fails e and e.kind is :forbidden

    expect amos.send(Server.logs.list()).is_empty()
    expect amos.send(Server.logs.one(id)) fails e and e.kind is :not_found
    expect amos.send(removal) fails e and e.kind is :not_found
    expect amos.send(renaming) fails e and e.kind is :not_found
  })
}

test "a log shows which planks are sold, and which tops the rest can make"
    with scenarios, test_tabs {
  play(() => {
    (buyer, eli) = (signed_in("admin"), joined("eli"))
    id = offer_log(eli, walnut("W-1"), [
      plank(1, "72", "20", "2", 90), plank(2, "72", "40", "2", 300),
    ])
    buyer.send(accepting(buyer, buyer.send(Server.tops.post(dining_table()))))
    bench = Top { title: "Bench", wood: :walnut, size: sized("48", "14", "2") }
    for top in [dining_table(), bench, Top { ..dining_table(), wood: :ash }] {
      _ = buyer.send(Server.tops.post(top))
    }

    tab = eli.open_tab("/logs/{id}")
    expect tab.texts(css("tbody td:nth-child(2)")) == ["On offer", "Sold"]
    expect tab.texts(css(".prospects a")) == ["Dining", "Bench"]
    expect tab.texts(css(".prospects .badge"))
      == ["16 1/2” short of the width", "This log makes it, for $90.00 widest first"]
    expect tab.value("Plank no.") == "3"
    expect not tab.is_visible("Edit plank 2") and not tab.is_visible("Remove log")

    tab.click("My logs")
    expect tab.texts(css("tbody td")) == ["W-1", "Walnut", "Kiln-dried", "1", "20.0", "$90.00"]
  })
}

test "a log's screen lists a top whether or not it's needed by a day" with scenarios, test_tabs {
  play(() => {
    (buyer, eli) = (signed_in("admin"), joined("eli"))
    for (title, day) in [("Whenever", ""), ("May", "2027-05-01"), ("Late", "2027-01-01")] {
      _ = buyer.send(Server.tops.post(Top {
        ..dining_table(),
        title,
        needed_by: time.Date.parse(day),
      }))
    }

    path: Text = "/logs/{offer_e1(eli)}"
    for reader in [buyer, eli] {
      expect reader.open_tab(path).texts(css(".prospects a")) == ["Late", "May", "Whenever"]
    }
  })
}

test "the buyer sees each sawyer's lumber, and what's left of it" with scenarios, test_tabs {
  play(() => {
    buyer = signed_in("admin")
    _ = (offer_e1(joined("eli")), offer_a7(joined("amos")))
    buyer.send(accepting(buyer, buyer.send(Server.tops.post(dining_table()))))

    // Eli's planks 4, 5 and 6 are left, which have 12, 15 and 12 board feet.
    expect buyer.open_tab("/logs").texts(css("tbody td")) == [
      "A-7", "amos", "Walnut", "Kiln-dried", "4", "30.8", "$380.00",
      "E-1", "eli", "Walnut", "Kiln-dried", "3", "39.0", "$220.00",
    ]
  })
}

test "a sawyer can list 500 logs, and another for each that they remove or the shop buys from"
    with scenarios {
  set_time_limit(5m)
  play(() => {
    (buyer, eli) = (signed_in("admin"), joined("eli"))
    _ = offer_e1(eli)
    ids = List.filled_by(499, n => eli.send(Server.logs.add(walnut("W-{n}"))))
    one_too_many = Server.logs.add(walnut("X"))
    expect eli.send(one_too_many) fails e and e.message.contains("500 logs")
    _ = joined("amos").send(one_too_many)
    _ = eli.send(Server.logs.update(ids[0], Edit.of(walnut("W-0"), walnut("First"))))

    eli.send(removing(eli, ids[0]))
    _ = eli.send(Server.logs.add(walnut("Y")))
    top_id = buyer.send(Server.tops.post(dining_table()))
    buyer.send(accepting(buyer, top_id))
    _ = eli.send(Server.logs.add(walnut("Z")))
    expect eli.send(one_too_many) fails e and e.message.contains("500 logs")

    // A cancellation takes Eli past the limit, and isn't refused for that.
    buyer.send(canceling(buyer, top_id))
    expect eli.send(Server.logs.list()).size == 501
  })
}

test "a disabled sawyer's log doesn't say that it has no planks" with scenarios, test_tabs {
  play(() => {
    (buyer, (eli, eli_id)) = (signed_in("admin"), invited("eli"))
    (_, id) = (buyer.send(Server.tops.post(dining_table())), offer_e1(eli))
    buyer.send(Server.people.set_disabled(eli_id, true))

    tab = buyer.open_tab("/logs/{id}")
    expect not tab.has_text(css("main"), "No planks are listed yet.")
    expect not tab.has_text(css("main"), "short of the width")
  })
}

test "a log says that it's off the board just while its sawyer can't sell"
    with scenarios, test_tabs {
  play(() => {
    (buyer, (eli, eli_id)) = (signed_in("admin"), invited("eli"))
    (_, id) = (buyer.send(Server.tops.post(dining_table())), offer_e1(eli))
    tab = buyer.open_tab("/logs/{id}")

    var role = Role.sawyer, is_disabled = false
    for _ in 0..3 {
      if each(true, false) {
        is_disabled = not is_disabled
        buyer.send(Server.people.set_disabled(eli_id, is_disabled))
      } else {
        role = Role.all.filter(it => it != role)[each(0, 1)]
        buyer.send(Server.people.set_role(eli_id, role))
      }

      can_sell = role is :sawyer and not is_disabled
      expect becomes_true(15s, () => tab.has_text(css("main"), "off the board") != can_sell)
      expect tab.texts(css(".prospects .badge")).join("")
        == if can_sell { "This log makes it, for $330.50 widest first" } else { "" }
    }
  })
}

test "a log's planks are in one table, whether they're on offer, sold or gone"
    with scenarios, test_tabs {
  play(() => {
    yard = open_yard()
    yard.order([1, 4, 6])
    yard.cancel([6])
    yard.order([2, 4, 5])
    (numbers, statuses) = (css("tbody td:first-child"), css("tbody td:nth-child(2)"))
    tab = yard.eli.open_tab("/logs/{yard.log_id}")
    expect tab.texts(numbers) == ["No. 1", "No. 2", "No. 3", "No. 4", "No. 5", "No. 6", "No. 7"]
    expect tab.texts(statuses)
      == ["On offer", "Sold", "On offer", "Sold", "Sold", "Reported gone", "On offer"]
    tab.click(css("th button", showing: "Width"))
    expect tab.texts(numbers) == ["No. 6", "No. 5", "No. 4", "No. 3", "No. 2", "No. 1", "No. 7"]
    tab.click("My logs")
    expect tab.texts(css("tbody td")) == ["W20", "Walnut", "Kiln-dried", "3", "59.3", "$370.00"]

    yard.buyer.send(Server.people.set_disabled(id_of(yard.buyer, "eli"), true))
    office = yard.buyer.open_tab("/logs/{yard.log_id}")
    expect office.texts(numbers) == ["No. 2", "No. 4", "No. 5", "No. 6"]
    expect office.texts(statuses) == ["Sold", "Sold", "Sold", "Reported gone"]
  })
}

test "planks that tie in a sorted table go on offer, sold and then gone" with scenarios, test_tabs {
  play(() => {
    yard = open_yard()
    yard.order([1, 4, 6])
    yard.cancel([1])
    yard.order([2, 4, 5])
    tab = yard.eli.open_tab("/logs/{yard.log_id}")
    tab.click(css("th button", showing: "Thickness"))
    expect tab.texts(css("tbody td:first-child"))
      == ["No. 3", "No. 6", "No. 7", "No. 2", "No. 4", "No. 5", "No. 1"]
  })
}
