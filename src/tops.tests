import test_tabs { css }
import time
import server/scenarios { anonymous }
import ./helpers/samples { dining_table, offer_e1 }
import ./helpers/users { joined, signed_in }
import ./main { play }

test "the buyer posts a top, and is told about a mistake first" with scenarios, test_tabs {
  play(() => {
    tab = signed_in("admin").open_tab("/")
    expect tab.has_text(css(".empty"), "No tops need lumber right now.")
    tab.click("Post a top")
    tab.type("Name", "Dining")
    tab.type("Wood", "Walnut")
    tab.type("Length", "8")
    tab.type("Width", "42.5")
    tab.type("Thickness", "1.3")
    tab.click("Post")
    expect tab.texts(css(".field-error")) == [
      "Enter from 18 to 288 inches. For feet, write 8'.",
      "This must be inches to the nearest sixteenth, such as 1 3/4, with a space before the fraction.",
    ]

    tab.type("Length", "8'")
    tab.type("Thickness", "6/4")
    tab.click("Post")
    expect tab.is_visible("Walnut, 96” × 42 1/2” × 1 1/2”")
  })
}

test "a sawyer sees the tops, soonest first, and can't post one" with scenarios, test_tabs {
  play(() => {
    (buyer, eli) = (signed_in("admin"), joined("eli"))
    for (title, day) in [("Whenever", ""), ("May", "2027-05-01"), ("April", "2027-04-01")] {
      _ = buyer.send(Server.tops.post(Top {
        ..dining_table(),
        title,
        needed_by: time.Date.parse(day),
      }))
    }

    tab = eli.open_tab("/")
    expect tab.texts(css(".cards h2")) == ["April", "May", "Whenever"]
    expect not tab.is_visible("Post a top")
    expect eli.send(Server.tops.post(dining_table())) fails e and e.kind is :forbidden
    expect anonymous().send(Server.tops.list()) fails e and e.kind is :signed_out
  })
}

test "a top stays on the board after its date, and says that it's late" with scenarios, test_tabs {
  play(() => {
    buyer = signed_in("admin")

    // A scene starts on March 1.
    for day in ["2027-02-28", "2027-03-01"] {
      _ = buyer.send(Server.tops.post(Top { ..dining_table(), needed_by: time.Date.parse(day) }))
    }

    expect buyer.open_tab("/").texts(css(".cards small"))
      == ["Was needed by Feb 28, 2027", "Needed by Mar 1, 2027"]
  })
}

test "a wider trim takes another plank, and a top can be removed" with scenarios, test_tabs {
  play(() => {
    buyer = signed_in("admin")
    _ = offer_e1(joined("eli"))
    tab = buyer.open_tab("/tops/{buyer.send(Server.tops.post(dining_table()))}")
    tab.click("Edit top")
    tab.type("Trim per edge", "1")
    tab.click("Save")
    expect tab.is_visible("for 4 planks")
      and tab.is_visible("41 1/2”")
      and tab.is_visible("$400.50")

    tab.click("Remove top")
    tab.click("Remove")
    expect tab.has_text(css(".empty"), "No tops need lumber right now.")
  })
}

test "a top isn't changed or removed by a sawyer, or from a screen that's behind" with scenarios {
  play(() => {
    (buyer, eli) = (signed_in("admin"), joined("eli"))
    id = buyer.send(Server.tops.post(dining_table()))
    to_oak =
      Server.tops.update(id, Edit.of(dining_table(), Top { ..dining_table(), wood: :red_oak }))
    to_ash = Server.tops.update(id, Edit.of(dining_table(), Top { ..dining_table(), wood: :ash }))
    removing = Server.tops.remove(id, Seen.of(dining_table()))
    expect eli.send(to_oak) fails e and e.kind is :forbidden
    expect eli.send(removing) fails e and e.kind is :forbidden

    _ = buyer.send(to_oak)
    expect buyer.send(to_ash) fails e and e.code == "changed_elsewhere"
    expect buyer.send(removing) fails e and e.code == "changed_elsewhere"
  })
}

test "removing a top leaves another that's alike in every field" with scenarios {
  play(() => {
    buyer = signed_in("admin")
    (ids, removed) = ([0, 1].map(_ => buyer.send(Server.tops.post(dining_table()))), each(0, 1))
    buyer.send(Server.tops.remove(ids[removed], Seen.of(dining_table())))
    expect buyer.send(Server.tops.list()).map(it => (it.id, it.top))
      == [(ids[1 - removed], dining_table())]
  })
}
