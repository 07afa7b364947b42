import test_tabs
import server/scenarios { anonymous, checkpoint, wait }
import ./helpers/samples { dining_table, offer_e1 }
import ./helpers/users { id_of, invited, mailed_code, signed_in }
import ./main { play }
import ./reset
import ./tops

test "an admin invites someone as a buyer, demotes them, and disables them"
    with scenarios, test_tabs {
  play(() => {
    (office, since) = (signed_in("admin").open_tab("/account"), checkpoint())
    office.click("People")
    office.type("Their name", "ann")
    office.type("Their email", "ann@example.com")
    office.type("Their role", "buyer")
    office.click("Invite")
    anonymous().send(Server.reset.set_password(mailed_code("ann", since), "a-password"))

    ann = signed_in("ann")
    expect ann.send(Server.people.list()).size == 2
    office.click("Make ann@example.com sawyer")
    expect ann.send(Server.people.list()) fails e and e.kind is :forbidden
    office.click("Disable ann@example.com")
    expect ann.send(Server.people.list()) fails e and e.kind is :signed_out
  })
}

test "a buyer can't give a role, or change another buyer or an admin" with scenarios {
  play(() => {
    ((ann, _), _) = (invited("ann", :buyer), invited("bo", :buyer))
    inviting = Server.people.invite("cy", "cy@example.com", :buyer)
    expect ann.send(inviting) fails e and e.kind is :forbidden
    for person in ann.send(Server.people.list()) {
      expect ann.send(Server.people.set_disabled(person.id, true)) fails e and e.kind is :forbidden
    }
  })
}

test "an admin can disable another, even the first, but not themselves" with scenarios {
  play(() => {
    ((ann, ann_id), first) = (invited("ann", :admin), signed_in("admin"))
    ann.send(Server.people.set_disabled(id_of(ann, "admin"), true))
    expect first.send(Server.people.list()) fails e and e.kind is :signed_out
    expect ann.send(Server.people.set_disabled(ann_id, true)) fails e and e.kind is :forbidden
  })
}

test "an admin is asked before a sawyer is given everyone's prices" with scenarios, test_tabs {
  play(() => {
    (eli, _) = invited("eli")
    office = signed_in("admin").open_tab("/people")
    office.click("Make eli@example.com buyer")
    expect not eli.send(Server.account.is_buyer())
    office.click("Add them")
    expect eli.send(Server.account.is_buyer())
  })
}

test "someone who was made a buyer by mistake, and is invited again as a sawyer, can sell"
    with scenarios {
  play(() => {
    admin = signed_in("admin")
    admin.send(Server.people.invite("eli", "eli@example.com", :sawyer))
    admin.send(Server.people.set_role(id_of(admin, "eli"), :buyer))
    wait(1m)  // so that the first invitation has been mailed
    (eli, _) = invited("eli")
    _ = offer_e1(eli)
    top_id = admin.send(Server.tops.post(dining_table()))
    expect admin.send(Server.tops.compare(top_id)).sets.map(it => it.kind)
      == [:cheapest, :widest_first]
  })
}
