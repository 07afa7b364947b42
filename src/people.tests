import tasks
import test_tabs
import server/scenarios { TestClient, anonymous, checkpoint, set_peer, wait }
import ./helpers/samples { dining_table, offer_e1 }
import ./helpers/users { id_of, invited, link_works, mailed_code, send_invitation, signed_in }
import ./main { play }
import ./reset
import ./tops

test "an admin invites someone as a buyer, demotes them, and disables them"
    with scenarios, test_tabs {
  play(() => {
    (office, since) = (signed_in("admin").open_tab("/account"), checkpoint())
    office.click("People")
    office.type("Their name", "ann")
    office.type("Their email", "ann@example.com")
    office.type("Their role", "buyer")
    office.click("Invite")
    anonymous().send(Server.reset.set_password(mailed_code("ann", since), "a-password"))

    ann = signed_in("ann")
    expect ann.send(Server.people.list()).size == 2
    office.click("Make ann@example.com sawyer")
    expect ann.send(Server.people.list()) fails e and e.kind is :forbidden
    office.click("Disable ann@example.com")
    expect ann.send(Server.people.list()) fails e and e.kind is :signed_out
  })
}

test "a buyer can't give a role, or change another buyer or an admin" with scenarios {
  play(() => {
    ((ann, _), _) = (invited("ann", :buyer), invited("bo", :buyer))
    inviting = Server.people.invite("cy", "cy@example.com", :buyer)
    expect ann.send(inviting) fails e and e.kind is :forbidden
    for person in ann.send(Server.people.list()) {
      expect ann.send(Server.people.set_disabled(person.id, true)) fails e and e.kind is :forbidden
    }
  })
}

test "an admin can disable another, even the first, but not themselves" with scenarios {
  play(() => {
    ((ann, ann_id), first) = (invited("ann", :admin), signed_in("admin"))
    ann.send(Server.people.set_disabled(id_of(ann, "admin"), true))
    expect first.send(Server.people.list()) fails e and e.kind is :signed_out
    expect ann.send(Server.people.set_disabled(ann_id, true)) fails e and e.kind is :forbidden
  })
}

test "an admin is asked before a sawyer is given everyone's prices" with scenarios, test_tabs {
  play(() => {
    (eli, _) = invited("eli")
    office = signed_in("admin").open_tab("/people")
    office.click("Make eli@example.com buyer")
    expect not eli.send(Server.account.is_buyer())
    office.click("Add them")
    expect eli.send(Server.account.is_buyer())
  })
}

test "someone who was made a buyer by mistake, and is invited again as a sawyer, can sell"
    with scenarios {
  play(() => {
    admin = signed_in("admin")
    admin.send(Server.people.invite("eli", "eli@example.com", :sawyer))
    admin.send(Server.people.set_role(id_of(admin, "eli"), :buyer))
    wait(1m)  // so that the first invitation has been mailed
    (eli, _) = invited("eli")
    _ = offer_e1(eli)
    top_id = admin.send(Server.tops.post(dining_table()))
    expect admin.send(Server.tops.compare(top_id)).sets.map(it => it.kind)
      == [:cheapest, :widest_first]
  })
}

test "a withdrawn invitation's link no longer works" with scenarios {
  play(() => {
    (admin, since) = (signed_in("admin"), checkpoint())
    admin.send(Server.people.invite("ann", "ann@example.com", :buyer))
    code = mailed_code("ann", since)
    admin.send(Server.people.withdraw(id_of(admin, "ann")))
    expect anonymous().send(Server.reset.set_password(code, "a-password")) fails e
      and e.kind is :invalid
    expect admin.send(Server.people.list()).map(it => it.name) == ["Admin"]
  })
}

// ## Invitations whose senders have gone

fn roles_listed(staff: TestClient) -> List<Text> {
  staff.send(Server.people.list()).map(it => Text("{it.name}: {it.role.name}")).sorted()
}

test "an admin who has been disabled can't come back by an invitation that they sent"
    with scenarios {
  play(() => {
    (a, (b, b_id)) = (signed_in("admin"), invited("b", :admin))
    code = send_invitation(b, "x", :admin)
    a.send(Server.people.set_disabled(b_id, true))
    expect not link_works(code)
    expect roles_listed(a) == ["Admin: admin", "b: admin"]

    wait(1h)  // An address is only mailed so often.
    since = checkpoint()
    anonymous().send(Server.reset.send_link("x@example.com"))
    wait(1h)
    expect since.outgoing_calls("MAIL x@example.com").is_empty()

    a.send(Server.people.set_disabled(b_id, false))
    expect not link_works(code)
    expect link_works(send_invitation(a, "x", :admin))
    expect signed_in("x").send(Server.account.is_admin())
  })
}

test "an admin who is made a buyer keeps just the invitations that a buyer could send"
    with scenarios {
  play(() => {
    (a, (b, b_id)) = (signed_in("admin"), invited("b", :admin))
    (x_code, y_code) = (send_invitation(b, "x", :admin), send_invitation(b, "y", :sawyer))
    expect link_works(send_invitation(b, "z", :buyer))
    a.send(Server.people.set_role(b_id, :buyer))
    expect not link_works(x_code) and link_works(y_code)
    expect roles_listed(a) == ["Admin: admin", "b: buyer", "y: sawyer", "z: buyer"]
  })
}

test "an invitation that's sent just as its sender is disabled or demoted doesn't last"
    with scenarios {
  play(() => {
    (a, (b, b_id)) = (signed_in("admin"), invited("b", :admin))
    rivals = [
      a.new_call(
        each(Server.people.set_disabled(b_id, true), Server.people.set_role(b_id, :buyer))
      ),
      b.new_call(Server.people.invite("x", "x@example.com", :admin)),
    ]

    statuses = simulate(only: [], () => tasks.map_index(2, i => rivals[i].send().status()))
    expect statuses[0] == 200 and statuses[1] < 500
    expect a.send(Server.people.list()).map(it => it.name) == ["Admin", "b"]
  })
}

test "an invitation that ends while the mail is down is never sent" with scenarios {
  play(() => {
    (a, (b, b_id), since) = (signed_in("admin"), invited("b", :admin), checkpoint())
    set_peer("smtp", :down)
    b.send(Server.people.invite("x", "x@example.com", :admin))
    wait(1m)
    a.send(Server.people.set_disabled(b_id, true))
    set_peer("smtp", :ok)
    wait(1h)
    expect since.outgoing_calls("MAIL x@example.com").is_empty()
  })
}
