import calls { Edit, Seen }
import server/access_test { Customer }
import server/scenarios { Reply, TestClient, anonymous, checkpoint }
import server/two_worlds
import ../share/listed_order { ListedOrder }
import ../share/lumber { LogDetails, PlankSet, Wood }
import ./helpers/requests { accepting, widest_first_sets }
import ./helpers/samples {
  dining_table, offer_a7, offer_e1, offer_log, offer_w14, plank, terms_of, walnut,
}
import ./helpers/users { invited, joined, joined_as_eli_yoder, mailed_code, set_contact, signed_in }
import ./logs
import ./main { play }
import ./orders { Deal }
import ./people
import ./planks
import ./repricing { PriceChange, Repricing }
import ./reset
import ./tops

// This fails if a user can see or change what's another's, or use what's only for staff. It finds
// each export by itself. What the app is meant to share is listed here.
test "each route keeps users apart" with scenarios {
  set_time_limit(5m)
  access_test.run(play, set_up_users, [
    :shared("/_calls/account/join"),
    :shared("/_calls/reset/*"),
    :shared("/_calls/tops/list"),
    :shared_input("/_calls/tops/compare", "id"),
    :shared_reply("/_calls/tops/compare"),
    :shared_reply("/_calls/tops/for_log"),

    // A mark is only a label, and two sawyers may use the same one.
    :shared_input("/_calls/logs/*", "mark"),
  ])
}

// The test above lets a `:shared` route send anything. This one plays a scene twice, changing only
// a secret, and fails if any route then sends an outsider something different.
test "only staff can tell what a member's email address is" with scenarios {
  set_time_limit(5m)
  two_worlds.run(play, worlds => {
    (admin, (bo, _)) = (signed_in("admin"), invited("bo"))
    _ = worlds.secretly_either(
      owner: admin,
      outsiders: [bo, anonymous()],
      () => admin.post_call(Server.people.invite("Ann", "ann@example.com", :sawyer)),
      () => admin.post_call(Server.people.invite("Ann", "amy@example.com", :sawyer)),
    )
    guess_at_lumber(bo, "no-top", "no-log")
  })
}

// Eli's planks undercut Amos's in one world, and cost more in the other. His phone differs too. One
// of the planks is then sold.
test "nothing that a sawyer reads or does tells them another's prices or phone" with scenarios {
  set_time_limit(5m)
  two_worlds.run(play, worlds => {
    (buyer, eli, amos) = (signed_in("admin"), joined("eli"), joined("amos"))
    top_ids = [1, 2].map(_ => buyer.send(Server.tops.post(dining_table())))
    (log_id, _) = (offer_log(eli, walnut("E-1"), []), offer_a7(amos))
    _ = worlds.secretly_either(
      owner: eli,
      outsiders: [amos, anonymous()],
      () => offer_two_slabs(eli, log_id, 100, "330-555-0142"),
      () => offer_two_slabs(eli, log_id, 900, "330-555-0199"),
    )

    set = widest_first_sets(buyer, top_ids[0]).first_where(it => it.log_id == log_id) else never
    buyer.send(Server.orders.accept(Seen.of(Deal { top_id: top_ids[0], top: dining_table(), set })))
    for top_id in top_ids { guess_at_lumber(amos, top_id, log_id) }
    reset_a_password()
  })
}

// The secret is which of two twins fills an order, and their phone. An outsider tries the ids that
// the secret's owner is sent, so that's the buyer, who is sent every account's.
test "nothing that a sawyer can ask for has the address or phone of another with their name"
    with scenarios {
  set_time_limit(5m)
  two_worlds.run(play, worlds => {
    (buyer, eli) = (signed_in("admin"), joined_as_eli_yoder("eli", "330-555-0142"))
    top_ids = [1, 2, 3].map(_ => buyer.send(Server.tops.post(dining_table())))
    (stranger, intruder) =
      (joined_as_eli_yoder("stranger", ""), joined_as_eli_yoder("intruder", ""))
    _ = offer_w14(eli)
    buyer.send(accepting(buyer, top_ids[0]))
    _ = worlds.secretly_either(
      owner: buyer,
      outsiders: [eli, anonymous()],
      () => sell_as_twin(buyer, top_ids[1], stranger, "330-555-0199"),
      () => sell_as_twin(buyer, top_ids[1], intruder, "330-555-0177"),
    )

    guess_at_lumber(eli, top_ids[1], buyer.send(Server.orders.one(top_ids[1])).set.log_id)
    reset_a_password()
  })
}

fn sell_as_twin(buyer: TestClient, top_id: Text, twin: TestClient, phone: Str) -> Reply {
  set_contact(twin, phone: phone)
  _ = offer_w14(twin)
  buyer.post_call(accepting(buyer, top_id))
}

// Encryption hides what a reply says, but not its size.
test "the size of a reply to the shop doesn't show whether a sawyer has guessed a rival's price"
    with scenarios {
  play(() => {
    (buyer, amos) = (signed_in("admin").with_header("accept-encoding", "gzip"), joined("amos"))
    (_, log_id) = (offer_e1(joined("eli")), offer_a7(amos))
    guesses: List<Price> = [120.50, 347.68]
    sizes = guesses.map(guess => {
      decoy = plank(9, "96", "15", "2", guess)
      amos.send(Server.planks.offer(log_id, decoy))
      size = buyer.post_call(Server.logs.list()).bytes().size
      amos.send(Server.planks.withdraw(log_id, Seen.of(decoy)))
      size
    })

    expect sizes[0] == sizes[1]
  })
}

// two_worlds can't make up a mailed code, so this shows it a request that works.
fn reset_a_password() {
  (_, since) = (joined("levi"), checkpoint())
  anonymous().send(Server.reset.send_link("levi@example.com"))
  anonymous().send(Server.reset.set_password(mailed_code("levi", since), "another-password"))
}

fn offer_two_slabs(sawyer: TestClient, log_id: Text, price: Price, phone: Str) -> Reply {
  set_contact(sawyer, phone: phone)
  sawyer.send(Server.planks.offer(log_id, plank(1, "96", "40", "2", price)))
  sawyer.post_call(Server.planks.offer(log_id, plank(2, "96", "40", "2", price)))
}

// Sends the writes that two_worlds can't make up. They guess that a slab costs $100, in case a
// refusal says whether that's right.
fn guess_at_lumber(outsider: TestClient, top_id: Text, log_id: Text) {
  (top, accepted_at) = (dining_table(), Moment.epoch())
  _ = outsider.post_call(Server.tops.post(top))
  _ = outsider.post_call(Server.tops.update(top_id, Edit.of(top, top)))
  _ = outsider.post_call(Server.tops.remove(top_id, Seen.of(top)))
  _ = outsider.post_call(Server.repricing.preview(log_id, 7.25))

  changes = [1, 2].map(number => PriceChange {
    was: ListedPlank(plank(number, "96", "40", "2", 100), :on_offer),
    new_price: 160,
  })

  _ = outsider.post_call(Server.repricing.confirm(Seen.of(Repricing { log_id, rate: 3, changes })))

  for number in 1..=2 {
    slab = plank(number, "96", "40", "2", 100)
    terms = terms_of(slab)
    _ = outsider.post_call(Server.planks.offer(log_id, slab))
    _ = outsider.post_call(Server.planks.update(log_id, number, Edit.of(terms, terms)))
    _ = outsider.post_call(Server.planks.put_back(log_id, Seen.of(slab)))
    _ = outsider.post_call(Server.planks.withdraw(log_id, Seen.of(slab)))

    set = PlankSet { log_id, sawyer: "eli", log: walnut("E-1"), planks: [slab] }
    order = Seen.of(ListedOrder { top_id, top, set, accepted_at, received_at: none })
    _ = outsider.post_call(Server.orders.accept(Seen.of(Deal { top_id, top, set })))
    _ = outsider.post_call(Server.orders.receive(order))
    _ = outsider.post_call(Server.orders.cancel(order))
  }
}

// List what a lower role may use after `except`, so that a route that's added later is refused too.
const only_for_admins = """
  /_calls/people/* except /_calls/people/list /_calls/people/invite /_calls/people/withdraw
  /_calls/people/set_disabled /_calls/people/sawyer_email
  """

// This is called for each of two users, on one server. If the test can't make an export work, it
// prints a line to add here, and a release waits for that.
fn set_up_users(name: Str) -> Customer {
  (user, signed_out, admin) = (joined(name), joined("old-{name}"), signed_in("admin"))
  expect signed_out.post("/_calls/sign_out", "").status() == 204
  ((clerk, _), (leaver, leaver_id)) =
    (invited("clerk-{name}", :buyer), invited("left-{name}", :buyer))

  // Each sawyer has a wood of their own, so that each gets an order.
  wood = if name == access_test.names[0] { Wood.walnut } else { Wood.cherry }
  top = Top { ..dining_table(), wood }
  _ = offer_log(
    user,
    LogDetails { mark: name, wood },
    [1, 2].map(n => plank(n, "96", "40", "2", 100)),
  )
  admin.send(accepting(admin, admin.send(Server.tops.post(top))))
  _ = admin.send(Server.tops.post(top))

  Customer {
    people: [user],
    staff: [copy admin, copy clerk],  // They may see every user's data.
    staff_only: [
      "/_calls/people/*",
      "/_calls/orders/accept", "/_calls/orders/cancel", "/_calls/orders/receive",
      "/_calls/tops/post", "/_calls/tops/update", "/_calls/tops/remove", "/_calls/tops/choices",
    ],
    refused: [(signed_out, "/_calls/account/my_name"), (clerk, only_for_admins)],
    leavers: [(leaver, admin.new_call(Server.people.set_disabled(leaver_id, true)))],
  }
}
