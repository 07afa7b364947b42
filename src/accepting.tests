// The server's one rule for accepting, whichever way a set was chosen.
import tasks
import server/scenarios { TestClient, anonymous, checkpoint, kill, start, wait }
import ./helpers/requests { accepting, removing, widest_first_deal, widest_first_sets, winner_of }
import ./helpers/samples { dining_table, harvest_table, offer_a7, offer_e1, plank, sized, walnut }
import ./helpers/users { id_of, invited, set_contact, signed_in }
import ./helpers/yard { open_yard, open_yard_with }
import ./main { play }
import ./people
import ./tops

with scenarios

// Returns why the deal was refused, or "Ordered".
fn answer_to(sender: TestClient, deal: Deal) -> Text {
  sender.send(Server.orders.accept(Seen.of(deal))) catch e { return e.message.cut(',').0 }
  "Ordered"
}

test "accepting takes the set's planks, and the top leaves the board" {
  play(() => {
    yard = open_yard_with(offer_e1)
    yard.buyer.send(accepting(yard.buyer, yard.top_id))
    kill()
    start([])
    expect yard.on_offer() == [4, 5, 6]
    expect yard.eli.send(Server.tops.list()).is_empty()
    expect yard.amos.send(Server.tops.compare(yard.top_id)) fails e and e.kind is :not_found
  })
}

test "only a buyer can accept, and only planks that make the top, at their saved prices" {
  play(() => {
    yard = open_yard_with(offer_e1)
    expect yard.eli.send(accepting(yard.buyer, yard.top_id)) fails e and e.kind is :forbidden
    expect anonymous().send(accepting(yard.buyer, yard.top_id)) fails e and e.kind is :signed_out

    var forged = widest_first_deal(yard.buyer, yard.top_id)
    is_short = each(true, false)
    if is_short { forged.set.planks.truncate(2) } else { forged.set.planks[0].price = 1 }
    expect yard.buyer.send(Server.orders.accept(Seen.of(forged))) fails e
      and if is_short { e.message.contains("don't span") } else { e.code == "changed_elsewhere" }
    expect yard.on_offer().size == 6
  })
}

test "a choice that's sent straight to the server is refused unless it makes the top" {
  play(() => {
    yard = open_yard()
    (before, since) = (yard.buyer.send(Server.logs.list()), checkpoint())
    expect answer_to(yard.buyer, yard.deal([])) == "Those planks don't span the top"
    expect answer_to(yard.buyer, yard.deal([2, 3])) == "Those planks don't span the top"
    expect answer_to(yard.buyer, yard.deal([2, 3, 3])) == "Plank 3 is listed twice"
    expect answer_to(yard.buyer, yard.deal([1, 7])) == "Plank 7 is too short"

    var mixed = yard.deal([1, 2])
    mixed.set.planks.push(plank(4, "74", "10", "1 1/2", 95))
    expect answer_to(yard.buyer, mixed) == "Plank 4 has changed since you saw it"

    var discounted = yard.deal([1, 4, 6])
    discounted.set.planks[2].price = 59.99
    expect answer_to(yard.buyer, discounted) == "Plank 6 has changed since you saw it"

    sound = yard.deal([1, 4, 6])
    expect answer_to(yard.eli, sound) == "Only the shop's buyer can do that."

    eli_id = id_of(yard.buyer, "eli")
    yard.buyer.send(Server.people.set_disabled(eli_id, true))
    expect answer_to(yard.buyer, sound) == "Plank 1 is no longer on offer"
    yard.buyer.send(Server.people.set_disabled(eli_id, false))

    wait(1m)
    expect yard.buyer.send(Server.logs.list()) == before and yard.ordered().is_empty()
    expect since.outgoing_calls("MAIL eli@example.com").is_empty()
  })
}

test "an order lists its planks widest first, and can't be placed again once one is gone" {
  play(() => {
    yard = open_yard()
    (sent, next_cheapest) = (yard.deal([6, 1, 4]), yard.deal([2, 4, 5]))
    expect answer_to(yard.buyer, sent) == "Ordered"
    expect yard.ordered() == [[1, 4, 6]]

    yard.cancel([6])
    for _ in 0..2 {
      expect answer_to(yard.buyer, sent) == "Plank 6 is no longer on offer"
      expect yard.on_offer() == [1, 2, 3, 4, 5, 7]
      expect yard.comparison().sets[0].set == next_cheapest.set
      kill()
      start([])
    }
  })
}

test "of ordered planks that are equally wide, the cheaper is listed first, then the lower number" {
  play(() => {
    yard = open_yard()
    var deal = yard.deal([])
    for (number, is_cheap) in [(9, false), (10, true), (8, false)] {
      sawn = plank(number, "96", "13", "2", if is_cheap { 99 } else { 100 })
      yard.offer(sawn)
      deal.set.planks.push(sawn)
    }

    expect answer_to(yard.buyer, deal) == "Ordered" and yard.ordered() == [[10, 8, 9]]
  })
}

test "a change to the log's other planks, or to its sawyer's name, doesn't stop an order" {
  play(() => {
    yard = open_yard()
    as_seen = yard.deal([1, 2, 3])
    yard.offer(plank(8, "96", "40", "2", 10))
    yard.change(plank(5, "96", "30", "2", 1))
    yard.withdraw(6)
    set_contact(yard.eli, name: "Elias")

    expect answer_to(yard.buyer, as_seen) == "Ordered"
    expect yard.ordered() == [[1, 2, 3]]
  })
}

test "a change to the top, the log's details or a chosen plank stops an order, and is named" {
  play(() => {
    (yard, changed) = (open_yard(), each("This top", "That log", "Plank 4"))
    as_seen = yard.deal([1, 4, 6])
    match changed {
      "This top" => yard.edit_top(Top { ..dining_table(), note: "No sapwood" })
      "That log" => yard.edit_log(LogDetails { ..walnut("W20"), drying: :green })
      else => yard.change(plank(4, "95", "12", "2", 110))
    }

    expect answer_to(yard.buyer, as_seen) == "{changed} has changed since you saw it"
    expect yard.ordered().is_empty()
  })
}

test "planks of the wrong wood are refused, even as they're saved" {
  play(() => {
    yard = open_yard()
    var deal = yard.deal([1, 4, 6])
    deal.set.log.wood = :cherry
    yard.edit_log(deal.set.log)
    expect answer_to(yard.buyer, deal) == "That log is the wrong wood"
  })
}

test "nothing is taken if a price has gone up, or a plank has been withdrawn" {
  play(() => {
    yard = open_yard_with(offer_e1)
    as_seen = accepting(yard.buyer, yard.top_id)
    yard.change(plank(1, "96", "12", "2", 900))
    expect yard.buyer.send(as_seen) fails e and e.message.contains("has changed since you saw it")

    yard.withdraw(2)
    expect yard.buyer.send(as_seen) fails e and e.message.contains("Plank 2 is no longer on offer")
    expect yard.on_offer() == [1, 3, 4, 5, 6]
  })
}

test "a sawyer's planks leave the board while they're disabled, or are a buyer" {
  play(() => {
    (buyer, (eli, eli_id)) = (signed_in("admin"), invited("eli"))
    (top_id, _) = (buyer.send(Server.tops.post(dining_table())), offer_e1(eli))
    as_seen = accepting(buyer, top_id)
    buyer.send(
      each(Server.people.set_disabled(eli_id, true), Server.people.set_role(eli_id, :buyer))
    )
    expect buyer.send(Server.tops.compare(top_id)).sets.is_empty()
    expect buyer.send(Server.logs.list()).is_empty()
    expect buyer.send(as_seen) fails e and e.message.contains("Plank 2 is no longer on offer")

    buyer.send(Server.people.set_disabled(eli_id, false))
    buyer.send(Server.people.set_role(eli_id, :sawyer))
    buyer.send(as_seen)
  })
}

// ## Races and crashes

test "two buyers race with sets that share one plank, and the loser's others stay on offer" {
  play(() => {
    (yard, (ruth, _)) = (open_yard(), invited("ruth", :buyer))
    harvest_id = yard.buyer.send(Server.tops.post(harvest_table()))
    buyers = [yard.buyer, ruth]
    deals = [
      yard.deal([1, 4, 6]),
      Deal { ..yard.deal([2, 3, 4]), top_id: harvest_id, top: harvest_table() },
    ]

    answers = simulate(only: [], () => tasks.map_index(2, i => answer_to(buyers[i], deals[i])))
    if answers[0] == "Ordered" {
      expect answers[1] == "Plank 4 is no longer on offer"
      expect yard.ordered() == [[1, 4, 6]] and yard.on_offer() == [2, 3, 5, 7]
    } else {
      expect answers == ["Plank 4 is no longer on offer", "Ordered"]
      expect yard.ordered() == [[2, 3, 4]] and yard.on_offer() == [1, 5, 6, 7]
    }
  })
}

test "three tables race for the same planks, and one gets them" {
  play(() => {
    yard = open_yard_with(offer_e1)
    attempts =
      [1, 2, 3].map(_ => accepting(yard.buyer, yard.buyer.send(Server.tops.post(dining_table()))))
    simulate(only: [], () => {
      replies = tasks.map_index(3, i => yard.buyer.post_call(attempts[i]))
      expect replies.count(reply => reply.status() == 200) == 1
      expect replies.count(reply => reply.contains("Plank 2 is no longer on offer")) == 2
    })

    expect yard.on_offer() == [4, 5, 6] and yard.buyer.send(Server.tops.list()).size == 3
  })
}

test "two sets race for the same table, and it gets one" {
  play(() => {
    yard = open_yard_with(offer_e1)
    other_log_id = offer_a7(yard.amos)
    deals = widest_first_sets(yard.buyer, yard.top_id)
      .map(set => Deal { top_id: yard.top_id, top: dining_table(), set })
    simulate(only: [], () => {
      replies =
        tasks.map_index(2, i => yard.buyer.post_call(Server.orders.accept(Seen.of(deals[i]))))
      expect replies.count(reply => reply.contains("already been accepted")) == 1
    })

    left = (yard.on_offer().size, yard.buyer.send(Server.logs.one(other_log_id)).on_offer.size)
    expect left == (3, 4) or left == (6, 0)
  })
}

test "a sale races a new price, a withdrawal or an edit of its top, and just one goes through" {
  play(() => {
    yard = open_yard_with(offer_e1)
    deal = widest_first_deal(yard.buyer, yard.top_id)
    wider = Top { ..deal.top, size: sized("72", "38", "1 1/2") }
    rivals = [
      yard.buyer.new_call(Server.orders.accept(Seen.of(deal))),
      each(
        yard.eli.new_call(yard.changing(plank(1, "96", "12", "2", 900))),
        yard.eli.new_call(yard.withdrawing(1)),
        yard.eli.new_call(removing(yard.eli, yard.log_id)),
        yard.buyer.new_call(yard.editing_top(wider)),
      ),
    ]

    is_sold = winner_of(rivals) == 0
    ordered = yard.buyer.send(Server.orders.list())
      .map(it => Deal { top_id: yard.top_id, top: it.top, set: it.set })
    expect if is_sold { ordered == [deal] } else { ordered.is_empty() }
    expect yard.buyer.send(Server.logs.list()).sum(log => log.sold.size)
      == if is_sold { 3 } else { 0 }
  })
}

test "a crash or a failing disk leaves all of a set taken or none, and it's safe to try again" {
  play(() => {
    yard = open_yard_with(offer_e1)
    (call, same_request) =
      (accepting(yard.buyer, yard.top_id), yard.buyer.with_header("idempotency-key", "k1"))
    _ = simulate(() => same_request.post_call(call))
    left = yard.on_offer()
    expect left == [4, 5, 6] or left == [1, 2, 3, 4, 5, 6]
    same_request.send(call)
    expect yard.on_offer() == [4, 5, 6]
  })
}
