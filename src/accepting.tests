// The one rule for accepting, whichever way a set was chosen.
import tasks
import server/scenarios { TestClient, checkpoint, kill, start, wait }
import ./helpers/samples { dining_table, harvest_table, plank, walnut }
import ./helpers/users { id_of, invited, set_contact }
import ./helpers/yard { open_yard }
import ./main { play }
import ./people
import ./tops

with scenarios

// Returns why the deal was refused, or "Ordered".
fn answer_to(sender: TestClient, deal: Deal) -> Text {
  sender.send(Server.orders.accept(Seen.of(deal))) catch e { return e.message.cut(',').0 }
  "Ordered"
}

test "a choice that's sent straight to the server is refused unless it makes the top" {
  play(() => {
    yard = open_yard()
    (before, since) = (yard.buyer.send(Server.logs.list()), checkpoint())
    expect answer_to(yard.buyer, yard.deal([])) == "Those planks don't span the top"
    expect answer_to(yard.buyer, yard.deal([2, 3])) == "Those planks don't span the top"
    expect answer_to(yard.buyer, yard.deal([2, 3, 3])) == "Plank 3 is listed twice"
    expect answer_to(yard.buyer, yard.deal([1, 7])) == "Plank 7 is too short"

    var mixed = yard.deal([1, 2])
    mixed.set.planks.push(plank(4, "74", "10", "1 1/2", 95))
    expect answer_to(yard.buyer, mixed) == "Plank 4 has changed since you saw it"

    var discounted = yard.deal([1, 4, 6])
    discounted.set.planks[2].price = 59.99
    expect answer_to(yard.buyer, discounted) == "Plank 6 has changed since you saw it"

    sound = yard.deal([1, 4, 6])
    expect answer_to(yard.eli, sound) == "Only the shop's buyer can do that."

    eli_id = id_of(yard.buyer, "eli")
    yard.buyer.send(Server.people.set_disabled(eli_id, true))
    expect answer_to(yard.buyer, sound) == "Plank 1 is no longer on offer"
    yard.buyer.send(Server.people.set_disabled(eli_id, false))

    wait(1m)
    expect yard.buyer.send(Server.logs.list()) == before and yard.ordered().is_empty()
    expect since.outgoing_calls("MAIL eli@example.com").is_empty()
  })
}

test "an order lists its planks widest first, and can't be placed again once one is gone" {
  play(() => {
    yard = open_yard()
    (sent, next_cheapest) = (yard.deal([6, 1, 4]), yard.deal([2, 4, 5]))
    expect answer_to(yard.buyer, sent) == "Ordered"
    expect yard.ordered() == [[1, 4, 6]]

    yard.cancel([6])
    for _ in 0..2 {
      expect answer_to(yard.buyer, sent) == "Plank 6 is no longer on offer"
      expect yard.on_offer() == [1, 2, 3, 4, 5, 7]
      expect yard.comparison().sets[0].set == next_cheapest.set
      kill()
      start([])
    }
  })
}

test "of ordered planks that are equally wide, the cheaper is listed first, then the lower number" {
  play(() => {
    yard = open_yard()
    var deal = yard.deal([])
    for (number, is_cheap) in [(9, false), (10, true), (8, false)] {
      sawn = plank(number, "96", "13", "2", if is_cheap { 99 } else { 100 })
      yard.offer(sawn)
      deal.set.planks.push(sawn)
    }

    expect answer_to(yard.buyer, deal) == "Ordered" and yard.ordered() == [[10, 8, 9]]
  })
}

test "a change to the log's other planks, or to its sawyer's name, doesn't stop an order" {
  play(() => {
    yard = open_yard()
    as_seen = yard.deal([1, 2, 3])
    yard.offer(plank(8, "96", "40", "2", 10))
    yard.change(plank(5, "96", "30", "2", 1))
    yard.withdraw(6)
    set_contact(yard.eli, name: "Elias")

    expect answer_to(yard.buyer, as_seen) == "Ordered"
    expect yard.ordered() == [[1, 2, 3]]
  })
}

test "a change to the top, the log's details or a chosen plank stops an order, and is named" {
  play(() => {
    (yard, changed) = (open_yard(), each("This top", "That log", "Plank 4"))
    as_seen = yard.deal([1, 4, 6])
    match changed {
      "This top" => yard.edit_top(Top { ..dining_table(), note: "No sapwood" })
      "That log" => yard.edit_log(LogDetails { ..walnut("W20"), drying: :green })
      else => yard.change(plank(4, "95", "12", "2", 110))
    }

    expect answer_to(yard.buyer, as_seen) == "{changed} has changed since you saw it"
    expect yard.ordered().is_empty()
  })
}

test "planks of the wrong wood are refused, even as they're saved" {
  play(() => {
    yard = open_yard()
    var deal = yard.deal([1, 4, 6])
    deal.set.log.wood = :cherry
    yard.edit_log(deal.set.log)
    expect answer_to(yard.buyer, deal) == "That log is the wrong wood"
  })
}

test "two buyers race with sets that share one plank, and the loser's others stay on offer" {
  play(() => {
    (yard, (ruth, _)) = (open_yard(), invited("ruth", :buyer))
    harvest_id = yard.buyer.send(Server.tops.post(harvest_table()))
    buyers = [yard.buyer, ruth]
    deals = [
      yard.deal([1, 4, 6]),
      Deal { ..yard.deal([2, 3, 4]), top_id: harvest_id, top: harvest_table() },
    ]

    answers = simulate(only: [], () => tasks.map_index(2, i => answer_to(buyers[i], deals[i])))
    if answers[0] == "Ordered" {
      expect answers[1] == "Plank 4 is no longer on offer"
      expect yard.ordered() == [[1, 4, 6]] and yard.on_offer() == [2, 3, 5, 7]
    } else {
      expect answers == ["Plank 4 is no longer on offer", "Ordered"]
      expect yard.ordered() == [[2, 3, 4]] and yard.on_offer() == [1, 5, 6, 7]
    }
  })
}
