import calls { Seen }
import server/scenarios { checkpoint, last_as_reply, set_peer, wait }
import ./account { joined, signed_in }
import ./fixtures { accepting, farm_table, offer_amoss_log, offer_elis_log }
import ./main { play }
import ./orders { Board, set_up }
import ./people { invited }
import ./tops

test "only the set's sawyer is mailed when it's accepted, and again when it's canceled"
    with scenarios {
  play(() => {
    Board { buyer, top_id, .. } = set_up()
    _ = offer_amoss_log(joined("amos"))
    since = checkpoint()
    buyer.send(accepting(buyer, top_id))
    wait(20s)
    expect last_as_reply(since.outgoing_calls("MAIL eli@example.com")).body.lines() == [
      "Please set these planks aside for the shop.",
      "",
      "From log E-1, for Farm table:",
      "No. 2: 96” × 15” × 2”, $120.50",
      "No. 3: 96” × 13 1/2” × 2”, $110.00",
      "No. 1: 96” × 12” × 2”, $100.00",
      "Total: $330.50",
      "",
      "Your orders as they stand now: https://app.example/orders",
    ]

    buyer.send(Server.orders.cancel(Seen.of(buyer.send(Server.orders.one(top_id)))))
    wait(20s)
    to_eli = since.outgoing_calls("MAIL eli@example.com")
    expect to_eli.size == 2 and last_as_reply(to_eli).contains("The order is canceled")
    expect since.outgoing_calls("MAIL amos@example.com").is_empty()
  })
}

test "a disabled sawyer's order stands, and they aren't mailed if it's canceled" with scenarios {
  play(() => {
    (buyer, (eli, eli_id)) = (signed_in("admin"), invited("eli"))
    (top_id, _) = (buyer.send(Server.tops.post(farm_table())), offer_elis_log(eli))
    buyer.send(accepting(buyer, top_id))
    order = buyer.send(Server.orders.one(top_id))
    wait(20s)

    buyer.send(Server.people.set_disabled(eli_id, true))
    expect buyer.send(Server.orders.list()) == [order]
    since = checkpoint()
    buyer.send(Server.orders.cancel(Seen.of(order)))
    wait(1m)
    expect since.outgoing_calls("MAIL eli@example.com").is_empty()
    expect buyer.send(Server.tops.compare(top_id)).sets.is_empty()
  })
}

test "after the mail has been down, the last word on a canceled order is that it's canceled"
    with scenarios {
  play(() => {
    Board { buyer, top_id, .. } = set_up()
    since = checkpoint()
    set_peer("smtp", :down)
    buyer.send(accepting(buyer, top_id))
    wait(5m)
    buyer.send(Server.orders.cancel(Seen.of(buyer.send(Server.orders.one(top_id)))))
    wait(5m)
    set_peer("smtp", :ok)
    wait(1h)

    mailed = since.outgoing_calls("MAIL eli@example.com").map(it => it.body).join("\n")
    expect mailed.lines().filter(line => line.contains("these planks")) == [
      "Please set these planks aside for the shop.",
      "The order is canceled, and these planks are back on offer.",
    ]
  })
}
