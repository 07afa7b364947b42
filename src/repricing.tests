import server/scenarios { anonymous, checkpoint, kill, start, wait }
import ../share/lumber { LogDetails, Usd }
import ./helpers/requests { saved_prices, seen_order, winner_of }
import ./helpers/samples {
  extreme_planks, numbers_of, offer_log, offer_w14, plank, w20_as_offered, w20_at_7_25, w20_planks,
  walnut,
}
import ./helpers/users { joined }
import ./helpers/yard { open_yard }
import ./logs
import ./main { play }
import ./orders

with scenarios

fn Repricing.old_prices(self) -> List<Usd> { @changes.map(it => Usd(it.was.plank.price)) }

fn Repricing.new_prices(self) -> List<Usd> { @changes.map(it => Usd(it.new_price)) }

test "a preview has each plank's old and new price, and saves nothing" {
  play(() => {
    yard = open_yard()
    shown = yard.preview(7.25)
    expect shown.old_prices() == w20_as_offered and shown.new_prices() == w20_at_7_25
    expect saved_prices(yard.eli, yard.log_id) == w20_as_offered
  })
}

test "a price is rounded once, to the nearest cent, and half a cent goes up" {
  play(() => {
    eli = joined("eli")
    sawn = [plank(1, "72", "9", "1", 1), plank(2, "73", "10 1/16", "1 3/4", 1)]
    shown = eli.send(Server.repricing.preview(offer_log(eli, walnut("W1"), sawn), 3.33))
    expect shown.new_prices() == [14.99, 29.73]
  })
}

test "a rate is refused for the lowest-numbered plank that it would price too low or too high" {
  play(() => {
    eli = joined("eli")
    twins = [plank(9, "18", "1", "1/4", 5), plank(10, "288", "96", "8", 900)]
    id = offer_log(eli, walnut("W1"), (extreme_planks() + twins).reversed())
    expect eli.send(Server.repricing.preview(id, 0.15)) fails e
      and e.message == "At that rate, plank 2 would cost under $0.01, so nothing was saved."
    expect eli.send(Server.repricing.preview(id, 32.56)) fails e
      and e.message == "At that rate, plank 3 would cost over $50,000, so nothing was saved."
    expect eli.send(Server.repricing.preview(id, 0.16)).new_prices()[1] == 0.01
    expect eli.send(Server.repricing.preview(id, 32.55)).new_prices()[2] == 49_996.80
  })
}

test "a plank may cost exactly $50,000" {
  play(() => {
    eli = joined("eli")
    id = offer_log(eli, walnut("W1"), [plank(1, "120", "30", "2", 1)])
    expect eli.send(Server.repricing.preview(id, 1_000)).new_prices() == [50_000]
  })
}

test "a sold plank keeps its price, so it's never the reason to refuse a rate" {
  play(() => {
    yard = open_yard()
    yard.change(plank(1, "288", "96", "8", 180))
    expect yard.preview(40) fails e and e.message.contains("plank 1 would cost over")

    yard.order([1])
    expect yard.preview(40).new_prices()[..2] == [180, 853.33]
  })
}

test "a log has nothing to price if it has no planks, or they're all sold" {
  play(() => {
    yard = open_yard()
    yard.withdraw(7)
    if each(true, false) {
      yard.order([1, 2, 3, 4, 5, 6])
    } else {
      for number in 1..=6 { yard.withdraw(number) }
    }

    expect yard.preview(7.25) fails e and e.message.contains("nothing to price")
  })
}

test "confirming saves the prices for good, the sets follow them, and nothing else changes" {
  play(() => {
    yard = open_yard()
    other_id = offer_w14(yard.eli)
    others = yard.buyer.send(Server.logs.list()).filter(log => log.id != yard.log_id)
    since = checkpoint()
    yard.eli.send(yard.repricing(7.25))
    wait(1m)
    for name in ["admin", "eli", "amos"] {
      expect since.outgoing_calls("MAIL {name}@example.com").is_empty()
    }

    kill()
    start([])
    expect saved_prices(yard.eli, yard.log_id) == w20_at_7_25
    expect yard.buyer.send(Server.logs.list()).filter(log => log.id != yard.log_id) == others
    expect saved_prices(yard.eli, other_id) == [100, 100, 100, 80]
    sets = yard.comparison().sets.filter(it => it.set.log_id == yard.log_id)
    expect sets.map(it => numbers_of(it.set.planks)) == [[1, 4, 6], [1, 2, 3]]
    expect sets.map(it => tally.price(it.set.planks)) == [362.50, 464]
  })
}

test "a gone plank is repriced, and is still gone" {
  play(() => {
    yard = open_yard()
    yard.order([1, 4, 6])
    yard.cancel([6])
    yard.eli.send(yard.repricing(7.25))
    expect yard.eli.send(Server.logs.one(yard.log_id)).gone == [plank(6, "96", "7 1/2", "2", 72.50)]
    expect saved_prices(yard.eli, yard.log_id) == w20_at_7_25
  })
}

test "an order keeps its prices while the rest of its log is repriced" {
  play(() => {
    yard = open_yard()
    yard.order([1, 4, 6])
    if each(false, true) {
      _ = yard.buyer.send(Server.orders.receive(seen_order(yard.buyer, yard.top_id)))
    }

    orders_before = yard.buyer.send(Server.orders.list())
    yard.eli.send(yard.repricing(7.25))
    expect saved_prices(yard.eli, yard.log_id) == [180, 154.67, 135.33, 110, 91.83, 60, 120.83]
    expect yard.buyer.send(Server.orders.list()) == orders_before
  })
}

type Meanwhile = offered | withdrawn | widened | too_large | repriced | sold | freed | put_back

test "nothing is saved if the log's planks have changed since the preview" {
  play(() => {
    (yard, meanwhile) = (open_yard(), each(Meanwhile.all))
    if meanwhile is :freed | :put_back { yard.order([1, 4, 6]) }
    if meanwhile is :put_back { yard.cancel([6]) }
    confirming = yard.repricing(40)
    match meanwhile {
      :offered => yard.offer(plank(8, "96", "9", "2", 80))
      :withdrawn => yard.withdraw(5)
      :widened => yard.change(plank(2, "96", "16 1/16", "2", 160))
      :too_large => yard.change(plank(2, "288", "96", "8", 160))
      :repriced => yard.change(plank(2, "96", "16", "2", 160.01))
      :sold => yard.order([1, 4, 6])
      :freed => yard.cancel([])
      :put_back => yard.eli.send(Server.planks.put_back(yard.log_id, Seen.of(w20_planks()[5])))
    }

    before = yard.eli.send(Server.logs.list())
    expect yard.eli.send(confirming) fails e and e.code == "changed_elsewhere"
    expect yard.eli.send(Server.logs.list()) == before
  })
}

test "a change to the log's details, or to another log, doesn't stop a repricing" {
  play(() => {
    yard = open_yard()
    confirming = yard.repricing(7.25)
    yard.edit_log(LogDetails { ..walnut("W21"), note: "Curly" })
    _ = offer_w14(yard.eli)
    yard.eli.send(confirming)
    expect saved_prices(yard.eli, yard.log_id) == w20_at_7_25
  })
}

test "a request with a wrong price, a wrong rate or a plank left out saves nothing" {
  play(() => {
    yard = open_yard()
    yard.order([1, 4, 6])
    var sent = yard.preview(7.25)
    match each(0..5) {
      0 => sent.changes[6].new_price = 120.84
      1 => sent.changes[0].new_price = 174
      2 => sent.rate = 7.26
      3 => _ = sent.changes.pop()
      else => sent.changes[0].was.sold_for = none
    }

    expect yard.eli.send(Server.repricing.confirm(Seen.of(sent))) fails e and e.kind is :invalid
    expect saved_prices(yard.eli, yard.log_id) == w20_as_offered
  })
}

test "a request for a rate that puts one plank out of range leaves the others' prices alone" {
  play(() => {
    eli = joined("eli")
    id = offer_log(eli, walnut("W1"), extreme_planks())
    shown = eli.send(Server.repricing.preview(id, 7.25))
    refusals: List<(Rate, Text)> = [(0.15, "plank 2"), (32.56, "plank 3")]
    for (rate, named) in refusals {
      expect eli.send(Server.repricing.confirm(Seen.of(Repricing { ..shown, rate }))) fails e
        and e.message.contains(named)
      expect saved_prices(eli, id) == [100, 5, 900]
    }
  })
}

test "the buyer, another sawyer and a visitor can't preview or reprice a sawyer's log" {
  play(() => {
    yard = open_yard()
    (confirming, before) = (yard.repricing(7.25), yard.buyer.send(Server.logs.list()))
    for (other, kind) in [
      (yard.buyer, calls.CallErrorKind.forbidden),
      (yard.amos, calls.CallErrorKind.not_found),
      (anonymous(), calls.CallErrorKind.signed_out),
    ] {
      expect other.send(Server.repricing.preview(yard.log_id, 7.25)) fails e and e.kind == kind
      expect other.send(confirming) fails e and e.kind == kind
    }

    expect yard.buyer.send(Server.logs.list()) == before
  })
}

test "when two rates and an order race, just one of them is saved" {
  play(() => {
    yard = open_yard()
    winner = winner_of([
      yard.eli.new_call(yard.repricing(7.25)),
      yard.eli.new_call(yard.repricing(6)),
      yard.buyer.new_call(yard.ordering([1, 4, 6])),
    ])

    w20_at_6: List<Usd> = [144, 128, 112, 96, 76, 60, 100]
    expect saved_prices(yard.eli, yard.log_id) == [w20_at_7_25, w20_at_6, w20_as_offered][winner]
    expect yard.ordered().is_empty() == (winner != 2)
  })
}

test "a crash or a failing disk never leaves a log partly repriced" {
  play(() => {
    yard = open_yard()
    confirming = yard.repricing(7.25)
    reply = simulate(() => yard.eli.post_call(confirming))
    prices = saved_prices(yard.eli, yard.log_id)
    expect prices == w20_at_7_25 or (prices == w20_as_offered and reply.end != :status(200))
  })
}
