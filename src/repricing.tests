import calls { Seen }
import server/scenarios
import ../share/lumber { Usd }
import ./account { joined }
import ./fixtures {
  extreme_planks, offer_log, open_yard, plank, saved_prices, w20_as_offered, w20_at_7_25, walnut,
}
import ./main { play }
import ./orders

with scenarios

fn Repricing.old_prices(self) -> List<Usd> { @changes.map(it => Usd(it.was.plank.price)) }

fn Repricing.new_prices(self) -> List<Usd> { @changes.map(it => Usd(it.new_price)) }

test "a preview has each plank's old and new price, and saves nothing" {
  play(() => {
    yard = open_yard()
    shown = yard.preview(7.25)
    expect shown.old_prices() == w20_as_offered and shown.new_prices() == w20_at_7_25
    expect saved_prices(yard.eli, yard.log_id) == w20_as_offered
  })
}

test "a price is rounded once, to the nearest cent, and half a cent goes up" {
  play(() => {
    eli = joined("eli")
    sawn = [plank(1, "72", "9", "1", 1), plank(2, "73", "10 1/16", "1 3/4", 1)]
    shown = eli.send(Server.repricing.preview(offer_log(eli, walnut("W1"), sawn), 3.33))
    expect shown.new_prices() == [14.99, 29.73]
  })
}

test "a rate is refused for the lowest-numbered plank that it would price too low or too high" {
  play(() => {
    eli = joined("eli")
    twins = [plank(9, "18", "1", "1/4", 5), plank(10, "288", "96", "8", 900)]
    id = offer_log(eli, walnut("W1"), (extreme_planks() + twins).reversed())
    expect eli.send(Server.repricing.preview(id, 0.15)) fails e
      and e.message == "At that rate, plank 2 would cost under $0.01, so nothing was saved."
    expect eli.send(Server.repricing.preview(id, 32.56)) fails e
      and e.message == "At that rate, plank 3 would cost over $50,000, so nothing was saved."
    expect eli.send(Server.repricing.preview(id, 0.16)).new_prices()[1] == 0.01
    expect eli.send(Server.repricing.preview(id, 32.55)).new_prices()[2] == 49_996.80
  })
}

test "a plank may cost exactly $50,000" {
  play(() => {
    eli = joined("eli")
    id = offer_log(eli, walnut("W1"), [plank(1, "120", "30", "2", 1)])
    expect eli.send(Server.repricing.preview(id, 1_000)).new_prices() == [50_000]
  })
}

test "a sold plank keeps its price, so it's never the reason to refuse a rate" {
  play(() => {
    yard = open_yard()
    slab = plank(1, "288", "96", "8", 180)
    yard.change(slab)
    expect yard.preview(40) fails e and e.message.contains("plank 1 would cost over")

    var deal = yard.deal([1])
    deal.set.planks = [slab]
    yard.buyer.send(Server.orders.accept(Seen.of(deal)))
    expect yard.preview(40).new_prices()[..2] == [180, 853.33]
  })
}

test "a log has nothing to price if it has no planks, or they're all sold" {
  play(() => {
    yard = open_yard()
    yard.withdraw(7)
    if each(true, false) {
      yard.order([1, 2, 3, 4, 5, 6])
    } else {
      for number in 1..=6 { yard.withdraw(number) }
    }

    expect yard.preview(7.25) fails e and e.message.contains("nothing to price")
  })
}
