import server/scenarios {
  Checkpoint, PeerResponse, checkpoint, kill, last_as_reply, set_peer, start, wait,
}
import ../share/lumber { Top }
import ./helpers/requests { accepting, canceling }
import ./helpers/samples { dining_table, offer_a7, offer_e1, offer_w14, sized }
import ./helpers/screens { plank_number_in, plank_numbers_in }
import ./helpers/users { invited, signed_in }
import ./helpers/yard { open_yard, open_yard_with }
import ./logs
import ./main { play }
import ./orders
import ./people
import ./tops

test "only the set's sawyer is mailed when it's accepted, and again when it's canceled"
    with scenarios {
  play(() => {
    yard = open_yard_with(offer_e1)
    _ = offer_a7(yard.amos)
    since = checkpoint()
    yard.order([2, 3, 1])
    wait(20s)
    expect last_as_reply(since.outgoing_calls("MAIL eli@example.com")).body.lines() == [
      "Please set these planks aside for the shop.",
      "",
      "From log E-1, for Dining:",
      "No. 2: 96” × 15” × 2”, $120.50",
      "No. 3: 96” × 13 1/2” × 2”, $110.00",
      "No. 1: 96” × 12” × 2”, $100.00",
      "Total: $330.50",
      "",
      "Your orders as they stand now: https://app.example/orders",
    ]

    yard.cancel([])
    wait(20s)
    to_eli = since.outgoing_calls("MAIL eli@example.com")
    expect to_eli.size == 2 and last_as_reply(to_eli).contains("The order is canceled")
    expect since.outgoing_calls("MAIL amos@example.com").is_empty()
  })
}

// Returns the lines of the letter about a cancellation, without the link at its end.
fn letter_about(gone: List<Int>) -> List<Text> {
  (yard, since) = (open_yard_with(offer_w14), checkpoint())
  yard.order([1, 2, 3])
  wait(20s)
  yard.cancel(gone)
  wait(20s)
  lines =
    last_as_reply(since.outgoing_calls("MAIL eli@example.com")).body.lines().map(line => Text(line))
  lines[..lines.size - 2]
}

test "the sawyer is told which planks are back on offer, and which were reported gone"
    with scenarios {
  play(() => {
    expect letter_about([2]) == [
      "The order is canceled, and these planks are back on offer.",
      "",
      "From log W14, for Dining:",
      "No. 1: 96” × 13” × 2”, $100.00",
      "No. 3: 96” × 13” × 2”, $100.00",
      "Total: $200.00",
      "",
      "The shop reported these planks gone. If you still have one, put it back on offer under My logs.",
      "",
      "From log W14, for Dining:",
      "No. 2: 96” × 13” × 2”, $100.00",
      "Total: $100.00",
    ]
  })
}

test "a letter names each plank once, under the right heading, whichever are gone" with scenarios {
  play(() => {
    gone = [1, 2, 3].filter(_ => each(false, true))
    lines = letter_about(gone)
    expect lines[0].starts_with("The order is canceled")
    expect lines[0].contains("these planks are back") == (gone.size < 3)

    heading = lines.find_where(line => line.contains("reported these planks gone"))
    expect (heading is none) == gone.is_empty()
    at = heading else lines.size
    expect plank_numbers_in(lines[..at]) == [1, 2, 3].filter(number => not gone.has(number))
    expect plank_numbers_in(lines[at..]) == gone
  })
}

test "a disabled sawyer's order stands, and they aren't mailed if it's canceled" with scenarios {
  play(() => {
    (buyer, (eli, eli_id)) = (signed_in("admin"), invited("eli"))
    (top_id, _) = (buyer.send(Server.tops.post(dining_table())), offer_e1(eli))
    buyer.send(accepting(buyer, top_id))
    order = buyer.send(Server.orders.one(top_id))
    wait(20s)

    buyer.send(Server.people.set_disabled(eli_id, true))
    expect buyer.send(Server.orders.list()) == [order]
    since = checkpoint()
    buyer.send(canceling(buyer, top_id))
    wait(1m)
    expect since.outgoing_calls("MAIL eli@example.com").is_empty()
    expect buyer.send(Server.tops.compare(top_id)).sets.is_empty()
  })
}

test "after the mail has been down, the last word on a canceled order is that it's canceled"
    with scenarios {
  play(() => {
    yard = open_yard_with(offer_e1)
    since = checkpoint()
    set_peer("smtp", :down)
    yard.order([2, 3, 1])
    wait(5m)
    yard.cancel([])
    wait(5m)
    set_peer("smtp", :ok)
    wait(1h)

    expect lines_mailed_to_eli(since).filter(line => line.contains("these planks")) == [
      "Please set these planks aside for the shop.",
      "The order is canceled, and these planks are back on offer.",
    ]
  })
}

test "an order and its cancellation that waited for the mail go out as one letter" with scenarios {
  play(() => {
    yard = open_yard()
    set_peer("smtp", :down)
    yard.order([1, 4, 6])
    yard.cancel([6])
    wait(5m)
    since = checkpoint()
    set_peer("smtp", :ok)
    wait(1h)

    expect since.outgoing_calls("MAIL eli@example.com").map(it => it.header("subject"))
      == ["Your orders have changed"]
    expect lines_mailed_to_eli(since).filter(line => not line.is_empty()) == [
      "Please set these planks aside for the shop.",
      "From log W20, for Dining:",
      "No. 1: 96” × 18” × 2”, $180.00",
      "No. 4: 96” × 12” × 2”, $110.00",
      "No. 6: 96” × 7 1/2” × 2”, $60.00",
      "Total: $350.00",
      "And after that:",
      "The order is canceled, and these planks are back on offer.",
      "From log W20, for Dining:",
      "No. 1: 96” × 18” × 2”, $180.00",
      "No. 4: 96” × 12” × 2”, $110.00",
      "Total: $290.00",
      "The shop reported these planks gone. If you still have one, put it back on offer under My logs.",
      "From log W20, for Dining:",
      "No. 6: 96” × 7 1/2” × 2”, $60.00",
      "Total: $60.00",
      "Your orders as they stand now: https://app.example/orders",
    ]
  })
}

test "a letter isn't sent while an earlier one to that sawyer is still on its way" with scenarios {
  play(() => {
    yard = open_yard_with(offer_e1)
    since = checkpoint()
    set_peer("smtp", :slow(20s))
    yard.order([2, 3, 1])
    wait(5s)
    yard.cancel([])
    wait(10s)
    expect since.outgoing_calls("MAIL eli@example.com").size == 1
    wait(1m)
    expect since.outgoing_calls("MAIL eli@example.com").size == 2
  })
}

test "a sawyer whose mailbox was full hears of their order once it has room" with scenarios {
  play(() => {
    yard = open_yard_with(offer_e1)
    since = checkpoint()
    set_peer("smtp", :status(552))
    yard.order([2, 3, 1])
    wait(96h)  // A queue usually gives up after three days.
    set_peer("smtp", :ok)
    wait(1h)
    expect set_aside(since) == [1, 2, 3]
  })
}

fn lines_mailed_to_eli(since: Checkpoint) -> List<Text> {
  mailed = since.outgoing_calls("MAIL eli@example.com").map(it => it.body).join("\n")
  mailed.lines().map(line => Text(line))
}

type Relay = working | down | busy | refusing | slow | hanging_up

table response(relay: Relay) -> PeerResponse {
  :working    => :ok
  :down       => :down
  :busy       => :status(451)
  :refusing   => :status(552)
  :slow       => :slow(20s)
  :hanging_up => :drop
}

// With the relay in this state, the buyer accepts a set for one of two tops, or cancels its order.
data Turn { relay: Relay, is_bench: Bool, is_hurried: Bool, ends_in_crash: Bool }
type Turns = List<Turn> where it.size <= 6

// The planks that Eli has set aside, if he did what each mail said as it came.
fn set_aside(since: Checkpoint) -> List<Int> {
  var numbers = List<Int>(), is_wanted = false
  for line in lines_mailed_to_eli(since) {
    if line.contains("these planks") { is_wanted = line.contains("aside") }
    number = plank_number_in(line) else continue
    numbers.retain(other => other != number)
    if is_wanted { numbers.push(number) }
  }

  numbers.sorted()
}

test "a sawyer who goes by their mail ends up holding just the planks that are sold" (turns: Turns)
    with scenarios {
  set_time_limit(5m)
  play(() => {
    yard = open_yard_with(offer_e1)
    bench = Top { title: "Bench", wood: :walnut, size: sized("72", "8", "2") }
    (bench_id, since) = (yard.buyer.send(Server.tops.post(bench)), checkpoint())
    for turn in turns {
      set_peer("smtp", response(turn.relay), optional: true)
      id = if turn.is_bench { bench_id } else { yard.top_id }
      comparison = yard.buyer.send(Server.tops.compare(id))
      if comparison.is_ordered {
        yard.buyer.send(canceling(yard.buyer, id))
      } else if not comparison.sets.is_empty() {
        yard.buyer.send(accepting(yard.buyer, id))
      }

      wait(if turn.is_hurried { 1s } else { 5m })
      if turn.ends_in_crash {
        kill()
        start([])
      }
    }

    set_peer("smtp", :ok)
    wait(1h)
    expect set_aside(since)
      == yard.eli.send(Server.logs.one(yard.log_id)).sold.map(it => Int(it.plank.number))
  })
}
