// These tests break each rule in `State.rules` on purpose. The mutations never do, so nothing else
// would notice if a rule were weakened or removed.
import ./helpers/samples { dining_table, sized, walnut }

fn posting() -> Posting { Posting { top: dining_table(), posted_at: Moment.epoch() } }

fn log_of(sawyer_id: Str) -> SavedLog { SavedLog { sawyer_id, details: walnut("W-1") } }

// Two of these planks make the dining table.
fn offer(edit db: State, number: Int) {
  offer_sized(edit db, number, sized("72", "18 1/2", "1 1/2"))
}

fn offer_sized(edit db: State, number: Int, size: Dimensions) {
  db.planks.put(("w1", number), SavedPlank { size })
  db.prices.put(("w1", number), price_of("eli", 50))
}

fn price_of(owner: Str, price: Price) -> Private<Price> { Private(owner, price) }

// Saves an order, and sells the planks in `taken`, with none of `accept`'s checks.
fn force_order(edit db: State, top_id: Text, numbers: List<Int>, taken: List<Int>) {
  db.orders.put(top_id, Order {
    log_id: "w1",
    log: walnut("W-1"),
    numbers,
    buyer_id: "ruth",
    accepted_at: Moment.epoch(),
  })

  for number in taken { set_sold_for(edit db, number, top_id) }
}

fn set_sold_for(edit db: State, number: Int, top_id: Text?) {
  _ = db.planks.update(("w1", number), plank => { plank.sold_for = top_id })
}

// Eli's planks 1 and 2 are sold for the top "ordered", and the top "dining" still needs lumber.
// Planks 3 and 4 would make it, and the last three are each a sixteenth too small.
fn sample_state() -> State {
  var db = State {}
  for id in ["dining", "ordered"] { db.tops.insert(id, posting()) }
  db.tops.insert("cherry", Posting { ..posting(), top: Top { ..dining_table(), wood: :cherry } })
  db.logs.insert("w1", log_of("eli"))
  for number in 1..=4 { offer(edit db, number) }
  offer_sized(edit db, 7, sized("71 15/16", "18 1/2", "1 1/2"))
  offer_sized(edit db, 8, sized("72", "18 7/16", "1 1/2"))
  offer_sized(edit db, 9, sized("72", "18 1/2", "1 7/16"))
  force_order(edit db, "ordered", [1, 2], [1, 2])
  db
}

// Returns the rule that this edit breaks, or "" if it's allowed. Ruth is the buyer.
fn broken_rule(user_id: Str, make_edit: fn(edit State)) -> Text {
  broken_rule_from(sample_state(), user_id, make_edit)
}

fn broken_rule_from(before: State, user_id: Str, make_edit: fn(edit State)) -> Text {
  role = if user_id == "ruth" { Role.buyer } else { Role.sawyer }
  var after = copy before, tx = saved_state.fake_tx(user_id, Moment.epoch(), role.rank())
  make_edit(edit after)
  saved_state.run_rules(before, after, edit tx)
  tx.broken_rule.map(rule => Text("{rule.text()}")) else ""
}

test "only a buyer can set someone else's name" {
  expect broken_rule(each("eli", "ruth"), db => db.names.put("eli", "Eli")) == ""
  expect broken_rule("amos", db => db.names.put("eli", "Eli")).contains("someone else's name")
}

test "nobody can set someone else's phone" {
  expect broken_rule("eli", db => db.phones.put("eli", "555")) == ""
  expect broken_rule(each("amos", "ruth"), db => db.phones.put("eli", "555")).contains("phone")
}

test "only a buyer invites, and only in their own name" {
  expect broken_rule("ruth", db => db.invited_by.put("x", "ruth")) == ""
  expect broken_rule("ruth", db => db.invited_by.put("x", "naomi")).contains("their own name")
  expect broken_rule("eli", db => db.invited_by.put("x", "eli")).contains("only a buyer invites")
}

test "only a buyer decides who may sell" {
  expect broken_rule("ruth", db => db.not_selling.put("eli", ())) == ""
  expect broken_rule("amos", db => db.not_selling.put("eli", ())).contains("who may sell")
}

test "only a buyer can post, change or remove a top" {
  expect broken_rule("ruth", db => db.tops.put("new", posting())) == ""
  expect broken_rule("eli", db => db.tops.put("new", posting())).contains("only a buyer can post")
  expect broken_rule("eli", db => db.tops.remove("dining")).contains("only a buyer can post")
}

test "only a sawyer has logs, and only they can change them" {
  rule = "only a sawyer has logs"
  expect broken_rule("eli", db => db.logs.put("new", log_of("eli"))) == ""
  expect broken_rule("ruth", db => db.logs.put("new", log_of("ruth"))).contains(rule)
  expect broken_rule("amos", db => db.logs.put("new", log_of("eli"))).contains(rule)
  expect broken_rule("amos", db => db.logs.put("w1", log_of("amos"))).contains(rule)
  expect broken_rule(each("amos", "ruth"), db => db.logs.remove("w1")).contains(rule)
}

test "a sawyer doesn't add logs past the limit" {
  var db = sample_state()  // Eli's first log has sold planks.
  for n in 0..499 { db.logs.put("{n}", log_of("eli")) }
  expect broken_rule_from(db, "eli", it => it.logs.put("new", log_of("eli"))) == ""

  db.logs.put("499", log_of("eli"))
  expect broken_rule_from(db, "eli", it => it.logs.put("new", log_of("eli"))).contains("the limit")
  expect broken_rule_from(db, "amos", it => it.logs.put("new", log_of("amos"))) == ""
}

test "only its sawyer can offer, change, price or withdraw a plank" {
  (rule, other) = ("only its sawyer can offer", each("amos", "ruth"))
  wider = SavedPlank { size: sized("72", "30", "2") }
  expect broken_rule("eli", db => offer(edit db, 5)) == ""
  expect broken_rule(other, db => offer(edit db, 5)).contains(rule)
  expect broken_rule(other, db => db.planks.put(("w1", 4), wider)).contains(rule)
  expect broken_rule(other, db => db.planks.remove(("w1", 4))).contains(rule)
  expect broken_rule(other, db => db.prices.put(("w1", 4), price_of(other, 1))).contains(rule)
  expect broken_rule("eli", db => db.prices.put(("w1", 4), price_of("amos", 1))).contains(rule)
}

test "each plank has a log and its sawyer's price" {
  (rule, unpriced) = ("each plank has a log", SavedPlank { size: sized("72", "30", "2") })
  expect broken_rule("eli", db => db.planks.put(("w1", 5), unpriced)).contains(rule)
  expect broken_rule("eli", db => db.prices.remove(("w1", 4))).contains(rule)
  expect broken_rule("eli", db => db.planks.remove(("w1", 4))).contains(rule)
  expect broken_rule("eli", db => offer(edit db, each(0, 100))).contains(rule)
  expect broken_rule("eli", db => offer(edit db, 99)) == ""
}

test "a log isn't removed without its planks and their prices" {
  var unsold = State {}
  unsold.logs.insert("w1", log_of("eli"))
  offer(edit unsold, 1)
  expect broken_rule_from(unsold, "eli", db => db.logs.remove("w1"))
    .contains("each plank has a log")
  expect broken_rule_from(unsold, "eli", db => {
    db.logs.remove("w1")
    db.planks.remove(("w1", 1))
    db.prices.remove(("w1", 1))
  }) == ""
}

test "only a buyer can place an order" {
  expect broken_rule("ruth", db => force_order(edit db, "dining", [3, 4], [3, 4])) == ""
  expect broken_rule("eli", db => force_order(edit db, "dining", [3, 4], [3, 4]))
    .contains("only a buyer")
}

test "an order takes all of its planks, and no others" {
  expect broken_rule("ruth", db => force_order(edit db, "dining", [3, 4, 8], [3, 4]))
    .contains("takes all")
  expect broken_rule("ruth", db => set_sold_for(edit db, 3, each("dining", "ordered")))
    .contains("part of an order")
}

test "an order has a top, and at least one plank" {
  expect broken_rule("ruth", db => force_order(edit db, "gone", [3, 4], [3, 4]))
    .contains("has a top")
  expect broken_rule("ruth", db => force_order(edit db, "dining", [], [])).contains("at least one")
}

test "an order doesn't list a plank twice, which would charge for it twice" {
  expect broken_rule("ruth", db => force_order(edit db, "dining", [3, 4, 3], [3, 4]))
    .contains("twice")
}

test "a sold plank isn't sold again, changed or withdrawn" {
  rule = "isn't sold again"
  expect broken_rule("ruth", db => force_order(edit db, "dining", [2, 3], [2, 3])).contains(rule)
  expect broken_rule("eli", db => set_sold_for(edit db, 1, none)).contains(rule)
  expect broken_rule("eli", db => db.planks.remove(("w1", 1))).contains(rule)

  narrower = SavedPlank { size: sized("72", "10", "1 1/2"), sold_for: "ordered" }
  expect broken_rule("eli", db => db.planks.put(("w1", 1), narrower)).contains(rule)
}

test "an order's planks make its top" {
  numbers: List<Int> = [3, each(3, 7, 8, 9)]
  expect broken_rule("ruth", db => force_order(edit db, "dining", numbers, numbers))
    .contains("make its top")
  expect broken_rule("ruth", db => force_order(edit db, "cherry", [3, 4], [3, 4]))
    .contains("make its top")
}

test "an order's top, planks and prices are fixed" {
  wider = Posting { ..posting(), top: Top { ..dining_table(), size: sized("72", "48", "1 1/2") } }
  expect broken_rule("ruth", db => db.tops.put("ordered", wider)).contains("are fixed")
  expect broken_rule("ruth", db => db.tops.remove("ordered")).contains("are fixed")
  expect broken_rule("ruth", db => force_order(edit db, "ordered", [1, 2, 3], [3]))
    .contains("are fixed")
  expect broken_rule("eli", db => db.prices.put(("w1", 1), price_of("eli", 99)))
    .contains("are fixed")
}

test "a log with sold planks keeps its mark and wood" {
  details = each(walnut("W-2"), LogDetails { mark: "W-1", wood: :pine })
  changed = SavedLog { sawyer_id: "eli", details }
  expect broken_rule("eli", db => db.logs.put("w1", changed)).contains("keeps its mark")
  expect broken_rule("eli", db => db.logs.remove("w1")).contains("keeps its mark")
}

fn force_cancel(edit db: State, freed: [Int]) {
  db.orders.remove("ordered")
  for number in freed { set_sold_for(edit db, number, none) }
}

test "a canceled order frees all of its planks" {
  expect broken_rule("ruth", db => force_cancel(edit db, [1, 2])) == ""
  expect broken_rule("ruth", db => force_cancel(edit db, [1])).contains("part of an order")
}

fn set_gone(edit db: State, number: Int, is_gone: Bool) {
  _ = db.planks.update(("w1", number), plank => { plank.is_gone = is_gone })
}

test "a plank is only reported gone by canceling its order" {
  expect broken_rule("ruth", db => {
    force_cancel(edit db, [1, 2])
    set_gone(edit db, 2, true)
  }) == ""

  expect broken_rule(each("ruth", "eli", "amos"), db => set_gone(edit db, 3, true))
    .contains("only reported gone")
}

test "only its sawyer can put back or withdraw a gone plank" {
  var before = sample_state()
  set_gone(edit before, 3, true)
  rule = "put back or withdraw"
  expect broken_rule_from(before, "eli", db => set_gone(edit db, 3, false)) == ""
  expect broken_rule_from(before, each("ruth", "amos"), db => set_gone(edit db, 3, false))
    .contains(rule)
  expect broken_rule_from(before, "ruth", db => {
    set_gone(edit db, 3, false)
    force_order(edit db, "dining", [3, 4], [3, 4])
  }).contains(rule)

  before.logs.put("w1", log_of("ruth"))  // She was a sawyer before she joined the shop.
  expect broken_rule_from(before, "ruth", db => set_gone(edit db, 3, false)).contains(rule)
}

fn set_received_at(edit db: State, moment: Moment?) {
  _ = db.orders.update("ordered", order => { order.received_at = moment })
}

test "only a buyer can cancel or receive an order" {
  expect broken_rule("ruth", db => set_received_at(edit db, Moment.epoch())) == ""
  expect broken_rule("eli", db => set_received_at(edit db, Moment.epoch())).contains("only a buyer")
  expect broken_rule("eli", db => force_cancel(edit db, [1, 2])).contains("only a buyer")
}

test "a received order isn't canceled, or made awaited again" {
  var received = sample_state()
  set_received_at(edit received, Moment.epoch())
  expect broken_rule_from(received, "ruth", db => set_received_at(edit db, none))
    .contains("a received order")
  expect broken_rule_from(received, "ruth", db => force_cancel(edit db, [1, 2]))
    .contains("a received order")
}
