// These tests break each rule in `State.rules` on purpose. The mutations never do, so nothing else
// would notice if a rule were weakened or removed.
import ./fixtures { farm_table, sized, walnut }

fn posting() -> Posting { Posting { top: farm_table(), posted_at: Moment.epoch() } }

fn log_of(sawyer_id: Str) -> SavedLog { SavedLog { sawyer_id, details: walnut("W-1") } }

// Two of these planks make the farm table.
fn offer(edit db: State, number: Int) {
  db.planks.put(("w1", number), SavedPlank { size: sized("72", "18 1/2", "1 1/2") })
  db.prices.put(("w1", number), price_of("eli", 50))
}

fn price_of(owner: Str, price: Price) -> Private<Price> { Private(owner, price) }

// Returns the rule that this edit breaks, or "" if it's allowed. Ruth is the buyer.
fn broken_rule(user_id: Str, make_edit: fn(edit State)) -> Text {
  var before = State {}
  before.tops.insert("farm", posting())
  before.logs.insert("w1", log_of("eli"))
  for number in 1..=4 { offer(edit before, number) }
  role = if user_id == "ruth" { Role.buyer } else { Role.sawyer }
  var after = copy before, tx = saved_state.fake_tx(user_id, Moment.epoch(), role.rank())
  make_edit(edit after)
  saved_state.run_rules(before, after, edit tx)
  tx.broken_rule.map(rule => Text("{rule.text()}")) else ""
}

test "only a buyer can set someone else's name" {
  expect broken_rule(each("eli", "ruth"), db => db.names.put("eli", "Eli")) == ""
  expect broken_rule("amos", db => db.names.put("eli", "Eli")).contains("someone else's name")
}

test "only a buyer can post, change or remove a top" {
  expect broken_rule("ruth", db => db.tops.put("new", posting())) == ""
  expect broken_rule("eli", db => db.tops.put("new", posting())).contains("only a buyer can post")
  expect broken_rule("eli", db => db.tops.remove("farm")).contains("only a buyer can post")
}

test "only a sawyer has logs, and only they can change them" {
  rule = "only a sawyer has logs"
  expect broken_rule("eli", db => db.logs.put("new", log_of("eli"))) == ""
  expect broken_rule("ruth", db => db.logs.put("new", log_of("ruth"))).contains(rule)
  expect broken_rule("amos", db => db.logs.put("new", log_of("eli"))).contains(rule)
  expect broken_rule("amos", db => db.logs.put("w1", log_of("amos"))).contains(rule)
  expect broken_rule(each("amos", "ruth"), db => db.logs.remove("w1")).contains(rule)
}

test "only its sawyer can offer, change, price or withdraw a plank" {
  (rule, other) = ("only its sawyer can offer", each("amos", "ruth"))
  wider = SavedPlank { size: sized("72", "30", "2") }
  expect broken_rule("eli", db => offer(edit db, 5)) == ""
  expect broken_rule(other, db => offer(edit db, 5)).contains(rule)
  expect broken_rule(other, db => db.planks.put(("w1", 4), wider)).contains(rule)
  expect broken_rule(other, db => db.planks.remove(("w1", 4))).contains(rule)
  expect broken_rule(other, db => db.prices.put(("w1", 4), price_of(other, 1))).contains(rule)
  expect broken_rule("eli", db => db.prices.put(("w1", 4), price_of("amos", 1))).contains(rule)
}
