// Runs generated actions on the real server and on a plain model of NOTES.md, and compares what
// each person is shown after each one. The model uses none of the code that it checks.
import calls { Edit, Seen }
import server/scenarios { Reply, TestClient, kill, start }
import ../share/listed_order { ListedOrder }
import ../share/lumber { LogDetails, Plank, PlankSet, Rate, Top, Usd }
import ../share/reliance
import ../share/stock { ListedPlank }
import ./cheapest { slow_cheapest }
import ./helpers/requests { seen_order }
import ./helpers/samples { offer_log, plank, sized, terms_of, walnut }
import ./helpers/users { invited, signed_in }
import ./logs
import ./main { play }
import ./orders { Deal }
import ./people
import ./planks
import ./repricing { PriceChange, Repricing }
import ./roles { Role }
import ./sets { Suggestion }
import ./tops

// There are few of each thing, so that actions often meet, and planks and sets often tie.
type OneOfThree = Int where 0 <= it < 3
data Sawn { number: OneOfThree, width: OneOfThree, is_long: Bool, is_dear: Bool }
type Ticks = List<OneOfThree> where it.size <= 3

type Action =
  | offer_or_change(log: OneOfThree, sawn: Sawn)
  | withdraw(log: OneOfThree, place: OneOfThree)
  | put_back(log: OneOfThree, place: OneOfThree)
  | reprice(log: OneOfThree, rate: OneOfThree, is_stale: Bool)
  | correct(log: OneOfThree, is_green: Bool, has_note: Bool)
  | accept(top: OneOfThree, place: OneOfThree)
  | accept_as_first_seen(top: OneOfThree)
  | accept_by_hand(top: OneOfThree, log: OneOfThree, places: Ticks, is_stale: Bool)
  | cancel(place: OneOfThree, gone: Ticks)
  | receive(place: OneOfThree)
  | switch_elis_role
  | crash

// The first puts every 72” plank on half a cent.
const rates: List<Rate> = [3.33, 7.25, 1_000]

type Actions = List<Action> where it.size <= 12

fn Sawn.plank(self) -> Plank {
  (length, width) = (if @is_long { "96" } else { "72" }, ["10 1/2", "15 1/2", "20 1/2"][@width])
  plank(@number + 1, length, width, "2", if @is_dear { 100 } else { 50 })
}

// ## The model

data ModelLog {
  id: Text,
  sawyer: Text,
  details: LogDetails,
  planks: List<Plank>,
  gone: List<Int> = [],
}

data ModelOrder { deal: Deal, is_received: Bool = false }

data Model {
  tops: List<(Text, Top)> = [],
  logs: List<ModelLog> = [],
  orders: List<ModelOrder> = [],
  is_eli_a_buyer: Bool = false,
}

fn Model.is_buyer(self, name: Str) -> Bool {
  name == "admin" or (name == "eli" and @is_eli_a_buyer)
}

fn Model.may_see(self, name: Str, sawyer: Str) -> Bool { name == sawyer or @is_buyer(name) }

fn Model.is_sold(self, log_id: Str, number: Int) -> Bool {
  @orders.any(
    it => it.deal.set.log_id == log_id and it.deal.set.planks.any(sold => sold.number == number)
  )
}

fn Model.on_offer(self, log: ModelLog) -> List<Plank> {
  log.planks
    .filter(it => not @is_sold(log.id, it.number) and not log.gone.has(it.number))
    .sorted_by(it => it.number)
}

fn ModelLog.gone_planks(self) -> List<Plank> {
  @planks.filter(it => @gone.has(it.number)).sorted_by(it => it.number)
}

fn Model.open_tops(self) -> List<(Text, Top)> {
  @tops.filter(((id, _)) => @orders.all(order => order.deal.top_id != id))
}

fn Model.logs_for(self, name: Str) -> List<ModelLog> {
  @logs.reversed().filter(log => @may_see(name, log.sawyer) and not @is_buyer(log.sawyer))
}

fn Model.widest_first_set(self, top: Top, log: ModelLog) -> PlankSet? {
  var left = @on_offer(log).filter(it => it.size.length.sixteenths >= top.size.length.sixteenths)
  var taken = List<Plank>()
  while taken.sum(it => it.size.width.sixteenths - 8) < top.size.width.sixteenths {
    widest = try left.map(it => it.size.width.sixteenths).max()
    next =
      copy try left.filter(it => it.size.width.sixteenths == widest).min_by(it => it.price.units)
    left.retain(it => it.number != next.number)
    taken.push(next)
  }

  log.set_of(taken)
}

fn ModelLog.set_of(self, chosen: List<Plank>) -> PlankSet {
  PlankSet { log_id: @id, sawyer: @sawyer, log: @details, planks: chosen }
}

fn Model.allows(self, deal: Deal) -> Bool {
  log = @logs_for("admin").first_where(it => it.id == deal.set.log_id) else return false
  (chosen, size) = (deal.set.planks, deal.top.size)
  @open_tops().has((deal.top_id, deal.top))
    and deal.set.log == log.details
    and chosen.all(it => @on_offer(log).has(it) and chosen.count(other => other == it) == 1)
    and chosen.all(it => it.size.length.sixteenths >= size.length.sixteenths)
    and chosen.sum(it => it.size.width.sixteenths - 8) >= size.width.sixteenths
}

fn cents_for(set: PlankSet) -> Int { set.planks.sum(it => it.price.units) }

// Every plank here is equally thick, so the set with the least area has the least waste.
fn area_of(set: PlankSet) -> Int {
  set.planks.sum(it => it.size.length.sixteenths * it.size.width.sixteenths)
}

fn Model.sets_for(self, name: Str, top: Top) -> List<PlankSet> {
  @logs_for(name)
    .filter_map(log => @widest_first_set(top, log))
    .sorted_by(area_of)
    .sorted_by(cents_for)
}

fn Model.suggestions_for(self, name: Str, top: Top) -> List<Suggestion> {
  var found = List<Suggestion>()
  for log in @logs_for(name) {
    widest = @widest_first_set(top, log) else continue
    found.push(Suggestion { kind: :widest_first, set: widest })
    best = log.set_of(slow_cheapest(top, @on_offer(log)) else never)
    if cents_for(best) < cents_for(widest) { found.push(Suggestion { kind: :cheapest, set: best }) }
  }

  found.sorted_by(it => area_of(it.set)).sorted_by(it => cents_for(it.set))
}

// Finds the titles of the tops that a deal would leave without a set, by making that deal.
fn Model.stranded_by(self, deal: Deal) -> List<Text> {
  after = Model { ..self, orders: @orders + [ModelOrder { deal }] }
  after.open_tops()
    .filter(
      ((_, top)) => not @sets_for("admin", top).is_empty()
        and after.sets_for("admin", top).is_empty()
    )
    .map(((_, top)) => Text(top.title))
}

fn Model.correction_of(self, order: ModelOrder) -> LogDetails? {
  was = order.deal.set.log
  now = (@logs.first_where(it => it.id == order.deal.set.log_id) else never).details
  if order.is_received or (now.drying == was.drying and now.note == was.note) { none } else { now }
}

// Each plank's number, size and price, its top if it's sold, and whether it's gone.
fn Model.stock_of(self, log: ModelLog) -> List<ListedPlank> {
  log.planks.sorted_by(it => it.number).map(held => ListedPlank {
    plank: held,
    sold_for: @orders
      .first_where(it => it.deal.set.log_id == log.id and it.deal.set.planks.has(held))
      .map(it => copy it.deal.top_id),
    is_gone: log.gone.has(held.number),
  })
}

// Every plank here is 2” thick, and a whole number of inches long and of half inches wide.
fn Model.repricing(self, log: ModelLog, rate: Rate) -> Repricing {
  changes = @stock_of(log).map(was => {
    size = was.plank.size
    cubic_inches = (size.length.sixteenths / 16) * (size.width.sixteenths / 8)
    (cents, rest) = (rate.units * cubic_inches / 144, rate.units * cubic_inches % 144)
    rounded = Usd.units(if rest >= 72 { cents + 1 } else { cents })
    PriceChange { was, new_price: if was.sold_for is none { rounded } else { was.plank.price } }
  })

  Repricing { log_id: log.id, rate, changes }
}

// ## The server beside it

data Shop { clients: Map<Text, TestClient>, model: Model, at_first: Model }

fn Shop.client(self, name: Str) -> TestClient { @clients.get(name) else never }

fn open_shop() -> Shop {
  (admin, (eli, _), (amos, _)) = (signed_in("admin"), invited("eli"), invited("amos"))
  var model = Model {}
  for (title, length, width) in [
    ("Bench", "72", "20"), ("Desk", "72", "30"), ("Long", "96", "25"),
  ] {
    top = Top { title, wood: :walnut, size: sized(length, width, "2") }
    model.tops.push((admin.send(Server.tops.post(top)), top))
  }

  clients = Map.of([("admin", admin), ("eli", eli), ("amos", amos)], it => (Text(it.0), it.1))
  for (sawyer, mark, is_long) in [
    ("eli", "E-1", true), ("eli", "E-2", false), ("amos", "A-1", false),
  ] {
    sawn = [0, 1, 2].map(n => Sawn { number: n, width: n, is_long, is_dear: false }.plank())
    id = offer_log(clients.get(sawyer) else never, walnut(mark), sawn)
    model.logs.push(ModelLog { id, sawyer, details: walnut(mark), planks: sawn })
  }

  Shop { clients, model, at_first: model }
}

// A call that isn't allowed has to be refused with a reason, and not by a panic or a broken rule.
fn went_through(reply: Reply, is_allowed: Bool) -> Bool {
  expect if is_allowed { reply.status() == 200 } else { 400 <= reply.status() < 500 }
  is_allowed
}

fn Shop.offer_or_change(edit self, at: Int, new: Plank) {
  log = copy @model.logs[at]
  reply = match log.planks.first_where(it => it.number == new.number) {
    some(was) => @client(log.sawyer)
      .post_call(Server.planks.update(log.id, new.number, Edit.of(terms_of(was), terms_of(new))))
    none => @client(log.sawyer).post_call(Server.planks.offer(log.id, new))
  }

  if went_through(
    reply,
    not @model.is_buyer(log.sawyer) and not @model.is_sold(log.id, new.number),
  ) {
    @model.logs[at].planks = log.planks.filter(it => it.number != new.number) + [new]
  }
}

fn Shop.withdraw(edit self, at: Int, place: Int) {
  log = copy @model.logs[at]
  withdrawn = log.planks.get(place) else return
  reply = @client(log.sawyer).post_call(Server.planks.withdraw(log.id, Seen.of(withdrawn)))
  if went_through(
    reply,
    not @model.is_buyer(log.sawyer) and not @model.is_sold(log.id, withdrawn.number),
  ) {
    @model.logs[at].planks.remove(place)
    @model.logs[at].gone.retain(number => number != withdrawn.number)
  }
}

fn Shop.put_back(edit self, at: Int, place: Int) {
  log = copy @model.logs[at]
  found = log.planks.get(place) else return
  call = Server.planks.put_back(log.id, Seen.of(found))
  for name in ["admin", "eli", "amos"] {
    is_allowed =
      name == log.sawyer and not @model.is_buyer(name) and not @model.is_sold(log.id, found.number)
    if went_through(@client(name).post_call(call), is_allowed) {
      @model.logs[at].gone.retain(number => number != found.number)
    }
  }
}

fn Shop.correct(edit self, at: Int, is_green: Bool, has_note: Bool) {
  log = copy @model.logs[at]
  details = LogDetails {
    ..log.details,
    drying: if is_green { :green } else { :kiln_dried },
    note: if has_note { "Powderpost beetle" } else { "" },
  }

  reply = @client(log.sawyer).post_call(Server.logs.update(log.id, Edit.of(log.details, details)))
  if went_through(reply, not @model.is_buyer(log.sawyer)) { @model.logs[at].details = details }
}

// `screen` is how things stood when the sawyer looked.
fn Shop.reprice(edit self, screen: Model, at: Int, rate: Rate) {
  log = copy @model.logs[at]
  shown = screen.repricing(screen.logs[at], rate)
  current = @model.repricing(log, rate)
  may_price =
    not @model.is_buyer(log.sawyer) and log.planks.any(it => not @model.is_sold(log.id, it.number))
  preview = Server.repricing.preview(log.id, rate)
  if went_through(@client(log.sawyer).post_call(preview), may_price) {
    expect @client(log.sawyer).send(preview) == current
  }

  for name in ["admin", "eli", "amos"] {
    reply = @client(name).post_call(Server.repricing.confirm(Seen.of(shown)))
    if went_through(reply, name == log.sawyer and may_price and shown == current) {
      @model.logs[at].planks =
        shown.changes.map(it => Plank { ..it.was.plank, price: it.new_price })
    }
  }
}

// `screen` is how things stood when the buyer looked.
fn Shop.accept(edit self, screen: Model, at: Int, place: Int) {
  (top_id, top) = screen.tops[at]
  @send_deal(Deal {
    top_id,
    top,
    set: screen.suggestions_for("admin", top).get(place)?.set else return,
  })
}

// These may be too few, repeated, too short, sold or gone.
fn Shop.accept_by_hand(edit self, screen: Model, at: Int, log_at: Int, places: [Int]) {
  ((top_id, top), log) = (screen.tops[at], screen.logs[log_at])
  chosen = places.filter_map(place => copy log.planks.get(place))
  @send_deal(Deal { top_id, top, set: log.set_of(chosen) })
}

fn Shop.send_deal(edit self, take deal: Deal) {
  reply = @client("admin").post_call(Server.orders.accept(Seen.of(deal)))
  if not went_through(reply, @model.allows(deal)) { return }

  deal.set.planks = deal.set.planks
    .sorted_by(it => it.number)
    .sorted_by(it => it.price.units)
    .sorted_by(it => -it.size.width.sixteenths)
  @model.orders.push(ModelOrder { deal })
}

fn Shop.seen_order(self, at: Int) -> Seen<ListedOrder> {
  seen_order(@client("admin"), @model.orders[at].deal.top_id)
}

fn Shop.receive(edit self, place: Int) {
  if @model.orders.is_empty() { return }
  at = place % @model.orders.size
  reply = @client("admin").post_call(Server.orders.receive(@seen_order(at)))
  if went_through(reply, not @model.orders[at].is_received) { @model.orders[at].is_received = true }
}

fn Shop.cancel(edit self, place: Int, gone: List<Int>) {
  if @model.orders.is_empty() { return }
  at = place % @model.orders.size
  ModelOrder { deal, is_received } = copy @model.orders[at]
  are_ordered = gone.all(number => deal.set.planks.any(it => it.number == number))
  reply = @client("admin").post_call(Server.orders.cancel(@seen_order(at), gone))
  if not went_through(reply, are_ordered and not is_received) { return }

  @model.orders.remove(at)
  for edit log in @model.logs {
    if log.id == deal.set.log_id { log.gone.extend(gone) }
  }
}

fn Shop.switch_elis_role(edit self) {
  @model.is_eli_a_buyer = not @model.is_eli_a_buyer
  (admin, role) = (@client("admin"), if @model.is_eli_a_buyer { Role.buyer } else { Role.sawyer })
  eli = admin.send(Server.people.list()).first_where(it => it.name == "eli") else never
  admin.send(Server.people.set_role(eli.id, role))
}

fn Shop.expect_screens(self, name: Str) {
  (client, model) = (@client(name), @model)
  expect client.send(Server.logs.list()).map(
    log => (log.id, log.on_offer, log.gone, log.on_offer.size + log.gone.size + log.sold.size)
  )
    == model.logs_for(name)
      .map(log => (log.id, model.on_offer(log), log.gone_planks(), log.planks.size))
  expect client.send(Server.tops.list()).map(it => (it.id, it.set_count, it.quoted))
    == model.open_tops().map(((id, top)) => {
      suggested = model.sets_for(name, top)
      (id, Int(suggested.size), copy suggested.first())
    })

  listed = client.send(Server.orders.list())
  expected = model.orders
    .filter(it => model.may_see(name, it.deal.set.sawyer))
    .sorted_by(it => it.deal.top_id)
  expect listed.map(it => ModelOrder {
    deal: Deal { top_id: it.top_id, top: it.top, set: it.set },
    is_received: it.received_at is not none,
  }) == expected

  expect listed.map(it => it.correction) == expected.map(it => model.correction_of(it))
}

fn Shop.expect_comparisons(self) {
  for (top_id, top) in @model.open_tops() {
    comparison = @client("admin").send(Server.tops.compare(top_id))
    expect comparison.sets == @model.suggestions_for("admin", top)
    expect @client("amos").send(Server.tops.compare(top_id)).sets
      == @model.suggestions_for("amos", top)
    by_hand =
      @model.logs_for("admin").flat_map(log => @model.on_offer(log).map(it => log.set_of([it])))
    for set in comparison.sets.map(it => it.set) + by_hand {
      warned = reliance.stranded(comparison.reliances, set.log_id, set.planks)
      expect warned == @model.stranded_by(Deal { top_id, top, set })
    }
  }
}

fn play_both(actions: [Action]) {
  play(() => {
    var shop = open_shop()
    for action in actions {
      match action {
        :offer_or_change(log, sawn) => shop.offer_or_change(log, sawn.plank())
        :withdraw(log, place) => shop.withdraw(log, place)
        :put_back(log, place) => shop.put_back(log, place)
        :reprice(log, rate, is_stale) => {
          screen = if is_stale { copy shop.at_first } else { copy shop.model }
          shop.reprice(screen, log, rates[rate])
        }
        :correct(log, is_green, has_note) => shop.correct(log, is_green, has_note)
        :accept(top, place) => shop.accept(copy shop.model, top, place)
        :accept_as_first_seen(top) => shop.accept(copy shop.at_first, top, 0)
        :accept_by_hand(top, log, places, is_stale) => {
          screen = if is_stale { copy shop.at_first } else { copy shop.model }
          shop.accept_by_hand(screen, top, log, places.map(place => Int(place)))
        }
        :cancel(place, gone) => shop.cancel(place, gone.map(n => n + 1))
        :receive(place) => shop.receive(place)
        :switch_elis_role => shop.switch_elis_role()
        :crash => {
          kill()
          start([])
        }
      }

      for name in ["admin", "eli", "amos"] { shop.expect_screens(name) }
      shop.expect_comparisons()
    }
  })
}

test "the server agrees with a plain model, whatever people do" (actions: Actions) with scenarios {
  set_time_limit(5m)
  play_both(actions)
}

// A short generated run seldom lines these up.
test "the server agrees with the model through a stale screen, a cancellation and a resale"
    with scenarios {
  dearer = Sawn { number: 2, width: 2, is_long: false, is_dear: true }
  play_both([
    :offer_or_change(2, dearer), :accept_as_first_seen(0),
    :accept(2, 0), :withdraw(0, 2), :switch_elis_role, :cancel(0, []), :accept_as_first_seen(2),
    :switch_elis_role, :accept(1, 1), :receive(0), :crash, :cancel(0, []),
  ])
}

test "the server agrees with the model on cheapest sets, and on planks that are chosen by hand" (
  actions: Actions,
) with scenarios {
  set_time_limit(5m)

  // The widest plank of two logs is made dear, so that each has two sets for the bench.
  dear = Sawn { number: 2, width: 2, is_long: true, is_dear: true }
  start_with: List<Action> = [
    :offer_or_change(0, dear),
    :offer_or_change(2, dear),
    :accept_by_hand(1, 1, [0, 2, 1], false),
  ]
  play_both(start_with + actions)
}

test "the server agrees with the model on what can be done once planks are reported gone" (
  actions: Actions,
) with scenarios {
  set_time_limit(5m)

  // This takes planks 3 and 2 of the only log that's long enough, and reports the widest gone.
  start_with: List<Action> = [:accept(2, 0), :cancel(0, [2])]
  play_both(start_with + actions)
}

test "the server agrees with the model on repricing logs that have sold and gone planks"
    with scenarios {
  play_both([
    :reprice(1, 0, true), :reprice(1, 1, true), :accept(2, 0), :reprice(0, 1, true),
    :reprice(0, 1, false), :cancel(0, [2]), :reprice(0, 2, false), :crash, :put_back(0, 2),
    :accept_by_hand(1, 2, [0, 1, 2], false), :reprice(2, 0, false), :switch_elis_role,
    :reprice(0, 0, false),
  ])
}

test "the server agrees with the model on orders from one log, placed before and after a correction"
    with scenarios {
  play_both([
    :accept_by_hand(0, 0, [2], false),
    :correct(0, true, false),
    :accept_by_hand(2, 0, [0, 1], true),
    :accept_by_hand(2, 0, [0, 1], false),
    :correct(1, true, true),
    :correct(0, false, false),
    :crash,
    :correct(0, false, true),
    :switch_elis_role,
    :receive(0),
    :cancel(1, []),
  ])
}
