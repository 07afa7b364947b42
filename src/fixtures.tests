// The tops and lumber that the tests share.
import calls { Edit, ExportCall, Seen }
import server/scenarios { TestClient }
import ../share/inches { inches }
import ../share/lumber { Dimensions, LogDetails, Plank, PlankSet, Price, Rate, Top, Usd }
import ./account { Contact, joined, signed_in }
import ./logs
import ./orders { Deal }
import ./planks { Terms }
import ./repricing { Repricing }
import ./tops

pub fn sized(length: Str, width: Str, thickness: Str) -> Dimensions {
  Dimensions { length: inches(length), width: inches(width), thickness: inches(thickness) }
}

// Its trim is the usual 1/4”, so each plank loses half an inch.
pub fn farm_table() -> Top {
  Top { title: "Farm table", wood: :walnut, size: sized("72", "36", "1 1/2") }
}

pub fn walnut(mark: Str) -> LogDetails { LogDetails { mark, wood: :walnut } }

pub fn plank(number: Int, length: Str, width: Str, thickness: Str, price: Price) -> Plank {
  Plank { number, size: sized(length, width, thickness), price }
}

// Returns the log's id.
pub fn offer_log(sawyer: TestClient, details: LogDetails, sawn: [Plank]) -> Text {
  id = sawyer.send(Server.logs.add(details))
  for offered in sawn { sawyer.send(Server.planks.offer(id, offered)) }
  id
}

// Widest first, planks 2, 3 and 1 make the farm table, for $330.50. Plank 4 in place of 1 saves
// $30. The two widest are too short and too thin.
pub fn offer_elis_log(eli: TestClient) -> Text {
  offer_log(eli, walnut("E-1"), [
    plank(1, "96", "12", "2", 100),
    plank(2, "96", "15", "2", 120.50),
    plank(3, "96", "13 1/2", "2", 110),
    plank(4, "96", "9", "2", 70),
    plank(5, "60", "18", "2", 90),
    plank(6, "96", "18", "1", 60),
  ])
}

// These four make the farm table with far less waste than Eli's, but cost $380.
pub fn offer_amoss_log(amos: TestClient) -> Text {
  offer_log(amos, walnut("A-7"), [1, 2, 3, 4].map(number => plank(number, "74", "10", "1 1/2", 95)))
}

pub fn dining_table() -> Top { Top { ..farm_table(), title: "Dining" } }

// It takes three of these planks to make the dining table.
pub fn offer_w1(sawyer: TestClient, numbers: [Int]) -> Text {
  offer_log(sawyer, walnut("W1"), numbers.map(number => plank(number, "96", "13", "2", 100)))
}

// Widest first, planks 1, 2 and 3 make the dining table, for $300. Plank 4 in place of 3 saves $20.
pub fn offer_w14(sawyer: TestClient) -> Text {
  wide = [1, 2, 3].map(number => plank(number, "96", "13", "2", 100))
  offer_log(sawyer, walnut("W14"), wide + [plank(4, "96", "12", "2", 80)])
}

// For the dining table, the widest first are 1, 2 and 3, and the cheapest are 1, 4 and 6.
pub fn w20_planks() -> List<Plank> {
  [
    plank(1, "96", "18", "2", 180),
    plank(2, "96", "16", "2", 160),
    plank(3, "96", "14", "2", 140),
    plank(4, "96", "12", "2", 110),
    plank(5, "96", "9 1/2", "2", 85),
    plank(6, "96", "7 1/2", "2", 60),
    plank(7, "60", "20", "2", 50),
  ]
}

pub const w20_as_offered: List<Usd> = [180, 160, 140, 110, 85, 60, 50]
pub const w20_at_7_25: List<Usd> = [174, 154.67, 135.33, 116, 91.83, 72.50, 120.83]

pub fn offer_w20(sawyer: TestClient) -> Text { offer_log(sawyer, walnut("W20"), w20_planks()) }

// Plank 2 is as small as a plank can be, and plank 3 as large.
pub fn extreme_planks() -> List<Plank> {
  [plank(1, "96", "12", "2", 100), plank(2, "18", "1", "1/4", 5), plank(3, "288", "96", "8", 900)]
}

// W20 makes this too, but Amos's log is too short.
pub fn harvest_table() -> Top {
  Top { title: "Harvest", wood: :walnut, size: sized("84", "38", "1 1/2") }
}

// The shop of the cases about W20. The dining table is posted, and Eli and Amos each have a log.
pub data Yard { buyer: TestClient, eli: TestClient, amos: TestClient, top_id: Text, log_id: Text }

pub fn open_yard() -> Yard {
  (buyer, eli, amos) = (signed_in("admin"), joined("eli"), joined("amos"))
  _ = offer_amoss_log(amos)
  top_id = buyer.send(Server.tops.post(dining_table()))
  Yard { top_id, log_id: offer_w20(eli), buyer, eli, amos }
}

// A deal for the dining table, with these of W20's planks as they were first offered.
pub fn Yard.deal(self, numbers: [Int]) -> Deal {
  chosen = numbers.map(number => copy w20_planks()[number - 1])
  set = PlankSet { log_id: @log_id, sawyer: "eli", log: walnut("W20"), planks: chosen }
  Deal { top_id: @top_id, top: dining_table(), set }
}

pub fn Yard.on_offer(self) -> List<Int> {
  numbers_of(@buyer.send(Server.logs.one(@log_id)).on_offer)
}

pub fn Yard.ordered(self) -> List<List<Int>> {
  @buyer.send(Server.orders.list()).map(order => numbers_of(order.set.planks))
}

// Eli changes one of W20's planks from what it was at first.
pub fn Yard.change(self, to: Plank) {
  was = copy w20_planks()[to.number - 1]
  change =
    Edit.of(Terms { size: was.size, price: was.price }, Terms { size: to.size, price: to.price })
  _ = @eli.send(Server.planks.update(@log_id, to.number, change))
}

pub fn Yard.edit_top(self, to: Top) {
  _ = @buyer.send(Server.tops.update(@top_id, Edit.of(dining_table(), to)))
}

pub fn Yard.edit_log(self, to: LogDetails) {
  _ = @eli.send(Server.logs.update(@log_id, Edit.of(walnut("W20"), to)))
}

pub fn Yard.withdraw(self, number: Int) {
  @eli.send(Server.planks.withdraw(@log_id, Seen.of(w20_planks()[number - 1])))
}

pub fn Yard.preview(self, rate: Rate) -> Repricing {
  @eli.send(Server.repricing.preview(@log_id, rate))
}

// The call that saves W20's prices at this rate, as they'd be shown now.
pub fn Yard.repricing(self, rate: Rate) -> ExportCall<()> {
  Server.repricing.confirm(Seen.of(@preview(rate)))
}

pub fn Yard.order(self, numbers: [Int]) {
  @buyer.send(Server.orders.accept(Seen.of(@deal(numbers))))
}

pub fn Yard.cancel(self, gone: List<Int>) {
  @buyer.send(Server.orders.cancel(Seen.of(@buyer.send(Server.orders.one(@top_id))), gone))
}

// The log's prices, in the order of its planks' numbers, as its own screen is sent them.
pub fn saved_prices(viewer: TestClient, log_id: Text) -> List<Usd> {
  listed = viewer.send(Server.logs.one(log_id)).planks()
  listed.sorted_by(it => it.plank.number).map(it => Usd(it.plank.price))
}

pub fn numbers_of(listed: [Plank]) -> List<Int> { listed.map(it => Int(it.number)) }

// `name` begins their email address.
pub fn joined_as_eli_yoder(name: Str, phone: Str) -> TestClient {
  sawyer = joined(name)
  change = Edit.of(sawyer.send(Server.account.my_contact()), Contact { name: "Eli Yoder", phone })
  _ = sawyer.send(Server.account.update_contact(change))
  sawyer
}

// Each log's widest-first set, with the lowest price first.
pub fn widest_first_sets(buyer: TestClient, top_id: Text) -> List<PlankSet> {
  buyer.send(Server.tops.compare(top_id)).sets
    .filter(it => it.kind is :widest_first)
    .map(it => it.set)
}

pub fn widest_first_deal(buyer: TestClient, top_id: Text) -> Deal {
  top = buyer.send(Server.tops.compare(top_id)).top
  Deal { top_id, top, set: widest_first_sets(buyer, top_id)[0] }
}

// The call that accepts the first of a top's widest-first sets, as that is now.
pub fn accepting(buyer: TestClient, top_id: Text) -> ExportCall<()> {
  Server.orders.accept(Seen.of(widest_first_deal(buyer, top_id)))
}
