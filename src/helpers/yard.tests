// The shop that most scenes start from, and what people do in it.
import calls { Edit, ExportCall, Seen }
import server/scenarios { TestClient }
import ../../share/lumber { LogDetails, Plank, PlankSet, Rate, Top }
import ../logs
import ../orders { Deal }
import ../planks { Terms }
import ../repricing { Repricing }
import ../tops
import ./samples { dining_table, numbers_of, offer_a7, offer_w20, w20_planks, walnut }
import ./users { joined, signed_in }

// The dining table is posted, and `log_id` is Eli's log.
pub data Yard { buyer: TestClient, eli: TestClient, amos: TestClient, top_id: Text, log_id: Text }

// Eli has W20, and Amos has A-7.
pub fn open_yard() -> Yard {
  yard = open_yard_with(offer_w20)
  _ = offer_a7(yard.amos)
  yard
}

// Eli has the log that `offer` lists, such as `offer_e1`, and Amos has none.
pub fn open_yard_with(offer: fn(TestClient) -> Text fails calls.CallError) -> Yard {
  (buyer, eli, amos) = (signed_in("admin"), joined("eli"), joined("amos"))
  Yard {
    top_id: buyer.send(Server.tops.post(dining_table())),
    log_id: offer(eli),
    buyer,
    eli,
    amos,
  }
}

// A deal for the dining table, with these of W20's planks as they were first offered.
pub fn Yard.deal(self, numbers: [Int]) -> Deal {
  chosen = numbers.map(number => copy w20_planks()[number - 1])
  set = PlankSet { log_id: @log_id, sawyer: "eli", log: walnut("W20"), planks: chosen }
  Deal { top_id: @top_id, top: dining_table(), set }
}

pub fn Yard.on_offer(self) -> List<Int> {
  numbers_of(@buyer.send(Server.logs.one(@log_id)).on_offer)
}

pub fn Yard.ordered(self) -> List<List<Int>> {
  @buyer.send(Server.orders.list()).map(order => numbers_of(order.set.planks))
}

// Eli changes one of W20's planks from what it was at first.
pub fn Yard.change(self, to: Plank) {
  was = copy w20_planks()[to.number - 1]
  change =
    Edit.of(Terms { size: was.size, price: was.price }, Terms { size: to.size, price: to.price })
  _ = @eli.send(Server.planks.update(@log_id, to.number, change))
}

pub fn Yard.edit_top(self, to: Top) {
  _ = @buyer.send(Server.tops.update(@top_id, Edit.of(dining_table(), to)))
}

pub fn Yard.edit_log(self, to: LogDetails) {
  _ = @eli.send(Server.logs.update(@log_id, Edit.of(walnut("W20"), to)))
}

pub fn Yard.withdraw(self, number: Int) {
  @eli.send(Server.planks.withdraw(@log_id, Seen.of(w20_planks()[number - 1])))
}

pub fn Yard.preview(self, rate: Rate) -> Repricing {
  @eli.send(Server.repricing.preview(@log_id, rate))
}

// The call that saves W20's prices at this rate, as they'd be shown now.
pub fn Yard.repricing(self, rate: Rate) -> ExportCall<()> {
  Server.repricing.confirm(Seen.of(@preview(rate)))
}

pub fn Yard.order(self, numbers: [Int]) {
  @buyer.send(Server.orders.accept(Seen.of(@deal(numbers))))
}

pub fn Yard.cancel(self, gone: List<Int>) {
  @buyer.send(Server.orders.cancel(Seen.of(@buyer.send(Server.orders.one(@top_id))), gone))
}
