// The shop that most scenes start from, and what people do in it. Each method goes by how things
// are saved when it's called. One that ends in "ing" only makes the call, for a test to send later,
// as someone else, or expecting a refusal.
import calls { Edit, ExportCall, Seen }
import test_tabs { BrowserTab }
import server/scenarios { TestClient }
import ../../share/lumber { LogDetails, Plank, PlankSet, Rate, Top }
import ../../share/stock { ListedLog }
import ../logs
import ../orders { Deal }
import ../planks { Terms }
import ../repricing { Repricing }
import ../tops { Comparison }
import ./requests { canceling }
import ./samples { dining_table, numbers_of, offer_a7, offer_w20, terms_of }
import ./screens { toggle }
import ./users { joined, signed_in }

// The dining table is posted, and `log_id` is Eli's log.
pub data Yard { buyer: TestClient, eli: TestClient, amos: TestClient, top_id: Text, log_id: Text }

// Eli has W20, and Amos has A-7.
pub fn open_yard() -> Yard {
  yard = open_yard_with(offer_w20)
  _ = offer_a7(yard.amos)
  yard
}

// Eli has the log that `offer` lists, such as `offer_e1`, and Amos has none.
pub fn open_yard_with(offer: fn(TestClient) -> Text fails calls.CallError) -> Yard {
  (buyer, eli, amos) = (signed_in("admin"), joined("eli"), joined("amos"))
  Yard {
    top_id: buyer.send(Server.tops.post(dining_table())),
    log_id: offer(eli),
    buyer,
    eli,
    amos,
  }
}

// ## What's saved

pub fn Yard.comparison(self) -> Comparison { @buyer.send(Server.tops.compare(@top_id)) }

pub fn Yard.log(self) -> ListedLog { @buyer.send(Server.logs.one(@log_id)) }

pub fn Yard.on_offer(self) -> List<Int> { numbers_of(@log().on_offer) }

// The planks' numbers in each order, for any top.
pub fn Yard.ordered(self) -> List<List<Int>> {
  @buyer.send(Server.orders.list()).map(order => numbers_of(order.set.planks))
}

// A deal for the dining table with these of Eli's planks, even if they're sold or gone.
pub fn Yard.deal(self, numbers: [Int]) -> Deal {
  log = @log()
  chosen = numbers.map(number => plank_in(log, number))
  set = PlankSet { log_id: @log_id, sawyer: log.sawyer, log: log.details, planks: chosen }
  Deal { top_id: @top_id, top: @comparison().top, set }
}

fn plank_in(log: ListedLog, number: Int) -> Plank {
  log.planks().first_where(it => it.plank.number == number)?.plank else panic("no such plank")
}

// ## What Eli does

pub fn Yard.offering(self, sawn: Plank) -> ExportCall<()> { Server.planks.offer(@log_id, sawn) }

pub fn Yard.offer(self, sawn: Plank) { @eli.send(@offering(sawn)) }

// This changes the plank that has the same number.
pub fn Yard.changing(self, to: Plank) -> ExportCall<Terms> {
  was = plank_in(@log(), to.number)
  Server.planks.update(@log_id, to.number, Edit.of(terms_of(was), terms_of(to)))
}

pub fn Yard.change(self, to: Plank) { _ = @eli.send(@changing(to)) }

pub fn Yard.withdrawing(self, number: Int) -> ExportCall<()> {
  Server.planks.withdraw(@log_id, Seen.of(plank_in(@log(), number)))
}

pub fn Yard.withdraw(self, number: Int) { @eli.send(@withdrawing(number)) }

pub fn Yard.editing_log(self, to: LogDetails) -> ExportCall<LogDetails> {
  Server.logs.update(@log_id, Edit.of(@log().details, to))
}

pub fn Yard.edit_log(self, to: LogDetails) { _ = @eli.send(@editing_log(to)) }

pub fn Yard.preview(self, rate: Rate) -> Repricing {
  @eli.send(Server.repricing.preview(@log_id, rate))
}

pub fn Yard.repricing(self, rate: Rate) -> ExportCall<()> {
  Server.repricing.confirm(Seen.of(@preview(rate)))
}

// ## What the buyer does

pub fn Yard.editing_top(self, to: Top) -> ExportCall<Top> {
  Server.tops.update(@top_id, Edit.of(@comparison().top, to))
}

pub fn Yard.edit_top(self, to: Top) { _ = @buyer.send(@editing_top(to)) }

pub fn Yard.ordering(self, numbers: [Int]) -> ExportCall<()> {
  Server.orders.accept(Seen.of(@deal(numbers)))
}

pub fn Yard.order(self, numbers: [Int]) { @buyer.send(@ordering(numbers)) }

pub fn Yard.canceling(self, gone: List<Int>) -> ExportCall<()> { canceling(@buyer, @top_id, gone) }

pub fn Yard.cancel(self, gone: List<Int>) { @buyer.send(@canceling(gone)) }

// Opens the screen for choosing by hand, from the log's widest-first set, and then presses these
// planks' boxes. For W20, it starts with 1, 2 and 3 ticked.
pub fn Yard.choose(self, toggled: [Int]) -> BrowserTab {
  tab = @buyer.open_tab("/tops/{@top_id}?log={@log_id}")
  tab.click("Choose planks")
  for number in toggled { toggle(tab, number) }
  tab
}
