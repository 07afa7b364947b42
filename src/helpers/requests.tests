// Calls to the server about any top or log. A Yard has shorter ways to make them about its own.
import calls { ExportCall, Seen }
import tasks
import server/scenarios { Call, TestClient }
import ../../share/listed_order { ListedOrder }
import ../../share/lumber { PlankSet, Usd }
import ../logs
import ../orders { Deal }
import ../tops

// The log's prices, in the order of its planks' numbers, as its own screen is sent them.
pub fn saved_prices(viewer: TestClient, log_id: Text) -> List<Usd> {
  listed = viewer.send(Server.logs.one(log_id)).planks()
  listed.sorted_by(it => it.plank.number).map(it => Usd(it.plank.price))
}

// Each log's widest-first set, with the lowest price first.
pub fn widest_first_sets(buyer: TestClient, top_id: Text) -> List<PlankSet> {
  buyer.send(Server.tops.compare(top_id)).sets
    .filter(it => it.kind is :widest_first)
    .map(it => it.set)
}

pub fn widest_first_deal(buyer: TestClient, top_id: Text) -> Deal {
  top = buyer.send(Server.tops.compare(top_id)).top
  Deal { top_id, top, set: widest_first_sets(buyer, top_id)[0] }
}

// The call that accepts the first of a top's widest-first sets, as that is now.
pub fn accepting(buyer: TestClient, top_id: Text) -> ExportCall<()> {
  Server.orders.accept(Seen.of(widest_first_deal(buyer, top_id)))
}

pub fn seen_order(viewer: TestClient, top_id: Text) -> Seen<ListedOrder> {
  Seen.of(viewer.send(Server.orders.one(top_id)))
}

pub fn canceling(buyer: TestClient, top_id: Text, gone: List<Int> = []) -> ExportCall<()> {
  Server.orders.cancel(seen_order(buyer, top_id), gone)
}

pub fn removing(viewer: TestClient, log_id: Text) -> ExportCall<()> {
  Server.logs.remove(Seen.of(viewer.send(Server.logs.one(log_id))))
}

// Sends the calls at once, and returns which went through. Each other has to be told why it didn't.
pub fn winner_of(rivals: [Call]) -> Int {
  statuses = simulate(only: [], () => tasks.map_index(rivals.size, i => rivals[i].send().status()))
  expect statuses.count(status => status == 200) == 1
  expect statuses.count(status => 400 <= status < 500) == rivals.size - 1
  statuses.find(200) else never
}
