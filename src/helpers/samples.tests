// The tops and lumber that the tests share.
import server/scenarios { TestClient }
import ../../share/helpers { inches }
import ../../share/lumber { Dimensions, LogDetails, Plank, Price, Top, Usd }
import ../logs
import ../planks { Terms }

pub fn sized(length: Str, width: Str, thickness: Str) -> Dimensions {
  Dimensions { length: inches(length), width: inches(width), thickness: inches(thickness) }
}

// Its trim is the usual 1/4”, so each plank loses half an inch.
pub fn dining_table() -> Top {
  Top { title: "Dining", wood: :walnut, size: sized("72", "36", "1 1/2") }
}

pub fn walnut(mark: Str) -> LogDetails { LogDetails { mark, wood: :walnut } }

pub fn plank(number: Int, length: Str, width: Str, thickness: Str, price: Price) -> Plank {
  Plank { number, size: sized(length, width, thickness), price }
}

// Returns the log's id.
pub fn offer_log(sawyer: TestClient, details: LogDetails, sawn: [Plank]) -> Text {
  id = sawyer.send(Server.logs.add(details))
  for offered in sawn { sawyer.send(Server.planks.offer(id, offered)) }
  id
}

// Widest first, planks 2, 3 and 1 make the dining table, for $330.50. Plank 4 in place of 1 saves
// $30. The two widest are too short and too thin.
pub fn offer_e1(eli: TestClient) -> Text {
  offer_log(eli, walnut("E-1"), [
    plank(1, "96", "12", "2", 100),
    plank(2, "96", "15", "2", 120.50),
    plank(3, "96", "13 1/2", "2", 110),
    plank(4, "96", "9", "2", 70),
    plank(5, "60", "18", "2", 90),
    plank(6, "96", "18", "1", 60),
  ])
}

// These four make the dining table with far less waste than Eli's, but cost $380.
pub fn offer_a7(amos: TestClient) -> Text {
  offer_log(amos, walnut("A-7"), [1, 2, 3, 4].map(number => plank(number, "74", "10", "1 1/2", 95)))
}

// It takes three of these planks to make the dining table.
pub fn offer_w1(sawyer: TestClient, numbers: [Int]) -> Text {
  offer_log(sawyer, walnut("W1"), numbers.map(number => plank(number, "96", "13", "2", 100)))
}

// Widest first, planks 1, 2 and 3 make the dining table, for $300. Plank 4 in place of 3 saves $20.
pub fn offer_w14(sawyer: TestClient) -> Text {
  wide = [1, 2, 3].map(number => plank(number, "96", "13", "2", 100))
  offer_log(sawyer, walnut("W14"), wide + [plank(4, "96", "12", "2", 80)])
}

// For the dining table, the widest first are 1, 2 and 3, and the cheapest are 1, 4 and 6.
pub fn w20_planks() -> List<Plank> {
  [
    plank(1, "96", "18", "2", 180),
    plank(2, "96", "16", "2", 160),
    plank(3, "96", "14", "2", 140),
    plank(4, "96", "12", "2", 110),
    plank(5, "96", "9 1/2", "2", 85),
    plank(6, "96", "7 1/2", "2", 60),
    plank(7, "60", "20", "2", 50),
  ]
}

pub const w20_as_offered: List<Usd> = [180, 160, 140, 110, 85, 60, 50]
pub const w20_at_7_25: List<Usd> = [174, 154.67, 135.33, 116, 91.83, 72.50, 120.83]

pub fn offer_w20(sawyer: TestClient) -> Text { offer_log(sawyer, walnut("W20"), w20_planks()) }

// Plank 2 is as small as a plank can be, and plank 3 as large.
pub fn extreme_planks() -> List<Plank> {
  [plank(1, "96", "12", "2", 100), plank(2, "18", "1", "1/4", 5), plank(3, "288", "96", "8", 900)]
}

// W20 makes this too, but Amos's log is too short.
pub fn harvest_table() -> Top {
  Top { title: "Harvest", wood: :walnut, size: sized("84", "38", "1 1/2") }
}

pub fn numbers_of(listed: [Plank]) -> List<Int> { listed.map(it => Int(it.number)) }

pub fn terms_of(offered: Plank) -> Terms { Terms { size: offered.size, price: offered.price } }
