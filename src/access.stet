// Who may see and do what. Queries and mutations get their rows from these functions, and don't
// test the user themselves.
import calls
import server/backend { User }
import server/private_rows { Private }
import ../share/lumber { Plank, Price, Top }
import ./roles
import ./state { Order, PlankKey, Posting, SavedLog, SavedPlank, State }

pub fn check_buyer(user: User) {
  if not roles.is_buyer(user.role) { fail calls.forbidden("Only the shop's buyer can do that.") }
}

pub fn check_sawyer(user: User) {
  if roles.is_buyer(user.role) {
    fail calls.forbidden("Only a sawyer can offer or change lumber.")
  }
}

// ## Tops

const top_is_gone = "That top is no longer on the board."

// Everyone who is signed in may see the tops that still need lumber. They come with their ids.
pub fn open_tops(db: State, _user: User) -> List<(Text, Top)> {
  var open = List<(Text, Top)>()
  for row in db.tops.all() {
    if not db.orders.has(row.key()) { open.push((row.key(), row.value().top)) }
  }

  open
}

// Once a top has its order, the only sawyer who may see it is the one who fills that.
pub fn posting(db: State, user: User, id: Str) -> Posting {
  if db.orders.get(id) is some(placed) and not may_see_log(db, user, placed.log_id) {
    fail calls.not_found(top_is_gone)
  }

  db.tops.get(id) else fail calls.not_found(top_is_gone)
}

pub fn posting_to_change(db: State, user: User, id: Str) -> Posting {
  check_buyer(user)
  if db.orders.has(id) {
    fail calls.invalid("A set has already been accepted for this top.")
  }

  posting(db, user, id)
}

// ## Logs

// A buyer gets every current sawyer's logs, and a sawyer only their own. They come with their ids,
// oldest first.
pub fn logs(db: State, user: User) -> List<(Text, SavedLog)> {
  if roles.is_buyer(user.role) {
    return db.logs.all().to_list().filter(((_, saved)) => not db.not_selling.has(saved.sawyer_id))
  }

  db.logs.all_with_key(it => it.sawyer, user.id).to_list()
}

fn may_see_log(db: State, user: User, id: Str) -> Bool {
  roles.is_buyer(user.role) or db.logs.get(id)?.sawyer_id == user.id
}

// To a sawyer, another's log looks just like one that doesn't exist.
pub fn log(db: State, user: User, id: Str) -> SavedLog {
  if db.logs.get(id) is some(saved) and may_see_log(db, user, id) { return saved }
  fail calls.not_found("That log isn't on the board.")
}

pub fn log_to_change(db: State, user: User, id: Str) -> SavedLog {
  check_sawyer(user)
  log(db, user, id)
}

// ## Planks and prices

// This is the only way to read a saved price. It returns none if the price is another sawyer's.
pub fn price(user: User, stored: Private<Price>) -> Price? {
  claim (result is not none) == (stored.owner == user.id or user.role > roles.Role.sawyer.rank())

  reader_id = if roles.is_buyer(user.role) { stored.owner } else { user.id }
  stored.read(private_rows.read_as(reader_id))
}

fn priced(db: State, user: User, key: PlankKey, saved: SavedPlank) -> Plank? {
  Plank { number: key.1, size: saved.size, price: try price(user, try db.prices.get(key)) }
}

// These are in the order of their numbers. Another sawyer gets none of them.
pub fn planks_on_offer(db: State, user: User, log_id: Str) -> List<Plank> {
  if db.logs.get(log_id) is some(saved) and db.not_selling.has(saved.sawyer_id) { return [] }

  db.planks.all().under(log_id).to_list().filter_map(((key, saved)) => {
    if saved.sold_for is none { priced(db, user, key, saved) } else { none }
  })
}

// Each comes with the id of the top that it was sold for.
pub fn sold_planks(db: State, user: User, log_id: Str) -> List<(Plank, Text)> {
  db.planks.all().under(log_id).to_list().filter_map(((key, saved)) => {
    top_id = try saved.sold_for
    some((try priced(db, user, key, saved), top_id))
  })
}

pub fn plank_to_change(db: State, user: User, key: PlankKey) -> Plank {
  _ = log_to_change(db, user, key.0)
  saved = db.planks.get(key) else fail calls.not_found("That plank has been withdrawn.")
  if saved.sold_for is not none {
    fail calls.invalid("The shop has already bought that plank.")
  }

  priced(db, user, key, saved) else panic("a plank is saved with its sawyer's price")
}

// ## Orders

// A buyer sees every order, and a sawyer only those that they fill. They come with their tops' ids.
pub fn orders(db: State, user: User) -> List<(Text, Order)> {
  db.orders.all().to_list().filter(((_, placed)) => may_see_log(db, user, placed.log_id))
}

pub fn order(db: State, user: User, top_id: Str) -> Order {
  if db.orders.get(top_id) is some(placed) and may_see_log(db, user, placed.log_id) {
    return placed
  }

  fail calls.not_found("There's no such order. It may have been canceled.")
}

pub fn order_to_change(db: State, user: User, top_id: Str) -> Order {
  check_buyer(user)
  placed = order(db, user, top_id)
  if placed.received_at is not none { fail calls.invalid("That order has already been received.") }
  placed
}

pub fn planks_in(db: State, user: User, placed: Order) -> List<Plank> {
  placed.numbers.filter_map(number => {
    key = (placed.log_id, number)
    priced(db, user, key, try db.planks.get(key))
  })
}
