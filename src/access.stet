// Who may see and do what. Queries and mutations get their rows from these functions, and don't
// test the user themselves.
import calls
import server/backend { User }
import server/private_rows { Private }
import ../share/lumber { Plank, Price, Top }
import ../share/stock { ListedPlank }
import ./roles
import ./state { Order, PlankKey, Planks, Posting, SavedLog, SavedPlank, State }

pub fn check_buyer(user: User) {
  if not roles.is_buyer(user.role) { fail calls.forbidden("Only the shop's buyer can do that.") }
}

pub fn check_sawyer(user: User) {
  if roles.is_buyer(user.role) {
    fail calls.forbidden("Only a sawyer can offer or change lumber.")
  }
}

// ## Tops

const top_is_gone = "That top is no longer on the board."

// Everyone who is signed in may see the tops that still need lumber. They come with their ids.
pub fn open_tops(db: State, _user: User) -> List<(Text, Top)> {
  claim are_open_tops(db, result)

  db.tops.all()
    .to_list()
    .filter(((id, _)) => not db.orders.has(id))
    .map(((id, posted)) => (id, posted.top))
}

// These are all the tops that have no order, and no others.
pub spec fn are_open_tops(db: State, open: [(Text, Top)]) -> Bool {
  (every (id, top) in open { db.tops.row(id)?.top == top and db.orders.row(id) is none })
    and every id: Text {
      if db.tops.row(id) is some(posted) and db.orders.row(id) is none {
        open.has((id, posted.top))
      }
    }
}

// Once a top has its order, the only sawyer who may see it is the one who fills that.
pub fn posting(db: State, user: User, id: Str) -> Posting {
  if db.orders.get(id) is some(placed) and not may_see_log(db, user, placed.log_id) {
    fail calls.not_found(top_is_gone)
  }

  db.tops.get(id) else fail calls.not_found(top_is_gone)
}

pub fn posting_to_change(db: State, user: User, id: Str) -> Posting {
  check_buyer(user)
  if db.orders.has(id) {
    fail calls.invalid("A set has already been accepted for this top.")
  }

  posting(db, user, id)
}

// ## Logs

// The log's sawyer is still selling, and the user is that sawyer or one of the shop's people.
pub spec fn is_shown_offers(db: State, user: User, log_id: Str) -> Bool {
  db.logs.row(log_id) is some(saved)
    and db.not_selling.row(saved.sawyer_id) is none
    and (roles.is_in_shop(user.role) or saved.sawyer_id == user.id)
}

// A buyer gets every current sawyer's logs, and a sawyer only their own. They come with their ids,
// oldest first.
pub fn logs(db: State, user: User) -> List<(Text, SavedLog)> {
  claim every (id, saved) in result {
    db.logs.row(id) == saved and (roles.is_in_shop(user.role) or saved.sawyer_id == user.id)
  }

  claim result.all_distinct(((id, _)) => id)
  claim every id: Text {
    if is_shown_offers(db, user, id) {
      any row in result { row.0 == id }
    }
  }

  if roles.is_buyer(user.role) {
    return db.logs.all().to_list().filter(((_, saved)) => not db.not_selling.has(saved.sawyer_id))
  }

  db.logs.all_with_key(it => it.sawyer, user.id).to_list()
}

fn may_see_log(db: State, user: User, id: Str) -> Bool {
  roles.is_buyer(user.role) or db.logs.get(id)?.sawyer_id == user.id
}

// To a sawyer, another's log looks just like one that doesn't exist.
pub fn log(db: State, user: User, id: Str) -> SavedLog {
  if db.logs.get(id) is some(saved) and may_see_log(db, user, id) { return saved }
  fail calls.not_found("That log isn't on the board.")
}

pub spec fn is_own_log(db: State, user: User, log_id: Str) -> Bool {
  not roles.is_in_shop(user.role) and db.logs.row(log_id)?.sawyer_id == user.id
}

pub fn log_to_change(db: State, user: User, id: Str) -> SavedLog {
  claim succeeds == is_own_log(db, user, id)

  check_sawyer(user)
  log(db, user, id)
}

// ## Planks and prices

// This is the only way to read a saved price. It returns none if the price is another sawyer's.
pub fn price(user: User, stored: Private<Price>) -> Price? {
  claim (result is not none) == (stored.owner == user.id or roles.is_in_shop(user.role))
  claim if result is some(amount) { stored == Private(stored.owner, amount) }

  reader_id = if roles.is_buyer(user.role) { stored.owner } else { user.id }
  stored.read(private_rows.read_as(reader_id))
}

// The log has a plank with this number, size, price and status.
pub spec fn has_plank(db: State, log_id: Str, listed: ListedPlank) -> Bool {
  db.planks.row((log_id, listed.plank.number)) is some(saved)
    and saved.size == listed.plank.size
    and saved.sold_for == listed.sold_for
    and saved.is_gone == listed.is_gone
    and db.prices.row((log_id, listed.plank.number)) is some(stored)
    and stored == Private(stored.owner, listed.plank.price)
}

// This is for a user who may see the plank's log. It panics rather than leave a plank out, which
// would lower a total without a word.
fn priced(db: State, user: User, key: PlankKey, saved: SavedPlank) -> Plank {
  claim result.number == key.1
  claim if db.planks.row(key) == saved {
    has_plank(db, key.0, ListedPlank {
      plank: result,
      sold_for: saved.sold_for,
      is_gone: saved.is_gone,
    })
  }

  stored = db.prices.get(key) else panic("each plank is saved with a price")
  amount = price(user, stored) else panic("whoever may see a log may read its prices")
  Plank { number: key.1, size: saved.size, price: amount }
}

fn saved_planks(planks: Planks, log_id: Str) -> List<(PlankKey, SavedPlank)> {
  claim every (key, saved) in result { key.0 == log_id and planks.row(key) == saved }
  claim every later in 0..result.size {
    every earlier in 0..later { result[earlier].0.1 < result[later].0.1 }
  }

  claim every number: Int {
    if planks.row((log_id, number)) is not none {
      any (key, _) in result { key.1 == number }
    }
  }

  planks.all().under(log_id).to_list()
}

// This is the one walk over a log's planks. It gives none to a user who may not see the log.
pub fn planks_of(db: State, user: User, log_id: Str) -> List<ListedPlank> {
  claim if roles.is_in_shop(user.role) or db.logs.row(log_id)?.sawyer_id == user.id {
    are_all_planks(db, log_id, result)
  } else {
    result.is_empty()
  }

  if not may_see_log(db, user, log_id) { return [] }

  // Prices are only read in a `map`, where the proofs in privacy.stet can follow them.
  saved_planks(db.planks, log_id).map(((key, saved)) => ListedPlank {
    plank: priced(db, user, key, saved),
    sold_for: saved.sold_for,
    is_gone: saved.is_gone,
  })
}

// These are all of the log's planks, sold and gone ones too, in the order of their numbers.
pub spec fn are_all_planks(db: State, log_id: Str, listed: [ListedPlank]) -> Bool {
  (every it in listed { has_plank(db, log_id, it) })
    and (every later in 0..listed.size {
      every earlier in 0..later { listed[earlier].plank.number < listed[later].plank.number }
    })
    and every number: Int {
      if db.planks.row((log_id, number)) is not none {
        any it in listed { it.plank.number == number }
      }
    }
}

// There's only one way to list a log's planks.
pub proof fn listings_are_equal(db: State, log_id: Text, a: [ListedPlank], b: [ListedPlank]) {
  claim if are_all_planks(db, log_id, a) and are_all_planks(db, log_id, b) { a == b }

  if are_all_planks(db, log_id, a) and are_all_planks(db, log_id, b) {
    listings_begin_alike(db, log_id, a, b, a.size)
  }
}

proof fn listings_begin_alike(db: State, log_id: Text, a: [ListedPlank], b: [ListedPlank], n: Int) {
  require are_all_planks(db, log_id, a) and are_all_planks(db, log_id, b) and 0 <= n <= a.size
  claim n <= b.size and every i in 0..n { a[i] == b[i] }

  if n > 0 { listings_begin_alike(db, log_id, a, b, n - 1) }
}

pub fn plank_to_change(db: State, user: User, key: PlankKey) -> Plank {
  _ = log_to_change(db, user, key.0)
  saved = db.planks.get(key) else fail calls.not_found("That plank has been withdrawn.")
  if saved.sold_for is not none {
    fail calls.invalid("The shop has already bought that plank.")
  }

  priced(db, user, key, saved)
}

// ## Orders

pub spec fn is_shown_order(db: State, user: User, top_id: Str) -> Bool {
  db.orders.row(top_id) is some(placed)
    and (roles.is_in_shop(user.role) or db.logs.row(placed.log_id)?.sawyer_id == user.id)
}

// A buyer sees every order, and a sawyer only those that they fill. They come with their tops' ids.
pub fn orders(db: State, user: User) -> List<(Text, Order)> {
  db.orders.all().to_list().filter(((_, placed)) => may_see_log(db, user, placed.log_id))
}

pub fn order(db: State, user: User, top_id: Str) -> Order {
  if db.orders.get(top_id) is some(placed) and may_see_log(db, user, placed.log_id) {
    return placed
  }

  fail calls.not_found("There's no such order. It may have been canceled.")
}

pub fn order_to_change(db: State, user: User, top_id: Str) -> Order {
  check_buyer(user)
  placed = order(db, user, top_id)
  if placed.received_at is not none { fail calls.invalid("That order has already been received.") }
  placed
}

pub fn planks_in(db: State, user: User, placed: Order) -> List<Plank> {
  claim result.map(plank => Int(plank.number)) == placed.numbers
  claim every plank in result {
    db.planks.row((placed.log_id, plank.number)) is some(saved)
      and has_plank(db, placed.log_id, ListedPlank {
        plank,
        sold_for: saved.sold_for,
        is_gone: saved.is_gone,
      })
  }

  placed.numbers.map(number => {
    key = (placed.log_id, number)
    priced(db, user, key, db.planks.get(key) else panic("an order lists only saved planks"))
  })
}
