// Who may see and do what. Queries and mutations get their rows from these functions, and don't
// test the user themselves.
import calls
import server/backend { User }
import server/private_rows { Private }
import ../share/lumber { Plank, Price, Top }
import ./roles
import ./state { PlankKey, Posting, SavedLog, SavedPlank, State }

pub fn check_buyer(user: User) {
  if not roles.is_buyer(user.role) { fail calls.forbidden("Only the shop's buyer can do that.") }
}

pub fn check_sawyer(user: User) {
  if roles.is_buyer(user.role) {
    fail calls.forbidden("Only a sawyer can offer or change lumber.")
  }
}

// ## Tops

// Everyone who is signed in may see the tops that still need lumber. They come with their ids.
pub fn open_tops(db: State, _user: User) -> List<(Text, Top)> {
  db.tops.all().map(row => (row.key(), row.value().top))
}

pub fn posting(db: State, _user: User, id: Str) -> Posting {
  db.tops.get(id) else fail calls.not_found("That top isn't on the board.")
}

pub fn posting_to_change(db: State, user: User, id: Str) -> Posting {
  check_buyer(user)
  posting(db, user, id)
}

// ## Logs

// A buyer sees every log, and a sawyer only their own. They come with their ids, oldest first.
pub fn logs(db: State, user: User) -> List<(Text, SavedLog)> {
  if roles.is_buyer(user.role) { return db.logs.all().to_list() }
  db.logs.all_with_key(it => it.sawyer, user.id).to_list()
}

// To a sawyer, another's log looks just like one that doesn't exist.
pub fn log(db: State, user: User, id: Str) -> SavedLog {
  if db.logs.get(id) is some(saved) and (roles.is_buyer(user.role) or saved.sawyer_id == user.id) {
    return saved
  }

  fail calls.not_found("That log isn't on the board.")
}

pub fn log_to_change(db: State, user: User, id: Str) -> SavedLog {
  check_sawyer(user)
  log(db, user, id)
}

// ## Planks and prices

// This is the only way to read a saved price. It returns none if the price is another sawyer's.
pub fn price(user: User, stored: Private<Price>) -> Price? {
  claim (result is not none) == (stored.owner == user.id or user.role > roles.Role.sawyer.rank())

  reader_id = if roles.is_buyer(user.role) { stored.owner } else { user.id }
  stored.read(private_rows.read_as(reader_id))
}

fn priced(db: State, user: User, key: PlankKey, saved: SavedPlank) -> Plank? {
  Plank { number: key.1, size: saved.size, price: try price(user, try db.prices.get(key)) }
}

// These are in the order of their numbers. Another sawyer gets none of them.
pub fn planks_on_offer(db: State, user: User, log_id: Str) -> List<Plank> {
  db.planks.all().under(log_id).to_list().filter_map(((key, saved)) => priced(db, user, key, saved))
}

pub fn plank_to_change(db: State, user: User, key: PlankKey) -> Plank {
  _ = log_to_change(db, user, key.0)
  saved = db.planks.get(key) else fail calls.not_found("That plank has been withdrawn.")
  priced(db, user, key, saved) else panic("a plank is saved with its sawyer's price")
}
