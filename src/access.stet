// Who may see and do what. Queries and mutations get their rows from these functions, and don't
// test the user themselves.
import calls
import server/backend { User }
import ../share/lumber { Top }
import ./roles
import ./state { SavedLog, State }

pub fn check_buyer(user: User) {
  if not roles.is_buyer(user.role) { fail calls.forbidden("Only the shop's buyer can do that.") }
}

pub fn check_sawyer(user: User) {
  if roles.is_buyer(user.role) {
    fail calls.forbidden("Only a sawyer can offer or change lumber.")
  }
}

// ## Tops

// Everyone who is signed in may see the tops that still need lumber. They come with their ids.
pub fn open_tops(db: State, _user: User) -> List<(Text, Top)> {
  db.tops.all().map(row => (row.key(), row.value().top))
}

// ## Logs

// A buyer sees every log, and a sawyer only their own. They come with their ids, oldest first.
pub fn logs(db: State, user: User) -> List<(Text, SavedLog)> {
  if roles.is_buyer(user.role) { return db.logs.all().to_list() }
  db.logs.all_with_key(it => it.sawyer, user.id).to_list()
}

// To a sawyer, another's log looks just like one that doesn't exist.
pub fn log(db: State, user: User, id: Str) -> SavedLog {
  if db.logs.get(id) is some(saved) and (roles.is_buyer(user.role) or saved.sawyer_id == user.id) {
    return saved
  }

  fail calls.not_found("That log isn't on the board.")
}

pub fn log_to_change(db: State, user: User, id: Str) -> SavedLog {
  check_sawyer(user)
  log(db, user, id)
}
