// Who may see and do what. Queries and mutations get their rows from these functions, and don't
// test the user themselves.
import calls
import server/backend { User }
import ../share/lumber { Top }
import ./roles
import ./state { State }

pub fn check_buyer(user: User) {
  if not roles.is_buyer(user.role) { fail calls.forbidden("Only the shop's buyer can do that.") }
}

// Everyone who is signed in may see the tops that still need lumber. They come with their ids.
pub fn open_tops(db: State, _user: User) -> List<(Text, Top)> {
  db.tops.all().map(row => (row.key(), row.value().top))
}
