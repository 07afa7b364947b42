// The tabletops that the shop needs lumber for.
import server/backend { Tx, User }
import ../share/lumber { Top }
import ./access
import ./state { Posting, State }

pub data PostedTop { key id: Text, top: Top }

// Gives the tops that are needed soonest first, and those with no date last.
export query list(user: User, db: State) -> List<PostedTop> {
  var open = access.open_tops(db, user)
  open.sort_with((a, b) => is_needed_sooner(a.1, b.1))
  open.map(((id, top)) => PostedTop { id, top })
}

fn is_needed_sooner(top: Top, other: Top) -> Bool {
  day = top.needed_by else return false
  other_day = other.needed_by else return true
  day < other_day
}

export mutation post(user: User, edit db: State, edit tx: Tx, top: Top) -> Text {
  access.check_buyer(user)
  id = tx.new_id()
  db.tops.insert(id, Posting { top, posted_at: tx.now })
  id
}
