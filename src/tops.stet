// The tabletops that the shop needs lumber for.
import calls { Edit, Seen }
import server/backend { Tx, User }
import ../share/lumber { Top }
import ./access
import ./logs
import ./sets { Conflict, PlankSet, Shortfall }
import ./state { Posting, State }

// These two have only the sets that the user may see, which for a sawyer are their own.
pub data PostedTop { key id: Text, top: Top, set_count: Int, cheapest: PlankSet? }

pub data Comparison {
  id: Text,
  top: Top,
  posted_at: Moment,
  is_ordered: Bool,
  sets: List<PlankSet>,
  conflicts: List<Conflict>,
  shortfalls: List<Shortfall>,
}

export query list(user: User, db: State) -> List<PostedTop> {
  offered = logs.visible_to(db, user)
  soonest_first(db, user).map(((id, top)) => {
    suggested = sets.suggest(top, offered)
    PostedTop { id, top, set_count: suggested.size, cheapest: suggested.first() }
  })
}

// Tops with no date come last.
fn soonest_first(db: State, user: User) -> List<(Text, Top)> {
  var open = access.open_tops(db, user)
  open.sort_with((a, b) => is_needed_sooner(a.1, b.1))
  open
}

fn is_needed_sooner(top: Top, other: Top) -> Bool {
  day = top.needed_by else return false
  other_day = other.needed_by else return true
  day < other_day
}

export query compare(user: User, db: State, id: Text) -> Comparison {
  spec board = logs.visible_to(db, user)
  claim if user.role > 0 and db.tops.row(id) is not none { succeeds }
  claim if succeeds {
    db.tops.row(id)?.top == result.top
      and result.sets == sets.suggest(result.top, board)
      and result.shortfalls == sets.shortfalls(result.top, board)
  }

  claim if succeeds {
    every set in result.sets { sets.is_sound(db, result.top, set) }
  }

  claim if succeeds {
    every log in board {
      if sets.can_make(result.top, log) {
        any set in result.sets { set.log_id == log.id }
      }
    }
  }

  Posting { top, posted_at } = access.posting(db, user, id)
  offered = logs.visible_to(db, user)
  suggested = sets.suggest(top, offered)
  prove every log in offered {
    if sets.set_from(top, log) is some(set) { sets.is_sound(db, top, set) }
  } by {
    sets.set_from_saved_log_is_sound(db, user, top, log)
  }

  other_tops = soonest_first(db, user).filter(((other_id, _)) => other_id != id)
  Comparison {
    id,
    top,
    posted_at,
    is_ordered: db.orders.has(id),
    sets: suggested,
    conflicts: other_tops.filter_map(((_, other)) => sets.conflict_with(other, suggested, offered)),
    shortfalls: sets.shortfalls(top, offered),
  }
}

pub type Outcome = makes(PlankSet) | falls_short(Shortfall)
pub data Prospect { key top_id: Text, top: Top, outcome: Outcome }

// Says how one log does for each top of its wood.
export query for_log(user: User, db: State, log_id: Text) -> List<Prospect> {
  log = logs.find(db, user, log_id)
  soonest_first(db, user)
    .filter(((_, top)) => top.wood == log.details.wood)
    .map(((top_id, top)) => {
      outcome: Outcome = match sets.set_from(top, log) {
        some(set) => :makes(set)
        none => :falls_short(sets.shortfall_of(top, log))
      }

      Prospect { top_id, top, outcome }
    })
}

export mutation post(user: User, edit db: State, edit tx: Tx, top: Top) -> Text {
  access.check_buyer(user)
  id = tx.new_id()
  db.tops.insert(id, Posting { top, posted_at: tx.now })
  id
}

export mutation update(user: User, edit db: State, id: Text, change: Edit<Top>) -> Top {
  posting = access.posting_to_change(db, user, id)
  top = change.over(posting.top)
  db.tops.put(id, Posting { ..posting, top })
  top
}

export mutation remove(user: User, edit db: State, id: Text, seen: Seen<Top>) {
  seen.check_unchanged(access.posting_to_change(db, user, id).top)
  db.tops.remove(id)
}
