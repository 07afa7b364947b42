// The tabletops that the shop needs lumber for.
import calls { Edit, Seen }
import server/backend { Tx, User }
import ../share/lumber { PlankSet, Top }
import ../share/matching
import ../share/reliance { Reliance }
import ../share/stock { ListedLog }
import ../share/tally
import ./access
import ./logs
import ./roles
import ./sets { Shortfall, Suggestion }
import ./state { only_top_changes, Posting, State }

// These two have only the sets that the user may see, which for a sawyer are their own. The board
// quotes only a widest-first set, since finding the cheapest for every top would slow it.
pub data PostedTop { key id: Text, top: Top, set_count: Int, quoted: PlankSet? }

pub data Comparison {
  id: Text,
  top: Top,
  posted_at: Moment,
  is_ordered: Bool,
  sets: List<Suggestion>,
  reliances: List<Reliance>,
  shortfalls: List<Shortfall>,
}

export query list(user: User, db: State) -> List<PostedTop> {
  spec board = logs.visible_to(db, user)
  claim succeeds and access.are_open_tops(db, result.map(posted => (posted.id, posted.top)))
  claim succeeds and every posted in result { sums_up(posted, board) }

  offered = logs.visible_to(db, user)
  soonest_first(db, user).map(((id, top)) => summary(id, top, offered))
}

fn summary(id: Text, top: Top, offered: [ListedLog]) -> PostedTop {
  claim result.id == id and result.top == top and sums_up(result, offered)

  suggested = sets.widest_first_sets(top, offered)
  PostedTop { id, top, set_count: suggested.size, quoted: suggested.first() }
}

// What "2 logs, $330.50 widest first" promises: two logs can make the top, and that's the lower
// price of their widest-first sets.
spec fn sums_up(posted: PostedTop, offered: [ListedLog]) -> Bool {
  if posted.set_count != offered.count(log => sets.can_make(posted.top, log)) { return false }
  quoted = posted.quoted else return posted.set_count == 0

  (any log in offered { sets.widest_first_set(posted.top, log) == quoted })
    and every log in offered {
      if sets.widest_first_set(posted.top, log) is some(set) {
        tally.cents(set.planks) >= tally.cents(quoted.planks)
      }
    }
}

// Tops with no date come last.
fn soonest_first(db: State, user: User) -> List<(Text, Top)> {
  claim access.are_open_tops(db, result)

  var open = access.open_tops(db, user)
  open.sort_with((a, b) => is_needed_sooner(a.1, b.1))
  open
}

fn is_needed_sooner(top: Top, other: Top) -> Bool {
  day = top.needed_by else return false
  other_day = other.needed_by else return true
  day < other_day
}

export query compare(user: User, db: State, id: Text) -> Comparison {
  spec board = logs.visible_to(db, user)
  spec is_open = db.orders.row(id) is none
  claim succeeds
    == (db.tops.row(id) is not none and (is_open or access.is_shown_order(db, user, id)))
  claim if succeeds {
    db.tops.row(id)?.top == result.top
      and result.is_ordered != is_open
      and result.sets == sets.suggest(result.top, board)
      and result.shortfalls == sets.shortfalls(result.top, board)
  }

  claim if succeeds {
    every it in result.sets {
      sets.is_sound(db, result.top, it.set) and matching.is_widest_first(it.set.planks)
    }
  }

  claim if succeeds {
    every log in board {
      if sets.can_make(result.top, log) {
        any it in result.sets { it.kind is :widest_first and it.set.log_id == log.id }
      }
    }
  }

  // No choice of a log's planks makes the top for less than a set that's shown for that log.
  claim if succeeds {
    every other: PlankSet {
      if sets.is_sound(db, result.top, other) and access.is_shown_offers(db, user, other.log_id) {
        any it in result.sets {
          it.set.log_id == other.log_id and tally.cents(it.set.planks) <= tally.cents(other.planks)
        }
      }
    }
  }

  claim if succeeds {
    give_fair_warnings(db, id, result.top, board, result.reliances)
  }

  Posting { top, posted_at } = access.posting(db, user, id)
  offered = logs.visible_to(db, user)
  suggested = sets.suggest(top, offered)
  proof sets.suggestions_are_right(db, user, top, offered, suggested)

  Comparison {
    id,
    top,
    posted_at,
    is_ordered: db.orders.has(id),
    sets: suggested,
    reliances: reliances(db, user, id, top, offered),
    shortfalls: sets.shortfalls(top, offered),
  }
}

// What the buyer needs to choose planks by hand. `log` is none once that's off the board.
pub data Choices { top: Top, is_ordered: Bool, log: ListedLog?, reliances: List<Reliance> }

export query choices(user: User, db: State, id: Text, log_id: Text) -> Choices {
  claim succeeds == (roles.is_in_shop(user.role) and db.tops.row(id) is not none)
  claim if succeeds {
    db.tops.row(id)?.top == result.top and result.is_ordered == (db.orders.row(id) is not none)
  }

  // It has all that the log has on offer, and nothing else.
  claim if succeeds and access.is_shown_offers(db, user, log_id) { result.log is not none }
  claim if succeeds and result.log is some(log) {
    log.id == log_id and logs.shows_saved_log(db, user, log)
  }

  claim if succeeds {
    give_fair_warnings(db, id, result.top, logs.visible_to(db, user), result.reliances)
  }

  access.check_buyer(user)
  top = access.posting(db, user, id).top
  offered = logs.visible_to(db, user)
  Choices {
    top,
    is_ordered: db.orders.has(id),
    log: offered.first_where(log => log.id == log_id),
    reliances: reliances(db, user, id, top, offered),
  }
}

// The other tops of this one's wood that just one log can make.
fn reliances(db: State, user: User, top_id: Str, top: Top, offered: [ListedLog]) -> List<Reliance> {
  claim if sets.logs_differ(offered) { give_fair_warnings(db, top_id, top, offered, result) }

  soonest_first(db, user)
    .filter(((id, other)) => id != top_id and other.wood == top.wood)
    .filter_map(((_, other)) => sets.reliance_of(other, offered))
}

// For any planks of a log of the top's wood, there's a warning wherever they'd strand another top
// that's on the board, and nowhere else.
spec fn give_fair_warnings(
  db: State,
  top_id: Str,
  top: Top,
  offered: [ListedLog],
  found: [Reliance],
) -> Bool {
  every set: PlankSet {
    if any log in offered { log.id == set.log_id and log.details.wood == top.wood } {
      (every it in found {
        if it.is_broken_by(set.log_id, set.planks) {
          any id: Text {
            id != top_id and is_open_and_stranded(db, id, it.top, set, offered)
          }
        }
      })
        and every id: Text {
          every other: Top {
            if id != top_id and is_open_and_stranded(db, id, other, set, offered) {
              any it in found { it.top == other and it.is_broken_by(set.log_id, set.planks) }
            }
          }
        }
    }
  }
}

// The other top still needs lumber, and this set would take away its last log.
spec fn is_open_and_stranded(
  db: State,
  id: Text,
  other: Top,
  set: PlankSet,
  offered: [ListedLog],
) -> Bool {
  db.tops.row(id)?.top == other and db.orders.row(id) is none and sets.strands(set, other, offered)
}

pub type Outcome = makes(PlankSet) | falls_short(Shortfall)
pub data Prospect { key top_id: Text, top: Top, outcome: Outcome }

// Says how one log does for each top of its wood, taking its planks widest first.
export query for_log(user: User, db: State, log_id: Text) -> List<Prospect> {
  claim if access.is_shown_offers(db, user, log_id) { succeeds }
  claim if succeeds and logs.find(db, user, log_id) returns listed {
    every prospect in result { is_borne_out(db, prospect, listed) }
  }

  // It has every open top of the log's wood, and no other.
  claim if succeeds and db.logs.row(log_id) is some(saved) {
    every id: Text {
      (any prospect in result { prospect.top_id == id })
        == (db.tops.row(id)?.top.wood == saved.details.wood and db.orders.row(id) is none)
    }
  }

  log = logs.find(db, user, log_id)
  soonest_first(db, user)
    .filter(((_, top)) => top.wood == log.details.wood)
    .map(((top_id, top)) => {
      outcome: Outcome = match sets.widest_first_set(top, log) {
        some(set) => :makes(set)
        none => :falls_short(sets.shortfall_of(top, log))
      }

      Prospect { top_id, top, outcome }
    })
}

spec fn is_borne_out(db: State, prospect: Prospect, log: ListedLog) -> Bool {
  db.tops.row(prospect.top_id)?.top == prospect.top and match prospect.outcome {
    :makes(set) => sets.widest_first_set(prospect.top, log) == set
    :falls_short(shortfall) =>
      shortfall == sets.shortfall_of(prospect.top, log) and shortfall.short_by > 0
  }
}

export mutation post(user: User, edit db: State, edit tx: Tx, top: Top) -> Text {
  claim if succeeds {
    (old db).tops.row(result) is none and db.tops.row(result)?.top == top
  }

  claim if succeeds { only_top_changes(old db, db, result) }

  access.check_buyer(user)
  id = tx.new_id()
  db.tops.insert(id, Posting { top, posted_at: tx.now })
  id
}

export mutation update(user: User, edit db: State, id: Text, change: Edit<Top>) -> Top {
  claim if succeeds {
    db.tops.row(id)?.top == result and only_top_changes(old db, db, id)
  }

  posting = access.posting_to_change(db, user, id)
  top = change.over(posting.top)
  db.tops.put(id, Posting { ..posting, top })
  top
}

export mutation remove(user: User, edit db: State, id: Text, seen: Seen<Top>) {
  claim if succeeds { db.tops.row(id) is none and only_top_changes(old db, db, id) }

  seen.check_unchanged(access.posting_to_change(db, user, id).top)
  db.tops.remove(id)
}
