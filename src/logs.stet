// The logs that sawyers have sawn into planks.
import calls { Edit, Seen }
import unicode
import server/backend { Tx, User }
import ../share/lumber { LogDetails, Plank }
import ../share/stock { ListedLog, ListedPlank, SoldPlank, Status }
import ./access
import ./account
import ./planks
import ./roles
import ./state {
  max_unsold_logs, only_log_and_its_planks_change, only_log_changes, SavedLog, State,
}

// This is a saved log, with just the planks that it has on offer to this user. If they may see the
// log, it also has just those that are sold and those that are gone.
pub spec fn shows_saved_log(db: State, user: User, log: ListedLog) -> Bool {
  db.logs.row(log.id) is some(saved)
    and log.details == saved.details
    and log.sawyer == (db.names.row(saved.sawyer_id) else "")
    and log.is_off_board == (db.not_selling.row(saved.sawyer_id) is not none)
    and if access.is_shown_offers(db, user, log.id) {
      are_offers(db, log.id, log.on_offer)
    } else {
      log.on_offer.is_empty()
    }
    and if roles.is_in_shop(user.role) or saved.sawyer_id == user.id {
      are_sold(db, log.id, log.sold) and are_gone(db, log.id, log.gone)
    }
}

// These are all of the log's planks that are neither sold nor gone, and no others, each once, in
// the order of their numbers.
spec fn are_offers(db: State, log_id: Text, listed: [Plank]) -> Bool {
  (every plank in listed { access.has_plank(db, log_id, ListedPlank(plank, :on_offer)) })
    and (every later in 0..listed.size {
      every earlier in 0..later { listed[earlier].number < listed[later].number }
    })
    and every number: Int {
      if db.planks.row((log_id, number)) is some(saved)
          and saved.sold_for is none
          and not saved.is_gone {
        any plank in listed { plank.number == number }
      }
    }
}

spec fn are_sold(db: State, log_id: Text, listed: [SoldPlank]) -> Bool {
  (every sold in listed {
    access.has_plank(db, log_id, ListedPlank(sold.plank, :sold(sold.top_id)))
  })
    and every number: Int {
      if db.planks.row((log_id, number))?.sold_for is not none {
        any sold in listed { sold.plank.number == number }
      }
    }
}

spec fn are_gone(db: State, log_id: Text, listed: [Plank]) -> Bool {
  (every plank in listed { access.has_plank(db, log_id, ListedPlank(plank, :gone)) })
    and every number: Int {
      if db.planks.row((log_id, number))?.is_gone == true {
        any plank in listed { plank.number == number }
      }
    }
}

pub fn listed(db: State, user: User, id: Str, saved: SavedLog) -> ListedLog {
  claim result.id == id
  claim if db.logs.row(id) == saved { shows_saved_log(db, user, result) }

  held = access.planks_of(db, user, id)
  is_off_board = db.not_selling.has(saved.sawyer_id)
  ListedLog {
    id,
    sawyer: account.name_of(db, saved.sawyer_id),
    details: saved.details,
    is_off_board,
    on_offer: if is_off_board { [] } else { planks_with(held, :on_offer) },
    sold: held.filter_map(it => some(SoldPlank { plank: it.plank, top_id: try it.sold_for })),
    gone: planks_with(held, :gone),
  }
}

fn planks_with(held: [ListedPlank], status: Status) -> List<Plank> {
  held.filter(it => it.status() == status).map(it => it.plank)
}

pub fn find(db: State, user: User, id: Str) -> ListedLog {
  claim if access.is_shown_offers(db, user, id) { succeeds }
  claim if succeeds { result.id == id and shows_saved_log(db, user, result) }

  listed(db, user, id, access.log(db, user, id))
}

// Every log whose planks are on offer to this user is here once, as it's saved.
pub spec fn is_whole_board(db: State, user: User, offered: [ListedLog]) -> Bool {
  (every log in offered { shows_saved_log(db, user, log) })
    and offered.all_distinct(log => log.id)
    and every id: Text {
      if access.is_shown_offers(db, user, id) {
        any log in offered { log.id == id }
      }
    }
}

// Gives the newest first.
pub fn visible_to(db: State, user: User) -> List<ListedLog> {
  claim is_whole_board(db, user, result)

  access.logs(db, user).reversed().map(((id, saved)) => listed(db, user, id, saved))
}

export query list(user: User, db: State) -> List<ListedLog> {
  claim succeeds and is_whole_board(db, user, result)

  visible_to(db, user)
}

export query one(user: User, db: State, id: Text) -> ListedLog {
  claim succeeds
    == (db.logs.row(id) is some(saved)
      and (roles.is_in_shop(user.role) or saved.sawyer_id == user.id))
  claim if succeeds { result.id == id and shows_saved_log(db, user, result) }

  find(db, user, id)
}

export mutation add(user: User, edit db: State, edit tx: Tx, details: LogDetails) -> Text {
  claim if succeeds {
    (old db).logs.row(result) is none and db.logs.row(result)?.details == details
  }

  claim if succeeds { only_log_changes(old db, db, result) }

  access.check_sawyer(user)
  id = tx.new_id()
  check_mark_is_free(db, user, id, details.mark)
  db.logs.insert(id, SavedLog { sawyer_id: user.id, details })
  if db.has_too_many_logs(user.id) {
    fail calls.invalid(
      "You can list {max_unsold_logs} logs at a time. Remove one that you no longer have."
    )
  }

  id
}

export mutation update(
  user: User,
  edit db: State,
  id: Text,
  change: Edit<LogDetails>,
) -> LogDetails {
  claim if succeeds {
    db.logs.row(id)?.details == result and only_log_changes(old db, db, id)
  }

  saved = access.log_to_change(db, user, id)
  details = change.over(saved.details)
  is_same_log = details.mark == saved.details.mark and details.wood == saved.details.wood
  if not is_same_log and db.has_sold_planks(id) {
    fail calls.invalid(
      "The shop has bought planks from this log, so its mark and wood have to stay."
    )
  }

  if details.mark != saved.details.mark { check_mark_is_free(db, user, id, details.mark) }
  db.logs.put(id, SavedLog { ..saved, details })
  details
}

export mutation remove(user: User, edit db: State, seen: Seen<ListedLog>) {
  claim if succeeds { db.logs.row(seen.value.id) is none }
  claim if succeeds { only_log_and_its_planks_change(old db, db, seen.value.id) }

  id = seen.value.id
  saved = access.log_to_change(db, user, id)
  if db.has_sold_planks(id) {
    fail calls.invalid("The shop has bought planks from this log, so it can't be removed.")
  }

  seen.check_unchanged(listed(db, user, id, saved))
  planks.remove_all(edit db, id)
  db.logs.remove(id)
}

// If two of a sawyer's logs had one mark, an order could be filled from the wrong stack.
fn check_mark_is_free(db: State, user: User, id: Str, mark: Str) {
  wanted = as_read(mark)
  for (other_id, other) in access.logs(db, user) {
    if other_id != id and as_read(other.details.mark) == wanted {
      fail calls.invalid("You already have a log with that mark.", field: "mark")
    }
  }
}

// Leaves out what a reader wouldn't go by: capitals, the width of a gap, and unseen characters.
fn as_read(mark: Str) -> Text {
  visible = unicode.split_where(mark, unicode.is_default_ignorable).join("")
  unicode.name_key(unicode.words(visible).join(" "))
}
