// Offering, changing, withdrawing and putting back a log's planks.
import calls { Edit, Seen }
import server/backend { User }
import server/private_rows { Private }
import ../share/lumber { Dimensions, Plank, PlankNumber, Price }
import ../share/stock { ListedPlank }
import ./access
import ./state { only_log_and_its_planks_change, only_plank_changes, PlankKey, SavedPlank, State }

// What a sawyer can change about a plank.
pub data Terms { size: Dimensions, price: Price }

export mutation offer(user: User, edit db: State, log_id: Text, plank: Plank) {
  claim if succeeds { access.has_plank(db, log_id, ListedPlank(plank, :on_offer)) }
  claim if succeeds { only_plank_changes(old db, db, (log_id, plank.number)) }

  _ = access.log_to_change(db, user, log_id)
  if db.planks.has((log_id, plank.number)) {
    fail calls.invalid("This log already has a plank {plank.number}.")
  }

  save(edit db, user, (log_id, plank.number), Terms { size: plank.size, price: plank.price })
}

export mutation update(
  user: User,
  edit db: State,
  log_id: Text,
  number: PlankNumber,
  change: Edit<Terms>,
) -> Terms {
  // Editing a plank that's gone doesn't put it back.
  spec was_gone = (old db).planks.row((log_id, number))?.is_gone == true
  claim if succeeds {
    plank = Plank { number, size: result.size, price: result.price }
    access.has_plank(db, log_id, ListedPlank(plank, if was_gone { :gone } else { :on_offer }))
  }

  claim if succeeds { only_plank_changes(old db, db, (log_id, number)) }

  saved = access.plank_to_change(db, user, (log_id, number))
  terms = change.over(Terms { size: saved.size, price: saved.price })
  save(edit db, user, (log_id, number), terms)
  terms
}

export mutation withdraw(user: User, edit db: State, log_id: Text, seen: Seen<Plank>) {
  claim if succeeds { db.planks.row((log_id, seen.value.number)) is none }
  claim if succeeds { only_plank_changes(old db, db, (log_id, seen.value.number)) }

  key: PlankKey = (log_id, seen.value.number)
  seen.check_unchanged(access.plank_to_change(db, user, key))
  remove(edit db, key)
}

// For a plank that the buyer has reported gone.
export mutation put_back(user: User, edit db: State, log_id: Text, seen: Seen<Plank>) {
  claim if succeeds {
    access.has_plank(db, log_id, ListedPlank(seen.value, :on_offer))
  }

  claim if succeeds { only_plank_changes(old db, db, (log_id, seen.value.number)) }

  key: PlankKey = (log_id, seen.value.number)
  plank = access.plank_to_change(db, user, key)
  seen.check_unchanged(plank)
  db.planks.put(key, SavedPlank { size: plank.size })
}

// This is for a plank that the user may change, and that isn't sold.
pub fn save(edit db: State, user: User, key: PlankKey, terms: Terms) {
  db.planks.put(key, SavedPlank { size: terms.size, is_gone: db.planks.get(key)?.is_gone == true })
  db.prices.put(key, Private(user.id, terms.price))
}

pub fn remove_all(edit db: State, log_id: Text) {
  claim every number: Int { db.planks.row((log_id, number)) is none }
  claim only_log_and_its_planks_change(old db, db, log_id)

  for key in db.planks.keys_in(:under(log_id)) { remove(edit db, key) }
}

fn remove(edit db: State, key: PlankKey) {
  db.planks.remove(key)
  db.prices.remove(key)
}
