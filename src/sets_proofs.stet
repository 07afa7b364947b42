// Ties what's proved about a listed log to the saved rows.
part of sets

pub proof fn sound_sets_are_choices(
  db: State,
  user: User,
  top: Top,
  log: ListedLog,
  set: PlankSet,
) {
  require logs.shows_saved_log(db, user, log) and set.log_id == log.id
  claim (access.is_shown_offers(db, user, log.id) and is_sound(db, top, set))
    == (set.log == log.details
      and set.log.wood == top.wood
      and cheapest.is_choice(top, log.on_offer, set.planks))

  if access.is_shown_offers(db, user, log.id) {
    prove every plank in set.planks {
      access.has_plank(db, log.id, ListedPlank(plank, :on_offer)) == log.on_offer.has(plank)
    }
  }
}

spec fn is_served(db: State, user: User, top: Top, log: ListedLog, found: [Suggestion]) -> Bool {
  (every it in found {
    is_sound(db, top, it.set) and matching.is_widest_first(it.set.planks)
  })
    and (if can_make(top, log) {
      any it in found { it.kind is :widest_first and it.set.log_id == log.id }
    })
    and every other: PlankSet {
      if other.log_id == log.id
          and is_sound(db, top, other)
          and access.is_shown_offers(db, user, log.id) {
        any it in found {
          it.set.log_id == log.id and tally.cents(it.set.planks) <= tally.cents(other.planks)
        }
      }
    }
}

proof fn log_is_served(db: State, user: User, top: Top, log: ListedLog, found: [Suggestion]) {
  require logs.shows_saved_log(db, user, log) and are_its_sets(top, log, found)
  claim is_served(db, user, top, log, found)

  prove log.on_offer.all_distinct(plank => plank.number)
  prove every other: PlankSet {
    if other.log_id == log.id
        and is_sound(db, top, other)
        and access.is_shown_offers(db, user, log.id) {
      can_make(top, log) and cheapest.is_choice(top, log.on_offer, other.planks)
    }
  } by {
    sound_sets_are_choices(db, user, top, log, other)
    cheapest.choice_is_within_reach(top, log.on_offer, other.planks)
  }
}

pub proof fn suggestions_are_right(
  db: State,
  user: User,
  top: Top,
  offered: [ListedLog],
  suggested: [Suggestion],
) {
  require logs.is_whole_board(db, user, offered)
  require every log in offered { suggestions_from(top, log) returns _ }
  require is_permutation(suggested, offered.flat_map(log => suggestions_from(top, log)))
  claim every it in suggested {
    is_sound(db, top, it.set) and matching.is_widest_first(it.set.planks)
  }

  claim every log in offered {
    if can_make(top, log) {
      any it in suggested { it.kind is :widest_first and it.set.log_id == log.id }
    }
  }

  claim every other: PlankSet {
    if is_sound(db, top, other) and access.is_shown_offers(db, user, other.log_id) {
      any it in suggested {
        it.set.log_id == other.log_id and tally.cents(it.set.planks) <= tally.cents(other.planks)
      }
    }
  }

  prove every log in offered { is_served(db, user, top, log, suggestions_from(top, log)) } by {
    log_is_served(db, user, top, log, suggestions_from(top, log))
  }
}
