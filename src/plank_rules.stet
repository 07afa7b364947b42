// The tests behind the rule that ties each plank to its log and its price.
part of state

spec fn State.planks_are_complete(self) -> Bool {
  every key: PlankKey {
    if @planks.row(key) is none {
      @prices.row(key) is none
    } else {
      1 <= key.1 <= 99
        and @logs.row(key.0) is some(log)
        and @prices.row(key)?.owner == log.sawyer_id
    }
  }
}

// Whether this key has a plank with its log and its sawyer's price, or else no plank and no price.
fn State.is_complete(self, key: PlankKey) -> Bool {
  if not @planks.has(key) { return not @prices.has(key) }

  PlankNumber.of(key.1) is not none
    and @logs.get(key.0) is some(log)
    and @prices.get(key)?.owner == log.sawyer_id
}

fn State.has_planks(self, log_id: Text) -> Bool {
  claim if result {
    any number: Int { @planks.row((log_id, number)) is not none }
  }

  not @planks.keys_in(:under(log_id)).is_empty()
}

fn planks_have_logs_and_prices(before: State, after: State) -> Bool {
  claim if result and is_start(before, after) { after.planks_are_complete() }

  after.planks.all_changes(before.planks, (key, old_plank, new_plank) => {
    (old_plank is not none and new_plank is not none) or after.is_complete(key)
  })
    and after.prices.all_changes(before.prices, (key, _, _) => after.is_complete(key))
    and after.logs.all_changes(before.logs, (id, old_log, new_log) => {
      old_log is none or old_log?.sawyer_id == new_log?.sawyer_id or not after.has_planks(id)
    })
}
