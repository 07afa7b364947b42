// An order, as the shop and its sawyer are shown it.
import ./lumber { LogDetails, PlankSet, Top }

pub data ListedOrder {
  key top_id: Text,
  top: Top,
  set: PlankSet,
  accepted_at: Moment,
  received_at: Moment?,

  // What the log says now, if the order is awaited and that isn't what was accepted.
  correction: LogDetails? = none,
}

// What the buyer decides on when they receive or cancel the order. A correction is news about the
// log, and no part of the order, so it never stops them.
pub fn ListedOrder.terms(self) -> ListedOrder { ListedOrder { ..self, correction: none } }
