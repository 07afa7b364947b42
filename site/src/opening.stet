// The page follows other people's changes, and the buyer may not notice one. This is the one place
// that decides whether a set has changed since they opened it.
import router
import ../../share/lumber { LogDetails, Plank, PlankSet, Top }
import ../../src/sets { SetKind }
import ./ticks { LostTick }

// Which set the address asks for. When that becomes another, a set is opened afresh.
pub type Opened =
  | suggested(top_id: Text, log_id: Text, kind: SetKind)
  | by_hand(top_id: Text, log_id: Text)

// All that the buyer could see of a set, and of the planks that they might add to it.
data Sight { opened: Opened, top: Top, log_id: Text, log: LogDetails, planks: List<Plank> }

fn Sight.includes(self, top: Top, set: PlankSet) -> Bool {
  top == @top
    and set.log_id == @log_id
    and set.log == @log
    and set.planks.all(plank => @planks.has(plank))
}

// No view can keep this. Even a screen gives way to the error page while its query is refused.
var first_sight: Sight? = none

task forget_on_leaving {
  restart on router.segments()

  @first_sight = none
}

// `shown` is none while the screen has no set. A screen for choosing by hand also gives the planks
// that it lists, and the ticks that it has taken away.
pub helper since_opening(
  opened: Opened,
  top: Top,
  shown: PlankSet?,
  listed: List<Plank> = [],
  lost: List<LostTick> = [],
) {
  live at_first = if @first_sight?.opened == opened { @first_sight } else { none }

  pub live has_changed = not lost.is_empty()
    or (@at_first is some(sight) and shown is some(set) and not sight.includes(top, set))

  task remember {
    run while @at_first is none and shown is some(set)

    @first_sight = Sight {
      opened,
      top,
      log_id: set.log_id,
      log: set.log,
      planks: set.planks + listed,
    }
  }
}
