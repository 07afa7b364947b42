// Taking planks for a small top can spoil the only log that could make a large one. The page works
// that out for itself, so that its warning is about the very planks that it shows.
import ./lumber { Plank, Top }
import ./matching

// A top that just one log can make, with all that the log has on offer.
pub data Reliance { top: Top, log_id: Text, on_offer: List<Plank> }

pub fn Reliance.is_broken_by(self, log_id: Str, taken: [Plank]) -> Bool {
  log_id == @log_id
    and matching.take_widest_first(@top, @on_offer.filter(plank => not taken.has(plank))) is none
}

// The titles of the tops that no log could make once these planks were taken from this one.
pub fn stranded(reliances: [Reliance], log_id: Str, taken: [Plank]) -> List<Text> {
  claim every title: Text {
    result.has(title)
      == any it in reliances { it.top.title == title and it.is_broken_by(log_id, taken) }
  }

  reliances.filter(it => it.is_broken_by(log_id, taken)).map(it => Text(it.top.title))
}
