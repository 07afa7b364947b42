// A correction is what a log says now, where that differs from what its awaited order accepted.
import widgets/toasts
import ../../share/lumber { LogDetails }

pub view Correction(accepted: LogDetails, correction: LogDetails) {
  <div class="alert warning correction" role="alert">
    <p><strong>"This log has changed since the order was accepted."</strong></p>
    <DryingAndNote lead="It was accepted as" log={accepted}/>
    <DryingAndNote lead="It's now" log={correction}/>
  </div>
}

// This is for a correction that came too late for the order to show it.
pub fn announce(correction: LogDetails) {
  news: Text =
    "Log {correction.mark} has just changed. It's now {drying_of(correction)} {correction.note}"
  toasts.show(news, kind: :warning, duration: 0s)
}

view DryingAndNote(lead: Str, log: LogDetails) {
  <p>"{lead} {drying_of(log)}"</p>
  if not log.note.is_blank() { <p class="note">{log.note}</p> }
}

// Gives "green, with no note.", or words that the note is to follow.
fn drying_of(log: LogDetails) -> Text {
  "{log.drying.label.lower_ascii()}, with {if log.note.is_blank() { "no note." } else { "this note:" }}"
}
