import locale
import time

// The day that the shop needs a top's lumber, which stands out once it has passed.
pub view NeededBy(day: time.Date, ...small) {
  var today = locale.local_date(Clock.now())
  live is_overdue = @today is some(today) and day < today

  <small class.danger={@is_overdue} ...>
    if @is_overdue { "Was needed by " } else { "Needed by " }
    {locale.date(day)}
  </small>
}
