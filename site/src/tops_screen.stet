// The first screen, which has every top that still needs lumber.
import icons { Icon }
import locale
import ../../src/account
import ../../src/tops { PostedTop }
import ./layout { Shell }
import ./top_form { TopForm }

view TopsScreen() at "/" in Shell {
  live is_buyer = await Server.account.is_buyer()
  live posted_tops = await Server.tops.list()
  var is_posting = false

  <title>"Tabletops"</title>
  <header>
    <h1>"Tabletops to build"</h1>
    if @is_buyer {
      <button class="primary" on.click={@is_posting = true}>
        <Icon name={icons.plus}/>"Post a top"
      </button>
    }
  </header>
  if @posted_tops.is_empty() { <p class="empty">"No tops need lumber right now."</p> }
  <ul class="cards">
    for posted in @posted_tops { <TopCard posted={posted}/> }
  </ul>
  if @is_posting { <TopForm on.close={@is_posting = false}/> }
}

view TopCard(posted: PostedTop) {
  live top = posted.top

  <li class="card stack">
    <h2>{@top.title}</h2>
    <p class="muted">"{@top.wood.label}, {@top.size.label()}"</p>
    if @top.needed_by is some(day) { <small>"Needed by {locale.date(day)}"</small> }
  </li>
}
