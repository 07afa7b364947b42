// The first screen, which has every top that still needs lumber.
import icons { Icon }
import ../../share/tally
import ../../src/account
import ../../src/tops { PostedTop }
import ./drawings { TopDrawing }
import ./layout { Shell }
import ./needed_by { NeededBy }
import ./top_form { TopForm }
import ./wording { dollars }

view TopsScreen() at "/" in Shell {
  live is_buyer = await Server.account.is_buyer()
  live posted_tops = await Server.tops.list()
  var is_posting = false

  <title>"Tabletops"</title>
  <header>
    <hgroup>
      <h1>"Tabletops to build"</h1>
      <p>
        if @is_buyer {
          "Prices here are for widest-first sets. Open a top to compare all its sets, which may include cheaper ones."
        } else {
          "The shop needs lumber for these. "
          <a href="/logs">"List your planks"</a>
          ", and they're matched to every top."
        }
      </p>
    </hgroup>
    if @is_buyer {
      <button class="primary" on.click={@is_posting = true}>
        <Icon name={icons.plus}/>"Post a top"
      </button>
    }
  </header>
  if @posted_tops.is_empty() { <p class="empty">"No tops need lumber right now."</p> }
  <ul class="cards">
    for posted in @posted_tops { <TopCard posted={posted} is_buyer={@is_buyer}/> }
  </ul>
  if @is_posting { <TopForm on.close={@is_posting = false}/> }
}

view TopCard(posted: PostedTop, is_buyer: Bool) {
  live top = posted.top

  <li class="card top-card">
    <TopDrawing top={@top} set={posted.quoted?.planks else []}/>
    <h2><a href="/tops/{posted.id}">{@top.title}</a></h2>
    <p class="muted">"{@top.wood.label}, {@top.size.label()}"</p>
    <div class="row">
      <SetCount posted={posted} is_buyer={is_buyer}/>
      if @top.needed_by is some(day) { <NeededBy day={day} class="end"/> }
    </div>
  </li>
}

view SetCount(posted: PostedTop, is_buyer: Bool) {
  match (posted.quoted, is_buyer) {
    (some(set), true) => <span class="badge success">
      "{posted.set_count.with_noun("log", "logs")}, {dollars(tally.price(set.planks))} widest first"
    </span>
    (some(_), false) => <span class="badge success">
      "{posted.set_count} of your logs can make it"
    </span>
    (none, true) => <span class="badge">"No set yet"</span>
    (none, false) => <span class="badge">"No set from you yet"</span>
  }
}
