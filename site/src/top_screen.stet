// One top, with the sets that can make it and the logs that fall short.
import calls
import router
import widgets/dialog
import ../../share/lumber { Top }
import ../../share/matching { Misfit }
import ../../share/tally
import ../../src/account
import ../../src/orders { Deal }
import ../../src/people
import ../../src/sets { Shortfall }
import ../../src/tops { Comparison }
import ./layout { Shell }
import ./needed_by { NeededBy }
import ./set_details { SetDetails }
import ./set_table { SetTable }
import ./top_form { TopEditor }
import ./wording { day_of, dollars, in_inches }

// `log` is the id of the log whose set is open. At first that's the cheapest.
view TopScreen(id: Text, edit log: Text = "") at "/tops/{id}" in Shell {
  live is_buyer = await Server.account.is_buyer()
  live comparison = await Server.tops.compare(id)
  live top = @comparison.top

  <title>{@top.title}</title>
  <header>
    <hgroup>
      <h1>{@top.title}</h1>
      <p>"{@top.wood.label}, {@top.size.label()}"</p>
    </hgroup>
    if @is_buyer { <TopButtons id={id} top={@top}/> }
  </header>
  <div class="row facts">
    <small>"{@top.trim}” is trimmed from each edge of a plank"</small>
    <small>"Posted {day_of(@comparison.posted_at)}"</small>
    if @top.needed_by is some(day) { <NeededBy day={day}/> }
  </div>
  if not @top.note.is_blank() { <p class="note">{@top.note}</p> }

  if @comparison.is_ordered {
    <p class="alert success">
      <span>
        "A set has been accepted for this top. " <a href="/orders/{id}">"See the order"</a>
      </span>
    </p>
    return
  }

  if not @comparison.sets.is_empty() {
    <Sets comparison={@comparison} is_buyer={@is_buyer} log_id={edit @log}/>
  } else if @is_buyer {
    <p class="empty">
      "No single log can make this top yet. Sets appear here as sawyers offer planks."
    </p>
  } else {
    <p class="empty">"None of your logs can make this top yet."</p>
  }
  if not @comparison.shortfalls.is_empty() { <Shortfalls shortfalls={@comparison.shortfalls}/> }
}

view Sets(comparison: Comparison, is_buyer: Bool, edit log_id: Text) {
  live top = comparison.top
  live open_set = comparison.sets.first_where(set => @log_id.is_empty() or set.log_id == @log_id)

  <section>
    <h2>
      if is_buyer { "Compare the sets" } else { "Your sets" }
    </h2>
    <SetTable
      top={@top}
      sets={comparison.sets}
      open_id={@open_set?.log_id else ""}
      is_ranked={is_buyer}
      on.open={@log_id = value}
    />
    if @open_set is some(set) {
      stranded =
        comparison.conflicts.filter(it => it.log_id == set.log_id).map(it => Text("“{it.title}”"))
      if is_buyer and not stranded.is_empty() {
        <p class="alert warning">{warning_about(stranded)}</p>
      }
      <SetDetails top={@top} set={set} is_buyer={is_buyer}>
        if is_buyer {
          deal = Deal { top_id: comparison.id, top: @top, set }
          <AcceptButton key={@log_id} deal={deal} stranded={stranded}/>
        }
      </SetDetails>
    } else {
      <p class="alert warning">
        "The set that you had open is no longer on offer. Choose another above."
      </p>
    }
  </section>
}

fn warning_about(stranded: [Text]) -> Text {
  "Accepting this set would leave no log that can make {stranded.join(" or ")}."
}

view AcceptButton(deal: Deal, stranded: List<Text>) {
  live decision = calls.deciding_on(deal)
  live price = dollars(tally.price(deal.set.planks))
  live sawyer_email = Server.people.sawyer_email(deal.set.log_id)
  var stranded_now = List<Text>()

  // A handler that waits keeps the parameters that it began with, but sees a var change.
  task follow_stranded {
    restart on stranded

    @stranded_now = stranded
  }

  <button
    class="primary"
    disabled={@sawyer_email is none}
    on.click={
      email = @sawyer_email else return
      question: Text = "Buy {deal.set.planks.size.with_noun("plank", "planks")} for {@price}?"

      // The address comes first, where nothing that the sawyer has typed can disguise it.
      detail: Text =
        "This orders the set from {email} ({deal.set.sawyer}), out of log {deal.set.log.mark}."
      if await dialog.confirm(question, detail: detail, accept: "Accept") {
        // A warning that came meanwhile was drawn behind the dialog.
        if @stranded_now.any(title => not stranded.has(title)) {
          fail calls.invalid("Nothing has been ordered yet. {warning_about(@stranded_now)}")
        }

        await Server.orders.accept(@decision.seen)
        router.push("/orders/{deal.top_id}")
      }
    }
  >
    "Accept for {@price}"
  </button>
}

view TopButtons(id: Text, top: Top) {
  live decision = calls.deciding_on(top)
  var is_editing = false

  <button on.click={@is_editing = true}>"Edit top"</button>
  <button
    on.click={
      if await dialog.confirm("Remove {top.title}?", accept: "Remove", is_destructive: true) {
        await Server.tops.remove(id, @decision.seen)
        router.replace("/")
      }
    }
  >
    "Remove top"
  </button>
  if @is_editing {
    <TopEditor id={id} top={top} on.close={@is_editing = false}/>
  }
}

const most_shortfalls = 8

view Shortfalls(shortfalls: List<Shortfall>) {
  <section>
    <h2>"Logs that fall short"</h2>
    <ul class="list shortfalls">
      for shortfall in shortfalls[..min(shortfalls.size, most_shortfalls)] {
        <li>
          <div>
            <a href="/logs/{shortfall.log_id}">"Log {shortfall.mark}"</a>
            <small>{([shortfall.sawyer] + left_out(shortfall.misfits)).join(" · ")}</small>
          </div>
          <span>"{in_inches(shortfall.short_by)} short of the width"</span>
        </li>
      }
    </ul>
    if shortfalls.size > most_shortfalls {
      <small class="muted">"These are the nearest {most_shortfalls} of {shortfalls.size}."</small>
    }
  </section>
}

// Gives a phrase such as "2 planks too short" for each reason that applies.
fn left_out(misfits: [Misfit]) -> List<Text> {
  Misfit.all.filter(reason => misfits.has(reason)).map(reason => {
    Text("{misfits.count(it => it == reason).with_noun("plank", "planks")} {reason.label}")
  })
}
