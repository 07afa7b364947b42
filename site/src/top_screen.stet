// One top, with the sets that can make it and the logs that fall short.
import calls
import router
import widgets/dialog
import ../../share/lumber { Top }
import ../../share/matching { Misfit }
import ../../src/account
import ../../src/orders { Deal }
import ../../src/sets { SetKind, Shortfall, Suggestion }
import ../../src/tops { Comparison }
import ./accepting { AcceptButton, AlreadyOrdered, StrandingWarning }
import ./choose_screen { ChooseLink }
import ./layout { Shell }
import ./needed_by { NeededBy }
import ./opening { since_opening }
import ./set_details { SetDetails }
import ./set_table { SetTable, saving }
import ./top_form { TopEditor }
import ./wording { day_of, dollars, in_inches }

// `log` and `set` say which log's set is open, and of which kind. At first it's the cheapest of
// all.
view TopScreen(
  id: Text,
  edit log: Text = "",
  edit set: SetKind = :widest_first,
) at "/tops/{id}" in Shell {
  live is_buyer = await Server.account.is_buyer()
  live comparison = await Server.tops.compare(id)
  live top = @comparison.top
  live open = if @comparison.is_ordered { none } else { find_open(@comparison.sets, @log, @set) }
  live opening = since_opening(:suggested(id, @log, @set), @top, @open?.set)

  <title>{@top.title}</title>
  <header>
    <hgroup>
      <h1>{@top.title}</h1>
      <p>"{@top.wood.label}, {@top.size.label()}"</p>
    </hgroup>
    if @is_buyer { <TopButtons id={id} top={@top}/> }
  </header>
  <div class="row facts">
    <small>"{@top.trim}” is trimmed from each edge of a plank"</small>
    <small>"Posted {day_of(@comparison.posted_at)}"</small>
    if @top.needed_by is some(day) { <NeededBy day={day}/> }
  </div>
  if not @top.note.is_blank() { <p class="note">{@top.note}</p> }

  if @comparison.is_ordered {
    <AlreadyOrdered top_id={id}/>
    return
  }

  if not @comparison.sets.is_empty() {
    <Sets
      comparison={@comparison}
      is_buyer={@is_buyer}
      open={@open}
      has_changed={@opening.has_changed}
      on.open={(@log, @set) = value}
    />
  } else if @is_buyer {
    <p class="empty">
      "No single log can make this top yet. Sets appear here as sawyers offer planks."
    </p>
  } else {
    <p class="empty">"None of your logs can make this top yet."</p>
  }
  if not @comparison.shortfalls.is_empty() { <Shortfalls shortfalls={@comparison.shortfalls}/> }
}

view Sets(
  comparison: Comparison,
  is_buyer: Bool,
  open: Suggestion?,
  has_changed: Bool,
  on.open: (Text, SetKind),
) {
  live top = comparison.top

  <section>
    <h2>
      if is_buyer { "Compare the sets" } else { "Your sets" }
    </h2>
    <SetTable
      top={@top}
      sets={comparison.sets}
      open={open}
      is_ranked={is_buyer}
      on.open={on.open(value)}
    />
    if open is some(suggestion) {
      set = suggestion.set
      if is_buyer {
        <StrandingWarning set={set} reliances={comparison.reliances}/>
      }
      <SetDetails
        top={@top}
        set={set}
        is_buyer={is_buyer}
        caption={caption(comparison.sets, suggestion)}
      >
        if is_buyer {
          deal = Deal { top_id: comparison.id, top: @top, set: copy set }
          <ChooseLink top_id={comparison.id} set={set}/>
          <AcceptButton deal={deal} has_changed={has_changed} reliances={comparison.reliances}/>
        }
      </SetDetails>
    } else {
      <p class="alert warning">
        "The set that you had open is no longer on offer. Choose another above."
      </p>
    }
  </section>
}

// The sets are in order of price, so a log's first is its cheapest, even if it has only one.
fn find_open(sets: [Suggestion], log_id: Str, kind: SetKind) -> Suggestion? {
  if log_id.is_empty() { return sets.first() }
  sets.first_where(it => it.set.log_id == log_id and (kind is :cheapest or it.kind == kind))
}

fn caption(sets: [Suggestion], open: Suggestion) -> Text? {
  saved = dollars(try saving(sets, open.set.log_id))
  match open.kind {
    :cheapest => "This is the log's cheapest set. It saves {saved} on its widest-first set."
    :widest_first => "This is the log's widest-first set. Its cheapest set saves {saved}."
  }
}

view TopButtons(id: Text, top: Top) {
  live decision = calls.deciding_on(top)
  var is_editing = false

  <button on.click={@is_editing = true}>"Edit top"</button>
  <button
    on.click={
      if await dialog.confirm("Remove {top.title}?", accept: "Remove", is_destructive: true) {
        await Server.tops.remove(id, @decision.seen)
        router.replace("/")
      }
    }
  >
    "Remove top"
  </button>
  if @is_editing {
    <TopEditor id={id} top={top} on.close={@is_editing = false}/>
  }
}

const most_shortfalls = 8

view Shortfalls(shortfalls: List<Shortfall>) {
  <section>
    <h2>"Logs that fall short"</h2>
    <ul class="list shortfalls">
      for shortfall in shortfalls[..min(shortfalls.size, most_shortfalls)] {
        <li>
          <div>
            <a href="/logs/{shortfall.log_id}">"Log {shortfall.mark}"</a>
            <small>{([shortfall.sawyer] + left_out(shortfall.misfits)).join(" · ")}</small>
          </div>
          <span>"{in_inches(shortfall.short_by)} short of the width"</span>
        </li>
      }
    </ul>
    if shortfalls.size > most_shortfalls {
      <small class="muted">"These are the nearest {most_shortfalls} of {shortfalls.size}."</small>
    }
  </section>
}

// Gives a phrase such as "2 planks too short" for each reason that applies.
fn left_out(misfits: [Misfit]) -> List<Text> {
  Misfit.all.filter(reason => misfits.has(reason)).map(reason => {
    Text("{misfits.count(it => it == reason).with_noun("plank", "planks")} {reason.label}")
  })
}
