// One log. Its sawyer changes it here, and the buyer can only look.
import calls
import router
import widgets/dialog
import ../../share/tally
import ../../src/account
import ../../share/stock { ListedLog }
import ../../src/logs
import ../../src/tops { Prospect }
import ./layout { Shell }
import ./log_form { LogEditor }
import ./plank_forms { NewPlankForm }
import ./plank_table { PlankTable }
import ./reprice_dialog { RepriceButton }
import ./sawyer_email { SawyerEmail }
import ./wording { dollars, in_inches }

view LogScreen(id: Text) at "/logs/{id}" in Shell {
  live is_buyer = await Server.account.is_buyer()
  live log = await Server.logs.one(id)
  live prospects = await Server.tops.for_log(id)
  live details = @log.details

  <title>"Log {@details.mark}"</title>
  <header>
    <hgroup>
      <h1>"Log {@details.mark}"</h1>
      <p>
        "{@details.wood.label} · {@details.drying.label} · {@log.sawyer}"
        if @is_buyer { " · " <SawyerEmail log_id={id}/> }
      </p>
    </hgroup>
    if not @is_buyer { <LogButtons log={@log}/> }
  </header>
  if not @details.note.is_blank() { <p class="note">{@details.note}</p> }

  if @log.is_off_board {
    <p class="alert warning">
      "This log's unsold planks are off the board, since its sawyer has been disabled or has joined the shop."
    </p>
    if not @log.planks().is_empty() {
      <PlankTable log={@log} may_change={false}/>
    }
    return
  }

  if not @is_buyer { <NewPlankForm log={@log}/> }
  <section>
    <header>
      <h2>"Planks"</h2>
      if not @is_buyer { <RepriceButton log={@log}/> }
    </header>
    <PlankTable log={@log} may_change={not @is_buyer}/>
  </section>
  <section>
    <h2>"Tops in {@details.wood.label.lower_ascii()}"</h2>
    if @prospects.is_empty() { <p class="muted">"The shop needs none right now."</p> }
    <ul class="list prospects">
      for prospect in @prospects { <ProspectRow prospect={prospect}/> }
    </ul>
    if @prospects.any(it => it.outcome is :makes(_)) {
      <small class="muted">
        "These prices are for widest-first sets. Open a top to see if this log has a cheaper one."
      </small>
    }
  </section>
}

view ProspectRow(prospect: Prospect) {
  <li>
    <div>
      <a href="/tops/{prospect.top_id}">{prospect.top.title}</a>
      <small>{prospect.top.size.label()}</small>
    </div>
    match prospect.outcome {
      :makes(set) => <span class="badge success">
        "This log makes it, for {dollars(tally.price(set.planks))} widest first"
      </span>
      :falls_short(shortfall) => <span class="badge">
        "{in_inches(shortfall.short_by)} short of the width"
      </span>
    }
  </li>
}

view LogButtons(log: ListedLog) {
  live decision = calls.deciding_on(log)
  var is_editing = false

  <button on.click={@is_editing = true}>"Edit log"</button>
  if log.sold.is_empty() {
    <button
      on.click={
        question: Text = "Remove log {log.details.mark} and its planks?"
        if await dialog.confirm(question, accept: "Remove", is_destructive: true) {
          await Server.logs.remove(@decision.seen)
          router.replace("/logs")
        }
      }
    >
      "Remove log"
    </button>
  }
  if @is_editing { <LogEditor log={log} on.close={@is_editing = false}/> }
}
