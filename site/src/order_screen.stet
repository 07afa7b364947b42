// One order. It can be printed, for a workshop or a mill that has no screen.
import calls
import icons { Icon }
import router
import widgets/dialog
import ../../share/listed_order { ListedOrder }
import ../../share/lumber { Plank }
import ../../src/account { Contact }
import ../../src/orders
import ./corrections { Correction, announce }
import ./layout { Shell }
import ./needed_by { NeededBy }
import ./sawyer_email { SawyerEmail }
import ./set_details { SetDetails }
import ./wording { day_of }

view OrderScreen(top_id: Text) at "/orders/{top_id}" in Shell {
  live is_buyer = await Server.account.is_buyer()
  live order = await Server.orders.one(top_id)
  live parties = await Server.orders.parties(top_id)
  live top = @order.top

  <title>"Lumber for {@top.title}"</title>
  <header>
    <hgroup>
      <h1>"Lumber for {@top.title}"</h1>
      <p>"{@top.wood.label}, {@top.size.label()}"</p>
    </hgroup>
    <button on.click={Window.print()}><Icon name={icons.printer}/>"Print"</button>
  </header>
  <div class="row facts">
    <small>"{@top.trim}” is trimmed from each edge of a plank"</small>
    <small>"Accepted {day_of(@order.accepted_at)}"</small>
    if @order.received_at is some(moment) {
      <span class="badge success">"Received {day_of(moment)}"</span>
    } else {
      if @top.needed_by is some(day) { <NeededBy day={day}/> }
      <span class="badge warning">"Awaited at the shop"</span>
    }
  </div>
  if not @top.note.is_blank() { <p class="note">{@top.note}</p> }
  if @order.correction is some(correction) {
    <Correction accepted={@order.set.log} correction={correction}/>
  }
  <SetDetails
    top={@top}
    set={@order.set}
    is_buyer={@is_buyer}
    caption={@order.correction.map(_ => Text("These are the details that were accepted."))}
  >
    if @is_buyer and @order.received_at is none { <OrderButtons order={@order}/> }
  </SetDetails>
  <div class="columns parties">
    <Party role="Sawyer" contact={@parties.sawyer}>
      if @is_buyer { <SawyerEmail log_id={@order.set.log_id}/> }
    </Party>
    <Party role="Buyer for the shop" contact={@parties.buyer}/>
  </div>
}

view Party(role: Str, contact: Contact, children: view()) {
  <div>
    <small>{role}</small>
    <strong>{contact.name}</strong>
    children()
    if contact.phone.is_blank() {
      <span class="muted">"No phone given"</span>
    } else {
      <span>{contact.phone}</span>
    }
  </div>
}

view OrderButtons(order: ListedOrder) {
  live decision = calls.deciding_on(order.terms())
  var is_canceling = false

  fn cancel(gone: List<Int>) {
    await Server.orders.cancel(@decision.seen, gone)
    router.replace("/tops/{order.top_id}")
  }

  fn receive() {
    if await dialog.confirm(
      "Have all the planks arrived?",
      detail: "After this, the order can't be canceled.",
      accept: "Yes, all of them",
      decline: "Not yet",
    ) {
      // `order` is as it was before the question. A later correction would never be seen.
      latest = await Server.orders.receive(@decision.seen)
      if latest is some(correction) and correction != order.correction { announce(correction) }
    }
  }

  <button class="ghost" on.click={@is_canceling = true}>"Cancel order"</button>
  <button class="primary" on.click={await receive()}>"Mark as received"</button>
  if @is_canceling {
    // If another order takes this one's place, the key keeps these ticks off its planks.
    <CancelDialog
      key={order.accepted_at}
      planks={order.set.planks}
      on.confirm={await cancel(value)}
      on.close={@is_canceling = false}
    />
  }
}

// `on.confirm` is sent the numbers of the planks that are ticked as gone.
view CancelDialog(planks: List<Plank>, on.confirm: List<Int>, on.close) {
  fn confirm(gone: List<Int>) { await on.confirm(gone) }

  <dialog.AlertDialog aria-label="Cancel this order?" on.close={on.close()}>
    <form data-never-store="" on.submit={await confirm(form)}>
      <h2>"Cancel this order?"</h2>
      <p>"The top goes back on the board, and the planks go back on offer."</p>
      <fieldset>
        <legend>"Tick any planks that are gone"</legend>
        for plank in planks {
          <label>
            <input type="checkbox" name="gone" value="{plank.number}"/>
            "No. {plank.number}: {plank.size.label()}"
          </label>
        }
        <small class="muted">"Those stay off the board until their sawyer puts them back."</small>
      </fieldset>
      <footer>
        <button type="button" autofocus on.click={on.close()}>"Keep it"</button>
        <button class="danger">"Cancel it"</button>
      </footer>
    </form>
  </dialog.AlertDialog>
}
