// The forms that offer a plank and change one.
import editing { Draft }
import widgets/dialog
import ../../share/lumber { Plank, PlankNumber }
import ../../share/stock { ListedLog }
import ../../src/planks { Terms }
import ./layout { Field }
import ./lumber_fields { size_hint, SizeFields }

// A log's planks mostly share a length and a thickness, so the form starts from the last one, and
// leaves only a width and a price to type.
pub view NewPlankForm(log: ListedLog) {
  live last = log.planks().map(it => it.plank).max_by(plank => plank.number)
  var draft = Draft<Plank>.blank().preset((edit next) => start_after(edit next, @last))

  <form
    class="card"
    aria-label="Offer a plank"
    edits={edit @draft}
    key={log.id}
    on.submit={
      await Server.planks.offer(log.id, form)
      form.reset()
      Window.focus("next-width")
    }
  >
    <div class="fields">
      <Field label="Plank no." inputmode="numeric" value={edit @draft.number} required/>
      <SizeFields size={edit @draft.size} width_id="next-width"/>
      <Field
        label="Price ($)"
        inputmode="decimal"
        value={edit @draft.price}
        required
        autocomplete="off"
      />
      <button class="primary">"Offer plank"</button>
    </div>
    <small class="muted">"{size_hint} Measure the width where it's narrowest."</small>
  </form>
}

fn start_after(edit next: Draft<Plank>, last: Plank?) {
  if PlankNumber.of((last?.number else 0) + 1) is some(number) { next.number.set(number) }
  if last is some(plank) {
    next.size.length.set(plank.size.length)
    next.size.thickness.set(plank.size.thickness)
  }
}

pub view PlankEditor(log_id: Text, plank: Plank, on.close) {
  var draft = Draft.of(Terms { size: plank.size, price: plank.price })

  <dialog.Dialog aria-label="Edit a plank" on.close={on.close()}>
    <form
      edits={edit @draft}
      key={plank.number}
      on.submit={
        await Server.planks.update(log_id, plank.number, form)
        on.close()
      }
    >
      <h2>"Plank {plank.number}"</h2>
      <div class="fields">
        <SizeFields size={edit @draft.size}/>
        <Field label="Price ($)" inputmode="decimal" value={edit @draft.price} required autofocus/>
      </div>
      <footer>
        <button type="button" on.click={on.close()}>"Cancel"</button>
        <button class="primary">"Save"</button>
      </footer>
    </form>
  </dialog.Dialog>
}
