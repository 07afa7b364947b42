// The forms that add a log and change one.
import editing { Draft }
import router
import widgets/dialog
import ../../share/lumber { Drying, LogDetails }
import ../../share/stock { ListedLog }
import ../../src/logs
import ./layout { Field }
import ./lumber_fields { WoodField }

pub view NewLogForm(on.close) {
  var draft = Draft<LogDetails>.blank()

  <dialog.Dialog aria-label="New log" on.close={on.close()}>
    <form
      edits={edit @draft}
      key={1}
      on.submit={
        id = await Server.logs.add(form)
        router.push("/logs/{id}")
      }
    >
      <h2>"Add a log"</h2>
      <LogFields log={edit @draft}/>
      <footer>
        <button type="button" on.click={on.close()}>"Cancel"</button>
        <button class="primary">"Next: its planks"</button>
      </footer>
    </form>
  </dialog.Dialog>
}

pub view LogEditor(log: ListedLog, on.close) {
  var draft = Draft.of(log.details)

  <dialog.Dialog aria-label="Edit this log" on.close={on.close()}>
    <form
      edits={edit @draft}
      key={log.id}
      on.submit={
        await Server.logs.update(log.id, form)
        on.close()
      }
    >
      <h2>"Edit this log"</h2>
      <LogFields log={edit @draft}/>
      <footer>
        <button type="button" on.click={on.close()}>"Cancel"</button>
        <button class="primary">"Save"</button>
      </footer>
    </form>
  </dialog.Dialog>
}

view LogFields(edit log: Draft<LogDetails>) {
  <div class="fields">
    <Field
      label="Mark"
      value={edit @log.mark}
      placeholder="W-14"
      required
      autocomplete="off"
      autofocus
    />
    <WoodField wood={edit @log.wood}/>
    <div>
      <label>
        "Drying"
        <select value={edit @log.drying}>
          for choice in Drying.all { <option value={choice.name}>{choice.label}</option> }
        </select>
      </label>
    </div>
  </div>
  <small class="muted">
    "The mark is what you write on this log's planks, to tell them from another's."
  </small>
  <div>
    <label>
      "Note (optional)"
      <textarea value={edit @log.note} placeholder="Color, figure, knots, moisture"></textarea>
    </label>
  </div>
}
