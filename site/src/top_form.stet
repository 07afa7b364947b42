// The forms that post a top and change one.
import editing { Draft }
import router
import widgets/dialog
import ../../share/lumber { Top }
import ../../src/tops
import ./layout { Field }
import ./lumber_fields { size_hint, SizeFields, WoodField }

pub view TopForm(on.close) {
  var draft = Draft<Top>.blank()

  <dialog.Dialog aria-label="Post a top" on.close={on.close()}>
    <form
      edits={edit @draft}
      key={1}
      on.submit={
        id = await Server.tops.post(form)
        router.push("/tops/{id}")
      }
    >
      <h2>"Post a top"</h2>
      <TopFields top={edit @draft}/>
      <footer>
        <button type="button" on.click={on.close()}>"Cancel"</button>
        <button class="primary">"Post"</button>
      </footer>
    </form>
  </dialog.Dialog>
}

pub view TopEditor(id: Text, top: Top, on.close) {
  var draft = Draft.of(top)

  <dialog.Dialog aria-label="Edit this top" on.close={on.close()}>
    <form
      edits={edit @draft}
      key={id}
      on.submit={
        await Server.tops.update(id, form)
        on.close()
      }
    >
      <h2>"Edit this top"</h2>
      <TopFields top={edit @draft}/>
      <footer>
        <button type="button" on.click={on.close()}>"Cancel"</button>
        <button class="primary">"Save"</button>
      </footer>
    </form>
  </dialog.Dialog>
}

view TopFields(edit top: Draft<Top>) {
  <Field
    label="Name"
    value={edit @top.title}
    placeholder="Trestle table, order 214"
    required
    autofocus
  />
  <div class="fields">
    <WoodField wood={edit @top.wood}/>
    <Field label="Needed by (optional)" type="date" value={edit @top.needed_by}/>
  </div>
  <div class="fields">
    <SizeFields size={edit @top.size}/>
    <Field label="Trim per edge" value={edit @top.trim} required autocomplete="off"/>
  </div>
  <small class="muted">
    "{size_hint} A plank only has to match the length and thickness, so include what you need for squaring and planing."
  </small>
  <div><label>"Note (optional)" <textarea value={edit @top.note}></textarea></label></div>
  <small class="muted">"Every sawyer can read the name and the note."</small>
}
