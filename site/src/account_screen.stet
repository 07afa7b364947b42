// A user's own account.
import editing { Draft }
import widgets/toasts
import ../../src/account { Contact }
import ./layout { Field, Shell }

view AccountScreen() at "/account" in Shell {
  live contact = await Server.account.my_contact()

  <title>"Your account"</title>
  <header><h1>"Your account"</h1></header>
  <div class="columns">
    <section><h2>"How to reach you"</h2><ContactForm contact={@contact}/></section>
    <section><h2>"Your password"</h2><PasswordForm/></section>
  </div>
}

view ContactForm(contact: Contact) {
  var draft = Draft.of(contact)

  <form
    edits={edit @draft}
    key={1}
    on.submit={
      await Server.account.update_contact(form)
      toasts.show("Your name and phone have been saved.", kind: :success)
    }
  >
    <Field label="Name" value={edit @draft.name} required autocomplete="name"/>
    <Field label="Phone" type="tel" value={edit @draft.phone} autocomplete="tel"/>
    <small class="muted">
      "Your phone is only shown on your orders, to the shop and that order's sawyer."
    </small>
    <button class="primary">"Save"</button>
  </form>
}

view PasswordForm() {
  var is_changed = false

  <form
    on.submit={
      @is_changed = false
      await Server.account.change_password(form)
      form.reset()
      @is_changed = true
    }
  >
    <Field
      label="Current password"
      name="old_password"
      type="password"
      required
      autocomplete="current-password"
    />
    <Field
      label="New password"
      name="new_password"
      type="password"
      required
      autocomplete="new-password"
    />
    <button>"Change password"</button>
    <p role="status">
      if @is_changed { "Your password has been changed." }
    </p>
  </form>
}
