// The shop's list of accounts. For a sawyer the query is refused, and they get the error page.
import fields
import extra/data_table { column, DataTable }
import widgets/dialog
import ../../share/addresses
import ../../src/account
import ../../src/people { Person }
import ../../src/roles { Role }
import ./layout { Field, Shell }

view PeopleScreen() at "/people" in Shell {
  live everyone = await Server.people.list()
  live is_admin = await Server.account.is_admin()

  <title>"People"</title>
  <header>
    <hgroup>
      <h1>"People"</h1>
      <p>
        "A buyer or an admin sees every sawyer's prices, so give those roles only to the shop's own people."
      </p>
    </hgroup>
  </header>
  <PeopleTable everyone={@everyone} is_admin={@is_admin}/>
  <section><h2>"Invite someone"</h2><InvitationForm is_admin={@is_admin}/></section>
}

data PersonRow { id: Text, name: Text, email: Text, role: Text, status: Text }
PersonRow is fields.Fields

fn person_row(person: Person) -> PersonRow {
  status = if person.is_disabled {
    "Disabled"
  } else if person.is_invited {
    "Invited"
  } else {
    "Active"
  }

  PersonRow {
    id: person.id,
    name: person.name,
    email: person.email,
    role: person.role.name,
    status,
  }
}

view PeopleTable(everyone: List<Person>, is_admin: Bool) {
  live columns = [
    column("name", "Name"),
    column("email", "Email"),
    column("role", "Role", filter: true),
    column("status", "Status"),
    column("change", "Change", has_data: false),
  ]
  live rows = everyone.map(person_row)
  live table = data_table.table(@rows, row => row.id, @columns, default_sort: "name")

  <DataTable table={@table} label="Accounts">
    view cell(row, field) {
      if field == "email" {
        <span class.danger={addresses.is_marked(row.email)}>{row.email}</span>
      } else if field != "change" {
        "{@table.cell_text(row, field)}"
      } else if everyone.first_where(it => it.id == row.id and it.may_change) is some(person) {
        <PersonButtons person={person} is_admin={is_admin}/>
      }
    }
  </DataTable>
}

view PersonButtons(person: Person, is_admin: Bool) {
  // One slip here would show a sawyer everyone's prices, which can't be taken back.
  fn give(role: Role) {
    detail = "They'll see every sawyer's prices, and their own planks will leave the board."
    if person.role != :sawyer
        or await dialog.confirm(
          "Add {person.name} to the shop?",
          detail: detail,
          accept: "Add them",
        ) {
      await Server.people.set_role(person.id, role)
    }
  }

  <div class="row">
    for role in Role.all.filter(it => is_admin and it != person.role) key role {
      <button
        class="small"
        aria-label="Make {person.email} {role.name}"
        on.click={await give(role)}
      >
        "Make {role.name}"
      </button>
    }
    verb = if person.is_disabled { "Enable" } else { "Disable" }
    <button
      class="small"
      aria-label="{verb} {person.email}"
      on.click={await Server.people.set_disabled(person.id, not person.is_disabled)}
    >
      {verb}
    </button>
    if person.is_invited {
      <button
        class="small"
        aria-label="Delete {person.email}"
        on.click={await Server.people.withdraw(person.id)}
      >
        "Delete"
      </button>
    }
  </div>
}

view InvitationForm(is_admin: Bool) {
  <form
    class="card"
    on.submit={
      await Server.people.invite(form)
      form.reset()
    }
  >
    <div class="fields">
      <Field label="Their name" name="name" required autocomplete="off"/>
      <Field label="Their email" name="email" type="email" required autocomplete="off"/>
      <label>
        "Their role"
        <select name="role">
          for role in Role.all.filter(it => is_admin or it is :sawyer) key role {
            <option value={role}>{role.name}</option>
          }
        </select>
      </label>
      <button class="primary">"Invite"</button>
    </div>
    if is_admin {
      <small class="muted">"An admin can demote or disable any other admin, including you."</small>
    }
  </form>
}
